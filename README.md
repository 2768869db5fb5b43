# rainfall

A Stet package that estimates each hour's rainfall over drainage basins from scattered gauges, by ordinary kriging. Each basin gets a depth and a standard error. Each hour lists the gauges that were used, and those that the others predict badly.

Add it to a program with `stet add PATH district/rainfall`, where PATH is this folder.

```stet
import district/rainfall { Basin, Estimator, Point }

fn at(x_km: F64, y_km: F64) -> Point { Point { x_km, y_km } }

fn main() {
  gauges = [at(0.0, 0.0), at(9.0, 1.0), at(4.0, 5.0), at(1.0, 9.0), at(10.0, 8.0)]
  basins = [Basin([at(1.0, 1.0), at(8.0, 2.0), at(5.0, 8.0)])]

  // An hour has an entry for each gauge: millimeters, or none if it didn't report.
  record: List<List<F64?>> = [[1.0, 4.1, 2.8, 1.5, 4.6], [6.1, 5.3, 4.3, 2.0, 1.8]]
  estimator = Estimator(gauges, basins, rainfall.learn_variogram(gauges, record))

  estimate = estimator.estimate([5.1, none, 6.4, 5.8, 7.9]) else {
    Console.print("no gauge reported")
    return
  }

  rain = estimate.basins[0]
  Console.print("{rain.depth_mm.to_fixed(1)} ± {rain.error_mm.to_fixed(1)} mm from {estimate.used}")
  for suspect in estimate.suspects { Console.print("check gauge {suspect.gauge}") }
}
```

| Call | What it does |
|-|-|
| `learn_variogram(gauges, hours)` | Learns how readings differ with distance, from all pairs of gauges, over one hour or a long record. A reading above 500 mm counts as missing. Add `ceiling_mm: 300.0` for another ceiling. |
| `Variogram(sill_mm2, range_km, nugget)` | Makes an exponential variogram from numbers that you already have. |
| `Estimator(gauges, basins, variogram)` | Builds the tables. Add `MapOptions { cell_km: 0.5 }` for cells other than 1 km. |
| `estimator.estimate(readings)` | Estimates one hour, or returns none if no gauge reported. |
| `estimator.estimate_hours(hours)` | Does the same for many hours, on all cores. |

Places are kilometers on a flat map, such as a UTM zone, and not degrees. Gauges and basins are numbered from 0 in the order given. Basins may overlap, and may have holes or several parts. Bad input, such as a reading of -999, fails with a `Problem` that says where it is.

## Suspect gauges
A reading above the ceiling is always suspect. The ceiling is 500 mm unless you set `Options.thresholds.ceiling_mm`, which has to be above 0, and infinity means none. These suspects are listed first, from the highest reading down and then by number. Each one's expected depth is what all the readings at or under the ceiling predict. If an hour has readings and they're all above it, the call fails with `all_above_ceiling`, which names the hour and the first such gauge.

The other gauges are judged as if those had been silent. One is suspect if it misses what all the others predict by more than each of these:
- 4 standard errors, which is `Options.thresholds.standard_errors`
- 1 mm, which is `Options.thresholds.mm`
- twice the spread of the eight nearest readings, without their highest and lowest. This protects the gauges under a thunderstorm.

Suspects are always listed, but **their readings are used unless you pass `Options { exclude_suspects: true }`** to either estimating call. That goes for a reading above the ceiling too. Allow it with care, since a real shower that hit just one gauge looks the same as a fault.

Under the ceiling, bad gauges can hide each other, since each one widens the others' standard errors. Two of a dozen, or 45 of 300, may go unflagged even if they read 499, and so may three that are side by side. Learning is spoiled too if more than about one gauge in a hundred is stuck under the ceiling. So set the ceiling as low as your climate allows, in both learning and estimating, and pass none for any lower value that your loggers use to mean a fault.

demo/main.stet has one silent gauge and one that's clogged. Build it with `stet build demo/main.stet -o tmp/demo`, and tmp/demo prints:

    With every reading:
      Mill Creek: 6.6 ± 2.1 mm
      Dry Wash: 12.0 ± 1.4 mm
      gauges used: [0, 1, 2, 3, 4, 5, 6, 8, 9, 10, 11]
      gauge 5 read 0.0 mm, where the others predict 10.7 mm
    Without suspects:
      Mill Creek: 10.5 ± 0.3 mm
      Dry Wash: 12.2 ± 0.3 mm
      gauges used: [0, 1, 2, 3, 4, 6, 8, 9, 10, 11]
      gauge 5 read 0.0 mm, where the others predict 10.7 mm

## Speed
Vector code solves the kriging equations once, by a blocked Cholesky factoring, and builds the gauge-to-map tables.
- An hour removes its missing gauges from that solution, and doesn't solve the equations again. A gauge that's missing for days is removed once for all those hours.
- A basin's mean comes straight from its weights. The map is visited only where a cell might be below zero, and its tables hold a few dozen patterns in place of all the gauges.

bench/main.stet has 300 gauges, 40,000 cells, 50 basins and ten years of readings, with rain in one hour in five. On four shared x86-64 cores with AVX-512 it took about:

| Job | Time |
|-|-|
| Learning from ten years | 50 ms |
| Building the tables | 60 ms |
| Estimating ten years | 0.3 s |
| Estimating one wet hour alone | 0.1 ms |

It takes about 1.5 times as long with just AVX2, and 3.5 times on one core. The tables take about 400 bytes a cell there, or 17 MB. They take more where cells are large beside the gaps between gauges. The ten years' results take 280 MB, most of it in their lists of gauges.

A gauge that's above the ceiling is removed afresh in each hour. With exclusion allowed, the ten years took 0.3 s with two gauges stuck throughout, 1 s with 45, and 21 s with 250.

Building takes time as the square of the number of strips that the map's rows cut one basin into. A compact basin has one or two in a row, which costs little. A comb of 80 teeth and 900 rows took 50 s.

## Accuracy
A figure is within a millionth of the largest reading that it comes from, or of 1 mm if that's more, of what plain kriging gives. A basin's figures come from the gauges in `used`, so an excluded 9999 doesn't widen their tolerance. A suspect's expected depth comes from the other gauges that are at or under the ceiling, less any suspects among them that are listed before it.

The speed uses some of that tolerance, most of all for a basin of one cell in patchy rain. So don't rely on more than six digits. These are the largest differences seen, and aren't bounds:

| Basins of one cell, with no nugget | Share of the tolerance |
|-|-|
| 300 gauges that read 0, 100 or nothing, in 500 districts (bench/patchy.stet) | 0.22 |
| 300 gauges that are either dry or wet, over thousands of hours, with cells of 0.2 to 5 km | 0.38 |
| 1,500 such gauges (bench/crowded.stet) | 0.50 |
| 3,000 to 10,000 such gauges | 0.69 |

The difference grows with the number of gauges, and more than 10,000 haven't been tried. An absurd sill, such as 1e20 mm², gives errors too large to be worked out to within the tolerance.

## What's proved, and what isn't
**Proved,** for every call of `estimate` or `estimate_hours` that doesn't panic (src/rules.stet):
- The call fails exactly when a threshold or the ceiling isn't above 0, an hour has the wrong number of entries, a reading isn't a number from 0 to 1e100, or an hour has readings and they're all above the ceiling.
- `estimate_hours` returns one entry for each hour, and an hour has an estimate exactly when some gauge reported.
- An estimate has one depth and one error for each basin.
- `used` lists, in order and once each, exactly the gauges that had a reading, less the listed suspects if you allowed those to be excluded. It's never empty.
- Each suspect reported, and is listed once, with its own reading.
- Every reading above the ceiling is listed as suspect, so it isn't in `used` if you allowed exclusion. Those suspects come first, from the highest reading down and then by number.
- If all the gauges that reported read the same, every basin gets exactly that depth, however many are missing, and nobody is suspect.
- No depth, error or expected reading is negative. A figure that kriging puts below zero becomes 0, and can't cause a panic.

**Proved of the steps inside,** where the proofs stop short of the arithmetic:
- `Variogram` refuses just the numbers that are out of range, and keeps the rest, apart from raising a tiny nugget. The check on gauges refuses just an empty list or a place that isn't on Earth. That a good district is accepted as a whole is only tested.
- When an hour's reading is refused, the gauge that's named has a bad one (src/hour.stet). That it's the record's first, and has the right hour, is only tested. So is what `all_above_ceiling` names.
- An uneven hour's equations list each gauge that isn't in `used` as taken out, exactly once, and no other (src/fit.stet).
- A gauge that's listed as taken out for a long gap is off that list for any hour in which it reports (src/kriging.stet).
- Given the same equations for an hour, its suspects are the same whether or not they may be excluded (src/kriging.stet).

**Proved of the whole package,** including learning and building the tables: every loop ends, and no index, slice, conversion or integer arithmetic goes out of range, apart from a count of a table's rows, which would fill memory first. `stet add` doesn't run the proofs, and counts 3 guards as unproved.

**Checked as it runs.** The package's code can only panic where it calls `panic`, which it does in 18 places. No input is known to reach one, short of tables that couldn't fit in memory.
- Estimating checks that no figure is NaN, so that a bug can't pass for a dry hour.
- Learning and building check what they assume about outlines, the tables' layout and the arithmetic, such as that the equations can be solved. Two loops in src/low_rank.stet are only known to end because they panic if they make no progress.

**Only tested:**
- All of the arithmetic, and so which gauges under the ceiling are suspect. Depths, errors and suspects are compared with plain textbook kriging (tests/plain.stet), on generated districts and at full size.
- That an uneven hour's figures come from its own readings, and that a gauge that's listed as taken out leaves no trace, so that a missing reading never acts as a zero. The same goes for an even hour's errors. An hour is compared with a district in which its unused gauges were never installed.
- That an excluded reading above the ceiling has no say in a basin's figures or the other suspects. They're the same to the last bit as if its gauge had been silent.
- An hour comes out the same to the last bit, alone or among others. Its figures are rounded to steps, and it's done again in a standard order if a rounding error could have decided a step or a suspect (src/rounding.stet). The size of those errors is an estimate, and not a proved bound. Tests find it at least ten times too large, and force each kind of close call.
- Learning, which recovers a known variogram despite gaps, a garbled hour or one stuck gauge in a hundred, and isn't swayed by gauges that never reported, by readings above the ceiling or by the order of the gauges.
- Cutting basins into cells.
- Accuracy on made-up thunderstorms and fronts, where over 90% of wet basins are within two standard errors of the truth. It hasn't been tried on real gauge records.
