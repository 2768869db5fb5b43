# rainfall

A Stet package that estimates each hour's rainfall over drainage basins from scattered gauges, by ordinary kriging. Each basin gets a depth and a standard error. Each hour lists the gauges that were used, and those that the others predict badly. A storm report adds up the hours, finds the wettest spells, and lists clogged gauges.

Add it to a program with `stet add PATH district/rainfall`, where PATH is this folder.

```stet
import district/rainfall { Basin, Estimator, Point }

fn at(x_km: F64, y_km: F64) -> Point { Point { x_km, y_km } }

fn main() {
  gauges = [at(0.0, 0.0), at(9.0, 1.0), at(4.0, 5.0), at(1.0, 9.0), at(10.0, 8.0)]
  basins = [Basin([at(1.0, 1.0), at(8.0, 2.0), at(5.0, 8.0)])]

  // An hour has an entry for each gauge: millimeters, or none if it didn't report.
  record: List<List<F64?>> = [[1.0, 4.1, 2.8, 1.5, 4.6], [6.1, 5.3, 4.3, 2.0, 1.8]]
  estimator = Estimator(gauges, basins, rainfall.learn_variogram(gauges, record))

  estimate = estimator.estimate([5.1, none, 6.4, 5.8, 7.9]) else {
    Console.print("no gauge reported")
    return
  }

  rain = estimate.basins[0]
  Console.print("{rain.depth_mm.to_fixed(1)} ± {rain.error_mm.to_fixed(1)} mm from {estimate.used}")
  for suspect in estimate.suspects { Console.print("check gauge {suspect.gauge}") }
}
```

| Call | What it does |
|-|-|
| `learn_variogram(gauges, hours)` | Learns how readings differ with distance, from all pairs of gauges, over one hour or a long record. A reading above 500 mm counts as missing. Add `ceiling_mm: 300.0` for another ceiling. |
| `Variogram(sill_mm2, range_km, nugget)` | Makes an exponential variogram from numbers that you already have. |
| `Estimator(gauges, basins, variogram)` | Builds the tables. Add `MapOptions { cell_km: 0.5 }` for cells other than 1 km. |
| `estimator.estimate(readings)` | Estimates one hour, or returns none if no gauge reported. |
| `estimator.estimate_hours(hours)` | Does the same for many hours, on all cores. |
| `estimator.report(hours, durations)` | Reports on consecutive hours: each basin's total and wettest spells, and the clogged gauges. |

Places are kilometers on a flat map, such as a UTM zone, and not degrees. Gauges and basins are numbered from 0 in the order given. Basins may overlap, and may have holes or several parts. A basin is the cells whose centers it holds. A center on a border goes to the east, or to the north if the border runs due east. One that's up to a millionth of a cell west of a border, or south of one that runs due east, counts as on it.

Bad input, such as a reading of -999, fails with a `Problem` that says where it is.

## Learning
In each hour, learning drops the readings above the ceiling. If ten or more are left, it caps the highest, about one in a hundred. It then skips the hour if the readings are all within 1 mm of each other, or over that by no more than a millionth. Skipped hours have no say, beyond rounding, so you can pass a whole record with its dry weather and stray tips.

**A record of light drizzle alone can't be learned from.** It fails with `too_little_to_learn`, as a dry one does. Add a storm to it, or make a `Variogram` from numbers that you have.

## Suspect gauges
A reading above the ceiling is always suspect. The ceiling is 500 mm unless you set `Options.thresholds.ceiling_mm`, which has to be above 0, and infinity means none. These suspects are listed first, from the highest reading down and then by number. Each one's expected depth is what all the readings at or under the ceiling predict. If an hour has readings and they're all above it, the call fails with `all_above_ceiling`, which names the hour and the first such gauge.

The other gauges are judged as if those had been silent. One is suspect if it misses what all the others predict by more than each of these:
- 4 standard errors, which is `Options.thresholds.standard_errors`
- 1 mm, which is `Options.thresholds.mm`
- twice the spread of the eight nearest readings, without their highest and lowest. This protects the gauges under a thunderstorm. Every gauge that's as near as the eighth, to within a millionth of its distance, counts among the nearest.

These suspects are found worst first. Of those within a millionth of the worst, the lowest reading is taken first, then the westernmost, then the southernmost, and only then the lowest number. So the order of your gauges changes neither who's suspect nor, beyond the [tolerance](#accuracy), an hour's estimate, though two with the same place and reading may swap.

Suspects are always listed, but **their readings are used unless you pass `Options { exclude_suspects: true }`** to an estimating call or a report. That goes for a reading above the ceiling too. Allow it with care, since a real shower that hit just one gauge looks the same as a fault. To keep such showers, see [Keeping the high suspects](#keeping-the-high-suspects).

Under the ceiling, bad gauges can hide each other, since each one widens the others' standard errors. Two of a dozen, or 45 of 300, may go unflagged even if they read 499, and so may three that are side by side. Learning is spoiled too if more than about one gauge in a hundred is stuck under the ceiling. So set the ceiling as low as your climate allows, in both learning and estimating, and pass none for any lower value that your loggers use to mean a fault.

demo/main.stet has one silent gauge and one that's clogged. Build it with `stet build demo/main.stet -o tmp/demo`, and tmp/demo prints:

    With every reading:
      Mill Creek: 6.6 ± 2.1 mm
      Dry Wash: 12.0 ± 1.4 mm
      gauges used: [0, 1, 2, 3, 4, 5, 6, 8, 9, 10, 11]
      gauge 5 read 0.0 mm, where the others predict 10.7 mm
    Without suspects:
      Mill Creek: 10.5 ± 0.3 mm
      Dry Wash: 12.2 ± 0.3 mm
      gauges used: [0, 1, 2, 3, 4, 6, 8, 9, 10, 11]
      gauge 5 read 0.0 mm, where the others predict 10.7 mm

### Keeping the high suspects
A suspect is high if its `reading_mm` is above its `expected_mm`, and otherwise it's low. With `Options { exclude_suspects: true, keep_high_suspects: true }`, the low suspects are left out, and the high ones are used and appear in `used`. That goes for one hour, many hours and reports. You're told of the same suspects either way. Nobody is judged again. The option is off by default, and changes nothing without exclusion.

**Choose it if you allow exclusion to be rid of gauges that miss the rain, and your storms have cells small enough to hit just one gauge,** as summer showers do. If one of the demo's gauges reads 30 mm and the rest read 0 to 2, Mill Creek gets about 12 mm with the option, and under 2 mm with exclusion alone.

Leave it off if your gauges may read too much, since one that's stuck at 99.9 is kept just as a shower is. Two kinds of high suspect are still left out:
- A reading above the ceiling, which can't be rain. So set the ceiling as low as your climate allows.
- In a report, a clogged gauge, even in the hour when its funnel drains at last. But if it drains in [an hour that counts](#clogged-gauges), and that brings it up to a tenth of what was expected, it isn't called clogged, and the water is kept as a shower.

## Storm reports
```stet
report = estimator.report(record, [2], Options { exclude_suspects: true })
if report.basins[0].wettest[0] is some(spell) {
  Console.print("{spell.depth_mm.to_fixed(1)} mm in the two hours from hour {spell.first_hour}")
}
```

demo/report.stet makes that report on five hours. Gauge 5 reads 0 throughout, and nobody reports in hour 3. It prints:

    Mill Creek
      total: at least 38.1 ± 4.1 mm from hour 0, with hours [3] blank
      wettest 2 hours: 30.5 ± 3.3 mm from hour 0
    Dry Wash
      total: at least 43.1 ± 2.9 mm from hour 0, with hours [3] blank
      wettest 2 hours: 34.0 ± 2.4 mm from hour 1
    Gauge 5 is clogged: it read 0.0 mm, where 41.1 mm was expected

| Field | What it has |
|-|-|
| `hours` | Each hour's estimate, or none if the hour is blank. |
| `basins` | For each basin, its `total`, and in `wettest` a spell for each duration, in your order. |
| `gauges` | For each gauge, `read_mm` and `expected_mm` over the hours that count, and `suspect_hours`. |
| `clogged` | The clogged gauges, by number. |
| `suspects` | Each hour's suspects, just as estimating lists them, whatever you exclude or keep, and even if the hour is blank. |

A total or a spell has its `first_hour`, its `depth_mm`, the gauges `used` in any of its hours, and its `blank_hours`. **Blank hours add nothing, so with any of them the depth means "at least".** `error_mm` is the root of the sum of the hours' squared errors. `greatest_error_mm` is their plain sum, for when the hours all miss the same way.

A spell is exactly as many hours as its duration, and isn't wholly blank. Of those within 0.001 mm of the wettest, you get the earliest. You get none if the duration is longer than the record, and an empty or wholly blank record has no totals or spells. A bad threshold is refused first, then a duration under 1, with `bad_duration`, and then whatever estimating refuses.

### Clogged gauges
A gauge's expected depth in an hour is what the others predict, leaving out all the hour's suspects. The hour counts for the gauge only if that's more than 0.5 mm, by over a millionth of that, and the gauge and at least two others have readings at or under the ceiling. An hour that doesn't count has no say in its `read_mm` or `expected_mm`, though it may be one of its `suspect_hours`.

A gauge is clogged if, over the hours that count for it, both of these hold by more than a millionth:
- More than 25 mm was expected. That's `Options.thresholds.clog_mm`, which has to be above 0, and infinity means that nobody is clogged.
- It read less than a tenth of what was expected. That's `Options.thresholds.clog_share`, which has to be above 0 and at most 1.

`gauges` and `clogged` are the same whether or not you allow exclusion or keep the high suspects. Without exclusion, the hours are just what `estimate_hours` gives. With it, a clogged gauge is left out of every hour, as well as the suspects that `estimate_hours` leaves out. The hour lists the same suspects as before, unless no reading is left. Then it's blank, and you'll find them in the report's `suspects`.

**A sound gauge beside a small shower may be called clogged,** since its neighbors predict rain that never reached it. **One that clogs partway may be missed,** since what it read before then counts too.

**A record of light drizzle alone won't reveal a clogged gauge,** since none of its hours count. **A drip still counts as rain unless its gauge is left out.** A trickle in dry weather doesn't clear a clogged gauge, but without exclusion, or if the gauge is neither clogged nor suspect, it adds to the basins' totals.

## Speed
Vector code solves the kriging equations once, by a blocked Cholesky factoring, and builds the gauge-to-map tables.
- An hour removes its missing gauges from that solution, and doesn't solve the equations again. A gauge that's missing for days is removed once for all those hours.
- A basin's mean comes straight from its weights. The map is visited only where a cell might be below zero, and its tables hold a few dozen patterns in place of all the gauges.

bench/main.stet has 300 gauges, 40,000 cells, 50 basins and ten years of readings, with rain in one hour in five. On four shared x86-64 cores with AVX-512 it took about:

| Job | Time |
|-|-|
| Learning from ten years | 50 ms |
| Building the tables | 60 ms |
| Estimating ten years | 0.3 s |
| Estimating one wet hour alone | 0.1 ms |

It takes about 1.5 times as long with just AVX2, and 3.5 times on one core. The tables take about 400 bytes a cell there, or 17 MB. They take more where cells are large beside the gaps between gauges. The ten years' results take 280 MB, most of it in their lists of gauges.

A report on those ten years takes about 1.5 times as long as estimating them, or a little over twice as long if it has to leave out clogged gauges (bench/report.stet). A long duration costs little more than a short one, and a hundred durations of up to nine years took three times as long as estimating.

Keeping the high suspects took up to a quarter longer than exclusion alone, or three to four times as long with one gauge stuck at 99.9 throughout.

A gauge that's above the ceiling is removed afresh in each hour. With exclusion allowed, the ten years took 0.3 s with two gauges stuck throughout, 1 s with 45, and 21 s with 250.

Building takes time as the square of the number of strips that the map's rows cut one basin into. A compact basin has one or two in a row, which costs little. A comb of 80 teeth and 900 rows took 50 s.

## Accuracy
A figure is within a millionth of the largest reading that it comes from, or of 1 mm if that's more, of what plain kriging gives. A basin's figures come from the gauges in `used`, so an excluded 9999 doesn't widen their tolerance. A suspect's expected depth comes from the other gauges that are at or under the ceiling, less any suspects among them that are listed before it. In a report, the hours' tolerances add up, and spells are compared in steps of 1e-18 of the basin's total, or of 1 mm if that's more.

The speed uses some of that tolerance, most of all for a basin of one cell in patchy rain. So don't rely on more than six digits. These are the largest differences seen, and aren't bounds:

| Basins of one cell, with no nugget | Share of the tolerance |
|-|-|
| 300 gauges that read 0, 100 or nothing, in 500 districts (bench/patchy.stet) | 0.22 |
| 300 gauges that are either dry or wet, over thousands of hours, with cells of 0.2 to 5 km | 0.38 |
| 1,500 such gauges (bench/crowded.stet) | 0.50 |
| 3,000 to 10,000 such gauges | 0.69 |

The difference grows with the number of gauges, and more than 10,000 haven't been tried. An absurd sill, such as 1e20 mm², gives errors too large to be worked out to within the tolerance.

## What's proved, and what isn't
The proofs cover when estimating fails, which gauges are listed in `used`, and how a report adds up its hours. **They don't cover kriging's arithmetic.** So it's only tested that a basin's figures are right and come from just the gauges in `used`, that the expected depths are right, and that the right gauges under the ceiling are suspect.

**Proved,** for every call of `estimate` or `estimate_hours` that doesn't panic (src/rules.stet):
- The call fails exactly when a threshold or the ceiling isn't above 0, an hour has the wrong number of entries, a reading isn't a number from 0 to 1e100, or an hour has readings and they're all above the ceiling.
- `estimate_hours` returns one entry for each hour, and an hour has an estimate exactly when some gauge reported.
- An estimate has one depth and one error for each basin.
- `used` is in order, has no repeats and is never empty. Without exclusion, it's exactly the gauges that had a reading.
- With exclusion, `used` is those gauges less the listed suspects. With `keep_high_suspects` too, a suspect stays in exactly when it read more than its listed expected depth and no more than the ceiling.
- Each suspect reported, and is listed once, with its own reading.
- Every reading above the ceiling is listed as suspect, and isn't in `used` if you allowed exclusion, even if you keep the high suspects. Those suspects come first, from the highest reading down and then by number.
- If all the gauges that reported read the same, every basin gets exactly that depth, however many are missing, and nobody is suspect.
- No depth, error or expected reading is negative. A figure that kriging puts below zero becomes 0, and can't cause a panic.

**Proved,** for every call of `report` that doesn't panic (src/report_rules.stet):
- The call fails exactly when `estimate_hours` would, a threshold for clogging is out of range, or a duration is under 1. A bad threshold is refused first, and then a duration.
- Unless you allow exclusion and some gauge is clogged, the hours are exactly what `estimate_hours` gives. Otherwise each hour's `used` is what `estimate_hours` gives, less the clogged gauges. The hour is blank exactly when that leaves no gauge.
- The report's `suspects` has exactly what `estimate_hours` lists for each hour, even a blank one. An hour that isn't blank lists the same ones itself.
- With or without exclusion, `clogged` lists in order exactly the gauges whose `read_mm` and `expected_mm` meet both conditions for clogging. Those two totals are only tested.
- A gauge's `suspect_hours` counts the hours in which `estimate_hours` lists it as suspect.
- A basin has a total exactly when some hour isn't blank, and then a spell for just those durations that fit in the record.
- A total covers the whole record. A spell covers exactly its duration, within the record, and isn't wholly blank. That it's the wettest is only tested, apart from the search below.
- The depth and the greatest error of each total and spell are the sums of the report's own hours. It lists in order exactly its blank hours, and exactly the gauges used in its others.

**Proved of the steps inside,** where the proofs stop short of the arithmetic:
- `Variogram` refuses just the numbers that are out of range, and keeps the rest, apart from raising a tiny nugget. The check on gauges refuses just an empty list or a place that isn't on Earth. That a good district is accepted as a whole is only tested.
- When an hour's reading is refused, the gauge that's named has a bad one (src/hour.stet). That it's the record's first, and has the right hour, is only tested. So is what `all_above_ceiling` names.
- An uneven hour's equations list each gauge that isn't in `used` as taken out, exactly once, and no other (src/fit.stet).
- A gauge that's listed as taken out for a long gap is off that list for any hour in which it reports (src/kriging.stet).
- The step that finds an hour's suspects ignores `exclude_suspects` and `keep_high_suspects` (src/kriging.stet). That a whole call lists the same suspects whichever you choose is only tested.
- Given a basin's running totals, the search finds the earliest spell that ties with the wettest (src/wettest.stet). That those totals match the hours' depths, and that a tie means within 0.001 mm, is only tested.

**Proved of the whole package,** including learning and building the tables: every loop ends, and no index, slice, conversion or integer arithmetic goes out of range, apart from counts of a table's rows and of a gauge's suspect hours, which would fill memory first. `stet add` doesn't run the proofs, and counts 4 guards as unproved.

**Checked as it runs.** The package's code can only panic where it calls `panic`, which it does in about 20 places. No input is known to reach one, short of tables that couldn't fit in memory.
- Estimating checks that no figure is NaN, so that a bug can't pass for a dry hour. A report also checks that its running totals are in range.
- Learning and building check what they assume about outlines, the tables' layout and the arithmetic, such as that the equations can be solved. Two loops in src/low_rank.stet are only known to end because they panic if they make no progress.

**Only tested:**
- Kriging's arithmetic. Depths, errors and suspects are compared with plain textbook kriging (tests/plain.stet), on generated districts and at full size.
- That an uneven hour's figures come from its own readings, and that a gauge that's listed as taken out leaves no trace, so that a missing reading never acts as a zero. The same goes for an even hour's errors. An hour is compared with a district in which its unused gauges were never installed.
- That an excluded reading above the ceiling has no say in a basin's figures or the other suspects. They're the same to the last bit as if its gauge had been silent.
- That the order of the gauges has no say in an hour's suspects or figures. It's tried on lattices, where distances and suspects tie.
- An hour comes out the same to the last bit, alone or among others. Its figures are rounded to steps, and it's done again in a standard order if a rounding error could have decided a step or a suspect (src/rounding.stet). The size of those errors is an estimate, and not a proved bound. Tests find it at least ten times too large, and force each kind of close call.
- A report's `error_mm`, its gauges' totals, and the figures of hours that leave out a clogged gauge. They're compared with a plain version on generated storms of up to nine gauges, and with one hour at a time on longer ones. Tests also find that neither exclusion nor keeping the high suspects has a say in the gauges' totals or who's clogged, that an hour that doesn't count for a gauge has none in its totals, and that an excluded reading above the ceiling has none in a report's basins.
- Learning, which recovers a known variogram despite gaps, a garbled hour or one stuck gauge in a hundred, and isn't swayed by the hours that it skips, by gauges that never reported, by readings above the ceiling or by the order of the gauges.
- Cutting basins into cells.
- Accuracy on made-up thunderstorms and fronts, where over 90% of wet basins are within two standard errors of the truth. It hasn't been tried on real gauge records.
