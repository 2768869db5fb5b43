# rainfall

This Stet package estimates how much rain fell on whole drainage basins, from the hourly readings of scattered rain gauges. For each hour it gives every basin a depth and a standard error, which is how far off that depth is likely to be. It also lists the gauges that it used, and the *suspects*, which disagree with the others. A storm report adds up the hours, finds the wettest spells, and names the gauges that seem to be clogged.

The package uses *kriging*, which estimates the rain at a place as a weighted average of the readings. The weights come from a *variogram*, which is a curve of how much two readings tend to differ as their gauges get farther apart. The package can learn one from your past readings. It has three numbers:
- The *sill* is the height at which the curve levels off. It's the variance of the readings in a typical wet hour, in mm².
- The *range* says how far the rain stays alike, in kilometers. Readings that are three ranges apart have almost nothing in common.
- The *nugget* is the share of the sill that's each gauge's own noise, from 0 to 1. At 1, distance doesn't matter, and every place gets the plain mean of the readings.

Before you act on its figures, read [what you can rely on](#what-you-can-rely-on) and its [limits](#limits).

## A first example
Start in the folder that holds this package's folder, which is called `rainfall` here. These commands make a program and add the package to it:

```sh
stet new first tool empty
cd first
stet add ../rainfall district/rainfall
```

Replace the program's src/main.stet with this. It learns a variogram from two past hours, and then estimates an hour in which gauge 1 didn't report.

```stet
import district/rainfall { Basin, Estimator, Point }

fn at(x_km: F64, y_km: F64) -> Point { Point { x_km, y_km } }

fn main() {
  gauges = [at(0.0, 0.0), at(9.0, 1.0), at(4.0, 5.0), at(1.0, 9.0), at(10.0, 8.0)]
  basins = [Basin([at(1.0, 1.0), at(8.0, 2.0), at(5.0, 8.0)])]

  // An hour has an entry for each gauge: millimeters, or none if it didn't report.
  record: List<List<F64?>> = [[1.0, 4.1, 2.8, 1.5, 4.6], [6.1, 5.3, 4.3, 2.0, 1.8]]
  estimator = Estimator(gauges, basins, rainfall.learn_variogram(gauges, record))

  estimate = estimator.estimate([5.1, none, 6.4, 5.8, 7.9]) else {
    Console.print("no gauge reported")
    return
  }

  rain = estimate.basins[0]
  Console.print("{rain.depth_mm.to_fixed(1)} ± {rain.error_mm.to_fixed(1)} mm from {estimate.used}")
  for suspect in estimate.suspects { Console.print("check gauge {suspect.gauge}") }
}
```

Run it with `stet run`. It prints the basin's depth, its standard error and the gauges that were used:

```text
6.3 ± 0.5 mm from [0, 2, 3, 4]
```

For a real record, use `stet build` and run tmp/main, since `stet run` doesn't optimize.

## What you can rely on
The proofs cover which calls fail, which gauges are listed, and how a report adds up. **They don't cover kriging's arithmetic,** so it's only tested that the figures themselves are right.

Below, *exclusion* is the option that lets the package leave out suspect and clogged gauges, and it's off by default. The *ceiling* is the most rain that could fall in an hour, which is usually 500 mm. A *blank* hour is one with no estimate.

### Proved
These hold for every estimate, unless the call panics. src/rules.stet states them exactly.
- No depth, error or expected depth is negative.
- An hour has an estimate, with figures for every basin, exactly when some gauge reported.
- `used` lists exactly the gauges that reported, less the suspects that you allowed to be left out. It's in order, and is never empty.
- Each suspect is listed once, with its own reading. Every reading above [the ceiling](#suspect-gauges) is among them, ahead of the rest, and isn't in `used` if you allowed exclusion.
- If all the gauges that reported read the same, every basin gets exactly that depth, however many are missing, and nobody is suspect.
- The call fails exactly when a threshold or the ceiling isn't above 0, an hour has the wrong number of entries, a reading isn't a number from 0 to 1e100, or an hour has readings and they're all above the ceiling.

These hold for every report, unless the call panics. src/report_rules.stet states them exactly.
- The report gives every hour's suspects, just as estimating does, and counts them for each gauge.
- Its hours are just what estimating gives, unless you allow exclusion and some gauge is clogged. Each hour's `used` then lacks the clogged gauges too, and the hour is blank if none is left.
- `clogged` lists exactly the gauges whose two totals meet [both conditions](#clogged-gauges).
- Unless every hour is blank, each basin has a total, and a spell for each duration that fits in the record. The depth and the greatest error of each are the sums of its own hours, and it lists exactly its blank hours and the gauges that were used.
- The call fails exactly when estimating would, a threshold for clogging is out of range, or a duration is under 1.

It's also proved that every loop in the package ends, and that no index or integer goes out of range, apart from counts that would fill memory first. `stet add` doesn't run the proofs, so it reports 4 guards as unproved.

### Checked as it runs
The package checks its own assumptions in about 20 places, and panics if one is wrong. For instance, it checks that no figure is NaN, so that a bug can't pass for a dry hour. Two loops in src/low_rank.stet are only known to end because they panic if they make no progress. No input is known to cause a panic, short of tables that couldn't fit in memory.

### Only tested
- Depths, errors, expected depths and the suspects under the ceiling match plain textbook kriging (tests/plain.stet), to within [the tolerance](#accuracy). That's tried on generated districts and at full size.
- A missing reading never acts as a zero, and an excluded one has no say. The figures are those of a district in which the unused gauges were never installed.
- The same suspects are listed, and the same gauges are clogged, whatever you exclude or keep.
- The order of your gauges has no say in what's learned, or in an hour's suspects or figures.
- An hour comes out the same to the last bit, alone or among others. That rests on an estimate of the rounding errors, which the tests find to be at least ten times what's needed.
- A report's spells are the wettest ones. The search for them is proved, but not the running totals that it searches.
- A report's `error_mm`, its gauges' two totals, and its figures without the clogged gauges match a plain version. An hour that doesn't count for a gauge has no say in its totals.
- Learning recovers a known variogram, and isn't swayed by gaps, by readings above the ceiling or by the hours that it skips.
- A good district is accepted, its basins are cut into the right cells, and a refusal names the right hour and gauge.
- On made-up fronts and thunderstorms, over 90% of wet basins are within two standard errors of the truth. That isn't true of [small showers](#depths-and-errors).

## Limits
The examples here use the twelve gauges and two basins of demo/district.stet, and tests/limits.tests works through most of them.

### Depths and errors
- **The package hasn't been tried on real gauge records.** All of its test storms were made up.
- **The errors are too small under small showers.** With 300 gauges, over 90% of wet basins were within two standard errors for fronts, and for showers with radii of 4 to 10 km. With radii of 1.5 to 4 km only 71% were, or 41% if all the suspects were excluded.
- **A gap can pass for dry weather if all the gauges near a basin are silent.** The hour then comes from the distant ones. It isn't blank, and its error may be small. With just three dry gauges reporting, Mill Creek gets 0 ± 0.47 mm, where all twelve give 16.31. So look at each hour's `used`.
- **Don't rely on more than six digits.** The differences from plain kriging grow with the number of gauges, and more than 10,000 haven't been tried. An absurd sill, such as 1e20 mm², gives errors too large to be worked out to within the tolerance.

### Faulty gauges
- **A real shower that hits just one gauge looks like a fault,** so exclusion drops it. If you keep the high suspects, a gauge that's stuck at 99.9 is kept just as a shower is.
- **Bad gauges can hide each other under the ceiling,** since each one widens the others' standard errors. Two of a dozen, or 45 of 300, may go unflagged even if they read 499, and so may three that are side by side. So set the ceiling as low as your climate allows, and pass none for any lower value that your loggers use to mean a fault.
- **A shower can hide a gauge that misses the rain.** If one gauge reads 25 mm and another reads 0, among others that read about 11, neither is suspect. Mill Creek then gets 6.57 mm, though its other gauges read about 10.
- **Two clogged gauges side by side can clear each other,** since each predicts the other's zeros. With a second one 100 m from the first, neither is clogged or suspect, and Mill Creek's storm total falls from 38.09 mm to 22.98.
- **A sound gauge beside a small shower may be called clogged,** since its neighbors predict rain that never reached it.
- **A gauge that clogs partway through a record may be missed,** since what it read before then counts too.
- **A funnel that drains in an hour that counts can clear its gauge,** if that brings it up to a tenth of what was expected. If you keep the high suspects, the water then passes for a shower.
- **Light drizzle alone won't reveal a clogged gauge,** since none of its hours count.
- **A drip counts as rain unless its gauge is left out.** A gauge that drips 0.25 mm an hour through a dry day is neither suspect nor clogged, and gives Mill Creek 2.17 mm.

### What can be learned
- **Learning from one hour can flatten a storm.** It may give a nugget of 1, so that every basin gets the same depth. In one such hour both basins get 11.25 mm, where the usual variogram gives 33.01 and 4.92. The nugget was over 0.99 in 14% of such small storms on twelve gauges, and in none on 300. So learn from a long record if you can.
- **Light drizzle alone can't be learned from.** It fails with `too_little_to_learn`, as a dry record does. Add a storm to it, or make a `Variogram` from numbers that you have.
- **Stuck gauges spoil learning** if more than about one in a hundred is stuck under the ceiling. So set a low ceiling in learning too.

### Basins and the map
- **Where two parts of one basin overlap, that's a hole,** and you get no warning. So draw one outline around both.
- **A basin that's narrower than a cell can get the wrong depth,** with no warning, since it's just the cells whose centers it holds. One strip gets 20.57 mm with cells of 1 km, and 10.06 with cells of 0.1 km. So choose cells well under your narrowest basin's width. A basin that holds no center at all is refused.
- **The map has at most a million cells,** unless you raise `MapOptions.max_cells`. A larger one is refused, and so is a basin with more than that in the box around all its parts.
- **Places have to be kilometers on a flat map,** such as a UTM zone, and not degrees. A coordinate beyond a million kilometers is refused.

### Slow cases
- **Stuck gauges slow estimating.** With exclusion allowed, ten years that usually take [0.3 s](#speed) took 1 s with 45 gauges above the ceiling throughout, and 21 s with 250. With one stuck at 99.9, keeping the high suspects took three to four times as long as exclusion alone.
- **A basin with many strips is slow to build.** The time grows as the square of the number of strips that the map's rows cut it into. A compact basin has one or two in a row, which costs little, but a comb of 80 teeth and 900 rows took 50 s.

## The calls
| Call | What it does |
|-|-|
| `learn_variogram(gauges, hours)` | Learns how readings differ with distance, from all pairs of gauges, over one hour or a long record. A reading above 500 mm counts as missing. Add `ceiling_mm: 300.0` for another ceiling. |
| `Variogram(sill_mm2, range_km, nugget)` | Makes an exponential variogram from numbers that you already have. |
| `Estimator(gauges, basins, variogram)` | Builds the tables. Add `MapOptions { cell_km: 0.5 }` for cells other than 1 km. |
| `estimator.estimate(readings)` | Estimates one hour, or returns none if no gauge reported. |
| `estimator.estimate_hours(hours)` | Does the same for many hours, on all cores. |
| `estimator.report(hours, durations)` | Reports on consecutive hours: each basin's total and wettest spells, and the clogged gauges. |

Gauges and basins are numbered from 0 in the order given. Bad input, such as a reading of -999, fails the whole call with a `Problem` that says where it is. src/settings.stet has every option and its default.

Different basins may overlap, and a basin may have holes or several parts. A basin is the cells whose centers it holds. A center on a border goes to the east, or to the north if the border runs due east. One that's up to a millionth of a cell west of a border, or south of one that runs due east, counts as on it.

## Learning
In each hour, learning drops the readings above the ceiling. If ten or more are left, it caps the highest, about one in a hundred. It then skips the hour if the readings are all within 1 mm of each other, or over that by no more than a millionth. Skipped hours have no say, beyond rounding, so you can pass a whole record with its dry weather and stray tips.

## Suspect gauges
A reading above the ceiling is always suspect. The ceiling is 500 mm unless you set `Options.thresholds.ceiling_mm`, which has to be above 0, and infinity means none. These suspects are listed first, from the highest reading down and then by number. Each one's expected depth is what all the readings at or under the ceiling predict. If an hour has readings and they're all above it, the call fails with `all_above_ceiling`, which names the hour and the first such gauge.

The other gauges are judged as if those had been silent. One is suspect if it misses what all the others predict by more than each of these:
- 4 standard errors, which is `Options.thresholds.standard_errors`
- 1 mm, which is `Options.thresholds.mm`
- twice the spread of the eight nearest readings, without their highest and lowest. This protects the gauges under a thunderstorm. Every gauge that's as near as the eighth, to within a millionth of its distance, counts among the nearest.

These suspects are found worst first. Of those within a millionth of the worst, the lowest reading is taken first, then the westernmost, then the southernmost, and only then the lowest number. So the order of your gauges changes neither who's suspect nor, beyond the [tolerance](#accuracy), an hour's estimate, though two with the same place and reading may swap.

Suspects are always listed, but **their readings are used unless you pass `Options { exclude_suspects: true }`** to an estimating call or a report. That goes for a reading above the ceiling too. Exclusion also drops a real shower that hit just one gauge. To keep such showers, see [Keeping the high suspects](#keeping-the-high-suspects).

demo/main.stet has one silent gauge and one that's clogged. In this package's folder, `stet run demo/main.stet` prints:

    With every reading:
      Mill Creek: 6.6 ± 2.1 mm
      Dry Wash: 12.0 ± 1.4 mm
      gauges used: [0, 1, 2, 3, 4, 5, 6, 8, 9, 10, 11]
      gauge 5 read 0.0 mm, where the others predict 10.7 mm
    Without suspects:
      Mill Creek: 10.5 ± 0.3 mm
      Dry Wash: 12.2 ± 0.3 mm
      gauges used: [0, 1, 2, 3, 4, 6, 8, 9, 10, 11]
      gauge 5 read 0.0 mm, where the others predict 10.7 mm

### Keeping the high suspects
A suspect is high if its `reading_mm` is above its `expected_mm`, and otherwise it's low. With `Options { exclude_suspects: true, keep_high_suspects: true }`, the low suspects are left out, and the high ones are used and appear in `used`. That goes for one hour, many hours and reports. You're told of the same suspects either way. Nobody is judged again. The option is off by default, and changes nothing without exclusion.

**Choose it if you allow exclusion to be rid of gauges that miss the rain, and your storms have cells small enough to hit just one gauge,** as summer showers do. If one of the demo's gauges reads 30 mm and the rest read 0 to 2, Mill Creek gets about 12 mm with the option, and under 2 mm with exclusion alone.

Leave it off if your gauges may read too much. Even with the option, a reading above the ceiling is left out. So is a report's clogged gauge, even in the hour when its funnel drains at last.

## Storm reports
A report takes consecutive hours, and the durations of the spells that you want.

```stet
report = estimator.report(record, [2], Options { exclude_suspects: true })
if report.basins[0].wettest[0] is some(spell) {
  Console.print("{spell.depth_mm.to_fixed(1)} mm in the two hours from hour {spell.first_hour}")
}
```

demo/report.stet makes that report on five hours. Gauge 5 reads 0 throughout, and nobody reports in hour 3. `stet run demo/report.stet` prints:

    Mill Creek
      total: at least 38.1 ± 4.1 mm from hour 0, with hours [3] blank
      wettest 2 hours: 30.5 ± 3.3 mm from hour 0
    Dry Wash
      total: at least 43.1 ± 2.9 mm from hour 0, with hours [3] blank
      wettest 2 hours: 34.0 ± 2.4 mm from hour 1
    Gauge 5 is clogged: it read 0.0 mm, where 41.1 mm was expected

| Field | What it has |
|-|-|
| `hours` | Each hour's estimate, or none if the hour is blank. |
| `basins` | For each basin, its `total`, and in `wettest` a spell for each duration, in your order. |
| `gauges` | For each gauge, `read_mm` and `expected_mm` over the hours that count, and `suspect_hours`. |
| `clogged` | The clogged gauges, by number. |
| `suspects` | Each hour's suspects, just as estimating lists them, whatever you exclude or keep, and even if the hour is blank. |

A total or a spell has its `first_hour`, its `depth_mm`, the gauges `used` in any of its hours, and its `blank_hours`. **Blank hours add nothing, so with any of them the depth means "at least".** `error_mm` is the root of the sum of the hours' squared errors. `greatest_error_mm` is their plain sum, for when the hours all miss the same way.

A spell is exactly as many hours as its duration, and isn't wholly blank. Of those within 0.001 mm of the wettest, you get the earliest. You get none if the duration is longer than the record, and an empty or wholly blank record has no totals or spells. A bad threshold is refused first, then a duration under 1, with `bad_duration`, and then whatever estimating refuses.

### Clogged gauges
A gauge's expected depth in an hour is what the others predict, leaving out all the hour's suspects. The hour counts for the gauge only if that's more than 0.5 mm, by over a millionth of that, and the gauge and at least two others have readings at or under the ceiling. An hour that doesn't count has no say in its `read_mm` or `expected_mm`, though it may be one of its `suspect_hours`.

A gauge is clogged if, over the hours that count for it, both of these hold by more than a millionth:
- More than 25 mm was expected. That's `Options.thresholds.clog_mm`, which has to be above 0, and infinity means that nobody is clogged.
- It read less than a tenth of what was expected. That's `Options.thresholds.clog_share`, which has to be above 0 and at most 1.

Only a report uses or checks those two thresholds.

`gauges` and `clogged` are the same whether or not you allow exclusion or keep the high suspects. Without exclusion, the hours are just what `estimate_hours` gives. With it, a clogged gauge is left out of every hour, as well as the suspects that `estimate_hours` leaves out. The hour lists the same suspects as before, unless no reading is left. Then it's blank, and you'll find them in the report's `suspects`.

## Speed
Vector code solves the kriging equations once, by a blocked Cholesky factoring, and builds the gauge-to-map tables.
- An hour removes its missing gauges from that solution, and doesn't solve the equations again. A gauge that's missing for days is removed once for all those hours.
- A basin's mean comes straight from its weights. The map is visited only where a cell might be below zero, and its tables hold a few dozen patterns in place of all the gauges.

bench/main.stet has 300 gauges, 40,000 cells, 50 basins and ten years of readings, with rain in one hour in five. On four shared x86-64 cores with AVX-512 it took about:

| Job | Time |
|-|-|
| Learning from ten years | 50 ms |
| Building the tables | 60 ms |
| Estimating ten years | 0.3 s |
| Estimating one wet hour alone | 0.1 ms |

It takes about 1.5 times as long with just AVX2, and 3.5 times on one core. The tables take about 400 bytes a cell there, or 17 MB. They take more where cells are large beside the gaps between gauges. The ten years' results take 280 MB, most of it in their lists of gauges.

A report on those ten years takes about 1.5 times as long as estimating them, or a little over twice as long if it has to leave out clogged gauges (bench/report.stet). A long duration costs little more than a short one, and a hundred durations of up to nine years took three times as long as estimating.

Keeping the high suspects took up to a quarter longer than exclusion alone. Some inputs are [much slower](#slow-cases).

## Accuracy
A figure is within a millionth of the largest reading that it comes from, or of 1 mm if that's more, of what plain kriging gives. A basin's figures come from the gauges in `used`, so an excluded 9999 doesn't widen their tolerance. A suspect's expected depth comes from the other gauges that are at or under the ceiling, less any suspects among them that are listed before it. In a report, the hours' tolerances add up, and spells are compared in steps of 1e-18 of the basin's total, or of 1 mm if that's more.

The speed uses some of that tolerance, most of all for a basin of one cell in patchy rain. These are the largest differences seen, and aren't bounds:

| Basins of one cell, with no nugget | Share of the tolerance |
|-|-|
| 300 gauges that read 0, 100 or nothing, in 500 districts (bench/patchy.stet) | 0.22 |
| 300 gauges that are either dry or wet, over thousands of hours, with cells of 0.2 to 5 km | 0.38 |
| 1,500 such gauges (bench/crowded.stet) | 0.50 |
| 3,000 to 10,000 such gauges | 0.69 |

## Working on the package
`stet test` runs the quick tests. A change has to pass `stet prove --thorough`, and then `stet test --thorough --scripts`. NOTES.md has the rules that it must keep. Run slow/readme.sh from this folder to check the first example above.

| Job | Where it starts |
|-|-|
| The public calls and their results | rainfall.stet |
| The settings, and the millionth that settles ties | src/settings.stet and src/ties.stet |
| Learning a variogram | src/learning.stet |
| Building the map and its tables | src/grid.stet, src/equations.stet and src/tables.stet |
| Estimating hours and finding suspects | src/runs.stet, src/kriging.stet and src/suspects.stet |
| Making a report | src/clogs.stet, src/without_clogs.stet and src/spells.stet |
| Helpers for the tests | tests/common.stet, tests/worked.tests and tests/drawn.tests |
