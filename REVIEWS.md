# Reviews
Nothing below is still open. The ticket at ba746af had both bugs fixed, and changed the rules behind questions 1, 2, 6 and 7. The owner accepts the behavior in the other questions, and the speed with a stuck gauge.

## 2027-01-08, at 82efd9d
One small bug, and one requirement of speed that's missed. No panic, and no figure outside the tolerance.

"The demo" below is its twelve gauges and two basins, with `Variogram(2.0, 40.0, 0.001)`. Depths are in millimeters.

### What was tried
- 40,000 drawn districts of 1 to 33 gauges, and 600 of 31 to 129: lattices, lines, rings, clusters, UTM offsets, distant basins, tied readings, and stuck and silent gauges. Some hours of each were compared with tests/plain.stet, and so were the short reports. Every hour was compared alone and among others, and in the smaller districts, with the options on and off.
- 60,000 small records on lattices, learned again with the gauges shuffled, and with one more that's silent or reads 9999.
- The extremes of sills, ranges, readings, thresholds and durations, -0, no basins, and several problems in one long record.
- A million cells, 2,500 basins, and ten years of 300 gauges with up to 90% of the readings missing, which took 22 s.

### Bug
**A row of centers on a border that runs due east can go to the south.**
- Input: the demo's gauges and variogram, with `cell_km: 0.3`. One basin is the box from (3, 4.65) to (6, 6), and the other is from (3, 3) to (6, 4.65). The gauges read 22, 14, 3, 0, 26, 18, 4, 0, 12, 9, 1, 0.
- Right: 19.15 and 16.33. A row of centers is on the border, since 15.5 × 0.3 is 4.65, and NOTES.md gives such cells to the north. A border at 4.6499 gives those figures.
- Got: 19.41 and 16.63, as for a border at 4.6501.
- Likewise, the box from (0, 4.65) to (0.3, 4.8) is refused with `basin_has_no_cells`, though it's accepted with x and y swapped. With cells of 0.3 km, 12 of 100 such rows went the wrong way, and with 0.1 km, 17 did, all at negative y. No column did.

### A requirement that's missed
**With one stuck gauge, keeping high suspects takes three to four times as long as exclusion alone.** The ticket asks for about as long. On bench/main.stet's ten years, with gauge 0 at 99.9 throughout, estimating took 1.5 to 2.1 s against 0.5 to 0.6 s, and a report took 2.3 s against 0.8 s. It's only seconds, and about what allowing no exclusion takes, so the owner may accept it.

### For the owner to decide
Each of these follows a written rule, and could still hurt a user.

1. **Should a blank hour list its suspects?** It doesn't, as NOTES.md says, and that breaks rule 11, that the same suspects are listed with the option on or off. In the demo, report with exclusion on four hours in which gauges 4 and 5 read 0 and the rest read 20, and a fifth in which only 4, 5 and 6 report, at 0, 0 and 20. Gauges 4 and 5 are clogged. With the option on, the last hour lists gauge 6, with 0 expected, and the totals are 100. With it off, that hour is blank and lists nobody, and they're 80. Gauge 6's `suspect_hours` is 1 either way.
2. **Should a funnel that drains be able to clear its gauge?** In the ticket's case 7, let gauge 5 drain 4.2 in place of 3. It has then read over a tenth, so it isn't clogged, and Mill Creek's total falls from 38.09 to 24.79. If it drains 54, the option keeps that as a shower. Mill Creek's wettest hour is then hour 4, with 19.55, when every other gauge was dry.
3. **Should a shower be able to get its dry neighbors left out?** In the demo, report on three hours in which gauges 5 and 6 read 30 and the rest read 0. Nobody is suspect, and gauges 1, 2, 4 and 9 are called clogged. Exclusion then raises Mill Creek from 40.67 to 60.46, with the option on or off.
4. **Should a shower be able to hide a gauge that misses the rain?** In the ticket's case 3, let gauge 7 read 25 in place of 60. Then neither it nor gauge 5 is suspect, and Mill Creek gets 6.57 ± 2.10, where case 3 gives 10.08. The owner has accepted that bad gauges hide each other, but here one is sound, and it's the weather that the option is for.
5. **Should overlapping parts of a basin be refused?** Their overlap is taken as a hole, with no warning, and README.md doesn't say so. For the bug's readings, with cells of 1 km, a basin made of the boxes (1, 2) to (9, 10) and (3, 2) to (17, 10) gets 6.50. One outline around both gets 9.77.

## 2027-01-08, at c2d296d
A second look at the same code. One bug, and no panic or figure outside the tolerance. The findings above are still open.

"The storm" below is the first four hours of the ticket's case 7, with gauge 5 reading 18, 27, 8 and 1.

### What was tried
- A separate program that takes the package by `stet add`, and README.md's first example there.
- Reports on 3,000 districts of 1 to 45 gauges, and 32 of 255 to 320, against a new reference in Python. They had gauges that share a site, outlines that cross themselves, and low thresholds. All the lists matched, and the figures were within 0.05 of the tolerance.
- Learning and reporting on 3,000 hours of 300 gauges with long outages: on one core, without AVX-512, and in a `--dev` build. All gave the same answers to the last bit.
- Estimating with the gauges listed backward.
- Known answers: fields with a known variogram, and storms with known rain, along with stuck gauges, stray tips and a network that grows.
- An outline of 200,000 corners, one with 2,025 holes, 1,000 nested basins and 1,000 durations. None took over 2 s.

### Bug
**The order of the gauges can change who's suspect, and so a basin's rain.**
- Input: sixteen gauges, 5 km apart, listed row by row from (0, 0), (5, 0) and so on to (15, 15). The first row reads 2, 30, 2, 20, and each of the others reads 2, 2, 2, 20. The basin is the box from (0, 0) to (10, 5), with the demo's variogram, and exclusion is allowed. Then list the same gauges backward, each with its own reading.
- Right: one answer, whichever it is. The owner wrote "Sorting my list of gauges shouldn't change my basins' rain" in the ticket at df096aa, though NOTES.md's rule 8 covers only learning. This isn't the tie between two suspects that NOTES.md settles by number.
- Got: 8.97 ± 5.27 and no suspect. Backward, it's 1.56 ± 2.03, and the gauge that read 30 is suspect.
- The suspects differed in 5 of 2,000 thunderstorm hours on a lattice of 300 sound gauges, and in none of 20,000 hours on the demo's gauges.

### For the owner to decide
These follow the written rules too, and are numbered on from those above. The first two matter most.

6. **Should stray tips in dry weather be able to outvote the storms in learning?** Learned from the storm, the demo's basins get 16.31 and 2.21 in its first hour. Add 30 hours in which gauges 5 and 10 read 0.25 and the rest read 0. The nugget is then 1, and both basins get 9.08, the plain mean of the gauges. With 300 gauges and a year that has 175 thunderstorm hours, wet basins got 97% of their true rain. That fell to 89% if 1% of the dry hours' readings were 0.25, and to 77% with 2%. The caller chooses the hours, but README.md suggests a long record, and warns only of stuck gauges.
7. **Should a stuck gauge be able to get a sound one left out?** In the demo, report with exclusion on four hours in which gauge 5 reads 99.9 and the rest read 1, and a fifth in which only 5 and 6 report, at 99.9 and 1. Gauge 6 is called clogged. The last hour then comes from gauge 5 alone, though it was suspect in all the others, and both totals are 103.90, with errors under 1, where 5 fell. Likewise, if gauge 5 reads 0.25 through 720 dry hours, and then all read 2, it's never suspect, and gauges 1, 4, 6 and 9 are called clogged.
8. **Should learning from one hour be able to flatten a storm?** Let the demo's gauges read 1, 12, 1, 0, 18, 64, 8, 0, 2, 28, 1, 0, which is one smooth cell over Mill Creek. Learning from that hour, as README.md allows, gives a nugget of 1, and both basins get 11.25 ± 5.44. The demo's variogram gives 33.01 and 4.92. The nugget was over 0.99 in 14% of such small storms on twelve gauges, and in none on 300.
9. **Should two clogged gauges side by side be able to clear each other?** Add a gauge at (6.1, 7) to the demo, and report with exclusion on the storm ten times over, with it and gauge 5 at 0. Nobody is clogged or suspect, and Mill Creek gets 229.76 ± 10.53. If the new gauge is silent, gauge 5 is caught, and it gets 380.90. README.md warns of such hiding only for suspects.
10. **Should a report say when all the gauges near a basin were silent?** In the storm's first hour, let only gauges 3, 7 and 11 report. They're at the far edge, and dry. Mill Creek gets 0 ± 0.47 in place of 16.31, or 0 ± 5.52 with the storm's own variogram. Its total falls from 42.75 ± 2.87 to 26.44 ± 2.61, with a smaller error and no blank hour, so this gap does pass for dry weather.
11. **Should a basin that's narrower than a cell be refused?** The strip (2, 6.3), (17, 6.9), (17, 7.4), (2, 6.8) holds centers only in its western third. In the storm's first hour it gets 20.57 ± 2.10 with no warning, where cells of 0.02 km give 10.06.
12. **Should README.md say that the errors are too small under small showers?** Its "over 90% within two standard errors" held on 300 gauges, for fronts and for showers with radii of 4 to 10 km. With radii of 1.5 to 4 km, it was 71% of the wet basins, or 41% with exclusion alone.
