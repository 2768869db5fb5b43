# Reviews

## 2027-01-08, at 82efd9d
One small bug, and one requirement of speed that's missed. No panic, and no figure outside the tolerance.

"The demo" below is its twelve gauges and two basins, with `Variogram(2.0, 40.0, 0.001)`. Depths are in millimeters.

### What was tried
- 40,000 drawn districts of 1 to 33 gauges, and 600 of 31 to 129: lattices, lines, rings, clusters, UTM offsets, distant basins, tied readings, and stuck and silent gauges. Some hours of each were compared with tests/plain.stet, and so were the short reports. Every hour was compared alone and among others, and in the smaller districts, with the options on and off.
- 60,000 small records on lattices, learned again with the gauges shuffled, and with one more that's silent or reads 9999.
- The extremes of sills, ranges, readings, thresholds and durations, -0, no basins, and several problems in one long record.
- A million cells, 2,500 basins, and ten years of 300 gauges with up to 90% of the readings missing, which took 22 s.

### Bug
**A row of centers on a border that runs due east can go to the south.**
- Input: the demo's gauges and variogram, with `cell_km: 0.3`. One basin is the box from (3, 4.65) to (6, 6), and the other is from (3, 3) to (6, 4.65). The gauges read 22, 14, 3, 0, 26, 18, 4, 0, 12, 9, 1, 0.
- Right: 19.15 and 16.33. A row of centers is on the border, since 15.5 × 0.3 is 4.65, and NOTES.md gives such cells to the north. A border at 4.6499 gives those figures.
- Got: 19.41 and 16.63, as for a border at 4.6501.
- Likewise, the box from (0, 4.65) to (0.3, 4.8) is refused with `basin_has_no_cells`, though it's accepted with x and y swapped. With cells of 0.3 km, 12 of 100 such rows went the wrong way, and with 0.1 km, 17 did, all at negative y. No column did.

### A requirement that's missed
**With one stuck gauge, keeping high suspects takes three to four times as long as exclusion alone.** The ticket asks for about as long. On bench/main.stet's ten years, with gauge 0 at 99.9 throughout, estimating took 1.5 to 2.1 s against 0.5 to 0.6 s, and a report took 2.3 s against 0.8 s. It's only seconds, and about what allowing no exclusion takes, so the owner may accept it.

### For the owner to decide
Each of these follows a written rule, and could still hurt a user.

1. **Should a blank hour list its suspects?** It doesn't, as NOTES.md says, and that breaks rule 11, that the same suspects are listed with the option on or off. In the demo, report with exclusion on four hours in which gauges 4 and 5 read 0 and the rest read 20, and a fifth in which only 4, 5 and 6 report, at 0, 0 and 20. Gauges 4 and 5 are clogged. With the option on, the last hour lists gauge 6, with 0 expected, and the totals are 100. With it off, that hour is blank and lists nobody, and they're 80. Gauge 6's `suspect_hours` is 1 either way.
2. **Should a funnel that drains be able to clear its gauge?** In the ticket's case 7, let gauge 5 drain 4.2 in place of 3. It has then read over a tenth, so it isn't clogged, and Mill Creek's total falls from 38.09 to 24.79. If it drains 54, the option keeps that as a shower. Mill Creek's wettest hour is then hour 4, with 19.55, when every other gauge was dry.
3. **Should a shower be able to get its dry neighbors left out?** In the demo, report on three hours in which gauges 5 and 6 read 30 and the rest read 0. Nobody is suspect, and gauges 1, 2, 4 and 9 are called clogged. Exclusion then raises Mill Creek from 40.67 to 60.46, with the option on or off.
4. **Should a shower be able to hide a gauge that misses the rain?** In the ticket's case 3, let gauge 7 read 25 in place of 60. Then neither it nor gauge 5 is suspect, and Mill Creek gets 6.57 ± 2.10, where case 3 gives 10.08. The owner has accepted that bad gauges hide each other, but here one is sound, and it's the weather that the option is for.
5. **Should overlapping parts of a basin be refused?** Their overlap is taken as a hole, with no warning, and README.md doesn't say so. For the bug's readings, with cells of 1 km, a basin made of the boxes (1, 2) to (9, 10) and (3, 2) to (17, 10) gets 6.50. One outline around both gets 9.77.
