# Notes

## Open questions
None.

## Rules that must always hold
1. A gauge that didn't report is never counted as dry. The hour comes out as if that gauge had never been installed, and so does a variogram that's learned from a record in which it never reported.
2. Each result lists exactly the gauges that it was worked out from, so a kept suspect is among them.
3. No basin ever gets a negative depth.
4. The fast code gives the depths, uncertainties and suspects that plain textbook kriging gives, to within a tolerance.
5. A suspect or clogged gauge is left out only if I've allowed it, and I'm told of it either way.
6. In every estimate, each reading above the ceiling is listed as suspect, however many there are.
7. A reading above the ceiling has no say in what's learned, or in a basin's figures when I've allowed exclusion, even if I keep the high suspects.
8. The order in which I list my gauges doesn't change what's learned, who's suspect or, beyond the tolerance, an hour's estimate. Two with the same place and reading may swap.
9. Every total and spell is the sum of the report's own hours and names each blank one, so a gap never passes for dry weather.
10. I'm told of every hour's suspects, even in a report's blank hour. They're the same, in the same order and with the same expected depths, whatever I exclude or keep.
11. Hours that learning skips have no say in what's learned, beyond rounding, however many there are.
12. An hour that doesn't count for a gauge has no say in its totals.

## Other rules
- A basin is the cells whose centers it holds. Cells are counted from the map's origin, and each cell on a shared border goes to just one side: the east, or the north if the border runs due east. A center that's up to a millionth of a cell west of a border counts as on it, and so does one that far south of a border that runs due east. So that basins agree where such a border ends, any corner that far north of a row of centers counts as on that row.
- Where two parts of a basin overlap, that's a hole.
- A basin that holds no cell's center is refused. So is a map of more than `max_cells` cells, which is a million unless the caller changes it, and a basin with more than that in the box around all its parts.
- A coordinate beyond a million kilometers is refused.
- One bad reading fails the whole call, with its hour and gauge. A reading that's infinite or over 1e100 is a bad one, whatever the ceiling, and in learning too.
- Of a record's problems, the earliest hour's is given. Within an hour, a wrong count or a bad reading comes before `all_above_ceiling`.
- A basin's error is kriging's standard error, widened if the gauges around the basin disagree more than the hour's gauges do as a whole.
- If any gauge is missing or excluded, the hour's figures are rounded to about seven digits. An hour of even rain still gives exactly that depth.
- A basin that has cells below zero gets a depth of exactly 0 if its depth comes out under a ten-millionth of the hour's largest reading. Rarely, the map's error leaves a dry basin just above that, though within the tolerance.
- The variogram's sill counts as one more reading, so a dry hour or a lone gauge still has an error above zero.
- A nugget below 0.001 is raised to that, so gauges may share a site.
- Suspects under the ceiling are found worst first, and each is set aside before the next is looked for, whether or not it will be excluded. So a high one that's kept has no say in the expected depths of those after it.
- No reading at or under the ceiling is suspect once fewer than three of those are left.
- The comparison with the ceiling is exact, but a miss within a millionth of another threshold isn't suspect.
- Learning weights the hours that it doesn't skip by the share of gauges that were wet.
- In learning, pairs of gauges that are exactly as far apart each count as their average.
- Of two hours that tie for the middle of a record, learning takes its sill from the calmer. Of curves that fit equally well, it takes a flat one, or else the one with the longest range.
- Learning fails unless three or more pairs of gauges have reported together in hours that it doesn't skip, and some of them are apart.
- In a report, "within a millionth" of a threshold for clogging means a millionth of that threshold. The 0.001 mm by which spells tie gets the same allowance, so 5 ties with 5.001.
- Estimating ignores the two thresholds for clogging, even if they're bad.
- A total's first hour is 0, even if that hour is blank.
- Of several durations under 1, the first is named, by its place in the list.
