# Notes

## Open questions
None.

## Rules that must always hold
1. A gauge that didn't report is never counted as dry. The hour comes out as if that gauge had never been installed, and so does a variogram that's learned from a record in which it never reported.
2. Each result lists exactly the gauges that it was worked out from, so a kept suspect is among them.
3. No basin ever gets a negative depth.
4. The fast code gives the depths, uncertainties and suspects that plain textbook kriging gives, to within a tolerance.
5. A suspect or clogged gauge is left out only if I've allowed it, and I'm told of it either way.
6. In every estimate, each reading above the ceiling is listed as suspect, however many there are.
7. A reading above the ceiling has no say in what's learned, or in a basin's figures when I've allowed exclusion, even if I keep the high suspects.
8. The order in which I list my gauges doesn't change what's learned, who's suspect or, beyond the tolerance, an hour's estimate. Two with the same place and reading may swap.
9. Every total and spell is the sum of the report's own hours and names each blank one, so a gap never passes for dry weather.
10. I'm told of every hour's suspects, even in a report's blank hour. They're the same, in the same order and with the same expected depths, whatever I exclude or keep.
11. Hours that learning skips have no say in what's learned, beyond rounding, however many there are.
12. An hour that doesn't count for a gauge has no say in its totals.

## Other rules
- Cells are counted from the map's origin. A corner that's up to a millionth of a cell north of a row of centers counts as on that row, so that basins agree where a border that runs due east ends.
- Of a record's problems, the earliest hour's is given. Within an hour, a wrong count or a bad reading comes before `all_above_ceiling`.
- Learning refuses the same bad readings as estimating, such as one that's infinite or over 1e100, whatever the ceiling.
- Learning fails unless three or more pairs of gauges have reported together in hours that it doesn't skip, and some of them are apart.
- Learning weights the hours that it doesn't skip by the share of gauges that were wet.
- In learning, pairs of gauges that are exactly as far apart each count as their average. Of two hours that tie for the middle of a record, it takes its sill from the calmer. Of curves that fit equally well, it takes a flat one, or else the one with the longest range.
- A variogram needs a finite sill and range above 0. A nugget below 0.001 is raised to that, so gauges may share a site.
- A basin's error is kriging's standard error, widened if the gauges around the basin disagree more than the hour's gauges do as a whole. The variogram's sill counts as one more reading, so a dry hour or a lone gauge still has an error above zero.
- If any gauge is missing or excluded, the hour's figures are rounded to about seven digits, apart from the depth of even rain.
- A basin that has cells below zero gets a depth of exactly 0 if its depth comes out under a ten-millionth of the hour's largest reading. Rarely, the map's error leaves a dry basin just above that, though within the tolerance.
- Each suspect under the ceiling is set aside before the next is looked for, whether or not it will be excluded. So a high one that's kept has no say in the expected depths of those after it.
- No reading at or under the ceiling is suspect once fewer than three of those are left.
- The comparison with the ceiling is exact. A figure ties with any other threshold if it's within a millionth of that threshold, so such a miss isn't suspect. The 0.001 mm by which spells tie gets the same allowance, so 5 ties with 5.001.
- A total's first hour is 0, even if that hour is blank.
- Of several durations under 1, the first is named, by its place in the list.
