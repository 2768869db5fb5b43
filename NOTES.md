# Notes

## Open questions
- Should the variogram be learned afresh each hour? SPEC.md doesn't say, so the caller chooses the hours to learn from. Its range and nugget then stay fixed, and each hour's sill comes from that hour's readings.
- Is allowing exclusion a choice for a whole call, or for each gauge? It's for a whole call. To leave out one gauge, pass none for it.
- What should a gauge's position and a reading's units be? They're kilometers on a flat map, and millimeters.

## Rules that must always hold
1. A gauge that didn't report is never counted as dry. The hour comes out as if that gauge had never been installed.
2. Each result lists exactly the gauges that it was worked out from.
3. No basin ever gets a negative depth.
4. The fast code gives the depths, uncertainties and suspects that plain textbook kriging gives, to within a tolerance.
5. A suspect gauge is left out only if I've allowed it, and I'm told of it either way.

## Other rules
- A basin is the cells whose centers it holds. Cells are counted from the map's origin, and each cell on a shared border goes to just one side: the east, or the north if the border runs due east. A center that's up to a millionth of a cell west of a border counts as on it.
- A basin that holds no cell's center is refused. So is a map of more than `max_cells` cells, which is a million unless the caller changes it, and a basin with more than that in the box around all its parts.
- A coordinate beyond a million kilometers is refused.
- One bad reading fails the whole call, with its hour and gauge.
- A basin's error is kriging's standard error, widened if the gauges around the basin disagree more than the hour's gauges do as a whole.
- If any gauge is missing or excluded, the hour's figures are rounded to about seven digits. An hour of even rain still gives exactly that depth.
- A basin that has cells below zero gets a depth of exactly 0 if the rest come to less than a ten-millionth of the hour's largest reading.
- The variogram's sill counts as one more reading, so a dry hour or a lone gauge still has an error above zero.
- A nugget below 0.001 is raised to that, so gauges may share a site.
- Suspects are found worst first, and each is set aside before the next is looked for, whether or not it will be excluded. So both choices list the same suspects.
- Nobody is suspect once fewer than three gauges are left. Three or more bad gauges side by side look like a storm, and may not be flagged.
- A miss within a millionth of a threshold isn't suspect. Of the suspects that are within a millionth of the worst, the lowest number is taken first.
- Learning skips hours whose readings are all the same, and weights the rest by the share of gauges that were wet. It caps each hour's highest readings, about one in a hundred, if ten or more gauges reported.
- Learning fails unless three or more pairs of gauges have reported together in uneven rain, and some of them are apart.
