# Notes

## Open questions
- Should bad gauges be able to hide each other? Each widens the standard errors that the others are judged by. With two of the demo's gauges at 9999, neither is flagged, and Mill Creek gets 3,561 ± 2,144 mm even with exclusion allowed. Of 300 gauges, about 95% of 20 bad ones are found, but under 10% of 45. The alternative is to set aside on trial those that miss by half the threshold. In a trial of that, about 60% of the 45 were found, but false alarms rose by 5% with 300 gauges and by half with 5 to 8.
- Is there a depth that no hour's rain can reach? None is assumed, so three gauges side by side at 9999 pass for a storm, and four of 300 that are stuck there make the learned sill 1.9 million mm² in place of 3.4. A ceiling above which a reading is always suspect, and isn't learned from, would mend both.
- May the order of the gauges sway learning? It does where many pairs are exactly as far apart, as on a lattice. One hour at six evenly spaced gauges gave a nugget of 0.001 or 0.83, depending on which end came first. Averaging such pairs ends that, but lets one stuck gauge in 100 raise a nugget of 0.2 to 0.25, where it's now 0.20 to 0.25 by the order.
- Will a basin ever be cut into tens of thousands of strips, as a mask of land use would be? It's accepted, but building its tables takes minutes or more (README.md, Speed). That would need either a limit or a second way to work out its error.
- Should the variogram be learned afresh each hour? SPEC.md doesn't say, so the caller chooses the hours to learn from. Its range and nugget then stay fixed, and each hour's sill comes from that hour's readings.
- Is allowing exclusion a choice for a whole call, or for each gauge? It's for a whole call. To leave out one gauge, pass none for it.
- What should a gauge's position and a reading's units be? They're kilometers on a flat map, and millimeters.

## Rules that must always hold
1. A gauge that didn't report is never counted as dry. The hour comes out as if that gauge had never been installed, and so does a variogram that's learned from a record in which it never reported.
2. Each result lists exactly the gauges that it was worked out from.
3. No basin ever gets a negative depth.
4. The fast code gives the depths, uncertainties and suspects that plain textbook kriging gives, to within a tolerance.
5. A suspect gauge is left out only if I've allowed it, and I'm told of it either way.

## Other rules
- A basin is the cells whose centers it holds. Cells are counted from the map's origin, and each cell on a shared border goes to just one side: the east, or the north if the border runs due east. A center that's up to a millionth of a cell west of a border counts as on it.
- A basin that holds no cell's center is refused. So is a map of more than `max_cells` cells, which is a million unless the caller changes it, and a basin with more than that in the box around all its parts.
- A coordinate beyond a million kilometers is refused.
- One bad reading fails the whole call, with its hour and gauge.
- A basin's error is kriging's standard error, widened if the gauges around the basin disagree more than the hour's gauges do as a whole.
- If any gauge is missing or excluded, the hour's figures are rounded to about seven digits. An hour of even rain still gives exactly that depth.
- A basin that has cells below zero gets a depth of exactly 0 if its depth comes out under a ten-millionth of the hour's largest reading. Rarely, the map's error leaves a dry basin just above that, though within the tolerance.
- The variogram's sill counts as one more reading, so a dry hour or a lone gauge still has an error above zero.
- A nugget below 0.001 is raised to that, so gauges may share a site.
- Suspects are found worst first, and each is set aside before the next is looked for, whether or not it will be excluded. So both choices list the same suspects.
- Nobody is suspect once fewer than three gauges are left.
- A miss within a millionth of a threshold isn't suspect. Of the suspects that are within a millionth of the worst, the lowest number is taken first.
- Learning skips hours whose readings are all the same, and weights the rest by the share of gauges that were wet. It caps each hour's highest readings, about one in a hundred, if ten or more gauges reported. So it also skips an hour in which only those few were wet.
- Of two hours that tie for the middle of a record, learning takes its sill from the calmer. Of curves that fit equally well, it takes a flat one, or else the one with the longest range.
- Learning fails unless three or more pairs of gauges have reported together in uneven rain, and some of them are apart.
