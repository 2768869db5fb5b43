# rainfall

A Stet package that estimates each hour's rainfall over drainage basins from scattered gauges, by kriging.
