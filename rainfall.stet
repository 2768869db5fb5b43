// Estimates each hour's rainfall over drainage basins from scattered gauges, by kriging.

pub module
