// The millionth that settles ties.
//
// Readings come in steps, gauges may be on a lattice, and borders often have round corners. So a
// number often equals a threshold, or another number, but for rounding errors. Those mustn't decide
// the answer, so numbers that are within a millionth of each other count as equal.

pub const tie_share = 1e-6

// The highest and the lowest numbers that tie with one that isn't negative.
pub inline fn highest_tie(number: F64) -> F64 { number * (1.0 + tie_share) }
pub inline fn lowest_tie(number: F64) -> F64 { number * (1.0 - tie_share) }
