// A depth of rain in millimeters, which is never negative.

// A NaN isn't one either.
pub type Depth = F64 where it >= 0.0

// Kriging can put a figure below zero, and that counts as dry. A NaN could only come from a bug,
// and mustn't pass for dry.
pub inline fn depth_of(mm: F64) -> Depth {
  claim result == if mm >= 0.0 { mm } else { 0.0 }

  if mm.is_nan() { panic("a figure is a number") }
  if mm > 0.0 { mm } else { 0.0 }
}
