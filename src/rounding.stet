// Makes an hour's figures the same to the last bit, however they were worked out.
//
// The quick ways to remove gauges take them out in different orders, depending on the hours that
// are nearby, and so make different rounding errors. Figures are therefore rounded to steps that
// are far larger than those errors. If one comes so near to halfway between two steps that its
// error could decide which it gets, that raises a doubt, and the hour is done again in the standard
// order.

must only panic explicitly

import ./matrix { greater, lesser }

// A step is this share of a figure's scale, which keeps about seven digits.
const step_share = 1.0 / 16_777_216.0

// This keeps a step, and 1 over it, within the range of ordinary floats.
const least_scale = 1e-200

// Differences that are far below this have squares too small for a float to keep all their digits,
// so their rounding errors are no longer a share of their scale.
const least_range_mm = 1e-100

fn is_too_narrow(range_mm: F64) -> Bool { 0.0 < range_mm < least_range_mm }

pub type Rounding {
  // How far two ways of working out a figure can differ, as a share of its scale.
  noise: F64,
  pub readonly has_doubt: Bool = false,
}

pub fn Rounding.new(noise: F64) -> Rounding { Rounding { noise } }

// Rounds a number of steps, and says whether that's sure to be the same if it's off by the noise.
inline fn nearest_step(exact: F64, noise: F64) -> (F64, Bool) {
  claim every other: F64 {
    if result.1
        and exact.abs() <= 1e12
        and 1e-9 <= noise <= 1.0
        and (other - exact).abs() <= 0.99 * noise {
      (other - result.0).abs() < 0.5
    }
  }

  steps = exact.round_half_even()
  (steps, (exact - steps).abs() < 0.5 - noise)
}

// Rounds depths in an hour whose readings have a range of `range_mm`. They were worked out from
// readings with a range of `source_mm`, which is wider if suspects have been taken out since.
pub simd fn Rounding.round_depths(edit self, edit depths_mm: [F64], range_mm: F64, source_mm: F64) {
  step = step_share * greater(range_mm, least_scale)
  steps_per_mm = 1.0 / step
  noise = @noise * source_mm * steps_per_mm
  var doubts: u64 = 0
  for edit mm in depths_mm {
    (steps, is_sure) = nearest_step(mm * steps_per_mm, noise)
    doubts |= u64(not is_sure)
    mm = steps * step
  }

  @has_doubt |= doubts != 0 or is_too_narrow(range_mm)
}

const exponent_bits: u64 = 0x7ff << 52

// A standard error is its own scale, unless that's more than both the hour's range and 1 mm.
pub simd fn Rounding.round_errors(edit self, edit errors_mm: [F64], range_mm: F64, source_mm: F64) {
  largest_scale = greater(range_mm, 1.0)
  noise = if source_mm > range_mm { @noise * source_mm / range_mm } else { @noise }
  var doubts: u64 = 0
  for edit mm in errors_mm {
    // Each power of two is a step on both sides of itself, so it can't matter which side this is
    // on.
    exponent = (step_share * greater(lesser(mm, largest_scale), least_scale)).bits() & exponent_bits
    exact = mm * F64.from_bits((u64(2046) << 52) -% exponent)
    (steps, is_sure) = nearest_step(exact, noise * exact)
    doubts |= u64(not is_sure)
    mm = steps * F64.from_bits(exponent)
  }

  @has_doubt |= doubts != 0
}

// Comparisons are trusted to this share of the numbers compared.
const comparison_margin = 1e-7

// Notes that the numbers about to be compared have their rounding errors magnified this much, and
// come from readings with a range of `range_mm`.
pub fn Rounding.allow_for(edit self, magnification: F64, range_mm: F64) {
  @has_doubt |= not (@noise * magnification < comparison_margin / 2.0) or is_too_narrow(range_mm)
}

pub fn Rounding.is_greater(edit self, a: F64, b: F64) -> Bool {
  @has_doubt |= (a - b).abs() < comparison_margin * b
  a > b
}
