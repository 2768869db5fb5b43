const noise = 1e-10

// A number up to 1, which is within a few times the noise of halfway between two steps.
fn near_halfway(steps: u16, offset: i8) -> F64 {
  (F64(Int(steps) * 256) + 0.5) * step_share + F64(offset) / 32.0 * noise
}

test "a figure that raises no doubt is rounded as its neighbors are" (steps: u16, offset: i8) {
  mm = near_halfway(steps, offset).abs()
  shift = each(-noise, noise) * 0.99
  var rounding = Rounding(noise), ignored = Rounding(noise), own = [mm], other = [mm + shift]
  if each(true, false) {
    rounding.round_depths(edit own, 1.0, 1.0)
    ignored.round_depths(edit other, 1.0, 1.0)
  } else {
    other = [mm + shift * mm]
    rounding.round_errors(edit own, 1.0, 1.0)
    ignored.round_errors(edit other, 1.0, 1.0)
  }

  expect rounding.has_doubt or own == other
  expect own[0].is_near(mm, 3e-8)
}

test "only a close call raises a doubt" {
  var rounding = Rounding(noise), figures = [0.0, 0.25, 0.3, 1.0]
  rounding.round_depths(edit figures, 1.0, 1.0)
  rounding.round_errors(edit figures, 1.0, 1.0)
  rounding.allow_for(10.0, 1.0)
  expect rounding.is_greater(1.000001, 1.0) and not rounding.has_doubt
  expect rounding.is_greater(1.0 + noise, 1.0) and rounding.has_doubt
}

test "a huge error in a dry hour keeps its millionths of a millimeter" {
  var rounding = Rounding(noise), errors = [12345.6789012]
  rounding.round_errors(edit errors, 0.0, 0.0)
  expect errors[0].is_near(12345.6789012, 3e-8)
}
