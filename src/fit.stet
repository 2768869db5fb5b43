// Kriges one hour from the gauges that reported in it.
//
// The equations aren't solved again. Removing a gauge from the network changes each row of Weights
// by a multiple of one vector, so the hour starts from the whole network's solution, and removes
// its missing gauges one at a time. The answer is the same as if they'd never been there.

import math
import ./tables { Depth }
import ./weights { Weights }

// A gauge's row of the precision matrix as it stood when the gauge was removed, divided by the
// square root of its entry on the diagonal.
type Removal { gauge: Int, row: List<F64> }

pub type Fit {
  pub readonly readings: List<F64?>,
  // How far each gauge reads above what the others predict, times its precision.
  pulls: List<F64>,
  removals: List<Removal>,
  // For each gauge that's left, 1 over the variance of predicting it from the others.
  precisions: List<F64>,
  // The sum of the squares of the readings' independent departures from their mean.
  squares_mm2: F64,
}

pub fn Fit.new(weights: Weights, readings: [F64?]) -> Fit {
  require readings.size == weights.precision.size, readings.any(reading => reading is not none)

  claim identical(result.readings, readings)

  var removals = List<Removal>()
  var precisions = List.filled_by(readings.size, gauge => weights.precision[gauge][gauge])
  for gauge, reading in readings {
    if reading is none { add_removal(edit removals, edit precisions, weights, gauge) }
  }

  (pulls, squares_mm2) = solve(weights, removals, readings)
  Fit { readings: copy readings, pulls, removals, precisions, squares_mm2 }
}

// Carries on as if the gauge hadn't reported. Some other gauge has to be left.
// Returns what the others predict for it.
pub fn Fit.remove(edit self, weights: Weights, gauge: Int) -> F64 {
  require @readings[gauge] is not none

  @readings[gauge] = none
  add_removal(edit @removals, edit @precisions, weights, gauge)

  // Both of these start afresh. Adjusting the old pulls, or subtracting `excess_mm` from the
  // reading, would keep the rounding errors of a wild one.
  (@pulls, @squares_mm2) = solve(weights, @removals, @readings)
  row = @removals[@removals.size - 1].row
  var predicted_mm = 0.0
  for other, reading in @readings {
    if reading is some(mm) { predicted_mm -= mm * row[other] / row[gauge] }
  }

  predicted_mm
}

pub fn Fit.gauge_count(self) -> Int { @readings.size - @removals.size }

// The gauges that this fit rests on.
pub fn Fit.gauges(self) -> List<Int> {
  claim every i in 1..result.size { result[i - 1] < result[i] }
  claim every gauge in result { 0 <= gauge < @readings.size }
  claim every gauge, reading in @readings { result.has(gauge) == (reading is not none) }

  var gauges = List<Int>()
  for gauge, reading in @readings {
    if reading is not none { gauges.push(gauge) }
  }

  gauges
}

fn add_removal(edit removals: List<Removal>, edit precisions: [F64], weights: Weights, gauge: Int) {
  var row = copy weights.precision[gauge]
  _ = apply(removals, edit row)
  scale = 1.0 / row[gauge].sqrt()
  for i, edit entry in row {
    entry *= scale
    precisions[i] -= entry * entry
  }

  removals.push(Removal { gauge, row })
}

// Hands each removed gauge's weight on to the gauges that are left. Returns the variance that this
// adds to whatever the weights estimate.
simd fn apply(removals: [Removal], edit weights: [F64]) -> F64 {
  var added = 0.0
  for removal in removals {
    share = weights[removal.gauge] / removal.row[removal.gauge]
    add_multiple(edit weights, -share, removal.row)
    weights[removal.gauge] = 0.0
    added += share * share
  }

  added
}

simd fn solve(weights: Weights, removals: [Removal], readings: [F64?]) -> (List<F64>, F64) {
  // Measuring from the lowest reading makes an even hour exact, and lets dry gauges be skipped.
  lowest = readings.filter_map(reading => reading).min() else panic("some gauge is left")
  var pulls = List.filled(readings.size, 0.0)
  for gauge, reading in readings {
    if reading is some(mm) and mm > lowest {
      add_multiple(edit pulls, mm - lowest, weights.precision[gauge])
    }
  }

  _ = apply(removals, edit pulls)

  var squares_mm2 = 0.0
  for gauge, reading in readings {
    mm = reading else continue
    squares_mm2 += pulls[gauge] * (mm - lowest)
  }

  (pulls, squares_mm2)
}

inline fn add_multiple(edit sums: [F64], times: F64, row: [F64]) {
  require sums.size == row.size

  for i in 0..sums.size { sums[i] = times.mul_add(row[i], sums[i]) }
}

// The readings, with what the others predict for each gauge that was removed.
pub fn Fit.filled_mm(self) -> List<F64> {
  lowest = @readings.filter_map(reading => reading).min() else panic("some gauge is left")
  var above = @readings.map(reading => (reading else lowest) - lowest)
  for removal in reverse @removals {
    above[removal.gauge] = -math.dot(above, removal.row) / removal.row[removal.gauge]
  }

  above.map(mm => lowest + mm)
}

// Returns the standard error of each basin's depth.
//
// Rain varies most where it's heaviest, so one sill for the whole hour would be too small for the
// very basins that are under a storm. Each basin takes the larger of that and a local sill, which
// comes from how badly its own gauges are predicted.
pub fn Fit.standard_errors(self, weights: Weights) -> List<Depth> {
  count = @gauge_count()
  hour_sill = sill_from(weights, @squares_mm2, count)
  squares = List.filled_by(@readings.size, gauge => {
    if count > 1 and @readings[gauge] is not none { @own_square(gauge) } else { 0.0 }
  })

  var errors = List<Depth>(), own = List.filled(@readings.size, 0.0)
  for basin in weights.basins {
    own.copy_from(basin.weights)
    variance = basin.variance + apply(@removals, edit own)
    local_sill = math.sum_of_pairs(own, squares, (weight, square) => weight.abs() * square)
      / math.sum_of(own, weight => weight.abs())
    errors.push(variance.sqrt() * max(hour_sill, local_sill).sqrt())
  }

  errors
}

// How far a gauge reads above what all the others predict for it.
pub fn Fit.excess_mm(self, gauge: Int) -> F64 { @pulls[gauge] / @precisions[gauge] }

// The standard error of that prediction. The gauge has no say in the sill, or a wild reading would
// widen its own allowance.
pub fn Fit.prediction_error_mm(self, weights: Weights, gauge: Int) -> F64 {
  // If the others all agree, rounding can take this just below zero.
  others_mm2 = max(@squares_mm2 - @own_square(gauge), 0.0)
  (sill_from(weights, others_mm2, @gauge_count() - 1) / @precisions[gauge]).sqrt()
}

// The variogram's sill counts as one more reading, so that a few gauges that happen to agree don't
// make an estimate look certain. One reading is used up by the mean.
fn sill_from(weights: Weights, squares_mm2: F64, readings: Int) -> F64 {
  (weights.sill_mm2 + squares_mm2) / F64(readings)
}

// The part of `squares_mm2` that would go if this gauge were removed.
fn Fit.own_square(self, gauge: Int) -> F64 { @pulls[gauge] * @excess_mm(gauge) }
