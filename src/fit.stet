// Kriges one hour from the gauges that reported in it.

must only panic explicitly

import masks
import ./hour { Hour, uneven_has_two }
import ./matrix { greater, row_sum }
import ./network { Network, Removals }
import ./rounding { Rounding }

// An hour's results, before its dips are counted as dry.
pub data Figures {
  means_mm: List<F64>,
  errors_mm: List<F64>,
  // The readings, with what the others predict for each gauge that wasn't used. An even hour has no
  // dips, so it leaves this empty.
  filled_mm: List<F64>,
  // The gauges that were left in the equations, in order.
  used: List<Int>,
}

pub spec fn Figures.are_from(self, hour: Hour, basin_count: Int) -> Bool {
  hour.missing.lists_others(@used)
    and (@filled_mm.is_empty() or @filled_mm.size == hour.missing.gauge_count)
    and @means_mm.size == basin_count
    and @errors_mm.size == basin_count
}

pub spec fn Figures.are_even(self, mm: F64) -> Bool {
  @filled_mm.is_empty() and every mean in @means_mm { mean == mm }
}

// Most hours are dry everywhere, and need no fit.
pub simd fn Figures.of_even(network: Network, hour: Hour, edit rounding: Rounding) -> Figures {
  proved require network.serves(hour), hour.is_even()

  claim result.are_from(hour, network.basin_count) and result.are_even(hour.lowest_mm)

  root = sill_from(network, 0.0, hour.reading_count).sqrt()
  var errors_mm = network.basin_diagonal(hour.missing)
  for edit error in errors_mm { error = (-error).sqrt() * root }
  if has_gaps(network, hour) { rounding.round_errors(edit errors_mm, 0.0, 0.0) }
  Figures {
    means_mm: List.filled(errors_mm.size, hour.lowest_mm),
    errors_mm,
    filled_mm: [],
    used: hour.missing.others(),
  }
}

// There's only one way to work out an hour that uses every gauge, so that isn't rounded.
fn has_gaps(network: Network, hour: Hour) -> Bool { hour.reading_count < network.rows.height }

pub type Fit {
  pub readonly network: read Network,
  pub readonly hour: Hour,
  removals: Removals,
  // The sum of the network's rows, with the missing gauges taken out.
  sums: List<F64>,
  // The range of the readings that went into those, which sets the size of their rounding errors.
  pub readonly source_mm: F64,
  // The sum of the squares of the readings' independent departures from their mean.
  squares_mm2: F64 = 0.0,
  // Whether it's just the whole network, with the hour's missing gauges removed by number.
  pub readonly is_standard: Bool,
}
  where sums.size == network.rows.width,
    removals.diagonal.size == sums.size,
    hour.readings_mm.size == network.first_basin
  // A gauge that stayed in the equations without a reading would count as the hour's driest.
  claim @network.leaves_out(@removals, @hour.missing)
  claim not @hour.readings_mm.is_empty() and @hour.reading_count > 0

// `sums` is what `network.sums` gives for the hour.
pub fn Fit.new(network: Network, take hour: Hour, take sums: List<F64>) -> Fit {
  require sums.size == network.rows.width
  proved require network.serves(hour), not hour.readings_mm.is_empty(), hour.reading_count > 0

  claim identical(result.hour, old hour) and identical(result.network, network)

  removals = network.removals_for(hour.missing)
  removals.apply(edit sums, 0)
  is_standard = not network.is_shared()
  var fit = Fit { network, source_mm: hour.range_mm(), hour, removals, sums, is_standard }
  fit.add_up_squares()
  fit
}

simd fn Fit.add_up_squares(edit self) {
  readings = @hour.readings_mm
  pulls = @sums[..readings.size]
  @squares_mm2 = row_sum(readings.size, gauge => pulls[gauge] * @hour.above_lowest(readings[gauge]))
}

// Adjusting the sums would keep the rounding errors of a wild reading, so they're added up afresh
// once the readings' range has shrunk by this factor.
const wild_factor = 8.0

// Carries on as if the gauge hadn't reported.
pub simd fn Fit.remove(edit self, gauge: Int) {
  require 0 <= gauge < @hour.readings_mm.size
  proved require @hour.has(gauge), @hour.reading_count > 1

  claim @hour.reading_count == old @hour.reading_count - 1
  claim @hour.is_without(gauge, old @hour)

  (counted_mm, old_lowest_mm) = (@hour.above_lowest(@hour.readings_mm[gauge]), @hour.lowest_mm)
  @hour.remove(gauge)
  @removals.add(gauge, @network.rows.row(gauge))
  @is_standard = false

  if wild_factor * @hour.range_mm() < @source_mm {
    (@sums, @source_mm) = (@network.sums(@hour), @hour.range_mm())
    @removals.apply(edit @sums, 0)
  } else {
    @removals.apply(edit @sums, @removals.rows.height - 1)
    @sums[gauge] += counted_mm
    if @hour.lowest_mm > old_lowest_mm { @lower_depths(@hour.lowest_mm - old_lowest_mm) }
  }

  @add_up_squares()
}

// What the fit predicts for a gauge that isn't in it.
inline fn Fit.prediction_mm(self, gauge: Int) -> F64 {
  require 0 <= gauge < @hour.readings_mm.size

  @hour.lowest_mm + @sums[gauge]
}

pub simd fn Fit.rounded_prediction_mm(self, gauge: Int, edit rounding: Rounding) -> F64 {
  require 0 <= gauge < @hour.readings_mm.size

  var predicted = [@sums[gauge]]
  rounding.round_depths(edit predicted, @hour.range_mm(), @source_mm)
  @hour.lowest_mm + predicted[0]
}

// The sums that are depths, which is all but the pulls, are measured from the lowest reading.
inline fn Fit.lower_depths(edit self, mm: F64) {
  edit by_gauge = @sums[..@hour.readings_mm.size]
  for gauge, reading in @hour.readings_mm {
    by_gauge[gauge] -= if reading.is_nan() { mm } else { 0.0 }
  }

  for edit mean in @sums[@network.first_basin..] { mean -= mm }
}

// Here depths are measured from the lowest reading, and `filled_mm` has just the predictions.
pub simd fn Fit.unrounded(self) -> Figures {
  claim result.are_from(@hour, @network.basin_count)

  readings = @hour.readings_mm[..@network.rows.height]
  var filled_mm = copy @sums[..readings.size]
  for gauge, edit mm in filled_mm {
    mm = if readings[gauge].is_nan() { mm } else { 0.0 }
  }

  Figures {
    means_mm: copy @sums[@network.first_basin..][..@network.basin_count],
    errors_mm: @standard_errors(),
    filled_mm,
    used: @hour.missing.others(),
  }
}

pub simd fn Fit.figures(self, edit rounding: Rounding) -> Figures {
  claim result.are_from(@hour, @network.basin_count)
  claim result.filled_mm.size == @hour.missing.gauge_count
  claim every gauge in 0..@network.rows.height {
    result.used.has(gauge) == not (@network.removed.has(gauge) or @removals.has(gauge))
  }

  (readings, lowest, range_mm) =
    (@hour.readings_mm[..@network.rows.height], @hour.lowest_mm, @hour.range_mm())
  var figures = @unrounded()
  if has_gaps(@network, @hour) {
    rounding.round_depths(edit figures.means_mm, range_mm, @source_mm)
    rounding.round_depths(edit figures.filled_mm, range_mm, @source_mm)
    rounding.round_errors(edit figures.errors_mm, range_mm, @source_mm)
  }

  for edit mm in figures.means_mm { mm += lowest }
  for gauge, edit mm in figures.filled_mm[..readings.size] {
    mm = if readings[gauge].is_nan() { lowest + mm } else { readings[gauge] }
  }

  figures
}

// Returns the standard error of each basin's depth.
//
// Rain varies most where it's heaviest, so one sill for the whole hour would be too small for the
// very basins that are under a storm. Each basin takes the larger of that and a local sill, which
// comes from how badly its own gauges are predicted.
simd fn Fit.standard_errors(self) -> List<F64> {
  claim result.size == @network.basin_count

  counts = @hour.readings_mm.map(mm => if mm.is_nan() { 0.0 } else { 1.0 })
  (pulls, precisions) = (@sums[..counts.size], @removals.diagonal[..counts.size])
  var squares = List.filled(counts.size, 0.0)
  if @hour.reading_count > 1 {
    for gauge, count in counts {
      square = pulls[gauge] * (pulls[gauge] / precisions[gauge])
      squares[gauge] = if count > 0.0 { square } else { 0.0 }
    }
  }

  hour_sill = sill_from(@network, @squares_mm2, @hour.reading_count)
  var errors = @network.local_means(@removals, squares, counts)
  diagonal = @removals.diagonal[@network.first_basin..][..errors.size]
  for basin, edit error in errors {
    error = (-diagonal[basin]).sqrt() * max(hour_sill, error).sqrt()
  }

  errors
}

// How many times larger the rounding errors of `prediction_error_mm` can be than those of the sums.
// A suspect takes its share of the squares with it, but leaves its rounding errors behind.
pub fn Fit.magnification(self) -> F64 {
  1.0 + (@squares_mm2 + @source_mm * @source_mm) / @network.sill_mm2
}

// How far a gauge reads above what all the others predict for it.
pub fn Fit.excess_mm(self, gauge: Int) -> F64 {
  require 0 <= gauge < @hour.readings_mm.size

  @sums[gauge] / @removals.diagonal[gauge]
}

// The standard error of that prediction. The gauge has no say in the sill, or a wild reading would
// widen its own allowance.
pub fn Fit.prediction_error_mm(self, gauge: Int) -> F64 {
  require 0 <= gauge < @hour.readings_mm.size

  // If the others all agree, rounding can take this just below zero.
  others_mm2 = max(@squares_mm2 - @sums[gauge] * @excess_mm(gauge), 0.0)
  (sill_from(@network, others_mm2, @hour.reading_count - 1) / @removals.diagonal[gauge]).sqrt()
}

// Returns what the hour's other readings predict for each gauge, whether it has one or not. These
// aren't rounded, since a step could take one past a threshold that it ties. `sums` is what
// `network.sums_of_all` gives for the hour.
pub simd fn cross_predictions(network: Network, hour: Hour, take sums: List<F64>) -> List<F64> {
  proved require hour.is_even() or (network.serves(hour) and sums.size == network.rows.width)

  claim result.size == network.rows.height

  if hour.is_even() { return List.filled(network.rows.height, hour.lowest_mm) }

  proof uneven_has_two(hour)
  var fit = Fit(network, hour, sums)
  readings = hour.readings_mm[..network.rows.height]
  var predicted = List.filled_by(readings.size, gauge => if readings[gauge].is_nan() {
    fit.prediction_mm(gauge)
  } else {
    readings[gauge] - fit.excess_mm(gauge)
  })

  // A wild reading, less its excess, would leave nothing but rounding errors.
  if readings.find(hour.highest_mm) is some(highest) {
    fit.remove(highest)
    predicted[highest] = fit.prediction_mm(highest)
  }

  predicted
}

// Lists the gauges whose excess is at least so many millimeters and standard errors, either way.
// Both sides are multiplied out, as dividing would take most of the time.
pub simd fn Fit.outliers(self, mm: F64, standard_errors: F64) -> List<Int> {
  claim every gauge in result { @hour.has(gauge) }

  share = standard_errors * standard_errors / F64(@hour.reading_count - 1)
  total_mm2 = @network.sill_mm2 + @squares_mm2

  // The margin keeps rounding from hiding a gauge that accounts for all of the squares.
  least_mm2 = 0.999 * total_mm2 / (1.0 + 1.0 / share)
  var gauges = List<Int>()
  for first in 0..@hour.readings_mm.size by 16 {
    invariant every gauge in gauges { @hour.has(gauge) }

    readings = @hour.readings_mm[first..first + 16]
    pulls = @sums[first..first + 16]
    precisions = @removals.diagonal[first..first + 16]
    var found = masks.bitmask_x16(j => readings[j] >= 0.0)
      & masks.bitmask_x16(j => pulls[j].abs() >= mm * precisions[j])
      & masks.bitmask_x16(j => pulls[j] * pulls[j] >= least_mm2 * precisions[j])
    while found != 0 {
      invariant every j in 0..16 {
        if has_bit(found, j) { readings[j] >= 0.0 }
      }

      gauges.push(first + found.trailing_zeros())
      found &= found - 1
    }
  }

  gauges
}

// The variogram's sill counts as one more reading, so that a few gauges that happen to agree don't
// make an estimate look certain. One reading is used up by the mean.
fn sill_from(network: Network, squares_mm2: F64, readings: Int) -> F64 {
  (network.sill_mm2 + squares_mm2) / F64(readings)
}
