// Adds up how every pair of gauges has differed, over the hours in which both reported.

must only panic explicitly

import math
import ./gauge_set { GaugeSet }
import ./hour { Hour }
import ./matrix { Matrix, add_multiple, extremes, lesser, row_sum, tile_width }
import ./ties { highest_tie }

// One hour, scaled to a mean of 0 and a variance of 1, so that no one hour can swamp the rest. Its
// weight is the number of gauges that were wet, since a few stray tips say little about rain.
pub type ScaledHour {
  values: List<F64>,
  pub readonly missing: GaugeSet,
  variance_mm2: F64,
  weight: F64,
} where values.size == missing.gauge_count.round_up(tile_width)

// Scaling would make stray tips, or rounding errors in even drizzle, look as large as a storm. So
// an hour's readings have to span more than this.
const calm_range_mm = highest_tie(1.0)

// Returns none if the hour is calm once it's capped. A missing reading's value is NaN.
pub simd fn ScaledHour.of(hour: Hour) -> ScaledHour? {
  claim if result is some(scaled) { scaled.missing.gauge_count == hour.missing.gauge_count }

  if hour.range_mm() <= calm_range_mm { return none }
  cap = cap_mm(hour)
  if cap - hour.lowest_mm <= calm_range_mm { return none }

  var values = copy hour.readings_mm
  for edit mm in values { mm = lesser(cap, mm) }
  weight = row_sum(values.size, i => if values[i] > 0.0 { 1.0 } else { 0.0 })

  // These sums are exact, so that the order of the gauges can't show in their rounding.
  mean = math.exact_sum(values.map(mm => or_zero(mm))) / F64(hour.reading_count)
  for edit value in values { value -= mean }
  variance_mm2 = math.exact_sum(values.map(mm => or_zero(mm * mm))) / F64(hour.reading_count)

  scale = 1.0 / variance_mm2.sqrt()
  for edit value in values { value *= scale }
  ScaledHour { values, missing: hour.missing, variance_mm2, weight }
}

inline fn or_zero(value: F64) -> F64 {
  if value.is_nan() { 0.0 } else { value }
}

// The top one in a hundred are capped, or a gauge that's stuck at 499 would be all we learned.
inline fn cap_mm(hour: Hour) -> F64 {
  readings = hour.readings_mm
  most_above = (hour.reading_count + 90) / 100

  // Each pass leaves at least one more reading above the cap.
  var cap = hour.highest_mm
  for _ in 0..most_above {
    if readings.count(mm => mm >= cap) > most_above { break }
    cap = extremes(readings.map(mm => if mm < cap { mm } else { 0.0 })).1
  }

  cap
}

data HourVariance { mm2: F64, weight: F64 }

// (a - b)² is a² + b² - 2ab, and all of these sums are weighted by the hour.
pub type PairSums {
  pub readonly gauge_count: Size,
  // The sum of ab for each pair. Only the upper triangle is kept.
  products: Matrix,
  // Each gauge's sum of squares, and then each one's sum of weights.
  totals: List<F64>,
  // For each gauge, the part of those totals that's from the hours in which it was missing.
  missed: Matrix,
  variances: List<HourVariance>,
}
  where gauge_count > 0,
    products.height == gauge_count,
    products.width == gauge_count.round_up(tile_width),
    missed.height == gauge_count,
    missed.width == 2 * products.width,
    totals.size == missed.width

pub fn PairSums.new(gauge_count: Size) -> PairSums {
  require gauge_count > 0
  claim result.gauge_count == gauge_count

  products = Matrix.zeros(gauge_count, gauge_count)
  missed = Matrix.zeros(gauge_count, 2 * products.width)
  PairSums { gauge_count, products, totals: List.filled(missed.width, 0.0), missed, variances: [] }
}

pub simd fn PairSums.add(edit self, hours: [ScaledHour]) {
  proved require every hour in hours { hour.missing.gauge_count == @gauge_count }

  if hours.is_empty() { return }
  width = @products.width

  // A missing reading has 0 in every table, which drops that hour from its gauge's column. A row of
  // `terms` has the hour's squares, and then its weights.
  var values = Matrix.zeros(hours.size, width), terms = Matrix.zeros(hours.size, 2 * width)
  for number, hour in hours {
    @variances.push(HourVariance { mm2: hour.variance_mm2, weight: hour.weight })
    edit row = terms.row(number)
    hour.tabulate(edit values.row(number), edit row[..width], edit row[width..])
  }

  @products.add_upper_product(values)
  @add_terms(terms, hours)
}

inline fn ScaledHour.tabulate(self, edit values: [F64], edit squares: [F64], edit weights: [F64]) {
  require values.size == @values.size, squares.size == @values.size, weights.size == @values.size

  root = @weight.sqrt()
  for gauge, value in @values {
    values[gauge] = or_zero(root * value)
    squares[gauge] = values[gauge] * values[gauge]
    weights[gauge] = if value.is_nan() { 0.0 } else { @weight }
  }
}

// Most gauges miss either few of the hours or all of them, so each takes only a row or two.
simd fn PairSums.add_terms(edit self, terms: Matrix, hours: [ScaledHour]) {
  require not hours.is_empty(), terms.height == hours.size, terms.width == @totals.size
  proved require every hour in hours { hour.missing.gauge_count == @gauge_count }

  all = terms.sum_of_rows(List.filled(terms.height, 1.0))
  add_multiple(edit @totals, 1.0, all)

  var absent = copy hours[0].missing
  for hour in hours { absent.keep_only(hour.missing) }
  for gauge in absent.beyond(GaugeSet.empty(@missed.height)) {
    add_multiple(edit @missed.row(gauge), 1.0, all)
  }

  for number, hour in hours {
    for gauge in hour.missing.beyond(absent) {
      add_multiple(edit @missed.row(gauge), 1.0, terms.row(number))
    }
  }
}

pub fn PairSums.merge(edit self, later: PairSums) {
  require later.gauge_count == @gauge_count

  @products.add(later.products)
  add_multiple(edit @totals, 1.0, later.totals)
  @missed.add(later.missed)
  @variances.extend(later.variances)
}

// One of the totals, over just the hours in which the gauge reported.
fn PairSums.while_reporting(self, gauge: Int, column: Int) -> F64 {
  require 0 <= gauge < @gauge_count, 0 <= column < @totals.size

  @totals[column] - @missed.at(gauge, column)
}

// The weights are whole numbers, so a pair that never reported together has exactly 0.
pub fn PairSums.weight(self, a: Int, b: Int) -> F64 {
  require 0 <= a < @gauge_count, 0 <= b < @gauge_count

  @while_reporting(a, @products.width + b)
}

pub fn PairSums.squared_differences(self, a: Int, b: Int) -> F64 {
  require 0 <= a < @gauge_count, 0 <= b < @gauge_count

  @while_reporting(a, b) + @while_reporting(b, a) - 2.0 * @products.at(min(a, b), max(a, b))
}

// Returns none if there are no hours. The weights are whole numbers, so nothing here is rounded,
// and of two hours that tie for the middle, it's always the lower.
pub fn PairSums.median_variance_mm2(self) -> F64? {
  var left = math.sum_of(@variances, hour => hour.weight) / 2.0
  for hour in @variances.sorted_by(hour => hour.mm2) {
    left -= hour.weight
    if left <= 0.0 { return hour.mm2 }
  }

  none
}
