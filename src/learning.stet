// Learns a variogram from how every pair of gauges has differed, over one hour or many.

import math
import parallel
import ./matrix { Matrix, transposed_times }
import ./point { Point }
import ./problem { Problem }
import ./variogram { Variogram }

// One hour, scaled to a mean of 0 and a variance of 1, so that no one hour can swamp the rest. Its
// weight is the share of the gauges that were wet, since a few stray tips say little about rain.
data ScaledHour { values: List<F64?>, variance_mm2: F64, weight: F64 }

// A pair of gauges, or a group of pairs. `weight` counts the hours in which both reported.
data Lag { distance_km: F64, semivariance: F64, weight: F64 }

// The semivariance is `noise + rise * (1 - exp(-h / range_km))`.
data Curve { noise: F64, rise: F64, range_km: F64 }

// A curve has three numbers to find.
const fewest_lags = 3

pub fn learn(gauges: [Point], hours: [List<F64?>]) -> Variogram fails Problem {
  wet = parallel.map(hours, readings => scaled(readings)).filter_map(hour => hour)
  lags = grouped(pairs(gauges, wet))
  if lags.size < fewest_lags or lags[lags.size - 1].distance_km == 0.0 { fail :too_little_to_learn }

  curve = best_curve(lags)
  sill = curve.noise + curve.rise
  Variogram(sill * median_variance(wet), curve.range_km, curve.noise / sill)
}

// Returns none if the hour's readings don't differ.
fn scaled(readings: [F64?]) -> ScaledHour? {
  // The top one in a hundred are capped, or a gauge that's stuck at 9999 would be all we learned.
  var depths = readings.filter_map(reading => reading)
  if depths.is_empty() { return none }
  depths.sort_by(mm => mm)
  cap = depths[depths.size - 1 - (depths.size + 90) / 100]
  for edit mm in depths { mm = min(mm, cap) }

  mean = math.sum(depths) / F64(depths.size)
  variance_mm2 = math.sum_of(depths, mm => (mm - mean) * (mm - mean)) / F64(depths.size)
  if cap == depths[0] or variance_mm2 == 0.0 { return none }

  scale = 1.0 / variance_mm2.sqrt()
  ScaledHour {
    values: readings.map(reading => reading.map(mm => (min(mm, cap) - mean) * scale)),
    variance_mm2,
    weight: F64(depths.count(mm => mm > 0.0)) / F64(readings.size),
  }
}

// Returns every pair that has reported together, nearest first. Half of (a - b)² is a²/2 + b²/2 -
// ab, so three matrix products add that up for all pairs and hours.
fn pairs(gauges: [Point], hours: [ScaledHour]) -> List<Lag> {
  reported = hour_table(hours, gauges.size, _ => 1.0)
  values = hour_table(hours, gauges.size, value => value)
  weights = transposed_times(reported, reported)
  products = transposed_times(values, values)
  squares = transposed_times(hour_table(hours, gauges.size, value => value * value), reported)

  var lags = List<Lag>()
  for a, place in gauges {
    for b in 0..a {
      weight = weights.at(a, b)
      if weight == 0.0 { continue }
      semivariance = ((squares.at(a, b) + squares.at(b, a)) / 2.0 - products.at(a, b)) / weight
      lags.push(Lag { distance_km: place.distance_km(gauges[b]), semivariance, weight })
    }
  }

  lags.sort_by(lag => lag.distance_km)
  lags
}

// A missing reading gets a factor of 0 in every table, which drops that hour from the gauge's
// pairs.
inline fn hour_table(hours: [ScaledHour], gauge_count: Size, f: pure fn(F64) -> F64) -> Matrix {
  roots = hours.map(hour => hour.weight.sqrt())
  Matrix.of(hours.size, gauge_count, (hour, gauge) => {
    if hours[hour].values[gauge] is some(value) { roots[hour] * f(value) } else { 0.0 }
  })
}

// Averages the pairs in groups that grow with distance. Each group has the same say in the curve,
// so the short distances that kriging depends on aren't outvoted by the many long ones.
fn grouped(pairs: [Lag]) -> List<Lag> {
  smallest = max(pairs.size.isqrt() / 3, 1)
  var groups = List<Lag>(), start = 0
  while start < pairs.size {
    end = min(start + max(smallest, start / 4), pairs.size)
    group = pairs[start..end]
    weight = math.sum_of(group, pair => pair.weight)
    groups.push(Lag {
      distance_km: math.sum_of(group, pair => pair.weight * pair.distance_km) / weight,
      semivariance: math.sum_of(group, pair => pair.weight * pair.semivariance) / weight,
      weight,
    })

    start = end
  }

  groups
}

// Tries ranges about 4% apart, from twice the longest lag down to a tiny part of it.
fn best_curve(lags: [Lag]) -> Curve {
  longest_km = lags[lags.size - 1].distance_km
  curves = List
    .filled_by(256, step => 2.0 * longest_km * (-F64(step) / 16.0).exp2())
    .flat_map(range_km => curves_for(lags, range_km))
  curves.min_by(
    curve => lag_mean(lags, lag => (curve.at(lag.distance_km) - lag.semivariance).powi(2))
  ) else panic("a flat curve is always possible")
}

// The least-squares curves for one range: flat, with no noise, and with both parts. Those with a
// negative part are left out.
fn curves_for(lags: [Lag], range_km: F64) -> List<Curve> {
  unit = Curve { noise: 0.0, rise: 1.0, range_km }
  x = lag_mean(lags, lag => unit.at(lag.distance_km))
  y = lag_mean(lags, lag => lag.semivariance)
  xx = lag_mean(lags, lag => unit.at(lag.distance_km).powi(2))
  xy = lag_mean(lags, lag => unit.at(lag.distance_km) * lag.semivariance)

  var curves: List<Curve> = [
    Curve { noise: y, rise: 0.0, range_km },
    Curve { noise: 0.0, rise: xy / xx, range_km },
  ]
  if xx > x * x {
    rise = (xy - x * y) / (xx - x * x)
    if rise > 0.0 and y >= rise * x { curves.push(Curve { noise: y - rise * x, rise, range_km }) }
  }

  curves
}

fn Curve.at(self, distance_km: F64) -> F64 { @noise - @rise * (-distance_km / @range_km).expm1() }

// Averages over the lags, so that each one's error counts in proportion to its size. The tenth of
// an hour's variance that's added keeps a lag that happens to be near 0 from deciding everything.
fn lag_mean(lags: [Lag], f: fn(Lag) -> F64) -> F64 {
  var total = 0.0, weights = 0.0
  for lag in lags {
    weight = 1.0 / (lag.semivariance + 0.1).powi(2)
    total += weight * f(lag)
    weights += weight
  }

  total / weights
}

fn median_variance(hours: [ScaledHour]) -> F64 {
  var left = math.sum_of(hours, hour => hour.weight) / 2.0
  for (variance_mm2, weight) in hours
      .map(hour => (hour.variance_mm2, hour.weight))
      .sorted_by(hour => hour.0) {
    left -= weight
    if left <= 0.0 { return variance_mm2 }
  }

  panic("the weights add up to more than half their total")
}
