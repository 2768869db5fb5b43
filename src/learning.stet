// Learns a variogram from how every pair of gauges has differed, over one hour or many.

must only panic explicitly

import math
import parallel
import ./hour { read_hours }
import ./pair_sums { PairSums, ScaledHour }
import ./point { Point }
import ./problem { Problem }
import ./settings { usual_ceiling_mm }
import ./variogram { Variogram }

// A pair of gauges, or a group of pairs. `weight` counts the hours in which both reported.
data Lag { distance_km: F64, semivariance: F64, weight: F64 }

// The semivariance is `noise + rise * (1 - exp(-h / range_km))`.
data Curve { noise: F64, rise: F64, range_km: F64 }

// A curve has three numbers to find.
const fewest_lags = 3

pub fn learn(gauges: [Point], hours: [List<F64?>], ceiling_mm: F64 = usual_ceiling_mm) -> Variogram
    fails Problem {
  require not gauges.is_empty(), ceiling_mm > 0.0

  sums = add_up(hours, gauges.size, ceiling_mm)
  (lags, variance_mm2) =
    parallel.both_complete(() => grouped(pairs(gauges, sums)), () => sums.median_variance_mm2())
  if lags.size < fewest_lags { fail :too_little_to_learn }

  // Gauges that are any closer might as well share a site, and could leave the range as 0.
  if lags[lags.size - 1].distance_km < F64.smallest_normal() { fail :too_little_to_learn }

  curve = best_curve(lags)
  sill = curve.noise + curve.rise
  sill_mm2 = sill * (variance_mm2 else panic("a pair has an hour"))
  Variogram(sill_mm2, curve.range_km, curve.noise / sill) catch _ {
    panic("a fitted curve is a variogram")
  }
}

// The record is divided by its size alone, so that the answer doesn't depend on the cores. Each
// part has its own table of all the pairs.
const most_parts = 8
const hours_per_group = 256

fn add_up(hours: [List<F64?>], gauge_count: Size, ceiling_mm: F64) -> PairSums fails Problem {
  require gauge_count > 0, ceiling_mm > 0.0
  claim if succeeds { result.gauge_count == gauge_count }

  part_count = (hours.size / max(gauge_count, hours_per_group)).clamp(1, most_parts)
  var parts = parallel.filled_by(part_count, part => {
    add_up_part(
      hours,
      hours.size * part / part_count,
      hours.size * (part + 1) / part_count,
      gauge_count,
      ceiling_mm,
    )
  })

  prove every part in parts { part.gauge_count == gauge_count }
  var total = parts.remove(0)
  for part in parts { total.merge(part) }
  total
}

fn add_up_part(
  hours: [List<F64?>],
  start: Size,
  end: Size,
  gauge_count: Size,
  ceiling_mm: F64,
) -> PairSums fails Problem {
  require gauge_count > 0, ceiling_mm > 0.0
  require end <= hours.size
  claim if succeeds { result.gauge_count == gauge_count }

  var sums = PairSums(gauge_count)
  for first in start..end by hours_per_group {
    group = read_hours(hours, first, min(first + hours_per_group, end), gauge_count)
    var scaled = List<ScaledHour>()
    for hour in take group {
      if hour.is_above(ceiling_mm) { continue }
      if ScaledHour.of(hour.up_to(ceiling_mm)) is some(values) { scaled.push(values) }
    }

    sums.add(scaled)
  }

  sums
}

// Returns every pair that has reported together, nearest first.
fn pairs(gauges: [Point], sums: PairSums) -> List<Lag> {
  require sums.gauge_count == gauges.size

  var lags = List<Lag>()
  for a, place in gauges {
    for b in 0..a {
      weight = sums.weight(a, b)
      if weight == 0.0 { continue }
      semivariance = sums.squared_differences(a, b) / 2.0 / weight
      lags.push(Lag { distance_km: place.distance_km(gauges[b]), semivariance, weight })
    }
  }

  parallel.sort_by(edit lags, lag => lag.distance_km)
  average_ties(edit lags)
  lags
}

// Pairs that are exactly as far apart are in the order of their gauges, and a group may end among
// them. So each is replaced by their average, from sums that are exact in any order.
fn average_ties(edit pairs: [Lag]) {
  var start = 0
  for end in 1..=pairs.size {
    if end < pairs.size and pairs[end].distance_km == pairs[start].distance_km { continue }
    edit tied = pairs[start..end]
    start = end
    if tied.size == 1 { continue }

    weight = math.exact_sum(tied.map(pair => pair.weight))
    semivariance = math.exact_sum(tied.map(pair => pair.weight * pair.semivariance)) / weight
    share = weight / F64(tied.size)
    for edit pair in tied { (pair.semivariance, pair.weight) = (semivariance, share) }
  }
}

// Averages the pairs in groups that grow with distance. Each group has the same say in the curve,
// so the short distances that kriging depends on aren't outvoted by the many long ones.
fn grouped(pairs: [Lag]) -> List<Lag> {
  smallest = max(pairs.size.isqrt() / 3, 1)
  var groups = List<Lag>(), start = 0
  while start < pairs.size {
    end = min(start + max(smallest, start / 4), pairs.size)
    group = pairs[start..end]
    weight = math.sum_of(group, pair => pair.weight)
    groups.push(Lag {
      distance_km: math.sum_of(group, pair => pair.weight * pair.distance_km) / weight,
      semivariance: math.sum_of(group, pair => pair.weight * pair.semivariance) / weight,
      weight,
    })

    start = end
  }

  groups
}

// Very different curves can fit equally well, such as a flat one and one that has finished rising
// by the first lag. So misfits are compared in steps that are far above their rounding errors.
const misfit_step = 1e-9

// Tries ranges about 4% apart, from twice the longest lag down to a tiny part of it. Of the curves
// that tie, the first is taken.
fn best_curve(lags: [Lag]) -> Curve {
  require not lags.is_empty()

  longest_km = lags[lags.size - 1].distance_km
  curves = List
    .filled_by(256, step => 2.0 * longest_km * (-F64(step) / 16.0).exp2())
    .flat_map(range_km => curves_for(lags, range_km))
  curves.min_by(curve => (curve.misfit(lags) / misfit_step).round())
    else panic("a flat curve is always possible")
}

fn Curve.misfit(self, lags: [Lag]) -> F64 {
  lag_mean(lags, lag => (@at(lag.distance_km) - lag.semivariance).powi(2))
}

// The least-squares curves for one range: flat, with no noise, and with both parts. Those with a
// negative part are left out.
fn curves_for(lags: [Lag], range_km: F64) -> List<Curve> {
  unit = Curve { noise: 0.0, rise: 1.0, range_km }
  x = lag_mean(lags, lag => unit.at(lag.distance_km))
  y = lag_mean(lags, lag => lag.semivariance)
  xx = lag_mean(lags, lag => unit.at(lag.distance_km).powi(2))
  xy = lag_mean(lags, lag => unit.at(lag.distance_km) * lag.semivariance)

  var curves: List<Curve> = [
    Curve { noise: y, rise: 0.0, range_km },
    Curve { noise: 0.0, rise: xy / xx, range_km },
  ]
  if xx > x * x {
    rise = (xy - x * y) / (xx - x * x)
    if rise > 0.0 and y >= rise * x { curves.push(Curve { noise: y - rise * x, rise, range_km }) }
  }

  curves
}

fn Curve.at(self, distance_km: F64) -> F64 { @noise - @rise * (-distance_km / @range_km).expm1() }

// Averages over the lags, so that each one's error counts in proportion to its size. The tenth of
// an hour's variance that's added keeps a lag that happens to be near 0 from deciding everything.
fn lag_mean(lags: [Lag], f: fn(Lag) -> F64) -> F64 {
  var total = 0.0, weights = 0.0
  for lag in lags {
    weight = 1.0 / (lag.semivariance + 0.1).powi(2)
    total += weight * f(lag)
    weights += weight
  }

  total / weights
}
