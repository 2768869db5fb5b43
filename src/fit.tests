import random
import ./grid { Basin, Grid }
import ./helpers { solved }
import ./point { Point }
import ./settings { MapOptions }
import ./variogram { Variogram }

type Count = Int where 1 <= it <= 20

fn network_for(gauges: [Point]) -> Network {
  model = Variogram(2.0, 10.0, 0.05)
  basin = Basin([(0.0, 0.0), (9.0, 0.0), (0.0, 9.0)].map(((x_km, y_km)) => Point { x_km, y_km }))
  solved(gauges, Grid([basin], MapOptions {}), model).1
}

test "a missing gauge might as well not be in the network" (seed: u32, count: Count) {
  var rng = random.new(seed)
  gauges = List.filled_by(count, _ => Point { x_km: 15.0 * rng.float(), y_km: 15.0 * rng.float() })
  kept = rng.sample(List.filled_by(count, gauge => gauge), rng.between(1, count)).sorted()
  readings =
    List<F64?>.filled_by(count, gauge => if kept.has(gauge) { 9.0 * rng.float() } else { none })

  whole = network_for(gauges)
  part = network_for(kept.map(gauge => gauges[gauge]))
  with_gaps = fit_to(whole, readings)
  without = fit_to(part, kept.map(gauge => readings[gauge]))
  expect with_gaps.unrounded().means_mm[0].is_near(without.unrounded().means_mm[0], 1e-10)
  expect with_gaps.standard_errors()[0].is_near(without.standard_errors()[0], 1e-10)
  for at, gauge in kept {
    expect with_gaps.sums[gauge].is_near(without.sums[at], 1e-10)
  }

  // With its prediction for a reading, a missing gauge has no pull on the map. Adding the same rain
  // everywhere changes no pull, and keeps the predictions above zero.
  predicted = with_gaps.unrounded().filled_mm.map(mm => with_gaps.hour.lowest_mm + mm)
  filled = fit_to(
    whole,
    List<F64?>.filled_by(count, gauge => (readings[gauge] else predicted[gauge]) + 9.0),
  )
  for gauge in 0..count {
    expect filled.sums[gauge].is_near(
      if kept.has(gauge) { with_gaps.sums[gauge] } else { 0.0 },
      1e-10,
    )
  }
}

fn fit_to(network: Network, readings: [F64?]) -> Fit {
  hour = Hour.of(readings, 0, readings.size)
  sums = network.sums(hour)
  Fit(network, hour, sums)
}
