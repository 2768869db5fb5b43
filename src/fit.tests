import random
import ./grid { Basin, Grid, MapOptions }
import ./helpers { solved }
import ./point { Point }
import ./variogram { Variogram }

type Count = Int where 1 <= it <= 20

fn weights_for(gauges: [Point]) -> Weights {
  model = Variogram(2.0, 10.0, 0.05)
  basin = Basin([(0.0, 0.0), (9.0, 0.0), (0.0, 9.0)].map(((x_km, y_km)) => Point { x_km, y_km }))
  solved(gauges, Grid([basin], MapOptions {}), model).1
}

test "a missing gauge might as well not be in the network" (seed: u32, count: Count) {
  var rng = random.new(seed)
  gauges = List.filled_by(count, _ => Point { x_km: 15.0 * rng.float(), y_km: 15.0 * rng.float() })
  kept = rng.sample(List.filled_by(count, gauge => gauge), rng.between(1, count)).sorted()
  readings =
    List<F64?>.filled_by(count, gauge => if kept.has(gauge) { 9.0 * rng.float() } else { none })

  whole = weights_for(gauges)
  part = weights_for(kept.map(gauge => gauges[gauge]))
  with_gaps = Fit(whole, readings)
  without = Fit(part, kept.map(gauge => readings[gauge]))
  expect math.dot(whole.basins[0].weights, with_gaps.filled_mm())
    .is_near(math.dot(part.basins[0].weights, without.filled_mm()), 1e-10)
  expect with_gaps.standard_errors(whole)[0].is_near(without.standard_errors(part)[0], 1e-10)
  for gauge, pull in with_gaps.pulls {
    if kept.find(gauge) is some(at) {
      expect pull.is_near(without.pulls[at], 1e-10)
    } else {
      expect pull == 0.0
    }
  }
}
