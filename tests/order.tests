// The order in which the gauges are listed has no say in an hour's estimate.

import rainfall { Basin, Estimate, Estimator, Options, Point }
import ./helpers { box, changed, demo_basins, demo_gauges, demo_model, even, expect_suspects }

const excluding = Options { exclude_suspects: true }

// Estimates with gauge `order[i]` listed as number i, and then gives each its own number back.
fn in_order(order: [Int], gauges: [Point], basins: [Basin], readings: [F64?]) -> Estimate {
  var estimate = Estimator(order.map(gauge => gauges[gauge]), basins, demo_model())
      .estimate(order.map(gauge => readings[gauge]), excluding)
    else panic("some gauge reported")
  estimate.used = estimate.used.map(number => order[number]).sorted()
  for edit suspect in estimate.suspects { suspect.gauge = order[suspect.gauge] }
  estimate
}

fn forward_or_backward(count: Size) -> List<Int> {
  forward = List.filled_by(count, gauge => gauge)
  each(forward, forward.reversed())
}

const lattice = List.filled_by(16, i => Point { x_km: 5.0 * F64(i % 4), y_km: 5.0 * F64(i / 4) })

// Gauges 8 and 10 tie as the eighth nearest to gauge 1, and so does gauge 7, which reads 20.
const lattice_rain =
  changed(List<F64?>.filled_by(16, gauge => if gauge % 4 == 3 { 20.0 } else { 2.0 }), [(1, 30.0)])

test "every gauge that's as near as the eighth nearest counts among the nearest" {
  estimate = in_order(forward_or_backward(16), lattice, [box(0.0, 0.0, 10.0, 5.0)], lattice_rain)
  expect_suspects(estimate, [])
  rain = estimate.basins[0]
  expect rain.depth_mm.is_near(8.97, 0.01) and rain.error_mm.is_near(5.27, 0.01)
}

test "so does one that's farther by up to a millionth" {
  (stretch, suspects) = each((1.0000009, List<Int>()), (1.0000011, [1]))
  var gauges = copy lattice
  gauges[7] = Point { x_km: 5.0 + 10.0 * stretch, y_km: 5.0 * stretch }
  estimate = in_order(forward_or_backward(16), gauges, [], lattice_rain)
  expect estimate.suspects.map(suspect => suspect.gauge) == suspects
}

test "of two gauges that are equally suspect, the one that reads lower is taken" {
  gauges = demo_gauges() + [Point { x_km: 6.0, y_km: 7.0 }]
  readings = changed(even(10.0), [(5, 11.0)]) + [9.0]
  estimate = in_order(forward_or_backward(13), gauges, demo_basins(), readings)
  expect_suspects(estimate, [(12, 10.99)])
  expect estimate.basins[0].depth_mm.is_near(10.36, 0.01)
  expect estimate.basins[1].depth_mm.is_near(10.02, 0.01)
}
