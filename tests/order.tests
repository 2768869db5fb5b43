// The order in which the gauges are listed has no say in an hour's estimate.

import rainfall { Estimate, Estimator, Options, Point, Thresholds, Variogram }
import random { Rng }
import ./common { box, changed, excluding }
import ./drawn { Count, District, any_district }
import ./plain { Plain, disagreement }
import ./worked { demo_basins, demo_gauges, demo_model, even, expect_suspects }

// Estimates with gauge `order[i]` listed as number i, and then gives each its own number back.
fn in_order(
  order: [Int],
  district: District,
  readings: [F64?],
  options: Options = excluding,
) -> Estimate {
  District { gauges, basins, model } = district
  var estimate = Estimator(order.map(gauge => gauges[gauge]), basins, model)
      .estimate(order.map(gauge => readings[gauge]), options)
    else panic("some gauge reported")
  estimate.used = estimate.used.map(number => order[number]).sorted()
  for edit suspect in estimate.suspects { suspect.gauge = order[suspect.gauge] }
  estimate
}

fn forward_or_backward(count: Size) -> List<Int> {
  forward = List.filled_by(count, gauge => gauge)
  each(forward, forward.reversed())
}

const lattice = List.filled_by(16, i => Point { x_km: 5.0 * F64(i % 4), y_km: 5.0 * F64(i / 4) })

// Gauges 8 and 10 tie as the eighth nearest to gauge 1, and so does gauge 7, which reads 20.
const lattice_rain =
  changed(List<F64?>.filled_by(16, gauge => if gauge % 4 == 3 { 20.0 } else { 2.0 }), [(1, 30.0)])

test "every gauge that's as near as the eighth nearest counts among the nearest" {
  district = District { gauges: lattice, basins: [box(0.0, 0.0, 10.0, 5.0)], model: demo_model() }
  estimate = in_order(forward_or_backward(16), district, lattice_rain)
  expect_suspects(estimate, [])
  rain = estimate.basins[0]
  expect rain.depth_mm.is_near(8.97, 0.01) and rain.error_mm.is_near(5.27, 0.01)
}

test "a gauge that's up to a millionth farther than the eighth counts among the nearest" {
  (stretch, suspects) = each((1.0000009, List<Int>()), (1.0000011, [1]))
  var gauges = copy lattice
  gauges[7] = Point { x_km: 5.0 + 10.0 * stretch, y_km: 5.0 * stretch }
  district = District { gauges, basins: [], model: demo_model() }
  estimate = in_order(forward_or_backward(16), district, lattice_rain)
  expect estimate.suspects.map(suspect => suspect.gauge) == suspects
}

test "of two gauges that are equally suspect, the one that reads lower is taken" {
  gauges = demo_gauges() + [Point { x_km: 6.0, y_km: 7.0 }]
  readings = changed(even(10.0), [(5, 11.0)]) + [9.0]
  district = District { gauges, basins: demo_basins(), model: demo_model() }
  estimate = in_order(forward_or_backward(13), district, readings)
  expect_suspects(estimate, [(12, 10.99)])
  expect estimate.basins[0].depth_mm.is_near(10.36, 0.01)
  expect estimate.basins[1].depth_mm.is_near(10.02, 0.01)
}

// With a nugget of 1, places have no say in the scores. So the two gauges at these places tie for
// worst if they're as far from the lattice's 10 mm. Returns which of them is taken first.
fn first_of_two(order: [Int], kms: [(F64, F64); 2], readings: [F64?; 2]) -> Int {
  gauges = kms.map(((x_km, y_km)) => Point { x_km, y_km }) + lattice
  district = District { gauges, basins: [], model: Variogram(1.0, 1.0, 1.0) }
  options = Options { thresholds: Thresholds { standard_errors: 2.0 } }
  in_order(order, district, readings + List<F64?>.filled(16, 10.0), options).suspects[0].gauge
}

test "a tie goes to the lowest reading, then the west, then the south, and only then by number" {
  order = forward_or_backward(18)
  expect first_of_two(order, [(1.0, 1.0), (2.0, 2.0)], [20.0, 0.0]) == 1
  expect first_of_two(order, [(2.0, 1.0), (1.0, 2.0)], [-0.0, 0.0]) == 1
  expect first_of_two(order, [(-0.0, 2.0), (0.0, 1.0)], [0.0, 0.0]) == 1
  expect first_of_two(order, [(1.0, 1.0), (1.0, 1.0)], [0.0, 0.0]) == min(order[0], 1)
}

// Many gauges are equally far apart, or would be but for rounding, and some share a site.
fn any_lattice(edit rng: Rng, count: Count) -> List<Point> {
  (step_km, origin_km) = ([5.0, 0.3][rng.below(2)], [0.0, 4321.1][rng.below(2)])
  width = rng.between(1, 5)
  List.filled_by(count, gauge => {
    site = if rng.chance(0.1) { rng.below(count) } else { gauge }
    Point { x_km: origin_km + step_km * F64(site % width), y_km: step_km * F64(site / width) }
  })
}

// Gauges with the same place and reading may swap, so this calls them all by the first's number.
fn with_twins_merged(take estimate: Estimate, gauges: [Point], readings: [F64?]) -> Estimate {
  samples = List.filled_by(gauges.size, gauge => (gauges[gauge], readings[gauge]))
  firsts = samples.map(sample => samples.find(sample) else panic("it's in the list"))
  estimate.used = estimate.used.map(gauge => firsts[gauge]).sorted()
  for edit suspect in estimate.suspects { suspect.gauge = firsts[suspect.gauge] }
  estimate
}

test "in any order, an hour has the same suspects and estimate" (
  seed: u32,
  count: Count,
  exclude_suspects: Bool,
  keep_high_suspects: Bool,
) {
  var rng = random.new(seed)
  district = District { ..any_district(edit rng, count), gauges: any_lattice(edit rng, count) }
  District { gauges, basins, model } = district

  // These misses are equal and opposite, so suspects often tie.
  var readings = List<F64?>.filled(count, 10.0)
  faults: [F64?; 5] = [0.0, 20.0, 7.0, 13.0, none]
  for _ in 0..rng.below(count) { readings[rng.below(count)] = faults[rng.below(5)] }
  if rng.chance(0.2) { readings[rng.below(count)] = 9999.0 }
  readings[rng.below(count)] = 10.0

  thresholds = Thresholds { standard_errors: F64(rng.between(1, 4)) }
  options = Options { exclude_suspects, keep_high_suspects, thresholds }
  var order = List.filled_by(count, gauge => gauge)
  forward = in_order(order, district, readings, options)
  for _ in 0..3 {
    rng.shuffle(edit order)
    shuffled = with_twins_merged(in_order(order, district, readings, options), gauges, readings)
    expect disagreement(shuffled, with_twins_merged(forward, gauges, readings), readings) <= 1.0
  }

  slow = Plain(gauges, basins, model, 1.0).estimate(readings, options)
  expect disagreement(forward, slow, readings) <= 1.0
}
