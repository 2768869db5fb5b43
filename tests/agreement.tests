// Compares the package with the plain version on generated districts.

import rainfall { Basin, Estimate, Estimator, MapOptions, Options, Point, Thresholds, Variogram }
import random
import ./common { excluding, joined, square }
import ./drawn {
  Ceiling, Count, District, any_district, any_hour, cell_km, depth_mm, options_with, side_km,
  usable,
}
import ./plain { Plain, disagreement }
import ./weather

test "the package agrees with plain kriging" (
  seed: u32,
  count: Count,
  exclude_suspects: Bool,
  keep_high_suspects: Bool,
  ceiling: Ceiling,
) {
  expect_agreement(seed, count, exclude_suspects, keep_high_suspects, ceiling)
}

test "plain kriging agrees where two suspects tie exactly" {
  expect_agreement(64, 22, false, false, :off)
}

fn expect_agreement(
  seed: u32,
  count: Count,
  exclude_suspects: Bool,
  keep_high_suspects: Bool,
  ceiling: Ceiling,
) {
  var rng = random.new(seed)
  District { gauges, basins, model } = any_district(edit rng, count)
  readings = usable(any_hour(edit rng, gauges), ceiling)
  thresholds = Thresholds {
    standard_errors: 1.0 + 4.0 * rng.float(),
    mm: 0.1 + rng.float(),
    ceiling_mm: depth_mm(ceiling),
  }

  options = Options { exclude_suspects, keep_high_suspects, thresholds }
  fast = Estimator(gauges, basins, model, MapOptions { cell_km }).estimate(readings, options)
  slow = Plain(gauges, basins, model, cell_km).estimate(readings, options)
  expect disagreement(fast, slow, readings, thresholds.ceiling_mm) <= 1.0
}

test "an excluded 9999 doesn't hide a slip of a ten-thousandth of a millimeter" {
  var rng = random.new(1)
  District { gauges, basins, model } = any_district(edit rng, 12)
  readings = List<F64?>.filled_by(12, gauge => if gauge == 5 { 9999.0 } else { 2.0 + rng.float() })
  right = Plain(gauges, basins, model, cell_km).estimate(readings, excluding) else panic("it's wet")

  var wrong = copy right
  match each(0..3) {
    0 => wrong.basins[2].depth_mm += 1e-4
    1 => wrong.basins[2].error_mm += 1e-4
    else => wrong.suspects[0].expected_mm += 1e-4
  }

  expect disagreement(wrong, right, readings) > 1.0
}

test "plain kriging agrees on one wild reading among others that are all the same" {
  var rng = random.new(u32(each(0..8)))
  District { gauges, basins, model } = any_district(edit rng, 12)
  var readings = List<F64?>.filled(12, 5.0)
  readings[7] = 1e12
  options = options_with(each(Ceiling.all), true, each(false, true))
  fast = Estimator(gauges, basins, model, MapOptions { cell_km }).estimate(readings, options)
  slow = Plain(gauges, basins, model, cell_km).estimate(readings, options)
  expect disagreement(fast, slow, readings) <= 1.0
}

test "plain kriging agrees on a basin whose parts are tiny and far apart" {
  var rng = random.new(1)
  basins = [joined([0.0, each(300.0, 3e4, 4.5e5)].map(west => square(west, 0.0, cell_km)))]
  gauges = List.filled_by(24, _ => weather.anywhere(edit rng, side_km))
  readings = List<F64?>.filled_by(24, _ => rng.float())
  model = Variogram(1.0, 1e9, 0.0)
  fast = Estimator(gauges, basins, model, MapOptions { cell_km }).estimate(readings)
  slow = Plain(gauges, basins, model, cell_km).estimate(readings, Options {})
  expect disagreement(fast, slow, readings) <= 1.0
}

test "plain kriging agrees on a basin whose edges run through cells' centers" (seed: u32) {
  var rng = random.new(seed)
  District { gauges, model, .. } = any_district(edit rng, 8)
  corners = [(0, 0), (rng.between(5, 25), rng.below(5)), (rng.below(5), rng.between(5, 25))]
  basins = [Basin(corners.map(((x, y)) => Point { x_km: F64(x), y_km: F64(y) }))]
  readings = List<F64?>.filled_by(8, _ => rng.float())
  fast = Estimator(gauges, basins, model).estimate(readings)
  slow = Plain(gauges, basins, model, 1.0).estimate(readings, Options {})
  expect disagreement(fast, slow, readings) <= 1.0
}

test "an hour comes out as if its unused gauges had never been installed" (
  seed: u32,
  count: Count,
  exclude_suspects: Bool,
  keep_high_suspects: Bool,
  ceiling: Ceiling,
) {
  var rng = random.new(seed)
  District { gauges, basins, model } = any_district(edit rng, count)
  var readings = any_hour(edit rng, gauges)
  readings[rng.below(count)] = [0.0, 30.0, 9999.0, 1e100][rng.below(4)]
  readings = usable(readings, ceiling)
  estimator = Estimator(gauges, basins, model, MapOptions { cell_km })
  estimate = estimator.estimate(
    readings,
    options_with(ceiling, exclude_suspects, keep_high_suspects),
  ) else panic("one reported")

  smaller =
    Estimator(estimate.used.map(gauge => gauges[gauge]), basins, model, MapOptions { cell_km })
  own = smaller.estimate(estimate.used.map(gauge => readings[gauge]), options_with(ceiling, false))
    else panic("one is used")
  expect own.used.size == estimate.used.size
  expect disagreement(estimate, Estimate { ..estimate, basins: own.basins }, readings) <= 1.0
}

test "however many readings are above the ceiling, they're listed first and have no say" (
  seed: u32,
  count: Count,
  keep_high_suspects: Bool,
) {
  var rng = random.new(seed)
  District { gauges, basins, model } = any_district(edit rng, count)
  ceiling = [Ceiling.usual, Ceiling.low][rng.below(2)]
  (ceiling_mm, options) = (depth_mm(ceiling), options_with(ceiling, true, keep_high_suspects))
  var readings = any_hour(edit rng, gauges)
  if rng.chance(0.2) { readings.fill(0.0) }
  for _ in 0..rng.below(2 * count) {
    readings[rng.below(count)] = [F64.from_bits(ceiling_mm.bits() + 1), 9999.0, 1e100][rng.below(3)]
  }

  readings[rng.below(count)] = [0.0, ceiling_mm][rng.below(2)]
  silenced =
    readings.map(reading => if reading is some(mm) and mm > ceiling_mm { none } else { reading })
  above_ceiling = List
    .filled_by(count, gauge => gauge)
    .filter(gauge => readings[gauge] != silenced[gauge])
    .sorted_by(gauge => -(readings[gauge] else panic("it was silenced")))

  estimator = Estimator(gauges, basins, model, MapOptions { cell_km })
  estimate = estimator.estimate(readings, options) else panic("one reported")
  first = estimate.suspects.first_items(above_ceiling.size)
  expect first.map(suspect => suspect.gauge) == above_ceiling
  expect estimator.estimate(silenced, options)
    == Estimate { ..estimate, suspects: copy estimate.suspects[first.size..] }
}

test "every choice lists the same suspects, and keeping high ones does nothing without exclusion" (
  seed: u32,
  count: Count,
  ceiling: Ceiling,
) {
  var rng = random.new(seed)
  District { gauges, basins, model } = any_district(edit rng, count)
  estimator = Estimator(gauges, basins, model, MapOptions { cell_km })
  hours = List.filled_by(10, _ => usable(any_hour(edit rng, gauges), ceiling))
  usual = estimator.estimate_hours(hours, options_with(ceiling, false))
  expect estimator.estimate_hours(hours, options_with(ceiling, false, keep_high_suspects: true))
    == usual
  for keep_high_suspects in [false, true] {
    options = options_with(ceiling, true, keep_high_suspects)
    for hour, estimate in estimator.estimate_hours(hours, options) {
      expect estimate?.suspects == usual[hour]?.suspects
    }
  }
}

test "an hour comes out the same alone or among others" (
  seed: u32,
  count: Count,
  exclude_suspects: Bool,
  keep_high_suspects: Bool,
  ceiling: Ceiling,
) {
  var rng = random.new(seed)
  District { gauges, basins, model } = any_district(edit rng, count)
  estimator = Estimator(gauges, basins, model, MapOptions { cell_km })
  hours = List.filled_by(20, _ => usable(any_hour(edit rng, gauges), ceiling))
  options = options_with(ceiling, exclude_suspects, keep_high_suspects)
  expect estimator.estimate_hours(hours, options)
    == hours.map(readings => estimator.estimate(readings, options))
}

test "an hour is the same alone or among others when gauges come and go for days at a time" (
  seed: u32,
  count: Count,
  exclude_suspects: Bool,
  keep_high_suspects: Bool,
  ceiling: Ceiling,
) {
  var rng = random.new(seed)
  District { gauges, basins, model } = any_district(edit rng, count)
  var hours = List.filled_by(200, _ => {
    readings = any_hour(edit rng, gauges)
    if rng.chance(0.7) { readings.map(reading => reading.map(_ => 0.0)) } else { readings }
  })

  for gauge in 0..count {
    start = max(rng.between(-200, 200), 0)
    for edit readings in hours[start..].first_items(rng.below(300)) { readings[gauge] = none }
  }

  hours = hours.map(readings => usable(readings, ceiling))
  estimator = Estimator(gauges, basins, model, MapOptions { cell_km })
  options = options_with(ceiling, exclude_suspects, keep_high_suspects)
  expect estimator.estimate_hours(hours, options)
    == hours.map(readings => estimator.estimate(readings, options))
}

test "an hour is the same alone or among others when its readings' squares lose digits" {
  var rng = random.new(u32(each(0..4)))
  District { gauges, basins, .. } = any_district(edit rng, 20)
  estimator = Estimator(gauges, basins, Variogram(5e-324, 15.0, 0.02), MapOptions { cell_km })
  scale = each(5e-324, 1e-160, 1e-159)
  hours = List.filled_by(32, _ => {
    List<F64?>.filled_by(20, gauge => if gauge == 2 + rng.below(9) or gauge > 15 {
      none
    } else {
      scale * F64(rng.below(3))
    })
  })

  thresholds = Thresholds { standard_errors: 1.0, mm: 5e-324 }
  options = Options {
    exclude_suspects: each(false, true),
    keep_high_suspects: each(false, true),
    thresholds,
  }

  expect estimator.estimate_hours(hours, options)
    == hours.map(readings => estimator.estimate(readings, options))
}

// Each removal adds rounding error, so this is the worst case: 300 gauges whose equations are
// nearly singular, with almost all of them removed.
test "plain kriging agrees when a full-size network is down to a few gauges" {
  var rng = random.new(3)
  gauges = List.filled_by(300, _ => weather.anywhere(edit rng, side_km))
  basins = [weather.ragged_basin(edit rng, gauges[0], 5.0)]
  model = Variogram(1.0, each(15.0, 1e5), 0.0)
  estimator = Estimator(gauges, basins, model, MapOptions { cell_km })
  for left in [1, 2, 12] {
    readings =
      List<F64?>.filled_by(300, gauge => if gauge < left { 20.0 * rng.float() } else { none })
    slow = Plain(gauges, basins, model, cell_km).estimate(readings, Options {})
    expect disagreement(estimator.estimate(readings), slow, readings) <= 1.0
  }
}
