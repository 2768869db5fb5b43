import random
import ./tests/common { at, square }

// Gauges 5 km apart in six rows of six, so gauge 14 is at (10, 10). Basin 0 is the whole district,
// and basin 1 is just the land around gauge 14.
fn lattice() -> Estimator {
  gauges = List.filled_by(36, gauge => at(5.0 * F64(gauge % 6), 5.0 * F64(gauge / 6)))
  Estimator(gauges, [square(0.0, 0.0, 25.0), square(8.0, 8.0, 4.0)], Variogram(4.0, 15.0, 0.02))
}

fn even_rain(mm: F64?) -> List<F64?> { List.filled(36, mm) }

// With this, a wild reading is left to the test against the other gauges.
const no_ceiling = Thresholds { ceiling_mm: F64.infinity() }

fn lattice_estimate(readings: [F64?], thresholds: Thresholds = Thresholds {}) -> Estimate {
  lattice().estimate(readings, Options { thresholds }) else panic("no estimate")
}

test "two gauges, worked by hand" {
  // The one cell is midway between them, so each has a weight of a half.
  estimator =
    Estimator([at(-2.5, 0.5), at(3.5, 0.5)], [square(0.0, 0.0, 1.0)], Variogram(4.0, 3.0, 0.2))
  rain = (estimator.estimate([2.0, 8.0]) else panic("no estimate")).basins[0]
  expect rain.depth_mm.is_near(5.0, 1e-12)

  (to_cell, between) = (0.8 * F64.exp(-1.0), 0.8 * F64.exp(-2.0))
  variance = 0.8 - 2.0 * to_cell + (1.0 + between) / 2.0
  sill = 6.0 * 6.0 / (2.0 * (1.0 - between))
  expect rain.error_mm.is_near((variance * sill).sqrt(), 1e-12)
}

test "even rain, or none at all, is estimated exactly" {
  mm = each(0.0, 2.54)
  expect lattice_estimate(even_rain(mm)).basins
    .all(rain => rain.depth_mm == mm and rain.error_mm > 0.0)
}

test "a missing reading isn't a dry one" {
  var readings = even_rain(10.0)
  complete = lattice_estimate(readings)
  readings[14] = none
  missing = lattice_estimate(readings)
  expect missing.basins[1].depth_mm == 10.0
  expect missing.basins[1].error_mm > complete.basins[1].error_mm
  expect missing.used == complete.used.filter(gauge => gauge != 14)

  readings[14] = 0.0
  dry = lattice_estimate(readings)
  expect dry.basins[1].depth_mm < 5.0 and dry.used == List.filled_by(36, gauge => gauge)
}

test "an hour with no readings has no estimate, and doesn't spoil the others" {
  expect lattice().estimate(even_rain(none)) is none
  estimates = lattice().estimate_hours([even_rain(1.0), even_rain(none), even_rain(3.0)])
  expect estimates.map(estimate => estimate?.basins[0].depth_mm) == [1.0, none, 3.0]
}

test "a lone reading stands for everywhere, but not with confidence" {
  var readings = even_rain(none)
  readings[35] = 7.0
  estimate = lattice_estimate(readings)
  expect estimate.used == [35]
  expect estimate.basins.all(rain => rain.depth_mm == 7.0 and rain.error_mm > 1.5)
}

test "land that dry gauges screen from a storm gets no rain, and not less than none" {
  var readings = even_rain(0.0)
  readings[16] = 80.0
  expect lattice_estimate(readings).basins[1].depth_mm == 0.0
}

test "a reading that isn't a depth is refused" {
  var readings = even_rain(1.0)
  readings[7] = each(-999.0, -0.01, F64.nan(), F64.infinity(), 1e200)
  expect lattice().estimate_hours([even_rain(1.0), readings]) fails :bad_reading(1, 7)
}

test "wherever the first bad reading of a long record is, it's the one that's named" (seed: u32) {
  var rng = random.new(seed)
  var hours = List.filled(600, even_rain(F64(rng.below(2))))
  (hour, gauge) = (rng.below(600), rng.below(36))
  hours[hour][gauge] = -999.0
  hours[599][35] = -999.0
  gauges = List.filled_by(36, i => at(F64(i), 0.0))
  estimator = Estimator(gauges, [], Variogram(1.0, 9.0, 0.1))
  expect estimator.estimate_hours(hours) fails :bad_reading(hour, gauge)
  expect learn_variogram(gauges, hours) fails :bad_reading(hour, gauge)
}

test "an hour needs an entry for each gauge" {
  expect lattice().estimate(List<F64?>.filled(each(0, 35, 37), 1.0)) fails :wrong_reading_count(0)
}

test "learning refuses a bad reading, ceiling, count of readings or gauge" {
  gauges = [at(0.0, 0.0), at(1.0, 0.0), at(0.0, 3.0)]
  expect learn_variogram(gauges, [[1.0, 2.0, 4.0]]) succeeds
  expect learn_variogram(gauges, [[1.0, -999.0, 4.0]]) fails :bad_reading(0, 1)
  expect learn_variogram(gauges, [[1.0, F64.infinity(), 4.0]]) fails :bad_reading(0, 1)
  expect learn_variogram(gauges, [[1.0, 2.0, 4.0]], each(0.0, -1.0, F64.nan())) fails :bad_threshold
  expect learn_variogram(gauges, [[1.0, 2.0]]) fails :wrong_reading_count(0)
  expect learn_variogram([at(F64.nan(), 0.0)], []) fails :bad_gauge(0)
}

test "gauges have to be somewhere" {
  model = Variogram(1.0, 1.0, 0.1)
  expect Estimator([], [], model) fails :no_gauges
  expect Estimator([at(0.0, 0.0), at(1.0, each(F64.nan(), 3.7e6))], [], model) fails :bad_gauge(1)
}

fn cleaned(readings: [F64?], thresholds: Thresholds = Thresholds {}) -> Estimate {
  lattice().estimate(readings, Options { exclude_suspects: true, thresholds })
    else panic("no estimate")
}

fn flagged(readings: [F64?], thresholds: Thresholds = Thresholds {}) -> List<Int> {
  lattice_estimate(readings, thresholds).suspects.map(suspect => suspect.gauge)
}

fn sloping_rain() -> List<F64?> {
  List<F64?>.filled_by(36, gauge => 8.0 + 0.25 * F64(gauge % 6))
}

test "a bad gauge is flagged, and its neighbors aren't" {
  var readings = sloping_rain()
  expect flagged(readings) == []
  gauge = each(0, 14, 35)
  readings[gauge] = each(0.0, 25.0, 9999.0, 1e100)
  expect flagged(readings, each(Thresholds {}, no_ceiling)) == [gauge]
}

test "however wild a reading is, it has no say in what was expected" {
  var readings = even_rain(8.0)
  readings[14] = each(99.0, 3.4e38)
  thresholds = each(Thresholds {}, no_ceiling)
  expect lattice_estimate(readings, thresholds).suspects[0].expected_mm.is_near(8.0, 1e-9)
}

test "a suspect is used unless the caller allows it to be excluded" {
  var readings = sloping_rain()
  readings[14] = 0.0
  kept = lattice_estimate(readings)
  expect kept.used.size == 36 and kept.basins[1].depth_mm < 5.0
  expect kept.suspects[0].reading_mm == 0.0 and kept.suspects[0].expected_mm.is_near(8.5, 0.05)

  excluded = cleaned(readings)
  readings[14] = none
  expect excluded == Estimate { ..lattice_estimate(readings), suspects: kept.suspects }
}

test "two bad gauges side by side are both flagged, and the worse comes first" {
  var readings = sloping_rain()
  readings[14] = 0.0
  readings[15] = each(0.0, 500.0)
  expect flagged(readings) == [15, 14]
}

test "one tip in a dry hour isn't suspect, unless the caller says so" {
  var readings = even_rain(0.0)
  readings[14] = 0.99
  expect flagged(readings) == []
  strict = Options { thresholds: Thresholds { mm: 0.5 } }
  expect lattice().estimate(readings, strict)?.suspects.size == 1
}

test "excluding suspects doesn't erase a storm that several gauges saw" {
  var readings = even_rain(0.0)
  for (gauge, mm) in [(14, 40.0), (15, 22.0), (20, 18.0), (8, 12.0), (13, 9.0), (21, 6.0)] {
    readings[gauge] = mm
  }

  expect cleaned(readings) == lattice_estimate(readings)
}

test "of just two gauges, neither is blamed" {
  var readings = even_rain(none)
  (readings[14], readings[15]) = (0.0, 9999.0)
  expect cleaned(readings, no_ceiling).used == [14, 15] and flagged(readings, no_ceiling) == []
}

test "a threshold has to be above zero" {
  bad = each(0.0, -1.0, F64.nan())
  thresholds = each(
    Thresholds { mm: bad },
    Thresholds { standard_errors: bad },
    Thresholds { ceiling_mm: bad },
  )
  expect lattice().estimate(even_rain(1.0), Options { thresholds }) fails :bad_threshold
}

test "a miss that's exactly the threshold isn't suspect" {
  var readings = even_rain(5.0)
  readings[each(7..29)] = each(4.0, 6.0)
  expect flagged(readings) == []
}

test "with no basins, the gauges are still checked" {
  gauges = List.filled_by(5, gauge => at(F64(gauge), 0.0))
  estimate = Estimator(gauges, [], Variogram(1.0, 9.0, 0.1)).estimate([2.0, 2.0, 90.0, 2.0, 2.0])
  expect estimate?.basins.size == 0 and estimate?.suspects[0].gauge == 2
}

test "any floats are either refused or estimated" (
  places: [(i8, F64); 6],
  readings: [F64?; 6],
  sizes: [F64; 2],
  nugget: u8,
  exclude_suspects: Bool,
  has_ceiling: Bool,
) {
  gauges = places.map(((x, y)) => at(F64(x), y % 1e6))
  model = Variogram(sizes[0].abs(), sizes[1].abs(), F64(nugget) / 255.0) catch _ { return }
  estimator = Estimator(gauges, [square(0.0, 0.0, 3.0)], model) catch _ { return }
  hour = readings.map(reading => reading.map(mm => mm.abs()))
  thresholds = if has_ceiling { Thresholds {} } else { no_ceiling }
  outcome = estimator.estimate(hour, Options { exclude_suspects, thresholds }) catch _ { return }
  estimate = outcome else return
  expect estimate.basins.all(rain => rain.depth_mm.is_finite() and rain.error_mm.is_finite())
}

test "a long run follows gauges that go silent, all fail and come back" {
  var hours = List.filled(5 * group_size, sloping_rain())
  for number, edit readings in hours {
    readings[number % 36] = 0.0
    readings[..[3, 9, 36, 9, 2][number / group_size]].fill(none)
  }

  (estimator, options) = (lattice(), Options { exclude_suspects: each(false, true) })
  var run = List<Estimate?>.filled(hours.size, none)
  estimator.estimate_run(hours, 0, options, edit run)
  expect run == hours.map(readings => estimator.estimate(readings, options))
}

test "of suspects that tie with the worst, the lowest reading is taken first" {
  // With a nugget of 1, places don't matter. Gauge 35 ties with 5, and 5 with 0, but not 35 with 0.
  gauges = List.filled_by(36, gauge => at(5.0 * F64(gauge % 6), 5.0 * F64(gauge / 6)))
  var readings = even_rain(0.0)
  (readings[0], readings[5], readings[35]) = (100.0, 100.00005, 100.0001)
  estimate = Estimator(gauges, [], Variogram(1.0, 1.0, 1.0))
    .estimate(readings, Options { thresholds: Thresholds { standard_errors: 2.0 } })
  expect estimate?.suspects[0].gauge == 5
}

test "any outline and cell size are either refused or estimated" (
  corners: [(F64, F64); 5],
  cell_km: F64,
) {
  outline = corners.map(((x, y)) => at(x % 1e6, y % 1e6))
  map = MapOptions { cell_km: cell_km.abs(), max_cells: 2000 }
  estimator = Estimator(outline, [Basin(outline)], Variogram(1.0, 9.0, 0.0), map) catch _ { return }
  estimate = estimator.estimate([0.0, 9.0, none, 0.0, 1.0]) else panic("no estimate")
  expect estimate.basins[0].depth_mm.is_finite() and estimate.basins[0].error_mm.is_finite()
}

test "any floats are either refused or learned from" (
  xs: [F64; 12],
  hours: [[F64?; 12]; 2],
  has_ceiling: Bool,
) {
  record = hours.map(readings => readings.map(reading => reading.map(mm => mm.abs() % 1e100)))
  ceiling_mm = if has_ceiling { 500.0 } else { F64.infinity() }
  model = learn_variogram(xs.map(x => at(x % 1e6, 0.0)), record, ceiling_mm) catch problem {
    expect problem is :too_little_to_learn | :bad_gauge(_) | :bad_reading(_, _)
    return
  }

  expect Variogram(model.sill_mm2, model.range_km, model.nugget) == model
}

test "gauges so close that the squares of their distances vanish are still estimated" {
  gauges = [at(0.0, 0.0), at(1e-162, 0.0), at(2e-162, 0.0)]
  estimator = Estimator(gauges, [square(0.0, 0.0, 2.0)], Variogram(1.0, 1e-165, 0.0))
  expect (estimator.estimate([1.0, 2.0, 3.0])?.basins[0].depth_mm else 0.0).is_near(2.0, 1e-9)
}

test "learning skips an hour whose readings are so close that their variance would vanish" {
  gauges = [at(0.0, 0.0), at(1.0, 0.0), at(2.0, 0.0), at(0.0, 0.0)]
  close: List<F64?> = [0.0, 0.0, 5e-162, 0.0]
  wet: List<F64?> = [1.0, 2.0, 5.0, 1.5]
  expect learn_variogram(gauges, [close]) fails :too_little_to_learn
  expect learn_variogram(gauges, [close, wet]) == learn_variogram(gauges, [wet])
}

// Numbers go wrong where they, or their squares, are at the end of what a float can hold.
fn any_tiny(edit rng: random.Rng) -> F64 {
  F64.ldexp(1.0, [-1074, -545, -100][rng.below(3)] + rng.below(20))
}

test "distances matter only as shares of the range" (seed: u32) {
  var rng = random.new(seed)
  kms = List.filled_by(8, _ => (F64(rng.below(9)), F64(rng.below(9))))
  readings = List<F64?>.filled_by(8, _ => rng.float())
  range_km = F64(rng.between(1, 9))

  // At both scales, the basin's cells are far beyond the range.
  estimates = [1e-9, any_tiny(edit rng)].map(scale => {
    gauges = kms.map(((x, y)) => at(scale * x, scale * y))
    model = Variogram(1.0, scale * range_km, 0.0)
    Estimator(gauges, [square(0.0, 0.0, 2.0)], model).estimate(readings) else panic("no estimate")
  })

  expect estimates[1].basins[0].depth_mm.is_near(estimates[0].basins[0].depth_mm, 1e-6)
  expect estimates[1].basins[0].error_mm.is_near(estimates[0].basins[0].error_mm, 1e-6)
}

test "at any scale, learning gives a variogram or says that it's too little" (seed: u32) {
  var rng = random.new(seed)
  (km, mm) = (any_tiny(edit rng), any_tiny(edit rng))
  gauges = List.filled_by(4, _ => at(km * F64(rng.below(3)), 0.0))

  // Learning skips tiny readings, so it takes ordinary ones to try the tiny distances.
  for wet_mm in List.filled_by(20, halvings => mm.ldexp(-halvings)) + List.filled(5, 2.0) {
    readings = List<F64?>.filled_by(4, _ => wet_mm * F64(rng.below(2)))
    _ = learn_variogram(gauges, [readings]) catch problem {
      expect problem == :too_little_to_learn
      continue
    }
  }
}

test "any floats are either refused or reported on" (
  places: [(i8, F64); 4],
  hours: [[F64?; 4]; 3],
  sizes: [F64; 3],
  durations: [Int; 2],
  exclude_suspects: Bool,
) {
  gauges = places.map(((x, y)) => at(F64(x), y % 1e6))
  model = Variogram(sizes[0].abs(), sizes[1].abs(), 0.0) catch _ { return }
  estimator = Estimator(gauges, [square(0.0, 0.0, 3.0)], model) catch _ { return }
  record = hours.map(readings => readings.map(reading => reading.map(mm => mm.abs() % 1e100)))
  options = Options {
    exclude_suspects,
    thresholds: Thresholds { ..no_ceiling, clog_mm: sizes[2].abs() },
  }

  report = estimator.report(record, durations.map(each => max(each, 1)), options) catch _ { return }
  expect report.gauges.all(gauge => 0.0 <= gauge.expected_mm < F64.infinity())
  total = report.basins[0].total else return
  expect [total.depth_mm, total.error_mm, total.greatest_error_mm].all(mm => mm.is_finite())
}
