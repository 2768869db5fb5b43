// The districts that several files of tests use: the demo's, and drawn ones.

import rainfall {
  Basin, BasinRain, Estimate, Estimator, GaugeReport, MapOptions, Options, Point, Report, Spell,
  Thresholds, Variogram,
}
import random { Rng }
import ./common { points }
import ./weather

pub fn demo_gauges() -> List<Point> {
  points([(1.0, 11.0), (6.0, 12.0), (12.0, 10.0), (17.0, 11.0)])
    + points([(2.0, 6.0), (6.0, 7.0), (11.0, 5.0), (16.0, 6.0)])
    + points([(0.0, 1.0), (7.0, 2.0), (12.0, 0.0), (18.0, 2.0)])
}

pub fn demo_basins() -> List<Basin> {
  [
    Basin(points([(1.0, 2.0), (9.0, 3.0), (10.0, 9.0), (3.0, 11.0)])),
    Basin(points([(9.0, 3.0), (17.0, 1.0), (16.0, 10.0), (10.0, 9.0)])),
  ]
}

pub fn demo_model() -> Variogram { Variogram(2.0, 40.0, 0.001) }

pub fn demo() -> Estimator { Estimator(demo_gauges(), demo_basins(), demo_model()) }

pub const demo_record: List<List<F64?>> = [
  [3.0, 2.0, 0.5, 0.0, 3.5, 2.3, 0.8, 0.0, 2.8, 1.3, 0.3, 0.0],
  [8.1, 7.4, 4.8, 3.0, 8.9, 7.6, 5.6, 3.3, 7.9, 6.4, 4.3, 2.5],
  [6.1, 7.9, 8.6, 7.4, 6.6, 8.1, 9.4, 8.1, 5.1, 7.6, 8.4, 6.9],
]

pub const storm: List<List<F64?>> = [
  [22.0, 14.0, 3.0, 0.0, 26.0, 18.0, 4.0, 0.0, 12.0, 9.0, 1.0, 0.0],
  [9.0, 21.0, 17.0, 4.0, 11.0, 27.0, 19.0, 5.0, 3.0, 14.0, 10.0, 2.0],
  [1.0, 6.0, 20.0, 24.0, 2.0, 8.0, 23.0, 28.0, 0.0, 4.0, 13.0, 15.0],
  [0.0, 0.0, 4.0, 11.0, 0.0, 1.0, 5.0, 13.0, 0.0, 0.0, 2.0, 7.0],
]

// The storm, with other readings for gauge 5.
pub fn storm_with(readings: [F64?; 4]) -> List<List<F64?>> {
  List.filled_by(4, hour => changed(storm[hour], [(5, readings[hour])]))
}

pub const clogged_storm = storm_with([0.0, 0.0, 0.0, 0.0])

pub fn even(reading: F64?) -> List<F64?> { List.filled(12, reading) }

pub const everyone = List.filled_by(12, gauge => gauge)
pub const silent = even(none)

pub fn estimated(readings: [F64?], options: Options) -> Estimate {
  demo().estimate(readings, options) else panic("some gauge reported")
}

// Estimates the storm's first hour for some other basin than the demo's.
pub fn first_hour_in(basin: Basin, map: MapOptions = MapOptions {}) -> BasinRain {
  estimator = Estimator(demo_gauges(), [basin], demo_model(), map)
  estimator.estimate(storm[0])?.basins[0] else panic("it's wet")
}

// Each is a gauge and its expected depth.
pub fn expect_suspects(estimate: Estimate, suspects: [(Int, F64)]) {
  expect estimate.suspects.map(suspect => suspect.gauge) == suspects.map(suspect => suspect.0)
  for i, (_, mm) in suspects { expect estimate.suspects[i].expected_mm.is_near(mm, 0.01) }
}

pub fn expect_rain(rain: BasinRain, depth_mm: F64, error_mm: F64) {
  expect rain.depth_mm.is_near(depth_mm, 0.01)
  expect rain.error_mm.is_near(error_mm, 0.01)
}

// Each is a depth and its error.
pub fn expect_basins(estimate: Estimate, basins: [(F64, F64); 2]) {
  for i, (depth_mm, error_mm) in basins { expect_rain(estimate.basins[i], depth_mm, error_mm) }
}

pub fn found(spell: Spell?) -> Spell { spell else panic("there's no spell") }

pub fn totals(report: Report) -> List<Spell> { report.basins.map(basin => found(basin.total)) }

// The figures are the depth, the error and the greatest error.
pub fn expect_spell(spell: Spell?, first_hour: Int, mm: (F64, F64, F64), blank_hours: [Int] = []) {
  made = found(spell)
  expect made.first_hour == first_hour and made.blank_hours == blank_hours
  expect made.depth_mm.is_near(mm.0, 0.01)
  expect made.error_mm.is_near(mm.1, 0.01)
  expect made.greatest_error_mm.is_near(mm.2, 0.01)
}

pub fn expect_depths(report: Report, depths_mm: [F64; 2], blank_hours: [Int] = []) {
  for basin, total in totals(report) {
    expect total.depth_mm.is_near(depths_mm[basin], 0.01) and total.blank_hours == blank_hours
  }
}

pub fn expect_errors(report: Report, errors_mm: [F64; 2]) {
  for basin, total in totals(report) { expect total.error_mm.is_near(errors_mm[basin], 0.01) }
}

pub fn expect_gauge(gauge: GaugeReport, read_mm: F64, expected_mm: F64, suspect_hours: Int = 0) {
  expect gauge.read_mm.is_near(read_mm, 1e-9) and gauge.suspect_hours == suspect_hours
  expect gauge.expected_mm.is_near(expected_mm, 0.01)
}

pub fn changed(readings: [F64?], changes: [(Int, F64?)]) -> List<F64?> {
  var hour = copy readings
  for (gauge, reading) in changes { hour[gauge] = reading }
  hour
}

// That's up to three panels, so each blocked step has a first, a middle and a last.
pub type Count = Int where 1 <= it <= 24

pub const side_km = 30.0
pub const cell_km = 1.5

pub data District { gauges: List<Point>, basins: List<Basin>, model: Variogram }

// Some gauges share a site. The variograms run from pure noise to nearly singular.
pub fn any_district(edit rng: Rng, count: Count) -> District {
  var gauges = List<Point>()
  for _ in 0..count {
    gauges.push(
      if rng.chance(0.15) and rng.choice(gauges) is some(twin) {
        twin
      } else {
        weather.anywhere(edit rng, side_km)
      }
    )
  }

  basins = List.filled_by(3, _ => {
    center = weather.anywhere(edit rng, side_km)
    weather.ragged_basin(edit rng, center, 3.0 + 3.0 * rng.float())
  })

  range_km = [0.01, 3.0, 15.0, 60.0, 1e5][rng.below(5)]
  nugget = [0.0, 0.02, 0.3, 1.0][rng.below(4)]
  District { gauges, basins, model: Variogram(0.1 + rng.float(), range_km, nugget) }
}

pub fn any_hour(edit rng: Rng, gauges: [Point]) -> List<F64?> {
  rain = if rng.chance(0.5) {
    weather.thunderstorm(edit rng, side_km)
  } else {
    weather.winter_front(edit rng, side_km)
  }

  missing_share = [0.0, 0.1, 0.5, 0.9][rng.below(4)]
  var readings = rain.readings(edit rng, gauges, missing_share)
  for _ in 0..rng.below(3) {
    readings[rng.below(gauges.size)] = [0.0, 60.0, 9999.0][rng.below(3)] * (1.0 + rng.float())
  }

  readings
}

// A low ceiling cuts through ordinary storms.
pub type Ceiling = off | usual | low

pub table depth_mm(ceiling: Ceiling) -> F64 {
  :off   => F64.infinity()
  :usual => 500.0
  :low   => 6.0
}

pub fn options_with(
  ceiling: Ceiling,
  exclude_suspects: Bool,
  keep_high_suspects: Bool = false,
) -> Options {
  Options {
    exclude_suspects,
    keep_high_suspects,
    thresholds: Thresholds { ceiling_mm: depth_mm(ceiling) },
  }
}

// An hour whose readings are all above the ceiling is refused, so this gives it a dry gauge.
pub fn usable(take readings: List<F64?>, ceiling: Ceiling) -> List<F64?> {
  if readings.filter_map(reading => reading).min() is some(mm) and mm > depth_mm(ceiling) {
    readings[0] = 0.0
  }

  readings
}
