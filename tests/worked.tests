// What the worked cases share. They're in the demo's district, where basin 0 is Mill Creek and
// basin 1 is Dry Wash. Their figures are checked to within 0.01 mm.

import rainfall {
  Basin, BasinRain, Estimate, Estimator, GaugeReport, MapOptions, Options, Point, Report, Spell,
  Variogram,
}
import ./common { changed }
import ../demo/district

pub fn demo_gauges() -> List<Point> { district.gauges() }

pub fn demo_basins() -> List<Basin> { district.basins() }

pub fn demo_model() -> Variogram { Variogram(2.0, 40.0, 0.001) }

pub fn demo() -> Estimator { Estimator(demo_gauges(), demo_basins(), demo_model()) }

pub const demo_record: List<List<F64?>> = [
  [3.0, 2.0, 0.5, 0.0, 3.5, 2.3, 0.8, 0.0, 2.8, 1.3, 0.3, 0.0],
  [8.1, 7.4, 4.8, 3.0, 8.9, 7.6, 5.6, 3.3, 7.9, 6.4, 4.3, 2.5],
  [6.1, 7.9, 8.6, 7.4, 6.6, 8.1, 9.4, 8.1, 5.1, 7.6, 8.4, 6.9],
]

pub const storm: List<List<F64?>> = [
  [22.0, 14.0, 3.0, 0.0, 26.0, 18.0, 4.0, 0.0, 12.0, 9.0, 1.0, 0.0],
  [9.0, 21.0, 17.0, 4.0, 11.0, 27.0, 19.0, 5.0, 3.0, 14.0, 10.0, 2.0],
  [1.0, 6.0, 20.0, 24.0, 2.0, 8.0, 23.0, 28.0, 0.0, 4.0, 13.0, 15.0],
  [0.0, 0.0, 4.0, 11.0, 0.0, 1.0, 5.0, 13.0, 0.0, 0.0, 2.0, 7.0],
]

// The storm, with other readings for gauge 5.
pub fn storm_with(readings: [F64?; 4]) -> List<List<F64?>> {
  List.filled_by(4, hour => changed(storm[hour], [(5, readings[hour])]))
}

pub const clogged_storm = storm_with([0.0, 0.0, 0.0, 0.0])

pub fn even(reading: F64?) -> List<F64?> { List.filled(12, reading) }

pub const everyone = List.filled_by(12, gauge => gauge)
pub const silent = even(none)

pub fn demo_estimate(readings: [F64?], options: Options) -> Estimate {
  demo().estimate(readings, options) else panic("some gauge reported")
}

// Estimates the storm's first hour for some other basin than the demo's.
pub fn first_hour_in(basin: Basin, map: MapOptions = MapOptions {}) -> BasinRain {
  estimator = Estimator(demo_gauges(), [basin], demo_model(), map)
  estimator.estimate(storm[0])?.basins[0] else panic("it's wet")
}

// Each is a gauge and its expected depth.
pub fn expect_suspects(estimate: Estimate, suspects: [(Int, F64)]) {
  expect estimate.suspects.map(suspect => suspect.gauge) == suspects.map(suspect => suspect.0)
  for i, (_, mm) in suspects { expect estimate.suspects[i].expected_mm.is_near(mm, 0.01) }
}

pub fn expect_rain(rain: BasinRain, depth_mm: F64, error_mm: F64) {
  expect rain.depth_mm.is_near(depth_mm, 0.01)
  expect rain.error_mm.is_near(error_mm, 0.01)
}

// Each is a depth and its error.
pub fn expect_basins(estimate: Estimate, basins: [(F64, F64); 2]) {
  for i, (depth_mm, error_mm) in basins { expect_rain(estimate.basins[i], depth_mm, error_mm) }
}

pub fn found(spell: Spell?) -> Spell { spell else panic("there's no spell") }

pub fn totals(report: Report) -> List<Spell> { report.basins.map(basin => found(basin.total)) }

// The figures are the depth, the error and the greatest error.
pub fn expect_spell(spell: Spell?, first_hour: Int, mm: (F64, F64, F64), blank_hours: [Int] = []) {
  made = found(spell)
  expect made.first_hour == first_hour and made.blank_hours == blank_hours
  expect made.depth_mm.is_near(mm.0, 0.01)
  expect made.error_mm.is_near(mm.1, 0.01)
  expect made.greatest_error_mm.is_near(mm.2, 0.01)
}

pub fn expect_depths(report: Report, depths_mm: [F64; 2], blank_hours: [Int] = []) {
  for basin, total in totals(report) {
    expect total.depth_mm.is_near(depths_mm[basin], 0.01) and total.blank_hours == blank_hours
  }
}

pub fn expect_errors(report: Report, errors_mm: [F64; 2]) {
  for basin, total in totals(report) { expect total.error_mm.is_near(errors_mm[basin], 0.01) }
}

pub fn expect_gauge(gauge: GaugeReport, read_mm: F64, expected_mm: F64, suspect_hours: Int = 0) {
  expect gauge.read_mm.is_near(read_mm, 1e-9) and gauge.suspect_hours == suspect_hours
  expect gauge.expected_mm.is_near(expected_mm, 0.01)
}
