// Readings that are too high to be rain. The worked cases are in the demo's district.

import rainfall { Basin, Estimate, Estimator, Options, Point, Variogram }

fn points(kms: [(F64, F64)]) -> List<Point> { kms.map(((x_km, y_km)) => Point { x_km, y_km }) }

fn demo_gauges() -> List<Point> {
  points([(1.0, 11.0), (6.0, 12.0), (12.0, 10.0), (17.0, 11.0)])
    + points([(2.0, 6.0), (6.0, 7.0), (11.0, 5.0), (16.0, 6.0)])
    + points([(0.0, 1.0), (7.0, 2.0), (12.0, 0.0), (18.0, 2.0)])
}

fn demo() -> Estimator {
  basins = [
    Basin(points([(1.0, 2.0), (9.0, 3.0), (10.0, 9.0), (3.0, 11.0)])),
    Basin(points([(9.0, 3.0), (17.0, 1.0), (16.0, 10.0), (10.0, 9.0)])),
  ]

  Estimator(demo_gauges(), basins, Variogram(2.0, 40.0, 0.001))
}

const wet: List<F64?> = [9.9, 11.2, 12.4, 13.5, 9.7, 10.6, 11.9, none, 8.6, 10.4, 11.4, 12.4]

fn changed(readings: [F64?], changes: [(Int, F64?)]) -> List<F64?> {
  var hour = copy readings
  for (gauge, reading) in changes { hour[gauge] = reading }
  hour
}

fn estimated(readings: [F64?], options: Options) -> Estimate {
  demo().estimate(readings, options) else panic("some gauge reported")
}

// Each is a gauge and its expected depth.
fn expect_suspects(estimate: Estimate, suspects: [(Int, F64)]) {
  expect estimate.suspects.map(suspect => suspect.gauge) == suspects.map(suspect => suspect.0)
  for i, (_, mm) in suspects { expect estimate.suspects[i].expected_mm.is_near(mm, 0.01) }
}

// Each is a depth and its error.
fn expect_basins(estimate: Estimate, basins: [(F64, F64); 2]) {
  for i, (depth_mm, error_mm) in basins {
    expect estimate.basins[i].depth_mm.is_near(depth_mm, 0.01)
    expect estimate.basins[i].error_mm.is_near(error_mm, 0.01)
  }
}

const excluding = Options { exclude_suspects: true }

test "two stuck gauges don't pass for a flood" {
  readings = changed(wet, [(5, 9999.0), (10, 9999.0)])
  excluded = estimated(readings, excluding)
  expect_suspects(excluded, [(5, 10.72), (10, 11.37)])
  expect_basins(excluded, [(10.50, 0.29), (12.23, 0.27)])
  expect excluded.used == [0, 1, 2, 3, 4, 6, 8, 9, 11]

  kept = estimated(readings, Options {})
  expect kept.suspects == excluded.suspects and kept.used.size == 11
  expect_basins(kept, [(3560.38, 2144.01), (1263.13, 1914.73)])
}
