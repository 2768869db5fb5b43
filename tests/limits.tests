// Answers that follow the rules and could still mislead a user. README.md lists them as limits.
// They're worked in the demo's district, where basin 0 is Mill Creek and basin 1 is Dry Wash.

import rainfall { Basin, Estimator, MapOptions, Options }
import ./common { box, changed, excluding, joined, keeping_high, points }
import ./worked {
  clogged_storm, demo, demo_basins, demo_estimate, demo_gauges, demo_model, even, everyone,
  expect_basins, expect_depths, expect_errors, expect_gauge, expect_rain, expect_suspects,
  first_hour_in, silent, storm, storm_with,
}

test "a funnel that drains in an hour that counts clears its gauge, and passes for a shower" {
  record = storm_with([0.0, 0.0, 0.0, 54.0])
  excluded = demo().report(record, [1], excluding)
  expect excluded.clogged == []
  expect_gauge(excluded.gauges[5], 54.0, 41.12, suspect_hours: 1)
  expect_suspects(excluded.hours[3] else panic("it's wet"), [(5, 0.75)])
  expect_depths(excluded, [23.47, 42.13])

  kept = demo().report(record, [1], keeping_high)
  expect_depths(kept, [42.74, 43.41])
  expect kept.basins[0].wettest[0]?.first_hour == 3
}

test "a drip that's neither suspect nor clogged counts as rain" {
  report = demo().report(List.filled(24, changed(even(0.0), [(5, 0.25)])), [], excluding)
  expect report.clogged == [] and report.suspects.flatten().is_empty()
  expect_gauge(report.gauges[5], 0.0, 0.0)
  expect_depths(report, [2.17, 0.175])
  expect_errors(report, [0.24, 0.24])
}

test "two clogged gauges side by side clear each other" {
  estimator = Estimator(demo_gauges() + points([(6.1, 7.0)]), demo_basins(), demo_model())
  both = estimator.report(clogged_storm.map(readings => readings + [0.0]), [], excluding)
  expect both.clogged == [] and both.suspects.flatten().is_empty()
  expect_depths(both, [22.98, 42.07])

  alone = estimator.report(clogged_storm.map(readings => readings + [none]), [], excluding)
  expect alone.clogged == [5]
  expect_depths(alone, [38.09, 43.10])
}

test "an hour in which only distant, dry gauges report passes for dry, and isn't blank" {
  distant = changed(silent, [3, 7, 11].map(gauge => (gauge, storm[0][gauge])))
  report = demo().report([distant] + storm[1..], [], excluding)
  first = report.hours[0] else panic("three gauges reported")
  expect first.used == [3, 7, 11]
  expect_rain(first.basins[0], 0.0, 0.47)
  expect_depths(report, [26.44, 41.20], blank_hours: [])
  expect_errors(report, [2.61, 2.70])
}

test "a shower can hide a gauge that misses the rain" {
  readings: List<F64?> = [9.9, 11.2, 12.4, 13.5, 9.7, 0.0, 11.9, 25.0, 8.6, 10.4, 11.4, 12.4]
  estimate = demo_estimate(readings, keeping_high)
  expect_suspects(estimate, [])
  expect estimate.used == everyone
  expect_basins(estimate, [(6.57, 2.10), (15.23, 2.15)])
}

test "learning from one hour can flatten its storm" {
  readings: List<F64?> = [1.0, 12.0, 1.0, 0.0, 18.0, 64.0, 8.0, 0.0, 2.0, 28.0, 1.0, 0.0]
  model = rainfall.learn_variogram(demo_gauges(), [readings])
  expect model.nugget == 1.0

  flat = Estimator(demo_gauges(), demo_basins(), model).estimate(readings) else panic("it's wet")
  expect_basins(flat, [(11.25, 5.44), (11.25, 5.44)])
  expect_suspects(flat, [(5, 6.45)])

  usual = demo_estimate(readings, Options {}).basins
  expect usual[0].depth_mm.is_near(33.01, 0.01) and usual[1].depth_mm.is_near(4.92, 0.01)
}

test "where two parts of a basin overlap, that's a hole" {
  overlapping = joined([box(1.0, 2.0, 9.0, 10.0), box(3.0, 2.0, 17.0, 10.0)])
  apart = joined([box(1.0, 2.0, 3.0, 10.0), box(9.0, 2.0, 17.0, 10.0)])
  expect_rain(first_hour_in(each(overlapping, apart)), 6.50, 0.99)
  expect_rain(first_hour_in(box(1.0, 2.0, 17.0, 10.0)), 9.77, 0.88)
}

test "a basin that's narrower than a cell is accepted, and gets the rain of the centers it holds" {
  strip = Basin(points([(2.0, 6.3), (17.0, 6.9), (17.0, 7.4), (2.0, 6.8)]))
  expect_rain(first_hour_in(strip), 20.57, 2.10)
  expect_rain(first_hour_in(strip, MapOptions { cell_km: 0.1 }), 10.06, 1.27)
}
