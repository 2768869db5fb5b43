// Readings that are too high to be rain. The worked cases are in the demo's district.

import rainfall { Options, Thresholds }
import random
import ./common { changed, excluding }
import ./worked {
  demo, demo_estimate, demo_gauges, demo_record, expect_basins, expect_suspects, silent,
}

const wet: List<F64?> = [9.9, 11.2, 12.4, 13.5, 9.7, 10.6, 11.9, none, 8.6, 10.4, 11.4, 12.4]

test "two stuck gauges don't pass for a flood" {
  readings = changed(wet, [(5, 9999.0), (10, 9999.0)])
  excluded = demo_estimate(readings, excluding)
  expect_suspects(excluded, [(5, 10.72), (10, 11.37)])
  expect_basins(excluded, [(10.50, 0.29), (12.23, 0.27)])
  expect excluded.used == [0, 1, 2, 3, 4, 6, 8, 9, 11]

  kept = demo_estimate(readings, Options {})
  expect kept.suspects == excluded.suspects and kept.used.size == 11
  expect_basins(kept, [(3560.38, 2144.01), (1263.13, 1914.73)])
}

fn under(ceiling_mm: F64, exclude_suspects: Bool) -> Options {
  Options { exclude_suspects, thresholds: Thresholds { ceiling_mm } }
}

test "with no ceiling, two stuck gauges hide each other" {
  readings = changed(wet, [(5, 9999.0), (10, 9999.0)])
  estimate = demo_estimate(readings, under(F64.infinity(), each(false, true)))
  expect_suspects(estimate, [])
  expect_basins(estimate, [(3560.38, 2144.01), (1263.13, 1914.73)])
}

test "the highest reading comes first, and a clogged gauge is still found" {
  estimate = demo_estimate(changed(wet, [(2, 999.9), (10, 9999.0), (5, 0.0)]), excluding)
  expect_suspects(estimate, [(10, 12.00), (2, 11.09), (5, 10.72)])
  expect_basins(estimate, [(10.50, 0.32), (12.23, 0.32)])
  expect estimate.used == [0, 1, 3, 4, 6, 8, 9, 11]
}

test "the caller may set another ceiling" {
  (ceiling_mm, expected_mm) = each((50.0, 10.72), (500.0, 7.45))
  estimate = demo_estimate(changed(wet, [(5, 99.9), (10, 99.9)]), under(ceiling_mm, true))
  expect_suspects(estimate, [(5, expected_mm), (10, 11.37)])
  expect_basins(estimate, [(10.50, 0.29), (12.23, 0.27)])
}

test "a reading equal to the ceiling is ordinary, and one above it is suspect even among two" {
  equal = demo_estimate(changed(silent, [(0, 5.0), (1, 500.0)]), excluding)
  expect_suspects(equal, [])
  expect_basins(equal, [(283.55, 384.64), (391.18, 586.43)])

  above = demo_estimate(changed(silent, [(0, 5.0), (1, 500.1)]), excluding)
  expect_suspects(above, [(1, 5.00)])
  expect_basins(above, [(5.00, 0.67), (5.00, 0.99)])
  expect above.used == [0]
}

test "an hour that's all above the ceiling is refused, unless it has a bad reading too" {
  options = Options { exclude_suspects: each(false, true) }
  stuck = changed(silent, [(3, 9999.0), (4, 9999.0)])
  later = changed(wet, [(0, -999.0)])
  expect demo().estimate_hours([wet, stuck, later], options) fails :all_above_ceiling(1, 3)

  garbled = changed(stuck, [(6, each(-999.0, F64.infinity()))])
  expect demo().estimate_hours([wet, garbled, later], options) fails :bad_reading(1, 6)
}

test "of a long record's problems, the earliest is given" (seed: u32) {
  var rng = random.new(seed)
  var hours = List.filled(200, wet)
  (stuck, garbled, first) = (rng.below(200), rng.below(200), rng.below(12))
  hours[stuck] =
    List<F64?>.filled_by(12, gauge => if gauge < first { none } else { 600.0 + F64(gauge) })
  hours[garbled][11] = -999.0
  if garbled <= stuck {
    expect demo().estimate_hours(hours) fails :bad_reading(garbled, 11)
  } else {
    expect demo().estimate_hours(hours) fails :all_above_ceiling(stuck, first)
  }
}

fn record_with(reading: F64?) -> List<List<F64?>> {
  demo_record.map(readings => changed(readings, [(5, reading), (10, reading)]))
}

test "stuck gauges aren't learned from" {
  model = rainfall.learn_variogram(demo_gauges(), record_with(none))
  var stuck = record_with(9999.0)
  expect rainfall.learn_variogram(demo_gauges(), stuck) == model

  stuck.push(List<F64?>.filled(12, 9999.0))
  expect rainfall.learn_variogram(demo_gauges(), stuck) == model
}

test "learning takes the caller's ceiling, and learns from a reading that's equal to it" {
  without = rainfall.learn_variogram(demo_gauges(), record_with(none))
  expect rainfall.learn_variogram(demo_gauges(), record_with(99.9), 50.0) == without
  expect rainfall.learn_variogram(demo_gauges(), record_with(500.1)) == without
  expect rainfall.learn_variogram(demo_gauges(), record_with(500.0)).sill_mm2 > 100.0
  expect rainfall.learn_variogram(demo_gauges(), record_with(9999.0), F64.infinity()).sill_mm2 > 1e5
}
