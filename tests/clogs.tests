// Finding the clogged gauges, worked in the demo's district.

import rainfall { Options, Thresholds }
import ./common { changed, excluding, keeping_high }
import ./worked {
  clogged_storm, demo, even, expect_depths, expect_errors, expect_gauge, found, silent, storm,
  storm_with,
}

// What's expected of a gauge.

test "a gauge's own readings have no say in what's expected of it" {
  expect_gauge(demo().report(storm, []).gauges[5], 54.0, 41.12)
  gauges = demo().report(storm_with([0.0, 0.0, 0.0, 0.0]), []).gauges
  expect_gauge(gauges[5], 0.0, 41.12)
  expect_gauge(gauges[4], 37.0, 15.14)
}

test "a suspect has no say in what's expected of anyone" {
  record = List.filled(4, changed(even(1.0), [(5, 99.9)]))
  for number, gauge in demo().report(record, []).gauges {
    if number == 5 { expect_gauge(gauge, 399.6, 4.0, 4) } else { expect_gauge(gauge, 4.0, 4.0) }
  }
}

test "however wild a reading is, it has no say in its own expected total" {
  // It's suspect by the first of these, and not by the second.
  mm = each(1.0, F64.infinity())
  options = Options { thresholds: Thresholds { mm, ceiling_mm: F64.infinity() } }
  three = changed(silent, [(2, 3.0), (3, 3.0), (7, each(9999.0, 3.4e38, 1e100))])
  expect demo().report([three], [], options).gauges[7].expected_mm.is_near(3.0, 1e-9)
}

// Which hours count for it.

test "an hour doesn't count for a gauge that's silent or above the ceiling" {
  expect_gauge(demo().report(storm_with([none, none, 0.0, 0.0]), []).gauges[5], 0.0, 8.75)
  expect_gauge(demo().report(storm_with([0.0, 0.0, 0.0, 9999.0]), []).gauges[5], 0.0, 40.37, 1)
}

test "an hour doesn't count for a gauge with no other to judge it by" {
  lone = changed(silent, [(5, 7.0), (10, each(none, 9999.0))])
  gauges = demo().report(storm + [lone], []).gauges
  expect_gauge(gauges[5], 54.0, 41.12)
  expect gauges[10].read_mm == 26.0
}

test "a gauge isn't called clogged on one stuck gauge's word" {
  record =
    List.filled(4, changed(even(1.0), [(5, 99.9)])) + [changed(silent, [(5, 99.9), (6, 1.0)])]
  report = demo().report(record, [], excluding)
  expect report.clogged == []
  expect_gauge(report.gauges[6], 4.0, 4.0)
  expect_depths(report, [81.61, 18.10])
  expect_errors(report, [38.66, 51.49])
}

test "an hour counts for a gauge only if over 0.5 mm and a millionth is expected of it" {
  (others_mm, expected_mm) = each((0.6, 36.0), (0.5000006, 30.0), (0.5000004, 0.0), (0.5, 0.0))
  report = demo().report(List.filled(60, changed(even(others_mm), [(5, 0.0)])), [], excluding)
  expect_gauge(report.gauges[5], 0.0, expected_mm)
  expect report.clogged == if expected_mm > 0.0 { [5] } else { [] }
}

test "a funnel that drips after the storm doesn't clear its gauge" {
  record = clogged_storm + List.filled(20, changed(even(0.0), [(5, 0.25)]))
  report = demo().report(record, [], excluding)
  expect report.clogged == [5]
  expect_gauge(report.gauges[5], 0.0, 41.12)
  expect_depths(report, [38.09, 43.10])
  expect_errors(report, [4.15, 2.93])
}

test "a funnel that drains in dry weather doesn't clear its gauge, even if high suspects are kept" {
  report = demo().report(clogged_storm + [changed(even(0.0), [(5, 54.0)])], [1], keeping_high)
  expect report.clogged == [5]
  expect_gauge(report.gauges[5], 0.0, 41.12, 1)
  wettest = found(report.basins[0].wettest[0])
  expect wettest.first_hour == 0 and wettest.depth_mm.is_near(15.36, 0.01)
}

test "a funnel that drips for a month doesn't get its neighbors called clogged" {
  record = List.filled(720, changed(even(0.0), [(5, 0.25)])) + [even(2.0)]
  report = demo().report(record, [], excluding)
  expect report.clogged == []
  for gauge in report.gauges { expect_gauge(gauge, 2.0, 2.0) }
}

// The thresholds.

fn clogged_in(record: [List<F64?>], thresholds: Thresholds = Thresholds {}) -> List<Int> {
  demo().report(record, [], Options { exclude_suspects: each(false, true), thresholds }).clogged
}

test "a gauge that no hour finds suspect is clogged over the storm" {
  expect demo().estimate_hours(clogged_storm).all(hour => hour?.suspects.is_empty() == true)
  expect clogged_in(clogged_storm) == [5]
}

test "a gauge isn't clogged if it read enough, or too little was expected" {
  (record, thresholds) = each(
    (storm, Thresholds {}),
    (storm_with([none, none, 0.0, 0.0]), Thresholds {}),
    (clogged_storm, Thresholds { clog_mm: 60.0 }),
    (clogged_storm, Thresholds { clog_mm: F64.infinity() }),
    (List.filled(4, changed(even(1.0), [(5, 99.9)])), Thresholds {}),
  )

  expect clogged_in(record, thresholds) == []
}

test "within a millionth of either threshold, a gauge isn't clogged" {
  (others_mm, own_mm, is_clogged) = each(
    (25.0, 0.0, false),
    (25.00002, 0.0, false),
    (25.00003, 0.0, true),
    (30.0, 3.0, false),
    (30.0, 2.999998, false),
    (30.0, 2.999996, true),
  )

  record = [changed(even(others_mm), [(5, own_mm)])]
  expect clogged_in(record) == if is_clogged { [5] } else { [] }
}

test "with a share of 1, any shortfall is a clog, but even rain isn't" {
  (own_mm, is_clogged) = each((0.7, false), (0.69, true))
  record = List.filled(100, changed(even(0.7), [(5, own_mm)]))
  expect clogged_in(record, Thresholds { clog_share: 1.0 }).has(5) == is_clogged
}

test "a bad threshold for clogging is refused by a report, and ignored by estimating" {
  bad = each(0.0, -1.0, F64.nan())
  thresholds = each(
    Thresholds { clog_mm: bad },
    Thresholds { clog_share: bad },
    Thresholds { clog_share: 1.0000001 },
    Thresholds { clog_share: F64.infinity() },
  )

  expect demo().report([], [], Options { thresholds }) fails :bad_threshold
  expect demo().estimate_hours(storm, Options { thresholds }) == demo().estimate_hours(storm)
}
