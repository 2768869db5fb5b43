// Storm reports, worked in the demo's district. Basin 0 is Mill Creek, and basin 1 is Dry Wash.

import rainfall { BasinReport, Estimator, Options, Suspect, Thresholds, Variogram }
import ./common { changed, excluding, keeping_high, square }
import ./worked {
  clogged_storm, demo, demo_gauges, even, everyone, expect_depths, expect_errors, expect_gauge,
  expect_spell, found, silent, storm, storm_with, totals,
}

test "a storm's totals add up its hours' estimates" {
  report = demo().report(storm, [2, 1, 5])
  expect report.hours == demo().estimate_hours(storm)
  expect_spell(report.basins[0].total, 0, (42.75, 2.87, 5.43))
  expect_spell(report.basins[1].total, 0, (43.41, 3.00, 5.84))
  expect totals(report).all(total => total.used == everyone)
}

test "each basin has its own wettest spells, in the caller's order" {
  report = demo().report(storm, [2, 1, 5, 2, 4, Int.max_value()])
  (mill_creek, dry_wash) = (report.basins[0].wettest, report.basins[1].wettest)
  expect_spell(mill_creek[0], 0, (35.03, 2.37, 3.28))
  expect_spell(mill_creek[1], 1, (18.72, 2.00, 2.00))
  expect_spell(dry_wash[0], 1, (34.24, 2.51, 3.54))
  expect_spell(dry_wash[1], 2, (21.88, 1.86, 1.86))
  for basin in report.basins {
    expect basin.wettest[2..] == [none, basin.wettest[0], basin.total, none]
    expect basin.wettest[..2].all(spell => found(spell).used == everyone)
  }
}

test "an hour in which nobody reported is named, and adds nothing" {
  report = demo().report([storm[0], silent, storm[2], storm[3]], [2])
  expect_spell(report.basins[0].total, 0, (24.03, 2.05, 3.43), [1])
  expect_spell(report.basins[1].total, 0, (31.05, 2.49, 4.17), [1])
  expect_spell(report.basins[0].wettest[0], 0, (16.31, 1.28, 1.28), [1])
  expect_spell(report.basins[1].wettest[0], 2, (28.84, 2.11, 2.86))
}

test "an empty or wholly blank record has no totals and no spells" {
  report = demo().report(List.filled(each(0, 2), silent), [1, 2])
  expect report.basins == List.filled(2, BasinReport { total: none, wettest: [none, none] })
}

test "a total lists the gauges of any of its hours" {
  record = [silent, changed(silent, [(9, 1.0), (4, 2.0)]), changed(silent, [(4, 0.0), (2, 0.0)])]
  total = totals(demo().report(record, []))[0]
  expect total.used == [2, 4, 9] and total.first_hour == 0 and total.blank_hours == [0]
}

test "errors add up even if their squares are too large or too small for a float" {
  basin = square(1.0, 11.0, 2.0)
  estimator = Estimator(demo_gauges(), [basin], Variogram(each(1e-322, 1.7e308), 40.0, 0.001))
  report = estimator.report(List.filled(100, changed(silent, [(11, 1.0)])), [])
  hour_mm = report.hours[0]?.basins[0].error_mm else panic("it's wet")
  expect (totals(report)[0].error_mm / hour_mm).is_near(10.0, 1e-9)
}

test "a spell lists the gauges of just its own hours" {
  record =
    [(9, 1.0), (4, 5.0), (2, 5.0), (7, 1.0)].map(((gauge, mm)) => changed(silent, [(gauge, mm)]))
  expect demo().report(record, [2]).basins[0].wettest[0]?.used == [2, 4]
}

test "of the spells within 0.001 mm of the wettest, the earliest is taken" {
  (last_mm, first_hour) = each((3.0005, 0), (3.0011, 2))
  report = demo().report([even(3.0), even(0.0), even(last_mm)], [1])
  expect report.basins.all(basin => basin.wettest[0]?.first_hour == first_hour)
}

test "a spell isn't made of blank hours alone" {
  for basin in demo().report([silent, silent, even(0.0)], [2]).basins {
    spell = found(basin.wettest[0])
    expect spell.first_hour == 1 and spell.depth_mm == 0.0 and spell.blank_hours == [1]
  }
}

test "a bad threshold is refused first, then a duration, and then the record" {
  var record = copy storm
  record[2][3] = -999.0
  bad = Options { thresholds: each(Thresholds { clog_share: 1.5 }, Thresholds { mm: 0.0 }) }
  expect demo().report(record, [0], bad) fails :bad_threshold
  expect demo().report(record, [0]) fails :bad_duration(0)
  expect demo().report(record, [3, Int.min_value(), 0]) fails :bad_duration(1)
  expect demo().report(record, [1]) fails :bad_reading(2, 3)
}

test "a gauge's own readings have no say in what's expected of it" {
  expect_gauge(demo().report(storm, []).gauges[5], 54.0, 41.12)
  gauges = demo().report(storm_with([0.0, 0.0, 0.0, 0.0]), []).gauges
  expect_gauge(gauges[5], 0.0, 41.12)
  expect_gauge(gauges[4], 37.0, 15.14)
}

test "an hour doesn't count for a gauge that's silent or above the ceiling" {
  expect_gauge(demo().report(storm_with([none, none, 0.0, 0.0]), []).gauges[5], 0.0, 8.75)
  expect_gauge(demo().report(storm_with([0.0, 0.0, 0.0, 9999.0]), []).gauges[5], 0.0, 40.37, 1)
}

test "an hour doesn't count for a gauge with no other to judge it by" {
  lone = changed(silent, [(5, 7.0), (10, each(none, 9999.0))])
  gauges = demo().report(storm + [lone], []).gauges
  expect_gauge(gauges[5], 54.0, 41.12)
  expect gauges[10].read_mm == 26.0
}

test "a suspect has no say in what's expected of anyone" {
  record = List.filled(4, changed(even(1.0), [(5, 99.9)]))
  for number, gauge in demo().report(record, []).gauges {
    if number == 5 { expect_gauge(gauge, 399.6, 4.0, 4) } else { expect_gauge(gauge, 4.0, 4.0) }
  }
}

test "however wild a reading is, it has no say in its own expected total" {
  // It's suspect by the first of these, and not by the second.
  mm = each(1.0, F64.infinity())
  options = Options { thresholds: Thresholds { mm, ceiling_mm: F64.infinity() } }
  three = changed(silent, [(2, 3.0), (3, 3.0), (7, each(9999.0, 3.4e38, 1e100))])
  expect demo().report([three], [], options).gauges[7].expected_mm.is_near(3.0, 1e-9)
}

fn clogged_in(record: [List<F64?>], thresholds: Thresholds = Thresholds {}) -> List<Int> {
  demo().report(record, [], Options { exclude_suspects: each(false, true), thresholds }).clogged
}

test "a gauge that no hour finds suspect is clogged over the storm" {
  expect demo().estimate_hours(clogged_storm).all(hour => hour?.suspects.is_empty() == true)
  expect clogged_in(clogged_storm) == [5]
}

test "a gauge isn't clogged if it read enough, or too little was expected" {
  (record, thresholds) = each(
    (storm, Thresholds {}),
    (storm_with([none, none, 0.0, 0.0]), Thresholds {}),
    (clogged_storm, Thresholds { clog_mm: 60.0 }),
    (clogged_storm, Thresholds { clog_mm: F64.infinity() }),
    (List.filled(4, changed(even(1.0), [(5, 99.9)])), Thresholds {}),
  )

  expect clogged_in(record, thresholds) == []
}

test "within a millionth of either threshold, a gauge isn't clogged" {
  (others_mm, own_mm, is_clogged) = each(
    (25.0, 0.0, false),
    (25.00002, 0.0, false),
    (25.00003, 0.0, true),
    (30.0, 3.0, false),
    (30.0, 2.999998, false),
    (30.0, 2.999996, true),
  )

  record = [changed(even(others_mm), [(5, own_mm)])]
  expect clogged_in(record) == if is_clogged { [5] } else { [] }
}

test "with a share of 1, any shortfall is a clog, but even rain isn't" {
  (own_mm, is_clogged) = each((0.7, false), (0.69, true))
  record = List.filled(100, changed(even(0.7), [(5, own_mm)]))
  expect clogged_in(record, Thresholds { clog_share: 1.0 }).has(5) == is_clogged
}

test "a bad threshold for clogging is refused by a report, and ignored by estimating" {
  bad = each(0.0, -1.0, F64.nan())
  thresholds = each(
    Thresholds { clog_mm: bad },
    Thresholds { clog_share: bad },
    Thresholds { clog_share: 1.0000001 },
    Thresholds { clog_share: F64.infinity() },
  )

  expect demo().report([], [], Options { thresholds }) fails :bad_threshold
  expect demo().estimate_hours(storm, Options { thresholds }) == demo().estimate_hours(storm)
}

test "a clogged gauge is used unless the caller allows it to be excluded" {
  kept = demo().report(clogged_storm, [])
  expect_spell(kept.basins[0].total, 0, (23.26, 5.43, 9.70))
  expect_spell(kept.basins[1].total, 0, (42.11, 3.75, 7.26))
  expect totals(kept).all(total => total.used == everyone)

  excluded = demo().report(clogged_storm, [], excluding)
  expect_spell(excluded.basins[0].total, 0, (38.09, 4.14, 8.01))
  expect_spell(excluded.basins[1].total, 0, (43.10, 2.92, 5.70))
  expect excluded.hours.all(hour => hour?.used == everyone.filter(gauge => gauge != 5))
  expect excluded.clogged == [5] and excluded.gauges == kept.gauges
}

test "with nobody clogged or suspect, exclusion changes nothing" {
  options = Options { exclude_suspects: true, thresholds: Thresholds { clog_mm: 60.0 } }
  expect demo().report(clogged_storm, [2], options)
    == demo().report(clogged_storm, [2], Options { ..options, exclude_suspects: false })
}

test "a gauge that read 0 when little was expected stays in" {
  report = demo().report(storm_with([none, none, 0.0, 0.0]), [], excluding)
  expect_depths(report, [34.98, 42.89])
  expect totals(report).all(total => total.used == everyone)
}

test "a clogged gauge that's left out is still listed as an hour's suspect" {
  report = demo().report(storm_with([0.0, 0.0, 0.0, 9999.0]), [], excluding)
  expect report.clogged == [5]
  expect report.hours[3]?.suspects.map(suspect => suspect.gauge) == [5]
  expect_depths(report, [38.09, 43.10])
}

test "an hour that exclusion leaves with no reading is blank" {
  record = clogged_storm + [changed(silent, [(5, 0.0), (10, 9999.0)])]
  (kept, excluded) = (demo().report(record, []), demo().report(record, [], excluding))
  expect_depths(kept, [1729.08, 5893.44])
  expect_depths(excluded, [38.09, 43.10], [4])
  for report in [kept, excluded] {
    expect report.clogged == [5] and report.gauges[10].suspect_hours == 1
    expect_gauge(report.gauges[5], 0.0, 41.12)
  }
}

test "a suspect is left out of the totals only if the caller allows it" {
  record = List.filled(4, changed(even(1.0), [(5, 99.9)]))
  expect_depths(demo().report(record, []), [147.24, 13.82])
  expect_depths(demo().report(record, [], excluding), [4.00, 4.00])
}

test "nobody is judged again once a clogged gauge is out" {
  // In the last hour, gauges 5 and 10 hide each other.
  hiding = changed(even(20.0), [(5, 0.0), (10, 40.0)])
  expect demo().estimate(hiding, excluding)?.used == everyone
  expect demo().estimate(changed(hiding, [(5, none)]), excluding)?.used.has(10) == false

  report = demo().report(clogged_storm + [hiding], [], excluding)
  expect report.clogged == [5] and report.hours[4]?.suspects.is_empty() == true
  expect report.hours[4]?.used == everyone.filter(gauge => gauge != 5)
}

test "a shower that's kept counts in the totals and spells, but not in the gauges' figures" {
  record: List<List<F64?>> = [
    [9.9, 11.2, 12.4, 13.5, 9.7, 0.0, 11.9, none, 8.6, 10.4, 11.4, 12.4],
    silent,
    [1.0, 2.0, 0.5, 0.0, 2.0, 30.0, 1.5, 0.0, 0.5, 1.0, 0.0, 0.0],
  ]

  kept = demo().report(record, [1], keeping_high)
  expect_depths(kept, [22.31, 13.56], [1])
  expect_errors(kept, [5.52, 2.73])
  expect totals(kept).all(total => total.used == everyone)
  expect_spell(kept.basins[0].wettest[0], 2, (11.81, 5.51, 5.51))

  excluded = demo().report(record, [1], excluding)
  expect_depths(excluded, [12.08, 12.86], [1])
  expect_spell(excluded.basins[0].wettest[0], 0, (10.50, 0.28, 0.28))

  expect kept.clogged == [] and excluded.clogged == [] and kept.gauges == excluded.gauges
  expect_gauge(kept.gauges[5], 30.0, 12.46, 2)
}

test "a clogged gauge is left out even as it drains, though another high suspect is kept" {
  record = clogged_storm + [changed(even(0.0), [(5, 3.0)]), changed(even(0.0), [(7, 20.0)])]
  kept = demo().report(record, [], keeping_high)
  expect kept.clogged == [5]
  expect_gauge(kept.gauges[5], 0.0, 41.12, 1)
  expect kept.hours[4]?.suspects.map(suspect => suspect.gauge) == [5]
  expect kept.hours[5]?.suspects.map(suspect => suspect.gauge) == [7]
  expect kept.hours.all(hour => hour?.used == everyone.filter(gauge => gauge != 5))
  expect_depths(kept, [38.09, 48.42])
  expect_errors(kept, [5.00, 4.62])

  excluded = demo().report(record, [], excluding)
  expect_depths(excluded, [38.09, 43.10])
  expect_errors(excluded, [4.14, 2.92])
}

test "a funnel that drips after the storm doesn't clear its gauge" {
  record = clogged_storm + List.filled(20, changed(even(0.0), [(5, 0.25)]))
  report = demo().report(record, [], excluding)
  expect report.clogged == [5]
  expect_gauge(report.gauges[5], 0.0, 41.12)
  expect_depths(report, [38.09, 43.10])
  expect_errors(report, [4.15, 2.93])
}

test "a funnel that drains in dry weather doesn't clear its gauge, even if high suspects are kept" {
  report = demo().report(clogged_storm + [changed(even(0.0), [(5, 54.0)])], [1], keeping_high)
  expect report.clogged == [5]
  expect_gauge(report.gauges[5], 0.0, 41.12, 1)
  wettest = found(report.basins[0].wettest[0])
  expect wettest.first_hour == 0 and wettest.depth_mm.is_near(15.36, 0.01)
}

test "a funnel that drips for a month doesn't get its neighbors called clogged" {
  record = List.filled(720, changed(even(0.0), [(5, 0.25)])) + [even(2.0)]
  report = demo().report(record, [], excluding)
  expect report.clogged == []
  for gauge in report.gauges { expect_gauge(gauge, 2.0, 2.0) }
}

test "a gauge isn't called clogged on one stuck gauge's word" {
  record =
    List.filled(4, changed(even(1.0), [(5, 99.9)])) + [changed(silent, [(5, 99.9), (6, 1.0)])]
  report = demo().report(record, [], excluding)
  expect report.clogged == []
  expect_gauge(report.gauges[6], 4.0, 4.0)
  expect_depths(report, [81.61, 18.10])
  expect_errors(report, [38.66, 51.49])
}

test "an hour counts for a gauge only if over 0.5 mm and a millionth is expected of it" {
  (others_mm, expected_mm) = each((0.6, 36.0), (0.5000006, 30.0), (0.5000004, 0.0), (0.5, 0.0))
  report = demo().report(List.filled(60, changed(even(others_mm), [(5, 0.0)])), [], excluding)
  expect_gauge(report.gauges[5], 0.0, expected_mm)
  expect report.clogged == if expected_mm > 0.0 { [5] } else { [] }
}

test "a report names the suspects of an hour that exclusion leaves blank" {
  missed: List<(Int, F64?)> = [(4, 0.0), (5, 0.0)]
  record = List.filled(4, changed(even(20.0), missed)) + [changed(silent, missed + [(6, 20.0)])]
  (excluded, kept) = (demo().report(record, [], excluding), demo().report(record, [], keeping_high))
  expect excluded.hours[4] is none
  expect_depths(excluded, [80.0, 80.0], [4])
  expect_depths(kept, [100.0, 100.0])
  for report in [excluded, kept] {
    expect report.clogged == [4, 5]
    expect report.suspects[4] == [Suspect { gauge: 6, reading_mm: 20.0, expected_mm: 0.0 }]
  }
}
