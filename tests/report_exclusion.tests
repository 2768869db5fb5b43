// Leaving suspects and clogged gauges out of a report, worked in the demo's district.

import rainfall { Options, Suspect, Thresholds }
import ./common { changed, excluding, keeping_high }
import ./worked {
  clogged_storm, demo, even, everyone, expect_depths, expect_errors, expect_gauge, expect_spell,
  silent, storm_with, totals,
}

// Who's left out.

test "a suspect is left out of the totals only if the caller allows it" {
  record = List.filled(4, changed(even(1.0), [(5, 99.9)]))
  expect_depths(demo().report(record, []), [147.24, 13.82])
  expect_depths(demo().report(record, [], excluding), [4.00, 4.00])
}

test "a clogged gauge is used unless the caller allows it to be excluded" {
  kept = demo().report(clogged_storm, [])
  expect_spell(kept.basins[0].total, 0, (23.26, 5.43, 9.70))
  expect_spell(kept.basins[1].total, 0, (42.11, 3.75, 7.26))
  expect totals(kept).all(total => total.used == everyone)

  excluded = demo().report(clogged_storm, [], excluding)
  expect_spell(excluded.basins[0].total, 0, (38.09, 4.14, 8.01))
  expect_spell(excluded.basins[1].total, 0, (43.10, 2.92, 5.70))
  expect excluded.hours.all(hour => hour?.used == everyone.filter(gauge => gauge != 5))
  expect excluded.clogged == [5] and excluded.gauges == kept.gauges
}

test "with nobody clogged or suspect, exclusion changes nothing" {
  options = Options { exclude_suspects: true, thresholds: Thresholds { clog_mm: 60.0 } }
  expect demo().report(clogged_storm, [2], options)
    == demo().report(clogged_storm, [2], Options { ..options, exclude_suspects: false })
}

test "a gauge that read 0 when little was expected stays in" {
  report = demo().report(storm_with([none, none, 0.0, 0.0]), [], excluding)
  expect_depths(report, [34.98, 42.89])
  expect totals(report).all(total => total.used == everyone)
}

test "nobody is judged again once a clogged gauge is out" {
  // In the last hour, gauges 5 and 10 hide each other.
  hiding = changed(even(20.0), [(5, 0.0), (10, 40.0)])
  expect demo().estimate(hiding, excluding)?.used == everyone
  expect demo().estimate(changed(hiding, [(5, none)]), excluding)?.used.has(10) == false

  report = demo().report(clogged_storm + [hiding], [], excluding)
  expect report.clogged == [5] and report.hours[4]?.suspects.is_empty() == true
  expect report.hours[4]?.used == everyone.filter(gauge => gauge != 5)
}

test "an hour that exclusion leaves with no reading is blank" {
  record = clogged_storm + [changed(silent, [(5, 0.0), (10, 9999.0)])]
  (kept, excluded) = (demo().report(record, []), demo().report(record, [], excluding))
  expect_depths(kept, [1729.08, 5893.44])
  expect_depths(excluded, [38.09, 43.10], [4])
  for report in [kept, excluded] {
    expect report.clogged == [5] and report.gauges[10].suspect_hours == 1
    expect_gauge(report.gauges[5], 0.0, 41.12)
  }
}

// Who's still listed as suspect.

test "a clogged gauge that's left out is still listed as an hour's suspect" {
  report = demo().report(storm_with([0.0, 0.0, 0.0, 9999.0]), [], excluding)
  expect report.clogged == [5]
  expect report.hours[3]?.suspects.map(suspect => suspect.gauge) == [5]
  expect_depths(report, [38.09, 43.10])
}

test "a report names the suspects of an hour that exclusion leaves blank" {
  missed: List<(Int, F64?)> = [(4, 0.0), (5, 0.0)]
  record = List.filled(4, changed(even(20.0), missed)) + [changed(silent, missed + [(6, 20.0)])]
  (excluded, kept) = (demo().report(record, [], excluding), demo().report(record, [], keeping_high))
  expect excluded.hours[4] is none
  expect_depths(excluded, [80.0, 80.0], [4])
  expect_depths(kept, [100.0, 100.0])
  for report in [excluded, kept] {
    expect report.clogged == [4, 5]
    expect report.suspects[4] == [Suspect { gauge: 6, reading_mm: 20.0, expected_mm: 0.0 }]
  }
}

// Keeping the high suspects.

test "a shower that's kept counts in the totals and spells, but not in the gauges' figures" {
  record: List<List<F64?>> = [
    [9.9, 11.2, 12.4, 13.5, 9.7, 0.0, 11.9, none, 8.6, 10.4, 11.4, 12.4],
    silent,
    [1.0, 2.0, 0.5, 0.0, 2.0, 30.0, 1.5, 0.0, 0.5, 1.0, 0.0, 0.0],
  ]

  kept = demo().report(record, [1], keeping_high)
  expect_depths(kept, [22.31, 13.56], [1])
  expect_errors(kept, [5.52, 2.73])
  expect totals(kept).all(total => total.used == everyone)
  expect_spell(kept.basins[0].wettest[0], 2, (11.81, 5.51, 5.51))

  excluded = demo().report(record, [1], excluding)
  expect_depths(excluded, [12.08, 12.86], [1])
  expect_spell(excluded.basins[0].wettest[0], 0, (10.50, 0.28, 0.28))

  expect kept.clogged == [] and excluded.clogged == [] and kept.gauges == excluded.gauges
  expect_gauge(kept.gauges[5], 30.0, 12.46, 2)
}

test "a clogged gauge is left out even as it drains, though another high suspect is kept" {
  record = clogged_storm + [changed(even(0.0), [(5, 3.0)]), changed(even(0.0), [(7, 20.0)])]
  kept = demo().report(record, [], keeping_high)
  expect kept.clogged == [5]
  expect_gauge(kept.gauges[5], 0.0, 41.12, 1)
  expect kept.hours[4]?.suspects.map(suspect => suspect.gauge) == [5]
  expect kept.hours[5]?.suspects.map(suspect => suspect.gauge) == [7]
  expect kept.hours.all(hour => hour?.used == everyone.filter(gauge => gauge != 5))
  expect_depths(kept, [38.09, 48.42])
  expect_errors(kept, [5.00, 4.62])

  excluded = demo().report(record, [], excluding)
  expect_depths(excluded, [38.09, 43.10])
  expect_errors(excluded, [4.14, 2.92])
}
