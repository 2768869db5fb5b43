// A report's totals and spells, worked in the demo's district.

import rainfall { BasinReport, Estimator, Options, Thresholds, Variogram }
import ./common { changed, square }
import ./worked { demo, demo_gauges, even, everyone, expect_spell, found, silent, storm, totals }

// Totals.

test "a storm's totals add up its hours' estimates" {
  report = demo().report(storm, [2, 1, 5])
  expect report.hours == demo().estimate_hours(storm)
  expect_spell(report.basins[0].total, 0, (42.75, 2.87, 5.43))
  expect_spell(report.basins[1].total, 0, (43.41, 3.00, 5.84))
  expect totals(report).all(total => total.used == everyone)
}

test "a total lists the gauges of any of its hours" {
  record = [silent, changed(silent, [(9, 1.0), (4, 2.0)]), changed(silent, [(4, 0.0), (2, 0.0)])]
  total = totals(demo().report(record, []))[0]
  expect total.used == [2, 4, 9] and total.first_hour == 0 and total.blank_hours == [0]
}

test "errors add up even if their squares are too large or too small for a float" {
  basin = square(1.0, 11.0, 2.0)
  estimator = Estimator(demo_gauges(), [basin], Variogram(each(1e-322, 1.7e308), 40.0, 0.001))
  report = estimator.report(List.filled(100, changed(silent, [(11, 1.0)])), [])
  hour_mm = report.hours[0]?.basins[0].error_mm else panic("it's wet")
  expect (totals(report)[0].error_mm / hour_mm).is_near(10.0, 1e-9)
}

// Spells.

test "each basin has its own wettest spells, in the caller's order" {
  report = demo().report(storm, [2, 1, 5, 2, 4, Int.max_value()])
  (mill_creek, dry_wash) = (report.basins[0].wettest, report.basins[1].wettest)
  expect_spell(mill_creek[0], 0, (35.03, 2.37, 3.28))
  expect_spell(mill_creek[1], 1, (18.72, 2.00, 2.00))
  expect_spell(dry_wash[0], 1, (34.24, 2.51, 3.54))
  expect_spell(dry_wash[1], 2, (21.88, 1.86, 1.86))
  for basin in report.basins {
    expect basin.wettest[2..] == [none, basin.wettest[0], basin.total, none]
    expect basin.wettest[..2].all(spell => found(spell).used == everyone)
  }
}

test "a spell lists the gauges of just its own hours" {
  record =
    [(9, 1.0), (4, 5.0), (2, 5.0), (7, 1.0)].map(((gauge, mm)) => changed(silent, [(gauge, mm)]))
  expect demo().report(record, [2]).basins[0].wettest[0]?.used == [2, 4]
}

test "of the spells within 0.001 mm of the wettest, the earliest is taken" {
  (last_mm, first_hour) = each((3.0005, 0), (3.0011, 2))
  report = demo().report([even(3.0), even(0.0), even(last_mm)], [1])
  expect report.basins.all(basin => basin.wettest[0]?.first_hour == first_hour)
}

// Blank hours.

test "an hour in which nobody reported is named, and adds nothing" {
  report = demo().report([storm[0], silent, storm[2], storm[3]], [2])
  expect_spell(report.basins[0].total, 0, (24.03, 2.05, 3.43), [1])
  expect_spell(report.basins[1].total, 0, (31.05, 2.49, 4.17), [1])
  expect_spell(report.basins[0].wettest[0], 0, (16.31, 1.28, 1.28), [1])
  expect_spell(report.basins[1].wettest[0], 2, (28.84, 2.11, 2.86))
}

test "a spell isn't made of blank hours alone" {
  for basin in demo().report([silent, silent, even(0.0)], [2]).basins {
    spell = found(basin.wettest[0])
    expect spell.first_hour == 1 and spell.depth_mm == 0.0 and spell.blank_hours == [1]
  }
}

test "an empty or wholly blank record has no totals and no spells" {
  report = demo().report(List.filled(each(0, 2), silent), [1, 2])
  expect report.basins == List.filled(2, BasinReport { total: none, wettest: [none, none] })
}

// Refusals.

test "a bad threshold is refused first, then a duration, and then the record" {
  var record = copy storm
  record[2][3] = -999.0
  bad = Options { thresholds: each(Thresholds { clog_share: 1.5 }, Thresholds { mm: 0.0 }) }
  expect demo().report(record, [0], bad) fails :bad_threshold
  expect demo().report(record, [0]) fails :bad_duration(0)
  expect demo().report(record, [3, Int.min_value(), 0]) fails :bad_duration(1)
  expect demo().report(record, [1]) fails :bad_reading(2, 3)
}
