// Checks storm reports on generated districts.

import rainfall {
  Estimate, Estimator, GaugeReport, MapOptions, Options, Point, Report, Thresholds, Variogram,
}
import random { Rng }
import ./common { changed }
import ./drawn { Ceiling, Count, District, any_district, any_hour, cell_km, depth_mm, usable }
import ./plain { Plain, disagreement, is_same_spell }

// The plain version is slow, and with few gauges it's common for none to be left.
type Few = Int where 1 <= it <= 9

data Scenario { district: District, record: List<List<F64?>>, options: Options }

// Some hours are blank, dry or the same as the last. Some gauges are clogged, and some have gaps.
fn any_scenario(edit rng: Rng, count: Count, hour_count: Int, ceiling: Ceiling) -> Scenario {
  district = any_district(edit rng, count)
  var record = List<List<F64?>>()
  for _ in 0..hour_count {
    readings = any_hour(edit rng, district.gauges)
    record.push(match rng.below(8) {
      0 => List<F64?>.filled(count, none)
      1 => readings.map(reading => reading.map(_ => 0.0))
      2 => copy (record.last() else readings)
      else => readings
    })
  }

  for gauge in 0..count {
    (is_clogged, has_gap, start) = (rng.chance(0.25), rng.chance(0.4), rng.below(hour_count + 1))
    for hour, edit readings in record {
      if is_clogged and readings[gauge] is some(mm) and mm < 9999.0 { readings[gauge] = 0.0 }
      if has_gap and start <= hour < start + hour_count / 2 { readings[gauge] = none }
    }
  }

  thresholds = Thresholds {
    standard_errors: 1.0 + 4.0 * rng.float(),
    ceiling_mm: depth_mm(ceiling),
    clog_mm: 0.1 + 10.0 * rng.float(),
    clog_share: [0.1, 0.5, 1.0][rng.below(3)],
  }

  Scenario {
    district,
    record: record.map(readings => usable(readings, ceiling)),
    options: Options { exclude_suspects: true, thresholds },
  }
}

fn estimator_of(district: District) -> Estimator {
  Estimator(district.gauges, district.basins, district.model, MapOptions { cell_km })
}

// Each hour's expected depth may be off by a millionth of its largest reading under the ceiling.
fn expect_near(a: [GaugeReport], b: [GaugeReport], record: [List<F64?>], options: Options) {
  allowed_mm = 1e-6 * record.sum(readings => {
    under_ceiling = readings.filter_map(mm => mm).filter(mm => mm <= options.thresholds.ceiling_mm)
    max(under_ceiling.max() else 0.0, 1.0)
  })

  expect a.size == b.size
  for number, gauge in a {
    expect gauge.suspect_hours == b[number].suspect_hours
    expect gauge.read_mm.is_near(b[number].read_mm, 1e-12 * gauge.read_mm)
    expect gauge.expected_mm.is_near(b[number].expected_mm, allowed_mm)
  }
}

fn expect_sums_of_own_hours(report: Report, durations: [Int]) {
  for number, basin in report.basins {
    slow = plain.basin_report(report.hours, number, durations)
    expect is_same_spell(basin.total, slow.total) and basin.wettest.size == durations.size
    for place, spell in basin.wettest { expect is_same_spell(spell, slow.wettest[place]) }
  }
}

test "a report agrees with the plain version" (
  seed: u32,
  count: Few,
  exclude_suspects: Bool,
  keep_high_suspects: Bool,
  ceiling: Ceiling,
) {
  var rng = random.new(seed)
  hour_count = rng.below(7)
  scenario = any_scenario(edit rng, count, hour_count, ceiling)
  (District { gauges, basins, model }, record) = (scenario.district, scenario.record)
  (durations, options) =
    ([3, 1, 2, 6], Options { ..scenario.options, exclude_suspects, keep_high_suspects })
  fast = estimator_of(scenario.district).report(record, durations, options)
  slow = Plain(gauges, basins, model, cell_km).report(record, durations, options)

  expect_near(fast.gauges, slow.gauges, record, options)
  expect fast.clogged == slow.clogged
  for hour, readings in record {
    expect fast.suspects[hour].map(plain.named) == slow.suspects[hour].map(plain.named)
    expect disagreement(fast.hours[hour], slow.hours[hour], readings, depth_mm(ceiling)) <= 1.0
  }

  expect_sums_of_own_hours(fast, durations)
}

test "a long record's gauges and hours come out as they do one hour at a time" (
  seed: u32,
  count: Count,
  ceiling: Ceiling,
) {
  var rng = random.new(seed)
  Scenario { district, record, options } = any_scenario(edit rng, count, 100, ceiling)
  estimator = estimator_of(district)
  report = estimator.report(record, [2, 97], options)
  expect_sums_of_own_hours(report, [2, 97])

  alone = record.map(readings => estimator.report([readings], [], options).gauges)
  added = List.filled_by(count, gauge => GaugeReport {
    read_mm: alone.sum(gauges => gauges[gauge].read_mm),
    expected_mm: alone.sum(gauges => gauges[gauge].expected_mm),
    suspect_hours: alone.sum(gauges => gauges[gauge].suspect_hours),
  })

  expect_near(report.gauges, added, record, options)

  for hour, readings in record {
    suspects = estimator.estimate(readings, options)?.suspects else continue
    left_out = report.clogged + suspects.map(suspect => suspect.gauge)
    left = changed(readings, left_out.map(gauge => (gauge, none)))
    expect report.hours[hour]
      == estimator.estimate(left, Options { thresholds: options.thresholds })
        .map(own => Estimate { ..own, suspects })
  }
}

// An hour that can't show whether the gauge is clogged, whatever it reads.
fn any_idle_hour(edit rng: Rng, count: Count, gauge: Int) -> List<F64?> {
  var readings = List<F64?>.filled_by(count, _ => if rng.chance(0.2) { 9999.0 } else { none })
  if rng.chance(0.5) {
    // Too little fell.
    mm = 0.25 * F64(rng.between(0, 2))
    for _ in 0..count { readings[rng.below(count)] = mm }
  } else {
    // Only one gauge says what fell.
    readings[rng.below(count)] = 99.9 * rng.float()
  }

  changed(readings, [(gauge, [0.0, 0.25, 54.0][rng.below(3)])])
}

test "an hour that can't show a clog has no say in a gauge's totals" (seed: u32, count: Count) {
  var rng = random.new(seed)
  Scenario { district, record, options } = any_scenario(edit rng, count, 6, :usual)
  gauge = rng.below(count)
  var longer = copy record
  for _ in 0..100 {
    longer.insert(rng.below(longer.size + 1), any_idle_hour(edit rng, count, gauge))
  }

  estimator = estimator_of(district)
  (before, after) = (estimator.report(record, [], options), estimator.report(longer, [], options))
  expect after.clogged.has(gauge) == before.clogged.has(gauge)
  totals = GaugeReport { ..after.gauges[gauge], suspect_hours: before.gauges[gauge].suspect_hours }
  expect_near([totals], [before.gauges[gauge]], record, options)
}

test "rounding doesn't decide whether an hour counts, however wide its range" {
  // With a nugget of 1, each gauge is expected to read the mean of the others.
  count = each(90..110)
  gauges = List.filled_by(count, gauge => Point { x_km: F64(gauge), y_km: 0.0 })
  var readings = List<F64?>.filled(count, 0.0)
  readings[..2].fill(0.5 * F64(count - 1))
  report = Estimator(gauges, [], Variogram(1.0, 1.0, 1.0))
    .report([readings], [], Options { thresholds: Thresholds { mm: 100.0 } })
  expect report.gauges[..2].map(gauge => gauge.expected_mm) == [0.0, 0.0]
}

test "exclusion has no say in who's clogged, and without it the hours are as estimated" (
  seed: u32,
  count: Count,
  ceiling: Ceiling,
) {
  var rng = random.new(seed)
  Scenario { district, record, options } = any_scenario(edit rng, count, 40, ceiling)
  (estimator, keeping) = (estimator_of(district), Options { ..options, exclude_suspects: false })
  (kept, excluded) = (estimator.report(record, [], keeping), estimator.report(record, [], options))
  expect kept.gauges == excluded.gauges and kept.clogged == excluded.clogged
  expect kept.hours == estimator.estimate_hours(record, keeping)
}

test "keeping high suspects has no say in who's clogged, or in a report without exclusion" (
  seed: u32,
  count: Count,
  exclude_suspects: Bool,
  ceiling: Ceiling,
) {
  var rng = random.new(seed)
  Scenario { district, record, options } = any_scenario(edit rng, count, 40, ceiling)
  (estimator, off) = (estimator_of(district), Options { ..options, exclude_suspects })
  usual = estimator.report(record, [3], off)
  kept = estimator.report(record, [3], Options { ..off, keep_high_suspects: true })
  expect kept.gauges == usual.gauges and kept.clogged == usual.clogged
  expect exclude_suspects or kept == usual
}

test "whatever is excluded or kept, a report gives the suspects that estimating does" (
  seed: u32,
  count: Few,
  exclude_suspects: Bool,
  keep_high_suspects: Bool,
  ceiling: Ceiling,
) {
  var rng = random.new(seed)
  Scenario { district, record, options } = any_scenario(edit rng, count, 40, ceiling)
  estimator = estimator_of(district)
  report = estimator.report(record, [], Options { ..options, exclude_suspects, keep_high_suspects })
  estimates = estimator.estimate_hours(record, Options { thresholds: options.thresholds })
  expect report.suspects == estimates.map(hour => copy (hour?.suspects else []))
}

test "with exclusion, a reading above the ceiling has no more say than a silent gauge" (
  seed: u32,
  count: Count,
  keep_high_suspects: Bool,
) {
  var rng = random.new(seed)
  Scenario { district, record, options: usual } = any_scenario(edit rng, count, 40, :usual)
  options = Options { ..usual, keep_high_suspects }
  silenced = record.map(readings => readings.map(reading => if reading is some(mm) and mm > 500.0 {
    none
  } else {
    reading
  }))

  estimator = estimator_of(district)
  (stuck, silent) =
    (estimator.report(record, [3], options), estimator.report(silenced, [3], options))
  expect stuck.basins == silent.basins and stuck.clogged == silent.clogged
}
