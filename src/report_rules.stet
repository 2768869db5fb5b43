// The rules that every report is proved to keep, in terms of just what the caller passed and got.

part of rainfall

// `estimates` is what `estimate_hours` gives for the same record and options.
spec fn Estimator.keeps_report_rules(
  self,
  report: Report,
  estimates: [Estimate?],
  durations: [Int],
  options: Options,
) -> Bool {
  report.hours.size == estimates.size
    and (if options.exclude_suspects and not report.clogged.is_empty() {
      every hour, estimate in estimates { is_without(report.hours[hour], estimate, report.clogged) }
    } else {
      identical(report.hours, estimates)
    })
    and tells_of_suspects(report.suspects, estimates)
    and report.gauges.size == @gauge_count
    and counts_suspects(report.gauges, estimates)
    and lists_clogged(report.clogged, report.gauges, options.thresholds)
    and report.basins.size == @basin_count()
    and every basin, own in report.basins { is_basin_report(own, report.hours, basin, durations) }
}

// The hour uses just the gauges that it did, less the clogged ones, and is blank if none is left.
// It lists the same suspects.
spec fn is_without(after: Estimate?, before: Estimate?, clogged: [Int]) -> Bool {
  opaque

  first = before else return after is none
  again = after else return every gauge in first.used { clogged.has(gauge) }
  identical(again.suspects, first.suspects)
    and again.basins.size == first.basins.size
    and not again.used.is_empty()
    and (every i in 1..again.used.size { again.used[i - 1] < again.used[i] })
    and (every gauge in again.used { first.used.has(gauge) })
    and every gauge in first.used { again.used.has(gauge) == not clogged.has(gauge) }
}

// Every hour's suspects are given, whatever became of the hour.
spec fn tells_of_suspects(by_hour: [List<Suspect>], estimates: [Estimate?]) -> Bool {
  by_hour.size == estimates.size and every hour, listed in by_hour {
    if estimates[hour] is some(estimate) {
      identical(listed, estimate.suspects)
    } else {
      listed.is_empty()
    }
  }
}

spec fn counts_suspects(gauges: [GaugeReport], estimates: [Estimate?]) -> Bool {
  every number, gauge in gauges {
    gauge.suspect_hours == estimates.count(hour => is_suspect_in(hour, number))
  }
}

spec fn is_suspect_in(hour: Estimate?, gauge: Int) -> Bool {
  hour is some(estimate) and estimate.suspects.any(suspect => suspect.gauge == gauge)
}

// The list has, in order, just the gauges whose totals are over a millionth beyond both thresholds.
spec fn lists_clogged(clogged: [Int], gauges: [GaugeReport], limits: Thresholds) -> Bool {
  is_rising(clogged)
    and (every number in clogged { 0 <= number < gauges.size })
    and every number, gauge in gauges {
      clogged.has(number)
        == (gauge.expected_mm > limits.clog_mm * (1.0 + 1e-6)
          and gauge.read_mm / gauge.expected_mm < limits.clog_share * (1.0 - 1e-6))
    }
}

// There's a total unless every hour is blank, and a spell too if the record is long enough for it.
spec fn is_basin_report(
  report: BasinReport,
  hours: [Estimate?],
  basin: Int,
  durations: [Int],
) -> Bool {
  opaque

  is_blank = every hour in hours { hour is none }
  (report.total is none) == is_blank
    and (if report.total is some(total) { adds_up(total, hours, basin, hours.size) })
    and report.wettest.size == durations.size
    and every place, duration in durations {
      (report.wettest[place] is none) == (is_blank or duration > hours.size)
        and if report.wettest[place] is some(spell) { adds_up(spell, hours, basin, duration) }
    }
}

// The spell lies within the record, isn't wholly blank, and is made of just its own hours.
spec fn adds_up(spell: Spell, hours: [Estimate?], basin: Int, duration: Int) -> Bool {
  opaque

  (first, end) = (spell.first_hour, spell.first_hour + duration)
  0 <= first < end <= hours.size
    and (any hour in first..end { hours[hour] is not none })
    and has_sums(spell, rains_in(hours, basin), end)
    and is_rising(spell.blank_hours)
    and (every hour in spell.blank_hours { first <= hour < end })
    and (every hour in first..end { spell.blank_hours.has(hour) == (hours[hour] is none) })
    and is_rising(spell.used)
    and (every gauge in spell.used {
      any hour in first..end { uses(hours[hour], gauge) }
    })
    and every hour in first..end {
      if hours[hour] is some(estimate) {
        every gauge in estimate.used { spell.used.has(gauge) }
      }
    }
}

spec fn uses(hour: Estimate?, gauge: Int) -> Bool {
  hour is some(estimate) and estimate.used.has(gauge)
}

spec fn rains_in(hours: [Estimate?], basin: Int) -> [BasinRain?] {
  hours.map(hour => if hour is some(estimate) { estimate.basins.get(basin) } else { none })
}

spec fn has_sums(spell: Spell, rains: [BasinRain?], end: Int) -> Bool {
  (spell.depth_mm, spell.greatest_error_mm) == sums_of(rains, spell.first_hour, end)
}

// Adds up the depths and the errors, in order.
spec fn sums_of(rains: [BasinRain?], first: Int, end: Int) -> (F64, F64) {
  decreases end - first

  if not (0 <= first < end <= rains.size) { return (0.0, 0.0) }
  before = sums_of(rains, first, end - 1)
  rain = rains[end - 1] else return before
  (before.0 + rain.depth_mm, before.1 + rain.error_mm)
}
