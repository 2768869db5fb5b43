// Adds up a report's hours for each basin.

part of rainfall

fn Estimator.report_basins(self, hours: [Estimate?], durations: [Int]) -> List<BasinReport> {
  proved require every hour in hours { @could_give(hour) }
  proved require every duration in durations { duration >= 1 }

  claim result.size == @basin_count()
  claim every basin, report in result { is_basin_report(report, hours, basin, durations) }

  // A long spell would take seconds to merge its hours' lists of gauges.
  used = parallel.map(hours, hour => used_in(hour, @gauge_count))
  parallel.filled_by(@kriging.whole.basin_count, basin => {
    report_basin(hours, used, basin, durations)
  })
}

fn report_basin(
  hours: [Estimate?],
  used: [GaugeSet],
  basin: Size,
  durations: [Int],
) -> BasinReport {
  proved require are_used_in(used, hours), have_basin(hours, basin)
  proved require every duration in durations { duration >= 1 }

  claim is_basin_report(result, hours, basin, durations)

  rains = hours.map(hour => hour?.basins[basin])
  depths_mm = rains.map(rain => rain?.depth_mm)
  prove identical(rains, rains_in(hours, basin))
  var wettest = List<Spell?>.filled(durations.size, none)
  totals = RunningTotals.of(depths_mm) else return BasinReport { total: none, wettest }
  for place, duration in durations {
    invariant every later in place..durations.size { wettest[later] is none }

    first = totals.wettest(duration) else continue
    spell = spell_of(rains, used, first, first + duration)
    proof wettest_is_known(totals, depths_mm, first, duration)
    proof spell_adds_up(spell, hours, used, basin, duration)
    wettest[place] = spell
  }

  total = spell_of(rains, used, 0, hours.size)
  BasinReport { total, wettest }
}

fn used_in(hour: Estimate?, gauge_count: Size) -> GaugeSet {
  proved require if hour is some(estimate) {
    every gauge in estimate.used { 0 <= gauge < gauge_count }
  }

  claim result.gauge_count == gauge_count and is_used_in(result, hour)

  var used = GaugeSet.empty(gauge_count)
  if hour is some(estimate) {
    for i, gauge in estimate.used {
      invariant every each in 0..gauge_count { used.has(each) == estimate.used[..i].has(each) }

      used.add(gauge)
    }
  }

  used
}

// Adds up a basin's hours from `first` up to `end`. `used` has each hour's gauges.
fn spell_of(rains: [BasinRain?], used: [GaugeSet], first: Size, end: Size) -> Spell {
  require first < end <= rains.size, used.size == rains.size
  proved require are_alike(used)

  claim result.first_hour == first and is_spell_of(result, rains, used, end)

  var depth_mm = 0.0, greatest_error_mm = 0.0, blank_hours = List<Int>()
  for hour in first..end {
    invariant identical((depth_mm, greatest_error_mm), sums_of(rains, first, hour))

    if rains[hour] is some(rain) {
      depth_mm += rain.depth_mm
      greatest_error_mm += rain.error_mm
    } else {
      blank_hours.push(hour)
    }
  }

  Spell {
    first_hour: first,
    depth_mm,
    error_mm: combined_error(rains[first..end], greatest_error_mm),
    greatest_error_mm,
    used: in_any(used, first, end),
    blank_hours,
  }
}

// The errors are squared as shares of their sum, since their own squares could overflow or vanish.
fn combined_error(rains: [BasinRain?], sum_mm: Depth) -> Depth {
  if sum_mm == 0.0 { return 0.0 }
  squares =
    rains.sum(hour => if hour is some(rain) { (rain.error_mm / sum_mm).powi(2) } else { 0.0 })
  depth_of(sum_mm * squares.sqrt())
}

// Lists the gauges that are in any of the sets from `first` up to `end`, in order.
fn in_any(sets: [GaugeSet], first: Size, end: Size) -> List<Int> {
  proved require first < end <= sets.size, are_alike(sets)

  claim lists_any(result, sets, first, end)

  nobody = GaugeSet.empty(sets[0].gauge_count)
  var all = copy nobody
  for hour in first..end {
    invariant every gauge in 0..all.gauge_count {
      all.has(gauge) == any done in first..hour { sets[done].has(gauge) }
    }

    all.add_all(sets[hour])
  }

  all.beyond(nobody)
}

// The rest is for the proofs.

// The estimate's basins and gauges are the estimator's.
spec fn Estimator.could_give(self, hour: Estimate?) -> Bool {
  if hour is some(estimate) {
    estimate.basins.size == @basin_count()
      and (every gauge in estimate.used { 0 <= gauge < @gauge_count })
      and every j, suspect in estimate.suspects {
        0 <= suspect.gauge < @gauge_count
          and every i in 0..j { estimate.suspects[i].gauge != suspect.gauge }
      }
  }
}

spec fn have_basin(hours: [Estimate?], basin: Int) -> Bool {
  every hour in hours {
    if hour is some(estimate) { 0 <= basin < estimate.basins.size }
  }
}

spec fn is_used_in(set: GaugeSet, hour: Estimate?) -> Bool {
  (every gauge in 0..set.gauge_count { set.has(gauge) == uses(hour, gauge) })
    and if hour is some(estimate) {
      every gauge in estimate.used { 0 <= gauge < set.gauge_count }
    }
}

spec fn are_used_in(sets: [GaugeSet], hours: [Estimate?]) -> Bool {
  sets.size == hours.size
    and are_alike(sets)
    and every hour, set in sets { is_used_in(set, hours[hour]) }
}

spec fn are_alike(sets: [GaugeSet]) -> Bool {
  every set in sets { set.gauge_count == sets[0].gauge_count }
}

spec fn is_spell_of(spell: Spell, rains: [BasinRain?], used: [GaugeSet], end: Int) -> Bool {
  has_sums(spell, rains, end)
    and lists_blanks(spell.blank_hours, rains, spell.first_hour, end)
    and lists_any(spell.used, used, spell.first_hour, end)
}

spec fn lists_blanks(blank_hours: [Int], rains: [BasinRain?], first: Int, end: Int) -> Bool {
  0 <= first <= end <= rains.size
    and is_rising(blank_hours)
    and (every hour in blank_hours { first <= hour < end })
    and every hour in first..end { blank_hours.has(hour) == (rains[hour] is none) }
}

spec fn lists_any(gauges: [Int], sets: [GaugeSet], first: Int, end: Int) -> Bool {
  0 <= first <= end <= sets.size
    and is_rising(gauges)
    and (every gauge in gauges {
      any hour in first..end { sets[hour].has(gauge) }
    })
    and every hour in first..end {
      every gauge in 0..sets[hour].gauge_count {
        if sets[hour].has(gauge) { gauges.has(gauge) }
      }
    }
}

proof fn spell_adds_up(
  spell: Spell,
  hours: [Estimate?],
  used: [GaugeSet],
  basin: Int,
  duration: Int,
) {
  spec end = spell.first_hour + duration

  require are_used_in(used, hours), have_basin(hours, basin)
  require is_spell_of(spell, rains_in(hours, basin), used, end)
  require any hour in spell.first_hour..end { hours[hour] is not none }

  claim adds_up(spell, hours, basin, duration)
}
