// Adds up a report's hours for each basin.

part of rainfall

fn Estimator.report_basins(self, hours: [Estimate?], durations: [Int]) -> List<BasinReport> {
  // A long spell would take seconds to merge its hours' lists of gauges.
  used = parallel.map(hours, hour => used_in(hour, @gauge_count))
  parallel.filled_by(@kriging.whole.basin_count, basin => {
    report_basin(hours.map(hour => hour?.basins[basin]), used, durations)
  })
}

fn report_basin(rains: [BasinRain?], used: [GaugeSet], durations: [Int]) -> BasinReport {
  totals = RunningTotals.of(rains.map(rain => rain?.depth_mm))
    else return BasinReport { total: none, wettest: List<Spell?>.filled(durations.size, none) }

  BasinReport {
    total: spell_of(rains, used, 0, rains.size),
    wettest: durations.map(duration => {
      first = try totals.wettest(duration)
      spell_of(rains, used, first, first + duration)
    }),
  }
}

fn used_in(hour: Estimate?, gauge_count: Size) -> GaugeSet {
  var used = GaugeSet.empty(gauge_count)
  if hour is some(estimate) {
    for gauge in estimate.used { used.add(gauge) }
  }

  used
}

// Adds up a basin's hours from `first` up to `end`. `used` has each hour's gauges.
fn spell_of(rains: [BasinRain?], used: [GaugeSet], first: Size, end: Size) -> Spell {
  require first < end <= rains.size, used.size == rains.size

  var depth_mm = 0.0, greatest_error_mm = 0.0, blank_hours = List<Int>()
  for hour in first..end {
    if rains[hour] is some(rain) {
      depth_mm += rain.depth_mm
      greatest_error_mm += rain.error_mm
    } else {
      blank_hours.push(hour)
    }
  }

  Spell {
    first_hour: first,
    depth_mm,
    error_mm: combined_error(rains[first..end], greatest_error_mm),
    greatest_error_mm,
    used: in_any(used[first..end]),
    blank_hours,
  }
}

// The errors are squared as shares of their sum, since their own squares could overflow or vanish.
fn combined_error(rains: [BasinRain?], sum_mm: Depth) -> Depth {
  if sum_mm == 0.0 { return 0.0 }
  squares =
    rains.sum(hour => if hour is some(rain) { (rain.error_mm / sum_mm).powi(2) } else { 0.0 })
  depth_of(sum_mm * squares.sqrt())
}

// Lists the gauges that are in any of the sets, in order.
fn in_any(sets: [GaugeSet]) -> List<Int> {
  require not sets.is_empty()

  nobody = GaugeSet.empty(sets[0].gauge_count)
  var all = copy nobody
  for set in sets { all.add_all(set) }
  all.beyond(nobody)
}
