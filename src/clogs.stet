// Finds the clogged gauges, which read far less over a whole record than the others predict for
// them.

part of rainfall

fn find_clogged(gauges: [GaugeReport], thresholds: Thresholds) -> List<Int> {
  claim lists_clogged(result, gauges, thresholds)

  var clogged = List<Int>()
  for number, gauge in gauges {
    if gauge.is_clogged(thresholds) { clogged.push(number) }
  }

  clogged
}

fn GaugeReport.is_clogged(self, thresholds: Thresholds) -> Bool {
  @expected_mm > highest_tie(thresholds.clog_mm)
    and @read_mm / @expected_mm < lowest_tie(thresholds.clog_share)
}

// `estimates` has the record's suspects, and nothing else of it is used.
fn Estimator.report_gauges(
  self,
  record: [List<F64?>],
  estimates: [Estimate?],
  ceiling_mm: F64,
) -> List<GaugeReport> {
  proved require @are_for_record(estimates, record)

  claim result.size == @gauge_count and counts_suspects(result, estimates)

  run_size = run_size_for(record.size)
  by_run = parallel.filled_by(record.size.ceil_div(run_size), run => {
    @add_up_run(record.chunk_up_to(run, run_size), estimates.chunk_up_to(run, run_size), ceiling_mm)
  })

  suspect_hours = @count_suspects(estimates)
  List.filled_by(@gauge_count, gauge => GaugeReport {
    read_mm: by_run.sum(totals => totals[gauge].read_mm),
    expected_mm: by_run.sum(totals => totals[gauge].expected_mm),
    suspect_hours: suspect_hours[gauge],
  })
}

fn Estimator.count_suspects(self, estimates: [Estimate?]) -> List<Int> {
  proved require every hour in estimates { @could_give(hour) }

  claim result.size == @gauge_count
  claim every gauge, count in result {
    count == estimates.count(hour => is_suspect_in(hour, gauge))
  }

  var counts = List.filled(@gauge_count, 0)
  for hour in estimates {
    estimate = hour else continue
    spec before = counts
    for i, suspect in estimate.suspects {
      invariant every gauge, count in counts {
        count == before[gauge] + Int(any done in 0..i { estimate.suspects[done].gauge == gauge })
      }

      counts[suspect.gauge] += 1
    }
  }

  counts
}

// No suspect has a say in what's expected of a gauge, whatever the caller's options are.
const without_any_suspect = Options { exclude_suspects: true }

type GaugeTotals { read_mm: F64 = 0.0, expected_mm: F64 = 0.0 }

fn Estimator.add_up_run(
  self,
  record: [List<F64?>],
  estimates: [Estimate?],
  ceiling_mm: F64,
) -> List<GaugeTotals> {
  proved require @are_for_record(estimates, record)

  claim result.size == @gauge_count

  var totals = List.filled(@gauge_count, GaugeTotals {})
  @each_hour(
    0,
    record.size,
    (first, group_end) => {
      trusted = List.filled_by(group_end - first, i => {
        @used_readings(record[first + i], estimates[first + i], without_any_suspect)
      })

      read_hours(trusted, 0, trusted.size, @gauge_count) catch _ { never }
    },
    (number, network, hour, take sums) => {
      add_hour(edit totals, record[number], ceiling_mm, network, hour, sums)
    },
  )

  totals
}

// Without this, a funnel that drips in dry weather would clear its own gauge, and add up against
// its neighbors.
const least_expected_mm = highest_tie(0.5)

// Adds an hour to the totals of each gauge that it counts for. The gauge and at least two others
// need readings at or under the ceiling, and more than `least_expected_mm` has to be expected of
// it. `trusted` is the hour without its suspects, and `sums` are the network's for that.
fn add_hour(
  edit totals: [GaugeTotals],
  readings: [F64?],
  ceiling_mm: F64,
  network: Network,
  trusted: Hour,
  take sums: List<F64>,
) {
  proved require totals.size == network.rows.height, readings.size == network.rows.height
  proved require trusted.is_even() or (network.serves(trusted) and sums.size == network.rows.width)

  if not has_enough_to_judge(readings, ceiling_mm) { return }

  predicted_mm = cross_predictions(network, trusted, sums)
  for gauge, reading in readings {
    mm = reading else continue
    expected_mm = depth_of(predicted_mm[gauge])
    if mm <= ceiling_mm and expected_mm > least_expected_mm {
      totals[gauge].read_mm += mm
      totals[gauge].expected_mm += expected_mm
    }
  }
}

fn has_enough_to_judge(readings: [F64?], ceiling_mm: F64) -> Bool {
  var count = 0
  for reading in readings {
    if reading is some(mm) and mm <= ceiling_mm { count += 1 }
    if count == suspects.fewest_gauges { return true }
  }

  false
}
