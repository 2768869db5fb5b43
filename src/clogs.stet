// Finds the clogged gauges, which read far less over a whole record than the others predict for
// them.

part of rainfall

fn find_clogged(gauges: [GaugeReport], thresholds: Thresholds) -> List<Int> {
  var clogged = List<Int>()
  for number, gauge in gauges {
    if gauge.is_clogged(thresholds) { clogged.push(number) }
  }

  clogged
}

// Readings come in steps, so exact ties are common, and rounding mustn't decide them.
const margin = 1e-6

fn GaugeReport.is_clogged(self, thresholds: Thresholds) -> Bool {
  @expected_mm > thresholds.clog_mm * (1.0 + margin)
    and @read_mm / @expected_mm < thresholds.clog_share * (1.0 - margin)
}

// `estimates` has the record's suspects, and nothing else of it is used.
fn Estimator.report_gauges(
  self,
  record: [List<F64?>],
  estimates: [Estimate?],
  ceiling_mm: F64,
) -> List<GaugeReport> {
  run_size = run_size_for(record.size)
  by_run = parallel.filled_by(record.size.ceil_div(run_size), run => {
    @add_up_run(record.chunk_up_to(run, run_size), estimates.chunk_up_to(run, run_size), ceiling_mm)
  })

  suspect_hours = count_suspects(estimates, @gauge_count)
  List.filled_by(@gauge_count, gauge => GaugeReport {
    read_mm: by_run.sum(totals => totals[gauge].read_mm),
    expected_mm: by_run.sum(totals => totals[gauge].expected_mm),
    suspect_hours: suspect_hours[gauge],
  })
}

fn count_suspects(estimates: [Estimate?], gauge_count: Size) -> List<Int> {
  var counts = List.filled(gauge_count, 0)
  for hour in estimates {
    estimate = hour else continue
    for suspect in estimate.suspects { counts[suspect.gauge] += 1 }
  }

  counts
}

type GaugeTotals { read_mm: F64 = 0.0, expected_mm: F64 = 0.0 }

fn Estimator.add_up_run(
  self,
  record: [List<F64?>],
  estimates: [Estimate?],
  ceiling_mm: F64,
) -> List<GaugeTotals> {
  var totals = List.filled(@gauge_count, GaugeTotals {}), shared: Network? = none
  for first in 0..record.size by group_size {
    count = min(group_size, record.size - first)
    trusted = List.filled_by(count, i => without_suspects(record[first + i], estimates[first + i]))
    hours = read_hours(trusted, 0, count, @gauge_count) catch _ { never }
    @kriging.share(edit shared, hours)
    network = shared else @kriging.whole
    var all_sums = network.sums_of_all(hours)
    for i, hour in hours {
      // If an hour has two readings at or under the ceiling, at least two aren't suspect.
      if hour.reading_count < 2 { continue }
      predicted_mm = if hour.is_even() {
        List.filled(@gauge_count, hour.lowest_mm)
      } else {
        Fit(network, hour, all_sums[i].take()).cross_predictions()
      }

      for gauge, reading in record[first + i] {
        if reading is some(mm) and mm <= ceiling_mm {
          totals[gauge].read_mm += mm
          totals[gauge].expected_mm += depth_of(predicted_mm[gauge])
        }
      }
    }
  }

  totals
}

// Estimates the record again, without the clogged gauges and the suspects that are already listed.
fn Estimator.leave_out(self, clogged: [Int], record: [List<F64?>], edit estimates: [Estimate?]) {
  run_size = run_size_for(record.size)
  parallel.each_index(record.size.ceil_div(run_size), run => {
    @redo_run(clogged, record.chunk_up_to(run, run_size), edit estimates.chunk_up_to(run, run_size))
  })
}

// Nobody is judged again, so no time is spent on looking for suspects.
const trusting = Options {
  thresholds: Thresholds { mm: F64.infinity(), ceiling_mm: F64.infinity() },
}

fn Estimator.redo_run(self, clogged: [Int], record: [List<F64?>], edit estimates: [Estimate?]) {
  kept = List.filled_by(record.size, hour => {
    var readings = without_suspects(record[hour], estimates[hour])
    for gauge in clogged { readings[gauge] = none }
    readings
  })

  var redone = List<Estimate?>.filled(kept.size, none)
  @estimate_run(kept, 0, trusting, edit redone) catch _ { never }
  for hour, edit estimate in estimates {
    if edit redone[hour] is some(fresh) { fresh.suspects = estimate?.suspects else never }
    estimate = redone[hour].take()
  }
}

fn without_suspects(take readings: List<F64?>, hour: Estimate?) -> List<F64?> {
  if hour is some(estimate) {
    for suspect in estimate.suspects { readings[suspect.gauge] = none }
  }

  readings
}
