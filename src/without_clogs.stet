// Estimates a report's hours again, without its clogged gauges.

part of rainfall

// Estimates the record again, without the clogged gauges and the suspects already left out.
fn Estimator.leave_out(
  self,
  clogged: [Int],
  record: [List<F64?>],
  options: Options,
  edit estimates: [Estimate?],
) {
  proved require @are_for_record(estimates, record),
    use_all_but_left_out(estimates, record, options)
  proved require every gauge in clogged { 0 <= gauge < @gauge_count }

  claim every hour, estimate in estimates {
    is_without(estimate, (old estimates)[hour], clogged) and @could_give(estimate)
  }

  run_size = run_size_for(record.size)
  parallel.each_index(record.size.ceil_div(run_size), run => {
    invariant every hour, estimate in estimates {
      if hour < run * run_size {
        is_without(estimate, (old estimates)[hour], clogged) and @could_give(estimate)
      } else {
        identical(estimate, (old estimates)[hour])
      }
    }

    @redo_run(
      clogged,
      record.chunk_up_to(run, run_size),
      options,
      edit estimates.chunk_up_to(run, run_size),
    )
  })
}

// Nobody is judged again, so no time is spent on looking for suspects.
const trusting = Options {
  thresholds: Thresholds { mm: F64.infinity(), ceiling_mm: F64.infinity() },
}

fn Estimator.redo_run(
  self,
  clogged: [Int],
  record: [List<F64?>],
  options: Options,
  edit estimates: [Estimate?],
) {
  proved require @are_for_record(estimates, record),
    use_all_but_left_out(estimates, record, options)
  proved require every gauge in clogged { 0 <= gauge < @gauge_count }

  claim every hour, estimate in estimates {
    is_without(estimate, (old estimates)[hour], clogged) and @could_give(estimate)
  }

  kept = List.filled_by(record.size, hour => {
    @silenced(@used_readings(record[hour], estimates[hour], options), clogged)
  })

  var redone = List<Estimate?>.filled(kept.size, none)
  @estimate_run(kept, 0, trusting, edit redone) catch _ { never }
  for hour in 0..estimates.size {
    invariant every done in 0..hour {
      is_without(estimates[done], (old estimates)[done], clogged) and @could_give(estimates[done])
    }

    proof redone_is_without(self, redone[hour], estimates[hour], kept[hour], clogged)
    estimates[hour] = with_suspects_of(estimates[hour], redone[hour].take())
  }
}

fn with_suspects_of(before: Estimate?, take after: Estimate?) -> Estimate? {
  var estimate = try after
  estimate.suspects = (try before).suspects
  estimate
}

// The rest is for the proofs.

spec fn use_all_but_left_out(
  estimates: [Estimate?],
  record: [List<F64?>],
  options: Options,
) -> Bool {
  estimates.size == record.size and every hour, readings in record {
    every gauge, reading in readings {
      uses(estimates[hour], gauge)
        == (reading is not none and not is_left_out_of(estimates[hour], gauge, options))
    }
  }
}

spec fn Estimator.has_just_kept(self, readings: [F64?], hour: Estimate?, clogged: [Int]) -> Bool {
  is_valid_hour(readings, @gauge_count) and every gauge, reading in readings {
    (reading is not none) == (uses(hour, gauge) and not clogged.has(gauge))
  }
}

proof fn redone_is_without(
  estimator: Estimator,
  after: Estimate?,
  before: Estimate?,
  kept: [F64?],
  clogged: [Int],
) {
  require keeps_rules(after, kept, trusting, estimator.basin_count())
  require estimator.could_give(before), estimator.has_just_kept(kept, before, clogged)
  claim is_without(with_suspects_of(before, after), before, clogged)
  claim estimator.could_give(with_suspects_of(before, after))
}
