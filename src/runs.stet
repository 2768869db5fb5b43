// Estimates a run of hours on one core, and then takes all those that may dip over the map
// together.

part of rainfall

// An hour that still needs its dips.
type Waiting { position: Size, means_mm: List<F64> }

// Fills in the estimates for the record's hours from `start` on.
fn Estimator.estimate_run(
  self,
  record: [List<F64?>],
  start: Size,
  options: Options,
  edit estimates: [Estimate?],
) fails Problem {
  require start + estimates.size <= record.size, options.thresholds.is_valid()

  claim succeeds
    == every number in start..start + estimates.size { @accepts(record[number], options) }
  claim if succeeds {
    @run_keeps_rules(estimates, record, start, estimates.size, options)
  }

  (end, ceiling_mm) = (start + estimates.size, options.thresholds.ceiling_mm)
  var dipping_hours = List<DippingHour>(), waiting = List<Waiting>()
  @each_hour(
    start,
    end,
    (first, group_end) => read_hours(record, first, group_end, @gauge_count, ceiling_mm),
    (number, network, hour, take sums) => {
      // An hour keeps the rules even before it gets its dips.
      invariant @run_keeps_rules(estimates, record, start, number - start, options)
      invariant start <= number and every done in start..number { @accepts(record[done], options) }
      invariant dipping_hours.size == waiting.size
        and are_for(dipping_hours, @gauge_count)
        and @are_uneven(waiting, record, start, estimates.size)

      position = number - start
      proof hour_is_like(hour, record[number])
      if hour.reading_count == 0 {
        estimates[position] = none
        return
      }

      outcome = @kriging.work_out(network, hour, sums, options)
      if @tables.dips.dipping_hour(outcome.figures.filled_mm) is some(dipping) {
        dipping_hours.push(dipping)
        waiting.push(Waiting { position, means_mm: outcome.figures.means_mm })
      }

      spec worked = outcome
      estimate = estimate_of(outcome)
      proof outcome_keeps_rules(estimate, worked, hour, record[number], options, @basin_count())
      estimates[position] = estimate
    },
  )

  for i, dips_mm in @tables.dips.find(dipping_hours) {
    invariant @run_keeps_rules(estimates, record, start, estimates.size, options)

    position = waiting[i].position
    spec before = estimates[position]
    @add_dips(edit estimates[position], waiting[i].means_mm, dips_mm, dipping_hours[i])
    proof dips_keep_rules(
      before,
      estimates[position],
      record[start + position],
      options,
      @basin_count(),
    )
  }
}

inline fn estimate_of(take outcome: Outcome) -> Estimate {
  require outcome.figures.errors_mm.size == outcome.figures.means_mm.size
  claim is_made_from(result, old outcome)

  Outcome { figures, suspects: found } = take outcome
  basins = List.filled_by(figures.means_mm.size, basin => BasinRain {
    depth_mm: depth_of(figures.means_mm[basin]),
    error_mm: depth_of(figures.errors_mm[basin]),
  })

  Estimate { basins, used: figures.used, suspects: found }
}

fn Estimator.add_dips(
  self,
  edit outcome: Estimate?,
  means_mm: [F64],
  dips_mm: [F64],
  dipping: DippingHour,
) {
  proved require outcome is some(made) and made.basins.size == @basin_count()
  proved require means_mm.size == @basin_count(), dips_mm.size == @basin_count()
  claim differ_in_depths(old outcome, outcome)

  edit estimate = outcome else never
  for basin, edit rain in estimate.basins {
    rain.depth_mm = @tables.depth(basin, means_mm[basin], dips_mm[basin], dipping)
  }
}

// The rest is for the proofs.

spec fn Estimator.run_keeps_rules(
  self,
  estimates: [Estimate?],
  record: [List<F64?>],
  start: Int,
  count: Int,
  options: Options,
) -> Bool {
  0 <= start and start + count <= record.size and count <= estimates.size and every i in 0..count {
    keeps_rules(estimates[i], record[start + i], options, @basin_count())
  }
}

spec fn Estimator.are_uneven(
  self,
  waiting: [Waiting],
  record: [List<F64?>],
  start: Int,
  count: Int,
) -> Bool {
  0 <= start and start + count <= record.size and every hour in waiting {
    hour.position < count
      and hour.means_mm.size == @basin_count()
      and not is_even(record[start + hour.position])
  }
}

spec fn is_made_from(estimate: Estimate, outcome: Outcome) -> Bool {
  estimate.used == outcome.figures.used
    and identical(estimate.suspects, outcome.suspects)
    and estimate.basins.size == outcome.figures.means_mm.size
    and every basin, mean in outcome.figures.means_mm {
      if mean >= 0.0 { estimate.basins[basin].depth_mm == mean }
    }
}

spec fn differ_in_depths(before: Estimate?, after: Estimate?) -> Bool {
  before is some(a)
    and after is some(b)
    and a.used == b.used
    and identical(a.suspects, b.suspects)
    and a.basins.size == b.basins.size
}

proof fn hour_is_like(hour: Hour, readings: [F64?]) {
  require hour.is_of(readings)
  claim (hour.reading_count > 0) == any reading in readings { reading is not none }
  claim if is_even(readings) and hour.reading_count > 0 {
    hour.is_even() and hour.lowest_mm >= 0.0 and every reading in readings {
      if reading is some(mm) { mm == hour.lowest_mm }
    }
  }
}

proof fn outcome_keeps_rules(
  estimate: Estimate,
  outcome: Outcome,
  hour: Hour,
  readings: [F64?],
  options: Options,
  basin_count: Int,
) {
  require hour.is_of(readings), hour.reading_count > 0
  require outcome.is_for(hour, options, basin_count), is_made_from(estimate, outcome)
  claim keeps_rules(estimate, readings, options, basin_count)
}

proof fn dips_keep_rules(
  before: Estimate?,
  after: Estimate?,
  readings: [F64?],
  options: Options,
  basin_count: Int,
) {
  require keeps_rules(before, readings, options, basin_count),
    differ_in_depths(before, after),
    not is_even(readings)
  claim keeps_rules(after, readings, options, basin_count)
}
