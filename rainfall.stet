// Estimates each hour's rainfall over drainage basins from scattered gauges, by kriging.
//
// Gauges and basins are numbered from 0, in the order in which they're given. An hour is a list
// with an entry for each gauge: its depth in millimeters, or none if it didn't report.

pub module

import math
import parallel
import ./src/checks
import ./src/dips { Storm }
import ./src/fit { Fit }
import ./src/grid { Grid }
import ./src/hour { is_valid_hour }
import ./src/learning
import ./src/point
import ./src/problem
import ./src/suspects { Neighbors }
import ./src/tables { Tables }
import ./src/variogram
import ./src/weights { Equations, Weights }

pub type Point = point.Point
pub type Basin = grid.Basin
pub type MapOptions = grid.MapOptions
pub type Variogram = variogram.Variogram
pub type Problem = problem.Problem
pub type Depth = tables.Depth
pub type Suspect = suspects.Suspect
pub type Thresholds = suspects.Thresholds

pub data Options {
  // Suspects are always listed, but their readings are used unless this is set.
  exclude_suspects: Bool = false,
  thresholds: Thresholds = Thresholds {},
}

// The mean depth over a basin, and the standard error of that.
pub data BasinRain { depth_mm: Depth, error_mm: Depth }

pub data Estimate {
  basins: List<BasinRain>,
  // The gauges that the basins' figures were worked out from, in order.
  used: List<Int>,
  // The gauges that are badly predicted by all the others, worst first.
  suspects: List<Suspect>,
}

// Learns how readings differ with distance, from all the pairs of gauges. The hours may be a long
// record, or just the one that's about to be estimated.
pub fn learn_variogram(gauges: [Point], hours: [List<F64?>]) -> Variogram fails Problem {
  checks.check_gauges(gauges)
  learning.learn(gauges, hours)
}

// The tables for one set of gauges, basins and variogram. Estimating doesn't change it.
pub type Estimator { gauge_count: Size, tables: Tables, weights: Weights, neighbors: Neighbors }

pub fn Estimator.new(
  gauges: [Point],
  basins: [Basin],
  model: Variogram,
  map: MapOptions = MapOptions {},
) -> Estimator fails Problem {
  claim if succeeds { result.gauge_count == gauges.size }

  checks.check_gauges(gauges)
  cells = Grid(basins, map)
  equations = Equations(gauges, model)
  tables = Tables(gauges, cells, model, equations.solution)
  Estimator {
    gauge_count: gauges.size,
    weights: Weights(equations, model, tables),
    neighbors: Neighbors(gauges),
    tables,
  }
}

// Estimates one hour. Returns none if no gauge reported, since nothing is then known.
pub fn Estimator.estimate(self, readings: [F64?], options: Options = Options {}) -> Estimate?
    fails Problem {
  claim succeeds == (are_above_zero(options.thresholds) and is_valid_hour(readings, @gauge_count))
  claim if succeeds { accounts_for(result, readings, options) }

  @estimate_hours([copy readings], options)[0]
}

// Gives exactly what `estimate` would for each hour, but is much faster for many.
pub fn Estimator.estimate_hours(
  self,
  hours: [List<F64?>],
  options: Options = Options {},
) -> List<Estimate?> fails Problem {
  claim succeeds
    == (are_above_zero(options.thresholds)
      and every readings in hours { is_valid_hour(readings, @gauge_count) })

  claim if succeeds {
    result.size == hours.size
      and every hour, readings in hours { accounts_for(result[hour], readings, options) }
  }

  if not options.thresholds.is_valid() { fail :bad_threshold }
  checks.check_hours(hours, @gauge_count)
  drafts = parallel.map(hours, readings => @draft(readings, options))
  storms = drafts.filter_map(draft => draft?.storm)
  found = parallel.map(storms.chunks(256).list(), pass => @tables.dips.find(pass)).flatten()
  no_dips = List.filled(@weights.basins.size, 0.0)

  var estimates = List<Estimate?>(), next = 0
  for hour, draft in take drafts {
    invariant estimates.size == hour
    invariant every done in 0..hour { accounts_for(estimates[done], hours[done], options) }

    if take draft is some(known) {
      has_dips = known.storm is not none
      estimates.push(known.finish(@tables, if has_dips { found[next] } else { no_dips }))
      next += Int(has_dips)
    } else {
      estimates.push(none)
    }
  }

  estimates
}

// An hour that has everything but its dips, which are worked out for many hours at once.
type Draft {
  storm: Storm?,
  means_mm: List<F64>,
  errors: List<Depth>,
  used: List<Int>,
  suspects: List<Suspect>,
}

fn Estimator.draft(self, readings: [F64?], options: Options) -> Draft? {
  claim match result {
    some(draft) => lists_used(draft.used, draft.suspects, readings, options)
    none => every reading in readings { reading is none }
  }

  claim if result is not none {
    any reading in readings { reading is not none }
  }

  if readings.all(reading => reading is none) { return none }
  var fit = Fit(@weights, readings)
  found = suspects.find(fit, @weights, @neighbors, options.thresholds)
  if options.exclude_suspects and not found.is_empty() {
    fit = Fit(@weights, without(readings, found))
  }

  filled_mm = fit.filled_mm()
  above_first = filled_mm.map(mm => mm - filled_mm[0])
  Draft {
    errors: fit.standard_errors(@weights),
    used: fit.gauges(),
    storm: @tables.dips.storm(filled_mm),
    means_mm: @weights.basins.map(basin => filled_mm[0] + math.dot(basin.weights, above_first)),
    suspects: found,
  }
}

fn without(readings: [F64?], excluded: [Suspect]) -> List<F64?> {
  claim result.size == readings.size
  claim every gauge, reading in readings {
    (result[gauge] is none) == (reading is none or excluded.any(suspect => suspect.gauge == gauge))
  }

  var rest = copy readings
  for suspect in excluded { rest[suspect.gauge] = none }
  rest
}

fn Draft.finish(take self, map: Tables, found: [F64]) -> Estimate {
  basins = List.filled_by(found.size, basin => BasinRain {
    depth_mm: if @storm is some(storm) {
      map.depth(basin, @means_mm[basin], found[basin], storm)
    } else {
      max(@means_mm[basin], 0.0)
    },
    error_mm: @errors[basin],
  })

  Estimate { basins, used: @used, suspects: @suspects }
}

// The claims above are written in terms of these definitions.

spec fn are_above_zero(limits: Thresholds) -> Bool {
  limits.standard_errors > 0.0 and limits.mm > 0.0
}

// There's an estimate exactly when some gauge reported, and it lists the right gauges.
spec fn accounts_for(outcome: Estimate?, readings: [F64?], options: Options) -> Bool {
  (outcome is not none) == (any reading in readings { reading is not none })
    and if outcome is some(estimate) {
      lists_used(estimate.used, estimate.suspects, readings, options)
    }
}

spec fn lists_used(used: [Int], found: [Suspect], readings: [F64?], options: Options) -> Bool {
  (every i in 1..used.size { used[i - 1] < used[i] })
    and (every gauge in used { 0 <= gauge < readings.size })
    and every gauge, reading in readings {
      used.has(gauge)
        == (reading is not none
          and not (options.exclude_suspects and found.any(suspect => suspect.gauge == gauge)))
    }
}
