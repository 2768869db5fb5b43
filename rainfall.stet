// Estimates each hour's rainfall over drainage basins from scattered gauges, by kriging.
//
// Gauges and basins are numbered from 0, in the order in which they're given. An hour is a list
// with an entry for each gauge: its depth in millimeters, or none if it didn't report.

pub module

import parallel
import ./src/checks
import ./src/fit { Fit }
import ./src/grid { Grid }
import ./src/learning
import ./src/point
import ./src/problem
import ./src/suspects { Neighbors }
import ./src/tables { Surface, Tables }
import ./src/variogram
import ./src/weights { Weights }

pub type Point = point.Point
pub type Basin = grid.Basin
pub type MapOptions = grid.MapOptions
pub type Variogram = variogram.Variogram
pub type Problem = problem.Problem
pub type Depth = tables.Depth
pub type Suspect = suspects.Suspect
pub type Thresholds = suspects.Thresholds

pub data Options {
  // Suspects are always listed, but their readings are used unless this is set.
  exclude_suspects: Bool = false,
  thresholds: Thresholds = Thresholds {},
}

// The mean depth over a basin, and the standard error of that.
pub data BasinRain { depth_mm: Depth, error_mm: Depth }

pub data Estimate {
  basins: List<BasinRain>,
  // The gauges that the basins' figures were worked out from, in order.
  used: List<Int>,
  // The gauges that are badly predicted by all the others, worst first.
  suspects: List<Suspect>,
}

// Learns how readings differ with distance, from all the pairs of gauges. The hours may be a long
// record, or just the one that's about to be estimated.
pub fn learn_variogram(gauges: [Point], hours: [List<F64?>]) -> Variogram fails Problem {
  checks.check_gauges(gauges)
  checks.check_hours(hours, gauges.size)
  learning.learn(gauges, hours)
}

// The tables for one set of gauges, basins and variogram. Estimating doesn't change it.
pub type Estimator { gauge_count: Size, tables: Tables, weights: Weights, neighbors: Neighbors }

pub fn Estimator.new(
  gauges: [Point],
  basins: [Basin],
  model: Variogram,
  map: MapOptions = MapOptions {},
) -> Estimator fails Problem {
  checks.check_gauges(gauges)
  tables = Tables(gauges, Grid(basins, map), model)
  Estimator {
    gauge_count: gauges.size,
    weights: Weights(gauges, model, tables),
    neighbors: Neighbors(gauges),
    tables,
  }
}

// Estimates one hour. Returns none if no gauge reported, since nothing is then known.
pub fn Estimator.estimate(self, readings: [F64?], options: Options = Options {}) -> Estimate?
    fails Problem {
  @estimate_hours([copy readings], options)[0]
}

// Gives exactly what `estimate` would for each hour, but is much faster for many.
pub fn Estimator.estimate_hours(
  self,
  hours: [List<F64?>],
  options: Options = Options {},
) -> List<Estimate?> fails Problem {
  checks.check_thresholds(options.thresholds)
  checks.check_hours(hours, @gauge_count)
  drafts = parallel.map(hours, readings => @draft(readings, options))
  depths = @tables.depths(drafts.filter_map(draft => draft?.surface))

  var estimates = List<Estimate?>(), next = 0
  for draft in take drafts {
    if take draft is some(known) {
      estimates.push(known.finish(depths[next]))
      next += 1
    } else {
      estimates.push(none)
    }
  }

  estimates
}

// An hour that has everything but its depths, which are worked out for many hours at once.
type Draft { surface: Surface, errors: List<Depth>, used: List<Int>, suspects: List<Suspect> }

fn Estimator.draft(self, readings: [F64?], options: Options) -> Draft? {
  if readings.all(reading => reading is none) { return none }
  var fit = Fit(@weights, readings)
  found = suspects.find(fit, @weights, @neighbors, options.thresholds)
  if options.exclude_suspects and not found.is_empty() {
    fit = Fit(@weights, without(readings, found))
  }

  Draft {
    errors: fit.standard_errors(@weights),
    used: fit.gauges(),
    surface: fit.surface,
    suspects: found,
  }
}

fn without(readings: [F64?], excluded: [Suspect]) -> List<F64?> {
  var rest = copy readings
  for suspect in excluded { rest[suspect.gauge] = none }
  rest
}

fn Draft.finish(take self, depths: [Depth]) -> Estimate {
  basins = List.filled_by(depths.size, basin => BasinRain {
    depth_mm: depths[basin],
    error_mm: @errors[basin],
  })

  Estimate { basins, used: @used, suspects: @suspects }
}
