// Estimates each hour's rainfall over drainage basins from scattered gauges, by kriging.
//
// Gauges and basins are numbered from 0, in the order in which they're given. An hour is a list
// with an entry for each gauge: its depth in millimeters, or none if it didn't report.

pub module

import parallel
import ./src/equations { Equations }
import ./src/grid { Grid }
import ./src/hour { Hour, is_valid_hour, read_hours }
import ./src/kriging { Kriging, Outcome }
import ./src/learning
import ./src/network { Network }
import ./src/point
import ./src/problem
import ./src/square { Storm }
import ./src/suspects { Neighbors }
import ./src/tables { Tables }
import ./src/variogram

pub type Point = point.Point
pub type Basin = grid.Basin
pub type MapOptions = grid.MapOptions
pub type Variogram = variogram.Variogram
pub type Problem = problem.Problem
pub type Depth = tables.Depth
pub type Suspect = suspects.Suspect
pub type Thresholds = suspects.Thresholds
pub type Options = kriging.Options

// The mean depth over a basin, and the standard error of that.
pub data BasinRain { depth_mm: Depth, error_mm: Depth }

pub data Estimate {
  basins: List<BasinRain>,
  // The gauges that the basins' figures were worked out from, in order.
  used: List<Int>,
  // The gauges that are badly predicted by all the others, worst first.
  suspects: List<Suspect>,
}

// Learns how readings differ with distance, from all the pairs of gauges. The hours may be a long
// record, or just the one that's about to be estimated.
pub fn learn_variogram(gauges: [Point], hours: [List<F64?>]) -> Variogram fails Problem {
  check_gauges(gauges)
  learning.learn(gauges, hours)
}

fn check_gauges(gauges: [Point]) fails Problem {
  if gauges.is_empty() { fail :no_gauges }
  if gauges.find_where(gauge => not gauge.is_on_earth()) is some(gauge) { fail :bad_gauge(gauge) }
}

// The tables for one set of gauges, basins and variogram. Estimating doesn't change it.
pub type Estimator { gauge_count: Size, tables: Tables, kriging: Kriging }

pub fn Estimator.new(
  gauges: [Point],
  basins: [Basin],
  model: Variogram,
  map: MapOptions = MapOptions {},
) -> Estimator fails Problem {
  claim if succeeds { result.gauge_count == gauges.size }

  check_gauges(gauges)
  cells = Grid(basins, map)
  equations = Equations(gauges, model)
  tables = Tables(gauges, cells, model, equations.solution)
  kriging = Kriging { whole: equations.network(model, tables), neighbors: Neighbors(gauges) }
  Estimator { gauge_count: gauges.size, tables, kriging }
}

// Estimates one hour. Returns none if no gauge reported, since nothing is then known.
pub fn Estimator.estimate(self, readings: [F64?], options: Options = Options {}) -> Estimate?
    fails Problem {
  claim succeeds == (are_above_zero(options.thresholds) and is_valid_hour(readings, @gauge_count))
  tested claim if succeeds { accounts_for(result, readings, options) }

  @estimate_hours([copy readings], options)[0]
}

// Gives exactly what `estimate` would for each hour, but is much faster for many.
pub fn Estimator.estimate_hours(
  self,
  hours: [List<F64?>],
  options: Options = Options {},
) -> List<Estimate?> fails Problem {
  claim succeeds
    == (are_above_zero(options.thresholds)
      and every readings in hours { is_valid_hour(readings, @gauge_count) })

  claim if succeeds { result.size == hours.size }
  tested claim if succeeds {
    every hour, readings in hours { accounts_for(result[hour], readings, options) }
  }

  if not options.thresholds.is_valid() { fail :bad_threshold }
  run_size = hours.size.ceil_div(run_count).clamp(shortest_run, longest_run)
  var estimates = List<Estimate?>.filled(hours.size, none)
  var problems = List<Problem?>.filled(hours.size.ceil_div(run_size), none)
  parallel.each_index(problems.size, run => {
    invariant (every done in 0..run { problems[done] is none })
      == every done in 0..min(run * run_size, hours.size) {
        is_valid_hour(hours[done], @gauge_count)
      }

    problems[run] = {
      @estimate_run(hours, run * run_size, options, edit estimates.chunk_up_to(run, run_size))
      none
    } catch found {
      found
    }
  })

  for found in problems {
    if found is some(first) { fail first }
  }

  estimates
}

// A record is cut into enough runs to keep the cores busy. A run's storms share one pass over the
// map, and a group of its hours, which fits in a core's cache, shares one pass over the network.
const run_count = 48
const shortest_run = 32
const longest_run = 2048
const group_size = 64

// An hour that still needs its dips.
type Waiting { position: Int, means_mm: List<F64> }

// Fills in the estimates for the record's hours from `start` on. They have to begin as none.
fn Estimator.estimate_run(
  self,
  record: [List<F64?>],
  start: Size,
  options: Options,
  edit estimates: [Estimate?],
) fails Problem {
  require start + estimates.size <= record.size

  claim succeeds
    == every number in start..start + estimates.size { is_valid_hour(record[number], @gauge_count) }

  end = start + estimates.size
  var storms = List<Storm>(), waiting = List<Waiting>(), shared: Network? = none
  for first in start..end by group_size {
    hours = read_hours(record, first, min(first + group_size, end), @gauge_count)
    @kriging.share(edit shared, hours)
    network = shared else @kriging.whole
    var all_sums = network.sums_of_all(hours)
    for i, hour in hours {
      if hour.reading_count == 0 { continue }
      position = first + i - start

      Outcome { figures, suspects: found } =
        @kriging.work_out(network, hour, all_sums[i].take(), options)
      basins = List.filled_by(network.basin_count, basin => BasinRain {
        depth_mm: max(figures.means_mm[basin], 0.0),
        error_mm: figures.errors_mm[basin],
      })

      if @tables.dips.storm(figures.filled_mm) is some(storm) {
        storms.push(storm)
        waiting.push(Waiting { position, means_mm: figures.means_mm })
      }

      used = @gauges_used(hour, if options.exclude_suspects { found } else { [] })
      estimates[position] = Estimate { basins, used, suspects: found }
    }
  }

  for i, dips_mm in @tables.dips.find(storms) {
    edit estimate = estimates[waiting[i].position] else panic("a storm has an estimate")
    for basin, edit rain in estimate.basins {
      rain.depth_mm = @tables.depth(basin, waiting[i].means_mm[basin], dips_mm[basin], storms[i])
    }
  }
}

fn Estimator.gauges_used(self, hour: Hour, excluded: [Suspect]) -> List<Int> {
  if excluded.is_empty() { return hour.missing.others() }
  var unused = copy hour.missing
  for suspect in excluded { unused.add(suspect.gauge) }
  unused.others()
}

// The claims above are written in terms of these definitions.

spec fn are_above_zero(limits: Thresholds) -> Bool {
  limits.standard_errors > 0.0 and limits.mm > 0.0
}

// There's an estimate exactly when some gauge reported, and it lists the right gauges.
spec fn accounts_for(outcome: Estimate?, readings: [F64?], options: Options) -> Bool {
  (outcome is not none) == (any reading in readings { reading is not none })
    and if outcome is some(estimate) {
      lists_used(estimate.used, estimate.suspects, readings, options)
    }
}

spec fn lists_used(used: [Int], found: [Suspect], readings: [F64?], options: Options) -> Bool {
  (every i in 1..used.size { used[i - 1] < used[i] })
    and (every gauge in used { 0 <= gauge < readings.size })
    and every gauge, reading in readings {
      used.has(gauge)
        == (reading is not none
          and not (options.exclude_suspects and found.any(suspect => suspect.gauge == gauge)))
    }
}
