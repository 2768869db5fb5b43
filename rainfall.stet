// Estimates each hour's rainfall over drainage basins from scattered gauges, by kriging.
//
// Gauges and basins are numbered from 0, in the order in which they're given. An hour is a list
// with an entry for each gauge: its depth in millimeters, or none if it didn't report.

pub module

must only panic explicitly
must terminate

part src/clogs
part src/groups
part src/report_rules
part src/rules
part src/runs
part src/spells
part src/used_readings
part src/without_clogs

import parallel
import ./src/depth { depth_of }
import ./src/equations { Equations }
import ./src/fit { cross_predictions }
import ./src/gauge_set { GaugeSet, is_rising }
import ./src/grid { Grid }
import ./src/hour { Hour, is_usable_hour, is_valid_hour, read_hours }
import ./src/kriging { Kriging, Outcome }
import ./src/learning
import ./src/network { Network }
import ./src/point
import ./src/problem
import ./src/settings { usual_ceiling_mm }
import ./src/square { DippingHour, are_for }
import ./src/suspects
import ./src/tables { Tables }
import ./src/ties { highest_tie, lowest_tie }
import ./src/variogram
import ./src/wettest { RunningTotals, wettest_is_known }

pub type Point = point.Point
pub type Basin = grid.Basin
pub type MapOptions = settings.MapOptions
pub type Variogram = variogram.Variogram
pub type Problem = problem.Problem
pub type Depth = depth.Depth
pub type Suspect = suspects.Suspect
pub type Thresholds = settings.Thresholds
pub type Options = settings.Options

// The mean depth over a basin, and the standard error of that.
pub data BasinRain { depth_mm: Depth, error_mm: Depth }

pub data Estimate {
  basins: List<BasinRain>,
  // The gauges that the basins' figures were worked out from, in order.
  used: List<Int>,
  // The gauges that read above the ceiling, highest first, and then those that are badly predicted
  // by the rest, worst first.
  suspects: List<Suspect>,
}

// A basin's rain over some consecutive hours.
pub data Spell {
  first_hour: Int,
  // With any blank hours, this means "at least".
  depth_mm: Depth,
  // The root of the sum of the hours' squared errors.
  error_mm: Depth,
  // The plain sum of those errors, for when the hours all miss the same way.
  greatest_error_mm: Depth,
  // The gauges that were used in any of its hours, in order.
  used: List<Int>,
  // Its hours that have no estimate, in order, and numbered as in the record.
  blank_hours: List<Int>,
}

pub data BasinReport {
  // The whole record, unless that's empty or wholly blank.
  total: Spell?,
  // The wettest spell of each duration, in the caller's order, or none if there's no such spell.
  wettest: List<Spell?>,
}

// The two totals are over the hours that count for the gauge. In those, more than 0.5 mm is
// expected of it, and it and at least two others have readings at or under the ceiling.
pub data GaugeReport {
  read_mm: F64,
  // What the other gauges predict for its place, leaving out each hour's suspects.
  expected_mm: F64,
  suspect_hours: Int,
}

pub data Report {
  // An hour with no estimate is blank.
  hours: List<Estimate?>,
  basins: List<BasinReport>,
  gauges: List<GaugeReport>,
  // The gauges that read far less than was expected, in order.
  clogged: List<Int>,
  // Each hour's suspects, just as estimating lists them, even if exclusion leaves the hour blank.
  suspects: List<List<Suspect>> = [],
}

// Learns how readings differ with distance, from all the pairs of gauges. The hours may be a long
// record, or just the one that's about to be estimated. A reading above the ceiling counts as
// missing. An hour is skipped if its readings, with the highest capped, are all within 1 mm.
pub fn learn_variogram(
  gauges: [Point],
  hours: [List<F64?>],
  ceiling_mm: F64 = usual_ceiling_mm,
) -> Variogram fails Problem {
  check_gauges(gauges)
  if not (ceiling_mm > 0.0) { fail :bad_threshold }
  learning.learn(gauges, hours, ceiling_mm)
}

fn check_gauges(gauges: [Point]) fails Problem {
  claim succeeds
    == (not gauges.is_empty()
      and every gauge in gauges { gauge.x_km.abs() <= 1e6 and gauge.y_km.abs() <= 1e6 })

  if gauges.is_empty() { fail :no_gauges }
  if gauges.find_where(gauge => not gauge.is_on_earth()) is some(gauge) { fail :bad_gauge(gauge) }
}

// The tables for one set of gauges, basins and variogram. Estimating doesn't change it.
pub type Estimator { gauge_count: Size, tables: Tables, kriging: Kriging }
  where kriging.whole.rows.height == gauge_count,
    tables.dips.gauge_count == gauge_count,
    tables.dips.basin_count == kriging.whole.basin_count

pub fn Estimator.new(
  gauges: [Point],
  basins: [Basin],
  model: Variogram,
  map: MapOptions = MapOptions {},
) -> Estimator fails Problem {
  claim if succeeds {
    result.gauge_count == gauges.size and result.basin_count() == basins.size
  }

  check_gauges(gauges)
  cells = Grid(basins, map)
  equations = Equations(gauges, model)
  tables = Tables(gauges, cells, model, equations.solution)
  kriging = Kriging(equations.network(model, tables), gauges)
  Estimator { gauge_count: gauges.size, tables, kriging }
}

// Estimates one hour. Returns none if no gauge reported, since nothing is then known.
pub fn Estimator.estimate(self, readings: [F64?], options: Options = Options {}) -> Estimate?
    fails Problem {
  claim succeeds == (are_above_zero(options.thresholds) and @accepts(readings, options))
  claim if succeeds { keeps_rules(result, readings, options, @basin_count()) }

  @estimate_hours([copy readings], options)[0]
}

// Gives exactly what `estimate` would for each hour, but is much faster for many.
pub fn Estimator.estimate_hours(
  self,
  hours: [List<F64?>],
  options: Options = Options {},
) -> List<Estimate?> fails Problem {
  claim succeeds
    == (are_above_zero(options.thresholds)
      and every readings in hours { @accepts(readings, options) })

  claim if succeeds { result.size == hours.size }
  claim if succeeds {
    every hour, readings in hours { keeps_rules(result[hour], readings, options, @basin_count()) }
  }

  if not options.thresholds.is_valid() { fail :bad_threshold }
  run_size = run_size_for(hours.size)
  var estimates = List<Estimate?>.filled(hours.size, none)
  var problems = List<Problem?>.filled(hours.size.ceil_div(run_size), none)
  parallel.each_index(problems.size, run => {
    invariant (every done in 0..run { problems[done] is none })
      == every done in 0..min(run * run_size, hours.size) { @accepts(hours[done], options) }

    invariant if every done in 0..run { problems[done] is none } {
      every done in 0..min(run * run_size, hours.size) {
        keeps_rules(estimates[done], hours[done], options, @basin_count())
      }
    }

    problems[run] = {
      @estimate_run(hours, run * run_size, options, edit estimates.chunk_up_to(run, run_size))
      none
    } catch found {
      found
    }
  })

  for found in problems {
    if found is some(first) { fail first }
  }

  estimates
}

// Reports on a storm, or on any record of consecutive hours. The durations are in hours.
pub fn Estimator.report(
  self,
  record: [List<F64?>],
  durations: [Int],
  options: Options = Options {},
) -> Report fails Problem {
  spec limits = options.thresholds
  spec has_thresholds =
    are_above_zero(limits) and limits.clog_mm > 0.0 and 0.0 < limits.clog_share <= 1.0
  spec has_durations = every duration in durations { duration >= 1 }
  claim succeeds
    == (has_thresholds
      and has_durations
      and every readings in record { @accepts(readings, options) })
  claim if not has_thresholds {
    fails :bad_threshold
  } else if not has_durations {
    fails :bad_duration(_)
  }

  claim if succeeds and @estimate_hours(record, options) returns estimates {
    @keeps_report_rules(result, estimates, durations, options)
  }

  if not options.thresholds.is_valid_for_report() { fail :bad_threshold }
  if durations.find_where(duration => duration < 1) is some(place) { fail :bad_duration(place) }
  var hours = @estimate_hours(record, options)
  suspects_by_hour = hours.map(hour => copy (hour?.suspects else []))
  gauges = @report_gauges(record, hours, options.thresholds.ceiling_mm)
  clogged = find_clogged(gauges, options.thresholds)
  if options.exclude_suspects and not clogged.is_empty() {
    @leave_out(clogged, record, options, edit hours)
  }

  basins = @report_basins(hours, durations)
  Report { hours, basins, gauges, clogged, suspects: suspects_by_hour }
}

// A record is cut into enough runs to keep the cores busy. A run's hours share one pass over the
// map.
const run_count = 48
const shortest_run = 32
const longest_run = 2048

inline fn run_size_for(hour_count: Size) -> Int {
  hour_count.ceil_div(run_count).clamp(shortest_run, longest_run)
}
