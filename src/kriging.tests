import random { Rng }
import ./gauge_set { GaugeSet }
import ./grid { Grid }
import ./helpers { solved }
import ./matrix { Matrix }
import ./settings { MapOptions }
import ../tests/drawn { District, any_district, any_rain, cell_km, side_km }
import ../tests/weather

type Count = Int where 4 <= it <= 40

fn any_kriging(edit rng: Rng, count: Size) -> (Kriging, List<Point>) {
  District { gauges, basins, model } = any_district(edit rng, count)
  (_, whole) = solved(gauges, Grid(basins, MapOptions { cell_km }), model)
  (Kriging(whole, gauges), gauges)
}

// Gauge 0 always reports, and is wet. One gauge is clogged, and one reads far too much.
fn any_faulty_hour(edit rng: Rng, gauges: [Point], absent: [Int]) -> Hour {
  rain = any_rain(edit rng)
  var readings = rain.readings(edit rng, gauges, 0.1)
  for mm in [0.0, 50.0 * rng.float()] { readings[rng.below(gauges.size)] = mm }
  for gauge in absent { readings[gauge] = none }
  readings[0] = rain.mm_at(gauges[0]) + 0.25
  Hour.of(readings, 0, gauges.size)
}

fn any_absent(edit rng: Rng, count: Size) -> (List<Int>, GaugeSet) {
  gauges = rng.sample(List.filled_by(count - 1, i => i + 1), rng.below(count))
  (gauges, set_of(gauges, count))
}

fn set_of(gauges: [Int], count: Size) -> GaugeSet {
  var set = GaugeSet.empty(count)
  for gauge in gauges { set.add(gauge) }
  set
}

fn expect_little_noise(seed: u32, count: Size) {
  var rng = random.new(seed)
  (kriging, gauges) = any_kriging(edit rng, count)
  (absent, set) = any_absent(edit rng, count)
  (whole, shared) = (kriging.whole, kriging.whole.without(set))
  reported = any_faulty_hour(edit rng, gauges, absent)

  // Taking out the lowest or the highest reading changes the most.
  var fit = Fit(shared, reported, shared.sums(reported))
  end_mm = if rng.chance(0.5) { reported.lowest_mm } else { reported.highest_mm }
  if reported.reading_count > 1
      and rng.chance(0.7)
      and reported.readings_mm.find(end_mm) is some(gauge) {
    fit.remove(gauge)
  }

  (hour, quick) = (fit.hour, fit.unrounded())
  standard = Fit(whole, hour, whole.sums(hour)).unrounded()

  allowed = whole.noise / 10.0 * if hour.is_even() { 1.0 } else { fit.source_mm / hour.range_mm() }
  for gauge, mm in standard.filled_mm {
    expect quick.filled_mm[gauge].is_near(mm, allowed * hour.range_mm())
  }

  for basin in 0..3 {
    expect quick.means_mm[basin].is_near(standard.means_mm[basin], allowed * hour.range_mm())
    expect (quick.errors_mm[basin] / standard.errors_mm[basin]).is_near(1.0, allowed)
  }
}

test "the order of removals changes a figure by under a tenth of the noise allowed for" (
  seed: u32,
  count: Count,
) {
  expect_little_noise(seed, count)
}

test "with 300 gauges, the order of removals stays under a tenth of the noise allowed for" {
  expect_little_noise(u32(each(0..4)), 300)
}

test "removing gauges a few at a time adds little noise to dry hours or to suspects' scores" (
  seed: u32,
  count: Count,
) {
  expect_little_noise_throughout(seed, count)
}

test "the noise allowed for is enough where suspects leave far smaller squares behind" {
  // This seed fails if `Fit.magnification` leaves out `source_mm`. Find another that does if you
  // change how districts or hours are drawn.
  expect_little_noise_throughout(4009586061, 27)
}

fn expect_little_noise_throughout(seed: u32, count: Size) {
  var rng = random.new(seed)
  (kriging, gauges) = any_kriging(edit rng, count)
  (absent, _) = any_absent(edit rng, count)
  whole = kriging.whole
  var shared = copy whole, gone = GaugeSet.empty(count)
  for few in absent.chunks(2) {
    for gauge in few { gone.add(gauge) }
    shared = shared.without(gone)
  }

  hour = any_faulty_hour(edit rng, gauges, absent)
  allowed = whole.noise / 10.0
  variances = whole.basin_diagonal(hour.missing)
  for basin, variance in shared.basin_diagonal(hour.missing) {
    expect (variance / variances[basin]).sqrt().is_near(1.0, allowed)
  }

  var quick = Fit(shared, hour, shared.sums(hour)), standard = Fit(whole, hour, whole.sums(hour))
  while quick.hour.reading_count >= 3 {
    left = quick.hour.missing.others()
    for gauge in left {
      expect quick.excess_mm(gauge).is_near(standard.excess_mm(gauge), allowed * quick.source_mm)
      expect (quick.prediction_error_mm(gauge) / standard.prediction_error_mm(gauge)).is_near(
        1.0,
        allowed * quick.magnification(),
      )
    }

    next = left[rng.below(left.size)]
    quick.remove(next)
    standard.remove(next)
  }
}

// The figures come from the whole network, with the gauges that aren't used removed by number. That
// defines the answer, so its own doubts don't count.
fn Kriging.in_standard_order(self, hour: Hour, options: Options) -> Outcome {
  var rounding = Rounding(@whole.noise)
  if hour.is_even() {
    return Outcome { figures: Figures.of_even(@whole, hour, edit rounding) }
  }

  var rest = Fit(@whole, hour, @whole.sums(hour))
  found = suspects.remove_all(edit rest, @neighbors, options.thresholds, edit rounding)
  var used = copy hour
  for suspect in found {
    is_kept = options.keep_high_suspects and suspect.reading_mm > suspect.expected_mm
    if options.exclude_suspects and not is_kept { used.remove(suspect.gauge) }
  }

  Outcome { figures: Fit(@whole, used, @whole.sums(used)).figures(edit rounding), suspects: found }
}

test "the quick way gives exactly what the standard order does" (
  seed: u32,
  count: Count,
  exclude_suspects: Bool,
  keep_high_suspects: Bool,
) {
  var rng = random.new(seed)
  (kriging, gauges) = any_kriging(edit rng, count)
  (absent, set) = any_absent(edit rng, count)
  shared = kriging.whole.without(set)
  options = Options {
    exclude_suspects,
    keep_high_suspects,
    thresholds: Thresholds { standard_errors: 2.0 },
  }

  for _ in 0..10 {
    hour = any_faulty_hour(edit rng, gauges, absent)
    expect kriging.work_out(shared, hour, shared.sums(hour), options)
      == kriging.in_standard_order(hour, options)
  }
}

// Real rounding errors almost never decide a figure, so the test above would pass with no doubts at
// all. Here the sums are spoiled on purpose, by less than a noise that's been raised to allow for
// it.
test "a close call is done again in the standard order" {
  var rng = random.new(u32(each(0..4)))
  (exact, gauges) = any_kriging(edit rng, 20)
  absent = [3, 11]
  noise = each(1e-8, 1e-3)
  kriging = Kriging(Network(exact.whole.rows, exact.whole.diagonal, 3, 1.0, noise), gauges)
  spoiled = Network(exact.whole.rows, exact.whole.diagonal, 3, 1.0 + noise / 10.0, noise)
    .without(set_of(absent, 20))
  options = Options {
    exclude_suspects: each(false, true),
    keep_high_suspects: each(false, true),
    thresholds: Thresholds { standard_errors: 2.0 },
  }

  for _ in 0..100 {
    wet = any_faulty_hour(edit rng, gauges, absent)
    sums = spoiled.sums(wet).map(sum => sum * (1.0 + noise / 10.0))
    expect kriging.work_out(spoiled, wet, sums, options) == kriging.in_standard_order(wet, options)

    dry = Hour.of(
      List<F64?>.filled_by(20, gauge => if wet.readings_mm[gauge].is_nan() { none } else { 0.0 }),
      0,
      20,
    )
    expect kriging.work_out(spoiled, dry, [], options) == kriging.in_standard_order(dry, options)
  }
}

test "a close call is done again in an hour with readings above the ceiling" {
  var rng = random.new(u32(each(0..4)))
  (exact, gauges) = any_kriging(edit rng, 20)
  (rows, diagonal, absent) = (exact.whole.rows, exact.whole.diagonal, [3, 11])
  kriging = Kriging(Network(rows, diagonal, 3, 1.0, 1e-3), gauges)
  spoiled_rows = Matrix.of(rows.height, rows.width, (i, j) => rows.at(i, j) * (1.0 - 1e-5))
  spoiled = Network(spoiled_rows, diagonal, 3, 1.0, 1e-3).without(set_of(absent, 20))
  options = Options { exclude_suspects: each(false, true), keep_high_suspects: each(false, true) }

  var readings = weather.winter_front(edit rng, side_km).readings(edit rng, gauges, 0.0)
  (readings[3], readings[11], readings[5], readings[17]) = (none, none, 9999.0, 999.9)
  hour = Hour.of(readings, 0, 20)
  expect kriging.work_out(spoiled, hour, spoiled.sums(hour), options)
    == kriging.work_out(kriging.whole, hour, kriging.whole.sums(hour), options)
}

test "a close call is done again after a suspect is taken out of the whole network" {
  var rng = random.new(u32(each(0..4)))
  (exact, gauges) = any_kriging(edit rng, 20)
  kriging = Kriging(Network(exact.whole.rows, exact.whole.diagonal, 3, 1.0, 1e-3), gauges)
  readings = List<F64?>.filled_by(20, gauge => if gauge == 0 {
    0.0
  } else {
    60.0 + gauges[gauge].x_km / 2.0
  })

  hour = Hour.of(readings, 0, 20)

  options = Options { exclude_suspects: true, keep_high_suspects: each(false, true) }
  sums = kriging.whole.sums(hour).map(sum => sum * 1.0001)
  outcome = kriging.work_out(kriging.whole, hour, sums, options)
  expect outcome.suspects[0].gauge == 0
  expect outcome.figures == kriging.in_standard_order(hour, options).figures
}

test "finding no suspects is in doubt if the noise could have hidden one" {
  var rng = random.new(1)
  (kriging, gauges) = any_kriging(edit rng, 20)
  hour = Hour.of(List<F64?>.filled_by(20, _ => 0.1 * rng.float()), 0, 20)
  noise = each(1e-12, 1e-6)
  var fit = kriging.standard_fit(hour), rounding = Rounding(noise)
  expect suspects.remove_all(edit fit, Neighbors(gauges), Thresholds {}, edit rounding).is_empty()
  expect rounding.has_doubt == (noise == 1e-6)
}
