// Textbook ordinary kriging, which the package is checked against. It calls none of the package's
// code. It works with semivariances, drops missing gauges from the list, and solves new equations
// by Gaussian elimination for every question.

import rainfall {
  Basin, BasinRain, BasinReport, Estimate, GaugeReport, Options, Report, Spell, Point, Suspect,
  Thresholds, Variogram,
}

data Sample { gauge: Int, place: Point, mm: F64 }

// The variance is a share of the sill.
data Prediction { mm: F64, variance: F64, weights: List<F64> }

pub type Plain { gauges: List<Point>, cells: List<List<Point>>, model: Variogram }

pub fn Plain.new(gauges: [Point], basins: [Basin], model: Variogram, cell_km: F64) -> Plain {
  Plain { gauges: copy gauges, cells: basins.map(basin => cells_in(basin, cell_km)), model }
}

pub fn Plain.estimate(self, readings: [F64?], options: Options) -> Estimate? {
  var samples = @samples(readings)
  if samples.is_empty() { return none }
  ceiling_mm = options.thresholds.ceiling_mm
  under_ceiling = samples.filter(sample => sample.mm <= ceiling_mm)
  if under_ceiling.is_empty() { panic("the package refuses such an hour") }
  above_ceiling = samples
    .filter(sample => sample.mm > ceiling_mm)
    .sorted_by(sample => (-sample.mm, sample.gauge))
    .map(sample => Suspect {
      gauge: sample.gauge,
      reading_mm: sample.mm,
      expected_mm: max(Equations(@model, under_ceiling).predict([sample.place]).mm, 0.0),
    })

  suspects = above_ceiling + find_suspects(@model, under_ceiling, options.thresholds)
  if options.exclude_suspects {
    kept = suspects.filter(suspect => {
      options.keep_high_suspects
        and suspect.reading_mm > suspect.expected_mm
        and not above_ceiling.has(suspect)
    })

    left_out = suspects.filter(suspect => not kept.has(suspect))
    samples.retain(sample => not left_out.any(suspect => suspect.gauge == sample.gauge))
  }

  equations = Equations(@model, samples)
  left_out = if samples.size > 1 { leave_each_out(@model, samples) } else { [] }
  basins = @cells.map(cells => BasinRain {
    depth_mm: mean(cells, cell => max(equations.predict([cell]).mm, 0.0)),
    error_mm: standard_error(@model, samples, left_out, equations.predict(cells)),
  })

  Estimate { basins, used: samples.map(sample => sample.gauge), suspects }
}

fn Plain.samples(self, readings: [F64?]) -> List<Sample> {
  var samples = List<Sample>()
  for gauge, reading in readings {
    if reading is some(mm) { samples.push(Sample { gauge, place: @gauges[gauge], mm }) }
  }

  samples
}

pub fn Plain.report(self, record: [List<F64?>], durations: [Int], options: Options) -> Report {
  limits = options.thresholds
  var hours = record.map(readings => @estimate(readings, options))
  suspects = hours.map(hour => copy (hour?.suspects else []))
  gauges =
    List.filled_by(@gauges.size, gauge => @gauge_report(gauge, record, hours, limits.ceiling_mm))
  clogged = List.filled_by(gauges.size, gauge => gauge).filter(gauge => {
    GaugeReport { read_mm, expected_mm, .. } = gauges[gauge]
    expected_mm > tie * limits.clog_mm and tie * read_mm < limits.clog_share * expected_mm
  })

  for number, edit hour in hours {
    first = hour else continue
    if not (options.exclude_suspects and first.used.any(gauge => clogged.has(gauge))) { continue }
    left = List<F64?>.filled_by(gauges.size, gauge => {
      if first.used.has(gauge) and not clogged.has(gauge) { record[number][gauge] } else { none }
    })

    hour = @estimate(left, Options { thresholds: limits })
      .map(again => Estimate { ..again, suspects: first.suspects })
  }

  basins = List.filled_by(@cells.size, basin => basin_report(hours, basin, durations))
  Report { hours, basins, gauges, clogged, suspects }
}

fn Plain.gauge_report(
  self,
  gauge: Int,
  record: [List<F64?>],
  hours: [Estimate?],
  ceiling_mm: F64,
) -> GaugeReport {
  var report = GaugeReport { read_mm: 0.0, expected_mm: 0.0, suspect_hours: 0 }
  for hour, readings in record {
    suspects = hours[hour]?.suspects.map(suspect => suspect.gauge) else continue
    if suspects.has(gauge) { report.suspect_hours += 1 }
    under_ceiling = @samples(readings).filter(sample => sample.mm <= ceiling_mm)
    own = under_ceiling.first_where(sample => sample.gauge == gauge) else continue
    if under_ceiling.size < 3 { continue }
    others =
      under_ceiling.filter(sample => sample.gauge != gauge and not suspects.has(sample.gauge))
    expected_mm = Equations(@model, others).predict([own.place]).mm
    if expected_mm <= tie * 0.5 { continue }
    report.read_mm += own.mm
    report.expected_mm += expected_mm
  }

  report
}

// Adds up every spell afresh.
pub fn basin_report(hours: [Estimate?], basin: Int, durations: [Int]) -> BasinReport {
  wettest = durations.map(duration => {
    spells = List
      .filled_by(max(hours.size - duration + 1, 0), first => first)
      .filter_map(first => spell(hours, basin, first, duration))
    most_mm = spells.map(each => F64(each.depth_mm)).max() else return none
    copy spells.filter(each => most_mm - each.depth_mm <= tie * 0.001)[0]
  })

  BasinReport { total: spell(hours, basin, 0, hours.size), wettest }
}

pub fn spell(hours: [Estimate?], basin: Int, first_hour: Int, duration: Int) -> Spell? {
  numbers = List.filled_by(duration, i => first_hour + i)
  estimates = numbers.filter_map(hour => hours[hour])
  if estimates.is_empty() { return none }
  rains = estimates.map(estimate => estimate.basins[basin])
  Spell {
    first_hour,
    depth_mm: total(rains, rain => rain.depth_mm),
    error_mm: total(rains, rain => rain.error_mm.powi(2)).sqrt(),
    greatest_error_mm: total(rains, rain => rain.error_mm),
    used: Set.of(estimates.flat_map(estimate => estimate.used)).keys().sorted(),
    blank_hours: numbers.filter(hour => hours[hour] is none),
  }
}

// Whether two spells are the same, but for rounding in their errors' squares.
pub fn is_same_spell(a: Spell?, b: Spell?) -> Bool {
  (some(fast), some(slow)) = (a, b) else return a == b
  fast.error_mm.is_near(slow.error_mm, 1e-10 * slow.error_mm)
    and Spell { ..fast, error_mm: slow.error_mm } == slow
}

// Numbers that are within this factor of each other count as equal.
const tie = 1.000001

data Candidate { sample: Sample, score: F64, expected_mm: F64 }

fn find_suspects(model: Variogram, all: [Sample], thresholds: Thresholds) -> List<Suspect> {
  var samples = copy all, suspects = List<Suspect>()
  while samples.size >= 3 {
    left_out = leave_each_out(model, samples)
    var candidates = List<Candidate>()
    for i, sample in samples {
      own_square = (sample.mm - left_out[i].mm).powi(2) / left_out[i].variance

      // If the others all agree, rounding can take this below zero.
      others = max(squares(samples, left_out) - own_square, 0.0)
      sill = (model.sill_mm2 + others) / F64(samples.size - 1)
      expected_mm = max(left_out[i].mm, 0.0)
      miss = (sample.mm - expected_mm).abs()
      score = miss / (sill * left_out[i].variance).sqrt()
      if score > tie * thresholds.standard_errors
          and miss > tie * max(thresholds.mm, 2.0 * spread(samples, sample)) {
        candidates.push(Candidate { sample, score, expected_mm })
      }
    }

    highest = candidates.map(candidate => candidate.score).max() else break
    tied = candidates.filter(candidate => tie * candidate.score >= highest).sorted_by(candidate => {
      Sample { gauge, place, mm } = candidate.sample
      (mm, place.x_km, place.y_km, gauge)
    })

    Candidate { sample: worst, expected_mm, .. } = tied[0]
    suspects.push(Suspect { gauge: worst.gauge, reading_mm: worst.mm, expected_mm })
    samples.retain(sample => sample.gauge != worst.gauge)
  }

  suspects
}

// The range of the eight nearest readings and any as near, without the highest and the lowest.
fn spread(samples: [Sample], around: Sample) -> F64 {
  others = samples
    .filter(other => other.gauge != around.gauge)
    .sorted_by(other => distance(other.place, around.place))
  eighth_km = distance(others[min(others.size, 8) - 1].place, around.place)
  nearest = others
    .filter(other => distance(other.place, around.place) <= tie * eighth_km)
    .map(other => other.mm)
    .sorted_by(mm => mm)
  middle = nearest[1..nearest.size - 1]
  if middle.is_empty() { 0.0 } else { middle[middle.size - 1] - middle[0] }
}

fn standard_error(
  model: Variogram,
  samples: [Sample],
  left_out: [Prediction],
  basin: Prediction,
) -> F64 {
  var local = 0.0
  for i, prediction in left_out {
    share = basin.weights[i].abs() / total(basin.weights, weight => weight.abs())
    local += share * (samples[i].mm - prediction.mm).powi(2) / prediction.variance
  }

  sill = (model.sill_mm2 + squares(samples, left_out)) / F64(samples.size)
  (basin.variance * max(sill, local)).sqrt()
}

// The generalized sum of squares about the mean.
fn squares(samples: [Sample], left_out: [Prediction]) -> F64 {
  average = mean(samples, sample => sample.mm)
  var sum = 0.0
  for i, prediction in left_out {
    sum += (samples[i].mm - average) * (samples[i].mm - prediction.mm) / prediction.variance
  }

  sum
}

// Predicts each gauge's reading, which includes its own noise, from all the others.
fn leave_each_out(model: Variogram, samples: [Sample]) -> List<Prediction> {
  samples.map(sample => {
    others = samples.filter(other => other.gauge != sample.gauge)
    prediction = Equations(model, others).predict([sample.place])
    Prediction { ..prediction, variance: prediction.variance + model.nugget }
  })
}

fn distance(a: Point, b: Point) -> F64 { (a.x_km - b.x_km).hypot(a.y_km - b.y_km) }

// This is for the rain itself. A reading's noise adds half the nugget.
fn semivariance(model: Variogram, a: Point, b: Point) -> F64 {
  (1.0 - model.nugget) * (1.0 - (-distance(a, b) / model.range_km).exp())
}

// The equations, with a last row that makes the weights add up to 1, after LU factoring.
type Equations { model: Variogram, samples: List<Sample>, rows: List<List<F64>>, order: List<Int> }

fn Equations.new(model: Variogram, samples: [Sample]) -> Equations {
  n = samples.size
  var rows = List.filled(n + 1, List.filled(n + 1, 1.0)), order = List.filled_by(n + 1, i => i)
  for i in 0..n {
    for j in 0..i {
      rows[i][j] = model.nugget + semivariance(model, samples[i].place, samples[j].place)
      rows[j][i] = rows[i][j]
    }
  }

  for i in 0..=n { rows[i][i] = 0.0 }
  for k in 0..=n {
    best = k + (rows[k..].find_max_by(row => row[k].abs()) else panic("a row is left"))
    rows.swap(k, best)
    order.swap(k, best)
    pivot = copy rows[k]
    for edit row in rows[k + 1..] {
      times = row[k] / pivot[k]
      row[k] = times
      for j in k + 1..=n { row[j] -= times * pivot[j] }
    }
  }

  Equations { model, samples: copy samples, rows, order }
}

// Predicts the mean rain over some places.
fn Equations.predict(self, places: [Point]) -> Prediction {
  n = @samples.size
  var right = @samples.map(
    sample => @model.nugget / 2.0 + mean(places, place => semivariance(@model, sample.place, place))
  )
  right.push(1.0)

  var x = @order.map(i => right[i])
  for i in 0..=n {
    for j in 0..i { x[i] -= @rows[i][j] * x[j] }
  }

  for i in reverse 0..=n {
    for j in i + 1..=n { x[i] -= @rows[i][j] * x[j] }
    x[i] /= @rows[i][i]
  }

  var mm = 0.0, variance = -mean(places, a => mean(places, b => semivariance(@model, a, b)))
  for i in 0..n { mm += x[i] * @samples[i].mm }
  for i in 0..=n { variance += x[i] * right[i] }
  Prediction { mm, variance, weights: copy x[..n] }
}

// Tries the center of every cell that's near the basin.
fn cells_in(basin: Basin, cell_km: F64) -> List<Point> {
  corners = basin.rings.flatten()
  var cells = List<Point>()
  for y_km in centers(corners.map(corner => corner.y_km), cell_km) {
    // A border that runs just north of these centers runs through them.
    rings = basin.rings.map(ring => ring.map(corner => {
      if 0.0 < corner.y_km - y_km <= 1e-6 * cell_km { Point { ..corner, y_km } } else { corner }
    }))

    for x_km in centers(corners.map(corner => corner.x_km), cell_km) {
      // A center that's on a border belongs to the land just east of it.
      beside = Point { x_km: x_km + 1e-6 * cell_km, y_km }
      if rings.count(ring => encloses(ring, beside)) % 2 == 1 { cells.push(Point { x_km, y_km }) }
    }
  }

  cells
}

fn centers(kms: [F64], cell_km: F64) -> List<F64> {
  cells = kms.map(km => (km / cell_km).floor().to_int() else panic("a corner is finite")).sorted()
  List.filled_by(cells[cells.size - 1] - cells[0] + 1, i => (F64(cells[0] + i) + 0.5) * cell_km)
}

fn encloses(ring: [Point], place: Point) -> Bool {
  var inside = false
  for i, a in ring {
    b = ring[(i + 1) % ring.size]
    if (a.y_km > place.y_km) == (b.y_km > place.y_km) { continue }
    x_km = a.x_km + (b.x_km - a.x_km) * (place.y_km - a.y_km) / (b.y_km - a.y_km)
    if place.x_km < x_km { inside = not inside }
  }

  inside
}

fn total<T>(xs: [T], f: fn(T) -> F64) -> F64 {
  var sum = 0.0
  for x in xs { sum += f(x) }
  sum
}

fn mean<T>(xs: [T], f: fn(T) -> F64) -> F64 { total(xs, f) / F64(xs.size) }

// The tolerance that README.md gives for a figure that comes from these gauges: a millionth of
// their largest reading, or of 1 mm.
fn tolerance_mm(readings: [F64?], gauges: [Int]) -> F64 {
  1e-6 * max(gauges.filter_map(gauge => readings[gauge]).max() else 0.0, 1.0)
}

// The largest difference between two estimates' figures, as a share of its tolerance, so they agree
// if it's at most 1. It's infinite if their lists differ.
pub fn disagreement(a: Estimate?, b: Estimate?, readings: [F64?], ceiling_mm: F64 = 500.0) -> F64 {
  (some(fast), some(slow)) = (a, b) else return if a == b { 0.0 } else { F64.infinity() }
  if fast.used != slow.used or fast.basins.size != slow.basins.size { return F64.infinity() }
  if fast.suspects.map(named) != slow.suspects.map(named) { return F64.infinity() }

  var worst = 0.0, others = List.filled_by(readings.size, gauge => gauge)
  others.retain(gauge => readings[gauge] is some(mm) and mm <= ceiling_mm)
  for i, suspect in slow.suspects {
    others.retain(gauge => gauge != suspect.gauge)
    miss_mm = (fast.suspects[i].expected_mm - suspect.expected_mm).abs()
    worst = max(worst, miss_mm / tolerance_mm(readings, others))
  }

  allowed_mm = tolerance_mm(readings, slow.used)
  for i, rain in slow.basins {
    worst = max(worst, (fast.basins[i].depth_mm - rain.depth_mm).abs() / allowed_mm)
    worst = max(worst, (fast.basins[i].error_mm - rain.error_mm).abs() / allowed_mm)
  }

  worst
}

pub fn named(suspect: Suspect) -> (Int, F64) { (suspect.gauge, suspect.reading_mm) }
