// Finds the gauges that are badly predicted by all the others.

import ./fit { Fit }
import ./point { Point }
import ./tables { Depth }
import ./weights { Weights }

// `expected_mm` is what the other gauges predict, leaving out any worse suspects.
pub data Suspect { gauge: Int, reading_mm: F64, expected_mm: Depth }

// A gauge is suspect only if it misses its prediction by more than both of these.
pub data Thresholds {
  standard_errors: F64 = 4.0,
  // This keeps a tip or two of a bucket from being flagged in an hour that's nearly dry.
  mm: F64 = 1.0,
}

pub fn Thresholds.is_valid(self) -> Bool { @standard_errors > 0.0 and @mm > 0.0 }

// Of two gauges that disagree, there's no telling which is wrong.
const fewest_gauges = 3

// Gauges under a thunderstorm miss their predictions by far more than the dry ones around it do,
// and setting them aside in turn would erase the storm. So a suspect's miss also has to be this
// many times the spread of its nearest neighbors' readings.
const spread_multiple = 2.0
const neighbor_count = 8

// For each gauge, all the others, nearest first.
pub type Neighbors { by_gauge: List<List<Int>> }

pub fn Neighbors.new(gauges: [Point]) -> Neighbors {
  all = List.filled_by(gauges.size, gauge => gauge)
  by_gauge = all.map(gauge => {
    distances = gauges.map(other => other.distance_km(gauges[gauge]))
    all.filter(other => other != gauge).sorted_by(other => distances[other])
  })

  Neighbors { by_gauge }
}

// Returns the suspects, worst first. A bad gauge spoils its neighbors' predictions too, so each
// suspect is set aside before the next is looked for.
pub fn find(
  fit: Fit,
  weights: Weights,
  neighbors: Neighbors,
  thresholds: Thresholds,
) -> List<Suspect> {
  var suspects = List<Suspect>()
  var next = worst(fit, weights, neighbors, thresholds)
  if next is none { return suspects }

  var rest = copy fit
  while next is some(gauge) {
    reading_mm = rest.readings[gauge] else panic("a suspect has a reading")
    suspects.push(Suspect { gauge, reading_mm, expected_mm: max(rest.remove(weights, gauge), 0.0) })
    next = worst(rest, weights, neighbors, thresholds)
  }

  suspects
}

fn worst(fit: Fit, weights: Weights, neighbors: Neighbors, thresholds: Thresholds) -> Int? {
  if fit.gauge_count() < fewest_gauges { return none }

  var found: Int? = none, highest_score = thresholds.standard_errors
  for gauge, reading in fit.readings {
    reading_mm = reading else continue
    expected_mm = max(reading_mm - fit.excess_mm(gauge), 0.0)
    miss_mm = (reading_mm - expected_mm).abs()
    if not exceeds(miss_mm, thresholds.mm) { continue }

    score = miss_mm / fit.prediction_error_mm(weights, gauge)
    if exceeds(score, highest_score)
        and exceeds(miss_mm, spread_multiple * neighbors.spread_mm(gauge, fit.readings)) {
      found = gauge
      highest_score = score
    }
  }

  found
}

// Readings come in steps, so exact ties are common, and rounding mustn't decide them. A miss that
// ties with a threshold isn't suspect, and of two gauges that tie, the first is taken.
fn exceeds(a: F64, b: F64) -> Bool { a > b * (1.0 + 1e-6) }

// The range of the nearest readings. The highest and the lowest are left out, so that two bad
// gauges side by side don't excuse each other.
fn Neighbors.spread_mm(self, gauge: Int, readings: [F64?]) -> F64 {
  var nearest = List<F64>()
  for other in @by_gauge[gauge] {
    if readings[other] is some(mm) { nearest.push(mm) }
    if nearest.size == neighbor_count { break }
  }

  nearest.sort_by(mm => mm)
  if nearest.size < 3 { 0.0 } else { nearest[nearest.size - 2] - nearest[1] }
}
