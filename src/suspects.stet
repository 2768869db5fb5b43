// Finds the gauges that are badly predicted by all the others.

must only panic explicitly

import parallel
import ./depth { Depth, depth_of }
import ./fit { Fit }
import ./hour { Hour }
import ./matrix { greater, lesser }
import ./point { Point }
import ./rounding { Rounding }
import ./settings { Thresholds }
import ./ties { highest_tie }

// `expected_mm` is what the other gauges predict. That leaves out every reading above the ceiling,
// and for a suspect that isn't above it, any worse suspects too.
pub data Suspect { gauge: Int, reading_mm: F64, expected_mm: Depth }

pub fn Suspect.is_high(self) -> Bool { @reading_mm > @expected_mm }

// Returns the gauges that read above the ceiling, highest first and then by number. `expected_mm`
// has a prediction for each of them.
pub fn above_ceiling(hour: Hour, ceiling_mm: F64, expected_mm: [F64]) -> List<Suspect> {
  proved require not hour.readings_mm.is_empty(), expected_mm.size == hour.missing.gauge_count

  claim are_from(result, hour) and start_with_above_ceiling(result, hour, ceiling_mm)
  claim every suspect in result { suspect.reading_mm > ceiling_mm }

  var found = List<Suspect>()
  for gauge, mm in expected_mm {
    invariant every suspect in found { suspect.gauge < gauge and suspect.reading_mm > ceiling_mm }
    invariant every done in 0..gauge {
      if hour.has_above(done, ceiling_mm) { names(found, done) }
    }

    invariant every j in 0..found.size {
      every i in 0..j { is_higher(found[i], found[j]) }
    }

    reading_mm = hour.readings_mm[gauge]
    if reading_mm > ceiling_mm {
      place = found.find_where(other => other.reading_mm < reading_mm) else found.size
      found.insert(place, Suspect { gauge, reading_mm, expected_mm: depth_of(mm) })
    }
  }

  found
}

// Every reading above the ceiling is listed. Those come first, by depth and then by number.
pub spec fn start_with_above_ceiling(suspects: [Suspect], hour: Hour, ceiling_mm: F64) -> Bool {
  (every gauge in 0..hour.missing.gauge_count {
    if hour.has_above(gauge, ceiling_mm) { names(suspects, gauge) }
  })
    and every j, later in suspects {
      every i in 0..j {
        if later.reading_mm > ceiling_mm { is_higher(suspects[i], later) }
      }
    }
}

spec fn is_higher(a: Suspect, b: Suspect) -> Bool {
  a.reading_mm > b.reading_mm or (a.reading_mm == b.reading_mm and a.gauge < b.gauge)
}

// Of two gauges that disagree, there's no telling which is wrong.
pub const fewest_gauges = 3

// Gauges under a thunderstorm miss their predictions by far more than the dry ones around it do,
// and setting them aside in turn would erase the storm. So a suspect's miss also has to be this
// many times the spread of its nearest neighbors' readings.
const spread_multiple = 2.0
const neighbor_count = 8

// For each gauge, its place, and all the others, nearest first.
pub type Neighbors { places: List<Point>, pub readonly by_gauge: List<List<u32>> }
  where places.size == by_gauge.size
  claim every others in @by_gauge {
    every other in others { other < @by_gauge.size }
  }

pub fn Neighbors.new(gauges: [Point]) -> Neighbors {
  claim result.by_gauge.size == gauges.size

  if gauges.size > u32.max_value() { panic("a table fits in memory") }
  by_gauge = parallel.filled_by(gauges.size, gauge => {
    // Floats that aren't negative are in the same order as their bits.
    distances = gauges.map(other => Int.wrap(other.distance_km(gauges[gauge]).bits()))
    var others = List.filled_by(gauges.size - 1, i => u32(i + Int(i >= gauge)))
    others.sort_by_int(other => distances[other])
    others
  })

  Neighbors { places: copy gauges, by_gauge }
}

// Returns the suspects, worst first. A bad gauge spoils its neighbors' predictions too, so each
// suspect is set aside before the next is looked for.
// They're all left out of the fit.
pub fn remove_all(
  edit fit: Fit,
  neighbors: Neighbors,
  thresholds: Thresholds,
  edit rounding: Rounding,
) -> List<Suspect> {
  proved require neighbors.by_gauge.size == fit.hour.missing.gauge_count
  claim are_set_aside(result, (old fit).hour, fit.hour)
  claim result.size < (old fit).hour.reading_count

  var suspects = List<Suspect>()
  while worst(fit, neighbors, thresholds, edit rounding) is some(gauge) {
    invariant are_set_aside(suspects, (old fit).hour, fit.hour)
    decreases fit.hour.reading_count

    reading_mm = fit.hour.readings_mm[gauge]
    fit.remove(gauge)
    expected_mm = depth_of(fit.rounded_prediction_mm(gauge, edit rounding))
    suspects.push(Suspect { gauge, reading_mm, expected_mm })
  }

  suspects
}

// Each suspect is listed once, with its reading in the hour, and `rest` has all the other readings.
pub spec fn are_set_aside(suspects: [Suspect], hour: Hour, rest: Hour) -> Bool {
  are_from(suspects, hour)
    and rest.is_part_of(hour)
    and every gauge in 0..hour.missing.gauge_count {
      rest.has(gauge) == (hour.has(gauge) and not names(suspects, gauge))
    }
}

pub spec fn are_from(suspects: [Suspect], hour: Hour) -> Bool {
  (every suspect in suspects {
    hour.has(suspect.gauge) and hour.readings_mm.get(suspect.gauge) == suspect.reading_mm
  })
    and every j in 0..suspects.size {
      every i in 0..j { suspects[i].gauge != suspects[j].gauge }
    }
}

pub spec fn names(suspects: [Suspect], gauge: Int) -> Bool {
  suspects.any(suspect => suspect.gauge == gauge)
}

fn worst(fit: Fit, neighbors: Neighbors, thresholds: Thresholds, edit rounding: Rounding) -> Int? {
  proved require neighbors.by_gauge.size == fit.hour.missing.gauge_count
  claim if result is some(gauge) {
    fit.hour.has(gauge) and fit.hour.reading_count >= fewest_gauges
  }

  if fit.hour.reading_count < fewest_gauges { return none }

  rounding.allow_for(fit.source_mm / thresholds.mm + fit.magnification(), fit.hour.range_mm())

  // This is the order in which ties are settled. A gauge's number comes last, since it depends on
  // how the caller listed them.
  outliers = fit.outliers(thresholds.mm, thresholds.standard_errors).sorted_by(gauge => {
    place = neighbors.places[gauge]
    (fit.hour.readings_mm[gauge], place.x_km, place.y_km, gauge)
  })

  // Going backward ends on the first gauge that ties with the highest score.
  var found: Int? = none, highest_score = 0.0
  for gauge in reverse outliers {
    reading_mm = fit.hour.readings_mm[gauge]
    expected_mm = max(reading_mm - fit.excess_mm(gauge), 0.0)
    miss_mm = (reading_mm - expected_mm).abs()
    if not exceeds(edit rounding, miss_mm, thresholds.mm) { continue }

    score = miss_mm / fit.prediction_error_mm(gauge)
    if exceeds(edit rounding, score, thresholds.standard_errors)
        and not exceeds(edit rounding, highest_score, score)
        and exceeds(
          edit rounding,
          miss_mm,
          spread_multiple * neighbors.spread_mm(gauge, fit.hour.readings_mm),
        ) {
      found = gauge
      highest_score = max(highest_score, score)
    }
  }

  found
}

// A tie doesn't count, so a miss that ties with a threshold isn't suspect.
fn exceeds(edit rounding: Rounding, a: F64, b: F64) -> Bool {
  rounding.is_greater(a, highest_tie(b))
}

// The range of the nearest readings, and of any that tie with the last of those. The highest and
// the lowest are left out, so that two bad gauges side by side don't excuse each other.
fn Neighbors.spread_mm(self, gauge: Int, readings_mm: [F64]) -> F64 {
  require 0 <= gauge < @by_gauge.size <= readings_mm.size

  var lowest = F64.infinity(), next_lowest = lowest, highest = 0.0, next_highest = 0.0, count = 0
  var reach_km: F64? = none
  for other in @by_gauge[gauge] {
    mm = readings_mm[other]
    if mm.is_nan() { continue }
    if reach_km is some(km) and @places[other].distance_km(@places[gauge]) > km { break }
    (lowest, next_lowest) = (lesser(mm, lowest), lesser(greater(mm, lowest), next_lowest))
    (highest, next_highest) = (greater(mm, highest), greater(lesser(mm, highest), next_highest))
    count += 1
    if count == neighbor_count {
      reach_km = highest_tie(@places[other].distance_km(@places[gauge]))
    }
  }

  if count < 3 { 0.0 } else { next_highest - next_lowest }
}
