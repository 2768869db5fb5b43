// Checks gauges and readings where they come in.

import ./hour { is_valid_hour }
import ./point { Point }
import ./problem { Problem }

// This only keeps sums of squares from overflowing. A reading that's merely absurd, such as 9999,
// is accepted, and is left to the check for suspects.
const largest_mm = 1e100

pub fn check_gauges(gauges: [Point]) fails Problem {
  if gauges.is_empty() { fail :no_gauges }
  if gauges.find_where(gauge => not gauge.is_on_earth()) is some(gauge) { fail :bad_gauge(gauge) }
}

pub fn check_hours(hours: [List<F64?>], gauge_count: Size) fails Problem {
  claim succeeds == every readings in hours { is_valid_hour(readings, gauge_count) }

  for hour, readings in hours {
    if readings.size != gauge_count { fail :wrong_reading_count(hour) }
    for gauge, reading in readings {
      if reading is some(mm) and not (0.0 <= mm <= largest_mm) { fail :bad_reading(hour, gauge) }
    }
  }
}
