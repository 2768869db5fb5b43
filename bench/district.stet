// A made-up district at full size, and ten years of its readings.

import rainfall { Basin, Point }
import random { Rng }
import ../tests/common { square }
import ../tests/weather { RainField }

pub const side_km = 100.0
const gauge_count = 300
const hours_per_month = 730
const month_count = 120

pub fn gauges(edit rng: Rng) -> List<Point> {
  List.filled_by(gauge_count, _ => weather.anywhere(edit rng, side_km))
}

// The whole district, and 49 overlapping basins within it.
pub fn basins(edit rng: Rng) -> List<Basin> {
  var all: List<Basin> = [square(0.0, 0.0, side_km)]
  for i in 0..49 {
    center = Point { x_km: 11.0 + 13.0 * F64(i % 7), y_km: 11.0 + 13.0 * F64(i / 7) }
    all.push(weather.surveyed_basin(edit rng, center, 11.0))
  }

  all
}

pub data Record { hours: List<List<F64?>>, wet_hours: List<Int> }

// A hundred of the gauges are installed in the course of the first five years. In each month, ten
// of those that are in place are silent, and three are clogged.
pub fn record(edit rng: Rng, places: [Point]) -> Record {
  all = List.filled_by(gauge_count, gauge => gauge)
  var first_hours = List.filled(gauge_count, 0)
  for gauge in rng.sample(all, 100) {
    first_hours[gauge] = rng.below(hours_per_month * month_count / 2)
  }

  var hours = List<List<F64?>>(), wet_hours = List<Int>()
  for _ in 0..month_count {
    faulty = rng.sample(all.filter(gauge => first_hours[gauge] <= hours.size), 13)
    for _ in 0..hours_per_month {
      is_wet = rng.chance(0.2)
      if is_wet { wet_hours.push(hours.size) }
      var readings = if is_wet {
        any_rain(edit rng).readings(edit rng, places, 0.0)
      } else {
        List<F64?>.filled(gauge_count, 0.0)
      }

      for gauge in faulty[..3] { readings[gauge] = 0.0 }
      for gauge in faulty[3..] { readings[gauge] = none }
      for gauge, edit reading in readings {
        if hours.size < first_hours[gauge] or rng.chance(0.02) { reading = none }
      }

      hours.push(readings)
    }
  }

  Record { hours, wet_hours }
}

fn any_rain(edit rng: Rng) -> RainField {
  if rng.chance(0.5) {
    weather.winter_front(edit rng, side_km)
  } else {
    weather.thunderstorm(edit rng, side_km)
  }
}

pub fn timed<T: Owned, E>(job: Str, work: fn() -> T fails E) -> T fails E {
  start = Clock.monotonic()
  answer = work()
  Console.print("{job.pad_end(27)}{Clock.monotonic() - start}")
  answer
}
