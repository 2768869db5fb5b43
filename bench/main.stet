// Times a full-size district: 300 gauges, 10,000 square kilometers, 50 basins and a year of hours.
// It then checks one hour against the plain version, and exits with 1 if they differ.

import rainfall { Basin, Estimator, Options, Point }
import random { Rng }
import ../tests/plain { Plain }
import ../tests/weather

const side_km = 100.0
const gauge_count = 300
const hour_count = 365 * 24

fn main() -> u8 {
  var rng = random.new(1)
  gauges = List.filled_by(gauge_count, _ => weather.anywhere(edit rng, side_km))
  basins = district_basins(edit rng)

  // It rains in every hour, which is the slowest case.
  hours = List.filled_by(hour_count, hour => {
    storm = if hour % 2 == 0 {
      weather.winter_front(edit rng, side_km)
    } else {
      weather.thunderstorm(edit rng, side_km)
    }

    storm.readings(edit rng, gauges, 0.05)
  })

  var broken = copy hours[0]
  (broken[10], broken[20]) = (0.0, 99.0)
  options = Options { exclude_suspects: true }

  model = timed("learning from a year", () => rainfall.learn_variogram(gauges, hours))
  estimator = timed("building the tables", () => Estimator(gauges, basins, model))
  year = timed("estimating a year", () => estimator.estimate_hours(hours, options))
  fast = timed("estimating one hour", () => estimator.estimate(broken, options))
  slow = timed(
    "that hour, the plain way",
    () => Plain(gauges, basins, model, 1.0).estimate(broken, options),
  )

  difference_mm = plain.difference_mm(fast, slow)
  Console.print("they differ by {difference_mm} mm")
  is_right = difference_mm <= plain.tolerance_mm(broken)
    and [10, 20].all(gauge => fast?.used.has(gauge) == false)
    and year[hour_count - 1] == estimator.estimate(hours[hour_count - 1], options)
  if is_right { 0 } else { 1 }
}

// The whole district, and 49 basins within it.
fn district_basins(edit rng: Rng) -> List<Basin> {
  corners = [(0.0, 0.0), (side_km, 0.0), (side_km, side_km), (0.0, side_km)]
  var basins: List<Basin> = [Basin(corners.map(((x_km, y_km)) => Point { x_km, y_km }))]
  for i in 0..49 {
    center = Point { x_km: 11.0 + 13.0 * F64(i % 7), y_km: 11.0 + 13.0 * F64(i / 7) }
    basins.push(weather.ragged_basin(edit rng, center, 10.0))
  }

  basins
}

fn timed<T: Owned, E>(job: Str, work: fn() -> T fails E) -> T fails E {
  start = Clock.monotonic()
  answer = work()
  Console.print("{job.pad_end(26)}{Clock.monotonic() - start}")
  answer
}
