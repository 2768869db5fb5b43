// Times a full-size district: 300 gauges, 40,000 cells, 50 basins and ten years of hours.
// It then checks some of the answers, and exits with 1 if any is wrong.

import parallel
import rainfall { Estimator, MapOptions }
import random
import ./district { Record, side_km, timed }
import ../tests/common { excluding, keeping_high }
import ../tests/plain { Plain }
import ../tests/weather

const cell_km = 0.5

fn main() -> u8 {
  var rng = random.new(1)
  gauges = district.gauges(edit rng)
  basins = district.basins(edit rng)
  Record { hours, wet_hours } = district.record(edit rng, gauges)
  latest = wet_hours.last_items(500)

  model = timed("learning from ten years", () => rainfall.learn_variogram(gauges, hours))
  estimator =
    timed("building the tables", () => Estimator(gauges, basins, model, MapOptions { cell_km }))
  record = timed("estimating ten years", () => estimator.estimate_hours(hours, excluding))
  kept = timed("keeping high suspects", () => estimator.estimate_hours(hours, keeping_high))
  live =
    timed("500 wet hours, one by one", () => latest.map(hour => estimator.estimate(hours[hour])))

  var is_right = true
  for i, hour in latest { is_right &= live[i]?.suspects == record[hour]?.suspects }
  for hour, estimate in kept { is_right &= estimate?.suspects == record[hour]?.suspects }
  for hour in 0..hours.size by 97 {
    is_right &= record[hour] == estimator.estimate(hours[hour], excluding)
    is_right &= kept[hour] == estimator.estimate(hours[hour], keeping_high)
  }

  // One hour has two bad gauges, and another has dry land and a third of its gauges missing.
  var broken = weather.winter_front(edit rng, side_km).readings(edit rng, gauges, 0.05)
  (broken[10], broken[20]) = (0.0, 99.0)
  is_right &= [10, 20].all(gauge => estimator.estimate(broken, excluding)?.used.has(gauge) == false)
  is_right &= estimator.estimate(broken, keeping_high)?.used.has(20) == true
  patchy = weather.thunderstorm(edit rng, side_km).readings(edit rng, gauges, 0.3)

  // A third has so many stuck gauges that they'd hide each other, but for the ceiling.
  var stuck = weather.winter_front(edit rng, side_km).readings(edit rng, gauges, 0.05)
  stuck[..45].fill(9999.0)
  is_right &= estimator.estimate(stuck, excluding)?.used.all(gauge => gauge >= 45) == true
  checked = [(broken, excluding), (broken, keeping_high), (patchy, excluding), (stuck, excluding)]

  textbook = Plain(gauges, basins, model, cell_km)
  for i, slow in parallel.map(
    checked,
    ((readings, options)) => textbook.estimate(readings, options),
  ) {
    (readings, options) = checked[i]
    share = plain.disagreement(estimator.estimate(readings, options), slow, readings)
    Console.print("the plain version differs by {share.to_fixed(2)} of the tolerance")
    is_right &= share <= 1.0
  }

  if is_right { 0 } else { 1 }
}
