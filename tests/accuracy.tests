// The plain version shares the package's beliefs about rain. These tests don't: they compare its
// answers with what really fell in made-up storms, which follow no variogram.

import rainfall { Basin, Estimator, MapOptions, Options, Point }
import random { Rng }
import ./common { square }
import ./weather { RainField }

// Gauges are as close together as 300 would be in 10,000 square kilometers.
const side_km = 50.0
const gauge_count = 75
const basin_km = 10
const hour_count = 60

type Season = summer | winter

data Score {
  rain_mm: F64 = 0.0,
  missed_mm: F64 = 0.0,
  // These count just the basins that had real rain, since the dry ones are easy.
  wet: Int = 0,
  wet_within_two_errors: Int = 0,
  false_alarms: Int = 0,
}

fn corner(basin: Int, east_km: F64, north_km: F64) -> Point {
  Point { x_km: F64(basin % 5 * basin_km) + east_km, y_km: F64(basin / 5 * basin_km) + north_km }
}

fn numbered_basin(basin: Int) -> Basin {
  southwest = corner(basin, 0.0, 0.0)
  square(southwest.x_km, southwest.y_km, F64(basin_km))
}

fn true_depth(field: RainField, basin: Int) -> F64 {
  var total = 0.0
  for i in 0..25 {
    total += field.mm_at(corner(basin, F64(i % 5 * 2 + 1), F64(i / 5 * 2 + 1)))
  }

  total / 25.0
}

fn score(season: Season, options: Options) -> Score {
  var rng = random.new(7), total = Score {}
  gauges = List.filled_by(gauge_count, _ => weather.anywhere(edit rng, side_km))
  fields = List.filled_by(hour_count, _ => match season {
    :summer => weather.thunderstorm(edit rng, side_km)
    :winter => weather.winter_front(edit rng, side_km)
  })

  hours = fields.map(field => field.readings(edit rng, gauges, 0.05))
  model = rainfall.learn_variogram(gauges, hours)
  estimator =
    Estimator(gauges, List.filled_by(25, numbered_basin), model, MapOptions { cell_km: 2.0 })
  for hour, outcome in estimator.estimate_hours(hours, options) {
    estimate = outcome else panic("every hour has readings")
    total.false_alarms += estimate.suspects.size
    for basin, rain in estimate.basins {
      truth = true_depth(fields[hour], basin)
      miss = (rain.depth_mm - truth).abs()
      total.rain_mm += truth
      total.missed_mm += miss
      total.wet += Int(truth > 5.0)
      total.wet_within_two_errors += Int(truth > 5.0 and miss <= 2.0 * rain.error_mm)
    }
  }

  total
}

test "estimates are near the truth, their errors are honest, and sound gauges are seldom flagged" {
  total = score(each(Season.all), Options { exclude_suspects: each(false, true) })
  expect total.missed_mm < 0.15 * total.rain_mm
  expect total.wet > 100 and F64(total.wet_within_two_errors) > 0.9 * F64(total.wet)
  expect total.false_alarms < gauge_count * hour_count / 200
}
