// Districts and hours that are drawn at random.

import rainfall { Basin, Options, Point, Thresholds, Variogram }
import random { Rng }
import ./weather { RainField }

// That's up to three panels, so each blocked step has a first, a middle and a last.
pub type Count = Int where 1 <= it <= 24

pub const side_km = 30.0
pub const cell_km = 1.5

pub data District { gauges: List<Point>, basins: List<Basin>, model: Variogram }

// Some gauges share a site. The variograms run from pure noise to nearly singular.
pub fn any_district(edit rng: Rng, count: Size) -> District {
  var gauges = List<Point>()
  for _ in 0..count {
    gauges.push(
      if rng.chance(0.15) and rng.choice(gauges) is some(twin) {
        twin
      } else {
        weather.anywhere(edit rng, side_km)
      }
    )
  }

  basins = List.filled_by(3, _ => {
    center = weather.anywhere(edit rng, side_km)
    weather.ragged_basin(edit rng, center, 3.0 + 3.0 * rng.float())
  })

  range_km = [0.01, 3.0, 15.0, 60.0, 1e5][rng.below(5)]
  nugget = [0.0, 0.02, 0.3, 1.0][rng.below(4)]
  District { gauges, basins, model: Variogram(0.1 + rng.float(), range_km, nugget) }
}

pub fn any_rain(edit rng: Rng) -> RainField {
  if rng.chance(0.5) {
    weather.thunderstorm(edit rng, side_km)
  } else {
    weather.winter_front(edit rng, side_km)
  }
}

// Some readings are missing, and up to two are wrong.
pub fn any_hour(edit rng: Rng, gauges: [Point]) -> List<F64?> {
  rain = any_rain(edit rng)
  missing_share = [0.0, 0.1, 0.5, 0.9][rng.below(4)]
  var readings = rain.readings(edit rng, gauges, missing_share)
  for _ in 0..rng.below(3) {
    readings[rng.below(gauges.size)] = [0.0, 60.0, 9999.0][rng.below(3)] * (1.0 + rng.float())
  }

  readings
}

// A low ceiling cuts through ordinary storms.
pub type Ceiling = off | usual | low

pub table depth_mm(ceiling: Ceiling) -> F64 {
  :off   => F64.infinity()
  :usual => 500.0
  :low   => 6.0
}

pub fn options_with(
  ceiling: Ceiling,
  exclude_suspects: Bool,
  keep_high_suspects: Bool = false,
) -> Options {
  Options {
    exclude_suspects,
    keep_high_suspects,
    thresholds: Thresholds { ceiling_mm: depth_mm(ceiling) },
  }
}

// An hour whose readings are all above the ceiling is refused, so this gives it a dry gauge.
pub fn usable(take readings: List<F64?>, ceiling: Ceiling) -> List<F64?> {
  if readings.filter_map(reading => reading).min() is some(mm) and mm > depth_mm(ceiling) {
    readings[0] = 0.0
  }

  readings
}
