// Made-up districts and storms, for which the true rain is known everywhere.

import math { tau }
import rainfall { Basin, Point }
import random { Rng }
import ./common { square }

pub fn anywhere(edit rng: Rng, side_km: F64) -> Point {
  Point { x_km: side_km * rng.float(), y_km: side_km * rng.float() }
}

// A basin of just the cell that a place is in.
pub fn cell_around(place: Point, cell_km: F64) -> Basin {
  (column, row) = ((place.x_km / cell_km).floor(), (place.y_km / cell_km).floor())
  square(column * cell_km, row * cell_km, cell_km)
}

// A ragged outline that stays between half the radius and all of it.
pub fn ragged_basin(edit rng: Rng, center: Point, radius_km: F64) -> Basin {
  Basin(List.filled_by(12, corner => {
    (angle, reach) = (tau * F64(corner) / 12.0, radius_km * (0.5 + 0.5 * rng.float()))
    Point { x_km: center.x_km + reach * angle.cos(), y_km: center.y_km + reach * angle.sin() }
  }))
}

// A winding outline of 200 corners, as a survey would give, that stays within the radius.
pub fn surveyed_basin(edit rng: Rng, center: Point, radius_km: F64) -> Basin {
  (lobes, bends) = (tau * rng.float(), tau * rng.float())
  Basin(List.filled_by(200, corner => {
    angle = tau * F64(corner) / 200.0
    winding = 0.1 * (3.0 * angle + lobes).sin() + 0.05 * (7.0 * angle + bends).sin()
    reach = radius_km * (0.8 + winding + 0.05 * rng.float())
    Point { x_km: center.x_km + reach * angle.cos(), y_km: center.y_km + reach * angle.sin() }
  }))
}

pub data Shower { center: Point, radius_km: F64, peak_mm: F64 }

// One hour's rain, at every place.
pub data RainField { steady_mm: F64, showers: List<Shower> }

// A few heavy showers, with dry land between them.
pub fn thunderstorm(edit rng: Rng, side_km: F64) -> RainField {
  showers = List.filled_by(rng.between(1, 5), _ => Shower {
    center: anywhere(edit rng, side_km),
    radius_km: 4.0 + 6.0 * rng.float(),
    peak_mm: 5.0 + 35.0 * rng.float(),
  })

  RainField { steady_mm: 0.0, showers }
}

// Rain everywhere, with broad bands that are heavier.
pub fn winter_front(edit rng: Rng, side_km: F64) -> RainField {
  showers = List.filled_by(30, _ => Shower {
    center: anywhere(edit rng, side_km),
    radius_km: 5.0 + 15.0 * rng.float(),
    peak_mm: 2.0 * rng.float(),
  })

  RainField { steady_mm: 3.0 + 3.0 * rng.float(), showers }
}

pub fn RainField.mm_at(self, place: Point) -> F64 {
  var mm = @steady_mm
  for shower in @showers {
    radii =
      (place.x_km - shower.center.x_km).hypot(place.y_km - shower.center.y_km) / shower.radius_km
    mm += shower.peak_mm * (-0.5 * radii * radii).exp()
  }

  mm
}

// What tipping buckets would report: about 5% off, in steps of 0.25 mm, and sometimes nothing.
pub fn RainField.readings(self, edit rng: Rng, gauges: [Point], missing_share: F64) -> List<F64?> {
  List<F64?>.filled_by(gauges.size, gauge => {
    caught = @mm_at(gauges[gauge]) * (0.05 * rng.normal()).exp()
    if rng.chance(missing_share) { none } else { (4.0 * caught).round() / 4.0 }
  })
}
