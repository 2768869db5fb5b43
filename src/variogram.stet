// How readings differ with distance, and the vector code that turns that into tables.

must only panic explicitly

import cpu/simd512
import ./matrix { Matrix }
import ./point { Point }
import ./problem { Problem }

// With no nugget, two gauges at one site would make the kriging equations unsolvable, and two that
// are nearly so would magnify any difference between them.
pub const least_nugget = 0.001

// An exponential variogram. Half the expected squared difference between two readings h km apart is
//
//     sill_mm2 * (nugget + (1 - nugget) * (1 - exp(-h / range_km)))
//
// The sill is that of a typical wet hour. Each hour's own is worked out from its readings.
pub type Variogram {
  pub readonly sill_mm2: F64,
  pub readonly range_km: F64,
  // The share of the sill that's each gauge's own noise, and says nothing about the land around it.
  pub readonly nugget: F64,
}
  // The equations can't be solved without this.
  claim @sill_mm2 > 0.0 and @range_km > 0.0 and 0.001 <= @nugget <= 1.0

pub Variogram is Equal

// A nugget below `least_nugget` is raised to it.
pub fn Variogram.new(sill_mm2: F64, range_km: F64, nugget: F64) -> Variogram fails Problem {
  claim succeeds
    == (0.0 < sill_mm2 < F64.infinity()
      and 0.0 < range_km < F64.infinity()
      and 0.0 <= nugget <= 1.0)
  claim if succeeds {
    result.sill_mm2 == sill_mm2
      and result.range_km == range_km
      and result.nugget == if nugget < 0.001 { 0.001 } else { nugget }
  }

  if not (is_positive(sill_mm2) and is_positive(range_km) and 0.0 <= nugget <= 1.0) {
    fail :bad_variogram
  }

  Variogram { sill_mm2, range_km, nugget: max(nugget, least_nugget) }
}

fn is_positive(x: F64) -> Bool { x.is_finite() and x > 0.0 }

// Returns the covariance between each pair of places, as a share of the sill and without the
// nugget.
pub simd fn covariance_table(variogram: Variogram, rows: [Point], columns: [Point]) -> Matrix {
  claim result.height == rows.size and result.width == columns.size.round_up(matrix.tile_width)

  simd512.enable()
  var table = Matrix.zeros(rows.size, columns.size)
  var xs = columns.map(place => place.x_km), ys = columns.map(place => place.y_km)

  // The padding is infinitely far away, so its covariances are 0.
  xs.grow_to(table.width, F64.infinity())
  ys.grow_to(table.width, 0.0)

  // Offsets are counted in ranges before they're squared, so only one that's nothing beside the
  // range can vanish. That takes two steps, since 1 over the range could be infinite.
  root = 1.0 / variogram.range_km.sqrt()
  for number, place in rows {
    edit row = table.row(number)[..xs.size]
    for j in 0..row.size {
      (dx, dy) = ((xs[j] - place.x_km) * root * root, (ys[j] - place.y_km) * root * root)
      row[j] = (1.0 - variogram.nugget) * decay((dx * dx + dy * dy).sqrt())
    }
  }

  table
}

// Beyond this, exp(-x) is lost in rounding beside 1. Calling it 0 avoids slow subnormal numbers.
const negligible_decay = 40.0

const log2_e = 1.4426950408889634
const ln_2 = 0.6931471805599453

// Adding this rounds a small number to an integer, and leaves that in the float's low bits.
const rounder = 6755399441055744.0

// 1 / n!, from n = 12 down to 0.
const taylor_terms = [
  1.0 / 479001600.0,
  1.0 / 39916800.0,
  1.0 / 3628800.0,
  1.0 / 362880.0,
  1.0 / 40320.0,
  1.0 / 5040.0,
  1.0 / 720.0,
  1.0 / 120.0,
  1.0 / 24.0,
  1.0 / 6.0,
  0.5,
  1.0,
  1.0,
]

// exp(-x) for an x that isn't negative, with no branch or table, so that it can run in a vector.
// It's split into a power of two and the exponential of a small remainder.
inline fn decay(x: F64) -> F64 {
  rounded = x.mul_add(log2_e, rounder)
  remainder = (rounded - rounder).mul_add(ln_2, -x)
  var series = 0.0
  for i in 0..taylor_terms.size { series = series.mul_add(remainder, taylor_terms[i]) }
  power_of_two = F64.from_bits((u64(1023) -% rounded.bits()) <<% 52)
  if x < negligible_decay { series * power_of_two } else { 0.0 }
}
