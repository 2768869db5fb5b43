// Small helpers that the tests and the benchmarks share.

import rainfall { Basin, Options, Point }

pub const excluding = Options { exclude_suspects: true }
pub const keeping_high = Options { ..excluding, keep_high_suspects: true }

pub fn at(x_km: F64, y_km: F64) -> Point { Point { x_km, y_km } }

pub fn points(kms: [(F64, F64)]) -> List<Point> { kms.map(((x_km, y_km)) => at(x_km, y_km)) }

pub fn box_ring(west: F64, south: F64, east: F64, north: F64) -> List<Point> {
  points([(west, south), (east, south), (east, north), (west, north)])
}

pub fn box(west: F64, south: F64, east: F64, north: F64) -> Basin {
  Basin(box_ring(west, south, east, north))
}

pub fn square(west: F64, south: F64, side_km: F64) -> Basin {
  box(west, south, west + side_km, south + side_km)
}

// One basin with all the rings of these.
pub fn joined(parts: [Basin]) -> Basin { Basin { rings: parts.flat_map(part => part.rings) } }

// Each change is a gauge and its new reading.
pub fn changed(readings: [F64?], changes: [(Int, F64?)]) -> List<F64?> {
  var hour = copy readings
  for (gauge, reading) in changes { hour[gauge] = reading }
  hour
}
