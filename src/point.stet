// A place on a flat map, such as a UTM zone or a state plane.
pub data Point { x_km: F64, y_km: F64 }

// No map of the Earth goes this far from its origin, so such a number is a mistake, such as meters.
const farthest_km = 1e6

pub fn Point.is_on_earth(self) -> Bool { @x_km.abs() <= farthest_km and @y_km.abs() <= farthest_km }

pub fn Point.distance_km(self, other: Point) -> F64 {
  (@x_km - other.x_km).hypot(@y_km - other.y_km)
}
