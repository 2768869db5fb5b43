// A place on a flat map, such as a UTM zone or a state plane.
pub data Point { x_km: F64, y_km: F64 }
