// The demos' twelve gauges and two basins.

import rainfall { Basin, Point }

pub const basin_names = ["Mill Creek", "Dry Wash"]

fn points(kms: [(F64, F64)]) -> List<Point> { kms.map(((x_km, y_km)) => Point { x_km, y_km }) }

pub fn gauges() -> List<Point> {
  north = points([(1.0, 11.0), (6.0, 12.0), (12.0, 10.0), (17.0, 11.0)])
  middle = points([(2.0, 6.0), (6.0, 7.0), (11.0, 5.0), (16.0, 6.0)])
  south = points([(0.0, 1.0), (7.0, 2.0), (12.0, 0.0), (18.0, 2.0)])
  north + middle + south
}

pub fn basins() -> List<Basin> {
  [
    Basin(points([(1.0, 2.0), (9.0, 3.0), (10.0, 9.0), (3.0, 11.0)])),
    Basin(points([(9.0, 3.0), (17.0, 1.0), (16.0, 10.0), (10.0, 9.0)])),
  ]
}
