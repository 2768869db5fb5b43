// A border that runs due east through a row of centers, since 15.5 cells of 0.3 km make 4.65.

import rainfall { Basin, MapOptions }
import ./common { box }
import ./worked { first_hour_in }

fn rain_mm(basin: Basin) -> F64 { first_hour_in(basin, MapOptions { cell_km: 0.3 }).depth_mm }

test "the cells on a border that runs due east go to the north" {
  expect rain_mm(box(3.0, 4.65, 6.0, 6.0)).is_near(19.15, 0.01)
  expect rain_mm(box(3.0, 3.0, 6.0, 4.65)).is_near(16.33, 0.01)
}

test "a basin whose only cell is on its southern border is accepted" {
  expect rain_mm(box(0.0, 4.65, 0.3, 4.8)).is_near(21.17, 0.01)
}
