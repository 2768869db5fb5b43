import random

type Count = Int where 0 <= it <= 20

test "the vector exponential matches the library's" {
  for step in 0..10_000 {
    x = F64(step) * 0.00499
    expect decay(x).is_near((-x).exp(), 2e-15 * (-x).exp() + 5e-18)
  }

  expect decay(0.0) == 1.0 and decay(1e300) == 0.0 and decay(F64.infinity()) == 0.0
}

test "a table holds the covariance of each pair" (seed: u32, rows: Count, columns: Count) {
  var rng = random.new(seed)
  places = List.filled_by(rows + columns, _ => Point {
    x_km: 90.0 * rng.float(),
    y_km: 90.0 * rng.float(),
  })

  table = covariance_table(Variogram(4.0, 12.0, 0.25), places[..rows], places[rows..])
  for i, a in places[..rows] {
    for j, b in places[rows..] {
      distance = (a.x_km - b.x_km).hypot(a.y_km - b.y_km)
      expect table.at(i, j).is_near(0.75 * (-distance / 12.0).exp(), 1e-15)
    }
  }
}

test "a variogram that means nothing is refused" {
  bad = each(-1.0, F64.nan(), F64.infinity())
  expect Variogram(bad, 1.0, 0.1) fails :bad_variogram
  expect Variogram(1.0, bad, 0.1) fails :bad_variogram
  expect Variogram(1.0, 1.0, bad) fails :bad_variogram
  expect Variogram(1.0, 1.0, 1.01) fails :bad_variogram
  expect Variogram(0.0, 1.0, 0.1) fails :bad_variogram
  expect Variogram(1.0, 0.0, 0.1) fails :bad_variogram
}

expect Variogram(1.0, 1.0, 0.0).nugget == least_nugget
