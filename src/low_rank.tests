import random

type Side = Int where 1 <= it <= 40
type Digits = Int where 0 <= it <= 7

// The rows are smooth curves, and some of them are repeated or empty.
fn curves(seed: u32, height: Size, columns: Size) -> Matrix {
  var rng = random.new(seed)
  poles = List.filled_by(height, row => if row == 0 { 1.0 } else { F64(rng.below(30)) })
  Matrix.of(height, columns, (i, j) => poles[i] / (poles[i] + F64(j + 1)))
}

fn total_miss(table: Matrix, found: LowRank, importance: [F64]) -> F64 {
  back = product_rows(found.mixes, found.patterns, table.height)
  var total = 0.0
  for i, weight in importance {
    squares = List.filled_by(table.width, j => (back.at(i, j) - table.at(i, j)).powi(2))
    total += weight * squares.sum().sqrt()
  }

  total
}

fn is_orthonormal(rows: Matrix) -> Bool {
  for i in 0..rows.height {
    for j in 0..=i {
      if not dot(rows.row(i), rows.row(j)).is_near(if i == j { 1.0 } else { 0.0 }, 1e-9) {
        return false
      }
    }
  }

  true
}

test "a table's patterns give it back to within the allowance" (
  seed: u32,
  height: Side,
  columns: Side,
  digits: Digits,
) {
  table = curves(seed, height, columns)
  allowance = F64.powi(0.1, digits)
  importance = List.filled_by(height, row => F64(1 + row % 3 * 10))
  found = LowRank.of(table, importance, allowance)
  expect total_miss(table, found, importance) <= allowance and is_orthonormal(found.patterns)

  ones = List.filled(height, 1.0)
  fewer = LowRank.of(table, ones, 1e-12).reduced(allowance)
  expect total_miss(table, fewer, ones) <= allowance + 1e-12 and is_orthonormal(fewer.patterns)
}

test "smooth rows take few patterns, and noise takes them all" {
  ones = List.filled(40, 1.0)
  expect LowRank.of(curves(1, 40, 40), ones, 1e-7).reduced(1e-6).patterns.height <= 12

  var rng = random.new(1)
  noise = Matrix.of(40, 20, (_, _) => rng.normal())
  found = LowRank.of(noise, ones, 1e-7).reduced(1e-6)
  expect found.patterns.height == 20 and total_miss(noise, found, ones) < 1e-11
}

test "a repeated row doesn't spoil the patterns" {
  (table, ones) = (curves(0, 18, 13), List.filled(18, 1.0))
  expect total_miss(table, LowRank.of(table, ones, 1e-12).reduced(1e-7), ones) <= 1e-7
}
