import random

type Side = Int where 0 <= it <= 20

fn random_matrix(edit rng: random.Rng, rows: Size, columns: Size) -> Matrix {
  entries = List.filled_by(rows * columns, _ => rng.normal())
  Matrix.of(rows, columns, (row, column) => entries[row * columns + column])
}

fn column_dot(a: Matrix, i: Int, b: Matrix, j: Int, rows: Size) -> F64 {
  var total = 0.0
  for k in 0..rows { total += a.at(k, i) * b.at(k, j) }
  total
}

test "a product matches three plain loops" (seed: u32, rows: Side, left: Side, right: Side) {
  var rng = random.new(seed)
  a = random_matrix(edit rng, rows, left)
  b = random_matrix(edit rng, rows, right)
  product = transposed_times(a, b)
  for i in 0..left {
    for j in 0..right {
      expect product.at(i, j).is_near(column_dot(a, i, b, j, rows), 1e-12)
    }
  }
}

test "one row of a product is the same when it's worked out alone" (
  seed: u32,
  rows: Side,
  width: u8,
) {
  var rng = random.new(seed)
  a = random_matrix(edit rng, rows, 3)
  b = random_matrix(edit rng, rows, width)
  var alone = List.filled(b.width, 0.0)
  b.add_rows_to(edit alone, a.transposed().row(2)[..rows])
  expect alone == product_rows(a, b, 3).row(2)

  sparse = Matrix.of(rows, 1, (row, _) => if rng.chance(0.5) { 0.0 } else { a.at(row, 0) })
  expect b.sum_of_rows(sparse.transposed().row(0)[..rows]) == product_rows(sparse, b, 1).row(0)
}

test "one row of a product of several blocks is the same when it's worked out alone" {
  var rng = random.new(1)
  rows = 2 * rows_per_block + 7
  (a, b) = (random_matrix(edit rng, rows, 9), random_matrix(edit rng, rows, 20))
  expect b.sum_of_rows(a.transposed().row(8)[..rows]) == product_rows(a, b, 9).row(8)
}
