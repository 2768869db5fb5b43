import random

type Side = Int where 0 <= it <= 20

fn random_matrix(edit rng: random.Rng, rows: Size, columns: Size) -> Matrix {
  entries = List.filled_by(rows * columns, _ => rng.normal())
  Matrix.of(rows, columns, (row, column) => entries[row * columns + column])
}

fn column_dot(a: Matrix, i: Int, b: Matrix, j: Int, rows: Size) -> F64 {
  var total = 0.0
  for k in 0..rows { total += a.at(k, i) * b.at(k, j) }
  total
}

test "a product matches three plain loops" (seed: u32, rows: Side, left: Side, right: Side) {
  var rng = random.new(seed)
  a = random_matrix(edit rng, rows, left)
  b = random_matrix(edit rng, rows, right)
  product = transposed_times(a, b)
  for i in 0..left {
    for j in 0..right {
      expect product.at(i, j).is_near(column_dot(a, i, b, j, rows), 1e-12)
    }
  }
}
