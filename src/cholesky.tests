import random

type Side = Int where 1 <= it <= 40

fn identity(size: Size) -> Matrix {
  Matrix.of(size, size, (i, j) => if i == j { 1.0 } else { 0.0 })
}

fn positive_definite(seed: u32, size: Size) -> Matrix {
  var rng = random.new(seed)
  entries = List.filled_by(2 * size * size, _ => rng.normal())
  tall = Matrix.of(2 * size, size, (row, column) => entries[row * size + column])
  product = matrix.transposed_times(tall, tall)
  Matrix.of(size, size, (i, j) => product.at(i, j))
}

test "whitening the identity gives the inverse" (seed: u32, size: Side) {
  square = positive_definite(seed, size)
  white = Factor.of(square).whiten(identity(size))
  product = matrix.transposed_times(matrix.transposed_times(white, white), square)
  for i in 0..size {
    for j in 0..size {
      expect product.at(i, j).is_near(if i == j { 1.0 } else { 0.0 }, 1e-10)
    }
  }
}

test "the factor of a known matrix" {
  // min(i, j) + 1 is UᵀU for the U that has ones on and above its diagonal.
  factor = Factor.of(Matrix.of(16, 16, (i, j) => F64(min(i, j) + 1)))
  for j in 0..16 {
    for i in 0..16 {
      expect factor.upper.at(i, j) == if i <= j { 1.0 } else { 0.0 }
    }
  }
}
