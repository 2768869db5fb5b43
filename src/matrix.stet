// Dense matrices, and the vector kernels that do the heavy arithmetic.
//
// Every product is written as "a transposed, times b", so the kernel reads a few neighboring
// entries from each row of both, and nothing has to be repacked.

must only panic explicitly

// How many F64s a vector holds.
pub const f64_lanes = 8

// The kernel works out `f64_lanes` rows of this many columns at a time.
pub const tile_width = 2 * f64_lanes

// The rows are stored one after another. `width` includes the zeros that pad them to whole tiles.
pub type Matrix { pub readonly height: Size, pub readonly width: Size, entries: List<F64> }
  where entries.size == height * width, width % tile_width == 0

pub fn Matrix.zeros(height: Size, columns: Size) -> Matrix {
  claim result.height == height and result.width == columns.round_up(tile_width)

  width = columns.round_up(tile_width)
  Matrix { height, width, entries: List.filled(area(height, width), 0.0) }
}

pub inline fn area(height: Size, width: Size) -> Size {
  claim result == height * width

  if height.checked_mul(width) is some(product) and Size.of(product) is some(size) { return size }
  panic("a table fits in memory")
}

pub inline fn Matrix.of(height: Size, columns: Size, entry: fn(Int, Int) -> F64) -> Matrix {
  claim result.height == height and result.width == columns.round_up(tile_width)

  var made = Matrix.zeros(height, columns)
  for i in 0..height {
    for j, edit place in made.row(i)[..columns] { place = entry(i, j) }
  }

  made
}

pub inline fn Matrix.rows(self, start: Int, end: Int) -> edit [F64] {
  require 0 <= start <= end <= @height

  @entries[start * @width..end * @width]
}

pub inline fn Matrix.row(self, number: Int) -> edit [F64] {
  require 0 <= number < @height

  @entries[number * @width..][..@width]
}

pub inline fn Matrix.at(self, row: Int, column: Int) -> F64 {
  require 0 <= row < @height, 0 <= column < @width

  @row(row)[column]
}

pub fn Matrix.push_row(edit self, row: [F64]) {
  require row.size == @width
  claim @height == old @height + 1

  @entries.extend(row)
  @height += 1
}

// Pushes the sum of a row and a multiple of each of the matrix's own.
pub fn Matrix.push_combination(edit self, row: [F64], factors: [F64]) {
  require row.size == @width, factors.size == @height
  claim @height == old @height + 1

  end = @entries.size
  @push_row(row)
  add_rows(edit @entries[end..], factors, @entries[..end])
}

pub fn Matrix.reserve(edit self, rows: Size) { @entries.reserve(area(rows, @width)) }

pub fn Matrix.set_column(edit self, column: Size, entries: [F64]) {
  require column < @width, entries.size == @height

  for i, entry in entries { @entries[i * @width + column] = entry }
}

pub simd fn Matrix.add(edit self, other: Matrix) {
  require other.height == @height, other.width == @width

  add_multiple(edit @entries, 1.0, other.entries)
}

pub fn Matrix.columns(self, start: Size, end: Size) -> Matrix {
  require start <= end <= @width
  claim result.height == @height and result.width == (end - start).round_up(tile_width)

  var part = Matrix.zeros(@height, end - start)
  for i in 0..@height { part.row(i)[..end - start].copy_from(@row(i)[start..end]) }
  part
}

pub fn Matrix.transposed(self) -> Matrix {
  claim result.height == @width and result.width == @height.round_up(tile_width)

  Matrix.of(@width, @height, (i, j) => @at(j, i))
}

// Returns the first rows of "a transposed, times b", on one core.
pub fn product_rows(a: Matrix, b: Matrix, height: Size) -> Matrix {
  require a.height >= b.height, height <= a.width
  claim result.height == height and result.width == b.width

  var product = Matrix.zeros(height, b.width)
  add_product(edit product.entries, 1.0, a, b)
  product
}

// Returns the dot product of each column of a with each column of b, on all cores. It has a row for
// each of a's columns, including their padding.
pub fn transposed_times(a: Matrix, b: Matrix) -> Matrix {
  require a.height >= b.height
  claim result.height == a.width and result.width == b.width

  var product = Matrix.zeros(a.width, b.width)
  if b.width == 0 { return product }
  product.entries.parallel_chunks(4 * f64_lanes * b.width, (start, edit rows) => {
    add_product(edit rows, 1.0, a, b, first_row: start / b.width)
  })

  product
}

// Adds the upper triangle of "a transposed, times a", with the help of any idle cores.
pub fn Matrix.add_upper_product(edit self, a: Matrix) {
  require a.width == @width, a.width > 0, @height <= @width

  @entries.parallel_chunks(tile_width * a.width, (start, edit rows) => {
    corner = start / (tile_width * a.width) * tile_width
    prove corner * a.width <= start and rows.size / a.width * a.width <= rows.size
    prove (corner + rows.size / a.width) * a.width <= @height * a.width
    add_product(edit rows, 1.0, a, a, first_row: corner, first_column: corner)
  })
}

// The processor doesn't foresee a walk down a column, so the kernel asks for rows this far ahead.
const rows_ahead = 12

// It also takes this many rows at a time, so that the columns it's using stay in the cache.
const rows_per_block = 160

// The kernel. Adds "a transposed, times b" to `sums`, or subtracts it if `sign` is -1. `sums` holds
// that product's rows from `first_row` on. The tiles that lie wholly before `first_column` are
// skipped, and so are any rows that a has beyond b's.
//
// Each entry is added up in the order of b's rows, so it doesn't depend on the entries around it.
pub simd fn add_product(
  edit sums: [F64],
  sign: F64,
  a: Matrix,
  b: Matrix,
  first_row: Size = 0,
  first_column: Size = 0,
) {
  require first_row % f64_lanes == 0, b.width == 0 or first_row + sums.size / b.width <= a.width
  require a.height >= b.height, sign.abs() == 1.0

  if b.width == 0 { return }
  height = sums.size / b.width
  for block in 0..b.height by rows_per_block {
    end = min(block + rows_per_block, b.height)
    (block_of_a, block_of_b) = (a.rows(block, end), b.rows(block, end))
    for left in first_column / tile_width * tile_width..b.width by tile_width {
      for top in 0..height by f64_lanes {
        add_tile(
          edit sums[top * b.width..],
          sign,
          Strip { rows: block_of_a, height: end - block, width: a.width, left: first_row + top },
          Strip { rows: block_of_b, height: end - block, width: b.width, left },
        )
      }
    }
  }
}

// Some rows of a matrix, and the first of the columns that a tile needs from them.
type Strip { rows: [F64], height: Size, width: Size, left: Size }
  claim @rows.size == @height * @width

// The tile is in b's columns of the first rows of `sums`, and is cut short if those run out.
inline fn add_tile(edit sums: [F64], sign: F64, a: Strip, b: Strip) {
  require a.left + f64_lanes <= a.width, b.left + tile_width <= b.width, a.height == b.height

  var tile = [[0.0; f64_lanes]; 2 * f64_lanes]
  for i in 0..f64_lanes {
    at = i * b.width + b.left
    if at + tile_width <= sums.size {
      for half in 0..2 {
        for j in 0..f64_lanes {
          tile[2 * i + half][j] = sign * sums[at + half * f64_lanes + j]
        }
      }
    }
  }

  // Walking down slices leaves one guard in this loop. Indexes left five.
  var rest_of_a = a.rows, rest_of_b = b.rows
  spec var left_over = Int(b.height)
  ahead = b.left + rows_ahead * b.width
  while rest_of_b.size >= b.width {
    invariant rest_of_a.size == left_over * a.width and rest_of_b.size == left_over * b.width

    factors = rest_of_a[..a.width][a.left..a.left + f64_lanes]
    row = rest_of_b[b.left..b.left + tile_width]
    for half in 0..2 { rest_of_b.prefetch(ahead + half * f64_lanes) }
    for i in 0..f64_lanes {
      for half in 0..2 {
        for j in 0..f64_lanes {
          tile[2 * i + half][j] =
            factors[i].mul_add(row[half * f64_lanes + j], tile[2 * i + half][j])
        }
      }
    }

    rest_of_a = rest_of_a[a.width..]
    rest_of_b = rest_of_b[b.width..]
    spec left_over -= 1
  }

  for i in 0..f64_lanes {
    at = i * b.width + b.left
    if at + tile_width <= sums.size {
      for half in 0..2 {
        for j in 0..f64_lanes {
          sums[at + half * f64_lanes + j] = sign * tile[2 * i + half][j]
        }
      }
    }
  }
}

// Adds a multiple of each row to `sums`.
pub fn Matrix.add_rows_to(self, edit sums: [F64], factors: [F64]) {
  require sums.size == @width, factors.size == @height

  add_rows(edit sums, factors, @entries)
}

// `rows` has a row as wide as `sums` for each factor.
simd fn add_rows(edit sums: [F64], factors: [F64], rows: [F64]) {
  require rows.size == factors.size * sums.size

  var left: Size = 0
  while left + 8 * f64_lanes <= sums.size {
    add_columns<8>(edit sums, factors, rows, left)
    left += 8 * f64_lanes
  }

  match (sums.size - left) / tile_width {
    1 => add_columns<2>(edit sums, factors, rows, left)
    2 => add_columns<4>(edit sums, factors, rows, left)
    3 => add_columns<6>(edit sums, factors, rows, left)
    else => {}
  }
}

inline fn add_columns<vectors>(edit sums: [F64], factors: [F64], rows: [F64], left: Size) {
  require rows.size == factors.size * sums.size
  require left + vectors * f64_lanes <= sums.size

  var totals = [[0.0; f64_lanes]; vectors], rest = rows
  for done, factor in factors {
    invariant rest.size == (factors.size - done) * sums.size

    row = rest[..sums.size][left..left + vectors * f64_lanes]
    for v in 0..vectors {
      for j in 0..f64_lanes {
        totals[v][j] = factor.mul_add(row[v * f64_lanes + j], totals[v][j])
      }
    }

    rest = rest[sums.size..]
  }

  for v in 0..vectors {
    for j in 0..f64_lanes { sums[left + v * f64_lanes + j] += totals[v][j] }
  }
}

// Returns exactly what `product_rows` would for a product of one row. It skips the rows whose
// factors are zero, and reads the rest straight through, which suits a matrix that isn't cached.
pub simd fn Matrix.sum_of_rows(self, factors: [F64]) -> List<F64> {
  require factors.size == @height
  claim result.size == @width

  var rows = List<Size>.filled(factors.size + 1, 0), count = 0
  for row, factor in factors {
    rows[count] = row
    count += Int(factor != 0.0)
  }

  var totals = List.filled(@width, 0.0), rest = rows[..count]
  while rest.size >= 4 {
    (a, b, c, d) = (@row(rest[0]), @row(rest[1]), @row(rest[2]), @row(rest[3]))
    times = [factors[rest[0]], factors[rest[1]], factors[rest[2]], factors[rest[3]]]
    for at in 0..@width / f64_lanes {
      for lane in 0..f64_lanes {
        j = at * f64_lanes + lane
        half = times[1].mul_add(b[j], times[0].mul_add(a[j], totals[j]))
        totals[j] = times[3].mul_add(d[j], times[2].mul_add(c[j], half))
      }
    }

    rest = rest[4..]
  }

  for row in rest { add_multiple(edit totals, factors[row], @row(row)) }
  totals
}

// Adds up a term for each place in a row that fills whole tiles.
pub inline fn row_sum(width: Size, term: fn(Int) -> F64) -> F64 {
  var low = [0.0; f64_lanes], high = [0.0; f64_lanes]
  for tile in 0..width / tile_width {
    for j in 0..f64_lanes { low[j] += term(tile * tile_width + j) }
    for j in 0..f64_lanes { high[j] += term(tile * tile_width + f64_lanes + j) }
  }

  for j in 0..f64_lanes { low[j] += high[j] }
  ((low[0] + low[4]) + (low[2] + low[6])) + ((low[1] + low[5]) + (low[3] + low[7]))
}

pub inline fn dot(a: [F64], b: [F64]) -> F64 {
  require a.size == b.size, a.size % tile_width == 0

  row_sum(a.size, i => a[i] * b[i])
}

// Returns the lowest and the highest of the numbers, ignoring any NaN.
pub inline fn extremes(numbers: [F64]) -> (F64, F64) {
  claim are_extremes(result.0, result.1, numbers)

  var lows = [F64.infinity(); f64_lanes], highs = [-F64.infinity(); f64_lanes]
  for vector in 0..numbers.size / f64_lanes {
    invariant every j in 0..f64_lanes { are_among(lows[j], highs[j], numbers) }
    invariant every i in 0..vector * f64_lanes {
      is_between(lows[i % f64_lanes], highs[i % f64_lanes], numbers[i])
    }

    for j in 0..f64_lanes { lows[j] = lesser(numbers[vector * f64_lanes + j], lows[j]) }
    for j in 0..f64_lanes {
      highs[j] = greater(numbers[vector * f64_lanes + j], highs[j])
    }
  }

  var low = lows[0], high = highs[0]
  for j in 1..f64_lanes {
    invariant every done in 0..j { low <= lows[done] and highs[done] <= high }

    (low, high) = (lesser(lows[j], low), greater(highs[j], high))
  }

  for i in numbers.size / f64_lanes * f64_lanes..numbers.size {
    invariant are_among(low, high, numbers)

    (low, high) = (lesser(numbers[i], low), greater(numbers[i], high))
  }

  (low, high)
}

pub spec fn are_extremes(low: F64, high: F64, numbers: [F64]) -> Bool {
  are_among(low, high, numbers) and every number in numbers { is_between(low, high, number) }
}

spec fn are_among(low: F64, high: F64, numbers: [F64]) -> Bool {
  (low == F64.infinity() or any number in numbers { number == low })
    and (high == -F64.infinity() or any number in numbers { number == high })
}

spec fn is_between(low: F64, high: F64, number: F64) -> Bool {
  number.is_nan() or low <= number <= high
}

// Unlike min and max, these take one instruction. They return b if a is NaN.
pub inline fn lesser(a: F64, b: F64) -> F64 {
  if a < b { a } else { b }
}

pub inline fn greater(a: F64, b: F64) -> F64 {
  if a > b { a } else { b }
}

// The rows have to fill whole vectors.
pub inline fn add_multiple(edit sums: [F64], times: F64, row: [F64]) {
  require sums.size == row.size, row.size % f64_lanes == 0

  for at in 0..row.size / f64_lanes {
    for j in 0..f64_lanes {
      sums[at * f64_lanes + j] = times.mul_add(row[at * f64_lanes + j], sums[at * f64_lanes + j])
    }
  }
}
