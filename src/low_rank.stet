// Writes each row of a table as a mix of a few patterns, to within a given error.
//
// Over a small square of the map, every distant gauge has nearly the same smooth effect, so a few
// dozen patterns can stand for hundreds of gauges.

must only panic explicitly

import ./matrix { Matrix, add_product, dot, product_rows, row_sum, tile_width }

// The table is `mixes` transposed, times `patterns`. The patterns are orthonormal rows.
pub data LowRank { mixes: Matrix, patterns: Matrix } where mixes.height == patterns.height

// A row's miss is the length of its error, times its importance. The misses add up to no more than
// the allowance.
pub simd fn LowRank.of(take table: Matrix, importance: [F64], allowance: F64) -> LowRank {
  require importance.size == table.height
  claim result.mixes.width == importance.size.round_up(tile_width)
    and result.patterns.width == old table.width

  var mixes = Matrix.zeros(0, table.height), patterns = Matrix.zeros(0, table.width)
  var misses = List.filled(table.height, 0.0)
  while patterns.height < min(table.height, table.width) {
    for i, edit miss in misses {
      miss = importance[i] * dot(table.row(i), table.row(i)).sqrt()
    }

    if misses.sum() <= allowance { break }

    // The crosses only guess at when to stop, so what they leave over is measured.
    (columns, rows) = crosses(table, importance, allowance, largest(misses))
    if rows.height == 0 { panic("the worst row gives a cross") }
    add_product(edit table.rows(0, table.height), -1.0, columns, rows)
    for k in 0..rows.height {
      mixes.push_row(columns.row(k))
      patterns.push_row(rows.row(k))
    }
  }

  orthonormalized(mixes, patterns)
}

// The search ends after this many rows in succession turn out to be accounted for.
const patience = 4

// Adaptive cross approximation: Gaussian elimination that works out only the rows and columns that
// it pivots on, and returns those.
simd fn crosses(table: Matrix, importance: [F64], allowance: F64, first: Int) -> (Matrix, Matrix) {
  require importance.size == table.height, 0 <= first < table.height, table.width > 0
  claim result.0.height == result.1.height
  claim result.0.width == table.height.round_up(tile_width) and result.1.width == table.width

  var columns = Matrix.zeros(0, table.height), rows = Matrix.zeros(0, table.width)
  var row = List.filled(rows.width, 0.0), column = List.filled(columns.width, 0.0)
  var untried = copy importance, promise = copy importance, factors = List<F64>()
  var i = first, failures = 0
  for _ in 0..table.height {
    if not (failures < patience and untried[i] > 0.0) { break }
    untried[i] = 0.0
    row.copy_from(table.row(i))
    subtract_mix(edit row, rows, columns, i, edit factors)
    if rows.height > 0 and importance[i] * dot(row, row).sqrt() <= allowance / F64(table.height) {
      failures += 1
    } else {
      failures = 0
      j = largest(row)
      scale = 1.0 / row[j]
      for edit entry in row { entry *= scale }
      for k in 0..table.height { column[k] = table.at(k, j) }
      subtract_mix(edit column, columns, rows, j, edit factors)
      rows.push_row(row)
      columns.push_row(column)
    }

    for k in 0..table.height { promise[k] = untried[k] * column[k] }
    i = largest(promise)
  }

  (columns, rows)
}

// Subtracts each of the rows, times its entry in one column of `mixes`. `factors` is scratch space.
inline fn subtract_mix(
  edit sums: [F64],
  rows: Matrix,
  mixes: Matrix,
  column: Int,
  edit factors: List<F64>,
) {
  require sums.size == rows.width, mixes.height == rows.height, 0 <= column < mixes.width

  factors.clear()
  for k in 0..rows.height { factors.push(-mixes.at(k, column)) }
  rows.add_rows_to(edit sums, factors)
}

// Returns the position of the number that's farthest from zero.
inline fn largest(numbers: [F64]) -> Int {
  require not numbers.is_empty()
  claim 0 <= result < numbers.size

  var best = 0, most = 0.0
  for i, number in numbers {
    if number.abs() > most { (best, most) = (i, number.abs()) }
  }

  best
}

fn orthonormalized(mixes: Matrix, take rows: Matrix) -> LowRank {
  require mixes.height == rows.height
  claim result.mixes.width == mixes.width and result.patterns.width == old rows.width

  var patterns = Matrix.zeros(0, rows.width), parts = Matrix.zeros(rows.height, rows.height)
  for k in 0..rows.height {
    push_orthonormal(edit patterns, edit rows.row(k), edit parts.row(k))
  }

  LowRank { mixes: product_rows(parts, mixes, rows.height), patterns }
}

// One step of Gram-Schmidt. `parts` gets how much of each row of the basis there was in `row`.
simd fn push_orthonormal(edit basis: Matrix, edit row: [F64], edit parts: [F64]) {
  require row.size == basis.width, basis.height < parts.size
  claim basis.height == old basis.height + 1

  for k in 0..basis.height { parts[k] = -dot(basis.row(k), row) }
  basis.add_rows_to(edit row, parts[..basis.height])
  for edit part in parts[..basis.height] { part = -part }

  length = dot(row, row).sqrt()
  parts[basis.height] = length
  scale = if length > 0.0 { 1.0 / length } else { 0.0 }
  for edit entry in row { entry *= scale }
  basis.push_row(row)
}

// Returns "`blend` transposed, times the table".
pub fn LowRank.blended(take self, blend: Matrix) -> LowRank {
  require blend.height <= @mixes.width
  claim result.mixes.width == blend.width and result.patterns.width == old @patterns.width

  LowRank { mixes: product_rows(@mixes.transposed(), blend, @mixes.height), patterns: @patterns }
}

// Covers the rounding error in a square that has had its parts subtracted one by one.
const rounding_margin = 1.0 + 1e-15

// Returns nearly the same table in fewer patterns, with the weightiest first. The lengths of the
// rows' errors add up to no more than the allowance, which has to be well above rounding error.
pub simd fn LowRank.reduced(self, allowance: F64) -> LowRank {
  require @mixes.width > 0
  claim result.mixes.width == @mixes.width and result.patterns.width == @patterns.width

  var unexplained = List.filled(@mixes.width, 0.0)
  for k in 0..@mixes.height {
    for i, mix in @mixes.row(k) { unexplained[i] += mix * mix }
  }

  for edit square in unexplained { square *= rounding_margin }

  // Each new pattern is what's left of the worst row, and `turns` has it as a mix of the old ones.
  var turns = Matrix.zeros(0, @mixes.height), mixes = Matrix.zeros(0, @mixes.width)
  var turn = List.filled(turns.width, 0.0), mix = List.filled(mixes.width, 0.0)
  var parts = List.filled(turns.width, 0.0), factors = List<F64>(), repeats = 0
  while mixes.height < @mixes.height
      and row_sum(unexplained.size, i => unexplained[i].abs().sqrt()) > allowance {
    decreases (@mixes.height - mixes.height, mixes.width - repeats)

    worst = largest(unexplained)
    for k in 0..@mixes.height { turn[k] = @mixes.at(k, worst) }
    subtract_mix(edit turn, turns, mixes, worst, edit factors)

    // A row that repeats an earlier one has only rounding error left, which is no use as a pattern.
    if dot(turn, turn) < unexplained[worst].abs() / 2.0 {
      unexplained[worst] = dot(turn, turn)
      if repeats >= mixes.width { panic("a row is only measured once for each pattern") }
      repeats += 1
      continue
    }

    push_orthonormal(edit turns, edit turn, edit parts)
    mix.fill(0.0)
    @mixes.add_rows_to(edit mix, turn[..@mixes.height])
    mixes.push_row(mix)
    for i, part in mix { unexplained[i] -= part * part }
    unexplained[worst] = 0.0
    repeats = 0
  }

  LowRank { patterns: product_rows(turns.transposed(), @patterns, mixes.height), mixes }
}
