// The gauge-to-map table for one square of up to four patches.
//
// A cell's depth is the sum of the readings, each times its kriging weight. The table has each
// gauge's weights as a mix of a few dozen patterns, so an hour first works out how much it has of
// each pattern, and then adds the patterns up. Weights are small, and don't cancel as covariances
// would, so 32-bit floats are enough for both steps.

import ./grid { Patch, patch_cells }
import ./low_rank { LowRank }
import ./matrix { Matrix, greater, lesser, product_rows, row_sum }

pub const lanes = 16
pub type Lanes = [F32; lanes]

// A number for each cell of a patch.
pub const patch_vectors = patch_cells / lanes
pub type Cells = [Lanes; patch_vectors]

// A gauge's reading, as a share of the hour's largest. Dry gauges have no term.
pub data Term { gauge: u32, share: F32 }

// Most hours need no more than the first patterns.
const leading_vectors = 2
const leading_count = leading_vectors * lanes

pub type Square {
  // Each gauge's mix of the first patterns, and then of each further vector of them.
  leading: List<[Lanes; leading_vectors]>,
  trailing: List<List<[Lanes; 1]>>,
  pattern_count: Size,
  // Each patch's part of each pattern.
  patterns: List<List<Cells>>,
  // An hour may leave out patterns, so long as the length of what they add up to is within this.
  allowance: F32,
}

// For each gauge, the limits of its weights over a patch, after each cell's have been divided by
// some positive number. If the worst case for an hour isn't below zero, no cell of the patch is.
pub data Limits { lowest: List<F64>, highest: List<F64> }

// What can be known about a square without visiting it.
pub data Outline {
  limits: List<Limits>,
  // The length of the part of each gauge's weights that isn't in the leading patterns.
  tails: List<F64>,
  // The most that any cell's negative weights add up to.
  undershoot: F64,
}

// `weights` has a row for each gauge, and a column for each cell that the patches use.
pub simd fn build(weights: LowRank, patches: [Patch], allowance: F64) -> (Square, Outline) {
  mixes = weights.mixes
  lengths = column_lengths(mixes, 0)
  var patterns = List<List<Cells>>(), limits = List<Limits>(), undershoot = 0.0, first = 0
  for patch in patches {
    count = patch.cells.count_ones()
    own = weights.patterns.columns(first, first + count)
    by_cell = product_rows(own, mixes, count)
    for cell in 0..count {
      row = by_cell.row(cell)
      undershoot = max(undershoot, row_sum(row.size, gauge => row[gauge].abs() - row[gauge]) / 2.0)
    }

    limits.push(limits_of(by_cell, lengths))
    patterns.push(List.filled_by(own.height, k => spread_out(own.row(k), patch.cells)))
    first += count
  }

  square = Square {
    leading: mixes_by_gauge<leading_vectors>(mixes, 0),
    trailing: List.filled_by(
      max(mixes.height - leading_count, 0).ceil_div(lanes),
      vector => mixes_by_gauge<1>(mixes, leading_count + vector * lanes),
    ),
    pattern_count: mixes.height,
    patterns,
    allowance: F32(allowance),
  }

  (square, Outline { limits, tails: column_lengths(mixes, leading_count), undershoot })
}

inline fn column_lengths(table: Matrix, first_row: Size) -> List<F64> {
  var sums = List.filled(table.width, 0.0)
  for k in first_row..table.height {
    for i, entry in table.row(k) { sums[i] += entry * entry }
  }

  sums.map(sum => sum.sqrt())
}

// The weights of distant gauges rise and fall together from cell to cell. Dividing by their common
// size takes that out, and leaves narrow limits.
simd fn limits_of(by_cell: Matrix, lengths: [F64]) -> Limits {
  require lengths.size == by_cell.width

  scales = lengths.map(length => if length > 1e-100 { 1.0 / length } else { 0.0 })
  var lowest = List.filled(lengths.size, F64.max_value())
  var highest = List.filled(lengths.size, -F64.max_value())
  for cell in 0..by_cell.height {
    row = by_cell.row(cell)
    scale = 1.0 / row_sum(row.size, gauge => row[gauge].abs() * scales[gauge])
    for gauge, weight in row {
      lowest[gauge] = lesser(weight * scale, lowest[gauge])
      highest[gauge] = greater(weight * scale, highest[gauge])
    }
  }

  Limits { lowest, highest }
}

// Puts the values at the cells of a mask, in order.
inline fn spread_out(values: [F64], mask: u64) -> Cells {
  var cells = [[F32(0); lanes]; patch_vectors], left = mask
  for value in values[..mask.count_ones()] {
    cell = left.trailing_zeros()
    cells[cell / lanes][cell % lanes] = narrowed(value)
    left &= left - 1
  }

  cells
}

fn mixes_by_gauge<vectors>(mixes: Matrix, first: Size) -> List<[Lanes; vectors]> {
  var table = List.filled(mixes.width, [[F32(0); lanes]; vectors])
  for k in 0..min(vectors * lanes, mixes.height - first) {
    for gauge, mix in mixes.row(first + k) { table[gauge][k / lanes][k % lanes] = narrowed(mix) }
  }

  table
}

// A number that's lost in rounding beside 1 becomes 0, as its products could be slow subnormals.
pub inline fn narrowed(number: F64) -> F32 {
  F32(if number.abs() < 1e-15 { 0.0 } else { number })
}

// The room that `mix` needs for its amounts.
pub fn Square.amount_count(self) -> Int { leading_count + @trailing.size * lanes }

// Works out how much of each pattern an hour has, and returns how many of the amounts matter.
// `tail` is at least the length of those after the leading ones.
pub inline fn Square.mix(self, terms: [Term], tail: F32, edit amounts: [F32]) -> Size {
  store(edit amounts, weighted_sum(@leading, terms, term => Int(term.gauge)))
  var count = @pattern_count, room = @allowance * @allowance
  if tail <= @allowance {
    count = min(count, leading_count)
    room -= tail * tail
  } else {
    for vector, table in @trailing {
      sums = weighted_sum(table, terms, term => Int(term.gauge))
      store(edit amounts[leading_count + vector * lanes..], sums)
    }
  }

  while count > 0 {
    room -= amounts[count - 1] * amounts[count - 1]
    if room < 0.0 { break }
    count -= 1
  }

  count
}

inline fn store<vectors>(edit amounts: [F32], sums: [Lanes; vectors]) {
  require amounts.size >= vectors * lanes

  for v in 0..vectors {
    for j in 0..lanes { amounts[v * lanes + j] = sums[v][j] }
  }
}

// Separate sums are kept for this many terms in turn, so that each needn't wait for the last.
const stride = 4

// Adds up one of the table's rows for each term, times its share.
pub inline fn weighted_sum<vectors>(
  table: [[Lanes; vectors]],
  terms: [Term],
  row_of: fn(Term) -> Int,
) -> [Lanes; vectors] {
  var sums = [[F32(0); lanes]; stride * vectors], rest = terms
  while rest.size >= stride {
    for i in 0..stride {
      (share, row) = (rest[i].share, row_of(rest[i]))
      for v in 0..vectors {
        for j in 0..lanes {
          sums[i * vectors + v][j] = share.mul_add(table[row][v][j], sums[i * vectors + v][j])
        }
      }
    }

    rest = rest[stride..]
  }

  var total = [[F32(0); lanes]; vectors]
  for v in 0..vectors {
    for i in 0..stride {
      for j in 0..lanes { total[v][j] += sums[i * vectors + v][j] }
    }
  }

  total
}

// Returns the terms for an hour, with empty ones added to fill the last stride.
pub fn terms_of(readings_mm: [F64], largest_mm: F64) -> List<Term> {
  var terms = List.filled(readings_mm.size + stride, Term { gauge: 0, share: 0.0 }), count = 0
  for gauge, mm in readings_mm {
    terms[count] = Term { gauge: u32(gauge), share: narrowed(mm / largest_mm) }
    count += Int(mm != 0.0)
  }

  copy terms[..count.round_up(stride)]
}

// Returns the depths in one of the square's patches, as shares of the hour's largest reading.
pub inline fn Square.depths(self, patch: Int, amounts: [F32]) -> Cells {
  patterns = @patterns[patch][..amounts.size]
  var depths = [[F32(0); lanes]; patch_vectors]
  for k, amount in amounts {
    for v in 0..patch_vectors {
      for j in 0..lanes {
        depths[v][j] = amount.mul_add(patterns[k][v][j], depths[v][j])
      }
    }
  }

  depths
}
