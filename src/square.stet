// The gauge-to-map table for one square of up to four patches.
//
// A cell's depth is the sum of the readings, each times its kriging weight. The table has each
// gauge's weights as a mix of a few dozen patterns, so an hour first works out how much it has of
// each pattern, and then adds the patterns up. Weights are small, and don't cancel as covariances
// would, so 32-bit floats are enough for both steps.

import ./grid { Patch, patch_cells }
import ./low_rank { LowRank }
import ./matrix { Matrix, area, greater, lesser, product_rows, row_sum }

// How many F32s a vector holds.
pub const f32_lanes = 16
pub type Lanes = [F32; f32_lanes]

// A number for each cell of a patch.
pub const patch_vectors = patch_cells / f32_lanes
pub type Cells = [Lanes; patch_vectors]

// An hour whose rain is so uneven that the map may dip below zero.
pub type DippingHour {
  pub readonly largest_mm: F64,
  // Each gauge's reading, as a share of the largest, and the same without the dry gauges.
  pub readonly shares: List<F32>,
  pub readonly terms: List<Term>,
  // Where the terms of each subtotal end.
  subtotal_ends: List<Size>,
}
  claim every term in @terms { term.row < 2 * @shares.size }
  claim every end in @subtotal_ends { end <= @terms.size }
  claim every i in 1..@subtotal_ends.size { @subtotal_ends[i - 1] <= @subtotal_ends[i] }

// `row` is twice the gauge's number, plus 1 if its share is negative.
pub data Term { row: u32, share: F32 }

pub simd fn DippingHour.new(readings_mm: [F64], largest_mm: F64) -> DippingHour {
  require 2 * readings_mm.size <= u32.max_value()
  claim result.shares.size == readings_mm.size

  shares = readings_mm.map(mm => narrowed(mm / largest_mm))
  var terms = List.filled(shares.count(share => share != 0.0) + 1, Term { row: 0, share: 0.0 })
  var subtotal_ends = List<Size>.filled(shares.size.ceil_div(gauges_per_subtotal), 0), count = 0
  for gauge, share in shares {
    invariant every end in subtotal_ends { end <= count }
    invariant every i in 1..gauge.ceil_div(gauges_per_subtotal) {
      subtotal_ends[i - 1] <= subtotal_ends[i]
    }

    terms[count] = Term { row: u32(2 * gauge + Int(share < 0.0)), share }
    count += Int(share != 0.0)
    subtotal_ends[gauge / gauges_per_subtotal] = count
  }

  terms.truncate(count)
  DippingHour { largest_mm, shares, terms, subtotal_ends }
}

// Most hours need no more than the first patterns.
const leading_vectors = 2
const leading_count = leading_vectors * f32_lanes

pub type Square {
  // Each gauge's mix of the first patterns, and then of each further vector of them.
  leading: List<[Lanes; leading_vectors]>,
  trailing: List<List<[Lanes; 1]>>,
  // Each patch's part of each pattern.
  patterns: List<List<Cells>>,
}
  claim @patterns.size <= patches_per_square
  claim every table in @trailing { table.size == @leading.size }
  claim every own in @patterns { own.size <= leading_count + @trailing.size * f32_lanes }

pub const patches_per_square = 4

// How many gauges it has a row for, including padding.
pub fn Square.width(self) -> Int { @leading.size }

// For each gauge, the limits of its weights over a patch, after each cell's have been divided by
// some positive number. If the worst case for an hour isn't below zero, no cell of the patch is.
pub data Limits { lowest: List<F64>, highest: List<F64> } where lowest.size == highest.size

// What can be known about a square without visiting it.
pub data Outline {
  limits: List<Limits>,
  // The length of the part of each gauge's weights that isn't in the leading patterns, as a share
  // of the error that an hour may make by leaving that part out.
  tails: List<F64>,
  // The most that any cell's negative weights add up to.
  undershoot: F64,
}

// `weights` has a row for each gauge, and a column for each cell that the patches use.
pub simd fn build(weights: LowRank, patches: [Patch], allowance: F64) -> (Square, Outline) {
  require patches.size <= patches_per_square
  claim result.1.tails.size == weights.mixes.width and result.1.limits.size == patches.size
  claim every own in result.1.limits { own.lowest.size == weights.mixes.width }

  mixes = weights.mixes
  lengths = column_lengths(mixes, 0)
  var patterns = List<List<Cells>>(), limits = List<Limits>(), undershoot = 0.0, first = 0
  for patch in patches {
    invariant every each in patterns { each.size == mixes.height }

    count = patch.cells.count_ones()
    if first + count > weights.patterns.width { panic("each cell has a column") }
    own = weights.patterns.columns(first, first + count)
    by_cell = product_rows(own, mixes, count)
    for cell in 0..count {
      row = by_cell.row(cell)
      undershoot = max(undershoot, row_sum(row.size, gauge => row[gauge].abs() - row[gauge]) / 2.0)
    }

    limits.push(limits_of(by_cell, lengths))
    patterns.push(List.filled_by(own.height, k => spread_out(own.row(k), patch.cells)))
    first += count
  }

  square = Square {
    leading: mixes_by_gauge<leading_vectors>(mixes, 0),
    trailing: List.filled_by(
      max(mixes.height - leading_count, 0).ceil_div(f32_lanes),
      vector => mixes_by_gauge<1>(mixes, leading_count + vector * f32_lanes),
    ),
    patterns,
  }

  (
    square,
    Outline {
      limits,
      tails: column_lengths(mixes, leading_count).map(length => length / allowance),
      undershoot,
    },
  )
}

inline fn column_lengths(table: Matrix, first_row: Size) -> List<F64> {
  var sums = List.filled(table.width, 0.0)
  for k in first_row..table.height {
    for i, entry in table.row(k) { sums[i] += entry * entry }
  }

  sums.map(sum => sum.sqrt())
}

// The weights of distant gauges rise and fall together from cell to cell. Dividing by their common
// size takes that out, and leaves narrow limits.
simd fn limits_of(by_cell: Matrix, lengths: [F64]) -> Limits {
  require lengths.size == by_cell.width
  claim result.lowest.size == lengths.size

  scales = lengths.map(length => if length > 1e-100 { 1.0 / length } else { 0.0 })
  var lowest = List.filled(lengths.size, F64.max_value())
  var highest = List.filled(lengths.size, -F64.max_value())
  for cell in 0..by_cell.height {
    row = by_cell.row(cell)
    scale = 1.0 / row_sum(row.size, gauge => row[gauge].abs() * scales[gauge])
    for gauge, weight in row {
      lowest[gauge] = lesser(weight * scale, lowest[gauge])
      highest[gauge] = greater(weight * scale, highest[gauge])
    }
  }

  Limits { lowest, highest }
}

// Puts the values at the cells of a mask, in order.
inline fn spread_out(values: [F64], mask: u64) -> Cells {
  var cells = [[F32(0); f32_lanes]; patch_vectors], left = mask
  for value in values {
    if left == 0 { break }
    cell = left.trailing_zeros()
    cells[cell / f32_lanes][cell % f32_lanes] = narrowed(value)
    left &= left - 1
  }

  cells
}

fn mixes_by_gauge<vectors>(mixes: Matrix, first: Size) -> List<[Lanes; vectors]> {
  claim result.size == mixes.width

  var table = List.filled(mixes.width, [[F32(0); f32_lanes]; vectors])
  for k in 0..min(vectors * f32_lanes, mixes.height - first) {
    for gauge, mix in mixes.row(first + k) {
      table[gauge][k / f32_lanes][k % f32_lanes] = narrowed(mix)
    }
  }

  table
}

// A number that's lost in rounding beside 1 becomes 0, as its products could be slow subnormals.
pub inline fn narrowed(number: F64) -> F32 {
  F32(if number.abs() < 1e-15 { 0.0 } else { number })
}

// How much of each of a square's patterns each hour has.
pub type Amounts { pub readonly hour_count: Size, pub readonly per_hour: Size, values: List<F32> }
  where values.size == hour_count * per_hour

pub spec fn Amounts.has_room_for(self, square: Square) -> Bool {
  leading_count + square.trailing.size * f32_lanes <= @per_hour
}

pub spec fn are_below(numbers: [Int], limit: Int) -> Bool {
  every number in numbers { 0 <= number < limit }
}

pub spec fn are_for(hours: [DippingHour], gauge_count: Int) -> Bool {
  every hour in hours { hour.shares.size == gauge_count }
}

spec fn fit_in(hours: [DippingHour], width: Int) -> Bool {
  hours.is_empty() or (hours[0].shares.size <= width and are_for(hours, hours[0].shares.size))
}

pub fn Amounts.new(squares: [Square], hour_count: Size) -> Amounts {
  claim result.hour_count == hour_count
  claim every square in squares { result.has_room_for(square) }

  vectors = leading_vectors + (squares.map(square => square.trailing.size).max() else 0)
  Amounts {
    hour_count,
    per_hour: vectors * f32_lanes,
    values: List.filled(area(hour_count, vectors * f32_lanes), F32(0)),
  }
}

inline fn Amounts.of(self, hour: Int) -> edit [F32] {
  require 0 <= hour < @hour_count

  @values[hour * @per_hour..][..@per_hour]
}

// Works out the amounts for the chosen hours. Only those that are also in `detailed` get any of
// the trailing patterns.
pub simd fn Square.mix(
  self,
  hours: [DippingHour],
  chosen: [Int],
  detailed: [Int],
  edit amounts: Amounts,
) {
  proved require amounts.hour_count == hours.size,
    amounts.has_room_for(self),
    fit_in(hours, @width())
  proved require are_below(chosen, hours.size), are_below(detailed, hours.size)

  mix_table(@leading, hours, chosen, edit amounts, 0)
  for vector, table in @trailing {
    mix_table(table, hours, detailed, edit amounts, leading_count + vector * f32_lanes)
  }
}

const mix_group = 8

// One running sum would be rounded once for every gauge, which in a large network adds up to more
// than the tolerance.
const gauges_per_subtotal = 32

// Hours go through the table in groups. The last few go alone, and skip the rows of dry gauges,
// which add nothing, so both ways give the same answer.
simd fn mix_table<vectors>(
  table: [[Lanes; vectors]],
  hours: [DippingHour],
  chosen: [Int],
  edit amounts: Amounts,
  first: Size,
) {
  require amounts.hour_count == hours.size, first + vectors * f32_lanes <= amounts.per_hour
  proved require fit_in(hours, table.size), are_below(chosen, hours.size)

  var rest = chosen
  while rest.size >= mix_group {
    count = hours[rest[0]].shares.size
    rows = table[..count]
    var shares = [hours[rest[0]].shares[..count]; mix_group]
    for i in 1..mix_group { shares[i] = hours[rest[i]].shares[..count] }

    for i in 0..mix_group {
      amounts.of(rest[i])[first..first + vectors * f32_lanes].fill(0.0)
    }

    for top in 0..count by gauges_per_subtotal {
      var sums = [[F32(0); f32_lanes]; mix_group * vectors]
      for gauge in top..min(top + gauges_per_subtotal, count) {
        for i in 0..mix_group {
          share = shares[i][gauge]
          for v in 0..vectors {
            for j in 0..f32_lanes {
              sums[i * vectors + v][j] = share.mul_add(rows[gauge][v][j], sums[i * vectors + v][j])
            }
          }
        }
      }

      for i in 0..mix_group {
        edit own = amounts.of(rest[i])[first..first + vectors * f32_lanes]
        for v in 0..vectors {
          for j in 0..f32_lanes { own[v * f32_lanes + j] += sums[i * vectors + v][j] }
        }
      }
    }

    rest = rest[mix_group..]
  }

  for hour in rest {
    edit own = amounts.of(hour)[first..first + vectors * f32_lanes]
    own.fill(0.0)
    var start: Size = 0
    for end in hours[hour].subtotal_ends {
      sums = weighted_sum(table, hours[hour].terms[start..end], rows_per_gauge: 1)
      start = end
      for v in 0..vectors {
        for j in 0..f32_lanes { own[v * f32_lanes + j] += sums[v][j] }
      }
    }
  }
}

// Adds up one of the table's rows for each term, times its share.
pub inline fn weighted_sum<vectors>(
  table: [[Lanes; vectors]],
  terms: [Term],
  rows_per_gauge: Int,
) -> [Lanes; vectors] {
  proved require every term in terms { 0 <= Int(term.row) * rows_per_gauge / 2 < table.size }

  var sums = [[F32(0); f32_lanes]; vectors]
  for term in terms {
    row = Int(term.row) * rows_per_gauge / 2
    for v in 0..vectors {
      for j in 0..f32_lanes {
        sums[v][j] = term.share.mul_add(table[row][v][j], sums[v][j])
      }
    }
  }

  sums
}

// One patch's part of all the patterns, or of just the leading ones.
pub fn Square.patterns_in(self, patch: Int, is_detailed: Bool) -> [Cells] {
  require 0 <= patch < @patch_count()

  if is_detailed { @patterns[patch] } else { @patterns[patch].first_items(leading_count) }
}

pub fn Square.patch_count(self) -> Int { @patterns.size }

// Returns the depths in a patch for the first few hours, as shares of their largest readings.
pub inline fn Amounts.depths<group>(self, patterns: [Cells], hours: [Int]) -> [Cells; group] {
  require hours.size >= group, patterns.size <= @per_hour
  proved require are_below(hours, @hour_count)

  count = patterns.size
  var own = [@of(hours[0])[..count]; group]
  for i in 1..group { own[i] = @of(hours[i])[..count] }

  var depths = [[[F32(0); f32_lanes]; patch_vectors]; group]
  for k in 0..count {
    for i in 0..group {
      amount = own[i][k]
      for v in 0..patch_vectors {
        for j in 0..f32_lanes {
          depths[i][v][j] = amount.mul_add(patterns[k][v][j], depths[i][v][j])
        }
      }
    }
  }

  depths
}
