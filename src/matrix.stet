// Dense matrices, stored so that one vector kernel can do all of the heavy arithmetic.
//
// A matrix is cut into panels of eight columns, and each panel is stored from top to bottom. Every
// product is written as "a transposed, times b", so the kernel reads two panels straight through
// and nothing has to be repacked.

import parallel

pub const lanes = 8
const half_tile = lanes / 2

pub type Row = [F64; lanes]
pub type Tile = [Row; lanes]
pub type Panel = List<Row>

pub const zero_row: Row = [0.0; lanes]

pub data Matrix { panels: List<Panel> }

// Makes a matrix from its entries. The columns are padded with zeros to fill the last panel.
pub inline fn Matrix.of(rows: Size, columns: Size, entry: pure fn(Int, Int) -> F64) -> Matrix {
  panels = parallel.filled_by(columns.ceil_div(lanes), number => {
    var panel = List.filled(rows, zero_row)
    for row in 0..rows {
      for lane in 0..min(lanes, columns - number * lanes) {
        panel[row][lane] = entry(row, number * lanes + lane)
      }
    }

    panel
  })

  Matrix { panels }
}

pub inline fn Matrix.at(self, row: Int, column: Int) -> F64 {
  @panels[column / lanes][row][column % lanes]
}

// Returns the dot product of each column of a with each column of b. It has a row for each of a's
// columns, including their padding.
pub fn transposed_times(a: Matrix, b: Matrix) -> Matrix {
  panels = parallel.map(b.panels, right => {
    var panel = Panel()
    for left in a.panels { panel.extend(tile_product(left, right)) }
    panel
  })

  Matrix { panels }
}

// The kernel. result[i][j] is the dot product of a's column i and b's column j.
pub simd fn tile_product(a: [Row], b: [Row]) -> Tile {
  require a.size == b.size

  // Half a tile is as much as stays in AVX2's registers.
  var tile = [zero_row; lanes]
  for first in 0..lanes by half_tile {
    var sums = [[0.0; lanes]; half_tile]
    for k in 0..a.size {
      right = b[k]
      for i in 0..half_tile {
        left = a[k][first + i]
        for j in 0..lanes { sums[i][j] = left.mul_add(right[j], sums[i][j]) }
      }
    }

    // Copying whole rows here would keep `sums` in memory throughout the loop above.
    for i in 0..half_tile {
      for j in 0..lanes { tile[first + i][j] = sums[i][j] }
    }
  }

  tile
}
