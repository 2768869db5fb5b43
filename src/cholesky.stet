// Blocked Cholesky factoring and triangular solving, a tile at a time.

import ./matrix { Matrix, Panel, Row, Tile, lanes, tile_product }

// An upper triangular matrix U. Each panel ends with its tile on the diagonal.
pub type Factor { panels: List<Panel> }

// Finds the U for which U transposed, times U, is `square`. That has to be positive definite and to
// fill whole tiles. Only its upper triangle is read.
pub fn Factor.of(square: Matrix) -> Factor {
  var factor = Factor { panels: [] }
  for number, whole in square.panels {
    above = number * lanes
    var panel = copy whole[..above + lanes]
    factor.solve_panel(edit panel[..above])
    known = tile_product(panel[..above], panel[..above])
    factor_tile(edit panel[above..], known)
    factor.panels.push(panel)
  }

  factor
}

// Returns the Y for which U transposed, times Y, is `right`. The dot product of two columns of Y is
// then aᵀ K⁻¹ b, where a and b are those columns of `right`, and K is the matrix that was factored.
pub fn Factor.whiten(self, take right: Matrix) -> Matrix {
  right.panels.parallel_each((_, edit panel) => @solve_panel(edit panel))
  right
}

// Forward substitution, in place, on eight right-hand sides at once.
fn Factor.solve_panel(self, edit panel: [Row]) {
  require panel.size == @panels.size * lanes

  for number, columns in @panels {
    above = number * lanes
    known = tile_product(columns[..above], panel[..above])
    solve_tile(edit panel[above..above + lanes], known, columns[above..])
  }
}

// Solves one tile. `known` is what the rows above it have already accounted for.
simd fn solve_tile(edit tile: [Row], known: Tile, diagonal: [Row]) {
  require tile.size == lanes, diagonal.size == lanes

  for i in 0..lanes {
    rest = remainder(tile, i, known, diagonal)
    for j in 0..lanes { tile[i][j] = rest[j] / diagonal[i][i] }
  }
}

simd fn factor_tile(edit tile: [Row], known: Tile) {
  require tile.size == lanes

  for i in 0..lanes {
    rest = remainder(tile, i, known, tile)
    if not (rest[i] > 0.0) { panic("the matrix isn't positive definite") }
    pivot = rest[i].sqrt()
    for j in 0..lanes {
      tile[i][j] = if j < i { 0.0 } else { rest[j] / pivot }
    }
  }
}

// Returns what's left of a tile's row i after all the rows above it have been eliminated.
inline fn remainder(tile: [Row], i: Size, known: Tile, diagonal: [Row]) -> Row {
  require tile.size == lanes, diagonal.size == lanes, i < lanes

  var rest = tile[i]
  for j in 0..lanes { rest[j] -= known[i][j] }
  for k in 0..i {
    times = -diagonal[k][i]
    for j in 0..lanes { rest[j] = times.mul_add(tile[k][j], rest[j]) }
  }

  rest
}
