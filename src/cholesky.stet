// Blocked Cholesky factoring and triangular solving, a strip of eight rows at a time.

must only panic explicitly

import parallel
import ./matrix { Matrix, add_multiple, add_product, f64_lanes, tile_width }

// An upper triangular matrix U.
pub type Factor { pub readonly upper: Matrix } where upper.height <= upper.width

// Finds the U for which U transposed, times U, is `square`. That has to be positive definite.
pub simd fn Factor.of(take square: Matrix) -> Factor {
  require square.width == square.height.round_up(tile_width)
  claim result.upper.height == old square.height

  size = square.height
  var upper = Matrix.zeros(0, size)
  for top in 0..size by f64_lanes {
    edit strip = square.rows(top, min(top + f64_lanes, size))
    add_product(edit strip, -1.0, upper, upper, first_row: top, first_column: top)
    for i in top..min(top + f64_lanes, size) {
      edit row = strip.chunk(i - top, upper.width)
      for k in top..i {
        add_multiple(edit row[top..], -upper.at(k, i), upper.row(k)[top..])
      }

      if not (row[i] > 0.0) { panic("the matrix isn't positive definite") }
      pivot = row[i].sqrt()
      row[..i].fill(0.0)
      for edit entry in row[i..] { entry /= pivot }
      upper.push_row(row)
    }
  }

  Factor { upper }
}

// Each core solves for this many columns at a time, which stay in its cache.
const slab_width = 2 * tile_width

// Returns the Y for which U transposed, times Y, is `right`. The dot product of two columns of Y is
// then aᵀ K⁻¹ b, where a and b are those columns of `right`, and K is the matrix that was factored.
pub fn Factor.whiten(self, take right: Matrix) -> Matrix {
  require right.height == @upper.height
  claim result.height == old right.height and result.width == old right.width

  slabs = parallel.filled_by(right.width.ceil_div(slab_width), slab => @solve_slab(right, slab))
  for slab, solved in slabs {
    for i in 0..solved.height {
      right.row(i).chunk_up_to(slab, slab_width).copy_from(solved.row(i))
    }
  }

  right
}

// Forward substitution.
simd fn Factor.solve_slab(self, right: Matrix, slab: Int) -> Matrix {
  require right.height == @upper.height, 0 <= slab < right.width.ceil_div(slab_width)
  claim result.height == right.height
    and result.width == min(slab_width, right.width - slab * slab_width)

  width = min(slab_width, right.width - slab * slab_width)
  var solved = Matrix.zeros(0, width), strip = List<F64>()
  for top in 0..right.height by f64_lanes {
    bottom = min(top + f64_lanes, right.height)
    strip.clear()
    for i in top..bottom {
      invariant strip.size == (i - top) * width

      strip.extend(right.row(i).chunk_up_to(slab, slab_width))
    }

    prove width == tile_width or width == slab_width
    prove strip.size / width == bottom - top
    add_product(edit strip, -1.0, @upper, solved, first_row: top)
    for i in top..bottom {
      edit row = strip[(i - top) * width..][..width]
      for k in top..i { add_multiple(edit row, -@upper.at(k, i), solved.row(k)) }
      pivot = @upper.at(i, i)
      for edit entry in row { entry /= pivot }
      solved.push_row(row)
    }
  }

  solved
}
