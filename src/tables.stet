// The gauge-to-map tables. They don't depend on the readings, so they're built once and serve every
// hour.

import parallel
import ./depth { Depth, depth_of }
import ./dips { Dips, Part }
import ./grid { Grid, Patch, Run, Shape, are_of_basins }
import ./low_rank { LowRank }
import ./matrix { Matrix, dot, row_sum }
import ./point { Point }
import ./square { DippingHour }
import ./variogram { Variogram, covariance_table }

// Leaving out patterns moves a basin's depth by at most this share of the hour's largest reading,
// which is half the tolerance that README.md gives.
pub const map_tolerance = 5e-7

// How that's divided among the three steps that leave patterns out. The errors of the last two are
// at right angles, so they add up as the sides of a triangle do.
const covariance_share = 0.15
const weight_share = 0.6
const hour_share = 0.6

pub type Tables {
  pub readonly dips: Dips,
  cell_counts: List<Int>,
  // The mean covariance of each gauge with the cells of each basin.
  pub readonly gauge_to_basin: Matrix,
  // The mean covariance of all the pairs of cells in each basin.
  pub readonly within_basin: List<F64>,
} where cell_counts.size == dips.basin_count, within_basin.size == dips.basin_count

// A place's covariances with the gauges, followed by a 1, times `solution`, are its weights.
pub fn Tables.new(gauges: [Point], grid: Grid, variogram: Variogram, solution: Matrix) -> Tables {
  require not gauges.is_empty(), solution.height == gauges.size + 1, solution.width >= gauges.size
  claim result.dips.gauge_count == gauges.size and result.gauge_to_basin.height == gauges.size
  claim result.gauge_to_basin.width >= grid.shapes.size
  claim result.within_basin.size == grid.shapes.size

  importance = List.filled_by(solution.height, i => solution.row(i).sum(entry => entry.abs()))
  squares = grid.squares()
  allowances = allowances_of(squares, grid.shapes)

  built = parallel.filled_by(squares.size, number => {
    patches = squares[number]
    covariances = covariances_of(gauges, patches, grid.cell_km, variogram)
    sums = sums_by_basin(covariances, gauges.size, patches)
    (part_of(covariances, importance, solution, patches, allowances[number]), sums)
  })

  prove every each in built {
    each.0.is_for(gauges.size) and are_sums_for(each.1, grid.shapes.size, gauges.size)
  }

  cell_counts = grid.shapes.map(shape => shape.cell_count)
  var gauge_to_basin = Matrix.zeros(gauges.size, cell_counts.size), parts = List<Part>()
  for (part, sums) in take built {
    parts.push(part)
    for basin, by_gauge in sums {
      for gauge, sum in by_gauge {
        gauge_to_basin.row(gauge)[basin] += sum / F64(cell_counts[basin])
      }
    }
  }

  within_basin = parallel.map(grid.shapes, shape => mean_covariance(shape, grid.cell_km, variogram))
  Tables {
    dips: Dips(parts, gauges.size, cell_counts.size),
    cell_counts,
    gauge_to_basin,
    within_basin,
  }
}

// Has a column for each of the patches' cells: its covariances with the gauges, and then a 1.
fn covariances_of(gauges: [Point], patches: [Patch], cell_km: F64, variogram: Variogram) -> Matrix {
  require not gauges.is_empty()
  claim result.height == gauges.size + 1

  // The spare row is for the ones. Pushing it afterward would copy the table.
  centers = patches.flat_map(patch => patch.centers(cell_km))
  var covariances = covariance_table(variogram, gauges + gauges[..1], centers)
  covariances.row(gauges.size)[..centers.size].fill(1.0)
  covariances
}

fn part_of(
  take covariances: Matrix,
  importance: [F64],
  solution: Matrix,
  patches: [Patch],
  allowance: F64,
) -> Part {
  require importance.size == covariances.height,
    solution.height == covariances.height,
    solution.width > 0
  claim result.is_for(solution.width)

  if patches.size > square.patches_per_square { panic("a square is two patches by two") }
  weights = LowRank.of(covariances, importance, covariance_share * allowance)
    .blended(solution)
    .reduced(weight_share * allowance)
  (table, outline) = square.build(weights, patches, hour_share * allowance)
  Part { square: table, outline, patches }
}

// Returns the length that the error over each square's cells may have. An error of length e adds at
// most e√n to a total over n cells, so a small or scattered basin needs a tighter allowance.
fn allowances_of(squares: [List<Patch>], shapes: [Shape]) -> List<F64> {
  proved require every patches in squares { are_of_basins(patches, shapes.size) }
  claim result.size == squares.size

  counts = squares.map(patches => cells_by_basin(patches))

  var roots = List.filled(shapes.size, 0.0)
  for by_basin in counts {
    for basin, count in by_basin { roots[basin] += count.sqrt() }
  }

  counts.map(by_basin => {
    limits =
      by_basin.map((basin, _) => map_tolerance * F64(shapes[basin].cell_count) / roots[basin])
    limits.min() else panic("a square is in some basin")
  })
}

fn cells_by_basin(patches: [Patch]) -> Map<Int, F64> {
  claim every basin, _ in result { is_in_any(basin, patches) }

  var counts = Map<Int, F64>()
  for patch in patches {
    for share in patch.shares {
      counts.get_or_insert(share.basin, 0.0) += F64(share.cells.count_ones())
    }
  }

  counts
}

spec fn is_in_any(basin: Int, patches: [Patch]) -> Bool {
  any patch in patches {
    any share in patch.shares { share.basin == basin }
  }
}

spec fn are_sums_for(sums: Map<Int, List<F64>>, basin_count: Int, gauge_count: Int) -> Bool {
  every basin, by_gauge in sums { 0 <= basin < basin_count and by_gauge.size == gauge_count }
}

// Adds up each gauge's covariances over the cells that each basin has in the patches.
simd fn sums_by_basin(
  covariances: Matrix,
  gauge_count: Size,
  patches: [Patch],
) -> Map<Int, List<F64>> {
  require gauge_count <= covariances.height
  claim every basin, by_gauge in result {
    is_in_any(basin, patches) and by_gauge.size == gauge_count
  }

  var members = Map<Int, List<F64>>(), column: Size = 0
  for patch in patches {
    invariant every basin, ones in members {
      is_in_any(basin, patches) and ones.size == covariances.width
    }

    for cell in 0..grid.patch_cells {
      if (patch.cells >> cell) & 1 == 0 { continue }
      if column >= covariances.width { panic("each cell has a column") }
      for share in patch.shares {
        if (share.cells >> cell) & 1 == 0 { continue }
        members.get_or_insert_by(share.basin, () => List.filled(covariances.width, 0.0))[column] =
          1.0
      }

      column += 1
    }
  }

  var sums = Map<Int, List<F64>>()
  for basin, ones in members {
    var by_gauge = List.filled(gauge_count, 0.0)
    for gauge, edit sum in by_gauge { sum = dot(covariances.row(gauge), ones) }
    sums[basin] = by_gauge
  }

  sums
}

// Averages over all pairs of cells without visiting them. Covariance depends only on the offset
// between two cells, so the sum over two whole runs comes from four entries of a table.
fn mean_covariance(shape: Shape, cell_km: F64, variogram: Variogram) -> F64 {
  north = List.filled_by(shape.height, rows => Point { x_km: 0.0, y_km: F64(rows) * cell_km })
  east = List.filled_by(shape.width, columns => Point { x_km: F64(columns) * cell_km, y_km: 0.0 })
  by_offset = covariance_table(variogram, north, east)

  // half_sums[r][n] is half the sum over two runs of n cells, one of them r rows above the other.
  half_sums = List.filled_by(shape.height, rows => {
    var sums: List<F64> = [0.0], step = -0.5 * by_offset.at(rows, 0)
    for columns in 0..shape.width {
      invariant sums.size == columns + 1

      step += by_offset.at(rows, columns)
      sums.push(sums[columns] + step)
    }

    sums
  })

  prove every sums in half_sums { sums.size == shape.width + 1 }
  var total = 0.0
  for a in shape.runs {
    for b in shape.runs {
      rows = (a.row - b.row).abs()
      if are_far_apart(a, b) {
        total += sum_by_offsets(by_offset.row(rows), a, b)
        continue
      }

      sums = half_sums[rows]
      total += sums[(a.end - b.start).abs()] + sums[(a.start - b.end).abs()]
      total -= sums[(a.start - b.start).abs()] + sums[(a.end - b.end).abs()]
    }
  }

  total / (F64(shape.cell_count) * F64(shape.cell_count))
}

// The table's entries grow as the square of the distance, and so do their rounding errors. Those
// would swamp the sum over two runs that are this many times farther apart than they're long.
const far_factor = 100.0

fn are_far_apart(a: Run, b: Run) -> Bool {
  distance = F64(a.start - b.start)
  distance * distance > far_factor * far_factor * F64(a.end - a.start) * F64(b.end - b.start)
}

// Adds up the covariance at each offset, times the number of pairs of cells that have it.
fn sum_by_offsets(covariances: [F64], a: Run, b: Run) -> F64 {
  require a.end - b.start <= covariances.size, b.end - a.start <= covariances.size

  var total = 0.0
  for offset in a.start - b.end + 1..a.end - b.start {
    pairs = min(a.end, b.end + offset) - max(a.start, b.start + offset)
    total += F64(pairs) * covariances[offset.abs()]
  }

  total
}

// If all of a basin's cells are dry, its dip cancels its mean, and leaves just the map's error. So
// a depth below this share of the hour's largest reading is taken to be none.
const trace_share = 1e-7

// Returns a basin's depth with its dip counted as dry, given the mean of its cells as they stand.
pub fn Tables.depth(self, basin: Int, mean_mm: F64, dip_mm: F64, dipping: DippingHour) -> Depth {
  require 0 <= basin < @dips.basin_count

  depth_mm = mean_mm + dip_mm / F64(@cell_counts[basin])
  least_mm = if dip_mm > 0.0 { trace_share * dipping.largest_mm } else { 0.0 }
  if depth_mm < least_mm { 0.0 } else { depth_of(depth_mm) }
}
