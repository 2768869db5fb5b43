// The gauge-to-map tables: covariances between gauges, cells and basins. They don't depend on the
// readings, so they're built once and serve every hour.

import parallel
import ./grid { Grid, Shape, cells_of }
import ./matrix { Matrix, add_multiple, add_product, tile_width }
import ./point { Point }
import ./variogram { Variogram, covariance_table }

// A NaN doesn't pass this either.
pub type Depth = F64 where it >= 0.0

// One hour's rain everywhere. At any place it's `base_mm`, plus each gauge's pull times its
// covariance with that place.
pub data Surface { base_mm: F64, pulls: List<F64> }

// Reading the table takes longer than one hour's arithmetic, so this many hours share each pass.
const hours_per_pass = 64

pub type Tables {
  grid: Grid,
  cells: List<grid.Cell>,
  // Each matrix has a tile's width of cells.
  gauge_to_cell: List<Matrix>,
  // The mean covariance of each gauge with the cells of each basin.
  pub readonly gauge_to_basin: Matrix,
  // The mean covariance of all the pairs of cells in each basin.
  pub readonly within_basin: List<F64>,
}

pub fn Tables.new(gauges: [Point], take grid: Grid, variogram: Variogram) -> Tables {
  all_cells = cells_of(grid)
  gauge_to_cell = parallel.map(all_cells.chunks(tile_width).list(), cells => {
    covariance_table(variogram, gauges, cells.map(cell => cell.center))
  })

  var sums = List.filled(grid.shapes.size, List.filled(gauges.size, 0.0))
  for number, cell in all_cells {
    for basin in cell.basins {
      edit sum = sums[basin]
      table = gauge_to_cell[number / tile_width]
      for gauge in 0..gauges.size { sum[gauge] += table.at(gauge, number % tile_width) }
    }
  }

  gauge_to_basin = Matrix.of(gauges.size, sums.size, (gauge, basin) => {
    sums[basin][gauge] / F64(grid.shapes[basin].cell_count)
  })

  within_basin = parallel.map(grid.shapes, shape => mean_covariance(shape, grid.cell_km, variogram))
  Tables { grid, cells: all_cells, gauge_to_cell, gauge_to_basin, within_basin }
}

// Averages over all pairs of cells without visiting them. Covariance depends only on the offset
// between two cells, so the sum over two whole runs comes from four entries of a table.
fn mean_covariance(shape: Shape, cell_km: F64, variogram: Variogram) -> F64 {
  north = List.filled_by(shape.height, rows => Point { x_km: 0.0, y_km: F64(rows) * cell_km })
  east = List.filled_by(shape.width, columns => Point { x_km: F64(columns) * cell_km, y_km: 0.0 })
  by_offset = covariance_table(variogram, north, east)

  // half_sums[r][n] is half the sum over two runs of n cells, one of them r rows above the other.
  half_sums = List.filled_by(shape.height, rows => {
    var sums: List<F64> = [0.0], step = -0.5 * by_offset.at(rows, 0)
    for columns in 0..shape.width {
      step += by_offset.at(rows, columns)
      sums.push(sums[columns] + step)
    }

    sums
  })

  var total = 0.0
  for a in shape.runs {
    for b in shape.runs {
      sums = half_sums[(a.row - b.row).abs()]
      total += sums[(a.end - b.start).abs()] + sums[(a.start - b.end).abs()]
      total -= sums[(a.start - b.start).abs()] + sums[(a.end - b.end).abs()]
    }
  }

  total / (F64(shape.cell_count) * F64(shape.cell_count))
}

// Returns each surface's mean depth over each basin. Kriging can dip below zero beside a storm.
// Such a cell counts as dry, so that it can't cancel rain that fell elsewhere in the basin.
pub fn Tables.depths(self, surfaces: [Surface]) -> List<List<Depth>> {
  // Most hours are dry everywhere, and needn't visit the map.
  uneven = surfaces.filter(surface => not surface.is_flat())
  var mapped =
    parallel.map(uneven.chunks(hours_per_pass).list(), pass => @map_depths(pass)).flatten()

  var depths = List<List<Depth>>(), next = 0
  for surface in surfaces {
    if surface.is_flat() {
      depths.push(List<Depth>.filled(@grid.shapes.size, surface.base_mm))
    } else {
      depths.push(replace(edit mapped[next], []))
      next += 1
    }
  }

  depths
}

fn Surface.is_flat(self) -> Bool { @pulls.all(pull => pull == 0.0) }

// Each hour has a lane to itself, so its answer doesn't depend on the others in the pass.
fn Tables.map_depths(self, hours: [Surface]) -> List<List<Depth>> {
  pulls = Matrix.of(hours[0].pulls.size, hours.size, (gauge, hour) => hours[hour].pulls[gauge])
  bases = Matrix.of(1, hours.size, (_, hour) => hours[hour].base_mm)
  var totals = Matrix.zeros(@grid.shapes.size, hours.size)
  for number, covariances in @gauge_to_cell {
    cells = @cells.chunk_up_to(number, tile_width)
    var depths = bases.row(0).repeat(cells.size)
    add_product(edit depths, 1.0, covariances, pulls)
    add_cells(edit totals, cells, edit depths)
  }

  List.filled_by(hours.size, hour => {
    List<Depth>.filled_by(
      @grid.shapes.size,
      basin => totals.at(basin, hour) / F64(@grid.shapes[basin].cell_count),
    )
  })
}

// Adds each cell's row of depths to the totals of the basins that it's in.
simd fn add_cells(edit totals: Matrix, cells: [grid.Cell], edit depths: [F64]) {
  for edit mm in depths { mm = max(mm, 0.0) }
  for i, cell in cells {
    row = depths.chunk(i, totals.width)
    for basin in cell.basins { add_multiple(edit totals.row(basin), 1.0, row) }
  }
}
