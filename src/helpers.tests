import ./equations { Equations }
import ./grid { Grid }
import ./network { Network }
import ./point { Point }
import ./tables { Tables }
import ./variogram { Variogram }

pub data Cell { center: Point, basins: List<Int> }

// Lists each cell once, however many basins share it.
pub fn cells_of(grid: Grid) -> List<Cell> {
  var cells = List<Cell>()
  for patch in grid.patches {
    var left = patch.cells
    for center in patch.centers(grid.cell_km) {
      bit = u64(1) << left.trailing_zeros()
      left ^= bit
      basins = patch.shares.filter(share => share.cells & bit != 0).map(share => share.basin)
      cells.push(Cell { center, basins })
    }
  }

  cells
}

pub fn solved(gauges: [Point], grid: Grid, model: Variogram) -> (Tables, Network) {
  equations = Equations(gauges, model)
  tables = Tables(gauges, grid, model, equations.solution)
  network = equations.network(model, tables)
  (tables, network)
}
