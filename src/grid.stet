// Cuts basins into the square cells of one map. A cell belongs to each basin that holds its center.
// A center that's within `tie_share` of a cell of a border is on that border.

import ./point { Point }
import ./problem { Problem }
import ./settings { MapOptions }
import ./ties { tie_share }

// A place is in the basin if it's inside an odd number of the rings, so a further ring is either a
// hole or a separate part. A ring may run either way, and needn't repeat its first corner.
pub data Basin { rings: List<List<Point>> }

pub fn Basin.new(outline: [Point]) -> Basin { Basin { rings: [copy outline] } }

// The map is kept in square patches, whose cells are numbered by rows from the southwest. A set of
// them is a mask, with a bit for each.
const patch_side = 8
pub const patch_cells = patch_side * patch_side

// Past this, a float can't tell a cell's center from its edge.
const last_cell = 1 << 51

// The number of a row or a column.
type Line = Int where -last_cell - 1 <= it <= last_cell + 1

// The cells that a basin has in a patch.
pub data Share { basin: Int, cells: u64 }

// `row` and `column` count patches, and `cells` are those that are in any basin.
pub data Patch { row: Line, column: Line, cells: u64 = 0, shares: List<Share> = [] }

// Neighboring cells in one row, from column `start` up to but not including `end`.
pub data Run { row: Line, start: Line, end: Line } where start < end

// The cells of one basin, and the box around them, in cells.
pub data Shape {
  runs: List<Run>,
  cell_count: Int,
  left: Line,
  bottom: Line,
  width: Size,
  height: Size,
}
  where width > 0,
    runs.all(
      run => bottom <= run.row < bottom + height and left <= run.start and run.end <= left + width
    )

pub type Grid {
  pub readonly cell_km: F64,
  pub readonly cell_count: Int,
  pub readonly patches: List<Patch>,
  pub readonly shapes: List<Shape>,
}
  claim are_of_basins(@patches, @shapes.size)

pub spec fn are_of_basins(patches: [Patch], basin_count: Int) -> Bool {
  every patch in patches { patch.is_of_basins(basin_count) }
}

spec fn Patch.is_of_basins(self, basin_count: Int) -> Bool {
  every share in @shares { 0 <= share.basin < basin_count }
}

pub fn Grid.new(basins: [Basin], options: MapOptions) -> Grid fails Problem {
  claim if succeeds { result.shapes.size == basins.size }

  cell_km = options.cell_km
  if not (cell_km.is_finite() and cell_km > 0.0) { fail :bad_cell_size }

  var patches = Map<(Int, Int), Patch>(), shapes = List<Shape>(), cell_count = 0
  for index, basin in basins {
    if basin.rings.is_empty() or not basin.rings.all(is_ring) { fail :bad_outline(index) }
    shape = shape_of(basin, options) else fail :basin_has_no_cells(index)

    for run in shape.runs {
      invariant 0 <= cell_count <= options.max_cells and are_filed(patches, index + 1)

      row = run.row.floor_div(patch_side)
      for column in run.start.floor_div(patch_side)..(run.end - 1).floor_div(patch_side) + 1 {
        cell_count += patches.get_or_insert((row, column), Patch { row, column }).add(index, run)
        if cell_count > options.max_cells { fail :too_many_cells }
      }
    }

    shapes.push(shape)
  }

  Grid { cell_km, cell_count, patches: patches.values(), shapes }
}

spec fn are_filed(patches: Map<(Int, Int), Patch>, basin_count: Int) -> Bool {
  every key, patch in patches { patch.column == key.1 and patch.is_of_basins(basin_count) }
}

// Adds the part of a run that's in the patch, and returns how many of those cells were in no basin.
fn Patch.add(edit self, basin: Int, run: Run) -> Int {
  require run.start < (@column + 1) * patch_side, run.end > @column * patch_side
  claim 0 <= result <= patch_cells
  claim if basin >= 0 and (old self).is_of_basins(basin + 1) { @is_of_basins(basin + 1) }

  start = max(run.start - @column * patch_side, 0)
  end = min(run.end - @column * patch_side, patch_side)
  cells = ((u64(1) << end) - (u64(1) << start)) << (run.row.floor_mod(patch_side) * patch_side)
  if @shares.last()?.basin != basin { @shares.push(Share { basin, cells: 0 }) }
  @shares[@shares.size - 1].cells |= cells

  added = (cells & ~@cells).count_ones()
  @cells |= cells
  added
}

// The centers of the patch's cells, in order.
pub fn Patch.centers(self, cell_km: F64) -> List<Point> {
  var centers = List<Point>()
  for cell in 0..patch_cells {
    if (@cells >> cell) & 1 == 0 { continue }
    centers.push(Point {
      x_km: center_km(@column * patch_side + cell % patch_side, cell_km),
      y_km: center_km(@row * patch_side + cell / patch_side, cell_km),
    })
  }

  centers
}

// Groups the patches two by two, from south to north.
pub fn Grid.squares(self) -> List<List<Patch>> {
  claim every patches in result { are_of_basins(patches, @shapes.size) }

  @patches
    .sorted_by(patch => (patch.row, patch.column))
    .group_by(patch => (patch.row.floor_div(2), patch.column.floor_div(2)))
    .values()
}

fn is_ring(ring: List<Point>) -> Bool {
  ring.size >= 3 and ring.all(corner => corner.is_on_earth())
}

// Returns none if the basin holds no cell's center.
fn shape_of(basin: Basin, options: MapOptions) -> Shape? fails Problem {
  cell_km = options.cell_km
  (left, right) = span(basin.rings.flat_map(ring => ring.map(corner => corner.x_km)), cell_km)
  (bottom, top) = span(basin.rings.flat_map(ring => ring.map(corner => corner.y_km)), cell_km)
  (width, height) = (right - left, top - bottom)

  // A box that's too thin to hold a center still takes time to search.
  box_cells = F64(max(width - 2 * spare_cells, 1)) * F64(max(height - 2 * spare_cells, 1))
  if box_cells > F64(options.max_cells) { fail :too_many_cells }

  var runs = List<Run>(), cell_count = 0
  for row in bottom..top {
    for pair in crossings(basin, row, cell_km).chunks(2) {
      [west_km, east_km] = pair else panic("a line that enters a ring leaves it")
      (start, end) = (first_cell_from(west_km, cell_km), first_cell_from(east_km, cell_km))
      if start >= end { continue }
      if start < left or end > right { panic("an outline stays within its corners' box") }
      runs.push(Run { row, start, end })
      cell_count += end - start
      if cell_count > options.max_cells { fail :too_many_cells }
    }
  }

  if runs.is_empty() { return none }
  Shape { runs, cell_count, left, bottom, width, height }
}

// Rounding can put a crossing just outside its edge's ends.
const spare_cells = 1

// Returns the range of cells that reaches these coordinates, with the spare ones at each end.
fn span(kms: [F64], cell_km: F64) -> (Line, Line) fails Problem {
  low = kms.min_by(km => km) else panic("a basin has corners")
  high = kms.max_by(km => km) else panic("a basin has corners")
  (first_cell_from(low, cell_km) - spare_cells, first_cell_from(high, cell_km) + spare_cells)
}

// Returns where the outline crosses a row's centers, from west to east. Each edge is taken from its
// lower end, so two basins that share it agree exactly, and no cell falls in both or neither.
fn crossings(basin: Basin, row: Int, cell_km: F64) -> List<F64> {
  // A corner between these two is on the row. Just moving the row north wouldn't do, since that
  // would take centers off the slanting borders that they're on.
  y_km = center_km(row, cell_km)
  reach_km = y_km + tie_share * cell_km

  var xs = List<F64>()
  for ring in basin.rings {
    for i, from in ring {
      to = ring[if i + 1 == ring.size { 0 } else { i + 1 }]
      (low, high) = if from.y_km < to.y_km { (from, to) } else { (to, from) }
      if low.y_km <= reach_km < high.y_km {
        rise_km = if low.y_km < y_km { y_km - low.y_km } else { 0.0 }
        xs.push(low.x_km + rise_km / (high.y_km - low.y_km) * (high.x_km - low.x_km))
      }
    }
  }

  xs.sort_by(x => x)
  xs
}

// Cells are counted from the map's origin, so adding a basin never moves another's cells.
fn center_km(cell: Int, cell_km: F64) -> F64 { (F64(cell) + 0.5) * cell_km }

// Returns the first cell whose center is at or after `km`.
fn first_cell_from(km: F64, cell_km: F64) -> Int fails Problem {
  (km / cell_km - 0.5 - tie_share).ceil().to_int(-last_cell, last_cell) else fail :too_many_cells
}
