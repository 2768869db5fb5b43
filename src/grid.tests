import random
import ./helpers { cells_of }
import ../tests/common { box, box_ring, joined, points }

fn cell_counts(basins: [Basin]) -> List<Int> {
  Grid(basins, MapOptions {}).shapes.map(shape => shape.cell_count)
}

test "a further ring is a hole or a separate part" {
  outer = box(-5.0, -5.0, 5.0, 5.0)
  expect cell_counts([outer]) == [100]
  expect cell_counts([joined([outer, box(-1.0, -1.0, 1.0, 1.0)])]) == [96]
  expect cell_counts([joined([outer, box(20.0, 20.0, 22.0, 22.0)])]) == [104]
}

test "a ring may run either way, and may be closed" {
  outline = box_ring(0.0, 0.0, 3.0, 3.0)
  expect cell_counts([Basin(outline.reversed()), Basin(outline + [outline[0]])]) == [9, 9]
}

test "nested basins share their cells" {
  grid = Grid([box(0.0, 0.0, 4.0, 4.0), box(0.0, 0.0, 1.0, 1.0)], MapOptions {})
  expect cells_of(grid).size == 16
  expect cells_of(grid).filter(cell => cell.basins == [0, 1]).map(cell => cell.center)
    == points([(0.5, 0.5)])
}

test "basins that tile the land get each cell exactly once" (seed: u32) {
  // Half kilometers put many corners and edges right on cells' centers.
  var rng = random.new(seed)
  hub = Point { x_km: F64(rng.between(1, 19)) / 2.0, y_km: F64(rng.between(1, 19)) / 2.0 }
  corners = box_ring(0.0, 0.0, 10.0, 10.0)
  grid = Grid(List.filled_by(4, i => Basin([hub, corners[i], corners[(i + 1) % 4]])), MapOptions {
    cell_km: 0.2,
  })

  expect cells_of(grid).size == 2500 and cells_of(grid).all(cell => cell.basins.size == 1)
}

test "a center on a shared edge goes to just one basin" {
  below = points([(0.0, 0.0), (4.0, 0.0), (4.0, 4.0)])
  above = points([(0.0, 0.0), (4.0, 4.0), (0.0, 4.0)])
  expect cell_counts([Basin(below), Basin(above)]) == [10, 6]
}

test "a bad basin is refused by its number" {
  good = box(0.0, 0.0, 3.0, 3.0)
  bad = each(F64.nan(), F64.infinity(), 3.7e6)
  expect cell_counts([good, box(0.0, 0.0, bad, bad)]) fails :bad_outline(1)
  expect cell_counts([good, Basin { rings: [] }]) fails :bad_outline(1)
  expect cell_counts([good, Basin(points([(0.0, 0.0), (9.0, 9.0)]))]) fails :bad_outline(1)
  expect cell_counts([good, box(0.0, 0.0, 0.4, 0.4)]) fails :basin_has_no_cells(1)
}

test "a cell has to have a size" {
  cell_km = each(0.0, -1.0, F64.nan(), F64.infinity())
  expect Grid([box(0.0, 0.0, 3.0, 3.0)], MapOptions { cell_km }) fails :bad_cell_size
}

test "a map that would fill memory is refused first" {
  expect cell_counts([box(0.0, 0.0, 90_000.0, 90_000.0)]) fails :too_many_cells
  expect Grid([box(1.0, 1.0, 2.0, 2.0)], MapOptions { cell_km: 1e-300 }) fails :too_many_cells
  apart = [box(0.0, 0.0, 10.0, 10.0), box(5000.0, 5000.0, 5010.0, 5010.0)]
  expect Grid(apart, MapOptions { max_cells: 199 }) fails :too_many_cells
  expect Grid(apart, MapOptions { max_cells: 200 }).cell_count == 200
}

test "patches hold the right cells on both sides of the origin" {
  grid = Grid([box(-9.0, -9.0, 2.0, 2.0)], MapOptions {})
  found = cells_of(grid).map(cell => (cell.center.x_km, cell.center.y_km))
  expect found.sorted() == List.filled_by(121, i => (F64(i / 11) - 8.5, F64(i % 11) - 8.5))
}

test "a basin of exactly max_cells cells is accepted" {
  expect cell_counts([box(0.0, 0.0, 1000.0, 1000.0)]) == [1_000_000]
}

type Side = Int where 1 <= it <= 20

test "a map is refused just when its cells, or those in one basin's box, are too many" (
  corner: (i8, i8),
  width: Side,
  height: Side,
  gap: Side,
  is_one_basin: Bool,
) {
  (left, bottom, top) = (F64(corner.0), F64(corner.1), F64(corner.1 + height))
  parts = [left, left + F64(width + gap)].map(west => box(west, bottom, west + F64(width), top))
  basins = if is_one_basin { [joined(parts)] } else { parts }
  needed = (2 * width + if is_one_basin { gap } else { 0 }) * height
  expect Grid(basins, MapOptions { max_cells: needed }).cell_count == 2 * width * height
  expect Grid(basins, MapOptions { max_cells: needed - 1 }) fails :too_many_cells
}

test "a border is shared even if only one side has a corner on it" {
  below = points([(0.0, 0.0), (22.0, 0.0), (22.0, 22.0)])
  above = points([(0.0, 0.0), (7.0, 7.0), (22.0, 22.0), (0.0, 22.0)])
  expect cell_counts([Basin(below), Basin(above)]).sum() == 22 * 22
}

test "basins tile the land wherever each has its corners along their border" (seed: u32) {
  var rng = random.new(seed)
  cell_km = [1.0, 0.5, 0.1, 0.03][rng.below(4)]
  origin = [0, -40, 500_000][rng.below(3)]

  // The border is a rectangle's diagonal. Odd steps take it through cells' centers.
  (east, north, steps) = (1 + 2 * rng.below(3), 1 + 2 * rng.below(3), rng.between(2, 30))
  basins = [(steps * east, 0), (0, steps * north)].map(far_corner => {
    stops = [0] + List.filled_by(rng.below(4), _ => rng.below(steps)).sorted() + [steps]
    corners = stops.map(step => (step * east, step * north)) + [far_corner]
    Basin(points(corners.map(((x, y)) => (F64(origin + x) * cell_km, F64(origin + y) * cell_km))))
  })

  cells = cells_of(Grid(basins, MapOptions { cell_km }))
  expect cells.size == steps * east * steps * north and cells.all(cell => cell.basins.size == 1)
}

// Whether an outline holds the land just east of a place, or just north of that if it's on a border
// too. With whole numbers, nothing is rounded.
fn holds(corners: [(Int, Int)], x: Int, y: Int) -> Bool {
  var is_inside = false
  for i, a in corners {
    b = corners[(i + 1) % corners.size]
    if (a.1 > y) == (b.1 > y) { continue }
    to_edge = ((a.0 - x) * (b.1 - a.1) + (y - a.1) * (b.0 - a.0)) * (b.1 - a.1).sign()
    if to_edge > 0 { is_inside = not is_inside }
  }

  is_inside
}

test "whatever a cell's size, rounding doesn't decide which side of a border it's on" (seed: u32) {
  var rng = random.new(seed)
  (cell_m, origin) = (10 * rng.between(1, 100), [0, -40, 500_000][rng.below(3)] + rng.below(20))

  // These count half cells. Many corners are on centers, and many edges run due east or north.
  var corners = List<(Int, Int)>(), x = 0, y = 0
  for _ in 0..10 {
    if rng.chance(0.6) { x = rng.below(16) }
    if rng.chance(0.6) { y = rng.below(16) }
    corners.push((x, y))
  }

  held = List
    .filled_by(64, i => (i / 8, i % 8))
    .filter(((row, column)) => holds(corners, 2 * column + 1, 2 * row + 1))

  kms = List.filled_by(16, halves => F64((2 * origin + halves) * cell_m) / 2000.0)
  basin = Basin(points(corners.map(corner => (kms[corner.0], kms[corner.1]))))
  runs = shape_of(basin, MapOptions { cell_km: F64(cell_m) / 1000.0 })?.runs else []
  found = runs.flat_map(run => {
    List.filled_by(run.end - run.start, i => (run.row - origin, run.start + i - origin))
  })

  expect found == held
}

test "a center up to a millionth of a cell south of a border that runs due east is on it" {
  (y_km, counts) = each((1.5, [4, 12]), (1.5000009, [4, 12]), (1.5000011, [8, 8]))
  south = box_ring(0.0, 0.0, 4.0, y_km)
  north = points([(0.0, y_km), (1.5, y_km), (4.0, y_km), (4.0, 4.0), (0.0, 4.0)])
  expect cell_counts([Basin(south), Basin(north)]) == counts
}

test "a center beside the end of a border that runs due east goes to just one basin" {
  hub = (10.5, 2.5000009)
  rim = [(20.0, hub.1), (20.0, 5.0), (0.0, 5.0), (0.0, 0.0), (20.0, 0.0)]
  basins = List.filled_by(5, i => Basin(points([hub, rim[i], rim[(i + 1) % 5]])))
  cells = cells_of(Grid(basins, MapOptions {}))
  expect cells.size == 100 and cells.all(cell => cell.basins.size == 1)
}
