import random
import ./grid { Basin, MapOptions }

fn place(edit rng: random.Rng) -> Point {
  Point { x_km: 12.0 * rng.float(), y_km: 12.0 * rng.float() }
}

// A basin whose outline crosses itself has several runs in a row. The triangle gives it a cell.
fn tangled_grid(edit rng: random.Rng) -> Grid {
  island: List<Point> = [
    Point { x_km: -4.0, y_km: 0.0 },
    Point { x_km: -1.0, y_km: 0.0 },
    Point { x_km: -1.0, y_km: 3.0 },
  ]
  basins =
    List.filled_by(3, _ => Basin { rings: [List.filled_by(7, _ => place(edit rng)), island] })
  Grid(basins, MapOptions { cell_km: 0.9 })
}

fn centers(grid: Grid, basin: Int) -> List<Point> {
  cells_of(grid).filter(cell => cell.basins.has(basin)).map(cell => cell.center)
}

fn covariance(a: Point, b: Point) -> F64 {
  0.75 * (-(a.x_km - b.x_km).hypot(a.y_km - b.y_km) / 5.0).exp()
}

fn mean<T>(xs: [T], f: fn(T) -> F64) -> F64 {
  var total = 0.0
  for x in xs { total += f(x) }
  total / F64(xs.size)
}

test "the basin tables are plain averages over cells" (seed: u32) {
  var rng = random.new(seed)
  gauges = List.filled_by(3, _ => place(edit rng))
  tables = Tables(gauges, tangled_grid(edit rng), Variogram(1.0, 5.0, 0.25))
  for basin in 0..3 {
    cells = centers(tables.grid, basin)
    expect tables.within_basin[basin].is_near(
      mean(cells, a => mean(cells, b => covariance(a, b))),
      1e-12,
    )
    for number, gauge in gauges {
      expect tables.gauge_to_basin.at(number, basin)
        .is_near(mean(cells, cell => covariance(gauge, cell)), 1e-12)
    }
  }
}

test "a basin's depth is the mean of its cells, with none below zero" (seed: u32) {
  var rng = random.new(seed)
  gauge = place(edit rng)
  tables = Tables([gauge], tangled_grid(edit rng), Variogram(1.0, 5.0, 0.25))

  // That's more than one pass, with flat hours among the others.
  surfaces = List.filled_by(100, _ => Surface {
    base_mm: rng.float(),
    pulls: [if rng.chance(0.2) { 0.0 } else { 4.0 * rng.normal() }],
  })

  depths = tables.depths(surfaces)
  for basin in 0..3 {
    cells = centers(tables.grid, basin)
    for hour, surface in surfaces {
      expected =
        mean(cells, cell => max(surface.base_mm + surface.pulls[0] * covariance(gauge, cell), 0.0))
      expect depths[hour][basin].is_near(expected, 1e-12)
    }
  }
}
