import math
import random
import ./equations { Equations }
import ./grid { Basin }
import ./helpers { cells_of, solved }
import ./settings { MapOptions }
import ../tests/common

fn place(edit rng: random.Rng) -> Point {
  Point { x_km: 12.0 * rng.float(), y_km: 12.0 * rng.float() }
}

// A basin whose outline crosses itself has several runs in a row. The triangle gives it a cell.
fn tangled_grid(edit rng: random.Rng) -> Grid {
  island: List<Point> = [
    Point { x_km: -4.0, y_km: 0.0 },
    Point { x_km: -1.0, y_km: 0.0 },
    Point { x_km: -1.0, y_km: 3.0 },
  ]
  basins =
    List.filled_by(3, _ => Basin { rings: [List.filled_by(7, _ => place(edit rng)), island] })
  Grid(basins, MapOptions { cell_km: 0.9 })
}

fn centers(grid: Grid, basin: Int) -> List<Point> {
  cells_of(grid).filter(cell => cell.basins.has(basin)).map(cell => cell.center)
}

fn covariance(a: Point, b: Point) -> F64 {
  0.75 * (-(a.x_km - b.x_km).hypot(a.y_km - b.y_km) / 5.0).exp()
}

fn mean<T>(xs: [T], f: fn(T) -> F64) -> F64 {
  var total = 0.0
  for x in xs { total += f(x) }
  total / F64(xs.size)
}

test "the basin tables are plain averages over cells" (seed: u32) {
  var rng = random.new(seed)
  gauges = List.filled_by(3, _ => place(edit rng))
  map = tangled_grid(edit rng)
  (tables, _) = solved(gauges, map, Variogram(1.0, 5.0, 0.25))
  for basin in 0..3 {
    cells = centers(map, basin)
    expect tables.within_basin[basin].is_near(
      mean(cells, a => mean(cells, b => covariance(a, b))),
      1e-12,
    )
    for number, gauge in gauges {
      expect tables.gauge_to_basin.at(number, basin)
        .is_near(mean(cells, cell => covariance(gauge, cell)), 1e-12)
    }
  }
}

test "the covariance within a basin of small, distant parts is a plain average over its cells" {
  parts = [
    common.square(0.0, 0.0, 0.03),
    common.square(5.0, 0.0, 0.02),
    common.square(9.0, 0.01, 0.05),
  ]
  map = Grid([common.joined(parts)], MapOptions { cell_km: 0.01 })

  cells = centers(map, 0)
  expect mean_covariance(map.shapes[0], map.cell_km, Variogram(1.0, 5.0, 0.25))
    .is_near(mean(cells, a => mean(cells, b => covariance(a, b))), 1e-14)
}

// That's enough gauges to need trailing patterns.
type Count = Int where 1 <= it <= 60

test "a basin's depth is the mean of its cells, with none below zero" (seed: u32, count: Count) {
  var rng = random.new(seed)
  expect_plain_depths(edit rng, count, tangled_grid(edit rng))
}

test "a basin's depth is the mean of its cells over several bands, and if it has just one" {
  var rng = random.new(1), basins: List<Basin> = [common.square(0.0, 0.0, 12.0)]
  for _ in 0..6 {
    basins.push(common.square(0.2 * F64(rng.below(60)), 0.2 * F64(rng.below(60)), 0.2))
  }

  expect_plain_depths(edit rng, 120, Grid(basins, MapOptions { cell_km: 0.2 }))
}

test "a basin's depth is the mean of its cells where gauges outnumber them" {
  var rng = random.new(1)
  expect_plain_depths(edit rng, 120, Grid([common.square(0.0, 0.0, 12.0)], MapOptions {
    cell_km: 1.5,
  }))
}

fn expect_plain_depths(edit rng: random.Rng, gauge_count: Size, map: Grid) {
  gauges = List.filled_by(gauge_count, _ => place(edit rng))
  model = Variogram(1.0, 5.0, 0.25)
  solution = Equations(gauges, model).solution
  tables = Tables(gauges, map, model, solution)
  cells = cells_of(map)
  covariances = Matrix.of(gauge_count + 1, cells.size, (gauge, cell) => {
    if gauge < gauge_count { covariance(gauges[gauge], cells[cell].center) } else { 1.0 }
  })

  // The hours run from dry, through showers, to rain that's too even to have dips.
  for (wet_share, steady_mm) in [
    (0.0, 0.0),
    (0.1, 0.0),
    (0.5, 0.0),
    (0.2, 0.3),
    (1.0, 0.0),
    (1.0, 9.0),
  ] {
    readings =
      gauges.map(_ => steady_mm + if rng.chance(wet_share) { 9.0 * rng.float() } else { 0.0 })
    pulls = List.filled_by(gauge_count + 1, i => math.dot(solution.row(i)[..gauge_count], readings))
    var depths = List.filled(covariances.width, 0.0)
    covariances.add_rows_to(edit depths, pulls)
    var by_basin = List.filled(map.shapes.size, List<F64>())
    for number, cell in cells {
      for basin in cell.basins { by_basin[basin].push(depths[number]) }
    }

    dipping_hours = [tables.dips.dipping_hour(readings)].filter_map(dipping => dipping)
    found = tables.dips.find(dipping_hours)
    for basin, own in by_basin {
      var depth = mean(own, mm => mm)
      for i, dipping in dipping_hours {
        depth = tables.depth(basin, depth, found[i][basin], dipping)
      }

      largest = readings.max() else 0.0
      expect depth.is_near(mean(own, mm => max(mm, 0.0)), map_tolerance * largest)
      if own.all(mm => mm < -1e-4) { expect depth == 0.0 }
      if own.all(mm => mm > 1e-4) { expect depth == mean(own, mm => mm) }
    }
  }
}

test "an hour's dips are the same alone or in a group" {
  var rng = random.new(2)
  gauges = List.filled_by(120, _ => place(edit rng))
  map = Grid([common.square(0.0, 0.0, 12.0), common.square(2.0, 3.0, 5.0)], MapOptions {
    cell_km: 0.2,
  })

  (tables, _) = solved(gauges, map, Variogram(1.0, 5.0, 0.25))
  dipping_hours = List.filled_by(40, _ => {
    center = place(edit rng)
    DippingHour(gauges.map(gauge => max(3.0 - gauge.distance_km(center), 0.0)), 3.0)
  })

  together = tables.dips.find(dipping_hours)
  expect together.all(dips => dips[0] > 0.0)
  expect together == dipping_hours.map(dipping => tables.dips.find([dipping])[0])
}
