// The map's rounding errors grow with the number of gauges, so this tries five times the usual.
// Exits with 1 if a depth uses much more of the tolerance than the half that README.md reports.
//
// The plain version would take hours. But a basin of one cell has its exact depth in the network's
// 64-bit weights, which the other tests compare with the plain version.

import parallel
import random
import ./district { side_km }
import ../src/equations { Equations }
import ../src/grid { Grid }
import ../src/settings { MapOptions }
import ../src/tables { Tables }
import ../src/variogram { Variogram }
import ../tests/common { square }
import ../tests/weather

const cell_km = 2.0
const wet_mm = 100.0

fn main() -> u8 {
  var rng = random.new(1)
  gauges = List.filled_by(1500, _ => weather.anywhere(edit rng, side_km))
  cells =
    List.filled_by(600, _ => weather.cell_around(weather.anywhere(edit rng, side_km), cell_km))
  whole = square(0.0, 0.0, side_km)
  hours = List.filled_by(2000, _ => gauges.map(_ => if rng.chance(0.6) { wet_mm } else { 0.0 }))

  model = Variogram(2.0, 30.0, 0.0)
  equations = Equations(gauges, model)
  tables = Tables(gauges, Grid(cells + [whole], MapOptions { cell_km }), model, equations.solution)
  network = equations.network(model, tables)

  misses_mm = parallel.map(hours, readings => {
    dipping = tables.dips.dipping_hour(readings) else panic("patchy rain has dips")
    dips_mm = tables.dips.find([dipping])[0]
    sums = network.rows.sum_of_rows(readings)
    means_mm = sums[network.first_basin..]
    List.filled_by(cells.size, basin => {
      (
        tables.depth(basin, means_mm[basin], dips_mm[basin], dipping) - max(means_mm[basin], 0.0)
      ).abs()
    })
  })

  worst = (misses_mm.flatten().max() else panic("there are hours")) / (1e-6 * wet_mm)
  Console.print("the map is off by up to {worst.to_fixed(2)} of the tolerance")
  if worst <= 0.6 { 0 } else { 1 }
}
