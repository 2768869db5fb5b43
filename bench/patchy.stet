// A hard district for the tolerance. Its basins of one cell can't average out the map's
// errors, and its readings jump between 0 and 100 mm from gauge to gauge.
//
// Compares as many hours as its argument says with the plain version, and exits with 1 if any
// figure uses more than half of the tolerance.

import parallel
import rainfall { Estimator, MapOptions, Options, Variogram }
import random
import ./district { side_km }
import ../tests/common { square }
import ../tests/plain { Plain }
import ../tests/weather

const cell_km = 0.5
const choices: [F64?; 4] = [0.0, 0.0, 100.0, none]

fn main() -> u8 {
  hour_count = Env.args().first()?.to_int() else panic("give the number of hours")
  shares = parallel.filled_by(hour_count, seed => disagreement(u32(seed)))
  worst = shares.max() else panic("there are no hours")
  Console.print("the plain version differs by up to {worst.to_fixed(2)} of the tolerance")
  if shares.all(share => share <= 0.5) { 0 } else { 1 }
}

fn disagreement(seed: u32) -> F64 {
  var rng = random.new(seed)
  gauges = district.gauges(edit rng)
  places = gauges[..150] + List.filled_by(150, _ => weather.anywhere(edit rng, side_km))
  cells = places.map(place => weather.cell_around(place, cell_km))
  whole = square(0.0, 0.0, side_km)
  model = Variogram(2.0, 30.0, 0.0)
  readings = List<F64?>.filled_by(gauges.size, _ => choices[rng.below(4)])

  // The whole square is there to fill the map, which loosens its tables. It would take the plain
  // version too long, and bench/main.stet checks one like it.
  estimator = Estimator(gauges, cells + [whole], model, MapOptions { cell_km })
  var fast = estimator.estimate(readings) else panic("some gauge reported")
  fast.basins.truncate(cells.size)
  slow = Plain(gauges, cells, model, cell_km).estimate(readings, Options {})
  plain.disagreement(fast, slow, readings)
}
