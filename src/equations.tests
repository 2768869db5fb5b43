import math
import random
import ./grid { Grid }
import ./helpers { solved }
import ./settings { MapOptions }
import ../tests/common { square }

type Count = Int where 1 <= it <= 20

test "a basin's weights solve the kriging equations" (seed: u32, count: Count) {
  var rng = random.new(seed)
  gauges = List.filled_by(count, _ => Point { x_km: 30.0 * rng.float(), y_km: 9.0 * rng.float() })
  model = Variogram(1.0, 10.0, 0.1)
  (tables, network) = solved(
    gauges,
    Grid(List.filled_by(9, i => square(3.0 * F64(i), 0.0, 3.0)), MapOptions {}),
    model,
  )
  between = covariance_table(model, gauges, gauges)

  for number in 0..9 {
    column = network.first_basin + number
    weights = List.filled_by(count, i => network.rows.at(i, column))
    expect math.sum(weights).is_near(1.0, 1e-12)

    // K times the weights differs from c by the same amount, the Lagrange multiplier, in each row.
    c = List.filled_by(count, i => tables.gauge_to_basin.at(i, number))
    gaps = List.filled_by(count, i => {
      c[i]
        - math.dot(List.filled_by(count, j => if i == j { 1.0 } else { between.at(i, j) }), weights)
    })

    expect gaps.all(gap => gap.is_near(gaps[0], 1e-12))
    expect (-network.diagonal[column]).is_near(
      tables.within_basin[number] - math.dot(c, weights) - gaps[0],
      1e-12,
    )
  }
}
