// Solves the ordinary kriging equations once, for an hour in which every gauge reports.
//
// Below, K is the gauges' covariance matrix, 1 is a column of ones, and c is a basin's column of
// the gauge-to-basin table. Variances are shares of the sill.

must only panic explicitly

import ./cholesky { Factor }
import ./matrix { Matrix, transposed_times }
import ./network { Network }
import ./point { Point }
import ./tables { Tables }
import ./variogram { Variogram, covariance_table }

// The part of the work that doesn't depend on the basins. `units` and `ones` are whitened.
pub type Equations {
  factor: Factor,
  units: Matrix,
  ones: Matrix,
  total: F64,
  // The rows of K⁻¹ - K⁻¹1 1ᵀK⁻¹ / 1ᵀK⁻¹1, and then the weights that estimate the mean.
  pub readonly solution: Matrix,
}
  where units.height > 0,
    factor.upper.height == units.height,
    ones.height == units.height,
    ones.width > 0,
    units.width == units.height.round_up(matrix.tile_width),
    solution.height == units.height + 1,
    solution.width == units.width

pub fn Equations.new(gauges: [Point], variogram: Variogram) -> Equations {
  require not gauges.is_empty()
  claim result.solution.height == gauges.size + 1
    and result.solution.width == gauges.size.round_up(matrix.tile_width)

  count = gauges.size
  var between = covariance_table(variogram, gauges, gauges)
  for i in 0..count { between.row(i)[i] = 1.0 }
  factor = Factor.of(between)

  units = factor.whiten(Matrix.of(count, count, (i, j) => if i == j { 1.0 } else { 0.0 }))
  ones = factor.whiten(Matrix.of(count, 1, (_, _) => 1.0))
  inverse = transposed_times(units, units)       // K⁻¹
  row_sums = transposed_times(ones, units)       // 1ᵀK⁻¹
  total = transposed_times(ones, ones).at(0, 0)  // 1ᵀK⁻¹1

  mean = row_sums.row(0).map(sum => sum / total)
  var solution = Matrix.zeros(count, count)
  for i in 0..count {
    for j in 0..count {
      solution.row(i)[j] = inverse.at(i, j) - row_sums.at(0, i) * mean[j]
    }
  }

  solution.push_row(mean)
  Equations { factor, units, ones, total, solution }
}

pub fn Equations.network(self, variogram: Variogram, tables: Tables) -> Network {
  require tables.gauge_to_basin.height == @solution.height - 1,
    tables.within_basin.size <= tables.gauge_to_basin.width
  claim result.rows.height == tables.gauge_to_basin.height
  claim result.is_whole() and result.basin_count == tables.within_basin.size

  (count, basin_count) = (@units.height, tables.within_basin.size)
  targets = @factor.whiten(tables.gauge_to_basin)
  simple = transposed_times(@units, targets)      // K⁻¹c
  simple_sums = transposed_times(@ones, targets)  // 1ᵀK⁻¹c

  first_basin = @solution.width
  var rows = Matrix.zeros(count, first_basin + basin_count), diagonal = List.filled(rows.width, 0.0)
  var explained = List.filled(basin_count, 0.0)  // cᵀK⁻¹c

  // A basin's weights have to add up to 1, and whatever K⁻¹c leaves over goes to the mean.
  left_over = simple_sums.row(0)[..basin_count].map(sum => 1.0 - sum)
  for i in 0..count {
    edit row = rows.row(i)
    row[..first_basin].copy_from(@solution.row(i))
    diagonal[i] = row[i]
    for basin, share in left_over {
      row[first_basin + basin] = simple.at(i, basin) + share * @solution.at(count, i)
      explained[basin] += targets.at(i, basin).powi(2)
    }
  }

  for basin, share in left_over {
    variance = tables.within_basin[basin] - explained[basin] + share * share / @total
    diagonal[first_basin + basin] = -variance
  }

  // A removal magnifies rounding errors by the gauge's precision, times a variance that's at most
  // about 1. This is an estimate and not a proved bound, and kriging.tests checks that it's ample.
  highest = diagonal[..count].max() else panic("there are gauges")
  noise = F64.epsilon() * (1000.0 + 2.0 * diagonal[..count].sum() + 200.0 * highest)
  Network(rows, diagonal, basin_count, variogram.sill_mm2, noise)
}
