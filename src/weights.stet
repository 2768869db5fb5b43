// Solves the ordinary kriging equations once, for an hour in which every gauge reports.
//
// Below, K is the gauges' covariance matrix, 1 is a column of ones, and c is a basin's column of
// the gauge-to-basin table. Variances are shares of the sill.

import math
import ./cholesky { Factor }
import ./matrix { Matrix, transposed_times }
import ./point { Point }
import ./tables { Tables }
import ./variogram { Variogram, covariance_table }

// A basin's weight for each gauge, and the variance of the estimate that those give.
pub data BasinWeights { weights: List<F64>, variance: F64 }

pub data Weights {
  // The rows of K⁻¹ - K⁻¹1 1ᵀK⁻¹ / 1ᵀK⁻¹1, which turns readings into pulls.
  precision: List<List<F64>>,
  basins: List<BasinWeights>,
  sill_mm2: F64,
}

// The part of the work that doesn't depend on the basins. `units` and `ones` are whitened.
pub type Equations {
  factor: Factor,
  units: Matrix,
  ones: Matrix,
  total: F64,
  // The rows of the precision matrix, and then the weights that estimate the mean.
  pub readonly solution: Matrix,
}

pub fn Equations.new(gauges: [Point], variogram: Variogram) -> Equations {
  count = gauges.size
  var between = covariance_table(variogram, gauges, gauges)
  for i in 0..count { between.row(i)[i] = 1.0 }
  factor = Factor.of(between)

  units = factor.whiten(Matrix.of(count, count, (i, j) => if i == j { 1.0 } else { 0.0 }))
  ones = factor.whiten(Matrix.of(count, 1, (_, _) => 1.0))
  inverse = transposed_times(units, units)       // K⁻¹
  row_sums = transposed_times(ones, units)       // 1ᵀK⁻¹
  total = transposed_times(ones, ones).at(0, 0)  // 1ᵀK⁻¹1

  mean = row_sums.row(0).map(sum => sum / total)
  var solution = Matrix.of(count, count, (i, j) => inverse.at(i, j) - row_sums.at(0, i) * mean[j])
  solution.push_row(mean)
  Equations { factor, units, ones, total, solution }
}

pub fn Weights.new(equations: Equations, variogram: Variogram, tables: Tables) -> Weights {
  Equations { factor, units, ones, total, solution } = equations
  count = units.height
  targets = factor.whiten(tables.gauge_to_basin)
  simple = transposed_times(units, targets)      // K⁻¹c
  simple_sums = transposed_times(ones, targets)  // 1ᵀK⁻¹c

  mean = solution.row(count)
  precision = List.filled_by(count, i => copy solution.row(i)[..count])

  // A basin's weights have to add up to 1, and whatever K⁻¹c leaves over goes to the mean.
  basins = List.filled_by(tables.within_basin.size, basin => {
    left_over = 1.0 - simple_sums.at(0, basin)
    explained = math.sum(List.filled_by(count, i => targets.at(i, basin).powi(2)))  // cᵀK⁻¹c
    BasinWeights {
      weights: List.filled_by(count, i => simple.at(i, basin) + left_over * mean[i]),
      variance: tables.within_basin[basin] - explained + left_over * left_over / total,
    }
  })

  Weights { precision, basins, sill_mm2: variogram.sill_mm2 }
}
