// Estimates a short storm over two basins, from twelve gauges. In its last hour one gauge is
// silent, and another is clogged.

import rainfall { Estimate, Estimator, Options }
import ./district { basin_names }

fn main() {
  (gauges, basins) = (district.gauges(), district.basins())

  // Each hour has an entry for each gauge, in millimeters.
  record: List<List<F64?>> = [
    [3.0, 2.0, 0.5, 0.0, 3.5, 2.3, 0.8, 0.0, 2.8, 1.3, 0.3, 0.0],
    [8.1, 7.4, 4.8, 3.0, 8.9, 7.6, 5.6, 3.3, 7.9, 6.4, 4.3, 2.5],
    [6.1, 7.9, 8.6, 7.4, 6.6, 8.1, 9.4, 8.1, 5.1, 7.6, 8.4, 6.9],
  ]

  latest: List<F64?> = [9.9, 11.2, 12.4, 13.5, 9.7, 0.0, 11.9, none, 8.6, 10.4, 11.4, 12.4]

  model = rainfall.learn_variogram(gauges, record)
  estimator = Estimator(gauges, basins, model)
  report("With every reading:", estimator.estimate(latest))
  report("Without suspects:", estimator.estimate(latest, Options { exclude_suspects: true }))
}

fn report(title: Str, outcome: Estimate?) {
  Console.print(title)
  estimate = outcome else {
    Console.print("  no gauge reported")
    return
  }

  for basin, rain in estimate.basins {
    Console.print(
      "  {basin_names[basin]}: {rain.depth_mm.to_fixed(1)} ± {rain.error_mm.to_fixed(1)} mm"
    )
  }

  Console.print("  gauges used: {estimate.used}")
  for suspect in estimate.suspects {
    (found, expected) = (suspect.reading_mm.to_fixed(1), suspect.expected_mm.to_fixed(1))
    Console.print("  gauge {suspect.gauge} read {found} mm, where the others predict {expected} mm")
  }
}
