// Keeping the suspects that read high. The worked cases are in the demo's district.

import rainfall { Options, Thresholds }
import ./common { changed, excluding, keeping_high }
import ./worked { demo_estimate, expect_basins, expect_suspects }

// Gauge 5 is under a shower in the first, and misses the rain in the second.
const shower: List<F64?> = [1.0, 2.0, 0.5, 0.0, 2.0, 30.0, 1.5, 0.0, 0.5, 1.0, 0.0, 0.0]
const missed: List<F64?> = [9.9, 11.2, 12.4, 13.5, 9.7, 0.0, 11.9, none, 8.6, 10.4, 11.4, 12.4]
const both = changed(missed, [(7, 60.0)])

fn all_but(gauges: [Int]) -> List<Int> {
  List.filled_by(12, gauge => gauge).filter(gauge => not gauges.has(gauge))
}

test "a gauge under a shower is suspect, and is used if high suspects are kept" {
  (kept, excluded) = (demo_estimate(shower, keeping_high), demo_estimate(shower, excluding))
  expect_suspects(kept, [(5, 1.74)])
  expect_basins(kept, [(11.81, 5.51), (1.33, 2.71)])
  expect kept.used == all_but([])

  expect_basins(excluded, [(1.58, 0.34), (0.62, 0.20)])
  expect excluded.used == all_but([5]) and excluded.suspects == kept.suspects
}

test "a gauge that misses the rain is left out even if high suspects are kept" {
  estimate = demo_estimate(missed, keeping_high)
  expect_suspects(estimate, [(5, 10.72)])
  expect_basins(estimate, [(10.50, 0.28), (12.23, 0.25)])
  expect estimate.used == all_but([5, 7]) and estimate == demo_estimate(missed, excluding)
}

test "a high suspect is kept though it was set aside before a low one" {
  estimate = demo_estimate(both, keeping_high)
  expect_suspects(estimate, [(7, 12.90), (5, 10.72)])
  expect_basins(estimate, [(10.08, 6.63), (24.76, 8.44)])
  expect estimate.used == all_but([5])
}

test "a high suspect is kept though it was found after a low one" {
  estimate =
    demo_estimate(changed(List<F64?>.filled(12, 40.0), [(5, 0.0), (7, 46.0)]), keeping_high)
  expect_suspects(estimate, [(5, 39.91), (7, 40.00)])
  expect_basins(estimate, [(39.95, 0.84), (41.59, 1.07)])
  expect estimate.used == all_but([5])
}

test "without exclusion, keeping high suspects changes nothing" {
  estimate = demo_estimate(both, Options { keep_high_suspects: true })
  expect_suspects(estimate, [(7, 12.90), (5, 10.72)])
  expect_basins(estimate, [(6.45, 4.27), (24.52, 8.26)])
  expect estimate.used == all_but([]) and estimate == demo_estimate(both, Options {})
}

test "a reading above the ceiling isn't kept, though a shower in the same hour is" {
  estimate = demo_estimate(changed(shower, [(10, each(500.1, 9999.0, 1e100))]), keeping_high)
  expect estimate.suspects.map(suspect => suspect.gauge) == [10, 5]
  expect estimate.used == all_but([10])
  expect estimate.basins == demo_estimate(changed(shower, [(10, none)]), keeping_high).basins
}

test "a high suspect is kept right up to the caller's ceiling" {
  (ceiling_mm, is_kept) = each((29.9, false), (30.0, true), (F64.infinity(), true))
  estimate =
    demo_estimate(shower, Options { ..keeping_high, thresholds: Thresholds { ceiling_mm } })
  expect_suspects(estimate, [(5, 1.74)])
  expect estimate.used.has(5) == is_kept
}
