// The hours that learning skips, worked in the demo's district.

import rainfall { Estimator, Variogram }
import ./common { changed }
import ./worked { demo_basins, demo_gauges, demo_record, even, expect_basins, storm }

fn learned(record: [List<F64?>]) -> Variogram { rainfall.learn_variogram(demo_gauges(), record) }

fn stray_tips(mm: F64) -> List<F64?> { changed(even(0.0), [(5, mm), (10, mm)]) }

test "stray tips in dry hours don't outvote a storm, even beside a stuck gauge" {
  dry = changed(stray_tips(0.25), [(0, each(0.0, 99.9))])
  model = learned(storm + List.filled(30, dry))
  expect model == learned(storm)
  expect model.sill_mm2.is_near(260.96, 0.01) and model.range_km.is_near(37.99, 0.01)
  expect model.nugget == 0.001

  estimator = Estimator(demo_gauges(), demo_basins(), model)
  expect_basins(estimator.estimate(storm[0]) else panic("it's wet"), [(16.31, 1.33), (2.21, 1.40)])
}

test "even drizzle that's worked out from running totals doesn't shrink the sill" {
  totals = List.filled_by(12, gauge => demo_record.filter_map(readings => readings[gauge]).sum())
  drizzle = List.filled_by(4, hour => totals.map(mm => {
    some((mm + 0.2 * F64(hour + 1)) - (mm + 0.2 * F64(hour)))
  }))

  model = learned(demo_record + drizzle)
  expect model == learned(demo_record)
  expect model.sill_mm2.is_near(3.21, 0.01)
}

test "an hour is learned from only if it varies by over 1 mm and a millionth" {
  expect learned([stray_tips(each(1.0, 1.0000009))]) fails :too_little_to_learn
  expect learned([stray_tips(each(1.0000011, 1.25))]) succeeds
}
