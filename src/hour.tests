import random

test "an hour knows its missing gauges and its range" (size: u8, seed: u32, is_wet: Bool) {
  var rng = random.new(seed)
  readings = List<F64?>.filled_by(size, _ => {
    if rng.chance(0.3) { none } else if is_wet { F64(rng.below(99)) } else { 0.0 }
  })

  hour = Hour.of(readings, 0, size)
  depths = readings.filter_map(reading => reading)
  all = List.filled_by(size, gauge => gauge)
  expect hour.missing.beyond(GaugeSet.empty(size)) == all.filter(gauge => readings[gauge] is none)
  expect hour.missing.others() == all.filter(gauge => readings[gauge] is not none)
  expect hour.reading_count == depths.size
  expect (hour.lowest_mm, hour.highest_mm) == (depths.min() else 0.0, depths.max() else 0.0)
}

test "the first bad reading is named, even in an hour that's otherwise dry" {
  var record = List.filled(5, List<F64?>.filled(70, 0.0))
  (record[3][66], record[3][69], record[4][0]) = (each(F64.nan(), -1.0, 1e101), -1.0, -1.0)
  expect read_hours(record, 2, 5, 70) fails :bad_reading(3, 66)
}
