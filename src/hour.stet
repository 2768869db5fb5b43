// Checks an hour's readings where they come in, and puts them in a form that vector code can use.
//
// A long record is far larger than any cache, so reading it is much of a call's time. It's read
// just once, and a dry hour leaves nothing behind but which gauges were missing.

import ./gauge_set { GaugeSet, block_size }
import ./matrix { extremes, greater, tile_width }
import ./problem { Problem }

// This only keeps sums of squares from overflowing. A reading that's merely absurd, such as 9999,
// is accepted, and is left to the check for suspects.
const largest_mm = 1e100

pub data Hour {
  missing: GaugeSet,
  reading_count: Int,
  lowest_mm: F64 = 0.0,
  highest_mm: F64 = 0.0,
  // The readings, with NaN for each missing one and as padding to whole tiles. It's empty if all of
  // them are zero.
  readings_mm: List<F64> = [],
}

// `next` is the hour that will be read after this one, and is fetched from memory meanwhile.
pub simd fn Hour.of(readings: [F64?], number: Int, gauge_count: Size, next: [F64?] = []) -> Hour
    fails Problem {
  claim succeeds == is_valid_hour(readings, gauge_count)

  if readings.size != gauge_count { fail :wrong_reading_count(number) }
  var missing = GaugeSet.empty(gauge_count)
  if visit(readings, next, edit missing, 0.0, (_, _) => {}) is none {
    return Hour { reading_count: gauge_count - missing.count(), missing }
  }

  var readings_mm = List.filled(gauge_count.round_up(tile_width), F64.nan())
  bad_gauge =
    visit(readings, next, edit missing, largest_mm, (gauge, mm) => { readings_mm[gauge] = mm })

  if bad_gauge is some(gauge) { fail :bad_reading(number, gauge) }
  (lowest_mm, highest_mm) = extremes(readings_mm, mm => mm)
  Hour { reading_count: gauge_count - missing.count(), missing, lowest_mm, highest_mm, readings_mm }
}

const readings_per_cache_line = 7

// Passes each reading to `keep`, and adds the gauges that have none to `missing`. Stops at the
// first reading that isn't from 0 to the limit, and returns its gauge. Going by unrolled blocks
// halves the time.
inline fn visit(
  readings: [F64?],
  next: [F64?],
  edit missing: GaugeSet,
  limit_mm: F64,
  keep: fn(Int, F64),
) -> Int? {
  claim (result is none) == every reading in readings { is_within(reading, limit_mm) }

  var first: Size = 0
  while first + block_size <= readings.size {
    for ahead in 0..block_size by readings_per_cache_line { next.prefetch(first + ahead) }
    var gaps: u16 = 0
    for i in 0..block_size {
      if readings[first + i] is some(mm) {
        if not (0.0 <= mm <= limit_mm) { return first + i }
        keep(first + i, mm)
      } else {
        gaps |= u16(1) << i
      }
    }

    missing.add_block(first, gaps)
    first += block_size
  }

  for gauge in first..readings.size {
    if readings[gauge] is some(mm) {
      if not (0.0 <= mm <= limit_mm) { return gauge }
      keep(gauge, mm)
    } else {
      missing.add(gauge)
    }
  }

  none
}

// Returns the hours of a record from `start` up to `end`.
pub fn read_hours(record: [List<F64?>], start: Size, end: Size, gauge_count: Size) -> List<Hour>
    fails Problem {
  require start <= end <= record.size

  claim succeeds == every number in start..end { is_valid_hour(record[number], gauge_count) }

  List.filled_by(end - start, i => {
    Hour.of(record[start + i], start + i, gauge_count, record[min(start + i + 1, record.size - 1)])
  })
}

pub fn Hour.range_mm(self) -> F64 { @highest_mm - @lowest_mm }

pub fn Hour.is_even(self) -> Bool { @lowest_mm == @highest_mm }

// Carries on as if a gauge hadn't reported. The hour has to be wet, and to have another reading.
pub simd fn Hour.remove(edit self, gauge: Int) {
  @missing.add(gauge)
  @reading_count -= 1
  @readings_mm[gauge] = F64.nan()
  (@lowest_mm, @highest_mm) = extremes(@readings_mm, mm => mm)
}

// How far a gauge read above the lowest. A missing one has 0, and Network takes out its effect.
pub inline fn Hour.above_lowest(self, reading_mm: F64) -> F64 {
  greater(reading_mm - @lowest_mm, 0.0)
}

spec fn is_within(reading: F64?, limit_mm: F64) -> Bool {
  if reading is some(mm) { 0.0 <= mm <= limit_mm }
}

pub spec fn is_valid_hour(readings: [F64?], gauge_count: Int) -> Bool {
  readings.size == gauge_count and every reading in readings {
    if reading is some(mm) { 0.0 <= mm <= 1e100 }
  }
}
