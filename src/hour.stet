// Checks an hour's readings where they come in, and puts them in a form that vector code can use.
//
// A long record is far larger than any cache, so reading it is much of a call's time. It's read
// just once, and a dry hour leaves nothing behind but which gauges were missing.

must only panic explicitly

import ./gauge_set { GaugeSet, block_size, two_are_outside }
import ./matrix { are_extremes, extremes, greater, tile_width }
import ./problem { Problem }

// This only keeps sums of squares from overflowing. A reading that's merely absurd, such as 9999,
// is accepted, and is left to the check for suspects.
const largest_mm = 1e100

pub type Hour {
  pub readonly missing: GaugeSet,
  pub readonly reading_count: Size,
  pub readonly lowest_mm: F64 = 0.0,
  pub readonly highest_mm: F64 = 0.0,
  // The readings, with NaN for each missing one and as padding to whole tiles. It's empty if all of
  // them are zero.
  pub readonly readings_mm: List<F64> = [],
}
  claim @reading_count == @missing.gauge_count - @missing.count_below(@missing.gauge_count)
  claim if @readings_mm.is_empty() {
    @lowest_mm == 0.0 and @highest_mm == 0.0
  } else {
    @readings_mm.size == @missing.gauge_count.round_up(tile_width)
  }
  claim every gauge, mm in @readings_mm {
    if gauge >= @missing.gauge_count or @missing.has(gauge) {
      mm.is_nan()
    } else {
      0.0 <= mm <= largest_mm
    }
  }
  claim if not @readings_mm.is_empty() { are_extremes(@lowest_mm, @highest_mm, @readings_mm) }
  claim @readings_mm.is_empty() or @reading_count > 0

pub spec fn Hour.has(self, gauge: Int) -> Bool {
  0 <= gauge < @missing.gauge_count and not @missing.has(gauge)
}

// The hour has just the gauges that reported, each with its own reading.
pub spec fn Hour.is_of(self, readings: [F64?]) -> Bool {
  @missing.gauge_count == readings.size and every gauge, reading in readings {
    if reading is some(mm) {
      @has(gauge) and (@readings_mm.get(gauge) else 0.0) == mm
    } else {
      not @has(gauge)
    }
  }
}

// `next` is the hour that will be read after this one, and is fetched from memory meanwhile.
pub simd fn Hour.of(readings: [F64?], number: Int, gauge_count: Size, next: [F64?] = []) -> Hour
    fails Problem {
  claim succeeds == is_valid_hour(readings, gauge_count)
  claim if succeeds { result.is_of(readings) }
  claim if fails :wrong_reading_count(hour) { hour == number and readings.size != gauge_count }
  claim if fails :bad_reading(hour, gauge) { hour == number and is_bad_at(readings, gauge, 1e100) }

  if readings.size != gauge_count { fail :wrong_reading_count(number) }
  var missing = GaugeSet.empty(gauge_count)
  var readings_mm = List<F64>()
  if visit(readings, next, edit missing, 0.0, edit readings_mm[..0]) is none {
    return Hour { reading_count: gauge_count - missing.count(), missing }
  }

  readings_mm = List.filled(gauge_count.round_up(tile_width), F64.nan())
  bad_gauge = visit(readings, next, edit missing, largest_mm, edit readings_mm[..gauge_count])

  if bad_gauge is some(gauge) { fail :bad_reading(number, gauge) }
  (lowest_mm, highest_mm) = extremes(readings_mm)
  Hour { reading_count: gauge_count - missing.count(), missing, lowest_mm, highest_mm, readings_mm }
}

const readings_per_cache_line = 7

// Copies each reading to `kept`, unless that's empty, and adds the gauges that have none to
// `missing`. Stops at the first reading that isn't from 0 to the limit, and returns its gauge.
// Going by unrolled blocks halves the time.
inline fn visit(
  readings: [F64?],
  next: [F64?],
  edit missing: GaugeSet,
  limit_mm: F64,
  edit kept: [F64],
) -> Int? {
  require missing.gauge_count == readings.size, kept.is_empty() or kept.size == readings.size
  proved require has_gaps_up_to(missing, readings, 0)

  claim (result is none) == every reading in readings { is_within(reading, limit_mm) }
  claim if result is some(gauge) { is_bad_at(readings, gauge, limit_mm) }
  claim has_gaps_up_to(missing, readings, 0)
  claim if result is none { has_gaps_up_to(missing, readings, readings.size) }
  claim if result is none { is_copied_up_to(kept, old kept, readings, readings.size) }

  var first: Size = 0
  while first + block_size <= readings.size {
    invariant has_gaps_up_to(missing, readings, first)
    invariant every done in 0..first { is_within(readings[done], limit_mm) }
    invariant is_copied_up_to(kept, old kept, readings, first)

    for ahead in 0..block_size by readings_per_cache_line { next.prefetch(first + ahead) }
    var gaps: u16 = 0
    for i in 0..block_size {
      invariant every bit in 0..64 {
        has_bit(gaps, bit) == (bit < i and readings[first + bit] is none)
      }

      invariant is_copied_up_to(kept, old kept, readings, first + i)
      invariant every done in 0..first + i { is_within(readings[done], limit_mm) }

      if readings[first + i] is some(mm) {
        if not (0.0 <= mm <= limit_mm) { return first + i }
        if not kept.is_empty() { kept[first + i] = mm }
      } else {
        gaps |= u16(1) << i
      }
    }

    missing.add_block(first, gaps)
    first += block_size
  }

  for gauge in first..readings.size {
    invariant has_gaps_up_to(missing, readings, gauge)

    // The last few gauges carry on where the blocks left off.
    invariant is_copied_up_to(kept, old kept, readings, gauge)

    if readings[gauge] is some(mm) {
      if not (0.0 <= mm <= limit_mm) { return gauge }
      if not kept.is_empty() { kept[gauge] = mm }
    } else {
      missing.add(gauge)
    }
  }

  none
}

// The set has all the gauges before `end` that didn't report, and no gauge that did.
spec fn has_gaps_up_to(missing: GaugeSet, readings: [F64?], end: Int) -> Bool {
  every gauge, reading in readings {
    if reading is none { gauge >= end or missing.has(gauge) } else { not missing.has(gauge) }
  }
}

spec fn is_copied_up_to(kept: [F64], before: [F64], readings: [F64?], end: Int) -> Bool {
  before.size == kept.size <= readings.size and every gauge, kept_mm in kept {
    identical(kept_mm, if gauge < end and readings[gauge] is some(mm) { mm } else { before[gauge] })
  }
}

// Returns the hours of a record from `start` up to `end`. Given a ceiling, it also refuses an hour
// whose readings are all above that, since nothing is left to judge them by.
pub fn read_hours(
  record: [List<F64?>],
  start: Size,
  end: Size,
  gauge_count: Size,
  ceiling_mm: F64 = F64.infinity(),
) -> List<Hour> fails Problem {
  require start <= end <= record.size, ceiling_mm > 0.0

  claim succeeds
    == every number in start..end { is_usable_hour(record[number], gauge_count, ceiling_mm) }
  claim if succeeds { result.size == end - start }
  claim if succeeds {
    every i, hour in result {
      hour.is_of(record[start + i]) and not hour.is_above(ceiling_mm)
    }
  }

  List.filled_by(end - start, i => {
    number = start + i
    hour = Hour.of(record[number], number, gauge_count, record[min(number + 1, record.size - 1)])
    if hour.is_above(ceiling_mm) {
      fail Problem.all_above_ceiling(number, hour.missing.others()[0])
    }

    hour
  })
}

pub fn Hour.range_mm(self) -> F64 { @highest_mm - @lowest_mm }

pub fn Hour.is_even(self) -> Bool { @lowest_mm == @highest_mm }

// Whether all of its readings are above the ceiling.
pub fn Hour.is_above(self, ceiling_mm: F64) -> Bool { @lowest_mm > ceiling_mm }

// Returns the hour as it would be if the gauges that read above the ceiling hadn't reported.
pub simd fn Hour.up_to(take self, ceiling_mm: F64) -> Hour {
  proved require ceiling_mm > 0.0, not @is_above(ceiling_mm)

  claim result.is_up_to(ceiling_mm, old self) and result.highest_mm <= ceiling_mm
  claim if old @reading_count > 0 { result.reading_count > 0 }

  if @highest_mm <= ceiling_mm { return self }
  for gauge in 0..@missing.gauge_count {
    if @readings_mm[gauge] > ceiling_mm {
      @missing.add(gauge)
      @reading_count -= 1
      @readings_mm[gauge] = F64.nan()
    }
  }

  (@lowest_mm, @highest_mm) = extremes(@readings_mm)
  self
}

pub spec fn Hour.has_above(self, gauge: Int, ceiling_mm: F64) -> Bool {
  @has(gauge) and (@readings_mm.get(gauge) else 0.0) > ceiling_mm
}

// It has just those readings of the whole hour that are at or under the ceiling.
pub spec fn Hour.is_up_to(self, ceiling_mm: F64, whole: Hour) -> Bool {
  @is_part_of(whole) and every gauge in 0..@missing.gauge_count {
    @has(gauge) == (whole.has(gauge) and not whole.has_above(gauge, ceiling_mm))
  }
}

// Carries on as if a gauge hadn't reported.
pub simd fn Hour.remove(edit self, gauge: Int) {
  proved require @has(gauge), not @readings_mm.is_empty(), @reading_count > 1

  claim @reading_count == old @reading_count - 1
  claim @is_without(gauge, old self)

  @missing.add(gauge)
  @reading_count -= 1
  @readings_mm[gauge] = F64.nan()
  (@lowest_mm, @highest_mm) = extremes(@readings_mm)
}

pub spec fn Hour.is_without(self, gauge: Int, before: Hour) -> Bool {
  @is_part_of(before) and every other in 0..@missing.gauge_count {
    @has(other) == (other != gauge and before.has(other))
  }
}

// Each of its readings is the same as in the whole hour.
pub spec fn Hour.is_part_of(self, whole: Hour) -> Bool {
  @missing.gauge_count == whole.missing.gauge_count
    and @readings_mm.size == whole.readings_mm.size
    and every gauge, mm in @readings_mm {
      if @has(gauge) { identical(mm, whole.readings_mm[gauge]) }
    }
}

// How far a gauge read above the lowest. A missing one has 0, and Network takes out its effect.
pub inline fn Hour.above_lowest(self, reading_mm: F64) -> F64 {
  greater(reading_mm - @lowest_mm, 0.0)
}

spec fn is_within(reading: F64?, limit_mm: F64) -> Bool {
  if reading is some(mm) { 0.0 <= mm <= limit_mm }
}

spec fn is_bad_at(readings: [F64?], gauge: Int, limit_mm: F64) -> Bool {
  0 <= gauge < readings.size and not is_within(readings[gauge], limit_mm)
}

pub spec fn is_valid_hour(readings: [F64?], gauge_count: Int) -> Bool {
  readings.size == gauge_count and every reading in readings {
    if reading is some(mm) { 0.0 <= mm <= 1e100 }
  }
}

// It's valid, and unless no gauge reported, some reading is at or under the ceiling.
pub spec fn is_usable_hour(readings: [F64?], gauge_count: Int, ceiling_mm: F64) -> Bool {
  is_valid_hour(readings, gauge_count)
    and ((every reading in readings { reading is none })
      or any reading in readings { reading is some(mm) and mm <= ceiling_mm })
}

pub proof fn uneven_has_two(hour: Hour) {
  require not hour.is_even()
  claim hour.reading_count >= 2

  low = hour.readings_mm.find(hour.lowest_mm) else never
  high = hour.readings_mm.find(hour.highest_mm) else never
  two_are_outside(hour.missing, min(low, high), max(low, high))
}
