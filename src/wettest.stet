// Finds a basin's wettest spell, in a time that doesn't depend on its duration.
//
// A spell's depth is the difference of two running totals. Those are kept in whole units, since
// floats would round equal spells differently in different parts of the record.

must only panic explicitly

import ./tables { Depth }

// Spells tie if they're this close. The extra millionth keeps rounding from parting 5 and 5.001.
const tie_mm = 0.001 * (1.0 + 1e-6)

// The record's whole depth, or 1 mm if that's more, is this many units.
const whole_units = 1e18

pub type RunningTotals {
  // For each hour, and then for the record's end, the depth of all the hours before it.
  before: List<Int>,
  tie: Int,
  // The first hour that isn't blank.
  first_known: Size,
}

// A blank hour has no depth. Returns none if there's no other kind.
pub fn RunningTotals.of(depths_mm: [Depth?]) -> RunningTotals? {
  first_known = try depths_mm.find_where(mm => mm is not none)
  units_per_mm = whole_units / max(depths_mm.sum(mm => F64(mm else 0.0)), 1.0)
  var before = List.filled(depths_mm.size + 1, 0)
  for hour, mm in depths_mm {
    units = if mm is some(known_mm) { whole(known_mm * units_per_mm) } else { 0 }
    before[hour + 1] = before[hour].checked_add(units) else panic("the hours add up to the whole")
  }

  RunningTotals { before, tie: whole(tie_mm * units_per_mm), first_known }
}

fn whole(units: F64) -> Int { units.to_int(low: 0) else panic("a depth is finite") }

// Returns the first hour of the earliest spell that ties with the wettest, or none if the record is
// too short.
pub fn RunningTotals.wettest(self, duration: Int) -> Int? {
  require duration >= 1

  if duration >= @before.size { return none }
  var most = 0
  for first in 0..@before.size - duration { most = max(most, @depth(first, duration)) }

  // This is the first spell that isn't wholly blank. A later one is only taken if it's wetter.
  var first = max(@first_known + 1 - duration, 0)
  while @depth(first, duration) < most - @tie { first += 1 }
  first
}

inline fn RunningTotals.depth(self, first: Int, duration: Int) -> Int {
  @before[first + duration] - @before[first]
}
