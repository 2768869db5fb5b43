// Finds a basin's wettest spell, in a time that doesn't depend on its duration.
//
// A spell's depth is the difference of two running totals. Those are kept in whole units, since
// floats would round equal spells differently in different parts of the record.

must only panic explicitly

import ./depth { Depth }
import ./ties { highest_tie }

// Spells tie if they're this close.
const tie_mm = highest_tie(0.001)

// The record's whole depth, or 1 mm if that's more, is this many units.
const whole_units = 1e18

pub type RunningTotals {
  // For each hour, and then for the record's end, the depth of all the hours before it.
  before: List<Int>,
  tie: Int,
  // The first hour that isn't blank.
  first_known: Size,
}
  claim @first_known + 1 < @before.size and @tie >= 0
  claim every j in 0..@before.size {
    every i in 0..=j { 0 <= @before[i] <= @before[j] }
  }

// A blank hour has no depth. Returns none if there's no other kind.
pub fn RunningTotals.of(depths_mm: [Depth?]) -> RunningTotals? {
  claim (result is none) == every mm in depths_mm { mm is none }
  claim if result is some(totals) { totals.are_of(depths_mm) }

  first_known = try depths_mm.find_where(mm => mm is not none)
  units_per_mm = whole_units / max(depths_mm.sum(mm => F64(mm else 0.0)), 1.0)
  var before = List.filled(depths_mm.size + 1, 0)
  for hour, mm in depths_mm {
    invariant every j in 0..=hour {
      every i in 0..=j { 0 <= before[i] <= before[j] }
    }

    invariant every done in 0..hour {
      if depths_mm[done] is none { before[done + 1] == before[done] }
    }

    units = if mm is some(known_mm) { whole(known_mm * units_per_mm) } else { 0 }
    before[hour + 1] = before[hour].checked_add(units) else panic("the hours add up to the whole")
  }

  RunningTotals { before, tie: whole(tie_mm * units_per_mm), first_known }
}

fn whole(units: F64) -> Int { units.to_int(low: 0) else panic("a depth is finite") }

// Returns the first hour of the earliest spell that ties with the wettest, or none if the record is
// too short.
pub fn RunningTotals.wettest(self, duration: Int) -> Int? {
  require duration >= 1

  claim (result is none) == (duration > @hour_count())
  claim if result is some(first) { @is_wettest(first, duration) }

  if duration >= @before.size { return none }

  // This is the first spell that isn't wholly blank. A later one is only taken if it's wetter.
  var first = max(@first_known + 1 - duration, 0)
  var most = @depth(first, duration)
  spec earliest = first
  spec var best = first
  for other in first..@before.size - duration {
    invariant earliest <= best < @before.size - duration and most == @depth(best, duration)

    // No spell so far is wetter than that one.
    invariant every done in earliest..other { @depth(done, duration) <= most }

    if @depth(other, duration) > most {
      most = @depth(other, duration)
      spec best = other
    }
  }

  while @depth(first, duration) < most - @tie {
    // The search stops at the wettest spell, if not before.
    invariant earliest <= first <= best
    decreases best - first

    first += 1
  }

  first
}

inline fn RunningTotals.depth(self, first: Int, duration: Int) -> Int {
  proved require 0 <= first, 0 <= duration, first + duration < @before.size

  @before[first + duration] - @before[first]
}

// The rest is for the proofs.

pub spec fn RunningTotals.hour_count(self) -> Int { @before.size - 1 }

// A blank hour adds nothing.
pub spec fn RunningTotals.are_of(self, depths_mm: [Depth?]) -> Bool {
  @hour_count() == depths_mm.size
    and depths_mm[@first_known] is not none
    and (every hour in 0..@first_known { depths_mm[hour] is none })
    and every hour, mm in depths_mm {
      if mm is none { @before[hour + 1] == @before[hour] }
    }
}

// No spell is wetter by more than a tie, and some spell is that much wetter than each earlier one.
// The spells that end before the first known hour are left out.
pub spec fn RunningTotals.is_wettest(self, first: Int, duration: Int) -> Bool {
  (earliest, end) = (max(@first_known + 1 - duration, 0), @before.size - duration)
  duration >= 1
    and earliest <= first < end
    and (every other in earliest..end { @depth(other, duration) - @depth(first, duration) <= @tie })
    and any best in earliest..end {
      every earlier in earliest..first { @depth(best, duration) - @depth(earlier, duration) > @tie }
    }
}

pub proof fn wettest_is_known(
  totals: RunningTotals,
  depths_mm: [Depth?],
  first: Int,
  duration: Int,
) {
  require totals.are_of(depths_mm), totals.is_wettest(first, duration)
  claim any hour in first..first + duration { depths_mm[hour] is not none }
}
