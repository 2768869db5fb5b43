fn start_of(depths_mm: [Depth?], duration: Int) -> Int? {
  (try RunningTotals.of(depths_mm)).wettest(duration)
}

// In steps of 0.0005 mm, so that many spells tie, and some only just.
type Steps = Int where 0 <= it <= 4

test "the search for the wettest spell agrees with adding up every spell" (
  hours: List<Steps?>,
  base: u8,
) {
  steps = hours.map(hour => hour.map(count => count + 2000 * Int(base % 8)))
  depths_mm =
    List<Depth?>.filled_by(steps.size, hour => steps[hour].map(count => depth(0.0005 * F64(count))))
  for duration in 1..=steps.size + 1 {
    var spells = List<(Int, Int)>()
    for first in 0..=steps.size - duration {
      known = steps[first..first + duration].filter_map(count => count)
      if not known.is_empty() { spells.push((first, known.sum())) }
    }

    earliest = spells.first_where(spell => spells.all(other => other.1 <= spell.1 + 2))
    expect start_of(depths_mm, duration) == earliest?.0
  }
}

fn depth(mm: F64) -> Depth { mm }

test "a spell has to tie with the wettest itself, and not just with one that does" {
  expect start_of([3.0, 3.0008, 3.0016], 1) == 1
}

test "equal spells tie however deep they are" {
  depths_mm = List<Depth?>.filled(1000, depth(each(0.1, 9999.9, 3.4e38, 1e100)))
  expect start_of(depths_mm, each(1, 7, 999)) == 0
}

test "a close call is still right at the end of a long and wet record" {
  var depths_mm = List<Depth?>.filled(87_600, 499.9)
  (mm, first) = each((499.901, 0), (499.901001, 87_576))
  depths_mm[87_599] = depth(mm)
  expect start_of(depths_mm, 24) == first
}
