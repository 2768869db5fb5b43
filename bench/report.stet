// Times storm reports on ten years of a full-size district, in which ten gauges are always clogged.
// It then checks the answers, and exits with 1 if any is wrong.

import rainfall { Estimator, MapOptions, Report }
import random
import ./district { timed }
import ../tests/common { excluding, keeping_high }
import ../tests/plain

const clogged = List.filled_by(10, i => 30 * i)
const short = [3, 6, 24]
const long = [8760, 43_800, 87_000]

fn main() -> u8 {
  var rng = random.new(1)
  gauges = district.gauges(edit rng)
  basins = district.basins(edit rng)
  var hours = district.record(edit rng, gauges).hours
  for number, edit readings in hours {
    for gauge in clogged { readings[gauge] = readings[gauge].map(_ => 0.0) }
    if number % 1000 == 999 { readings.fill(none) }
  }

  model = rainfall.learn_variogram(gauges, hours)
  estimator = Estimator(gauges, basins, model, MapOptions { cell_km: 0.5 })
  estimates = timed("estimating ten years", () => estimator.estimate_hours(hours))
  kept = timed("a report", () => estimator.report(hours, short))
  excluded = timed("with exclusion", () => estimator.report(hours, short, excluding))
  years = timed("and spells of years", () => estimator.report(hours, long, excluding))
  with_high = timed("keeping high suspects", () => estimator.report(hours, short, keeping_high))

  var is_right = kept.hours == estimates and kept.clogged == clogged
  is_right &= excluded.gauges == kept.gauges and excluded.clogged == clogged
  is_right &= with_high.gauges == kept.gauges and with_high.clogged == clogged
  for basin in excluded.basins + with_high.basins {
    is_right &= basin.total?.used.size == gauges.size - clogged.size
    is_right &= basin.total?.blank_hours.size == hours.size / 1000
  }

  slow = plain.basin_report(excluded.hours, 7, short[..1])
  is_right &= plain.is_same_spell(excluded.basins[7].total, slow.total)
  is_right &= plain.is_same_spell(excluded.basins[7].wettest[0], slow.wettest[0])
  for place, duration in long { is_right &= is_wettest(years, 7, place, duration) }
  if is_right { 0 } else { 1 }
}

// Adding up every long spell would take minutes, so this tries one in a hundred.
fn is_wettest(report: Report, basin: Int, place: Int, duration: Int) -> Bool {
  spell = report.basins[basin].wettest[place] else return false
  depths_mm = report.hours.map(hour => F64(hour?.basins[basin].depth_mm else 0.0))
  for first in 0..=depths_mm.size - duration by 100 {
    if depths_mm[first..first + duration].sum() > spell.depth_mm + 0.0011 { return false }
  }

  plain.is_same_spell(spell, plain.spell(report.hours, basin, spell.first_hour, duration))
}
