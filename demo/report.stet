// Reports on a storm in which one gauge is clogged, and the loggers are down for an hour.

import rainfall { Estimator, Options, Spell, Variogram }
import ./district { basin_names }

const durations = [2]

fn main() {
  record: List<List<F64?>> = [
    [22.0, 14.0, 3.0, 0.0, 26.0, 0.0, 4.0, 0.0, 12.0, 9.0, 1.0, 0.0],
    [9.0, 21.0, 17.0, 4.0, 11.0, 0.0, 19.0, 5.0, 3.0, 14.0, 10.0, 2.0],
    [1.0, 6.0, 20.0, 24.0, 2.0, 0.0, 23.0, 28.0, 0.0, 4.0, 13.0, 15.0],
    List<F64?>.filled(12, none),
    [0.0, 0.0, 4.0, 11.0, 0.0, 0.0, 5.0, 13.0, 0.0, 0.0, 2.0, 7.0],
  ]

  estimator = Estimator(district.gauges(), district.basins(), Variogram(2.0, 40.0, 0.001))
  report = estimator.report(record, durations, Options { exclude_suspects: true })
  for number, basin in report.basins {
    Console.print(basin_names[number])
    Console.print("  total: {describe(basin.total)}")
    for place, spell in basin.wettest {
      Console.print("  wettest {durations[place]} hours: {describe(spell)}")
    }
  }

  for number in report.clogged {
    gauge = report.gauges[number]
    (found, expected) = (gauge.read_mm.to_fixed(1), gauge.expected_mm.to_fixed(1))
    Console.print("Gauge {number} is clogged: it read {found} mm, where {expected} mm was expected")
  }
}

fn describe(found: Spell?) -> Text {
  spell = found else return "none"
  text =
    "{spell.depth_mm.to_fixed(1)} ± {spell.error_mm.to_fixed(1)} mm from hour {spell.first_hour}"
  if spell.blank_hours.is_empty() {
    text
  } else {
    "at least {text}, with hours {spell.blank_hours} blank"
  }
}
