// The rules that every estimate is proved to keep, in terms of just what the caller passed and got.

part of rainfall

spec fn Estimator.basin_count(self) -> Int { @kriging.whole.basin_count }

spec fn are_above_zero(limits: Thresholds) -> Bool {
  limits.standard_errors > 0.0 and limits.mm > 0.0 and limits.ceiling_mm > 0.0
}

spec fn Estimator.accepts(self, readings: [F64?], options: Options) -> Bool {
  is_usable_hour(readings, @gauge_count, options.thresholds.ceiling_mm)
}

spec fn keeps_rules(
  outcome: Estimate?,
  readings: [F64?],
  options: Options,
  basin_count: Int,
) -> Bool {
  opaque

  // There's an estimate exactly when some gauge reported.
  (outcome is not none) == (any reading in readings { reading is not none })
    and if outcome is some(estimate) {
      estimate.basins.size == basin_count
        and lists_used(estimate.used, estimate.suspects, readings, options)
        and uses_none_above_ceiling(estimate.used, readings, options)
        and lists_suspects(estimate.suspects, readings)
        and lists_above_ceiling(estimate.suspects, readings, options.thresholds.ceiling_mm)
        and if is_even(readings) { is_exact(estimate, readings) }
    }
}

// `used` has, in order and once each, the gauges that reported, less the listed suspects that the
// caller allowed to be left out. It's never empty.
spec fn lists_used(used: [Int], found: [Suspect], readings: [F64?], options: Options) -> Bool {
  not used.is_empty()
    and (every i in 1..used.size { used[i - 1] < used[i] })
    and (every gauge in used { 0 <= gauge < readings.size })
    and every gauge, reading in readings {
      used.has(gauge)
        == (reading is not none
          and not (options.exclude_suspects
            and found.any(suspect => suspect.gauge == gauge and not is_kept(suspect, options))))
    }
}

spec fn is_kept(suspect: Suspect, options: Options) -> Bool {
  options.keep_high_suspects
    and suspect.expected_mm < suspect.reading_mm <= options.thresholds.ceiling_mm
}

// With exclusion, no other option lets a reading above the ceiling pass for a flood.
spec fn uses_none_above_ceiling(used: [Int], readings: [F64?], options: Options) -> Bool {
  every gauge, reading in readings {
    if options.exclude_suspects and reading is some(mm) and mm > options.thresholds.ceiling_mm {
      not used.has(gauge)
    }
  }
}

// Each suspect reported, and is listed once, with its own reading.
spec fn lists_suspects(found: [Suspect], readings: [F64?]) -> Bool {
  every j, suspect in found {
    0 <= suspect.gauge < readings.size
      and readings[suspect.gauge] == suspect.reading_mm
      and every i in 0..j { found[i].gauge != suspect.gauge }
  }
}

// Every reading above the ceiling is suspect. Those come first, by depth and then by number.
spec fn lists_above_ceiling(found: [Suspect], readings: [F64?], ceiling_mm: F64) -> Bool {
  (every gauge, reading in readings {
    if reading is some(mm) and mm > ceiling_mm { found.any(suspect => suspect.gauge == gauge) }
  })
    and every j, later in found {
      every i in 0..j {
        if later.reading_mm > ceiling_mm {
          found[i].reading_mm > later.reading_mm
            or (found[i].reading_mm == later.reading_mm and found[i].gauge < later.gauge)
        }
      }
    }
}

// All the gauges that reported read the same.
spec fn is_even(readings: [F64?]) -> Bool {
  every one in readings {
    every other in readings {
      if one is some(a) and other is some(b) { a == b }
    }
  }
}

// Then every basin gets just that depth, however many gauges are missing, and nobody is suspect.
spec fn is_exact(estimate: Estimate, readings: [F64?]) -> Bool {
  estimate.suspects.is_empty() and every reading in readings {
    if reading is some(mm) {
      every rain in estimate.basins { rain.depth_mm == mm }
    }
  }
}
