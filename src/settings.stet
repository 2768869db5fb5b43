// Everything that a caller can set, with its default.

must only panic explicitly

import ./suspects { Suspect }

pub data Options {
  // Suspects are always listed, but their readings are used unless this is set. The same goes
  // for a report's clogged gauges.
  exclude_suspects: Bool = false,
  // With exclusion, this still uses a suspect that reads above its expected depth, as one under a
  // small shower does. It doesn't keep a reading above the ceiling, or a report's clogged gauge.
  keep_high_suspects: Bool = false,
  thresholds: Thresholds = Thresholds {},
}

// The rule for whether a suspect's reading is left out of an hour's figures.
pub fn Options.leaves_out(self, suspect: Suspect) -> Bool {
  could_be_shower = suspect.is_high() and suspect.reading_mm <= @thresholds.ceiling_mm
  @exclude_suspects and not (@keep_high_suspects and could_be_shower)
}

// These two say when `leaves_out` is known before the suspects are.
internal fn Options.leaves_out_none(self) -> Bool {
  claim if result {
    every suspect: Suspect { not @leaves_out(suspect) }
  }

  not @exclude_suspects
}

internal fn Options.leaves_out_all(self) -> Bool {
  claim if result {
    every suspect: Suspect { @leaves_out(suspect) }
  }

  @exclude_suspects and not @keep_high_suspects
}

pub spec fn Options.leaves_out_gauge(self, gauge: Int, found: [Suspect]) -> Bool {
  found.any(suspect => suspect.gauge == gauge and @leaves_out(suspect))
}

// No hour's rain is deeper than this. It's the default for both learning and estimating.
pub const usual_ceiling_mm = 500.0

// A gauge is suspect if it misses its prediction by more than both of the first two, or if it reads
// above the ceiling.
pub data Thresholds {
  standard_errors: F64 = 4.0,
  // This keeps a tip or two of a bucket from being flagged in an hour that's nearly dry.
  mm: F64 = 1.0,
  // Infinity means that there's no ceiling.
  ceiling_mm: F64 = usual_ceiling_mm,
  // Only a report uses these two. It calls a gauge clogged if more than this depth was expected of
  // it, and it read less than this share of that. A depth of infinity means that none is clogged.
  clog_mm: F64 = 25.0,
  clog_share: F64 = 0.1,
}

pub fn Thresholds.is_valid(self) -> Bool {
  @standard_errors > 0.0 and @mm > 0.0 and @ceiling_mm > 0.0
}

pub fn Thresholds.is_valid_for_report(self) -> Bool {
  @is_valid() and @clog_mm > 0.0 and 0.0 < @clog_share <= 1.0
}

pub data MapOptions {
  cell_km: F64 = 1.0,
  // Limits the cells in all the basins together, and in the box around any one, so that a mistake
  // in units is refused before it fills memory.
  max_cells: Size = 1_000_000,
}
