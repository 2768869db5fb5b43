// Chooses how to work out an hour: a quick way first, and the standard way if that leaves a doubt.

must only panic explicitly

import ./fit { Figures, Fit }
import ./gauge_set { is_rising }
import ./hour { Hour }
import ./network { Network }
import ./point { Point }
import ./rounding { Rounding }
import ./settings { Options, Thresholds }
import ./suspects { Neighbors, Suspect }

pub data Outcome { figures: Figures, suspects: List<Suspect> = [] }

pub spec fn Outcome.is_for(self, hour: Hour, options: Options, basin_count: Int) -> Bool {
  suspects.are_from(@suspects, hour)
    and suspects.start_with_above_ceiling(@suspects, hour, options.thresholds.ceiling_mm)
    and (if hour.is_even() { @figures.are_even(hour.lowest_mm) and @suspects.is_empty() })
    and are_from_kept(@figures, hour, @suspects, options, basin_count)
}

// The figures are from all the gauges that reported, less the suspects that are left out.
spec fn are_from_kept(
  figures: Figures,
  hour: Hour,
  found: [Suspect],
  options: Options,
  basin_count: Int,
) -> Bool {
  used = figures.used
  (figures.filled_mm.is_empty() or figures.filled_mm.size == hour.missing.gauge_count)
    and figures.means_mm.size == basin_count
    and figures.errors_mm.size == basin_count
    and is_rising(used)
    and not used.is_empty()
    and (every gauge in used { 0 <= gauge < hour.missing.gauge_count })
    and every gauge in 0..hour.missing.gauge_count {
      used.has(gauge) == (hour.has(gauge) and not options.leaves_out_gauge(gauge, found))
    }
}

pub type Kriging { pub readonly whole: Network, neighbors: Neighbors }
  claim @whole.is_whole() and @neighbors.by_gauge.size == @whole.rows.height

pub fn Kriging.new(take whole: Network, gauges: [Point]) -> Kriging {
  require gauges.size == whole.rows.height
  proved require whole.is_whole()

  Kriging { whole, neighbors: Neighbors(gauges) }
}

// `network` may already be without some of the hour's missing gauges, and `sums` are its sums for
// the hour. The outcome doesn't depend on which network that is.
pub fn Kriging.work_out(
  self,
  network: Network,
  hour: Hour,
  take sums: List<F64>,
  options: Options,
) -> Outcome {
  proved require hour.is_even() or sums.size == network.rows.width
  proved require @is_source_of(network), network.serves(hour), hour.reading_count > 0
  proved require options.thresholds.is_valid(), not hour.is_above(options.thresholds.ceiling_mm)

  claim result.is_for(hour, options, @whole.basin_count)

  // The suspects don't depend on which of them may be excluded.
  spec limits = options.thresholds
  spec under = hour.up_to(limits.ceiling_mm)
  claim if hour.highest_mm > limits.ceiling_mm {
    under_sums = network.sums(under)
    first =
      suspects.above_ceiling(hour, limits.ceiling_mm, @predictions(network, under, under_sums))
    if under.is_even() {
      identical(result.suspects, first)
    } else {
      identical(
        result.suspects,
        first + @screen(Fit(network, under, under_sums), under, limits).found,
      )
    }
  } else if not hour.is_even() {
    identical(result.suspects, @screen(Fit(network, hour, old sums), hour, limits).found)
  }

  ceiling_mm = options.thresholds.ceiling_mm
  if hour.highest_mm <= ceiling_mm { return @work_out_under_ceiling(network, hour, sums, options) }

  // The sums are added up afresh, or the rounding errors of a wild reading would still have a say.
  rest = hour.up_to(ceiling_mm)
  rest_sums = network.sums(rest)
  above = suspects.above_ceiling(hour, ceiling_mm, @predictions(network, rest, rest_sums))
  if above.all(suspect => options.leaves_out(suspect)) {
    Outcome { figures, suspects: others } =
      @work_out_under_ceiling(network, rest, rest_sums, options)
    return Outcome { figures, suspects: above + others }
  }

  // Options that keep a reading above the ceiling keep every other suspect too.
  others: List<Suspect> = if rest.is_even() {
    []
  } else {
    @screen(Fit(network, rest, rest_sums), rest, options.thresholds).found
  }

  Outcome { figures: @figures(Fit(network, hour, sums)), suspects: above + others }
}

// Returns each gauge's reading, or what the hour's readings predict for it if it has none.
fn Kriging.predictions(self, network: Network, hour: Hour, take sums: List<F64>) -> List<F64> {
  proved require sums.size == network.rows.width
  proved require @is_source_of(network), network.serves(hour), hour.reading_count > 0

  claim result.size == hour.missing.gauge_count

  if hour.is_even() { return List.filled(hour.missing.gauge_count, hour.lowest_mm) }
  @figures(Fit(network, hour, sums)).filled_mm
}

// Works out an hour that has no reading above the ceiling.
fn Kriging.work_out_under_ceiling(
  self,
  network: Network,
  hour: Hour,
  take sums: List<F64>,
  options: Options,
) -> Outcome {
  proved require hour.is_even() or sums.size == network.rows.width
  proved require @is_source_of(network), network.serves(hour), hour.reading_count > 0
  proved require hour.highest_mm <= options.thresholds.ceiling_mm

  claim result.is_for(hour, options, @whole.basin_count)

  // The suspects don't depend on which of them may be excluded.
  claim hour.is_even()
    or identical(
      result.suspects,
      @screen(Fit(network, hour, old sums), hour, options.thresholds).found,
    )

  if hour.is_even() { return Outcome { figures: @even_figures(network, hour) } }

  // Screening takes every suspect out of the fit, so in general it needs a copy. That would add a
  // tenth to a small district's time, and isn't needed if the options treat all suspects alike.
  (fit, thresholds) = (Fit(network, hour, sums), options.thresholds)
  if options.leaves_out_none() {
    return Outcome { figures: @figures(fit), suspects: @screen(fit, hour, thresholds).found }
  }

  if options.leaves_out_all() {
    Screened { found, rest } = @screen(fit, hour, thresholds)
    return Outcome { figures: @figures(rest), suspects: found }
  }

  unscreened = copy fit
  found = @screen(fit, hour, thresholds).found
  Outcome { figures: @figures_without(unscreened, found, options), suspects: found }
}

// `fit` has all of its suspects. Returns its figures without those that the options leave out.
fn Kriging.figures_without(self, take fit: Fit, found: [Suspect], options: Options) -> Figures {
  proved require @is_source_of(fit.network)
  proved require suspects.are_from(found, fit.hour), found.size < fit.hour.reading_count

  claim are_from_kept(result, (old fit).hour, found, options, @whole.basin_count)

  spec hour = fit.hour
  for i, suspect in found {
    invariant found.size - i < fit.hour.reading_count
    invariant every gauge in 0..hour.missing.gauge_count {
      fit.hour.has(gauge)
        == (hour.has(gauge) and not any done in 0..i {
          found[done].gauge == gauge and options.leaves_out(found[done])
        })
    }

    if options.leaves_out(suspect) { fit.remove(suspect.gauge) }
  }

  @figures(fit)
}

pub spec fn Kriging.is_source_of(self, network: Network) -> Bool {
  network.rows.height == @whole.rows.height and network.basin_count == @whole.basin_count
}

// The standard way starts from the whole network, and removes the missing gauges by number. That
// defines the answer, so its own doubts don't count.
inline fn Kriging.standard_fit(self, hour: Hour) -> Fit {
  proved require @whole.serves(hour), not hour.readings_mm.is_empty(), hour.reading_count > 0

  Fit(@whole, hour, @whole.sums(hour))
}

fn Kriging.even_figures(self, network: Network, hour: Hour) -> Figures {
  proved require @is_source_of(network), network.serves(hour), hour.is_even()

  claim result.are_from(hour, @whole.basin_count) and result.are_even(hour.lowest_mm)

  var rounding = Rounding(@whole.noise)
  quick = Figures.of_even(network, hour, edit rounding)
  if rounding.has_doubt and network.is_shared() {
    Figures.of_even(@whole, hour, edit rounding)
  } else {
    quick
  }
}

fn Kriging.figures(self, fit: Fit) -> Figures {
  proved require @is_source_of(fit.network)

  claim result.are_from(fit.hour, @whole.basin_count)
  claim result.filled_mm.size == fit.hour.missing.gauge_count

  var rounding = Rounding(@whole.noise)
  quick = fit.figures(edit rounding)
  if rounding.has_doubt and not fit.is_standard {
    @standard_fit(fit.hour).figures(edit rounding)
  } else {
    quick
  }
}

type Screened { found: List<Suspect>, rest: Fit }

// Sets aside the suspects in a fit of the whole hour.
fn Kriging.screen(self, take fit: Fit, hour: Hour, thresholds: Thresholds) -> Screened {
  proved require @is_source_of(fit.network), identical(fit.hour, hour)

  claim suspects.are_set_aside(result.found, hour, result.rest.hour)
  claim result.found.size < hour.reading_count
  claim @is_source_of(result.rest.network)

  was_standard = fit.is_standard
  var rounding = Rounding(@whole.noise)
  quick = suspects.remove_all(edit fit, @neighbors, thresholds, edit rounding)
  if was_standard or not rounding.has_doubt { return Screened { found: quick, rest: fit } }

  var rest = @standard_fit(hour)
  found = suspects.remove_all(edit rest, @neighbors, thresholds, edit rounding)
  Screened { found, rest }
}

// Taking gauges out of a network costs about as much as a few dozen wet hours do.
const fewest_hours_to_share = 32
const fewest_gauges_to_share = 2

// A gauge that's missing usually stays so for weeks, so it's taken out once for all those hours.
// Brings `shared` up to date for the next few. If it's left as none, they use the whole network.
pub fn Kriging.share(self, edit shared: Network?, hours: [Hour]) {
  proved require every hour in hours { hour.missing.gauge_count == @whole.rows.height }
  proved require if shared is some(network) { @is_source_of(network) }

  claim if shared is some(network) { @is_source_of(network) }

  // A gauge that comes back is never left out.
  claim if shared is some(network) {
    every hour in hours { hour.reading_count == 0 or network.serves(hour) }
  }

  // With no readings at all, every gauge would be taken out.
  if hours.all(hour => hour.reading_count == 0) { return }

  var absent = copy hours[0].missing
  for i, hour in hours {
    invariant every done in 0..i { absent.is_within(hours[done].missing) }

    absent.keep_only(hour.missing)
  }

  if shared is some(network) and not network.removed.beyond(absent).is_empty() { shared = none }

  newly_absent = absent.beyond(shared?.removed else @whole.removed)
  if hours.size >= fewest_hours_to_share and newly_absent.size >= fewest_gauges_to_share {
    shared = (shared.take() else @whole).without(absent)
  }
}
