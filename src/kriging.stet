// Chooses how to work out an hour: a quick way first, and the standard way if that leaves a doubt.

import ./fit { Figures, Fit }
import ./hour { Hour }
import ./network { Network }
import ./rounding { Rounding }
import ./suspects { Neighbors, Suspect, Thresholds }

pub data Options {
  // Suspects are always listed, but their readings are used unless this is set.
  exclude_suspects: Bool = false,
  thresholds: Thresholds = Thresholds {},
}

pub data Outcome { figures: Figures, suspects: List<Suspect> = [] }

pub data Kriging { whole: Network, neighbors: Neighbors }

// `network` may already be without some of the hour's missing gauges, and `sums` are its sums for
// the hour. The outcome doesn't depend on which network that is.
pub fn Kriging.work_out(
  self,
  network: Network,
  hour: Hour,
  take sums: List<F64>,
  options: Options,
) -> Outcome {
  var rounding = Rounding(@whole.noise)
  outcome = @quickly(network, hour, sums, options, edit rounding)
  if not rounding.has_doubt { return outcome }

  took_shortcut =
    network.removed.count() > 0 or (options.exclude_suspects and not outcome.suspects.is_empty())
  if took_shortcut { @in_standard_order(hour, options) } else { outcome }
}

fn Kriging.quickly(
  self,
  network: Network,
  hour: Hour,
  take sums: List<F64>,
  options: Options,
  edit rounding: Rounding,
) -> Outcome {
  if hour.is_even() {
    return Outcome { figures: Figures.of_even(network, hour, edit rounding) }
  }

  var fit = Fit(network, hour, sums)
  if options.exclude_suspects {
    found = suspects.remove_all(edit fit, @neighbors, options.thresholds, edit rounding)
    Outcome { figures: fit.figures(edit rounding), suspects: found }
  } else {
    figures = fit.figures(edit rounding)
    found = suspects.remove_all(edit fit, @neighbors, options.thresholds, edit rounding)
    Outcome { figures, suspects: found }
  }
}

// The figures come from the whole network, with the gauges that aren't used removed by number. That
// defines the answer, so its own doubts don't count.
fn Kriging.in_standard_order(self, hour: Hour, options: Options) -> Outcome {
  var rounding = Rounding(@whole.noise)
  if hour.is_even() {
    return Outcome { figures: Figures.of_even(@whole, hour, edit rounding) }
  }

  all = Fit(@whole, hour, @whole.sums(hour))
  var rest = copy all
  found = suspects.remove_all(edit rest, @neighbors, options.thresholds, edit rounding)
  figures = if options.exclude_suspects and not found.is_empty() {
    Fit(@whole, rest.hour, @whole.sums(rest.hour)).figures(edit rounding)
  } else {
    all.figures(edit rounding)
  }

  Outcome { figures, suspects: found }
}

// Taking gauges out of a network costs about as much as a few dozen wet hours do.
const fewest_hours_to_share = 32
const fewest_gauges_to_share = 2

// A gauge that's missing usually stays so for weeks, so it's taken out once for all those hours.
// Brings `shared` up to date for the next few. If it's left as none, they use the whole network.
pub fn Kriging.share(self, edit shared: Network?, hours: [Hour]) {
  // With no readings at all, every gauge would be taken out.
  if hours.all(hour => hour.reading_count == 0) { return }

  var absent = copy hours[0].missing
  for hour in hours { absent.keep_only(hour.missing) }
  if shared is some(network) and not network.removed.beyond(absent).is_empty() { shared = none }

  newly_absent = absent.beyond(shared?.removed else @whole.removed)
  if hours.size >= fewest_hours_to_share and newly_absent.size >= fewest_gauges_to_share {
    shared = (shared.take() else @whole).without(absent)
  }
}
