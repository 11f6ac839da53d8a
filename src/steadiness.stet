// Counts how long the air of a rise has been steady, which shows whether it's a step.

import ./levels { is_high }
import ./lull { Lull, Lulls }
import ./sample { Sample }
import ./settings { ValidSettings }
import ./units { InletTime, Ppt }

// There are two counts. A drift or a passing leak breaks a plateau, but not a run of lulls, and air
// that's too rough for a lull can still make a plateau.
pub type Steadiness {
  // The background when the counts began. If the rise is broken, dropouts can lower a later
  // piece's.
  pub readonly first_background: Ppt,
  plateau: Plateau,
  pub readonly lulls: Lulls,
}

// The latest stretch of a rise in which the readings are within the threshold of one another.
type Plateau { since: InletTime, lowest: Ppt, highest: Ppt }

pub fn Steadiness.new(first: Sample, background: Ppt) -> Steadiness {
  Steadiness { first_background: background, plateau: Plateau.new(first), lulls: Lulls.new(first) }
}

// Returns the lull that `next` completes, if there is one. This comes before it's known whether
// `next` is in the rise, since that lull may end it.
pub fn Steadiness.add_to_lulls(edit self, next: Sample, settings: ValidSettings) -> Lull? {
  proved require @lulls.is_no_later_than(next.time)

  @lulls.add(next, settings)
}

pub fn Steadiness.add_to_plateau(edit self, sample: Sample, settings: ValidSettings) {
  @plateau = @plateau.extended(sample, settings) else Plateau.new(sample)
}

// Goes on past a valley, to the next plume's peak. The air under the two plumes is the same, so the
// run of lulls is kept.
pub fn Steadiness.cross_valley(edit self, peak: Sample) {
  @plateau = Plateau.new(peak)
  @lulls.begin_at(peak)
}

// Goes on past a gap or a dropout, from the first high reading after it. Both counts are kept.
pub fn Steadiness.cross_break(edit self, first: Sample, settings: ValidSettings) {
  @add_to_plateau(first, settings)
  @lulls.begin_at(first)
}

// Whether the plateau has lasted for `steady_ms` by `next`, which is still on it.
pub fn Steadiness.has_long_plateau(self, next: Sample, settings: ValidSettings) -> Bool {
  next.time - @plateau.since >= settings.steady_ms and @plateau.extended(next, settings) is not none
}

pub fn Steadiness.has_long_run_of_lulls(self, settings: ValidSettings) -> Bool {
  @lulls.calm_ms() >= settings.steady_ms
}

fn Plateau.new(first: Sample) -> Plateau {
  Plateau { since: first.time, lowest: first.methane, highest: first.methane }
}

// Returns none if `next` is too far from the plateau's other readings.
fn Plateau.extended(self, next: Sample, settings: ValidSettings) -> Plateau? {
  lowest = min(@lowest, next.methane)
  highest = max(@highest, next.methane)
  if is_high(settings, highest - lowest) {
    none
  } else {
    Plateau { since: @since, lowest, highest }
  }
}
