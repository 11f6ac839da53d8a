// The rules by which a rise ends, other than at a gap or a valley. They only decide, and the
// detector carries out what they say.

import ./levels { is_ambient, is_calm, is_high, is_raised, is_within_drift }
import ./lull { Lull }
import ./median { upper_median }
import ./plume { Ending }
import ./rise { Rise }
import ./sample { Sample }
import ./settings { ValidSettings }
import ./units { ppt_per_ppb }

// How a rise ends, and what becomes of the background.
pub type End =
  // The methane came back down, and the background is kept.
  | subsided
  // The air stayed up, and the background is learned afresh from it.
  | stayed_up(Ending)
  // The plume ends where this lull begins, and the rest of the lull is the background.
  | at_lull(Lull, Ending)
  // The background fell behind during an earlier plume, and this rise was only the drift. There's
  // no plume, and this lull is the background.
  | only_drift(Lull)

// Returns how the rise ends just before `next`, if it does. `held` has its readings so far, and
// `lull` is the one that `next` completes.
pub fn find_end(
  rise: Rise,
  held: [Sample],
  lull: Lull?,
  next: Sample,
  settings: ValidSettings,
) -> End? {
  if lull is some(calm) and catch_up(rise, calm, next, settings) is some(end) { return end }
  if level_off(rise, held, lull, next, settings) is some(end) { return end }
  if has_subsided(rise, next, settings) { :subsided } else { none }
}

// A lull can show that the background has climbed under the rise.
fn catch_up(rise: Rise, lull: Lull, next: Sample, settings: ValidSettings) -> End? {
  if not may_be_drift(rise, lull, next, settings) { return none }
  if rise.raised_lead?.crept_over_at == lull.since { return :only_drift(lull) }
  if stands_on_climb(rise, lull, settings) { :at_lull(lull, :background) } else { none }
}

// Whether the air before the rise could have drifted to this lull, which `last` completes. A lull
// that's falling is a plume's tail. The time limit keeps a long wait in gas from counting as drift.
fn may_be_drift(rise: Rise, lull: Lull, last: Sample, settings: ValidSettings) -> Bool {
  lead = rise.raised_lead else return false
  elapsed_ms = last.time - lead.first.time
  elapsed_ms <= settings.steady_ms
    and is_within_drift(settings, lull.level - lead.first.methane, elapsed_ms)
    and last.methane >= lull.level
    and is_ambient(settings, last)
}

// Whether the peak stands clear of the lull, and the lull is higher than the air before the rise.
fn stands_on_climb(rise: Rise, lull: Lull, settings: ValidSettings) -> Bool {
  is_high(settings, rise.peak - lull.level)
    and rise.raised_lead is some(lead)
    and lull.level > lead.first.methane
}

// Without this, a step in the background would be one plume for the rest of the drive. There are
// three signs of one: air that stays just under the threshold, a plateau, and a run of lulls.
fn level_off(
  rise: Rise,
  held: [Sample],
  lull: Lull?,
  next: Sample,
  settings: ValidSettings,
) -> End? {
  if not is_ambient(settings, next) { return none }
  if has_subsided(rise, next, settings) {
    if not has_stayed_up(rise, next, settings) or is_falling_back(rise, held, next, settings) {
      return none
    }

    // Against the old background, this air would cross the threshold again and again.
    was_flat = not is_raised(settings, rise.peak - next.methane)
    return :stayed_up(if was_flat { :leveled_off } else { :background })
  }

  if rise.steadiness.has_long_plateau(next, settings) { return :stayed_up(:leveled_off) }
  if rise.steadiness.has_long_run_of_lulls(settings) {
    :at_lull(try lull, :leveled_off)
  } else {
    none
  }
}

// Whether a rise that has subsided has left the air just under the threshold, as a small step does.
// A peak that rose out of level air and stands clear of `next` only has a slow tail.
fn has_stayed_up(rise: Rise, next: Sample, settings: ValidSettings) -> Bool {
  excess = next.methane - rise.baseline.methane
  is_raised(settings, excess)
    and is_calm(settings, settings.threshold_ppb * ppt_per_ppb - excess)
    and (rise.raised_lead is not none or not is_high(settings, rise.peak - next.methane))
}

// Whether the tail has come down from the threshold faster than a drift, and hasn't stopped. After
// a leak on a small step, the air comes down as fast, but then stays level.
fn is_falling_back(rise: Rise, held: [Sample], next: Sample, settings: ValidSettings) -> Bool {
  fall = rise.baseline.methane + settings.threshold_ppb * ppt_per_ppb - next.methane
  if is_within_drift(settings, fall, next.time - rise.last_high) { return false }

  // On a falling tail the upper median is the earlier of the two, so it shows more of the fall.
  // That leans toward keeping the background.
  tail = held.filter(sample => sample.time > rise.last_high).map(sample => sample.methane).sorted()
  median = upper_median(tail) else return false
  half_edge_ppt = settings.edge_ppb * ppt_per_ppb / 2
  median - next.methane > half_edge_ppt
}

// The time limit ends a plume whose background has drifted up past its edge in the meantime.
fn has_subsided(rise: Rise, next: Sample, settings: ValidSettings) -> Bool {
  excess = next.methane - rise.baseline.methane
  if is_high(settings, excess) { return false }
  not is_raised(settings, excess) or next.time - rise.last_high > settings.skirt_ms
}
