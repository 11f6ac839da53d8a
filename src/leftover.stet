// Judges which methane readings may be a calibration's gas. Span gas that got through would be
// reported as a cloud. Zero gas would become the background, and the air after it a plume.
//
// Gas can outlast the flush that's allowed for it, and then shows as a climb (see climb.stet).
// What's done about that depends on whether its calibration is known:
// - If so, it's a *wash-out*, and its readings are dropped.
// - If not, a gap and the climb after it are a *refill*. Its readings pass as air, but it's
//   remembered, since late word may yet show that the gap was refused zero gas.

import ./calibrations { Calibrations }
import ./climb { begins_climb, climbs_past_any_leak, falls_from, outlook_ms }
import ./settings { ValidSettings }
import ./stream { Reading, Stream }
import ./units { Ppt, Stamp, ppt_per_ppb }

pub type Leftover {
  // How many calibrations have been dealt with.
  pub readonly announced: Size = 0,
  // Whether no air has been passed on since the last calibration.
  pub readonly is_flushing: Bool = false,
  // The stamp of the latest reading that began a climb, and so prolonged a wash-out.
  pub readonly climbed_at: Stamp? = none,
  // The stamp of the first methane reading since the latest gap.
  resumed_at: Stamp = 0,
  // The latest refill, as far as it has been seen to go.
  pub readonly refill: Refill? = none,
  // The air since the latest gap, for as long as it may begin or extend a refill.
  candidate: Candidate? = none,
}

// It runs from the last reading before the gap to the last one that's known to be in the climb.
pub data Refill { since: Stamp, until: Stamp }

// Air is passed on before all of its `outlook_ms` has come, so a reading whose climb a leak hides
// is kept to be judged again.
type Candidate { since: Stamp, unproven: List<Reading<Ppt>> = [] }

pub fn Leftover.new() -> Leftover { Leftover {} }

// Air that's part of a refill may have gas in it from any time since the gap began.
pub fn traced_back(stamp: Int, latest: Refill?) -> Int {
  if latest is some(refill) and refill.since <= stamp <= refill.until {
    refill.since
  } else {
    stamp
  }
}

// Takes note of the calibrations that have begun by the stamp `next`, and returns whether that
// starts a flush. One counts even if it has no readings, or was only made known after they'd gone.
// But if all of the background is from after it, starting again would only lose a plume.
pub fn Leftover.starts_flush(
  edit self,
  calibrations: Calibrations,
  background_since: Int,
  next: Stamp,
) -> Bool {
  begun = calibrations.begun_by(next)
  if begun <= @announced { return false }
  @announced = begun
  if not calibrations.spoils(traced_back(background_since, @refill), next) { return false }
  @is_flushing = true
  true
}

// Returns whether the oldest reading in the methane's queue is to be dropped as calibration gas.
// `previous` is the stamp of the reading before it.
pub inline fn Leftover.drops_oldest(
  edit self,
  methane: Stream<Ppt>,
  previous: Stamp?,
  calibrations: Calibrations,
  settings: ValidSettings,
) -> Bool {
  require not methane.queue.is_empty()

  next = methane.queue[0]
  if not (previous is some(stamp) and next.stamp - stamp <= settings.max_gap_ms) {
    @resumed_at = next.stamp
  }

  @is_flushing = calibrations.spoils(next.stamp, next.stamp)
    or (@is_flushing
      and @is_in_washout(next, outlook(next.stamp, methane, calibrations, settings), settings))
  if @is_flushing {
    @candidate = none
    return true
  }

  // A refill goes on across a gap, if all of it so far has been climbing.
  if next.stamp == @resumed_at and not (@candidate is some(open) and open.unproven.is_empty()) {
    @candidate = Candidate { since: previous else 0 }
  }

  if @candidate is not none {
    @follow_refill(next, outlook(next.stamp, methane, calibrations, settings), settings)
  }

  false
}

// Returns whether a reading after the flush may still be the calibration's gas. A wash-out lasts
// until no climb has begun for `lull_ms`, so that no one reading can end it.
fn Leftover.is_in_washout(
  edit self,
  next: Reading<Ppt>,
  ahead: [Reading<Ppt>],
  settings: ValidSettings,
) -> Bool {
  if begins_climb(next, ahead, settings) { @climbed_at = next.stamp }
  if @climbed_at is some(stamp) and next.stamp <= stamp + settings.lull_ms { return true }
  if next.value > settings.ambient_limit_ppb * ppt_per_ppb { return true }

  // A climb that only shows later is a plume's, unless there's a sign of zero gas or of a leak.
  may_be_hidden =
    next.stamp <= @resumed_at + outlook_ms(settings) or falls_from(next, ahead, settings)
  may_be_hidden and climbs_past_any_leak(next, ahead, settings)
}

// Extends the refill over each of the candidate's readings that's now seen to be in a climb. The
// candidate is over once a reading has had its whole outlook, and still isn't.
fn Leftover.follow_refill(
  edit self,
  next: Reading<Ppt>,
  ahead: [Reading<Ppt>],
  settings: ValidSettings,
) {
  edit candidate = @candidate else return
  candidate.unproven.push(next)
  while candidate.unproven.first() is some(first)
      and climbs_past_any_leak(first, candidate.unproven[1..] + ahead, settings) {
    @refill = Refill { since: candidate.since, until: first.stamp }
    candidate.unproven.remove(0)
  }

  seen_until = (ahead.last() else next).stamp
  if candidate.unproven.first() is some(first)
      and seen_until - first.stamp >= outlook_ms(settings) {
    @candidate = none
  }
}

// The methane of the `outlook_ms` after this stamp, up to any calibration.
fn outlook(
  stamp: Stamp,
  methane: Stream<Ppt>,
  calibrations: Calibrations,
  settings: ValidSettings,
) -> List<Reading<Ppt>> {
  claim every reading in result {
    stamp < reading.stamp <= stamp + outlook_ms(settings) and methane.queue.items().has(reading)
  }

  var ahead = List<Reading<Ppt>>()
  for reading in methane.queue {
    if reading.stamp > stamp + outlook_ms(settings) or calibrations.spoils(stamp, reading.stamp) {
      break
    }

    if reading.stamp > stamp { ahead.push(reading) }
  }

  ahead
}
