// Carries a step's count of steady air across a gap or a dropout. Each of those ends a rise, so a
// step that they keep breaking would otherwise never level off.

import ./levels { is_raised }
import ./sample { Sample }
import ./settings { ValidSettings }
import ./steadiness { Steadiness }
import ./units { InletTime }

// The time just after a rise, in which the next may turn out to be another piece of it.
pub type Pause {
  pub readonly steadiness: Steadiness,
  // When the rise was last at or above the threshold.
  last_high: InletTime,
  // Whether there has been a gap or a dropout.
  has_fault: Bool = false,
}

pub fn Pause.new(take steadiness: Steadiness, last_high: InletTime) -> Pause {
  Pause { steadiness, last_high }
}

// Whether `next` is too late to begin another piece.
pub fn Pause.is_over_by(self, next: Sample, settings: ValidSettings) -> Bool {
  next.time - @last_high > settings.fall_ms
}

// Notes whether `next`, which comes after this long with no reading, follows a gap or is a dropout.
pub fn Pause.look_for_fault(edit self, next: Sample, silence_ms: Int, settings: ValidSettings) {
  is_dropout = is_raised(settings, @steadiness.first_background - next.methane)
  if silence_ms > settings.max_gap_ms or is_dropout { @has_fault = true }
}

// The count for a rise that reaches the threshold at `first` to go on with. It's none if there was
// no fault: air that only comes back to the background is clean, and shows that there was no step.
pub fn Pause.resume(take self, first: Sample, settings: ValidSettings) -> Steadiness? {
  if not @has_fault { return none }
  var steadiness = take @steadiness
  steadiness.cross_break(first, settings)
  steadiness
}
