// Follows a rise from one reading to the next, and finds the valleys that split it into plumes.

import ./background { Background, Stamps }
import ./levels { is_high, is_within_drift }
import ./lull { Lull }
import ./pause { Pause }
import ./plume { Baseline }
import ./sample { Sample }
import ./settings { ValidSettings }
import ./steadiness { Steadiness }
import ./units { InletTime, Ppt }

// A rise that has reached the threshold and hasn't ended.
pub type Rise {
  pub readonly baseline: Baseline,
  // When the air that gave the baseline was read.
  pub readonly learned_from: Stamps?,
  // When it was last at or above the threshold.
  pub readonly last_high: InletTime,
  pub readonly peak: Ppt,
  // The first of the lowest readings since the peak, or the peak if nothing has been lower.
  pub readonly valley: Sample,
  pub readonly steadiness: Steadiness,
  // It's none if the air was within the edge shortly before the rise, as on a level background.
  pub readonly raised_lead: RaisedLead?,
}

// A lead that was above the edge all along, which is how a climbing background looks.
pub data RaisedLead {
  first: Sample,
  // When it reached the threshold, if drift alone could have taken it there.
  crept_over_at: InletTime?,
}

pub fn Rise.new(
  baseline: Baseline,
  learned_from: Stamps?,
  raised_lead: RaisedLead?,
  take steadiness: Steadiness,
  peak: Sample,
) -> Rise {
  Rise {
    baseline,
    learned_from,
    last_high: peak.time,
    peak: peak.methane,
    valley: peak,
    steadiness,
    raised_lead,
  }
}

// Returns the lull that `next` completes, if there is one.
pub fn Rise.add_to_lulls(edit self, next: Sample, settings: ValidSettings) -> Lull? {
  proved require @steadiness.lulls.is_no_later_than(next.time)

  @steadiness.add_to_lulls(next, settings)
}

pub fn Rise.follow(edit self, sample: Sample, settings: ValidSettings) {
  if is_high(settings, sample.methane - @baseline.methane) { @last_high = sample.time }
  if sample.methane > @peak or sample.methane < @valley.methane { @valley = sample }
  @peak = max(@peak, sample.methane)
  @steadiness.add_to_plateau(sample, settings)
}

// Whether `next` has climbed far enough out of the valley to be a plume of its own.
pub fn Rise.has_deep_valley(self, next: Sample, settings: ValidSettings) -> Bool {
  lower_peak = min(@peak, next.methane) - @baseline.methane
  floor = @valley.methane - @baseline.methane
  is_high(settings, lower_peak) and floor * 100 <= lower_peak * settings.valley_percent
}

// Goes on to the next plume of a split rise.
pub fn Rise.begin_again(edit self, peak: Sample) {
  @last_high = peak.time
  @peak = peak.methane
  @valley = peak
  @steadiness.cross_valley(peak)
}

pub fn Rise.into_pause(take self) -> Pause { Pause.new(take @steadiness, @last_high) }

// Returns none if the rise has no lead, or no background.
pub fn RaisedLead.of(
  first: Sample,
  first_high: Sample,
  background: Background,
  settings: ValidSettings,
) -> RaisedLead? {
  if first.time == first_high.time { return none }
  excess = first_high.methane - try background.methane()
  age_ms = first_high.time - try background.time()
  crept_over_at = if is_within_drift(settings, excess, age_ms) { first_high.time } else { none }
  RaisedLead { first, crept_over_at }
}
