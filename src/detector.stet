// Decides which readings are background and which are plumes, one reading at a time.

import ./background { Background, Stamps, stamps_of }
import ./endings { find_end }
import ./ledger { Clean, Dropouts, Ledger }
import ./levels { is_high, is_raised }
import ./lull { Lull }
import ./pause { Pause }
import ./plume { Baseline, CleanEthane, Ending, Plume, describe }
import ./rise { RaisedLead, Rise }
import ./sample { Sample }
import ./settings { ValidSettings }
import ./steadiness { Steadiness }
import ./units { InletTime, Ppt, ppt_per_ppb }

// During a rise, the ledger holds the plume so far. Otherwise it holds the last `skirt_ms` of air,
// which may yet turn out to be the lead of one.
pub type Detector {
  pub readonly settings: ValidSettings,
  pub readonly ledger: Ledger,
  rise: Rise? = none,
  // What's kept of the last rise, while the next may resume it.
  pause: Pause? = none,
}
  claim if @rise is some(rise) {
    @ledger.held.first() is some(first)
      and first.time <= rise.valley.time <= @ledger.newest()
      and first.time <= rise.steadiness.lulls.since()
  }
  claim if @rise is some(rise) { rise.baseline.methane == level_of(@ledger.frozen, @settings) }
  claim if @rise is some(rise) and @ledger.frozen is some(clean) {
    rise.learned_from is some(air)
      and air.first <= clean.time + @settings.methane_delay_ms <= air.last
  }
  claim @ledger.background.limit == @settings.ambient_limit_ppb * 1000

pub fn Detector.new(settings: ValidSettings) -> Detector {
  background = Background.new(settings.background_ms, settings.ambient_limit_ppb * ppt_per_ppb)
  Detector { settings, ledger: Ledger.new(background) }
}

// When the air was read that the open rise is measured from. Only that rise can be the next plume.
pub fn Detector.learned_from(self) -> Stamps? { @rise?.learned_from }

// Whether the lulls have seen no reading after this time.
pub spec fn Detector.is_no_later_than(self, time: Int) -> Bool {
  (if @rise is some(rise) { rise.steadiness.lulls.is_no_later_than(time) } else { true })
    and if @pause is some(pause) { pause.steadiness.lulls.is_no_later_than(time) } else { true }
}

// Whether the ledger gained this plume, if there is one, and no other.
pub spec fn is_recorded(ended: Plume?, before: Ledger, after: Ledger) -> Bool {
  after.continues(before) and match ended {
    none => after.plumes.size == before.plumes.size
    some(plume) => after.plumes.size == before.plumes.size + 1
      and after.ends_with(plume.start_ms, plume.end_ms)
      and before.settled_until < plume.start_ms <= plume.end_ms
  }
}

// Whether this plume, if there is one, came from the readings that were held, and the ledger holds
// what's left of them.
pub spec fn is_taken_from(held: [Sample], ended: Plume?, after: Ledger) -> Bool {
  after.holds_end_of(held) and if ended is some(plume) { plume.is_drawn_from(held) } else { true }
}

// What a rise is measured from, if this was the background when it began.
pub spec fn level_of(background: Clean?, settings: ValidSettings) -> Ppt {
  limit = settings.ambient_limit_ppb * 1000
  min(background?.methane else limit, limit)
}

// Whether this plume, if there is one, is measured from the background that the ledger has for it.
pub spec fn Detector.has_measured(self, ended: Plume?) -> Bool {
  plume = ended else return true
  @ledger.plumes.last() is some(span)
    and plume.is_measured_from(level_of(span.background, @settings))
}

// Whether the frozen background is unchanged, and went with this plume if there is one.
pub spec fn stays_frozen(ended: Plume?, before: Ledger, after: Ledger) -> Bool {
  after.frozen == before.frozen
    and (ended is none or after.plumes.last()?.background == before.frozen)
}

// Whether a rise is open which can't be dismissed, since drift alone couldn't have begun it.
spec fn Detector.owes_plume(self) -> Bool {
  @rise is some(rise) and rise.raised_lead?.crept_over_at is none
}

// Takes the next reading, and returns the plume that it shows to be over, if there is one.
pub inline fn Detector.add(edit self, sample: Sample) -> Plume? {
  require sample.time > @ledger.newest()
  proved require @is_no_later_than(sample.time)
  claim is_recorded(result, old @ledger, @ledger) and @has_measured(result)
  claim if result is not none {
    old @rise is not none and @ledger.plumes.last()?.background == old @ledger.frozen
  }

  claim is_taken_from(old @ledger.held + [sample], result, @ledger)
  claim identical(@ledger.given, old @ledger.given + [sample])
  claim @ledger.newest() == sample.time and @is_no_later_than(sample.time)

  // **With or without a fix,** a reading that reaches the threshold is in a rise, and a rise only
  // ends as a plume, unless it may be drift.
  claim if @rise is none {
    sample.methane < level_of(@ledger.frozen, @settings) + @settings.threshold_ppb * 1000
  }

  // That holds of air that's the threshold over the ambient limit, however slowly it got there.
  claim if @rise is none {
    sample.methane < (@settings.ambient_limit_ppb + @settings.threshold_ppb) * 1000
  }

  claim if (old self).owes_plume() and result is none {
    @owes_plume()
      and identical(@ledger.held, old @ledger.held + [sample])
      and @ledger.frozen == old @ledger.frozen
  }

  ended = @end_before(sample)
  @extend_pause(sample)
  @ledger.hold(sample)
  if @rise is not none { return @extend_rise(sample) }

  @look_for_rise(sample)
  ended
}

// Settles every reading that's held, and returns the plume if there was a rise.
pub fn Detector.settle(edit self, ending: Ending) -> Plume? {
  claim is_recorded(result, old @ledger, @ledger) and @has_measured(result)
  claim stays_frozen(result, old @ledger, @ledger)
  claim is_taken_from(old @ledger.held, result, @ledger)
  claim @ledger.newest() == (old @ledger).newest() and @rise is none and @ledger.held.is_empty()
  claim (result is none) == (old @rise is none)

  if @rise.take() is some(rise) {
    plume = describe(@ledger.remove_plume(@ledger.held.size), rise.baseline, ending, @settings)
    @pause = rise.into_pause()
    return plume
  }

  @ledger.learn(@ledger.held.size, @dropouts())
  none
}

// Settles, and then learns the background afresh from the readings that follow.
pub fn Detector.restart(edit self, ending: Ending) -> Plume? {
  claim is_recorded(result, old @ledger, @ledger) and @has_measured(result)
  claim stays_frozen(result, old @ledger, @ledger)
  claim is_taken_from(old @ledger.held, result, @ledger)
  claim @ledger.newest() == (old @ledger).newest() and @rise is none and @ledger.held.is_empty()
  claim (result is none) == (old @rise is none)

  ended = @settle(ending)
  @pause = none
  @ledger.forget_background()
  ended
}

// Ends the rise if `next` shows that it's over, and returns its plume.
inline fn Detector.end_before(edit self, next: Sample) -> Plume? {
  proved require next.time > @ledger.newest() and @is_no_later_than(next.time)
  claim @is_no_later_than(next.time)
  claim is_recorded(result, old @ledger, @ledger) and @has_measured(result)
  claim stays_frozen(result, old @ledger, @ledger)
  claim is_taken_from(old @ledger.held, result, @ledger)
  claim @ledger.newest() == (old @ledger).newest()
  claim result is none or @rise is none
  claim if (old self).owes_plume() and result is none {
    @owes_plume() and identical(@ledger.held, old @ledger.held)
  }

  // The background survives a short gap, since the first reading after it may be in a plume.
  silence = next.time - @ledger.newest()
  if silence > @settings.max_gap_ms {
    return if silence > @settings.steady_ms { @restart(:gap) } else { @settle(:gap) }
  }

  edit rise = try @rise
  completed = rise.add_to_lulls(next, @settings)
  match try find_end(rise, @ledger.held, completed, next, @settings) {
    :subsided => @settle(:background)
    :stayed_up(ending) => @restart(ending)
    :at_lull(lull, ending) => @end_at_lull(lull, ending)
    :only_drift(lull) => {
      @rise = none
      @ledger.relearn(lull.since)
      none
    }
  }
}

// Ends the pause after a rise if `next` is too late to resume it, and otherwise shows it `next`.
fn Detector.extend_pause(edit self, next: Sample) {
  edit pause = @pause else return
  if pause.is_over_by(next, @settings) {
    @pause = none
  } else {
    pause.look_for_fault(next, next.time - @ledger.newest(), @settings)
  }
}

// Ends the plume at the lull's first reading, and makes the rest of the lull the background.
fn Detector.end_at_lull(edit self, lull: Lull, ending: Ending) -> Plume? {
  proved require @ledger.held.first() is some(first) and first.time <= lull.since
  claim is_recorded(result, old @ledger, @ledger) and @has_measured(result)
  claim stays_frozen(result, old @ledger, @ledger)
  claim is_taken_from(old @ledger.held, result, @ledger)
  claim @ledger.newest() == (old @ledger).newest() and @rise is none
  claim (result is none) == (old @rise is none)

  rise = try @rise.take()
  samples = @ledger.remove_plume(@ledger.held.partition_point(sample => sample.time <= lull.since))
  @ledger.relearn(lull.since)
  describe(samples, rise.baseline, ending, @settings)
}

// Returns the first part of the rise if `latest` splits it.
fn Detector.extend_rise(edit self, latest: Sample) -> Plume? {
  proved require @ledger.held.last() is some(last) and identical(last, latest)
  proved require @rise is some(open) and open.valley.time < latest.time
  proved require @is_no_later_than(latest.time)
  claim @is_no_later_than(latest.time)
  claim is_recorded(result, old @ledger, @ledger) and @has_measured(result)
  claim stays_frozen(result, old @ledger, @ledger)
  claim is_taken_from(old @ledger.held, result, @ledger)
  claim @ledger.newest() == latest.time
  claim (@rise is none) == (old @rise is none) and @owes_plume() == (old self).owes_plume()
  claim if result is none { identical(@ledger.held, old @ledger.held) }

  edit rise = try @rise
  if not rise.has_deep_valley(latest, @settings) {
    rise.follow(latest, @settings)
    return none
  }

  count = @ledger.held.partition_point(sample => sample.time <= rise.valley.time)
  samples = @ledger.remove_plume(count)

  // No reading since the valley is as high as `latest`, or that one would have split the rise.
  rise.begin_again(latest)
  describe(samples, rise.baseline, :valley, @settings)
}

fn Detector.look_for_rise(edit self, latest: Sample) {
  proved require @ledger.held.last() is some(last) and identical(last, latest)
  proved require @rise is none and @is_no_later_than(latest.time)
  claim @is_no_later_than(latest.time)
  claim is_recorded(none, old @ledger, @ledger) and @ledger.holds_end_of(old @ledger.held)
  claim @ledger.newest() == latest.time

  // A rise is measured from the background as it is when the rise reaches the threshold.
  claim @ledger.frozen.map(clean => level_of(clean, @settings))
    == (old @ledger).background.methane()
  claim (@rise is none)
    == (latest.methane < level_of(@ledger.frozen, @settings) + @settings.threshold_ppb * 1000)

  @ledger.freeze_background()
  if @find_fall() is some(since) {
    @ledger.relearn(since)
    return
  }

  known = @ledger.background.methane()
  methane = known else @settings.ambient_limit_ppb * ppt_per_ppb
  lead_start = latest.time - @settings.skirt_ms
  too_old = @ledger.held.partition_point(sample => sample.time < lead_start)
  if not is_high(@settings, latest.methane - methane) {
    // The first clean reading is learned at once, so that there's a background for the second.
    @ledger.learn(if known is none { @ledger.held.size } else { too_old }, @dropouts())
    return
  }

  edge = @ledger.held.find_last_where(sample => not is_raised(@settings, sample.methane - methane))
  start = max(too_old, edge.map(at => at + 1) else 0)
  raised_lead = if start == too_old {
    RaisedLead.of(@ledger.held[start], latest, @ledger.background, @settings)
  } else {
    none
  }

  @begin_rise(methane, start, raised_lead, latest)
  @ledger.learn(start, @dropouts())
}

// Opens a rise over this background, from the held reading at `start` to `latest`.
fn Detector.begin_rise(
  edit self,
  methane: Ppt,
  start: Int,
  raised_lead: RaisedLead?,
  latest: Sample,
) {
  proved require 0 <= start < @ledger.held.size and latest.time == @ledger.newest()
  proved require methane == level_of(@ledger.frozen, @settings) and @is_no_later_than(latest.time)
  proved require if @ledger.frozen is some(clean) {
    any sample in @ledger.background.samples { sample.time == clean.time }
  }

  claim identical(@ledger, old @ledger) and @is_no_later_than(latest.time)
  claim @rise is some(open) and open.valley.time == latest.time == open.steadiness.lulls.since()

  // If the ethane has only just begun, none of it has been learned yet.
  var air = @ledger.background.samples.into_list()
  if air.all(sample => sample.ethane is none) { air.extend(@ledger.held[..start]) }
  baseline = Baseline { methane, ethane: CleanEthane.of(air, methane) }
  resumed = if @pause.take() is some(pause) { pause.resume(latest, @settings) } else { none }
  steadiness = resumed else Steadiness.new(latest, methane)
  @rise = Rise.new(baseline, stamps_of(air, @settings), raised_lead, steadiness, latest)
}

// A background that has only just been learned has too few readings to outvote a dropout.
fn Detector.dropouts(self) -> Dropouts? {
  Dropouts {
    below: try @ledger.background.methane() - @settings.edge_ppb * ppt_per_ppb,
    until: try @ledger.background.since() + @settings.fall_ms,
  }
}

// If the last `fall_ms` of clean air is all below the background's edge, returns when that began.
// The median would take much longer to come down, and would hide leaks in the meantime.
fn Detector.find_fall(self) -> InletTime? {
  claim if result is not none and @ledger.held.last() is some(latest) {
    @ledger.background.methane() is some(level) and latest.methane < level
  }

  background = try @ledger.background.methane()
  learned = @ledger.background.samples
  var low_ms = 0
  for at in reverse 0..learned.size + @ledger.held.size {
    sample = if at < learned.size { learned[at] } else { @ledger.held[at - learned.size] }
    if not is_raised(@settings, background - sample.methane) { return none }
    low_ms += sample.weight_ms
    if low_ms > @settings.fall_ms { return sample.time }
  }

  none
}
