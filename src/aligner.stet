// Queues the streams, and turns each methane reading into a sample at its inlet time.

import ./calibrations { Calibrations }
import ./climb { outlook_ms }
import ./doubt { Bounds, RecentMethane }
import ./leftover { Leftover, traced_back }
import ./location { Location }
import ./sample { Ethane, Sample }
import ./settings { ValidSettings }
import ./stream { Reading, Stream }
import ./units { InletTime, Ppt, Stamp, blend }

pub type Event = air(Sample) | calibration

pub type Aligner {
  pub readonly settings: ValidSettings,
  pub readonly methane: Stream<Ppt> = Stream.new(),
  recent: RecentMethane = RecentMethane.new(),
  pub readonly ethane: Stream<F64> = Stream.new(),
  // A position is none where the receiver said that it had no fix.
  pub readonly positions: Stream<Location?> = Stream.new(),
  pub readonly calibrations: Calibrations,
  pub readonly leftover: Leftover = Leftover.new(),
  // The stamp of the last methane reading that was passed on.
  pub readonly previous_stamp: Stamp? = none,
  // The stamp of the latest ethane reading that has gone into a sample.
  ethane_used_until: Stamp? = none,
  pub readonly is_finished: Bool = false,
  // The sample that was made of each methane reading that has left the queue.
  pub readonly aligned: ProofOnly<List<Sample>> = proof_only([]),
  // Those of them that were passed on as air.
  pub readonly air: ProofOnly<List<Sample>> = proof_only([]),
  // Whether any position came later than `max_lag_ms` allows.
  pub readonly had_late_position: ProofOnly<Bool> = proof_only(false),
}
  // **Each reading is moved back by the hose's delay, and placed where the van was then.**
  claim @aligned.size == @methane.passed()
  claim every at in 0..@aligned.size {
    @aligned[at].time == @methane.history[at].stamp - @settings.methane_delay_ms
      and @aligned[at].methane == @methane.history[at].value
  }
  claim every sample in @aligned {
    sample.time <= @aligned_until() and @is_placed(sample.time, sample.location)
  }
  claim every sample in @air {
    any other in @aligned { identical(other, sample) }
  }
  claim every sample in @aligned {
    (sample.ethane?.after else -1) <= (@ethane_used_until else -1)
  }
  claim if @ethane_used_until is some(stamp) {
    @previous_stamp is not none
      and stamp <= @aligned_until() + @settings.ethane_delay_ms + @settings.max_gap_ms
  }
  claim @leftover.announced <= @calibrations.periods.size
  claim if @leftover.is_flushing { not @calibrations.periods.is_empty() }
  claim @positions.reaches_back_to(@aligned_until())
  claim @ethane.reaches_back_to(@aligned_until() + @settings.ethane_delay_ms)
  // A reading waits until every position and ethane reading that could bear on it is due.
  claim if not @is_finished and @previous_stamp is some(previous) {
    previous + ethane_behind_ms(@settings) + @settings.max_gap_ms + @settings.max_lag_ms
      < (@methane.newest else -1)
  }
  claim @calibrations.linger_ms
    == max(@settings.methane_delay_ms, @settings.ethane_delay_ms) + @settings.flush_ms
  claim if @previous_stamp is some(previous) {
    previous <= (@methane.newest else -1)
      and every reading in @methane.queue.items() { previous < reading.stamp }
  }

// Every sample that's still to come is later than this.
pub spec fn Aligner.aligned_until(self) -> Int {
  (@previous_stamp else -1) - @settings.methane_delay_ms
}

// Where the van was at this time, according to all the positions that have been pushed.
pub spec fn Aligner.van_at(self, time: Int) -> Location? {
  fixes = try @positions.around(time, @settings.max_gap_ms)
  (try fixes.before.value).toward(try fixes.after.value, fixes.share(time))
}

// Whether this is where the van was. A position that came too late can only leave that unknown.
pub spec fn Aligner.is_placed(self, time: Int, location: Location?) -> Bool {
  identical(location, @van_at(time)) or (location is none and @had_late_position)
}

// Whether a position with this stamp would come later than `max_lag_ms` allows.
pub spec fn Aligner.is_overdue(self, stamp: Int) -> Bool {
  @methane.newest is some(newest) and newest > stamp + @settings.max_lag_ms
}

// Whether no methane reading is due to be examined. The other streams have no part in this.
pub spec fn Aligner.is_waiting(self) -> Bool {
  oldest = @methane.queue.items().first() else return true
  delay_ms = max(0, @settings.ethane_delay_ms - @settings.methane_delay_ms)
  ahead_ms =
    max(@settings.max_gap_ms, if @leftover.is_flushing { 2 * @settings.lull_ms } else { 0 })
  not @is_finished
    and (@methane.newest else -1) <= oldest.stamp + delay_ms + ahead_ms + @settings.max_lag_ms
}

// Whether this reading is ambient, and the methane climbs no faster than a drift just after it.
spec fn Aligner.is_plain_air(self, reading: Reading<Ppt>) -> Bool {
  reading.value <= @settings.ambient_limit_ppb * 1000 and every later in @methane.queue.items() {
    every earlier in @methane.queue.items() {
      if earlier.stamp <= later.stamp <= reading.stamp + 2 * @settings.lull_ms {
        (later.value - earlier.value) * 60
          <= @settings.drift_ppb_per_min * (later.stamp - earlier.stamp)
      }
    }
  }
}

pub fn Aligner.new(settings: ValidSettings) -> Aligner {
  linger_ms = max(settings.methane_delay_ms, settings.ethane_delay_ms) + settings.flush_ms
  Aligner { settings, calibrations: Calibrations.new(linger_ms) }
}

pub fn Aligner.push_methane(edit self, stamp: Stamp, methane: Ppt) { @methane.push(stamp, methane) }

pub fn Aligner.push_ethane(edit self, stamp: Stamp, ppb: F64) { @ethane.push(stamp, ppb) }

pub fn Aligner.push_position(edit self, stamp: Stamp, location: Location?) {
  proved require not @is_finished

  spec is_late = @is_overdue(stamp)
  @positions.push(stamp, location)
  @had_late_position = proof_only(@had_late_position or is_late)
}

pub fn Aligner.begin_calibration(edit self, stamp: Stamp) { @calibrations.begin(stamp) }

pub fn Aligner.end_calibration(edit self, stamp: Stamp) { @calibrations.end(stamp) }

pub fn Aligner.finish(edit self) { @is_finished = true }

// The latest stamp of any reading or calibration mark.
pub fn Aligner.latest_stamp(self) -> Stamp? {
  gas = max(@methane.newest else -1, @ethane.newest else -1)
  other = max(@positions.newest else -1, @calibrations.newest() else -1)
  Stamp.of(max(gas, other))
}

// Whether any methane or ethane from this stamp on has gone into a sample.
pub fn Aligner.has_used(self, stamp: Stamp) -> Bool {
  stamp <= max(@previous_stamp else -1, @ethane_used_until else -1)
}

// Whether all that bears on the oldest methane reading has had time to arrive.
pub inline fn Aligner.has_due_reading(self) -> Bool {
  oldest = @methane.queue.first() else return false
  @is_finished or (@methane.newest is some(newest) and newest > oldest.stamp + @wait_ms())
}

// Passes on the oldest methane reading, once it's due.
// `learned_since` is the time of the oldest air in the background, if there is one.
pub fn Aligner.next_event(edit self, learned_since: InletTime?) -> Event? {
  claim @aligned_until() >= (old self).aligned_until()
  claim if result is some(:air(sample)) {
    (old self).aligned_until() < sample.time <= @aligned_until()
  }

  claim if result is some(:air(sample)) { identical(@aligned, old @aligned + [sample]) }
  claim if result is none { identical(self, old self) }
  claim identical(@air, old @air + if result is some(:air(sample)) { [sample] } else { [] })

  // Nothing but the methane's clock holds a reading back, and nothing but a calibration drops one.
  claim (result is none) == (old self).is_waiting()
  claim if result is some(:calibration) {
    oldest = (old @methane).queue.items()[0]
    (@leftover.announced > old @leftover.announced and identical(@aligned, old @aligned))
      or @calibrations.spoils(oldest.stamp, oldest.stamp)
      or (old @leftover.is_flushing and not (old self).is_plain_air(oldest))
      or (old @leftover.is_flushing
        and old @leftover.climbed_at is some(stamp)
        and oldest.stamp <= stamp + @settings.lull_ms)
  }

  claim if @leftover.climbed_at != old @leftover.climbed_at {
    oldest = (old @methane).queue.items()[0]
    @leftover.climbed_at == oldest.stamp and not (old self).is_plain_air(oldest)
  }

  // A calibration that was over before the background was learned interrupts nothing.
  claim if result is some(:calibration)
      and not old @leftover.is_flushing
      and learned_since is some(time)
      and time <= (old self).aligned_until() {
    earliest = traced_back(time + @settings.methane_delay_ms, old @leftover.refill)
    @calibrations.spoils(earliest, (old @methane).queue.items()[0].stamp)
  }

  claim if result is some(:air(_)) { not @leftover.is_flushing }

  if not @has_due_reading() { return none }

  oldest = @methane.queue[0].stamp
  since = learned_since.map(time => time + @settings.methane_delay_ms) else 0
  if @leftover.starts_flush(@calibrations, since, oldest) { return :calibration }

  is_gas = @leftover.drops_oldest(@methane, @previous_stamp, @calibrations, @settings)
  sample = @align_oldest()
  if is_gas { return :calibration }

  @air = proof_only(@air + [sample])
  :air(sample)
}

fn Aligner.align_oldest(edit self) -> Sample {
  require not @methane.queue.is_empty()
  proved require @is_finished
    or @methane.queue.items()[0].stamp
        + ethane_behind_ms(@settings)
        + @settings.max_gap_ms
        + @settings.max_lag_ms
      < (@methane.newest else -1)
  claim identical(@aligned, old @aligned + [result])
  claim (old self).aligned_until() < result.time == @aligned_until()

  reading = @methane.queue[0]
  @recent.add(reading, @settings)
  time = reading.stamp - @settings.methane_delay_ms
  ethane = ethane_at(edit @ethane, time, @settings, @calibrations, stamp => {
    @recent.bounds_at(stamp, reading, @methane.queue, @settings, @calibrations)
  })

  _ = @methane.pop()
  before = @previous_stamp.map(stamp => reading.stamp - stamp)
  after = @methane.queue.first().map(next => next.stamp - reading.stamp)
  @previous_stamp = reading.stamp

  sample = Sample {
    time,
    weight_ms: weight_ms(before, after, @settings.max_gap_ms),
    methane: reading.value,
    ethane,
    location: location_at(edit @positions, time, @settings),
    speed_m_per_s: speed_at(edit @positions, time, @settings),
  }

  if sample.ethane is some(used) {
    @ethane_used_until = max(@ethane_used_until else 0, used.after)
  }

  @aligned = proof_only(@aligned + [sample])
  sample
}

// Only the methane's clock ends the wait, so a stream that has died can't hold up a report.
fn Aligner.wait_ms(self) -> Int {
  ahead_ms =
    max(@settings.max_gap_ms, if @leftover.is_flushing { outlook_ms(@settings) } else { 0 })
  ethane_behind_ms(@settings) + ahead_ms + @settings.max_lag_ms
}

fn ethane_behind_ms(settings: ValidSettings) -> Int {
  max(0, settings.ethane_delay_ms - settings.methane_delay_ms)
}

fn ethane_at(
  edit ethane: Stream<F64>,
  time: InletTime,
  settings: ValidSettings,
  calibrations: Calibrations,
  methane_stamped: fn(Int) -> Bounds,
) -> Ethane? {
  proved require ethane.reaches_back_to(time + settings.ethane_delay_ms)

  stamp = time + settings.ethane_delay_ms
  readings = try ethane.advance_to(stamp, settings.max_gap_ms)
  (before, after) = (readings.before, readings.after)
  if calibrations.spoils(before.stamp, after.stamp) { return none }
  share = readings.share(stamp)
  shift_ms = settings.methane_delay_ms - settings.ethane_delay_ms
  earlier = methane_stamped(before.stamp + shift_ms)
  is_one_reading = after.stamp == before.stamp
  later = if is_one_reading { earlier } else { methane_stamped(after.stamp + shift_ms) }
  Ethane {
    ppb: blend(before.value, after.value, share),
    before: before.stamp,
    after: after.stamp,
    methane: earlier.toward(later, share),
  }
}

fn location_at(
  edit positions: Stream<Location?>,
  time: InletTime,
  settings: ValidSettings,
) -> Location? {
  proved require positions.reaches_back_to(time)

  fixes = try positions.advance_to(time, settings.max_gap_ms)
  (try fixes.before.value).toward(try fixes.after.value, fixes.share(time))
}

fn speed_at(edit positions: Stream<Location?>, time: InletTime, settings: ValidSettings) -> F64? {
  fixes = try positions.interval_at(time, settings.max_gap_ms)
  meters = (try fixes.before.value).meters_to(try fixes.after.value)
  meters * 1000.0 / F64(fixes.after.stamp - fixes.before.stamp)
}

// A reading stands for half of the interval on each side of it. An interval that's missing or a gap
// is taken to be like the other one, so that a gap doesn't swell a plume's area.
fn weight_ms(before: Size?, after: Size?, max_gap_ms: Size) -> Int {
  left = unless_gap(before, max_gap_ms)
  right = unless_gap(after, max_gap_ms)
  if left is some(a) and right is some(b) { (a + b) / 2 } else { left else right else max_gap_ms }
}

fn unless_gap(interval: Size?, max_gap_ms: Size) -> Size? {
  if try interval <= max_gap_ms { interval } else { none }
}
