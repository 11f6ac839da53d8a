// Finds methane plumes in the readings of a survey drive. This is what the crew's C program calls.

// A panic would abort the crew's program in the middle of a drive.
must not panic

import ./src/aligner { Aligner }
import ./src/calibrations { BadMark, Period }
import ./src/detector { Detector }
import ./src/late_word { Hindsight, Report, discard_ratios, is_spoiled }
import ./src/ledger { Span }
import ./src/leftover { traced_back }
import ./src/location { Location }
import ./src/plume { Plume }
import ./src/sample { Sample }
import ./src/settings { BadSetting, Settings }
import ./src/sites { Site, are_apart, count_at, lie_around, list_sites }
import ./src/stream { Stream }
import ./src/units { Ppt, Stamp, day_ms, max_stamp, ppt_per_ppb, pure_gas_ppb, to_ppb }

// Why a call was refused. A refused call changes nothing, so the survey can go on.
pub type Refusal =
  // The time is negative, over 10^15 ms, or over a day after the latest that the survey has
  // accepted of any kind.
  | bad_time
  // The time isn't after that of the stream's previous reading.
  | out_of_order
  // No air has that concentration, as with methane under `ambient_floor_ppb`, or it isn't a number.
  | bad_concentration
  // The latitude or the longitude is out of range, or isn't a number.
  | bad_position
  // A calibration was begun before the last one had ended.
  | already_calibrating
  // A calibration was ended that hadn't begun.
  | not_calibrating
  // The survey has finished.
  | finished

// Whether the survey heard of a calibration before it used any of its methane or ethane.
pub type Notice =
  | in_time
  // It holds all the same, but check the plumes that you already have, whose times are the inlet's.
  // Discard one if its `end_ms` plus `methane_delay_ms` reaches the calibration's time, and its
  // ethane ratio if its `end_ms` plus `ethane_delay_ms` and `max_gap_ms` does. `sites` allows
  // for the calibration by itself.
  | late

// One drive. Times are milliseconds on any one clock that all the streams share.
//
// The C header lists the `every method` claims as not proved. They're proved for each method that
// they cover, and README.md explains.
pub type Survey {
  aligner: Aligner,
  detector: Detector,
  // The stamp of the last methane reading that was examined before a late notice.
  unwarned_until: Stamp? = none,
  // Every plume that `next_plume` has returned, less any ratio that a late notice has discarded.
  reports: List<Report> = [],
}
  claim @detector.ledger.newest() <= @aligner.aligned_until()
  claim @detector.is_no_later_than(@aligner.aligned_until())
  claim @detector.ledger.holds_end_of(@aligner.aligned)
  claim identical(@detector.ledger.given, @aligner.air)
  claim @detector.settings == @aligner.settings
  claim every report in @reports { report.plume.peak_ms <= @detector.ledger.settled_until }
  claim every later in 0..@reports.size {
    every earlier in 0..later {
      @reports[earlier].plume.peak_ms < @reports[later].plume.peak_ms
    }
  }
  claim every method except [next_plume, begin_calibration] { identical(@reports, old @reports) }
  claim every method except [next_plume] { identical(@detector, old @detector) }
  claim every method except [begin_calibration, end_calibration] {
    identical(@aligner.calibrations, old @aligner.calibrations)
  }
  claim every method { @aligner.settings == old @aligner.settings }
  claim every method except [push_methane, next_plume] {
    identical(@aligner.methane, old @aligner.methane)
  }
  claim every method except [push_ethane, next_plume] {
    identical(@aligner.ethane, old @aligner.ethane)
  }
  claim every method except [push_fix, push_no_fix, next_plume] {
    identical(@aligner.positions, old @aligner.positions)
  }
  claim every method except [push_fix, push_no_fix] {
    @aligner.had_late_position == old @aligner.had_late_position
  }
  claim every method except [finish] { @aligner.is_finished == old @aligner.is_finished }

// A time may be at most a day after one that has been accepted, unless it's the very first.
spec fn Survey.takes_time(self, time_ms: Int) -> Bool {
  not @aligner.is_finished
    and 0 <= time_ms <= 1_000_000_000_000_000
    and (@has_reached(time_ms - 86_400_000) or not @has_reached(0))
}

// Whether it has accepted anything with this time, or a later one.
spec fn Survey.has_reached(self, time_ms: Int) -> Bool {
  not @aligner.methane.is_before(time_ms)
    or not @aligner.ethane.is_before(time_ms)
    or not @aligner.positions.is_before(time_ms)
    or not @aligner.calibrations.is_before(time_ms)
}

// Whether a good reading with this time belongs at the end of this stream.
spec fn Survey.accepts<T: Plain>(self, time_ms: Int, stream: Stream<T>) -> Bool {
  @takes_time(time_ms) and stream.is_before(time_ms)
}

export fn Survey.new(settings: Settings) -> Survey fails BadSetting {
  claim succeeds == (settings.find_bad() is none)
  claim every delay_ms in 0..=86_400_000 {
    if settings == Settings.typical(delay_ms) { succeeds }
  }

  claim if succeeds {
    result.aligner.settings == settings and not result.aligner.is_finished
  }

  claim if succeeds {
    not result.aligner.had_late_position and result.reports.is_empty()
  }

  claim if succeeds {
    result.aligner.methane.history.is_empty()
      and result.aligner.ethane.history.is_empty()
      and result.aligner.positions.history.is_empty()
      and result.aligner.calibrations.periods.is_empty()
  }

  if settings.find_bad() is some(bad) { fail bad }
  Survey { aligner: Aligner.new(settings), detector: Detector.new(settings) }
}

// Adds a methane reading, stamped with the time at which the analyzer gave it. Zero or less is
// refused, since air always has methane, and that's how analyzers say that they have no reading.
// So is anything under `ambient_floor_ppb`, which is a dropout or a calibration's zero gas.
export fn Survey.push_methane(edit self, time_ms: Int, ppb: F64) fails Refusal {
  claim if fails { identical(self, old self) }
  spec could_be_air =
    to_ppt(ppb) is not none and ppb >= F64((old @aligner).settings.ambient_floor_ppb)
  claim succeeds == ((old self).accepts(time_ms, old @aligner.methane) and could_be_air)
  claim if succeeds {
    to_ppt(ppb) is some(ppt) and @aligner.methane.has_gained(old @aligner.methane, time_ms, ppt)
  }

  stamp = @check_time(time_ms)
  methane = to_ppt(ppb) else fail :bad_concentration
  if ppb < F64(@aligner.settings.ambient_floor_ppb) { fail :bad_concentration }
  @aligner.push_methane(stamp, methane) catch _ { fail :out_of_order }
}

// Adds an ethane reading, stamped with the time at which the analyzer gave it. Noise can take one
// below zero, so it's only refused below -100 ppb, where codes for "no reading" are.
export fn Survey.push_ethane(edit self, time_ms: Int, ppb: F64) fails Refusal {
  claim if fails { identical(self, old self) }
  claim succeeds == ((old self).accepts(time_ms, old @aligner.ethane) and -100.0 <= ppb <= 1e9)
  claim if succeeds {
    @aligner.ethane.has_gained(old @aligner.ethane, time_ms, ppb)
  }

  stamp = @check_time(time_ms)
  if not -100.0 <= ppb <= F64(pure_gas_ppb) { fail :bad_concentration }
  @aligner.push_ethane(stamp, ppb) catch _ { fail :out_of_order }
}

// Adds a position fix, in degrees, stamped with the time at which the van was there.
export fn Survey.push_fix(edit self, time_ms: Int, latitude: F64, longitude: F64) fails Refusal {
  claim if fails { identical(self, old self) }
  spec is_on_earth = -90.0 <= latitude <= 90.0 and -180.0 <= longitude <= 180.0
  claim succeeds == ((old self).accepts(time_ms, old @aligner.positions) and is_on_earth)
  claim if succeeds {
    @aligner.positions.has_gained(old @aligner.positions, time_ms, Location { latitude, longitude })
  }

  claim if not (old @aligner).is_overdue(time_ms) {
    @aligner.had_late_position == old @aligner.had_late_position
  }

  stamp = @check_time(time_ms)
  location = Location.checked(latitude, longitude) else fail :bad_position
  @aligner.push_position(stamp, location) catch _ { fail :out_of_order }
}

// Says that the receiver had no fix at this time, so that no location is guessed across it. This
// is the same stream as `push_fix`.
export fn Survey.push_no_fix(edit self, time_ms: Int) fails Refusal {
  claim if fails { identical(self, old self) }
  claim succeeds == (old self).accepts(time_ms, old @aligner.positions)
  claim if succeeds {
    @aligner.positions.has_gained(old @aligner.positions, time_ms, none)
  }

  claim if not (old @aligner).is_overdue(time_ms) {
    @aligner.had_late_position == old @aligner.had_late_position
  }

  stamp = @check_time(time_ms)
  @aligner.push_position(stamp, none) catch _ { fail :out_of_order }
}

// Says when calibration gas was turned on. Methane and ethane from then on are ignored.
export fn Survey.begin_calibration(edit self, time_ms: Int) -> Notice fails Refusal {
  claim if fails { identical(self, old self) }
  claim succeeds
    == ((old self).takes_time(time_ms) and (old @aligner).calibrations.may_begin(time_ms))
  claim if succeeds { @aligner.calibrations.is_open }
  claim if succeeds {
    @aligner.calibrations.periods
      == old @aligner.calibrations.periods + [Period { begin: time_ms, end: max_stamp }]
  }

  // A notice is in time if it keeps to `max_lag_ms`, and only if no reading that has been examined
  // had its methane or its ethane from the calibration.
  claim if succeeds and not (old @aligner).is_overdue(time_ms) { result == :in_time }
  claim if succeeds and result == :in_time {
    every sample in @aligner.aligned {
      sample.time + @aligner.settings.methane_delay_ms < time_ms
        and (sample.ethane?.after else -1) < time_ms
    }
  }

  // Only a late notice changes a plume that was handed out, and it only takes the ratio.
  claim @reports.size == (old @reports).size
  claim if succeeds {
    every at, report in old @reports {
      reach_ms = @aligner.settings.ethane_delay_ms + @aligner.settings.max_gap_ms
      is_discarded = result == :late and report.plume.end_ms + reach_ms >= time_ms
      plume = Plume { ..report.plume, ethane_ratio: none, source: :unsure }
      identical(@reports[at], if is_discarded { Report { ..report, plume } } else { report })
    }
  }

  stamp = @check_time(time_ms)
  @aligner.begin_calibration(stamp) catch bad { fail refusal_of(bad) }
  if not @aligner.has_used(stamp) { return :in_time }
  @unwarned_until = @aligner.previous_stamp
  discard_ratios(edit @reports, stamp, @aligner.settings)
  :late
}

// Says when calibration gas was turned off. Readings count again once it has been flushed out, and
// the background is learned afresh from them.
export fn Survey.end_calibration(edit self, time_ms: Int) fails Refusal {
  claim if fails { identical(self, old self) }
  claim succeeds
    == ((old self).takes_time(time_ms) and (old @aligner).calibrations.may_end(time_ms))
  claim if succeeds { not @aligner.calibrations.is_open }
  claim if succeeds {
    earlier = old @aligner.calibrations.periods
    earlier.last() is some(open)
      and @aligner.calibrations.periods
        == earlier[..earlier.size - 1] + [Period { begin: open.begin, end: time_ms }]
  }

  stamp = @check_time(time_ms)
  @aligner.end_calibration(stamp) catch bad { fail refusal_of(bad) }
}

// Says that no more readings will come. Call `next_plume` afterward for the last plumes.
export fn Survey.finish(edit self) {
  claim @aligner.is_finished

  @aligner.finish()
}

// Returns the next plume, or none if no more are complete yet. Call it until it returns none.
// Readings are only examined here, and are kept until they have been.
export fn Survey.next_plume(edit self) -> Plume? {
  // A report is a new entry in the ledger, which keeps plumes apart and out of the background.
  claim @detector.ledger.continues((old self).detector.ledger)
  claim if result is some(plume) {
    @detector.ledger.ends_with(plume.start_ms, plume.end_ms)
      and (old self).detector.ledger.settled_until < plume.start_ms <= plume.end_ms
  }

  // **No plume overlaps a calibration,** whether its gas went in at the inlet or at the analyzer.
  spec settings = (old @aligner).settings
  claim if result is some(plume) {
    every period in @aligner.calibrations.periods {
      plume.end_ms + settings.methane_delay_ms < period.begin
        or plume.start_ms > period.end + settings.flush_ms
    }
  }

  // **A plume is placed where the van was when its highest reading entered the hose,** and its
  // location is unknown if the van's was.
  claim if result is some(plume) {
    has_highest_reading(@aligner, plume) and @aligner.is_placed(plume.peak_ms, plume.location)
  }

  // **A plume's background is the value of an earlier reading that's outside every plume,** or the
  // ambient limit if that is lower, or if no background had been learned when it began.
  claim if result is some(plume) {
    @detector.ledger.plumes.last() is some(span) and match span.background {
      some(clean) => clean.time < plume.start_ms
        and @is_clean(clean.time, clean.methane)
        and plume.is_measured_from(min(clean.methane, settings.ambient_limit_ppb * 1000))
      none => plume.is_measured_from(settings.ambient_limit_ppb * 1000)
    }
  }

  claim if result is some(plume) {
    plume.background_ppb <= to_ppb(settings.ambient_limit_ppb * 1000)
  }

  // **A plume has no ratio or source if that reading is from a known calibration or its flush.**
  claim if result is some(plume)
      and (plume.ethane_ratio is not none or plume.source != :unsure)
      and @detector.ledger.plumes.last()?.background is some(clean) {
    stamp = clean.time + settings.methane_delay_ms
    linger_ms = max(settings.methane_delay_ms, settings.ethane_delay_ms) + settings.flush_ms
    every period in @aligner.calibrations.periods {
      not period.begin <= stamp <= period.end + linger_ms
    }
  }

  // **Every plume that the detector finds is reported, with or without a fix,** unless it overlaps
  // a calibration, or began in the refill after one.
  spec found_before = (old @detector).ledger.plumes.size
  claim every at in found_before..@detector.ledger.plumes.size - Int(result is not none) {
    span_may_be_gas(@detector.ledger.plumes[at], old @aligner)
  }

  // The list of sites is made from just the plumes that were handed out.
  claim @reports.size == (old @reports).size + Int(result is not none)
  claim identical(@reports[..(old @reports).size], old @reports)
  claim if result is some(plume) { identical(@reports[@reports.size - 1].plume, plume) }

  // None is kept back, once the readings that end it are due.
  claim if result is none {
    @aligner.is_waiting() and (not @aligner.is_finished or @detector.ledger.held.is_empty())
  }

  claim identical(@aligner.methane.history, old @aligner.methane.history)
  claim identical(@aligner.ethane.history, old @aligner.ethane.history)
  claim identical(@aligner.positions.history, old @aligner.positions.history)

  hindsight = Hindsight { refill: @aligner.leftover.refill, unwarned_until: @unwarned_until }
  spec var first = @first_held()
  while @aligner.has_due_reading() or @aligner.is_finished {
    invariant first == @first_held()

    // The prover can find these two, but only by a long search.
    invariant @detector.ledger.continues((old self).detector.ledger)
    invariant every at in found_before..@detector.ledger.plumes.size {
      span_may_be_gas(@detector.ledger.plumes[at], old @aligner)
    }

    // The event that ends a plume can begin another refill or another rise, so these come first.
    refill = @aligner.leftover.refill
    learned_from = @detector.learned_from()

    event = @aligner.next_event(@detector.ledger.background.since())
    spec held = @detector.ledger.held + if event is some(:air(sample)) { [sample] } else { [] }
    ended = match event {
      some(:air(sample)) => @detector.add(sample)
      some(:calibration) => @detector.restart(:calibration)
      none => @detector.settle(:finish)
    }

    if ended is some(found) and hindsight.vet(found, learned_from, @aligner) is some(plume) {
      proof found_in_streams(@aligner, first, held, found)
      @reports.push(Report { plume, refill })
      return plume
    }

    if event is none { break }
    spec first = @first_held()
  }

  none
}

// Returns the sites of the plumes that `next_plume` has handed out so far, most urgent first. It
// leaves out a plume that overlaps a calibration or its flush, even one that was made known later.
// One whose ratio a late notice discarded has none here, and is `unsure`. This can be called at any
// time, even after `finish`. Free the list with `plumes_drop_SiteList`.
export fn Survey.sites(self) -> List<Site> {
  // **Every plume that was handed out is in exactly one site,** unless a calibration spoils it.
  // Then it's in none. No two plumes have the same `peak_ms`.
  claim every report in @reports {
    result.sum(site => count_at(site.plumes, report.plume.peak_ms))
      == if @report_may_be_gas(report) { 0 } else { 1 }
  }

  claim every site in result {
    every plume in site.plumes {
      any report in @reports { identical(report.plume, plume) }
    }
  }

  // **Every located plume is within the radius of its site's place,** and no two sites are within
  // the radius of each other.
  spec radius_m = @aligner.settings.site_radius_m
  claim every site in result { lie_around(site.plumes, site.place, radius_m) }
  claim every later in 0..result.size {
    every earlier in 0..later {
      are_apart(result[later].place, result[earlier].place, radius_m)
    }
  }

  // **A site with one plume is exactly where that plume is.**
  claim every site in result {
    if site.plumes is [only] { identical(site.place, only.location) }
  }

  // **A site with a pipeline plume is listed as pipeline.**
  claim every site in result {
    every plume in site.plumes {
      if plume.source == :pipeline { site.source == :pipeline }
    }
  }

  sound = @reports.filter(report => not is_spoiled(report.plume, report.refill, @aligner))
  plumes = sound.map(report => report.plume)
  prove every at, report in @reports {
    count_at(plumes, report.plume.peak_ms) == if @report_may_be_gas(report) { 0 } else { 1 }
  } by {
    kept_once(@reports, at, other => not is_spoiled(other.plume, other.refill, @aligner))
  }

  list_sites(plumes, @aligner.settings)
}

// The reports' peaks all differ, so only its own plume has a report's peak.
proof fn kept_once(reports: [Report], at: Int, is_kept: fn(Report) -> Bool) {
  require 0 <= at < reports.size
  require every other in 0..reports.size {
    other == at or reports[other].plume.peak_ms != reports[at].plume.peak_ms
  }

  spec peak_ms = reports[at].plume.peak_ms
  claim count_at(reports.filter(is_kept).map(report => report.plume), peak_ms)
    == Int(is_kept(reports[at]))
}

// Returns the methane background as of the readings that `next_plume` has examined, or none if it's
// yet to be learned. It's never above the ambient limit.
export fn Survey.background_ppb(self) -> F64? {
  claim (result is none) == @detector.ledger.background.samples.is_empty()
  claim if result is some(ppb) { ppb <= to_ppb(@aligner.settings.ambient_limit_ppb * 1000) }
  claim if result is some(ppb) {
    any clean in @detector.ledger.background.samples {
      ppt = min(clean.methane, @aligner.settings.ambient_limit_ppb * 1000)
      identical(ppb, F64(ppt) / 1000.0) and @is_clean(clean.time, clean.methane)
    }
  }

  @detector.ledger.background.methane().map(to_ppb)
}

// Whether a plume in the ledger overlaps a known calibration or its flush, or began in the
// aligner's refill after one.
spec fn span_may_be_gas(span: Span, aligner: Aligner) -> Bool {
  delay_ms = aligner.settings.methane_delay_ms
  earliest = traced_back(span.first + delay_ms, aligner.leftover.refill)
  aligner.calibrations.spoils(earliest, span.last + delay_ms)
}

// The same for a plume that was handed out, by the refill that was kept with it.
spec fn Survey.report_may_be_gas(self, report: Report) -> Bool {
  settings = @aligner.settings
  earliest = traced_back(report.plume.start_ms + settings.methane_delay_ms, report.refill)
  linger_ms = max(settings.methane_delay_ms, settings.ethane_delay_ms) + settings.flush_ms
  any period in @aligner.calibrations.periods {
    period.begin <= report.plume.end_ms + settings.methane_delay_ms
      and earliest <= period.end + linger_ms
  }
}

// Whether this methane was pushed for the air of this time, which no plume has or ever will.
spec fn Survey.is_clean(self, time: Int, methane: Int) -> Bool {
  @detector.ledger.is_clean(time, methane) and any reading in @aligner.methane.history {
    reading.stamp == time + @aligner.settings.methane_delay_ms and reading.value == methane
  }
}

// Whether, of the methane readings that were pushed for the plume's air, the first of the highest
// was stamped a hose's delay after `peak_ms`.
spec fn has_highest_reading(aligner: Aligner, plume: Plume) -> Bool {
  delay_ms = aligner.settings.methane_delay_ms
  plume.start_ms <= plume.peak_ms <= plume.end_ms and any top in aligner.methane.history {
    top.stamp == plume.peak_ms + delay_ms and every reading in aligner.methane.history {
      if plume.start_ms <= reading.stamp - delay_ms <= plume.end_ms {
        reading.value < top.value or (reading.value == top.value and reading.stamp >= top.stamp)
      }
    }
  }
}

// Where the readings that the detector holds begin, among all that were aligned.
spec fn Survey.first_held(self) -> Int { @aligner.aligned.size - @detector.ledger.held.size }

// The detector's readings are an unbroken run of those that were aligned, so what it finds among
// them holds of the streams.
proof fn found_in_streams(aligner: Aligner, first: Int, held: [Sample], plume: Plume) {
  spec aligned = aligner.aligned

  require 0 <= first <= aligned.size - held.size
    and identical(held, aligned[first..first + held.size])
  require plume.is_drawn_from(held)

  claim has_highest_reading(aligner, plume) and aligner.is_placed(plume.peak_ms, plume.location)

  // The readings are in order, so every one that was pushed for the plume's air is among `held`.
  history = aligner.methane.history
  prove every at in 0..history.size {
    if plume.start_ms <= history[at].stamp - aligner.settings.methane_delay_ms <= plume.end_ms {
      first <= at < aligned.size and identical(held[at - first], aligned[at])
    }
  }
}

table refusal_of(bad: BadMark) -> Refusal {
  :out_of_order        => :out_of_order
  :already_calibrating => :already_calibrating
  :not_calibrating     => :not_calibrating
}

fn Survey.check_time(self, time_ms: Int) -> Stamp fails Refusal {
  if @aligner.is_finished { fail :finished }
  if @aligner.latest_stamp() is some(latest) and time_ms > latest + day_ms { fail :bad_time }
  Stamp.of(time_ms) else fail :bad_time
}

fn to_ppt(ppb: F64) -> Ppt? {
  claim if 0.001 <= ppb <= 1e9 { result is not none }
  claim if result is some(ppt) {
    0.0 < ppb < 1e9 + 0.001 and (F64(ppt) / 1000.0 - ppb).abs() <= 0.001
  }

  (ppb * F64(ppt_per_ppb)).round().to_int(1, pure_gas_ppb * ppt_per_ppb)
}
