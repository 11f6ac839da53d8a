// Finds methane plumes in the readings of a survey drive. This is what the crew's C program calls.

import ./src/aligner { Aligner }
import ./src/detector { Detector }
import ./src/location { Location }
import ./src/plume { Plume }
import ./src/settings { BadSetting, Settings }
import ./src/units { Ppt, Stamp, ppt_per_ppb, pure_gas_ppb, to_ppb }

// Why a call was refused. A refused call changes nothing, so the survey can go on.
pub type Refusal =
  // The time is negative, or over 10^15 ms.
  | bad_time
  // The time isn't after that of the stream's previous reading.
  | out_of_order
  // No air has that concentration, or it isn't a number.
  | bad_concentration
  // The latitude or the longitude is out of range, or isn't a number.
  | bad_position
  // The survey has finished.
  | finished

// One drive. Times are milliseconds on any one clock that all the streams share.
pub type Survey { aligner: Aligner, detector: Detector }

export fn Survey.new(settings: Settings) -> Survey fails BadSetting {
  if settings.find_bad() is some(bad) { fail bad }
  Survey { aligner: Aligner.new(settings), detector: Detector.new(settings) }
}

// Adds a methane reading, stamped with the time at which the analyzer gave it. Zero or less is
// refused, since air always has methane, and that's how analyzers say that they have no reading.
export fn Survey.push_methane(edit self, time_ms: Int, ppb: F64) fails Refusal {
  claim if fails { identical(self, old self) }

  stamp = @check_time(time_ms)
  methane = to_ppt(ppb) else fail :bad_concentration
  @aligner.push_methane(stamp, methane) catch _ { fail :out_of_order }
}

// Adds an ethane reading, stamped with the time at which the analyzer gave it. Noise can take one
// below zero, so it's only refused below -100 ppb, where codes for "no reading" are.
export fn Survey.push_ethane(edit self, time_ms: Int, ppb: F64) fails Refusal {
  claim if fails { identical(self, old self) }

  stamp = @check_time(time_ms)
  if not -100.0 <= ppb <= F64(pure_gas_ppb) { fail :bad_concentration }
  @aligner.push_ethane(stamp, ppb) catch _ { fail :out_of_order }
}

// Adds a position fix, in degrees, stamped with the time at which the van was there.
export fn Survey.push_fix(edit self, time_ms: Int, latitude: F64, longitude: F64) fails Refusal {
  claim if fails { identical(self, old self) }

  stamp = @check_time(time_ms)
  location = Location.checked(latitude, longitude) else fail :bad_position
  @aligner.push_position(stamp, location) catch _ { fail :out_of_order }
}

// Says that the receiver had no fix at this time, so that no location is guessed across it. This
// is the same stream as `push_fix`.
export fn Survey.push_no_fix(edit self, time_ms: Int) fails Refusal {
  claim if fails { identical(self, old self) }

  stamp = @check_time(time_ms)
  @aligner.push_position(stamp, none) catch _ { fail :out_of_order }
}

// Says that no more readings will come. Call `next_plume` afterward for the last plumes.
export fn Survey.finish(edit self) { @aligner.finish() }

// Returns the next plume, or none if no more are complete yet. Call it until it returns none.
// Readings are only examined here, and are kept until they have been.
export fn Survey.next_plume(edit self) -> Plume? {
  while @aligner.next_sample() is some(sample) {
    if @detector.add(sample) is some(plume) { return plume }
  }

  if @aligner.is_finished { @detector.flush(:finish) } else { none }
}

// Returns the methane background as of the readings that `next_plume` has examined, or none if it's
// yet to be learned.
export fn Survey.background_ppb(self) -> F64? { @detector.ledger.background.methane().map(to_ppb) }

fn Survey.check_time(self, time_ms: Int) -> Stamp fails Refusal {
  if @aligner.is_finished { fail :finished }
  Stamp.of(time_ms) else fail :bad_time
}

fn to_ppt(ppb: F64) -> Ppt? {
  (ppb * F64(ppt_per_ppb)).round().to_int(1, pure_gas_ppb * ppt_per_ppb)
}
