// Writes the log of a drive along a street, through whatever air a test describes.

import random
import ../src/location { Location }
import ../src/plume { Plume }
import ../src/settings { Settings }
import ./van { Entry, Input, Van }

// What the analyzers read, in ppb. It's none where one gives no reading.
pub data Air { methane: F64?, ethane: F64? }

// Adds a leak of pipeline gas, which has 3% ethane, to the air.
pub fn leaking(leak_ppb: F64, methane: F64 = 2000.0, ethane: F64 = 2.0) -> Air {
  Air { methane: methane + leak_ppb, ethane: ethane + 0.03 * leak_ppb }
}

// A pointed or flat-topped leak, of at least 200 ppb and at most 10 s.
pub data BriefLeak { start: F64, seconds: F64, height_ppb: F64, is_flat: Bool }

pub fn BriefLeak.draw(edit rng: random.Rng, start: F64) -> BriefLeak {
  BriefLeak {
    start,
    seconds: F64(2 + 2 * rng.below(5)),
    height_ppb: [200.0, 250.0, 500.0, 4000.0][rng.below(4)],
    is_flat: rng.below(2) == 0,
  }
}

pub fn BriefLeak.ppb_at(self, t: F64) -> F64 {
  share = (t - @start) / @seconds
  if not 0.0 <= share < 1.0 { return 0.0 }
  if @is_flat { @height_ppb } else { @height_ppb * (1.0 - (2.0 * share - 1.0).abs()) }
}

pub fn BriefLeak.has_peak_of(self, plume: Plume) -> Bool {
  @ppb_at(F64(plume.peak_ms) / 1000.0) > 0.0
}

// Both of its marks are entered just after the readings of `told_at`. All three are in seconds.
pub data Calibration { begin: Int, end: Int, told_at: Int }

pub data Street {
  settings: Settings = Settings.typical(0),
  seconds: Int = 400,
  step_ms: Int = 1000,
  calibrations: List<Calibration> = [],
}

// Where a van that heads north at about 11.12 m/s is in this second.
pub fn north(second: Int) -> Location? {
  Location { latitude: 42.0 + F64(second) / 10_000.0, longitude: -71.0 }
}

// Drives the whole street, heading north.
pub fn Street.drive(self, air_at: fn(F64) -> Air) -> Van {
  van.drive(@log(air_at, north), @settings)
}

// `air_at` is given the time in seconds. The route gives a position each second, or none for no
// fix.
pub fn Street.log(self, air_at: fn(F64) -> Air, route: fn(Int) -> Location?) -> List<Entry> {
  var log = List<Entry>()
  for time in 0..@seconds * 1000 by @step_ms {
    air = air_at(F64(time) / 1000.0)
    if air.methane is some(ppb) { log.push(Entry { time, input: :methane(ppb) }) }
    if air.ethane is some(ppb) { log.push(Entry { time, input: :ethane(ppb) }) }
    if time % 1000 == 0 {
      log.push(Entry { time, input: position(route(time / 1000)) })
    }

    for calibration in @calibrations {
      if time != calibration.told_at * 1000 { continue }
      log.push(Entry { time: calibration.begin * 1000, input: :begin_calibration })
      log.push(Entry { time: calibration.end * 1000, input: :end_calibration })
    }
  }

  log
}

fn position(location: Location?) -> Input {
  if location is some(at) { :fix(at.latitude, at.longitude) } else { :no_fix }
}

// The part of a log that's stamped in the seconds `from..to`.
pub fn between(log: [Entry], from: Int, to: Int) -> List<Entry> {
  log.filter(entry => from * 1000 <= entry.time < to * 1000)
}
