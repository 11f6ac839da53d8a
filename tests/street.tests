// Writes the log of a drive along a street, through whatever air a test describes.

import ../src/location { Location }
import ../src/settings { Settings }
import ./van { Entry, Input, Van }

// What the analyzers read, in ppb. It's none where one gives no reading.
pub data Air { methane: F64?, ethane: F64? }

// Adds a leak of pipeline gas, which has 3% ethane, to the air.
pub fn leaking(leak_ppb: F64, methane: F64 = 2000.0, ethane: F64 = 2.0) -> Air {
  Air { methane: methane + leak_ppb, ethane: ethane + 0.03 * leak_ppb }
}

// The methane as air replaces a calibration's gas, which fades with this time constant. It's pure
// gas until `elapsed_seconds` is over 0.
pub fn washing_out(gas_ppb: F64, air_ppb: F64, elapsed_seconds: F64, fade_seconds: F64) -> F64 {
  air_ppb + (gas_ppb - air_ppb) * (-max(0.0, elapsed_seconds) / fade_seconds).exp()
}

pub fn to_ms(seconds: F64) -> Int {
  (seconds * 1000.0).round().to_int() else panic("it's a time")
}

// Both of its marks are entered just after the readings of `told_at`. All three are in seconds.
pub data Calibration { begin: Int, end: Int, told_at: Int }

pub data Street {
  settings: Settings = Settings.typical(0),
  seconds: Int = 400,
  step_ms: Int = 1000,
  calibrations: List<Calibration> = [],
}

// Where a van that heads north at about 11.12 m/s is in this second.
pub fn north(second: Int) -> Location? {
  Location { latitude: 42.0 + F64(second) / 10_000.0, longitude: -71.0 }
}

// Drives the whole street, heading north.
pub fn Street.drive(self, air_at: fn(F64) -> Air) -> Van {
  van.drive(@log(air_at, north), @settings)
}

// `air_at` is given the time in seconds. The route gives a position each second, or none for no
// fix.
pub fn Street.log(self, air_at: fn(F64) -> Air, route: fn(Int) -> Location?) -> List<Entry> {
  var log = List<Entry>()
  for time in 0..@seconds * 1000 by @step_ms {
    air = air_at(F64(time) / 1000.0)
    if air.methane is some(ppb) { log.push(Entry { time, input: :methane(ppb) }) }
    if air.ethane is some(ppb) { log.push(Entry { time, input: :ethane(ppb) }) }
    if time % 1000 == 0 {
      log.push(Entry { time, input: position(route(time / 1000)) })
    }

    for calibration in @calibrations {
      if time != calibration.told_at * 1000 { continue }
      log.push(Entry { time: calibration.begin * 1000, input: :begin_calibration })
      log.push(Entry { time: calibration.end * 1000, input: :end_calibration })
    }
  }

  log
}

fn position(location: Location?) -> Input {
  if location is some(at) { :fix(at.latitude, at.longitude) } else { :no_fix }
}

// The part of a log that's stamped in the seconds `from..to`.
pub fn between(log: [Entry], from: Int, to: Int) -> List<Entry> {
  log.filter(entry => from * 1000 <= entry.time < to * 1000)
}
