// Draws the log of a rough drive, for rules that should hold of any.

import random
import ../src/settings { Settings }
import ./van { Entry, Input }

pub data Drive { settings: Settings, entries: List<Entry> }

// Three minutes with many rises, some calibrations, and gaps in every stream.
pub fn random_drive(seed: Int) -> Drive {
  var rng = random.new(seed), entries = List<Entry>(), is_calibrating = false
  for time in 0..180_000 by 500 {
    if rng.below(if is_calibrating { 10 } else { 80 }) == 0 {
      is_calibrating = not is_calibrating
      input: Input = if is_calibrating { :begin_calibration } else { :end_calibration }
      entries.push(Entry { time, input })
    }

    excess = if rng.below(3) == 0 { rng.float() * 900.0 } else { rng.float() * 30.0 }
    if rng.below(3) > 0 {
      entries.push(Entry { time, input: :methane(2000.0 + excess) })
    }

    if rng.below(2) > 0 {
      entries.push(Entry { time, input: :ethane(rng.float() * 20.0) })
    }

    if rng.below(2) > 0 {
      input: Input = if rng.below(9) == 0 { :no_fix } else { :fix(rng.float(), rng.float()) }
      entries.push(Entry { time, input })
    }
  }

  settings = Settings {
    ..Settings.typical(250 * rng.below(20)),
    ethane_delay_ms: 250 * rng.below(40),
    skirt_ms: 1000,
    max_gap_ms: 1500,
    max_lag_ms: 1000 * rng.below(4),
    flush_ms: 2000,
  }

  Drive { settings, entries }
}
