// Pieces for tests that push readings by hand, and choose when to ask for plumes.

import ../src/settings { Settings }
import ./van { Entry, Van }

pub const hose_ms = 4000

pub fn start(floor_ppb: Int = 1500, ethane_delay_ms: Int = hose_ms) -> Van {
  settings = Settings { ..Settings.typical(hose_ms), ambient_floor_ppb: floor_ppb, ethane_delay_ms }
  Van(settings, is_live: false)
}

// Methane that's read once a second, in the seconds `from..to`.
pub fn methane_in(from: Int, to: Int, ppb_at: fn(Int) -> F64) -> List<Entry> {
  List.filled_by(to - from, at => Entry {
    time: (from + at) * 1000,
    input: :methane(ppb_at(from + at)),
  })
}

pub fn level(from: Int, to: Int, ppb: F64) -> List<Entry> { methane_in(from, to, _ => ppb) }

// The seconds in 0..70, with a plume at the analyzer in 60..63 that peaks at 61.
pub fn one_plume() -> List<Entry> {
  methane_in(0, 70, second => [2500.0, 3000.0, 2500.0].get(second - 60) else 2000.0)
}
