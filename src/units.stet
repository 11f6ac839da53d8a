// The units that the stages share. Times are in milliseconds.

import ./location { Location }

pub const day_ms = 86_400_000

// This is 31,000 years, so a count from 1970 fits, but one in microseconds is refused.
pub const max_stamp = 1_000_000_000_000_000

// A time on the caller's clock, at which an instrument gave a reading.
pub type Stamp = Int where 0 <= it <= max_stamp

// When air entered the hose, which is a stamp less the hose's delay.
pub type InletTime = Int where -day_ms <= it <= max_stamp

pub const pure_gas_ppb = 1_000_000_000
pub const ppt_per_ppb = 1000

// Methane is kept in whole parts per trillion, so that comparisons are exact.
pub type Ppt = Int where 0 <= it <= pure_gas_ppb * ppt_per_ppb

pub fn to_ppb(ppt: Int) -> F64 { F64(ppt) / F64(ppt_per_ppb) }

// They're kept small, since a long plume holds one for each of its readings.
pub data Bounds { least_ppt: F32, most_ppt: F32 }

pub fn Bounds.exactly(ppt: Ppt) -> Bounds { Bounds { least_ppt: F32(ppt), most_ppt: F32(ppt) } }

// Ethane that's interpolated between the two readings with these stamps.
pub data Ethane {
  ppb: F64,
  before: Stamp,
  after: Stamp,
  // The methane in the air of those two readings, interpolated in the same way.
  methane: Bounds,
}

// A methane reading, at the time when its air entered the hose.
pub data Sample {
  time: InletTime,
  // How much of the drive this reading stands for.
  weight_ms: Int where 1 <= it <= day_ms,
  methane: Ppt,
  // The ethane in the same air, if that's known.
  ethane: Ethane? = none,
  // Where the van was at that time, if that's known.
  location: Location? = none,
  // How fast the van was going then, if that's known.
  speed_m_per_s: F64? = none,
}

// Whether the ethane was read about as often as the methane ever was, so that none is missing.
pub fn have_own_ethane(samples: [Sample]) -> Bool {
  shortest_ms = samples.min_by(sample => sample.weight_ms)?.weight_ms else return true
  samples.all(sample => {
    sample.ethane is some(measured) and 2 * (measured.after - measured.before) <= 3 * shortest_ms
  })
}
