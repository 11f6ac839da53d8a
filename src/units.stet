// The units that the stages share. Times are in milliseconds.

pub const day_ms = 86_400_000

// This is 31,000 years, so a count from 1970 fits, but one in microseconds is refused.
pub const max_stamp = 1_000_000_000_000_000

// A time on the caller's clock, at which an instrument gave a reading.
pub type Stamp = Int where 0 <= it <= max_stamp

// When air entered the hose, which is a stamp less the hose's delay.
pub type InletTime = Int where -day_ms <= it <= max_stamp

pub const pure_gas_ppb = 1_000_000_000
pub const ppt_per_ppb = 1000

// Methane is kept in whole parts per trillion, so that comparisons are exact.
pub type Ppt = Int where 0 <= it <= pure_gas_ppb * ppt_per_ppb

pub fn to_ppb(ppt: Int) -> F64 { F64(ppt) / F64(ppt_per_ppb) }

// The number that's `share` of the way from one to the other.
pub fn blend(from: F64, to: F64, share: F64) -> F64 { from + (to - from) * share }
