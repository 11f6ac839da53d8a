// What the streams say of one moment's air, once they're aligned.

import ./doubt { Bounds }
import ./location { Location }
import ./units { InletTime, Ppt, Stamp, day_ms }

// Ethane that's interpolated between the two readings with these stamps.
pub data Ethane {
  ppb: F64,
  before: Stamp,
  after: Stamp,
  // The methane in the air of those two readings, interpolated in the same way.
  methane: Bounds,
}

pub fn Ethane.spacing_ms(self) -> Int { @after - @before }

// A methane reading, at the time when its air entered the hose.
pub data Sample {
  time: InletTime,
  // How much of the drive this reading stands for.
  weight_ms: Int where 1 <= it <= day_ms,
  methane: Ppt,
  // The ethane in the same air, if that's known.
  ethane: Ethane? = none,
  // Where the van was at that time, if that's known.
  location: Location? = none,
  // How fast the van was going then, if that's known.
  speed_m_per_s: F64? = none,
}
