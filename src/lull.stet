// Finds the lulls in a rise: short stretches of calm air, which show where the background may be.

import ./settings { ValidSettings }
import ./units { InletTime, Ppt, Sample, ppt_per_ppb }

// Its level is the median of its readings.
pub data Lull { since: InletTime, level: Ppt }

// The calm readings that may yet make a lull.
pub type Lulls { pub readonly since: InletTime, readings: List<Ppt>, lowest: Ppt, highest: Ppt }

pub fn Lulls.new(first: Sample) -> Lulls {
  Lulls {
    since: first.time,
    readings: [first.methane],
    lowest: first.methane,
    highest: first.methane,
  }
}

// Returns the lull that `next` completes, if there is one. The one after it begins at `next`.
pub fn Lulls.add(edit self, next: Sample, settings: ValidSettings) -> Lull? {
  @readings.push(next.methane)
  @lowest = min(@lowest, next.methane)
  @highest = max(@highest, next.methane)
  if (@highest - @lowest) * 100 > settings.threshold_ppb * ppt_per_ppb * settings.lull_percent {
    self = Lulls.new(next)
    return none
  }

  if next.time - @since < settings.lull_ms { return none }

  @readings.sort()
  lull = Lull { since: @since, level: @readings[(@readings.size - 1) / 2] }
  self = Lulls.new(next)
  lull
}

// Whether the background could have drifted this far in this time.
pub fn is_within_drift(settings: ValidSettings, change_ppt: Int, elapsed_ms: Int) -> Bool {
  i128(change_ppt) * 60_000 <= i128(settings.drift_ppb_per_min * ppt_per_ppb) * i128(elapsed_ms)
}
