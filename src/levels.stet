// Compares methane with the levels and the rates that the settings give.

import ./sample { Sample }
import ./settings { ValidSettings }
import ./units { ppt_per_ppb }

pub fn is_ambient(settings: ValidSettings, sample: Sample) -> Bool {
  sample.methane <= settings.ambient_limit_ppb * ppt_per_ppb
}

// Whether this reaches the threshold.
pub fn is_high(settings: ValidSettings, excess_ppt: Int) -> Bool {
  excess_ppt >= settings.threshold_ppb * ppt_per_ppb
}

// Whether this is over the edge.
pub fn is_raised(settings: ValidSettings, excess_ppt: Int) -> Bool {
  excess_ppt > settings.edge_ppb * ppt_per_ppb
}

// Whether air that varies by this much is calm.
pub fn is_calm(settings: ValidSettings, spread_ppt: Int) -> Bool {
  i128(spread_ppt) * 100 <= settings.threshold_ppb * ppt_per_ppb * settings.lull_percent
}

// Whether the background could have drifted this far in this time.
pub fn is_within_drift(settings: ValidSettings, change_ppt: Int, elapsed_ms: Int) -> Bool {
  i128(change_ppt) * 60_000 <= i128(settings.drift_ppb_per_min * ppt_per_ppb) * i128(elapsed_ms)
}
