// What's reported about a plume, and how that's worked out from its readings.

import ./location { Location }
import ./units { Ppt, Sample, ppt_per_ppb, to_ppb }

// Why a plume ended where it did.
pub type Ending =
  // The methane came back down.
  | background
  // It overlaps the next plume, and was split from it at the lowest reading between them.
  | valley
  // The methane stayed up and held steady, so this may be a step in the background and no leak.
  | leveled_off
  // The methane readings stopped for a while, so the plume may be larger than reported.
  | gap
  // The survey finished, so the plume may be larger than reported.
  | finish

// Its times are when the air entered the hose, on the caller's clock.
pub data Plume {
  // The time of its first reading.
  start_ms: Int,
  // The time of its highest reading, or of the first of those if they tie.
  peak_ms: Int,
  // The time of its last reading.
  end_ms: Int,
  reading_count: Int,
  // Where the van was at `peak_ms`. It's none if that's unknown, because there was no fix.
  location: Location?,
  // The methane background just before the rise.
  background_ppb: F64,
  // The highest reading, less the background.
  peak_excess_ppb: F64,
  // The excess over the background, summed over time, in ppb times seconds.
  area_ppb_s: F64,
  ending: Ending,
}

// The background that a rise is measured against.
pub data Baseline { methane: Ppt }

pub fn describe(samples: [Sample], baseline: Baseline, ending: Ending) -> Plume {
  require not samples.is_empty()

  var peak = samples[0], area = 0.0
  for sample in samples {
    if sample.methane > peak.methane { peak = sample }
    area += to_ppb(sample.methane - baseline.methane) * seconds(sample)
  }

  Plume {
    start_ms: samples[0].time,
    peak_ms: peak.time,
    end_ms: samples[samples.size - 1].time,
    reading_count: samples.size,
    location: peak.location,
    background_ppb: to_ppb(baseline.methane),
    peak_excess_ppb: to_ppb(peak.methane - baseline.methane),
    area_ppb_s: area,
    ending,
  }
}

fn seconds(sample: Sample) -> F64 { F64(sample.weight_ms) / 1000.0 }
