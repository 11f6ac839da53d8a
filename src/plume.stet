// What's reported about a plume, and how that's worked out from its readings.

import ./background { median_ethane }
import ./doubt { Bounds, is_within_doubt, methane_with_median_ethane }
import ./location { Location }
import ./sample { Ethane, Sample }
import ./settings { ValidSettings }
import ./units { InletTime, Ppt, ppt_per_ppb, to_ppb }

// Why a plume ended where it did.
pub type Ending =
  // The methane came back down.
  | background
  // It overlaps the next plume, and was split from it at the lowest reading between them.
  | valley
  // The methane stayed up and held steady, so this may be a step in the background and no leak.
  | leveled_off
  // The methane readings stopped for a while, so the plume may be larger than reported.
  | gap
  // A calibration began, so the plume may be larger than reported.
  | calibration
  // The survey finished, so the plume may be larger than reported.
  | finish

// Where a plume's gas seems to have come from.
pub type Source =
  // Its ethane ratio is at least the dividing ratio, even with its margin taken off.
  | pipeline
  // It has no ratio, or one that noise could have put on either side of the dividing ratio.
  | unsure
  // Its ethane ratio is under the dividing ratio, even with its margin added.
  | sewer

// Its times are when the air entered the hose, on the caller's clock.
pub data Plume {
  // The time of its first reading.
  start_ms: InletTime,
  // The time of its highest reading, or of the first of those if they tie.
  peak_ms: InletTime,
  // The time of its last reading.
  end_ms: InletTime,
  reading_count: Int,
  // Where the van was at `peak_ms`. It's none if that's unknown, because there was no fix.
  location: Location?,
  // The methane background just before the rise.
  background_ppb: F64,
  // The highest reading, less the background.
  peak_excess_ppb: F64,
  // The excess over the background, summed over time, in ppb times seconds.
  area_ppb_s: F64,
  // The excess of ethane over that of methane, by volume, so 0.03 is 3%. Noise can make it a little
  // negative. It's none if ethane wasn't measured before the rise, or for half of its area. That
  // leaves out air between ethane readings that are further apart than its area over its peak.
  // It's also none if missing ethane readings could have put it out by half, or if its ethane or
  // either background may have come from a calibration.
  ethane_ratio: F64?,
  ending: Ending,
  // The excess over the background, summed over the way that the van went, in ppb times meters.
  // It's none if the van's speed is unknown for any of its readings.
  size_ppb_m: F64?,
  source: Source,
}

// What's left of a plume whose ethane can't be trusted.
pub fn Plume.without_ratio(self) -> Plume { Plume { ..self, ethane_ratio: none, source: :unsure } }

// The background that a rise is measured against. It has no ethane if none had been measured.
pub data Baseline { methane: Ppt, ethane: CleanEthane? }

// The ethane's background, and the methane in the air that gave it.
pub data CleanEthane { ppb: F64, methane: Bounds }

// Returns none if no ethane was measured in this air, whose methane's background is given.
pub fn CleanEthane.of(air: [Sample], methane: Ppt) -> CleanEthane? {
  CleanEthane { ppb: try median_ethane(air), methane: try methane_with_median_ethane(air, methane) }
}

// Whether the plume lies among these readings, and takes its peak's time and place from the first
// of its highest ones.
pub spec fn Plume.is_drawn_from(self, samples: [Sample]) -> Bool {
  not samples.is_empty()
    and samples[0].time <= @start_ms <= @peak_ms <= @end_ms <= samples[samples.size - 1].time
    and any top in samples {
      top.time == @peak_ms and identical(top.location, @location) and every sample in samples {
        if @start_ms <= sample.time <= @end_ms {
          sample.methane < top.methane
            or (sample.methane == top.methane and sample.time >= top.time)
        }
      }
    }
}

pub spec fn Plume.is_measured_from(self, background_ppt: Ppt) -> Bool {
  identical(@background_ppb, F64(background_ppt) / 1000.0)
}

pub fn describe(
  samples: [Sample],
  baseline: Baseline,
  ending: Ending,
  settings: ValidSettings,
) -> Plume {
  require not samples.is_empty()
  proved require every later in 0..samples.size {
    every earlier in 0..later { samples[earlier].time < samples[later].time }
  }

  claim result.is_drawn_from(samples)
  claim result.is_measured_from(baseline.methane)

  // A plume is placed where its highest reading was, and is unlocated only if that one is.
  claim any top in samples {
    top.time == result.peak_ms
      and identical(top.location, result.location)
      and every sample in samples { sample.methane <= top.methane }
  }

  var peak = samples[0], area = i128(0)
  for at, sample in samples {
    invariant any top in samples { identical(top, peak) }
    invariant every earlier in samples[..at] { earlier.methane <= peak.methane }
    invariant every other in samples { other.time >= peak.time or other.methane < peak.methane }

    if sample.methane > peak.methane { peak = sample }
    area += methane_area(sample, baseline)
  }

  peak_ppt = peak.methane - baseline.methane
  ratio = ethane_ratio(samples, baseline, area, peak_ppt)
  Plume {
    start_ms: samples[0].time,
    peak_ms: peak.time,
    end_ms: samples[samples.size - 1].time,
    reading_count: samples.size,
    location: peak.location,
    background_ppb: to_ppb(baseline.methane),
    peak_excess_ppb: to_ppb(peak_ppt),
    area_ppb_s: to_ppb_s(area),
    ethane_ratio: ratio,
    ending,
    size_ppb_m: size_ppb_m(samples, baseline),
    source: source_of(ratio, to_ppb(peak_ppt), settings),
  }
}

// Without this allowance for rounding, 3% less a margin of 2% would come to just under 1%.
const ratio_rounding = 1e-12

fn source_of(ethane_ratio: F64?, peak_excess_ppb: F64, settings: ValidSettings) -> Source {
  ratio = ethane_ratio else return :unsure
  margin = F64(settings.ethane_doubt_ppb) / peak_excess_ppb
  dividing = F64(settings.dividing_permille) / 1000.0 - ratio_rounding
  if ratio - margin >= dividing { return :pipeline }
  if ratio + margin < dividing { :sewer } else { :unsure }
}

// A slow van spends longer in the same gas, which swells the area but not this.
fn size_ppb_m(samples: [Sample], baseline: Baseline) -> F64? {
  var size = 0.0
  for sample in samples {
    size += to_ppb_s(methane_area(sample, baseline)) * (try sample.speed_m_per_s)
  }

  size
}

// Areas are compared, and not peaks, since one analyzer may smear a plume more than the other.
fn ethane_ratio(samples: [Sample], baseline: Baseline, whole_area: i128, peak_ppt: Int) -> F64? {
  clean = try baseline.ethane
  var ethane = 0.0, methane = i128(0)
  for sample in samples {
    if sample.ethane is some(measured) and can_resolve(measured, whole_area, peak_ppt) {
      ethane += (measured.ppb - clean.ppb) * seconds(sample)
      methane += methane_area(sample, baseline)
    }
  }

  // A ratio from just the fringe would be mostly noise.
  if methane * 2 < whole_area { return none }
  is_trusted = is_within_doubt(
    samples,
    each => can_resolve(each, whole_area, peak_ppt),
    methane,
    clean.methane,
  )
  if is_trusted { ethane / to_ppb_s(methane) } else { none }
}

// Whether the ethane's readings are no further apart than the plume is wide, which is its area over
// its peak. Otherwise most of the plume could have passed between them.
fn can_resolve(ethane: Ethane, area: i128, peak_ppt: Int) -> Bool {
  i128(ethane.spacing_ms()) * peak_ppt <= area
}

// This is in whole ppt times ms, so that rounding can't decide whether a plume has a ratio.
fn methane_area(sample: Sample, baseline: Baseline) -> i128 {
  i128(sample.methane - baseline.methane) * sample.weight_ms
}

fn to_ppb_s(ppt_ms: i128) -> F64 { F64(ppt_ms) / F64(ppt_per_ppb * 1000) }

fn seconds(sample: Sample) -> F64 { F64(sample.weight_ms) / 1000.0 }
