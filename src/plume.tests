import random
import ./settings { Settings }

const clean_air = Baseline {
  methane: 2_000_000,
  ethane: CleanEthane { ppb: 2.0, methane: Bounds.exactly(2_000_000) },
}

// The ratio of a flat-topped plume. Each reading's ethane is from readings that are this far apart,
// or is missing.
fn flat_ratio(height_ppt: Int, step_ms: Int, spacings_ms: [Int?]) -> F64? {
  methane = clean_air.methane + height_ppt
  samples = List.filled_by(spacings_ms.size, at => Sample {
    time: at * step_ms,
    weight_ms: step_ms,
    methane,
    ethane: spacings_ms[at].map(after => Ethane {
      ppb: 11.0,
      before: 0,
      after,
      methane: Bounds.exactly(methane),
    }),
  })

  describe(samples, clean_air, :background, Settings.typical(0)).ethane_ratio
}

test "at any height, ethane counts if its readings are no further apart than the plume is wide" {
  step_ms = each(100, 333, 1000)
  count = each(1..=5)
  for height_ppt in 300_000..400_000 by 100 {
    expect flat_ratio(height_ppt, step_ms, List.filled(count, some(count * step_ms))) is not none
    expect flat_ratio(height_ppt, step_ms, List.filled(count, some(count * step_ms + 1))) is none
  }
}

test "at any height, ethane for exactly half of the area is enough" {
  step_ms = each(100, 333, 1000)
  half = each(1..=8)
  spacings_ms: List<Int?> = List.filled_by(2 * half, at => if at < half { some(0) } else { none })
  for height_ppt in 300_000..400_000 by 100 {
    expect flat_ratio(height_ppt, step_ms, spacings_ms) is not none
    expect flat_ratio(height_ppt, step_ms, spacings_ms[1..]) is none
  }
}

test "gas of one mix has that ratio, however uneven its readings, if the noise sums to zero" (
  seed: Int,
) {
  var rng = random.new(seed), samples = List<Sample>()
  mix = each(0.0, 0.03)
  for _ in 0..1 + rng.below(10) {
    noise_ppb_ms = F64(rng.below(3000))
    for sign in [1.0, -1.0] {
      weight_ms = 100 + rng.below(3000)
      excess_ppb = 21 + rng.below(1000)
      ppb = 2.0 + mix * F64(excess_ppb) + sign * noise_ppb_ms / F64(weight_ms)
      time = (samples.last()?.time else 0) + weight_ms
      methane = clean_air.methane + excess_ppb * 1000
      samples.push(Sample {
        time,
        weight_ms,
        methane,
        ethane: Ethane { ppb, before: time, after: time, methane: Bounds.exactly(methane) },
      })
    }
  }

  expect describe(samples, clean_air, :background, Settings.typical(0)).ethane_ratio is some(ratio)
    and (ratio - mix).abs() < 1e-12
}

test "a source is only named if the whole margin is on its side of the dividing ratio" {
  typical = Settings.typical(0)
  expect source_of(none, 5000.0, typical) == :unsure
  expect source_of(0.03, 150.0, typical) == :pipeline
  expect source_of(0.03, 149.999, typical) == :unsure
  expect source_of(0.0, 300.0, typical) == :unsure
  expect source_of(0.0, 300.001, typical) == :sewer
  expect source_of(-0.03, 100.0, typical) == :sewer
}

test "the doubt and the dividing ratio are settings" {
  settings = Settings { ..Settings.typical(0), ethane_doubt_ppb: 1, dividing_permille: 25 }
  expect [0.035, 0.0349, 0.015, 0.0149].map(ratio => source_of(ratio, 100.0, settings))
    == [:pipeline, :unsure, :unsure, :sewer]
}

test "an error in the ethane that's within the doubt never gives the wrong source" {
  peak_ppb = F64(each(100, 150, 299, 300, 301, 5000))
  for error_ppb in [-3.0, -1.5, 0.0, 1.5, 3.0] {
    expect source_of(0.0099 + error_ppb / peak_ppb, peak_ppb, Settings.typical(0)) != :pipeline
    expect source_of(0.01 + error_ppb / peak_ppb, peak_ppb, Settings.typical(0)) != :sewer
  }
}
