// Tests zero gas that's still washing out when its calibration's flush is over.

import random
import ./street { BriefLeak, Calibration, Street, leaking }

fn calibration_told_at(second: Int) -> Calibration {
  Calibration { begin: 100, end: 160, told_at: second }
}

// The methane around that calibration if it has zero gas, which fades with this time constant.
fn washing_out(t: F64, fade_seconds: F64 = 20.0) -> F64 {
  if t < 100.0 { 2000.0 } else { 2000.0 - 2000.0 * (min(0.0, 160.0 - t) / fade_seconds).exp() }
}

test "two readings that are a little off don't make a wash-out a plume, or a leak a sewer" {
  has_leak = each(false, true)
  found = Street { step_ms: 100, calibrations: [calibration_told_at(100)] }.drive(t => {
    error = if t == 190.1 { 11.0 } else if t == 190.2 { -11.0 } else { 0.0 }
    leaking(if has_leak and 270.0 <= t < 273.0 { 500.0 } else { 0.0 }, washing_out(t) + error)
  })

  if has_leak {
    expect found.peaks_ms() == [272_900] and found.outline() == ["pipeline at 42.0273"]
  } else {
    expect found.plumes == []
  }
}

test "a leak in a wash-out isn't followed by a false plume" {
  found = Street { calibrations: [calibration_told_at(100)] }.drive(t => {
    leaking(if t == 200.0 { 500.0 } else { 0.0 }, washing_out(t))
  })

  expect found.peaks_ms().filter(time => time != 200_000) == []
}

test "that leak is found if the zero gas was gone at once" {
  found = Street { calibrations: [calibration_told_at(100)] }.drive(t => {
    leaking(if t == 200.0 { 500.0 } else { 0.0 }, if 100.0 <= t <= 160.0 { 0.0 } else { 2000.0 })
  })

  expect found.outline() == ["pipeline at 42.0200"]
}

test "no noise of up to 6 ppb, and no brief leak, makes a wash-out count as air" (seed: Int) {
  var rng = random.new(seed)
  is_late = each(false, true)

  // These are the limits that README.md gives.
  fade_seconds = F64(1 + rng.below(if is_late { 25 } else { 30 }))
  noise_ppb = each(0.0, 6.0)
  leak = BriefLeak.draw(edit rng, start: 180.0 + 80.0 * rng.float())
  told_at = if is_late { 230 + rng.below(160) } else { 100 }
  found = Street {
    step_ms: [1000, 1000, 500, 100][rng.below(4)],
    calibrations: [calibration_told_at(told_at)],
  }.drive(t => {
    leaking(leak.ppb_at(t), washing_out(t, fade_seconds) + noise_ppb * rng.normal())
  })

  // The leak may be missed. If it isn't, the climb mustn't be measured with it.
  plumes = if is_late { found.listed() } else { found.plumes }
  over_by_ms = 1000.0 * (leak.start + leak.seconds + 20.0)
  expect plumes.filter(plume => not leak.has_peak_of(plume) or F64(plume.end_ms) > over_by_ms) == []
  expect plumes.all(plume => plume.background_ppb >= 1750.0 or plume.ethane_ratio is none)
}

test "without a leak, a much slower wash-out gives no report either" (seed: Int) {
  var rng = random.new(seed)
  fade_seconds = F64(25 + rng.below(36))
  told_at = each(100, 161 + rng.below(230))
  found = Street {
    step_ms: [1000, 1000, 500, 100][rng.below(4)],
    calibrations: [calibration_told_at(told_at)],
  }.drive(t => {
    leaking(0.0, washing_out(t, fade_seconds) + 6.0 * rng.normal())
  })

  expect found.sites() == []
}

test "on noisy air that isn't washing out, a brief leak just after the flush is found" (seed: Int) {
  var rng = random.new(seed)
  leak = BriefLeak.draw(edit rng, start: F64(193 + rng.below(30)))
  found = Street {
    step_ms: [1000, 1000, 500, 100][rng.below(4)],
    calibrations: [calibration_told_at(100)],
  }.drive(t => {
    leaking(leak.ppb_at(t), washing_out(t, 1.0) + 6.0 * rng.normal())
  })

  expect found.plumes is [only] and leak.has_peak_of(only)
}
