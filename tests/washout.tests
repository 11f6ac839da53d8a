// Tests a calibration's gas that's still washing out when its flush is over.

import random
import ../src/settings { Settings }
import ./by_hand { level, methane_in, start }
import ./leak { Leak }
import ./street { Calibration, Street, leaking, north, to_ms, washing_out }
import ./van { Entry, Van, drive }

// A street with a calibration from 100 s to 160 s, which is made known at this second.
fn calibrated(told_at: Int, step_ms: Int = 1000) -> Street {
  Street { step_ms, calibrations: [Calibration { begin: 100, end: 160, told_at }] }
}

// The methane around that calibration if it has zero gas, which fades with this time constant.
fn zero_gas(t: F64, fade_seconds: F64 = 20.0) -> F64 {
  if t < 100.0 { 2000.0 } else { washing_out(0.0, 2000.0, t - 160.0, fade_seconds) }
}

test "two readings that are a little off don't make a wash-out a plume, or a leak a sewer" {
  has_leak = each(false, true)
  found = calibrated(told_at: 100, step_ms: 100).drive(t => {
    error = if t == 190.1 { 11.0 } else if t == 190.2 { -11.0 } else { 0.0 }
    leaking(if has_leak and 270.0 <= t < 273.0 { 500.0 } else { 0.0 }, zero_gas(t) + error)
  })

  if has_leak {
    expect found.peaks_ms() == [272_900] and found.outline() == ["pipeline at 42.0273"]
  } else {
    expect found.plumes == []
  }
}

test "a leak in a wash-out isn't followed by a false plume" {
  found = calibrated(told_at: 100).drive(t => {
    leaking(if t == 200.0 { 500.0 } else { 0.0 }, zero_gas(t))
  })

  expect found.peaks_ms().filter(time => time != 200_000) == []
}

test "that leak is found if the zero gas was gone at once" {
  found = calibrated(told_at: 100).drive(t => {
    leaking(if t == 200.0 { 500.0 } else { 0.0 }, if 100.0 <= t <= 160.0 { 0.0 } else { 2000.0 })
  })

  expect found.outline() == ["pipeline at 42.0200"]
}

test "no noise of up to 6 ppb, and no brief leak, makes a wash-out count as air" (seed: Int) {
  var rng = random.new(seed)
  is_late = each(false, true)

  // These are the limits that LIMITS.md gives.
  fade_seconds = F64(1 + rng.below(if is_late { 25 } else { 30 }))
  noise_ppb = each(0.0, 6.0)
  leak = Leak.draw_brief(edit rng, start_ms: to_ms(180.0 + 80.0 * rng.float()))
  told_at = if is_late { 230 + rng.below(160) } else { 100 }
  found = calibrated(told_at, step_ms: [1000, 1000, 500, 100][rng.below(4)]).drive(t => {
    leaking(leak.ppb_at(to_ms(t)), zero_gas(t, fade_seconds) + noise_ppb * rng.normal())
  })

  // The leak may be missed. If it isn't, the climb mustn't be measured with it.
  plumes = if is_late { found.listed() } else { found.plumes }
  over_by_ms = leak.end_ms() + 20_000
  expect plumes.filter(plume => not leak.has_peak_of(plume) or plume.end_ms > over_by_ms) == []
  expect plumes.all(plume => plume.background_ppb >= 1750.0 or plume.ethane_ratio is none)
}

test "without a leak, a much slower wash-out gives no report either" (seed: Int) {
  var rng = random.new(seed)
  fade_seconds = F64(25 + rng.below(36))
  told_at = each(100, 161 + rng.below(230))
  found = calibrated(told_at, step_ms: [1000, 1000, 500, 100][rng.below(4)])
    .drive(t => { leaking(0.0, zero_gas(t, fade_seconds) + 6.0 * rng.normal()) })

  expect found.sites() == []
}

test "on noisy air that isn't washing out, a brief leak just after the flush is found" (seed: Int) {
  var rng = random.new(seed)
  leak = Leak.draw_brief(edit rng, start_ms: 1000 * (193 + rng.below(30)))
  found = calibrated(told_at: 100, step_ms: [1000, 1000, 500, 100][rng.below(4)]).drive(t => {
    leaking(leak.ppb_at(to_ms(t)), zero_gas(t, 1.0) + 6.0 * rng.normal())
  })

  expect found.plumes is [only] and leak.has_peak_of(only)
}

test "span gas that outlasts the flush isn't a leak" {
  var van = start()
  expect van.calibrate(0, 10_000) == :in_time
  van.play(methane_in(0, 300, t => washing_out(102_000.0, 2000.0, F64(t), 20.0)))
  expect van.finish().is_empty()
}

test "zero gas that outlasts the flush isn't followed by a leak" {
  // It's either slow to wash out, or still pure when the flush ends at second 134.
  (pure_until, fade_seconds) = each((104, 20.0), (140, 1.0))
  var van = start()
  expect van.calibrate(60_000, 100_000) == :in_time
  van.play(level(0, 60, 2000.0))
  van.play(methane_in(60, 400, t => washing_out(0.5, 2000.5, F64(t - pure_until), fade_seconds)))
  expect van.finish() == []
}

test "a leak that begins just after the flush isn't taken for air replacing zero gas" {
  first = each(137..147)
  end = first + each(1..15)
  var van = start()
  expect van.calibrate(60_000, 100_000) == :in_time
  van.play(level(0, first, 2000.0))
  van.play(level(first, end, 2500.0))
  van.play(level(end, 200, 2000.0))
  expect van.finish().map(plume => plume.area_ppb_s) == [F64(500 * (end - first))]
}

test "however slowly a calibration's gas washes out, only the leak after it is reported" (
  seed: Int,
) {
  var rng = random.new(seed)
  gas_ppb = each(0.5, 1000.0, 4000.0, 80_000.0)
  begin_ms = 60_000 * rng.below(2)
  end_ms = begin_ms + 60_000
  pure_until_ms = end_ms + 1000 * rng.below(60)
  fade_ms = 1000 * (1 + rng.below(40))
  leak_ms = pure_until_ms + 40_000 + 8 * fade_ms
  noise_ppb = F64(3 * rng.below(3))

  // The air afterward needn't be at the level that it had before.
  air_ppb = F64(1900 + rng.below(1000))
  var entries: List<Entry> = [
    Entry { time: begin_ms, input: :begin_calibration },
    Entry { time: end_ms, input: :end_calibration },
  ]

  step_ms = [1000, 500, 100][rng.below(3)]
  for time in 0..leak_ms + 30_000 by step_ms {
    mixed = washing_out(gas_ppb, air_ppb, F64(time - pure_until_ms) / 1000.0, F64(fade_ms) / 1000.0)
    ppb = if time < begin_ms { 2200.0 } else { mixed }
    leak = F64(max(0, 500 - (time - leak_ms).abs() / 4))
    entries.push(Entry { time, input: :methane(ppb + leak + 2.0 * noise_ppb * rng.float()) })
  }

  expect drive(entries).peaks_ms() == [leak_ms]
}

test "zero gas that's washing out gives no report once its calibration is known, however late" {
  settings = Settings.typical(each(0, 4000))
  begin = each(0, 60)
  end = begin + each(10, 60)
  fade_seconds = each(5.0, 20.0, 25.0, 30.0, 40.0)
  told_at = end + 4 * each(0..40)

  methane = methane_in(0, 500, t => {
    air = if t < begin { 2000.5 } else { washing_out(0.5, 2000.5, F64(t - end), fade_seconds) }
    air + if t == 450 { 500.0 } else { 0.0 }
  })

  var van = Van(settings)
  van.play(methane[..=told_at])
  before_word = van.plumes.size
  _ = van.calibrate(begin * 1000, end * 1000)
  van.play(methane[told_at + 1..])
  expect van.peaks_ms()[before_word..] == [450_000 - settings.methane_delay_ms]
}

test "the climb out of zero gas leaves the list once its calibration is known, and a leak stays" {
  // A gap, and then another climb, can cut the first climb's plume off.
  has_gap = each(false, true)
  is_live = each(false, true)
  var van = Van(Settings.typical(each(0, 4000)), is_live)
  van.play(methane_in(0, 500, t => {
    air = if t < 60 { 2000.5 } else { washing_out(0.5, 2000.5, F64(t - 120), 30.0) }
    later = if t == 450 { 500.0 } else if has_gap and 210 <= t < 225 { -1e4 } else { 0.0 }
    dip = if has_gap and 225 <= t < 245 { F64(10 * (t - 245)) } else { 0.0 }
    air + later + dip
  }))

  _ = van.ask()
  expect van.listed().any(plume => 155_000 < plume.start_ms < 200_000)
  expect van.calibrate(60_000, 120_000) == :late
  expect van.listed().all(plume => plume.start_ms > 200_000)
  expect van.sites().any(site => site.peak_excess_ppb > 490.0 and site.peak_ms > 440_000)
}

test "a plume just after a flush is handed out 10 s later than one that's well after it" {
  (leak, due) = each((195, 217), (300, 312))
  log = calibrated(told_at: 100).log(t => leaking(if t == F64(leak) { 500.0 } else { 0.0 }), north)
  methane_at_due =
    log.find(Entry { time: due * 1000, input: :methane(2000.0) }) else panic("it's read")
  var van = Van()
  van.play(log[..methane_at_due])
  expect van.plumes == []
  van.play(log[methane_at_due..=methane_at_due])
  expect van.peaks_ms() == [leak * 1000]
}

test "a long leak just after the flush is reported whole" {
  found =
    calibrated(told_at: 100).drive(t => leaking(if 195.0 <= t <= 219.0 { 500.0 } else { 0.0 }))
  expect found.plumes.map(p => (p.start_ms, p.end_ms, p.background_ppb, p.ethane_ratio))
    == [(195_000, 219_000, 2000.0, some(0.03))]
}

test "each of two wash-outs hides the leak in it, and not the one after it" {
  calibrations = [100, 500].map(begin => Calibration { begin, end: begin + 60, told_at: begin })
  found = Street { seconds: 800, calibrations }.drive(t => {
    in_lap = if t < 400.0 { t } else { t - 400.0 }
    leaking(if in_lap == 200.0 or in_lap == 380.0 { 500.0 } else { 0.0 }, zero_gas(in_lap).round())
  })

  expect found.plumes.map(p => (p.peak_ms, p.background_ppb, p.ethane_ratio))
    == [(380_000, 2000.0, some(0.03)), (780_000, 2000.0, some(0.03))]
}
