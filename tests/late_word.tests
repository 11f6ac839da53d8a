// Tests late word: a calibration that's made known after some of its readings were examined.

import random
import ../src/plume { Plume }
import ../src/settings { Settings }
import ./by_hand { hose_ms, level, methane_in, one_plume, start }
import ./random_drive { Drive, random_drive }
import ./street { Air, Calibration, Street, between, leaking, north, washing_out }
import ./van { Entry, Van, drive }

fn calibration_told_at(second: Int) -> Calibration {
  Calibration { begin: 100, end: 160, told_at: second }
}

fn lean_standard(t: F64) -> Air {
  leak_ppb = if [195.0, 205.0, 300.0].has(t) { 1000.0 } else { 0.0 }
  leaking(leak_ppb, if 100.0 <= t <= 160.0 { 1800.0 } else { 2000.0 })
}

test "a leak that's measured from a calibration's methane is unsure" {
  found = Street { calibrations: [calibration_told_at(each(225, 245))] }.drive(lean_standard)
  expect found.plumes.filter(p => p.peak_ms == 205_000).map(p => p.ethane_ratio) == [none]
  expect found.outline() == ["pipeline at 42.0300", "unsure at 42.0205"]
}

fn ethane_standard(t: F64) -> Air {
  leak_ppb = if 197.0 <= t <= 200.0 { 1000.0 } else { 0.0 }
  leaking(leak_ppb, ethane: if 100.0 <= t <= 180.0 { 50.0 } else { 2.0 })
}

test "a leak that's measured from a calibration's ethane is unsure" {
  expect Street { calibrations: [calibration_told_at(210)] }.drive(ethane_standard).outline()
    == ["unsure at 42.0197"]
}

test "with word in time, those leaks are pipeline" {
  expect Street { calibrations: [calibration_told_at(100)] }.drive(lean_standard).outline()
    == ["pipeline at 42.0195", "pipeline at 42.0205", "pipeline at 42.0300"]

  found = Street { calibrations: [calibration_told_at(100)] }.drive(ethane_standard)
  expect found.outline() == ["pipeline at 42.0197"] and found.plumes[0].ethane_ratio == 0.03
}

test "whatever the gas and however late its word, a listed ratio is the leak's own" (seed: Int) {
  var rng = random.new(seed)
  (methane_delay, ethane_delay) = each((0, 0), (rng.below(20), rng.below(20)))
  settings = Settings {
    ..Settings.typical(1000 * methane_delay),
    ethane_delay_ms: 1000 * ethane_delay,
    background_ms: each(30_000, 5000),
  }

  // The gas lasts for any part of the flush.
  gas_until = F64(160 + rng.below(31 + max(methane_delay, ethane_delay)))
  gas = leaking(0.0, [0.0, 1800.0, 1950.0, 2000.0, 2400.0][rng.below(5)], F64(rng.below(60)))
  starts = List.filled_by(4, _ => F64(170 + rng.below(100))) + [380.0]
  found = Street { settings, calibrations: [calibration_told_at(100 + rng.below(220))] }.drive(
    t => {
      if 100.0 <= t <= gas_until { return gas }
      Air {
        methane: passing(starts, t - F64(methane_delay - ethane_delay) / 2.0).methane,
        ethane: passing(starts, t + F64(methane_delay - ethane_delay) / 2.0).ethane,
      }
    }
  )

  expect found.listed().filter(plume => ((plume.ethane_ratio else 0.03) - 0.03).abs() > 1e-9) == []
  expect found.listed().any(plume => plume.peak_ms > 340_000 and plume.source == :pipeline)
}

// Clean air, with a leak of 3 s from each of these times.
fn passing(starts: [F64], t: F64) -> Air {
  leaking(if starts.any(first => first <= t < first + 3.0) { 1000.0 } else { 0.0 })
}

test "a leak that's open when the word comes keeps its ratio, if its background is all clean" {
  // The flush ends at 190 s, and a background is from 41 s to 12 s before its leak.
  (second, source) = each((231, "unsure"), (232, "pipeline"))
  found = Street { calibrations: [calibration_told_at(second + 13)] }.drive(
    t => passing([F64(second)], t)
  )
  expect found.outline() == ["{source} at 42.0{second}"]
}

test "a calibration that's made known late still gives no report" {
  var van = start()
  van.play(level(0, 60, 2000.0))
  van.play(level(60, 90, 50_000.0))
  expect van.ask().is_empty()
  expect van.survey.begin_calibration(60_000) == :late

  if each(true, false) {
    van.survey.end_calibration(90_000)
    van.play(level(90, 200, 2000.0))
  }

  expect van.finish().is_empty()
}

test "word of a calibration that's long over doesn't lose the leak that the van is passing" {
  var van = start()
  van.play(level(0, 600, 2000.0))
  van.play(level(600, 606, 52_000.0))
  van.play(level(606, each(611, 612), 2000.0))
  expect van.ask().is_empty()
  expect van.calibrate(100_000, 160_000) == :late

  expect van.finish().map(p => (p.area_ppb_s, p.ending)) == [(300_000.0, :background)]
}

test "late word of zero gas doesn't lose a leak that began after the air had come back" {
  // The air is back at once, or climbs back well before the leak.
  (fade_seconds, leak) = each((0.1, 145), (20.0, 400))
  var van = start()
  van.play(level(0, 100, 2000.0))
  van.play(methane_in(140, leak, t => washing_out(1400.0, 2000.0, F64(t - 139), fade_seconds)))
  van.play(level(leak, leak + 20, 9000.0))
  _ = van.ask()
  expect van.calibrate(100_000, 101_000) == :late
  expect van.finish().map(plume => plume.peak_ms) == [leak * 1000 - hose_ms]
}

test "calibration gas that's made known late doesn't get into a ratio" {
  var van = start(ethane_delay_ms: 14_000)
  van.play(one_plume())
  van.play(level(70, 84, 2000.0))
  for second in 0..84 {
    van.push(second * 1000, :ethane(if second < 68 { 2.0 } else { 500.0 }))
  }

  expect van.ask().is_empty()
  notice = van.survey.begin_calibration(68_000)
  plume = van.finish()[0]
  expect (notice, plume.ethane_ratio, plume.source) == (:late, none, :unsure)
}

test "however late a calibration is made known, leaks well after it are reported the same" {
  settings = Settings.typical(4000)
  gas_ppb = each(0.5, 3000.0, 80_000.0)
  leak_ppb = each(2500.0, 50_000.0)
  methane = methane_in(0, 400, second => match second {
    60..=99 => gas_ppb
    else => if second > 200 and second % 30 < 6 { leak_ppb } else { 2000.0 }
  })

  marks: List<Entry> = [
    Entry { time: 60_000, input: :begin_calibration },
    Entry { time: 100_000, input: :end_calibration },
  ]

  told_at = each(0..=400)
  late = drive(methane[..told_at] + marks + methane[told_at..], settings).plumes
  expected = drive(marks + methane, settings).plumes
  expect expected.size == 7
  expect late.filter(plume => plume.start_ms > 100_000) == expected
}

test "once a calibration is known, however late, its ethane is in no ratio" {
  settings = Settings { ..Settings.typical(4000), ethane_delay_ms: each(2000, 4000, 6500, 14_000) }
  begin = each(56..76)
  told_at = begin + each(0..30)

  // The van passes a sewer, which has no ethane.
  var van = Van(settings, is_live: false), kept = List<Plume>()
  for second in 0..120 {
    van.push(second * 1000, :methane(if second is 50..=59 { 3000.0 } else { 2000.0 }))
    van.push(second * 1000 + 300, :ethane(if second < begin { 2.0 } else { 500.0 }))
    kept.append(van.ask())
    if second == told_at and van.survey.begin_calibration(begin * 1000) == :late {
      kept.retain(plume => {
        plume.end_ms + settings.ethane_delay_ms + settings.max_gap_ms < begin * 1000
      })
    }
  }

  expect kept.all(plume => (plume.ethane_ratio else 0.0) == 0.0)
  if told_at <= begin + 5 { expect kept.size == 1 }
}

test "however late calibrations are, each plume is listed once unless it overlaps one" (seed: Int) {
  set_time_limit(120s)
  Drive { settings, entries } = random_drive(seed)
  late_ms = each(0, 8000, 200_000)
  linger_ms = max(settings.methane_delay_ms, settings.ethane_delay_ms) + settings.flush_ms

  // The methane has no gaps, so none of it is taken for the climb out of zero gas.
  filled =
    entries + List.filled_by(360, at => Entry { time: at * 500 + 1, input: :methane(2000.0) })
  calls = filled.sorted_by(entry => {
    entry.time + if entry.input is :begin_calibration | :end_calibration { late_ms } else { 0 }
  })

  var van = Van(settings), periods = List<(Int, Int)>()
  for at, entry in calls {
    van.push(entry.time, entry.input)
    if entry.input == :begin_calibration { periods.push((entry.time, Int.max_value())) }
    if entry.input == :end_calibration { periods[periods.size - 1].1 = entry.time + linger_ms }
    if (calls.size - 1 - at) % 100 > 0 { continue }

    sound = van.plumes.filter(plume => periods.all(((begin, end)) => {
      plume.end_ms + settings.methane_delay_ms < begin
        or plume.start_ms + settings.methane_delay_ms > end
    }))

    listed = van.listed().map(plume => plume.peak_ms)
    expect listed.sorted() == sound.map(plume => plume.peak_ms)
  }
}

test "a calibration whose end is entered late hides the leaks until then" {
  log = Street {}.log(t => leaking(if t == 220.0 or t == 300.0 { 500.0 } else { 0.0 }), north)
  var van = Van()
  van.play(between(log, 0, 100))
  expect van.survey.begin_calibration(100_000) == :in_time
  van.play(between(log, 100, 251))
  expect van.push(160_000, :end_calibration) succeeds
  van.play(between(log, 251, 400))
  _ = van.finish()
  expect van.plumes.map(plume => (plume.peak_ms, plume.source)) == [(300_000, :pipeline)]
}
