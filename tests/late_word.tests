// Tests plumes whose background was learned before their calibration was made known.

import random
import ../src/settings { Settings }
import ./street { Air, Calibration, Street, leaking }

fn calibration_told_at(second: Int) -> Calibration {
  Calibration { begin: 100, end: 160, told_at: second }
}

fn lean_standard(t: F64) -> Air {
  leak_ppb = if [195.0, 205.0, 300.0].has(t) { 1000.0 } else { 0.0 }
  leaking(leak_ppb, if 100.0 <= t <= 160.0 { 1800.0 } else { 2000.0 })
}

test "a leak that's measured from a calibration's methane is unsure" {
  found = Street { calibrations: [calibration_told_at(each(225, 245))] }.drive(lean_standard)
  expect found.plumes.filter(p => p.peak_ms == 205_000).map(p => p.ethane_ratio) == [none]
  expect found.outline() == ["pipeline at 42.0300", "unsure at 42.0205"]
}

fn ethane_standard(t: F64) -> Air {
  leak_ppb = if 197.0 <= t <= 200.0 { 1000.0 } else { 0.0 }
  leaking(leak_ppb, ethane: if 100.0 <= t <= 180.0 { 50.0 } else { 2.0 })
}

test "a leak that's measured from a calibration's ethane is unsure" {
  expect Street { calibrations: [calibration_told_at(210)] }.drive(ethane_standard).outline()
    == ["unsure at 42.0197"]
}

test "with word in time, those leaks are pipeline" {
  expect Street { calibrations: [calibration_told_at(100)] }.drive(lean_standard).outline()
    == ["pipeline at 42.0195", "pipeline at 42.0205", "pipeline at 42.0300"]

  found = Street { calibrations: [calibration_told_at(100)] }.drive(ethane_standard)
  expect found.outline() == ["pipeline at 42.0197"] and found.plumes[0].ethane_ratio == 0.03
}

test "whatever the gas and however late its word, a listed ratio is the leak's own" (seed: Int) {
  var rng = random.new(seed)
  (methane_delay, ethane_delay) = each((0, 0), (rng.below(20), rng.below(20)))
  settings = Settings {
    ..Settings.typical(1000 * methane_delay),
    ethane_delay_ms: 1000 * ethane_delay,
    background_ms: each(30_000, 5000),
  }

  // The gas lasts for any part of the flush.
  gas_until = F64(160 + rng.below(31 + max(methane_delay, ethane_delay)))
  gas = leaking(0.0, [0.0, 1800.0, 1950.0, 2000.0, 2400.0][rng.below(5)], F64(rng.below(60)))
  starts = List.filled_by(4, _ => F64(170 + rng.below(100))) + [380.0]
  found = Street { settings, calibrations: [calibration_told_at(100 + rng.below(220))] }.drive(
    t => {
      if 100.0 <= t <= gas_until { return gas }
      Air {
        methane: passing(starts, t - F64(methane_delay - ethane_delay) / 2.0).methane,
        ethane: passing(starts, t + F64(methane_delay - ethane_delay) / 2.0).ethane,
      }
    }
  )

  expect found.listed().filter(plume => ((plume.ethane_ratio else 0.03) - 0.03).abs() > 1e-9) == []
  expect found.listed().any(plume => plume.peak_ms > 340_000 and plume.source == :pipeline)
}

// Clean air, with a leak of 3 s from each of these times.
fn passing(starts: [F64], t: F64) -> Air {
  leaking(if starts.any(start => start <= t < start + 3.0) { 1000.0 } else { 0.0 })
}

test "a leak that's open when the word comes keeps its ratio, if its background is all clean" {
  // The flush ends at 190 s, and a background is from 41 s to 12 s before its leak.
  (start, source) = each((231, "unsure"), (232, "pipeline"))
  found =
    Street { calibrations: [calibration_told_at(start + 13)] }.drive(t => passing([F64(start)], t))
  expect found.outline() == ["{source} at 42.0{start}"]
}
