// Tests plumes whose background was learned before their calibration was made known.

import ./street { Air, Street, leaking }

fn lean_standard(t: F64) -> Air {
  leak_ppb = if [195.0, 205.0, 300.0].has(t) { 1000.0 } else { 0.0 }
  leaking(leak_ppb, if 100.0 <= t <= 160.0 { 1800.0 } else { 2000.0 })
}

test "a leak that's measured from a calibration's methane is unsure" {
  found = Street { told_at: each(225, 245) }.drive(lean_standard)
  expect found.plumes.filter(p => p.peak_ms == 205_000).map(p => p.ethane_ratio) == [none]
  expect found.outline() == ["pipeline at 42.0300", "unsure at 42.0205"]
}

fn ethane_standard(t: F64) -> Air {
  leak_ppb = if 197.0 <= t <= 200.0 { 1000.0 } else { 0.0 }
  leaking(leak_ppb, ethane: if 100.0 <= t <= 180.0 { 50.0 } else { 2.0 })
}

test "a leak that's measured from a calibration's ethane is unsure" {
  expect Street { told_at: 210 }.drive(ethane_standard).outline() == ["unsure at 42.0197"]
}

test "with word in time, those leaks are pipeline" {
  expect Street { told_at: 100 }.drive(lean_standard).outline()
    == ["pipeline at 42.0195", "pipeline at 42.0205", "pipeline at 42.0300"]

  found = Street { told_at: 100 }.drive(ethane_standard)
  expect found.outline() == ["pipeline at 42.0197"] and found.plumes[0].ethane_ratio == 0.03
}
