// Tests zero gas that's still washing out when its calibration's flush is over.

import ./street { Street, leaking }

// The methane around a calibration with zero gas, which fades with this time constant.
fn washing_out(t: F64, fade_seconds: F64 = 20.0) -> F64 {
  if t < 100.0 { 2000.0 } else { 2000.0 - 2000.0 * (min(0.0, 160.0 - t) / fade_seconds).exp() }
}

test "two readings that are a little off don't make a wash-out a plume, or a leak a sewer" {
  has_leak = each(false, true)
  found = Street { step_ms: 100, told_at: 100 }.drive(t => {
    error = if t == 190.1 { 11.0 } else if t == 190.2 { -11.0 } else { 0.0 }
    leaking(if has_leak and 270.0 <= t < 273.0 { 500.0 } else { 0.0 }, washing_out(t) + error)
  })

  if has_leak {
    expect found.peaks_ms() == [272_900] and found.outline() == ["pipeline at 42.0273"]
  } else {
    expect found.plumes == []
  }
}

test "a leak in a wash-out isn't followed by a false plume" {
  found = Street { told_at: 100 }.drive(t => {
    leaking(if t == 200.0 { 500.0 } else { 0.0 }, washing_out(t))
  })

  expect found.peaks_ms().filter(time => time != 200_000) == []
}

test "that leak is found if the zero gas was gone at once" {
  found = Street { told_at: 100 }.drive(t => {
    leaking(if t == 200.0 { 500.0 } else { 0.0 }, if 100.0 <= t <= 160.0 { 0.0 } else { 2000.0 })
  })

  expect found.outline() == ["pipeline at 42.0200"]
}
