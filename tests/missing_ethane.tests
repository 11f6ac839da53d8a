// Tests the ratios of plumes that are missing some of their ethane readings.

import ./street { Air, Street, leaking }

// The ratio of a sharp peak on a broad base, which has no ethane from `first` to `last`.
fn ratio_without(first: F64, last: F64) -> F64? {
  found = Street {}.drive(t => {
    air = leaking(
      if 100.0 <= t <= 103.0 { 2000.0 } else if 93.0 <= t <= 110.0 { 150.0 } else { 0.0 }
    )
    if first <= t <= last { Air { ..air, ethane: none } } else { air }
  })

  [plume] = found.plumes else panic("the leak is one plume")
  plume.ethane_ratio
}

test "a sharp peak whose ethane is all missing has no ratio, though its broad base has ethane" {
  expect ratio_without(100.0, 103.0) == none
}

test "one missing reading in that peak leaves the ratio as it was" {
  expect ratio_without(101.0, 101.0) == 0.03
}
