// Tests steps in the background that gaps or dropouts keep breaking.

import ./street { Air, Street, leaking }

test "a step levels off though the analyzer pauses or drops out every minute" {
  has_gaps = each(true, false)
  found = Street { seconds: 3600 }.drive(t => {
    second = t.to_int_clamped(0, 3600)
    air = leaking(
      if second == 987 { 1000.0 } else { 0.0 },
      if second < 100 { 2000.0 } else { 2300.0 },
    )
    if has_gaps and second % 60 >= 55 { return Air { ..air, methane: none } }
    if not has_gaps and second % 50 == 49 { Air { ..air, methane: 1800.0 } } else { air }
  })

  expect found.outline()[0] == "pipeline at 42.0987"
  leak = found.sites[0].plumes[0]
  expect (leak.background_ppb, leak.ethane_ratio) == (2300.0, some(0.03))

  pieces = found.plumes.filter(plume => plume != leak)
  expect pieces.all(plume => plume.end_ms <= 250_000) and pieces.last()?.ending == :leveled_off
}
