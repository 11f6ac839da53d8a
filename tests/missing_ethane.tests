// Tests the ratios of plumes that are missing some of their ethane readings.

import random
import ./street { Air, BriefLeak, Street, leaking }

// The ratio of a sharp peak on a broad base, which has no ethane from `first` to `last`.
fn ratio_without(first: F64, last: F64) -> F64? {
  found = Street {}.drive(t => {
    air = leaking(
      if 100.0 <= t <= 103.0 { 2000.0 } else if 93.0 <= t <= 110.0 { 150.0 } else { 0.0 }
    )
    if first <= t <= last { Air { ..air, ethane: none } } else { air }
  })

  [plume] = found.plumes else panic("the leak is one plume")
  plume.ethane_ratio
}

test "a sharp peak whose ethane is all missing has no ratio, though its broad base has ethane" {
  expect ratio_without(100.0, 103.0) == none
}

test "one missing reading in that peak leaves the ratio as it was" {
  expect ratio_without(101.0, 101.0) == 0.03
}

test "a peak's missing ethane counts as missing, though the methane after it is missing too" {
  found = Street {}.drive(t => {
    air = leaking(if t == 100.0 { 2000.0 } else if 93.0 <= t <= 110.0 { 150.0 } else { 0.0 })
    if t == 100.0 { return Air { ..air, ethane: none } }
    if t == 101.0 { Air { ..air, methane: none } } else { air }
  })

  expect found.plumes.map(plume => plume.ethane_ratio) == [none]
}

test "whatever the shapes and the missing ethane, a ratio is unknown or within half of the truth" (
  seed: Int,
) {
  var rng = random.new(seed)
  (methane_ms, offset_ms) = each((1000, 0), (100, 100 * rng.below(10)), (1000, 100 * rng.below(10)))

  // Ethane that's read between two methane readings can only match gas that's smooth there.
  is_smooth = offset_ms % methane_ms > 0

  // They make peaks on bases, shoulders, and small plumes beside large ones.
  leaks = List.filled_by(1 + rng.below(5), _ => BriefLeak {
    start: 40.0 + 20.0 * rng.float(),
    seconds: F64(rng.below([3, 20][rng.below(2)]) + if is_smooth { 6 } else { 2 }),
    height_ppb: [120.0, 150.0, 500.0, 2000.0, 20_000.0][rng.below(5)],
    is_flat: not is_smooth and rng.below(2) == 0,
  })

  // The ethane is read once a second, and may begin just before the leaks.
  missing_percent = each(10, 40, 70)
  begins_at = F64(rng.below(2) * (35 + rng.below(15)))
  var read_at = List<Int>()
  found = Street { seconds: 90, step_ms: 100 }.drive(t => {
    time = (t * 1000.0).round().to_int_clamped(0, 90_000)
    air = leaking(leaks.sum(leak => leak.ppb_at(t)))
    has_ethane = time % 1000 == offset_ms and t >= begins_at and rng.below(100) >= missing_percent
    if has_ethane { read_at.push(time) }
    Air {
      methane: if time % methane_ms == 0 { air.methane } else { none },
      ethane: if has_ethane { air.ethane } else { none },
    }
  })

  for plume in found.plumes {
    ratio = plume.ethane_ratio else continue

    // Ethane that's read on each side of every methane reading is used as it is.
    around = read_at.count(time => plume.start_ms - 1000 < time < plume.end_ms + 1000)
    if methane_ms == 1000 and around == plume.reading_count + 1 { continue }
    expect 0.015 < ratio < 0.045
  }
}
