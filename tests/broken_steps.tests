// Tests steps in the background that gaps, dropouts or a calibration break.

import random
import ../src/plume { Ending }
import ./street { Air, Calibration, Street, leaking, to_ms }
import ./van { Van }

test "a step levels off though the analyzer pauses or drops out every minute" {
  has_gaps = each(true, false)
  found = Street { seconds: 3600 }.drive(t => {
    second = t.to_int_clamped(0, 3600)
    air = leaking(
      if second == 987 { 1000.0 } else { 0.0 },
      if second < 100 { 2000.0 } else { 2300.0 },
    )
    if has_gaps and second % 60 >= 55 { return Air { ..air, methane: none } }
    if not has_gaps and second % 50 == 49 { Air { ..air, methane: 1800.0 } } else { air }
  })

  expect found.outline()[0] == "pipeline at 42.0987"
  leak = found.sites()[0].plumes[0]
  expect (leak.background_ppb, leak.ethane_ratio) == (2300.0, some(0.03))

  pieces = found.plumes.filter(plume => plume != leak)
  expect pieces.all(plume => plume.end_ms <= 250_000) and pieces.last()?.ending == :leveled_off
}

// A step of 300 ppb from 100 s on, which dips to this level every 50 s.
fn dipping_step(dip_ppb: F64) -> List<(Int, Int, Ending)> {
  found = Street {}.drive(t => {
    step_ppb = if to_ms(t) % 50_000 == 49_000 { dip_ppb } else { 2300.0 }
    leaking(0.0, if t < 100.0 { 2000.0 } else { step_ppb })
  })

  found.plumes.map(plume => (plume.start_ms / 1000, plume.end_ms / 1000, plume.ending))
}

test "a dip that stops within the edge of the old background is clean air, and a deeper one isn't" {
  expect dipping_step(1980.0)
    == List.filled_by(6, at => (100 + 50 * at, 148 + 50 * at, Ending.background))
  expect dipping_step(1979.0) == [(100, 148, :background), (150, 159, :leveled_off)]
}

test "a step that a calibration cuts off isn't a possible step, and is the background after it" {
  found = Street { calibrations: [Calibration { begin: 100, end: 160, told_at: 100 }] }.drive(t => {
    leaking(if t == 250.0 { 500.0 } else { 0.0 }, if t < 70.0 { 2000.0 } else { 2300.0 })
  })

  [step, leak] = found.plumes else panic("there are two plumes")
  expect (step.start_ms, step.end_ms, step.ending) == (70_000, 99_000, :calibration)
  expect (leak.background_ppb, leak.ethane_ratio) == (2300.0, some(0.03))
  expect found.outline() == ["pipeline at 42.0250", "unsure at 42.0070"]
  expect not found.sites()[1].is_possible_step
}

// What the analyzer may read when it fails. A dropout under the floor is refused.
const silences: List<F64?> = [none, 900.0]
const all_faults: List<F64?> = [none, 900.0, 1500.0, 1800.0, 1970.0]

// The analyzer fails again and again, for as long and as often as LIMITS.md allows.
fn with_faults(
  edit rng: random.Rng,
  faults: [F64?],
  step_ms: Int,
  methane_at: fn(F64) -> F64,
) -> Van {
  spare_ms = [1, 1, 30_000][rng.below(3)]
  var fails_at = 30_000 + rng.below(40_000), methane = List<F64?>()
  while methane.size * step_ms < 400_000 {
    time = methane.size * step_ms
    methane.push(methane_at(F64(time) / 1000.0))
    if time < fails_at { continue }

    most = 10_000 / step_ms - 1
    count = if rng.below(2) == 0 { most } else { 1 + rng.below(most) }
    methane.grow_by(count, faults[rng.below(faults.size)])
    fails_at = (methane.size - 1) * step_ms + 30_000 + rng.below(spare_ms)
  }

  Street { step_ms }.drive(t => { Air { methane: methane[to_ms(t) / step_ms], ethane: 2.0 } })
}

test "whatever short gaps and dropouts break a step, it's the background within 150 s" (seed: Int) {
  var rng = random.new(seed), noise = random.stream(seed, 1)
  step_at = 100.0 + 60.0 * rng.float()
  step_ppb = [200.0, 300.0, 800.0, 2900.0][rng.below(4)]

  // The roughest air is steady, but has no lulls, and isn't level enough for long dropouts.
  (spread_ppb, faults) = each((0.0, all_faults), (12.0, all_faults), (90.0, silences))
  found = with_faults(edit rng, faults, [1000, 1000, 500, 100][noise.below(4)], t => {
    if t < step_at { 2000.0 } else { 2000.0 + step_ppb + spread_ppb * noise.float() }
  })

  expect found.plumes.filter(plume => F64(plume.end_ms) > 1000.0 * (step_at + 150.0)) == []
  expect found.plumes.last()?.ending == :leveled_off
  expect found.plumes.all(plume => plume.background_ppb <= 2000.0)
}

test "however it's broken, gas that's gusty or above the ambient limit never levels off" (
  seed: Int,
) {
  var rng = random.new(seed)
  (level_ppb, gust_ppb) = each((5001.0, 0.0), (3000.0, 100.0))
  found = with_faults(edit rng, all_faults, 1000, t => if t < 100.0 {
    2000.0
  } else {
    level_ppb + gust_ppb * t.sin()
  })

  expect found.plumes.all(plume => plume.ending != :leveled_off and plume.background_ppb <= 2000.0)
  expect found.plumes.last() is some(last) and last.end_ms >= 390_000
}
