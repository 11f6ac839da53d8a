// Tests the ratios of plumes that are missing some of their ethane readings.

import random
import ../src/plume { Plume }
import ../src/settings { Settings }
import ./by_hand { hose_ms, one_plume, start }
import ./leak { Leak }
import ./street { Air, Street, leaking, to_ms }
import ./van { Entry, Van, drive }

// The ratio of a sharp peak on a broad base, which has no ethane from `first` to `last`.
fn ratio_without(first: F64, last: F64) -> F64? {
  found = Street {}.drive(t => {
    air = leaking(
      if 100.0 <= t <= 103.0 { 2000.0 } else if 93.0 <= t <= 110.0 { 150.0 } else { 0.0 }
    )
    if first <= t <= last { Air { ..air, ethane: none } } else { air }
  })

  [plume] = found.plumes else panic("the leak is one plume")
  plume.ethane_ratio
}

test "a sharp peak whose ethane is all missing has no ratio, though its broad base has ethane" {
  expect ratio_without(100.0, 103.0) == none
}

test "one missing reading in that peak leaves the ratio as it was" {
  expect ratio_without(101.0, 101.0) == 0.03
}

// A peak of two readings on that base, which has no ethane for those two.
fn peak_without_ethane(peak_ppb: F64) -> Plume {
  found = Street {}.drive(t => {
    if 100.0 <= t <= 101.0 { return Air { ..leaking(peak_ppb), ethane: none } }
    leaking(if 93.0 <= t <= 110.0 { 150.0 } else { 0.0 })
  })

  [plume] = found.plumes else panic("the leak is one plume")
  plume
}

test "a ratio is given until missing ethane could have put it out by half" {
  kept = peak_without_ethane(1450.0)
  expect kept.ethane_ratio == 81.0 / 5300.0 and kept.source == :pipeline
  doubted = peak_without_ethane(1500.0)
  expect doubted.ethane_ratio == none and doubted.source == :unsure
}

test "a peak's missing ethane counts as missing, though the methane after it is missing too" {
  found = Street {}.drive(t => {
    air = leaking(if t == 100.0 { 2000.0 } else if 93.0 <= t <= 110.0 { 150.0 } else { 0.0 })
    if t == 100.0 { return Air { ..air, ethane: none } }
    if t == 101.0 { Air { ..air, methane: none } } else { air }
  })

  expect found.plumes.map(plume => plume.ethane_ratio) == [none]
}

test "whatever the shapes and the missing ethane, a ratio is unknown or within half of the truth" (
  seed: Int,
) {
  var rng = random.new(seed)
  (methane_ms, offset_ms) = each((1000, 0), (100, 100 * rng.below(10)), (1000, 100 * rng.below(10)))

  // Ethane that's read between two methane readings can only match gas that's smooth there.
  is_smooth = offset_ms % methane_ms > 0

  // They make peaks on bases, shoulders, and small plumes beside large ones.
  leaks = List.filled_by(1 + rng.below(5), _ => Leak {
    start_ms: to_ms(40.0 + 20.0 * rng.float()),
    length_ms: 1000 * (rng.below([3, 20][rng.below(2)]) + if is_smooth { 6 } else { 2 }),
    height_ppb: [120.0, 150.0, 500.0, 2000.0, 20_000.0][rng.below(5)],
    is_flat: not is_smooth and rng.below(2) == 0,
  })

  // The ethane is read once a second, and may begin just before the leaks.
  missing_percent = each(10, 40, 70)
  begins_at = F64(rng.below(2) * (35 + rng.below(15)))
  var read_at = List<Int>()
  found = Street { seconds: 90, step_ms: 100 }.drive(t => {
    time = to_ms(t)
    air = leaking(leaks.sum(leak => leak.ppb_at(time)))
    has_ethane = time % 1000 == offset_ms and t >= begins_at and rng.below(100) >= missing_percent
    if has_ethane { read_at.push(time) }
    Air {
      methane: if time % methane_ms == 0 { air.methane } else { none },
      ethane: if has_ethane { air.ethane } else { none },
    }
  })

  for plume in found.plumes {
    ratio = plume.ethane_ratio else continue

    // Ethane that's read on each side of every methane reading is used as it is.
    around = read_at.count(time => plume.start_ms - 1000 < time < plume.end_ms + 1000)
    if methane_ms == 1000 and around == plume.reading_count + 1 { continue }
    expect 0.015 < ratio < 0.045
  }
}

// The ratio of the one plume, if its ethane is a 32nd of its methane, over a background of 2 ppb.
// The ethane analyzer has its own delay, and gives no reading for air of the `silent` seconds.
fn ratio_of_one_plume(delay_seconds: Int, silent: [Int] = []) -> F64? {
  settings = Settings {
    ..Settings.typical(hose_ms),
    ethane_delay_ms: delay_seconds * 1000,
    max_gap_ms: 1000,
  }

  var van = Van(settings, is_live: false)
  van.play(one_plume())
  for inlet in 0..70 {
    if silent.has(inlet) { continue }
    excess = match inlet {
      56 | 58 => 500.0
      57 => 1000.0
      else => 0.0
    }

    van.push((inlet + delay_seconds) * 1000, :ethane(2.0 + excess / 32.0))
  }

  van.finish()[0].ethane_ratio
}

test "ethane is lined up by its own delay, and measured from its own background" {
  expect ratio_of_one_plume(each(0, 4, 9)) == 0.03125
}

test "the ratio is unknown without ethane for the background and for half of the plume" {
  expect ratio_of_one_plume(4, [57]) == 0.03125
  expect ratio_of_one_plume(4, [56, 57]) is none
  expect ratio_of_one_plume(4, List.filled_by(56, second => second)) is none
  expect ratio_of_one_plume(4, List.filled_by(70, second => second)) is none
}

test "a plume that falls between two ethane readings has no ratio" {
  var van = start()
  van.play(one_plume())
  for second in 0..70 {
    if second is not 60..=62 { van.push(second * 1000, :ethane(2.0)) }
  }

  expect van.finish()[0].ethane_ratio == none
}

test "a plume has a ratio though the ethane began only a few seconds before it" {
  expect ratio_of_one_plume(4, List.filled_by(48, second => second)) == 0.03125
}

// A minute in which the van passes a pipeline leak of 3% ethane, with ethane at just these times.
fn pipeline_ratio(peak_ms: Int, spread_ms: Int, methane_step_ms: Int, ethane_times: [Int]) -> F64? {
  var entries = ethane_times.map(time => {
    Entry { time, input: :ethane(2.0 + 30.0 * bell(time - peak_ms, spread_ms)) }
  })

  for time in 0..60_000 by methane_step_ms {
    entries.push(Entry { time, input: :methane(2000.0 + 1000.0 * bell(time - peak_ms, spread_ms)) })
  }

  [plume] = drive(entries).plumes else panic("the leak is one plume")
  plume.ethane_ratio
}

fn bell(offset_ms: Int, spread_ms: Int) -> F64 {
  (-0.5 * (F64(offset_ms) / F64(spread_ms)).powi(2)).exp()
}

test "whichever ethane readings are missing, pipeline gas never looks like sewer gas" (seed: Int) {
  var rng = random.new(seed)
  first_ms = rng.below(1000)
  missing_percent = each(0, 20, 50, 80)
  times = List
    .filled_by(60, second => first_ms + second * 1000)
    .filter(_ => rng.below(100) >= missing_percent)
  ratio = pipeline_ratio(40_000 + rng.below(1000), 700 + rng.below(3000), each(100, 1000), times)

  if ratio is some(known) { expect 0.015 < known < 0.045 }
  if missing_percent == 0 { expect ratio is some(known) and 0.027 < known < 0.033 }
}

test "a plume has its ratio if any of the clean air before it has ethane" {
  // The plume's lead begins after second 37.
  first = each(0..=37)
  times = List.filled_by(60 - first, at => (first + at) * 1000)
  expect pipeline_ratio(40_000, 1000, each(100, 1000), times) is some(ratio)
    and 0.027 < ratio < 0.033
}

test "readings that are missing from a leak don't change its ratio" {
  found = Street { seconds: 300 }.drive(t => {
    if t == 102.0 or t == 103.0 { return Air { methane: none, ethane: none } }
    leaking(if 100.0 <= t <= 104.0 { 500.0 } else { 0.0 })
  })

  expect found.plumes.map(p => (p.area_ppb_s, p.ethane_ratio)) == [(2500.0, some(0.03))]
}
