// Tests the rules on whole drives, which are generated.

import random
import ../plumes { Refusal }
import ../src/location { Location }
import ../src/plume { Plume }
import ../src/settings { Settings }
import ./by_hand { level, methane_in }
import ./random_drive { Drive, random_drive }
import ./van { Entry, Input, Van, drive }

const day_ms = 86_400_000

test "the reports don't depend on how the streams are interleaved" (seed: Int) {
  Drive { settings, entries } = random_drive(seed)
  expected = drive(entries, settings, is_live: false).plumes
  expect expected.size >= 5

  // Every other stream is as late as it may be, or else comes first.
  late = entries.sorted_by(entry => {
    if entry.input is :methane(_) { (entry.time, 0) } else { (entry.time + settings.max_lag_ms, 1) }
  })

  expect drive(late, settings).plumes == expected
  expect drive(entries, settings).plumes == expected
  expect drive(entries.sorted_by(entry => entry.input is :methane(_)), settings).plumes == expected
}

test "without a receiver, the same plumes are reported with no location or size" (seed: Int) {
  Drive { settings, entries } = random_drive(seed)
  blind = entries.filter(entry => entry.input is not :fix(_, _) | :no_fix)
  expect drive(blind, settings).plumes == drive(entries, settings).plumes
    .map(plume => Plume { ..plume, location: none, size_ppb_m: none })
}

// The van drives straight at a steady speed, so where it was at any time is known exactly.
fn latitude_at(time: Int) -> F64 { 40.0 + F64(time) * 2e-7 }
fn longitude_at(time: Int) -> F64 { -70.0 - F64(time) * 1e-7 }

test "a leak is placed where the van passed it, whatever the hose's delay and the fixes" (
  seed: Int,
) {
  var rng = random.new(seed), entries = List<Entry>(), positions = List<(Int, Bool)>()
  settings = Settings.typical(rng.below(30_000))
  leaks = List.filled_by(20, at => 40_000 + at * 20_000 + 250 * rng.below(20))
  for time in 0..480_000 by 250 {
    excess = leaks.sum(leak => max(0, 900 - (time - leak).abs() / 2))
    entries.push(Entry {
      time: time + settings.methane_delay_ms,
      input: :methane(F64(2000 + excess)),
    })
  }

  var time = 0
  while time < 480_000 {
    has_fix = rng.below(8) > 0
    input: Input = if has_fix { :fix(latitude_at(time), longitude_at(time)) } else { :no_fix }
    entries.push(Entry { time, input })
    positions.push((time, has_fix))
    time += 250 * (1 + rng.below(24))
  }

  plumes = drive(entries.sorted_by(entry => entry.time), settings).plumes
  expect plumes.map(plume => plume.peak_ms) == leaks
  for at, leak in leaks {
    (before, has_fix_before) = positions[positions.count(each => each.0 <= leak) - 1]
    (after, has_fix_after) = positions[positions.count(each => each.0 < leak)]
    location = plumes[at].location
    expect (location is not none) == (has_fix_before and has_fix_after and after - before <= 5000)
    if location is some(found) {
      expect (found.latitude - latitude_at(leak)).abs() < 1e-12
      expect (found.longitude - longitude_at(leak)).abs() < 1e-12
    }
  }
}

// The van's speed by the last position at or before this time, and the next one.
fn speed_at(positions: [Entry], time: Int, settings: Settings) -> F64? {
  before = try positions.last_where(entry => entry.time <= time)
  after = try positions.first_where(entry => entry.time > time)
  if after.time - before.time > settings.max_gap_ms { return none }
  (try location_of(before)).meters_to(try location_of(after))
    / (F64(after.time - before.time) / 1000.0)
}

fn location_of(entry: Entry) -> Location? {
  if entry.input is :fix(latitude, longitude) { Location { latitude, longitude } } else { none }
}

test "a size takes each reading at the speed that the van had when its air entered the hose" (
  seed: Int,
) {
  // The methane is read every 250 ms, and the air has a leak of three readings every 2 s.
  Drive { settings, entries } = random_drive(seed)
  heights = [300, 900, 500]
  methane = List.filled_by(720, at => Entry {
    time: at * 250,
    input: :methane(F64(2000 + (heights.get(at % 8 - 4) else 0))),
  })

  positions = entries.filter(entry => entry.input is :fix(_, _) | :no_fix)
  plumes = drive((positions + methane).sorted_by(entry => entry.time), settings).plumes
  expect plumes.size == 90 and plumes.any(plume => plume.size_ppb_m is not none)
  for plume in plumes {
    parts = List.filled_by(3, at => {
      speed_at(positions, plume.start_ms + at * 250, settings)
        .map(speed => speed * F64(heights[at]) * 0.25)
    })

    expect (plume.size_ppb_m is none) == parts.has(none)
    if plume.size_ppb_m is some(size) {
      expect (size / parts.filter_map(part => part).sum() - 1.0).abs() < 1e-12
    }
  }
}

// Five minutes of ethane, which is read this long after each second.
fn ethane_each_second(offset_ms: Int, ppb_at: fn(Int) -> F64) -> List<Entry> {
  List.filled_by(300, t => Entry { time: t * 1000 + offset_ms, input: :ethane(ppb_at(t)) })
}

test "a plume of one reading has a ratio from the ethane on each side of it" {
  height_ppb = each(300.1, 300.2)
  methane = methane_in(0, 300, t => if t == 100 { 2000.0 + height_ppb } else { 2000.0 })
  ethane = ethane_each_second(500, t => if t is 99 | 100 { 11.0 } else { 2.0 })
  plumes = drive(ethane + methane).plumes
  expect plumes.size == 1
  expect plumes[0].ethane_ratio is some(ratio) and (ratio - 9.0 / height_ppb).abs() < 1e-12
}

test "sewer gas has a ratio of zero, though the ethane is noisy" {
  methane = methane_in(0, 300, t => if t is 100..=102 { 2300.0 } else { 2000.0 })
  ethane = ethane_each_second(0, t => F64(3 * (t % 3) - 1))
  expect drive(ethane + methane).plumes.map(p => p.ethane_ratio) == [some(0.0)]
}

test "a leak in air that's just over the ambient limit still has a ratio" {
  methane = methane_in(0, 300, t => if t == 100 { 6000.0 } else { 5010.0 })
  ethane = ethane_each_second(0, t => if t == 100 { 32.0 } else { 2.0 })
  expect drive(ethane + methane).plumes.map(p => (p.background_ppb, p.ethane_ratio))
    == [(5000.0, some(0.03))]
}

test "what the analyzers read during a calibration changes no report" (seed: Int) {
  // With no floor, the zero gas is accepted.
  Drive { settings: drawn, entries } = random_drive(seed)
  settings = Settings { ..drawn, ambient_floor_ppb: 0 }
  gas = each(0.5, 80_000.0)
  linger_ms = max(settings.methane_delay_ms, settings.ethane_delay_ms) + settings.flush_ms

  var spoiled_until = -1, changed = copy entries
  for edit entry in changed {
    match entry.input {
      :begin_calibration => spoiled_until = Int.max_value()
      :end_calibration => spoiled_until = entry.time + linger_ms
      :methane(_) if entry.time <= spoiled_until => entry.input = :methane(gas)
      :ethane(_) if entry.time <= spoiled_until => entry.input = :ethane(gas)
      else => {}
    }
  }

  expect drive(changed, settings).plumes == drive(entries, settings).plumes
}

test "a plume's readings are its own, and none that's clearly high is left out" (seed: Int) {
  Drive { settings, entries } = random_drive(seed)

  // It starts in clean air, and is never calibrated, and every reading is clean or well up.
  lead_in = level(0, 60, 2000.0)
  methane = lead_in + entries.filter_map(entry => {
    :methane(ppb) = entry.input else return none
    Entry { time: entry.time + 60_000, input: :methane(if ppb > 2200.0 { ppb } else { 2000.0 }) }
  })

  plumes = drive(methane, settings).plumes
  for entry in methane {
    inlet = entry.time - settings.methane_delay_ms
    owners = plumes.count(plume => plume.start_ms <= inlet <= plume.end_ms)
    expect owners == Int(entry.input != :methane(2000.0))
  }

  expect plumes.sum(plume => plume.reading_count)
    == methane.count(entry => entry.input != :methane(2000.0))
  expect plumes.all(plume => plume.background_ppb == 2000.0)
}

test "a deep dropout in a leak doesn't make two reports of it" {
  entries = methane_in(0, 300, t => match t {
    102 => 5.0
    100..=104 => 2900.0
    else => 2000.0
  })

  var van = Van()
  refused = van.try_each(entries)
  _ = van.finish()
  expect van.plumes.map(p => (p.start_ms, p.end_ms, p.reading_count, p.area_ppb_s))
    == [(100_000, 104_000, 4, 4500.0)]
  expect refused == [(entries[102], Refusal.bad_concentration)]
}

test "one reading that's stamped a week late costs no other" {
  var entries = List<Entry>()
  for t in 0..300 {
    entries.push(Entry { time: t * 1000, input: :methane(if t == 100 { 2900.0 } else { 2000.0 }) })
    entries.push(Entry { time: t * 1000, input: :fix(42.0 + F64(t) / 10_000.0, -71.0) })
  }

  // It's the methane of second 50, or the fix.
  wild = 2 * 50 + each(0, 1)
  entries[wild].time += 7 * day_ms
  var van = Van()
  refused = van.try_each(entries)
  _ = van.finish()
  expect van.plumes.map(plume => (plume.peak_ms, plume.location))
    == [(100_000, some(Location { latitude: 42.01, longitude: -71.0 }))]
  expect refused == [(entries[wild], Refusal.bad_time)]
}

const inputs: List<Input> = [
  :methane(2000.0),
  :ethane(2.0),
  :fix(42.0, -71.0),
  :no_fix,
  :begin_calibration,
  :end_calibration,
]

test "a time of any kind may be a day after the latest of any kind, and no more" {
  first = inputs[each(0..6)]
  second = inputs[each(0..6)]
  if first == second and first is :begin_calibration | :end_calibration { return }

  // The very first time can be anything.
  start = each(0, 1_800_000_000_000)
  var van = Van(is_live: false), latest = start
  if first == :end_calibration or (second == :end_calibration and first != :begin_calibration) {
    van.push(start, :begin_calibration)
    latest += 5000
  }

  van.push(latest, first)
  expect van.push(latest + day_ms + 1, second) fails :bad_time
  expect van.push(latest + day_ms, second) succeeds
}

// A call that should be refused just after one with this time, and why.
fn bad_entry(edit rng: random.Rng, latest: Int) -> (Entry, Refusal) {
  if rng.below(2) == 0 {
    dropout = Entry { time: latest + rng.below(day_ms), input: :methane(1500.0 * rng.float()) }
    return (dropout, :bad_concentration)
  }

  time = latest + day_ms + 1 + rng.below(2) * rng.below(7 * day_ms)
  (Entry { time, input: inputs[rng.below(inputs.size)] }, :bad_time)
}

test "a drive with bad readings gives the reports of the same drive without them" (seed: Int) {
  Drive { settings, entries } = random_drive(seed)
  var rng = random.new(seed), damaged = List<Entry>(), refused = List<(Entry, Refusal)>()
  for entry in entries {
    damaged.push(entry)
    if rng.below(10) > 0 { continue }
    (bad, why) = bad_entry(edit rng, entry.time)
    damaged.push(bad)
    refused.push((bad, why))
  }

  var van = Van(settings)
  expect van.try_each(damaged) == refused
  _ = van.finish()
  expect van.plumes == drive(entries, settings).plumes
}

test "any calls, with any numbers, are taken or refused" (entries: List<Entry>, delay: u16) {
  var van = Van(Settings.typical(delay), is_live: false)
  for entry in entries {
    van.push(entry.time, entry.input) catch _ {}
    _ = van.survey.next_plume()
  }

  for plume in van.finish() {
    expect plume.area_ppb_s > 0.0 and plume.area_ppb_s.is_finite()
  }

  expect van.sites().all(site => (site.size_ppb_m else 0.0).is_finite())
}
