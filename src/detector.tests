import random
import ./settings { Settings }

// Stands for a second with no reading.
const missing = -9999

// Runs a minute of air at 2,000 ppb, and then from time 0 one reading a second, each this far above
// that.
fn detect(excesses: [Int]) -> List<Plume> {
  var detector = Detector.new(Settings.typical(0)), plumes = List<Plume>()
  for at, excess in List.filled(60, 0) + excesses {
    if excess == missing { continue }
    sample = Sample { time: (at - 60) * 1000, weight_ms: 1000, methane: (2000 + excess) * 1000 }
    if detector.add(sample) is some(plume) { plumes.push(plume) }
  }

  if detector.flush(:finish) is some(plume) { plumes.push(plume) }
  plumes
}

// Each plume's first and last second, and why it ended.
fn outline(excesses: [Int]) -> Text {
  detect(excesses).map(p => "{p.start_ms / 1000}-{p.end_ms / 1000} {p.ending}").join(", ")
}

test "a plume is measured from edge to edge" {
  expect detect([20, 50, 400, 400, 30, 20]) == [
    Plume {
      start_ms: 1000,
      peak_ms: 2000,
      end_ms: 4000,
      reading_count: 4,
      location: none,
      background_ppb: 2000.0,
      peak_excess_ppb: 400.0,
      area_ppb_s: 880.0,
      ethane_ratio: none,
      ending: :background,
      size_ppb_m: none,
      source: :unsure,
    },
  ]
}

test "a rise has to reach the threshold" {
  expect outline([0, 99, 0]) == ""
  expect outline([0, 100, 0]) == "1-1 background"
}

test "a plume that's open at the finish is reported" {
  expect outline([0, 500, 600]) == "1-2 finish"
}

test "a lead and a tail are cut to the skirt" {
  expect outline(List.filled(15, 50) + [500] + List.filled(15, 50)) == "5-25 background"
}

test "a dropout isn't followed by a plume" { expect outline([0, -1999, -1999, 0, 0]) == "" }

test "low air becomes the background once it has lasted over 10 s" {
  expect outline(List.filled(10, -400) + [0, 0]) == ""
  expect outline(List.filled(11, -400) + [0, -400]) == "11-11 background"
}

test "the background follows a fall that tails off" {
  plumes = detect([-400, -600, -700, -750, -780] + List.filled(10, -800) + [-300, -800])
  expect plumes.map(plume => plume.background_ppb) == [1200.0]
}

test "a drift of 2 ppb a second, up or down, isn't a plume" {
  rate = each(2, -2)
  expect outline(List.filled_by(900, at => at * rate)) == ""
}

test "a plume on a rising background ends, and the next is measured against the new level" {
  plumes = detect(List.filled_by(600, at => at + if at % 200 is 100..=119 { 1000 } else { 0 }))
  expect plumes.map(plume => plume.peak_ms / 1000) == [119, 319, 519]
  expect plumes.all(plume => plume.ending == :background and plume.peak_excess_ppb < 1050.0)
}

// The air climbs 2 ppb a second for 400 s, and these excesses are added to it from 100 s on.
fn on_climb(excesses: [Int]) -> List<Int> {
  List.filled_by(400, at => 2 * at + (excesses.get(at - 100) else 0))
}

test "a plume on a climb ends where the air is calm again" {
  expect outline(on_climb([500])) == "90-101 background"
  expect outline(on_climb(List.filled(30, 500))) == "90-130 background"
}

test "a climb that begins with a plume doesn't creep up into another" {
  excesses = List.filled_by(400, at => 2 * at + if at < 30 { 500 } else { 0 })
  expect outline(excesses) == "0-39 background"
}

test "a small flat plume soon after another isn't taken for drift" {
  expect outline([900, 0, 0] + List.filled(40, 110) + [0]) == "0-0 background, 3-42 background"
}

test "a plume's flat shoulder isn't taken for drift" {
  expect outline([50, 900] + List.filled(40, 110) + [0]) == "0-41 background"
}

test "a lull in a long wait in gas isn't taken for drift" {
  gusty = List.filled_by(200, at => 400 + at % 2 * 200)
  excesses = List.filled(12, 50) + gusty + List.filled(15, 400) + gusty + [0]
  expect outline(excesses) == "2-426 background"
}

test "plumes that fill most of the time leave the background alone" {
  plumes = detect(List.filled_by(1000, at => if at % 50 == 49 { 0 } else { 3000 }))
  expect plumes.size == 20 and plumes.all(plume => plume.background_ppb == 2000.0)
}

test "a valley splits a rise if it's at most half of the lower peak" {
  expect outline([1000, 300, 600, 0]) == "0-1 valley, 2-2 background"
  expect outline([1000, 301, 600, 0]) == "0-2 background"
  expect outline([600, 300, 1000, 0]) == "0-1 valley, 2-2 background"
  expect outline([600, 301, 1000, 0]) == "0-2 background"
}

test "the split is after the first of the lowest readings" {
  expect outline([900, 400, 200, 200, 300, 500, 900, 0]) == "0-2 valley, 3-6 background"
}

test "a bump on a tail that doesn't reach the threshold isn't a plume" {
  expect outline([1000, 25, 99, 0]) == "0-2 background"
}

test "a shallow dip is forgotten once a higher peak follows it" {
  expect outline([300, 200, 1000, 700, 900, 0]) == "0-4 background"
}

test "three overlapping rises share out their readings and their area" {
  plumes = detect([500, 100, 2000, 400, 800, 100, 0])
  expect plumes.map(plume => plume.reading_count) == [2, 2, 2]
  expect plumes.map(plume => plume.area_ppb_s) == [600.0, 2400.0, 900.0]
}

test "a lasting step is reported once, and later plumes are measured from it" {
  excesses = List.filled(200, 300) + [500, 300]
  expect outline(excesses) == "0-59 leveled_off, 200-200 background"
  expect detect(excesses).map(plume => plume.background_ppb) == [2000.0, 2300.0]
}

// Air this far up, with a gust or a leak of 500 for the last `high` seconds of each `period`.
fn interrupted(level: Int, period: Int, high: Int) -> List<Int> {
  List.filled_by(300, at => level + if at % period >= period - high { 500 } else { 0 })
}

test "a step levels off although leaks split it" {
  expect outline(interrupted(300, 25, 1))
    .starts_with("0-25 valley, 26-60 leveled_off, 74-74 background")
}

test "a step on a drift levels off" {
  rate = each(2, -2)
  expect outline(List.filled_by(300, at => 800 + at * rate)) == "0-50 leveled_off"
}

test "a step that's slow to reach the threshold levels off 60 s after it does" {
  expect outline(List.filled(20, 96) + List.filled(61, 101) + [500, 101])
    == "10-79 leveled_off, 81-81 background"
}

test "a step that hovers at the threshold is reported once" {
  expect outline(List.filled_by(300, at => if at % 15 == 0 { 101 } else { 96 }))
    == "0-10 leveled_off"
}

test "a step that a falling drift takes back under the threshold is reported once" {
  expect outline(List.filled_by(300, at => -at + if at < 100 { 0 } else { 170 }))
    == "100-154 background"
}

test "a slow tail on level air doesn't restart the background" {
  plumes = detect([900] + List.filled(12, 80) + [500, 0])
  expect plumes.map(plume => plume.background_ppb) == [2000.0, 2000.0]
}

test "a tail becomes the background at once, unless it's still falling faster than a drift" {
  (tail, background_ppb) = each(
    (List.filled(11, 56), 2056.0),
    (List.filled_by(11, at => 97 - 3 * at), 2067.0),
    (List.filled_by(11, at => 96 - 4 * at), 2000.0),
  )

  expect detect([130, 100] + tail + [500]).map(p => p.background_ppb) == [2000.0, background_ppb]
}

test "gas with short lulls, or long gusts between them, never levels off" {
  gusty = List.filled_by(300, at => 1000 + if at % 40 < 15 { 0 } else { 100 + at % 2 * 100 })
  expect outline(each(interrupted(1000, 12, 2), gusty) + [0]) == "0-299 background"
}

test "lulls above the ambient limit never level off" {
  expect outline(interrupted(3001, 40, 1) + [0]) == "0-299 background"
}

test "a step under the threshold is just followed" {
  plumes = detect(List.filled(200, 90) + [500, 90])
  expect plumes.map(plume => plume.background_ppb) == [2090.0]
}

test "waiting in a cloud of gas never makes it the background" {
  steady = List.filled(600, 3001)
  gusty = List.filled_by(600, at => 1000 + at % 2 * 100)
  expect outline(each(steady, gusty) + [0, 200, 0]) == "0-599 background, 601-601 background"
}

test "a gust just as a plateau's time is up belongs to the plume" {
  expect outline(List.filled(60, 300) + [900, 0]) == "0-60 background"
}

test "a gap ends a plume, and what follows it is another" {
  expect outline([900] + List.filled(4, missing) + [800, 0]) == "0-5 background"
  expect outline([900] + List.filled(5, missing) + [800, 0]) == "0-0 gap, 6-6 background"
}

// A step that has these readings in place of its own from 35 s on.
fn broken_step(fault: [Int]) -> Text {
  outline(List.filled(35, 300) + fault + List.filled(100, 300))
}

test "a step's time runs on through a gap or a dropout that leaves at most 10 s between readings" {
  (fault, ending) = each((missing, "gap"), (-21, "background"))
  expect broken_step(List.filled(9, fault)) == "0-34 {ending}, 44-59 leveled_off"
  expect broken_step(List.filled(10, fault)) == "0-34 {ending}, 45-104 leveled_off"
}

test "that holds for steady air that's too rough for a lull, and for lulls on a drift" {
  (rough, rate, last) = each((90, 0, "40-59"), (0, 2, "40-60"))
  excesses =
    List.filled_by(200, at => if at == 39 { -200 } else { 300 + at % 2 * rough + at * rate })
  expect outline(excesses) == "0-38 background, {last} leveled_off"
}

test "it begins again after clean air, unless that's on the way into or out of a dropout" {
  expect broken_step([0, -20, 0]) == "0-34 background, 38-97 leveled_off"
  expect broken_step([0, -200, 0]) == "0-34 background, 38-59 leveled_off"
}

test "a lead doesn't reach back across a gap" {
  expect outline([50] + List.filled(5, missing) + [50, 800, 0]) == "6-7 background"
}

test "the background is learned afresh after a long gap" {
  expect outline(List.filled(59, missing) + [300, 300]) == "59-60 finish"
  expect outline(List.filled(60, missing) + [300, 300]) == ""
}

test "a cloud that's met with no background is measured against the ambient limit" {
  plumes = detect(List.filled(60, missing) + [48_000, 9000, 0, 0])
  expect plumes.map(p => (p.reading_count, p.background_ppb, p.peak_excess_ppb))
    == [(2, 5000.0, 45_000.0)]
}

// A slow model, which calls none of the detector's code. It looks ahead through the whole drive,
// and works everything out again for each reading.
type Model { settings: Settings, drive: List<Sample>, clean: List<Sample> = [] }

data Outline { start_ms: Int, end_ms: Int, background_ppb: F64, ending: Ending }

fn Model.window(self) -> List<Sample> {
  var window = List<Sample>(), covered = 0
  for _, sample in reverse @clean {
    if covered < @settings.background_ms { window.push(sample) }
    covered += sample.weight_ms
  }

  window.reversed()
}

fn Model.background(self) -> Int {
  values = @window().map(sample => Int(sample.methane))
  limit = @settings.ambient_limit_ppb * 1000
  min(values.sorted().get((values.size - 1) / 2) else limit, limit)
}

// The latest clean readings up to `last`, if they outlast a dropout and are all low.
fn Model.fallen_air(self, settled: Int, last: Int) -> List<Sample>? {
  air = @window() + @drive[settled..=last]
  start = try List.filled_by(air.size, at => at).last_where(at => {
    air[at..].sum(sample => sample.weight_ms) > @settings.fall_ms
  })

  limit = @background() - @settings.edge_ppb * 1000
  if @clean.is_empty() or air[start..].any(sample => sample.methane >= limit) { return none }
  copy air[start..]
}

// Learns the readings in `from..to`, but not those that would drag a new background down.
fn Model.learn(edit self, from: Int, to: Int) {
  oldest_ms = @window().first()?.time
  background = @background()
  kept = @drive[from..to].filter(sample => {
    is_early = oldest_ms is some(time) and sample.time - time <= @settings.fall_ms
    not is_early or background - sample.methane <= @settings.edge_ppb * 1000
  })

  @clean.extend(kept)
}

fn Model.pause_before(self, at: Int) -> Int {
  if at == 0 { 0 } else { @drive[at].time - @drive[at - 1].time }
}

fn Model.could_drift(self, ppt: Int, from_ms: Int, to_ms: Int) -> Bool {
  ppt * 60 <= @settings.drift_ppb_per_min * (to_ms - from_ms)
}

fn Model.sorted_methane(self, first: Int, last: Int) -> List<Int> {
  @drive[first..=last].map(sample => Int(sample.methane)).sorted()
}

fn Model.median(self, first: Int, last: Int) -> Int {
  @sorted_methane(first, last)[(last - first) / 2]
}

// The first and last readings of a lull, and the last of the calm ones that follow on from it.
data Calm { start: Int, end: Int, calm_end: Int }

// The lulls up to `last`, in a rise whose plumes passed the threshold at `onsets`, after
// those of its earlier pieces.
fn Model.lulls(self, earlier: [Calm], onsets: [Int], last: Int) -> List<Calm> {
  var lulls = copy earlier, start = onsets[0]
  for at in onsets[0] + 1..=last {
    values = @sorted_methane(start, at)
    if values[at - start] - values[0] > @settings.threshold_ppb * 10 * @settings.lull_percent {
      start = at
    } else if @drive[at].time - @drive[start].time >= @settings.lull_ms {
      lulls.push(Calm { start, end: at, calm_end: at })
      start = at
    } else if not lulls.is_empty() and lulls[lulls.size - 1].calm_end >= start {
      lulls[lulls.size - 1].calm_end = at
    }

    if onsets.has(at) { start = at }
  }

  lulls
}

// How long the air has been calm, in the lulls that lead up to the last of these without a break.
fn Model.calm_ms(self, lulls: [Calm]) -> Int {
  last = lulls[lulls.size - 1]
  own_ms = @drive[last.end].time - @drive[last.start].time
  before = lulls.get(lulls.size - 2) else return own_ms
  change = (@median(last.start, last.end) - @median(before.start, before.end)).abs()
  if @drive[last.start].time - @drive[before.calm_end].time > @settings.lull_gap_ms
      or not @could_drift(change, @drive[before.start].time, @drive[last.start].time) {
    return own_ms
  }

  between_ms = @drive[min(before.calm_end, last.start)].time - @drive[before.end].time
  @calm_ms(lulls[..lulls.size - 1]) + between_ms + own_ms
}

// Whether the lull from `start` to `last` is where the air of the lead could have drifted to.
fn Model.is_drift(self, lead: Sample, start: Int, last: Int) -> Bool {
  level = @median(start, last)
  @drive[last].time <= lead.time + @settings.steady_ms
    and @could_drift(level - lead.methane, lead.time, @drive[last].time)
    and level <= @drive[last].methane <= @settings.ambient_limit_ppb * 1000
}

// Whether the air has fallen from `level` faster than a drift since `high`, and still is at `last`.
fn Model.is_falling_back(self, level: Int, high: Int, last: Int) -> Bool {
  not @could_drift(level - @drive[last].methane, @drive[high].time, @drive[last].time)
    and last > high + 1
    and @drive[last].methane
      < @sorted_methane(high + 1, last - 1)[(last - high - 1) / 2] - @settings.edge_ppb * 500
}

// `lead` is the first reading of a lead that was raised all along. `crept` is where the rise
// reached the threshold, if drift alone could have taken it there.
data Onset { at: Int, background: Int, lead: Sample?, crept: Int?, earlier_lulls: List<Calm> = [] }

// The reading that shows a plume to be over, why it is, and the start of the lull that ended it.
// There's no ending if the rise was only drift.
data End { at: Int, ending: Ending?, lull: Int? = none, has_stayed_up: Bool = false }

// What a rise's pieces have shown so far. `background` is the first one's.
data Pieces {
  background: Int,
  last_high: Int = 0,
  lulls: List<Calm> = [],
  steady: List<Sample> = [],
}

// Whether a rise that reaches the threshold at `at` is another piece of the one before.
fn Model.resumes(self, pieces: Pieces, ended_at: Int, at: Int) -> Bool {
  @drive[at].time - @drive[pieces.last_high].time <= @settings.fall_ms
    and List.filled_by(at + 1 - ended_at, count => ended_at + count).any(between => {
      @pause_before(between) > @settings.max_gap_ms
        or @drive[between].methane < pieces.background - @settings.edge_ppb * 1000
    })
}

// How the latest plume of a rise ends, if its plumes passed the threshold at `onsets`.
fn Model.find_end(self, onsets: [Int], onset: Onset, edit pieces: Pieces) -> End {
  from = onsets[onsets.size - 1]
  threshold = @settings.threshold_ppb * 1000
  excess = @drive.map(sample => sample.methane - onset.background)
  pieces.last_high = from
  @keep_steady(edit pieces.steady, from)
  for at in from + 1..@drive.size {
    if @pause_before(at) > @settings.max_gap_ms { return End { at, ending: :gap } }

    lulls = @lulls(onset.earlier_lulls, onsets, at)
    pieces.lulls = lulls
    completed = lulls.first_where(lull => lull.end == at)?.start
    if onset.lead is some(lead) and completed is some(lull) and @is_drift(lead, lull, at) {
      if onset.crept == lull { return End { at, ending: none, lull } }
      if lead.methane < @median(lull, at) <= @drive[@peak(from, at)].methane - threshold {
        return End { at, ending: :background, lull }
      }
    }

    high = excess[..=at].find_last_where(each => each >= threshold) else panic("it rose")
    pieces.last_high = high
    if excess[at] <= @settings.edge_ppb * 1000 { return End { at, ending: :background } }
    if @drive[at].time - @drive[high].time > @settings.skirt_ms {
      fallen = excess[@peak(from, at)] - excess[at]
      has_stayed_up = excess[at] * 100 >= threshold * (100 - @settings.lull_percent)
        and @drive[at].methane <= @settings.ambient_limit_ppb * 1000
        and (onset.lead is not none or fallen < threshold)
        and not @is_falling_back(onset.background + threshold, high, at)
      is_step = has_stayed_up and fallen <= @settings.edge_ppb * 1000
      return End { at, ending: if is_step { :leveled_off } else { :background }, has_stayed_up }
    }

    @keep_steady(edit pieces.steady, at)
    if @drive[at].time - pieces.steady[0].time >= @settings.steady_ms
        and @drive[at].methane <= @settings.ambient_limit_ppb * 1000 {
      return End { at, ending: :leveled_off }
    }

    if completed is not none
        and @calm_ms(lulls) >= @settings.steady_ms
        and @drive[at].methane <= @settings.ambient_limit_ppb * 1000 {
      return End { at, ending: :leveled_off, lull: completed }
    }

    lower_peak = min(excess[@peak(from, at)], excess[at])
    if lower_peak >= threshold
        and excess[@valley(from, at)] * 100 <= lower_peak * @settings.valley_percent {
      return End { at, ending: :valley }
    }
  }

  End { at: @drive.size, ending: :finish }
}

// Adds a reading to the steady ones, or begins them again with it.
fn Model.keep_steady(self, edit steady: List<Sample>, at: Int) {
  if steady.any(
    each => (each.methane - @drive[at].methane).abs() >= @settings.threshold_ppb * 1000
  ) {
    steady.clear()
  }

  steady.push(@drive[at])
}

fn Model.peak(self, from: Int, to: Int) -> Int {
  from + (@drive[from..to].find_min_by(sample => -sample.methane) else panic("it has readings"))
}

fn Model.valley(self, from: Int, to: Int) -> Int {
  peak = @peak(from, to)
  peak + (@drive[peak..to].find_min_by(sample => sample.methane) else panic("it has readings"))
}

fn Model.run(edit self) -> List<Outline> {
  // The readings before `settled` are in a plume or have been learned.
  var plumes = List<Outline>(), settled = 0, at = 0

  // The latest rise and the reading that ended it, unless it gave a new background.
  var previous: (Pieces, Int)? = none
  while at < @drive.size {
    if @pause_before(at) > @settings.max_gap_ms {
      @learn(settled, at)
      if @pause_before(at) > @settings.steady_ms { (@clean, previous) = ([], none) }
      settled = at
    }

    if @fallen_air(settled, at) is some(low) {
      (@clean, settled, at) = (low, at + 1, at + 1)
      continue
    }

    background = @background()
    is_rise = @drive[at].methane - background >= @settings.threshold_ppb * 1000
    var start = at + Int(@clean.is_empty() and not is_rise)
    while settled < start <= at
        and @drive[at].time - @drive[start - 1].time <= @settings.skirt_ms
        and (not is_rise or @drive[start - 1].methane - background > @settings.edge_ppb * 1000) {
      start -= 1
    }

    var onset = Onset { at, background, lead: none, crept: none }
    window = @window()
    if start < at
        and not window.is_empty()
        and (start == settled or @drive[at].time - @drive[start - 1].time > @settings.skirt_ms) {
      onset.lead = @drive[start]
      measured_ms = window[(window.size - 1) / 2].time
      if @could_drift(@drive[at].methane - background, measured_ms, @drive[at].time) {
        onset.crept = at
      }
    }

    @learn(settled, start)
    settled = start
    if not is_rise {
      at += 1
      continue
    }

    var pieces = Pieces { background }
    if previous is some((earlier, ended_at)) and @resumes(earlier, ended_at, at) {
      pieces = earlier
      onset.earlier_lulls = earlier.lulls
    }

    previous = none
    var onsets = List<Int>()
    loop {
      onsets.push(at)
      stop = @find_end(onsets, onset, edit pieces)
      if stop.lull is some(lull) {
        @clean = copy @drive[lull + Int(stop.ending is not none)..stop.at]
      } else if stop.ending == :leveled_off or stop.has_stayed_up {
        @clean.clear()
      } else if stop.ending == :valley {
        pieces.steady.clear()
      } else {
        previous = (pieces, stop.at)
      }

      ending = stop.ending else {
        (settled, at) = (stop.at, stop.at)
        break
      }

      end = if ending == :valley {
        @valley(at, stop.at) + 1
      } else {
        stop.lull.map(lull => lull + 1) else stop.at
      }

      plumes.push(Outline {
        start_ms: @drive[settled].time,
        end_ms: @drive[end - 1].time,
        background_ppb: F64(background) / 1000.0,
        ending,
      })

      (settled, at) = (if ending == :valley { end } else { stop.at }, stop.at)
      if ending != :valley { break }
    }
  }

  plumes
}

// The values are round, so that ties and exact limits come up often.
fn random_drive(edit rng: random.Rng) -> List<Sample> {
  levels = [1900, 2000, 2000, 2000, 2020, 2050, 2100, 2150, 2200, 2400, 3000, 3100]
  pauses = List.filled(30, 1000) + [500, 2000, 3000, 6000]
  var drive = List<Sample>(), time = 0, ppb = 2000
  for _ in 0..150 {
    if rng.below(2) == 0 { ppb = levels[rng.below(levels.size)] }
    time += pauses[rng.below(pauses.size)]
    drive.push(Sample { time, weight_ms: 500 + 500 * rng.below(3), methane: ppb * 1000 })
  }

  drive
}

// The air wanders in small steps, with brief rises on it, so that there are leads and lulls.
fn wandering_drive(edit rng: random.Rng) -> List<Sample> {
  steps = [-60, -10, 0, 0, 10, 10, 10, 20, 20]
  var drive = List<Sample>(), time = 0, ppb = [2500, 2500, 2950][rng.below(3)]
  for _ in 0..150 {
    ppb += steps[rng.below(steps.size)]
    time += if rng.below(50) == 0 { 3000 } else { 500 + 500 * rng.below(2) }
    leak = if rng.below(8) == 0 { 100 * rng.below(5) } else { 0 }
    drive.push(Sample { time, weight_ms: 500 + 500 * rng.below(3), methane: (ppb + leak) * 1000 })
  }

  drive
}

test "the detector agrees with a slow model" (seed: Int) {
  var rng = random.new(seed)
  settings = Settings {
    ..Settings.typical(0),
    skirt_ms: 1000 * rng.below(4),
    valley_percent: 25 * rng.below(4),
    background_ms: 1 + 2000 * rng.below(6),
    steady_ms: 5000 * (1 + rng.below(2)),
    ambient_limit_ppb: 3000,
    max_gap_ms: 2000,
    drift_ppb_per_min: 600 * rng.below(5),
    lull_ms: 1000 * (1 + rng.below(3)),
    lull_percent: 10 * rng.below(10),
    lull_gap_ms: 1000 * rng.below(5),
    fall_ms: 1000 * rng.below(6),
  }

  drive = if each(true, false) { random_drive(edit rng) } else { wandering_drive(edit rng) }
  var detector = Detector.new(settings), model = Model { settings, drive }
  var plumes = drive.filter_map(sample => detector.add(sample))
  if detector.flush(:finish) is some(plume) { plumes.push(plume) }

  expect model.run() == plumes.map(p => Outline {
    start_ms: p.start_ms,
    end_ms: p.end_ms,
    background_ppb: p.background_ppb,
    ending: p.ending,
  })
}
