// Compares the detector with a slow model, which calls none of its code. The model looks ahead
// through the whole drive, and works everything out again for each reading.

import random
import ../src/detector { Detector }
import ../src/plume { Ending }
import ../src/sample { Sample }
import ../src/settings { Settings }

type Model {
  settings: Settings,
  drive: List<Sample>,
  // The reading that it's to look at next.
  next: Int = 0,
  // The readings before this one are in a plume or have been learned.
  settled: Int = 0,
  clean: List<Sample> = [],
  // The latest rise and the reading that ended it, unless it gave a new background.
  previous: (Pieces, Int)? = none,
  plumes: List<Outline> = [],
}

data Outline { start_ms: Int, end_ms: Int, background_ppb: F64, ending: Ending }

fn Model.run(edit self) -> List<Outline> {
  while @next < @drive.size {
    if @pause_before(@next) > @settings.max_gap_ms { @cross_gap() }

    if @fallen_air(@settled, @next) is some(low) {
      (@clean, @settled, @next) = (low, @next + 1, @next + 1)
    } else if @excess(@next) >= @settings.threshold_ppb * 1000 {
      @pass_rise()
    } else {
      @pass_clean_reading()
    }
  }

  @plumes
}

fn Model.cross_gap(edit self) {
  @learn_until(@next)
  if @pause_before(@next) > @settings.steady_ms { (@clean, @previous) = ([], none) }
}

// A clean reading waits for as long as it could be a lead, unless there's no background yet.
fn Model.pass_clean_reading(edit self) {
  @learn_until(if @clean.is_empty() { @next + 1 } else { @skirt_start() })
  @next += 1
}

// The first unsettled reading that's recent enough to be in the next one's lead.
fn Model.skirt_start(self) -> Int {
  var start = @next
  while start > @settled and @drive[@next].time - @drive[start - 1].time <= @settings.skirt_ms {
    start -= 1
  }

  start
}

// Reports each plume of the rise that reaches the threshold at the next reading.
fn Model.pass_rise(edit self) {
  var start = @next
  while start > @skirt_start() and @excess(start - 1) > @settings.edge_ppb * 1000 { start -= 1 }

  var onset = @onset(start), pieces = Pieces { background: onset.background }
  @learn_until(start)
  if @previous.take() is some((earlier, ended_at)) and @resumes(earlier, ended_at, @next) {
    (pieces, onset.earlier_lulls) = (earlier, earlier.lulls)
  }

  var onsets: List<Int> = [@next]
  var end = @find_end(onsets, onset, edit pieces)
  while end.ending == :valley {
    @report(@valley(@next, end.at), onset.background, :valley)
    @next = end.at
    onsets.push(@next)
    pieces.steady.clear()
    end = @find_end(onsets, onset, edit pieces)
  }

  if end.ending is some(ending) { @report(end.lull else end.at - 1, onset.background, ending) }
  @leave_rise(end, pieces)
}

// How the rise at the next reading began, if its lead is from `start` on.
fn Model.onset(self, start: Int) -> Onset {
  plain = Onset { background: @background(), lead: none, crept: none }
  window = @window()
  if start == @next or start != @skirt_start() or window.is_empty() { return plain }

  measured_ms = window[(window.size - 1) / 2].time
  has_crept = @could_drift(@excess(@next), measured_ms, @drive[@next].time)
  Onset { ..plain, lead: @drive[start], crept: if has_crept { @next } else { none } }
}

// Makes a plume of the unsettled readings up to `last`.
fn Model.report(edit self, last: Int, background: Int, ending: Ending) {
  @plumes.push(Outline {
    start_ms: @drive[@settled].time,
    end_ms: @drive[last].time,
    background_ppb: F64(background) / 1000.0,
    ending,
  })

  @settled = last + 1
}

// A rise leaves a new background, or else may be resumed. A plume keeps its lull's first reading.
fn Model.leave_rise(edit self, end: End, pieces: Pieces) {
  if end.lull is some(lull) {
    @clean = copy @drive[lull + Int(end.ending is not none)..end.at]
  } else if end.ending == :leveled_off or end.has_stayed_up {
    @clean.clear()
  } else {
    @previous = (pieces, end.at)
  }

  (@settled, @next) = (end.at, end.at)
}

fn Model.excess(self, at: Int) -> Int { @drive[at].methane - @background() }

fn Model.window(self) -> List<Sample> {
  var window = List<Sample>(), covered = 0
  for _, sample in reverse @clean {
    if covered < @settings.background_ms { window.push(sample) }
    covered += sample.weight_ms
  }

  window.reversed()
}

fn Model.background(self) -> Int {
  values = @window().map(sample => Int(sample.methane))
  limit = @settings.ambient_limit_ppb * 1000
  min(values.sorted().get((values.size - 1) / 2) else limit, limit)
}

// The latest clean readings up to `last`, if they outlast a dropout and are all low.
fn Model.fallen_air(self, settled: Int, last: Int) -> List<Sample>? {
  air = @window() + @drive[settled..=last]
  start = try List.filled_by(air.size, at => at).last_where(at => {
    air[at..].sum(sample => sample.weight_ms) > @settings.fall_ms
  })

  limit = @background() - @settings.edge_ppb * 1000
  if @clean.is_empty() or air[start..].any(sample => sample.methane >= limit) { return none }
  copy air[start..]
}

// Learns the unsettled readings before `to`, but not those that would drag a new background down.
fn Model.learn_until(edit self, to: Int) {
  oldest_ms = @window().first()?.time
  background = @background()
  kept = @drive[@settled..to].filter(sample => {
    is_early = oldest_ms is some(time) and sample.time - time <= @settings.fall_ms
    not is_early or background - sample.methane <= @settings.edge_ppb * 1000
  })

  @clean.extend(kept)
  @settled = to
}

fn Model.pause_before(self, at: Int) -> Int {
  if at == 0 { 0 } else { @drive[at].time - @drive[at - 1].time }
}

fn Model.could_drift(self, ppt: Int, from_ms: Int, to_ms: Int) -> Bool {
  ppt * 60 <= @settings.drift_ppb_per_min * (to_ms - from_ms)
}

fn Model.sorted_methane(self, first: Int, last: Int) -> List<Int> {
  @drive[first..=last].map(sample => Int(sample.methane)).sorted()
}

fn Model.median(self, first: Int, last: Int) -> Int {
  @sorted_methane(first, last)[(last - first) / 2]
}

// The first and last readings of a lull, and the last of the calm ones that follow on from it.
data Calm { start: Int, end: Int, calm_end: Int }

// The lulls up to `last`, in a rise whose plumes passed the threshold at `onsets`, after
// those of its earlier pieces.
fn Model.lulls(self, earlier: [Calm], onsets: [Int], last: Int) -> List<Calm> {
  var lulls = copy earlier, start = onsets[0]
  for at in onsets[0] + 1..=last {
    values = @sorted_methane(start, at)
    if values[at - start] - values[0] > @settings.threshold_ppb * 10 * @settings.lull_percent {
      start = at
    } else if @drive[at].time - @drive[start].time >= @settings.lull_ms {
      lulls.push(Calm { start, end: at, calm_end: at })
      start = at
    } else if not lulls.is_empty() and lulls[lulls.size - 1].calm_end >= start {
      lulls[lulls.size - 1].calm_end = at
    }

    if onsets.has(at) { start = at }
  }

  lulls
}

// How long the air has been calm, in the lulls that lead up to the last of these without a break.
fn Model.calm_ms(self, lulls: [Calm]) -> Int {
  last = lulls[lulls.size - 1]
  own_ms = @drive[last.end].time - @drive[last.start].time
  before = lulls.get(lulls.size - 2) else return own_ms
  change = (@median(last.start, last.end) - @median(before.start, before.end)).abs()
  if @drive[last.start].time - @drive[before.calm_end].time > @settings.lull_gap_ms
      or not @could_drift(change, @drive[before.start].time, @drive[last.start].time) {
    return own_ms
  }

  between_ms = @drive[min(before.calm_end, last.start)].time - @drive[before.end].time
  @calm_ms(lulls[..lulls.size - 1]) + between_ms + own_ms
}

// Whether the lull from `start` to `last` is where the air of the lead could have drifted to.
fn Model.is_drift(self, lead: Sample, start: Int, last: Int) -> Bool {
  level = @median(start, last)
  @drive[last].time <= lead.time + @settings.steady_ms
    and @could_drift(level - lead.methane, lead.time, @drive[last].time)
    and level <= @drive[last].methane <= @settings.ambient_limit_ppb * 1000
}

// Whether the air has fallen from `level` faster than a drift since `high`, and still is at `last`.
fn Model.is_falling_back(self, level: Int, high: Int, last: Int) -> Bool {
  not @could_drift(level - @drive[last].methane, @drive[high].time, @drive[last].time)
    and last > high + 1
    and @drive[last].methane
      < @sorted_methane(high + 1, last - 1)[(last - high - 1) / 2] - @settings.edge_ppb * 500
}

// `lead` is the first reading of a lead that was raised all along. `crept` is where the rise
// reached the threshold, if drift alone could have taken it there.
data Onset { background: Int, lead: Sample?, crept: Int?, earlier_lulls: List<Calm> = [] }

// The reading that shows a plume to be over, why it is, and the start of the lull that ended it.
// There's no ending if the rise was only drift.
data End { at: Int, ending: Ending?, lull: Int? = none, has_stayed_up: Bool = false }

// What a rise's pieces have shown so far. `background` is the first one's.
data Pieces {
  background: Int,
  last_high: Int = 0,
  lulls: List<Calm> = [],
  steady: List<Sample> = [],
}

// Whether a rise that reaches the threshold at `at` is another piece of the one before.
fn Model.resumes(self, pieces: Pieces, ended_at: Int, at: Int) -> Bool {
  @drive[at].time - @drive[pieces.last_high].time <= @settings.fall_ms
    and List.filled_by(at + 1 - ended_at, count => ended_at + count).any(between => {
      @pause_before(between) > @settings.max_gap_ms
        or @drive[between].methane < pieces.background - @settings.edge_ppb * 1000
    })
}

// How the latest plume of a rise ends, if its plumes passed the threshold at `onsets`.
fn Model.find_end(self, onsets: [Int], onset: Onset, edit pieces: Pieces) -> End {
  from = onsets[onsets.size - 1]
  threshold = @settings.threshold_ppb * 1000
  excess = @drive.map(sample => sample.methane - onset.background)
  pieces.last_high = from
  @keep_steady(edit pieces.steady, from)
  for at in from + 1..@drive.size {
    if @pause_before(at) > @settings.max_gap_ms { return End { at, ending: :gap } }

    lulls = @lulls(onset.earlier_lulls, onsets, at)
    pieces.lulls = lulls
    completed = lulls.first_where(lull => lull.end == at)?.start
    if onset.lead is some(lead) and completed is some(lull) and @is_drift(lead, lull, at) {
      if onset.crept == lull { return End { at, ending: none, lull } }
      if lead.methane < @median(lull, at) <= @drive[@peak(from, at)].methane - threshold {
        return End { at, ending: :background, lull }
      }
    }

    high = excess[..=at].find_last_where(each => each >= threshold) else panic("it rose")
    pieces.last_high = high
    if excess[at] <= @settings.edge_ppb * 1000 { return End { at, ending: :background } }
    if @drive[at].time - @drive[high].time > @settings.skirt_ms {
      fallen = excess[@peak(from, at)] - excess[at]
      has_stayed_up = excess[at] * 100 >= threshold * (100 - @settings.lull_percent)
        and @drive[at].methane <= @settings.ambient_limit_ppb * 1000
        and (onset.lead is not none or fallen < threshold)
        and not @is_falling_back(onset.background + threshold, high, at)
      is_step = has_stayed_up and fallen <= @settings.edge_ppb * 1000
      return End { at, ending: if is_step { :leveled_off } else { :background }, has_stayed_up }
    }

    @keep_steady(edit pieces.steady, at)
    if @drive[at].time - pieces.steady[0].time >= @settings.steady_ms
        and @drive[at].methane <= @settings.ambient_limit_ppb * 1000 {
      return End { at, ending: :leveled_off }
    }

    if completed is not none
        and @calm_ms(lulls) >= @settings.steady_ms
        and @drive[at].methane <= @settings.ambient_limit_ppb * 1000 {
      return End { at, ending: :leveled_off, lull: completed }
    }

    lower_peak = min(excess[@peak(from, at)], excess[at])
    if lower_peak >= threshold
        and excess[@valley(from, at)] * 100 <= lower_peak * @settings.valley_percent {
      return End { at, ending: :valley }
    }
  }

  End { at: @drive.size, ending: :finish }
}

// Adds a reading to the steady ones, or begins them again with it.
fn Model.keep_steady(self, edit steady: List<Sample>, at: Int) {
  if steady.any(
    each => (each.methane - @drive[at].methane).abs() >= @settings.threshold_ppb * 1000
  ) {
    steady.clear()
  }

  steady.push(@drive[at])
}

fn Model.peak(self, from: Int, to: Int) -> Int {
  from + (@drive[from..to].find_min_by(sample => -sample.methane) else panic("it has readings"))
}

fn Model.valley(self, from: Int, to: Int) -> Int {
  peak = @peak(from, to)
  peak + (@drive[peak..to].find_min_by(sample => sample.methane) else panic("it has readings"))
}

// The values are round, so that ties and exact limits come up often.
fn random_drive(edit rng: random.Rng) -> List<Sample> {
  levels = [1900, 2000, 2000, 2000, 2020, 2050, 2100, 2150, 2200, 2400, 3000, 3100]
  pauses = List.filled(30, 1000) + [500, 2000, 3000, 6000]
  var drive = List<Sample>(), time = 0, ppb = 2000
  for _ in 0..150 {
    if rng.below(2) == 0 { ppb = levels[rng.below(levels.size)] }
    time += pauses[rng.below(pauses.size)]
    drive.push(Sample { time, weight_ms: 500 + 500 * rng.below(3), methane: ppb * 1000 })
  }

  drive
}

// The air wanders in small steps, with brief rises on it, so that there are leads and lulls.
fn wandering_drive(edit rng: random.Rng) -> List<Sample> {
  steps = [-60, -10, 0, 0, 10, 10, 10, 20, 20]
  var drive = List<Sample>(), time = 0, ppb = [2500, 2500, 2950][rng.below(3)]
  for _ in 0..150 {
    ppb += steps[rng.below(steps.size)]
    time += if rng.below(50) == 0 { 3000 } else { 500 + 500 * rng.below(2) }
    leak = if rng.below(8) == 0 { 100 * rng.below(5) } else { 0 }
    drive.push(Sample { time, weight_ms: 500 + 500 * rng.below(3), methane: (ppb + leak) * 1000 })
  }

  drive
}

test "the detector agrees with a slow model" (seed: Int) {
  var rng = random.new(seed)
  settings = Settings {
    ..Settings.typical(0),
    skirt_ms: 1000 * rng.below(4),
    valley_percent: 25 * rng.below(4),
    background_ms: 1 + 2000 * rng.below(6),
    steady_ms: 5000 * (1 + rng.below(2)),
    ambient_limit_ppb: 3000,
    max_gap_ms: 2000,
    drift_ppb_per_min: 600 * rng.below(5),
    lull_ms: 1000 * (1 + rng.below(3)),
    lull_percent: 10 * rng.below(10),
    lull_gap_ms: 1000 * rng.below(5),
    fall_ms: 1000 * rng.below(6),
  }

  drive = if each(true, false) { random_drive(edit rng) } else { wandering_drive(edit rng) }
  var detector = Detector.new(settings), model = Model { settings, drive }
  var plumes = drive.filter_map(sample => detector.add(sample))
  if detector.settle(:finish) is some(plume) { plumes.push(plume) }

  expect model.run() == plumes.map(p => Outline {
    start_ms: p.start_ms,
    end_ms: p.end_ms,
    background_ppb: p.background_ppb,
    ending: p.ending,
  })
}
