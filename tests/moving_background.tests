// Tests leaks on a background that drifts or steps, with typical settings and no hose delay.

import random
import ../src/plume { Ending, Plume }
import ../src/settings { Settings }
import ./leak { Leak }
import ./van { Entry }

// Returns the plumes in these readings, which are `step_ms` apart from time 0.
fn detect(
  methane: [F64],
  step_ms: Int = 1000,
  floor_ppb: Int = 1500,
  threshold_ppb: Int = 100,
) -> List<Plume> {
  settings = Settings { ..Settings.typical(0), ambient_floor_ppb: floor_ppb, threshold_ppb }
  log = List.filled_by(methane.size, at => Entry {
    time: at * step_ms,
    input: :methane(methane[at]),
  })

  van.drive(log, settings, is_live: false).plumes
}

// One reading a second. A leak adds its height at its second, and half of that on each side.
fn with_leaks(air: [Int], height: Int, seconds: [Int]) -> List<F64> {
  var methane = air.map(ppb => F64(ppb))
  for second in seconds {
    methane[second - 1] += F64(height) / 2.0
    methane[second] += F64(height)
    methane[second + 1] += F64(height) / 2.0
  }

  methane
}

// A plume's first and last second, and its background.
fn outline(plume: Plume) -> (Int, Int, F64) {
  (plume.start_ms / 1000, plume.end_ms / 1000, plume.background_ppb)
}

test "a broad plume that's passed slowly is one plume" {
  methane = List.filled_by(600, t => {
    (2000.0 + 1000.0 * (F64(-(t - 300) * (t - 300)) / 800.0).exp()).round()
  })

  plumes = detect(methane)
  expect plumes.map(outline) == [(248, 352, 2003.0)]
  expect plumes[0].peak_ms == 300_000 and plumes[0].peak_excess_ppb >= 980.0
}

// Level air, with a bell-shaped plume at 300 s whose standard deviation is `spread` seconds.
fn bell(height: Int, spread: Int) -> List<F64> {
  List.filled_by(600, t => {
    (2000.0 + F64(height) * (-0.5 * (F64(t - 300) / F64(spread)).powi(2)).exp()).round()
  })
}

test "a small broad plume isn't cut off at its crest" {
  expect detect(bell(200, 30)).map(p => (p.start_ms, p.end_ms, p.ending))
    == [(268_000, 332_000, :background)]
}

test "a bell-shaped plume on level air is reported whole, unless it lasts as long as a step" {
  methane = bell(10 * each(11..60), each(1..=40))
  plumes = detect(methane)
  expect plumes.size <= 1
  for plume in plumes {
    expect methane[plume.peak_ms / 1000] == methane[300]

    // With its 10 s of tail, that makes the 60 s after which steady air is a step.
    if methane.count(ppb => ppb >= plume.background_ppb + 100.0) > 50 { continue }
    expect plume.ending == :background
    expect methane[plume.end_ms / 1000 + 1] < plume.background_ppb + 100.0
  }
}

// Five minutes of readings, in straight lines through these seconds and ppb, and otherwise level.
fn through(corners: [(Int, Int)]) -> List<F64> {
  var methane = List.filled(300, 2000.0)
  for at in 1..corners.size {
    (from, from_ppb) = corners[at - 1]
    (to, to_ppb) = corners[at]
    for t in from..=to {
      methane[t] = F64(from_ppb) + F64((to_ppb - from_ppb) * (t - from)) / F64(to - from)
    }
  }

  methane
}

test "a small plume that lingers at its crest is measured whole" {
  plumes = detect(through([(100, 2000), (130, 2120), (160, 2120), (190, 2000)]))
  expect plumes.map(p => (p.start_ms, p.end_ms, p.area_ppb_s, p.ending))
    == [(115_000, 175_000, 6360.0, :background)]
}

test "a flat-topped plume that's over within 60 s of reaching the threshold is reported whole" {
  crest_ppb = 2000 + 20 * each(6..=20)
  top = 100 + each(5, 10, 20, 30)
  fall = top + 5 * each(1..=9)
  end = fall + each(5, 15, 30)
  methane = through([(100, 2000), (top, crest_ppb), (fall, crest_ppb), (end, 2000)])

  // Its tail may take another 10 s.
  high = List.filled_by(300, t => t).filter(t => methane[t] >= 2100.0)
  if high.size > 50 { return }

  plumes = detect(methane)
  expect plumes.map(plume => plume.ending) == [:background]
  expect high.all(t => plumes[0].start_ms <= t * 1000 <= plumes[0].end_ms)
}

test "a small leak just after a slow tail is found" {
  var methane = through([(100, 2000), (120, 2100), (130, 2800), (140, 2100), (165, 2000)])
  for t in 164..=166 { methane[t] += 130.0 }
  plumes = detect(methane)
  expect plumes.map(plume => plume.peak_ms) == [130_000, 164_000]
  expect plumes[1].background_ppb <= 2020.0
}

test "gusty gas that the van waits in isn't background" {
  air = List.filled_by(500, t => if t is 100..=399 { 2800 + 200 * (t % 3) } else { 2000 })
  expect detect(with_leaks(air, 200, [405])).map(outline)
    == [(100, 399, 2000.0), (404, 406, 2000.0)]
}

fn expect_three_leaks(plumes: [Plume]) {
  expect plumes.map(plume => plume.peak_ms) == [300_000, 500_000, 700_000]
  for plume in plumes {
    expect 190.0 <= plume.peak_excess_ppb <= 310.0 and plume.end_ms - plume.start_ms <= 30_000
  }
}

test "three leaks on a drift are three plumes" {
  air = List.filled_by(900, t => 2000 + 2 * t)
  expect_three_leaks(detect(with_leaks(air, 250, [300, 500, 700])))
}

// The peaks that a threshold of 30 finds on this drift, which has three leaks.
fn peaks_with_low_threshold(drift_ppb_per_s: F64) -> List<Int> {
  methane = List.filled_by(900, t => {
    2000.0
      + drift_ppb_per_s * F64(t)
      + if t is 300..=302 | 500..=502 | 700..=702 { 250.0 } else { 0.0 }
  })

  detect(methane, threshold_ppb: 30).map(plume => plume.peak_ms / 1000)
}

test "a threshold that's 50 s of drift finds each leak, and one that's far less takes them in" {
  expect peaks_with_low_threshold(0.6) == [302, 502, 702]
  expect peaks_with_low_threshold(2.0) == [899]
}

test "a long plume on a drift ends, and the leaks after it are found" {
  air = List.filled_by(900, t => 2000 + 2 * t + if t is 100..=129 { 500 } else { 0 })
  plumes = detect(with_leaks(air, 250, [300, 500, 700]))
  expect_three_leaks(plumes.last_items(3))

  earlier = plumes[..plumes.size - 3]
  expect earlier.count(plume => 100_000 <= plume.peak_ms <= 129_000) == 1
  expect earlier.all(plume => plume.end_ms < 230_000)
}

test "leaks after a step up are each a plume, once the step has been reported" {
  air = List.filled_by(1000, t => if t < 100 { 2000 } else { 2300 })
  plumes = detect(with_leaks(air, 250, List.filled_by(19, leak => 140 + 40 * leak)))
  expect plumes.last_items(17).map(p => (p.peak_ms / 1000, p.background_ppb, p.peak_excess_ppb))
    == List.filled_by(17, leak => (220 + 40 * leak, 2300.0, 250.0))
  expect plumes.count(plume => plume.ending == :leveled_off) == 1
}

test "a leak just after a long wait in a plume is measured from the clean air" {
  air = List.filled_by(300, t => if t is 100..=189 { 2800 } else { 2000 })
  plumes = detect(with_leaks(air, 500, [205]))
  expect plumes.map(outline) == [(100, 159, 2000.0), (204, 206, 2000.0)]
  expect plumes[1].peak_excess_ppb == 500.0 and plumes[1].area_ppb_s == 1000.0
}

test "a leak just after a step down is measured from the clean air" {
  air = List.filled_by(300, t => if t < 100 { 2400 } else { 2000 })
  plumes = detect(with_leaks(air, 400, [115]))
  expect plumes.map(outline) == [(114, 116, 2000.0)] and plumes[0].peak_excess_ppb == 400.0
}

test "a dropout just after a step has leveled off isn't followed by a plume" {
  air = List.filled_by(400, t => if t < 100 {
    2000.0
  } else if t is 161..=162 {
    500.0
  } else {
    2300.0
  })

  expect detect(air, floor_ppb: each(1500, 0)).map(outline) == [(100, 159, 2000.0)]
}

test "a shallow dropout just after the start of a climb isn't followed by a plume" {
  air = List.filled_by(200, t => F64(2000 + 2 * t - if t is 1..=4 { 90 } else { 0 }))
  expect detect(air).map(outline) == []
}

test "a slow climb to 10,000 ppb is one plume" {
  plumes = detect(List.filled_by(8001, t => F64(10_000 - 2 * (t - 4000).abs())))
  expect plumes.map(plume => (plume.peak_ms, plume.background_ppb)) == [(4_000_000, 5000.0)]
}

// Made-up air that knows where its leaks are. It goes up to the limits that LIMITS.md gives.
type Scene {
  rng: random.Rng,
  step_ms: Int,
  noise_ppb: F64,
  air_ppb: F64,
  drift_ppb_per_s: F64,
  // If not, the drift changes about every two minutes.
  is_drift_steady: Bool,
  threshold_ppb: Int = 100,
  methane: List<F64> = [],
  leaks: List<Leak> = [],
}

fn draw_drift(edit rng: random.Rng) -> F64 { [-2.0, -1.0, 0.0, 0.5, 1.0, 1.5, 2.0][rng.below(7)] }

// It starts low enough for ten minutes of leaks, or a step and five minutes, to be ambient.
fn Scene.new(seed: Int, is_drift_steady: Bool = true) -> Scene {
  var rng = random.new(seed)
  step_ms = [1000, 1000, 500, 100][rng.below(4)]
  noise_ppb = F64(rng.below(3) * 3)
  drift_ppb_per_s = draw_drift(edit rng)
  air_ppb = if drift_ppb_per_s < 0.0 and is_drift_steady { 4000.0 } else { 2200.0 }
  var scene = Scene { rng, step_ms, noise_ppb, air_ppb, drift_ppb_per_s, is_drift_steady }
  scene.wait(20)
  scene
}

fn Scene.now_ms(self) -> Int { @methane.size * @step_ms }

fn Scene.read(edit self, excess_ppb: F64) {
  if not @is_drift_steady and @rng.below(120_000 / @step_ms) == 0 {
    @drift_ppb_per_s = draw_drift(edit @rng)
  }

  @air_ppb += @drift_ppb_per_s * F64(@step_ms) / 1000.0
  noise = (@rng.float() * 2.0 - 1.0) * @noise_ppb
  @methane.push(@air_ppb + excess_ppb + noise)
}

fn Scene.wait(edit self, seconds: Int) {
  for _ in 0..seconds * 1000 by @step_ms { @read(0.0) }
}

// Passes pointed and flat-topped leaks of up to 10 s, each with at least 20 s of clear air after
// it.
fn Scene.pass_leaks(edit self, seconds: Int) {
  until_ms = @now_ms() + seconds * 1000
  spare_seconds = [1, 10, 60][@rng.below(3)]
  least_ppb = F64(max(200, @threshold_ppb + 100))
  while @now_ms() < until_ms {
    leak = Leak.draw_brief(edit @rng, @now_ms(), least_ppb, flat_odds: 3)
    @leaks.push(leak)
    while @now_ms() < leak.end_ms() { @read(leak.ppb_at(@now_ms())) }
    @wait(20 + @rng.below(spare_seconds))
  }
}

// A long fall can take the air under the typical floor.
fn Scene.finish(edit self, floor_ppb: Int = 0) -> List<Plume> {
  @wait(60)
  detect(@methane, @step_ms, floor_ppb, @threshold_ppb)
}

fn Scene.leaks_without_own_report(self, plumes: [Plume]) -> List<Leak> {
  @leaks.filter(leak => plumes.count(plume => leak.has_peak_of(plume)) != 1)
}

fn Scene.reports_without_leak(self, plumes: [Plume]) -> List<Plume> {
  plumes.filter(plume => not @leaks.any(leak => leak.has_peak_of(plume)))
}

test "on a steady drift, each leak is one brief plume, and nothing else is" (seed: Int) {
  var scene = Scene(seed)
  scene.pass_leaks(600)
  plumes = scene.finish()
  expect scene.leaks_without_own_report(plumes).size == 0
  expect scene.reports_without_leak(plumes) == []

  for at, leak in scene.leaks {
    plume = plumes[at]

    // More noise can hide a slow climb for several leaks in a row, and two then meet at a valley.
    expect plume.ending == :background or (plume.ending == :valley and scene.noise_ppb > 3.0)
    expect (plume.peak_excess_ppb - leak.height_ppb).abs() < 150.0
    expect plume.start_ms >= leak.start_ms - 20_000 and plume.end_ms <= leak.end_ms() + 20_000
  }
}

test "on a drift that keeps changing, each leak has its own report" (seed: Int) {
  var scene = Scene(seed, is_drift_steady: false)
  scene.pass_leaks(600)
  plumes = scene.finish()
  expect scene.leaks_without_own_report(plumes).size == 0

  // A sharp crest just after a leak looks the same as a small plume.
  expect scene.reports_without_leak(plumes).all(plume => plume.peak_excess_ppb < 150.0)
}

test "within the advice on the threshold, no leak is lost" (seed: Int) {
  var scene = Scene(seed)
  threshold_ppb = each(30, 150, 30 + scene.rng.below(121))
  fastest = min(2.0, F64(threshold_ppb) / 50.0)
  (scene.methane, scene.threshold_ppb) = ([], threshold_ppb)
  scene.noise_ppb = F64(threshold_ppb * scene.rng.below(3)) / 30.0
  scene.drift_ppb_per_s *= fastest / 2.0
  scene.wait(20 + scene.rng.below(100))
  scene.pass_leaks(300)
  plumes = scene.finish()
  for leak in scene.leaks {
    // If the background falls just as a leak ends, its last readings can be over a low threshold.
    own = plumes.filter(plume => leak.has_peak_of(plume))
    expect own.count(plume => plume.peak_excess_ppb > 60.0) == 1
  }
}

test "all air that's the threshold over the ambient limit is in a plume, however it got there" (
  seed: Int,
) {
  var scene = Scene(seed, is_drift_steady: false)
  scene.air_ppb = F64(4600 + scene.rng.below(500))
  for _ in 0..4 {
    scene.wait(scene.rng.below(200))
    scene.pass_leaks(scene.rng.below(60))
    scene.air_ppb += F64(scene.rng.below(200) - 100)
  }

  plumes = scene.finish()
  expect plumes.all(plume => plume.background_ppb <= 5000.0)
  for at, ppb in scene.methane {
    time = at * scene.step_ms
    if ppb >= 5100.0 {
      expect plumes.any(plume => plume.start_ms <= time <= plume.end_ms)
    }
  }
}

fn Scene.ramp(edit self, seconds: Int, from_ppb: F64, to_ppb: F64) {
  for ms in 0..seconds * 1000 by @step_ms {
    @read(from_ppb + (to_ppb - from_ppb) * F64(ms) / F64(seconds * 1000))
  }
}

// Passes a plume on level air, whose last 100 ppb takes this long to fall, and then a brief leak.
fn Scene.expect_leak_after_tail(edit self, tail_seconds: Int, leak_ppb: F64) {
  (@methane, @air_ppb, @drift_ppb_per_s) = ([], 2000.0, 0.0)
  peak_ppb = each(130.0, 800.0)
  @wait(60)
  @ramp(each(0, 10, 20), 0.0, 100.0)
  @ramp(10, 100.0, peak_ppb)
  @ramp(10, peak_ppb, 100.0)
  @ramp(tail_seconds, 100.0, 0.0)
  @wait(@rng.below(each(3, 40)))
  leak_ms = @now_ms()
  @ramp(3, leak_ppb, leak_ppb)

  plumes = @finish()
  expect plumes.size == 2 and leak_ms <= plumes[1].peak_ms < leak_ms + 3000
}

test "a tail that falls clearly faster than a drift hides no leak of 130 ppb" (seed: Int) {
  var scene = Scene(seed)

  // The most noise can make 4 ppb a second look like 3.
  longest = if scene.noise_ppb > 3.0 { 20 } else { 25 }
  scene.expect_leak_after_tail(longest - scene.rng.below(11), 130.0)
}

test "no tail hides a leak of 200 ppb" (seed: Int) {
  var scene = Scene(seed)
  scene.expect_leak_after_tail(10 + scene.rng.below(each(25, 100)), 200.0)
}

// Each leak that begins after this time has a report that isn't shared with a step or another leak.
fn Scene.expect_own_reports(self, plumes: [Plume], after_ms: Int) {
  for leak in @leaks.filter(leak => leak.start_ms > after_ms) {
    own = plumes.filter(plume => leak.has_peak_of(plume))
    expect own.size == 1 and own[0].ending != :leveled_off
    expect own[0].start_ms >= leak.start_ms - 20_000 and own[0].end_ms <= leak.end_ms() + 20_000
    expect (own[0].peak_excess_ppb - leak.height_ppb).abs() < 150.0
  }
}

// Steps up, and passes the first leak at the first reading after the step's time limit.
fn Scene.expect_recovery(edit self, step_ppb: Int) {
  limit_seconds = if step_ppb < 200 { 150 } else { 60 }
  @pass_leaks(40)
  @air_ppb += F64(step_ppb)
  @wait(limit_seconds)
  limit_ms = @now_ms()
  @read(0.0)
  first = @leaks.size
  @pass_leaks(40)
  plumes = @finish()
  @expect_own_reports(plumes, limit_ms)

  steps = @reports_without_leak(plumes)
  expect steps.size <= 1 and steps.all(plume => plume.end_ms <= limit_ms)

  if @drift_ppb_per_s == 0.0 {
    leak = @leaks[first]
    plume = plumes.first_where(plume => leak.has_peak_of(plume)) else panic("it has a report")
    expect (plume.peak_excess_ppb - leak.height_ppb).abs() <= 2.0 * @noise_ppb
  }
}

test "a step up that no leak interrupts is over in 60 s, or in 150 s if it's small" (seed: Int) {
  var scene = Scene(seed)
  scene.expect_recovery(1 + scene.rng.below(each(220, 800)))
}

test "that holds for every small step, on every drift" {
  var scene = Scene {
    rng: random.new(each(0..4)),
    step_ms: 1000,
    noise_ppb: each(0.0, 3.0, 6.0),
    air_ppb: 2200.0,
    drift_ppb_per_s: each(-2.0, -1.0, 0.0, 0.5, 1.0, 1.5, 2.0),
    is_drift_steady: true,
  }

  scene.wait(20)
  scene.expect_recovery(5 * each(1..=44))
}

// In the first two of these drives, the step lands in a rise that the climb has already begun, and
// spoils its first lull. In the last two, noise makes the lulls look like a faster climb.
test "a small step on the fastest climb that's slow to level off still keeps the 150 s limit" {
  var scene = Scene(each(164_486, 196_334, 102_354, 179_290))
  scene.drift_ppb_per_s = 2.0
  step_ppb = 1 + scene.rng.below(220)
  scene.pass_leaks(40)
  step_ms = scene.now_ms()
  scene.air_ppb += F64(step_ppb)
  scene.wait(60)
  scene.read(0.0)
  scene.pass_leaks(300)
  plumes = scene.finish()

  leveled = plumes.filter(plume => plume.ending == :leveled_off)
  expect leveled.size == 1 and leveled[0].end_ms < step_ms + 150_000
  scene.expect_own_reports(plumes, leveled[0].end_ms)
}

test "a step up is reported once, and from 150 s after it each leak has its own report" (
  seed: Int,
) {
  var scene = Scene(seed)
  scene.pass_leaks(40)
  step_ms = scene.now_ms()
  scene.air_ppb += [200.0, 300.0, 500.0, 800.0][scene.rng.below(4)]
  scene.wait(scene.rng.below(50))
  scene.pass_leaks(300)
  plumes = scene.finish()

  expect scene.leaks_without_own_report(plumes)
      .count(leak => { not step_ms <= leak.start_ms < step_ms + 150_000 })
    == 0
  scene.expect_own_reports(plumes, step_ms + 150_000)

  // On a falling drift, a small step may be gone before it has leveled off.
  leveled = plumes.count(plume => plume.ending == :leveled_off)
  expect leveled == 1 or (leveled == 0 and scene.drift_ppb_per_s < 0.0)
  expect scene.reports_without_leak(plumes).all(plume => {
    step_ms - 10_000 <= plume.start_ms and plume.end_ms < step_ms + 150_000
  })
}

// A step this small may never reach the threshold, so it needn't be reported.
test "a small step up is reported at most once, and the 150 s limit holds for it too" (seed: Int) {
  var scene = Scene(seed)
  scene.pass_leaks(40)
  step_ms = scene.now_ms()
  scene.air_ppb += F64(1 + scene.rng.below(200))
  scene.wait(scene.rng.below(50))
  scene.pass_leaks(300)
  plumes = scene.finish()
  scene.expect_own_reports(plumes, step_ms + 150_000)

  steps = scene.reports_without_leak(plumes)
  expect plumes.count(plume => plume.ending == :leveled_off) <= 1
  expect steps.all(plume => plume.end_ms < step_ms + 150_000)
}

test "from 11 s after the methane comes down, each leak is measured from the new air" (seed: Int) {
  var scene = Scene(seed)
  scene.pass_leaks(40)
  fall_ppb = [60.0, 150.0, 400.0, 1000.0][scene.rng.below(4)]
  was_waiting = each(false, true)
  if was_waiting {
    scene.air_ppb += 600.0
    scene.wait(80 + scene.rng.below(60))
    scene.air_ppb -= 600.0
  } else {
    scene.air_ppb -= fall_ppb
  }

  fall_ms = scene.now_ms()
  scene.wait(11 + scene.rng.below(10))
  first = scene.leaks.size
  scene.pass_leaks(100)
  plumes = scene.finish()
  expect scene.leaks_without_own_report(plumes).size == 0

  // A climb that the fall cuts short leaves a sharp crest.
  others = scene.reports_without_leak(plumes).filter(plume => {
    not (scene.drift_ppb_per_s > 0.0 and plume.peak_ms < fall_ms and plume.peak_excess_ppb < 150.0)
  })

  expect others.map(plume => plume.ending) == List.filled(Int(was_waiting), Ending.leveled_off)

  leak = scene.leaks[first]
  plume = plumes.first_where(plume => leak.has_peak_of(plume)) else panic("it has a report")
  allowed_ppb = if scene.drift_ppb_per_s == 0.0 { 2.0 * scene.noise_ppb } else { 150.0 }
  expect (plume.peak_excess_ppb - leak.height_ppb).abs() <= allowed_ppb
}

test "a dropout of up to 5 s is never followed by a plume" (seed: Int) {
  var scene = Scene(seed)
  scene.wait(20)
  for _ in 0..12 {
    depth_ppb = [150.0, 1000.0, 2000.0][scene.rng.below(3)]
    for _ in 0..1000 * (1 + scene.rng.below(5)) by scene.step_ms { scene.read(-depth_ppb) }
    scene.wait(40 + scene.rng.below(20))
  }

  expect scene.finish(floor_ppb: each(1500, 0)) == []
}

test "on level air, no dropout of up to 10 s is followed by a plume, however new the background is" {
  // The background is learned afresh from the first reading, and from the one at 160 s.
  learned_at = each(0, 160)
  start = learned_at + each(1..25)
  end = start + each(1..=10)
  air = List.filled_by(260, t => {
    if start <= t < end { 500.0 } else if t < 100 { 2000.0 } else { 2300.0 }
  })

  expect detect(air, floor_ppb: each(1500, 0)).map(outline) == [(100, 159, 2000.0)]
}

test "no dropout of up to 5 s is followed by a plume, whatever its depth and the drift" {
  drift_ppb_per_s = each(-2, 0, 1, 2)
  depth_ppb = each(15, 30, 45, 60, 75, 90, 105, 120, 135, 1500)
  start = each(1..25)
  end = start + each(1..=5)
  air = List.filled_by(100, t => {
    F64(2500 + drift_ppb_per_s * t - if start <= t < end { depth_ppb } else { 0 })
  })

  expect detect(air, floor_ppb: each(1500, 0)).map(outline) == []
}

test "on a drift of up to 1.5 ppb a second, no plume begins after a dropout that follows a leak" {
  drift_ppb_per_s = each(-2.0, 0.0, 1.0, 1.5)
  depth_ppb = each(90.0, 1500.0)
  start = 110 + 3 * each(0..14)
  end = start + each(1, 5)
  air = List.filled_by(300, t => {
    excess_ppb = if t is 100..=109 { 500.0 } else if start <= t < end { -depth_ppb } else { 0.0 }
    2500.0 + drift_ppb_per_s * F64(t) + excess_ppb
  })

  plumes = detect(air, floor_ppb: each(1500, 0))
  expect plumes.filter(plume => plume.start_ms >= start * 1000) == []
}

test "over 60 s after a long wait in gusty gas on a drift, a leak has its own report" {
  drift_ppb_per_s = each(-2, -1, 0, 1, 2)
  left_at = 100 + 30 * each(1..=10)
  air = List.filled_by(600, t => {
    3000 + drift_ppb_per_s * t + if 100 <= t < left_at { 900 + 150 * (t % 3) } else { 0 }
  })

  leak = detect(with_leaks(air, 250, [left_at + 62])).last() else panic("there are plumes")
  expect (leak.peak_ms / 1000, leak.ending) == (left_at + 62, :background)
  expect leak.start_ms > (left_at + 40) * 1000 and (leak.peak_excess_ppb - 250.0).abs() < 150.0
}
