import ./settings { Settings }

// Stands for a second with no reading.
const missing = -9999

// Runs a minute of air at 2,000 ppb, and then from time 0 one reading a second, each this far above
// that.
fn detect(excesses: [Int]) -> List<Plume> {
  var detector = Detector.new(Settings.typical(0)), plumes = List<Plume>()
  for at, excess in List.filled(60, 0) + excesses {
    if excess == missing { continue }
    sample = Sample { time: (at - 60) * 1000, weight_ms: 1000, methane: (2000 + excess) * 1000 }
    if detector.add(sample) is some(plume) { plumes.push(plume) }
  }

  if detector.settle(:finish) is some(plume) { plumes.push(plume) }
  plumes
}

// Each plume's first and last second, and why it ended.
fn outline(excesses: [Int]) -> Text {
  detect(excesses).map(p => "{p.start_ms / 1000}-{p.end_ms / 1000} {p.ending}").join(", ")
}

test "a plume is measured from edge to edge" {
  expect detect([20, 50, 400, 400, 30, 20]) == [
    Plume {
      start_ms: 1000,
      peak_ms: 2000,
      end_ms: 4000,
      reading_count: 4,
      location: none,
      background_ppb: 2000.0,
      peak_excess_ppb: 400.0,
      area_ppb_s: 880.0,
      ethane_ratio: none,
      ending: :background,
      size_ppb_m: none,
      source: :unsure,
    },
  ]
}

test "a rise has to reach the threshold" {
  expect outline([0, 99, 0]) == ""
  expect outline([0, 100, 0]) == "1-1 background"
}

test "a plume that's open at the finish is reported" {
  expect outline([0, 500, 600]) == "1-2 finish"
}

test "a lead and a tail are cut to the skirt" {
  expect outline(List.filled(15, 50) + [500] + List.filled(15, 50)) == "5-25 background"
}

test "a dropout isn't followed by a plume" { expect outline([0, -1999, -1999, 0, 0]) == "" }

test "low air becomes the background once it has lasted over 10 s" {
  expect outline(List.filled(10, -400) + [0, 0]) == ""
  expect outline(List.filled(11, -400) + [0, -400]) == "11-11 background"
}

test "the background follows a fall that tails off" {
  plumes = detect([-400, -600, -700, -750, -780] + List.filled(10, -800) + [-300, -800])
  expect plumes.map(plume => plume.background_ppb) == [1200.0]
}

test "a drift of 2 ppb a second, up or down, isn't a plume" {
  rate = each(2, -2)
  expect outline(List.filled_by(900, at => at * rate)) == ""
}

test "a plume on a rising background ends, and the next is measured against the new level" {
  plumes = detect(List.filled_by(600, at => at + if at % 200 is 100..=119 { 1000 } else { 0 }))
  expect plumes.map(plume => plume.peak_ms / 1000) == [119, 319, 519]
  expect plumes.all(plume => plume.ending == :background and plume.peak_excess_ppb < 1050.0)
}

// The air climbs 2 ppb a second for 400 s, and these excesses are added to it from 100 s on.
fn on_climb(excesses: [Int]) -> List<Int> {
  List.filled_by(400, at => 2 * at + (excesses.get(at - 100) else 0))
}

test "a plume on a climb ends where the air is calm again" {
  expect outline(on_climb([500])) == "90-101 background"
  expect outline(on_climb(List.filled(30, 500))) == "90-130 background"
}

test "a climb that begins with a plume doesn't creep up into another" {
  excesses = List.filled_by(400, at => 2 * at + if at < 30 { 500 } else { 0 })
  expect outline(excesses) == "0-39 background"
}

test "a small flat plume soon after another isn't taken for drift" {
  expect outline([900, 0, 0] + List.filled(40, 110) + [0]) == "0-0 background, 3-42 background"
}

test "a plume's flat shoulder isn't taken for drift" {
  expect outline([50, 900] + List.filled(40, 110) + [0]) == "0-41 background"
}

test "a lull in a long wait in gas isn't taken for drift" {
  gusty = List.filled_by(200, at => 400 + at % 2 * 200)
  excesses = List.filled(12, 50) + gusty + List.filled(15, 400) + gusty + [0]
  expect outline(excesses) == "2-426 background"
}

test "plumes that fill most of the time leave the background alone" {
  plumes = detect(List.filled_by(1000, at => if at % 50 == 49 { 0 } else { 3000 }))
  expect plumes.size == 20 and plumes.all(plume => plume.background_ppb == 2000.0)
}

test "a valley splits a rise if it's at most half of the lower peak" {
  expect outline([1000, 300, 600, 0]) == "0-1 valley, 2-2 background"
  expect outline([1000, 301, 600, 0]) == "0-2 background"
  expect outline([600, 300, 1000, 0]) == "0-1 valley, 2-2 background"
  expect outline([600, 301, 1000, 0]) == "0-2 background"
}

test "the split is after the first of the lowest readings" {
  expect outline([900, 400, 200, 200, 300, 500, 900, 0]) == "0-2 valley, 3-6 background"
}

test "a bump on a tail that doesn't reach the threshold isn't a plume" {
  expect outline([1000, 25, 99, 0]) == "0-2 background"
}

test "a shallow dip is forgotten once a higher peak follows it" {
  expect outline([300, 200, 1000, 700, 900, 0]) == "0-4 background"
}

test "three overlapping rises share out their readings and their area" {
  plumes = detect([500, 100, 2000, 400, 800, 100, 0])
  expect plumes.map(plume => plume.reading_count) == [2, 2, 2]
  expect plumes.map(plume => plume.area_ppb_s) == [600.0, 2400.0, 900.0]
}

test "a lasting step is reported once, and later plumes are measured from it" {
  excesses = List.filled(200, 300) + [500, 300]
  expect outline(excesses) == "0-59 leveled_off, 200-200 background"
  expect detect(excesses).map(plume => plume.background_ppb) == [2000.0, 2300.0]
}

// Air this far up, with a gust or a leak of 500 for the last `high` seconds of each `period`.
fn interrupted(level: Int, period: Int, high: Int) -> List<Int> {
  List.filled_by(300, at => level + if at % period >= period - high { 500 } else { 0 })
}

test "a step levels off although leaks split it" {
  expect outline(interrupted(300, 25, 1))
    .starts_with("0-25 valley, 26-60 leveled_off, 74-74 background")
}

test "a step on a drift levels off" {
  rate = each(2, -2)
  expect outline(List.filled_by(300, at => 800 + at * rate)) == "0-50 leveled_off"
}

test "a step that's slow to reach the threshold levels off 60 s after it does" {
  expect outline(List.filled(20, 96) + List.filled(61, 101) + [500, 101])
    == "10-79 leveled_off, 81-81 background"
}

test "a step that hovers at the threshold is reported once" {
  expect outline(List.filled_by(300, at => if at % 15 == 0 { 101 } else { 96 }))
    == "0-10 leveled_off"
}

test "a step that a falling drift takes back under the threshold is reported once" {
  expect outline(List.filled_by(300, at => -at + if at < 100 { 0 } else { 170 }))
    == "100-154 background"
}

test "a slow tail on level air doesn't restart the background" {
  plumes = detect([900] + List.filled(12, 80) + [500, 0])
  expect plumes.map(plume => plume.background_ppb) == [2000.0, 2000.0]
}

test "a tail becomes the background at once, unless it's still falling faster than a drift" {
  (tail, background_ppb) = each(
    (List.filled(11, 56), 2056.0),
    (List.filled_by(11, at => 97 - 3 * at), 2067.0),
    (List.filled_by(11, at => 96 - 4 * at), 2000.0),
  )

  expect detect([130, 100] + tail + [500]).map(p => p.background_ppb) == [2000.0, background_ppb]
}

test "gas with short lulls, or long gusts between them, never levels off" {
  gusty = List.filled_by(300, at => 1000 + if at % 40 < 15 { 0 } else { 100 + at % 2 * 100 })
  expect outline(each(interrupted(1000, 12, 2), gusty) + [0]) == "0-299 background"
}

test "lulls above the ambient limit never level off" {
  expect outline(interrupted(3001, 40, 1) + [0]) == "0-299 background"
}

test "a step under the threshold is just followed" {
  plumes = detect(List.filled(200, 90) + [500, 90])
  expect plumes.map(plume => plume.background_ppb) == [2090.0]
}

test "waiting in a cloud of gas never makes it the background" {
  steady = List.filled(600, 3001)
  gusty = List.filled_by(600, at => 1000 + at % 2 * 100)
  expect outline(each(steady, gusty) + [0, 200, 0]) == "0-599 background, 601-601 background"
}

test "a gust just as a plateau's time is up belongs to the plume" {
  expect outline(List.filled(60, 300) + [900, 0]) == "0-60 background"
}

test "a gap ends a plume, and what follows it is another" {
  expect outline([900] + List.filled(4, missing) + [800, 0]) == "0-5 background"
  expect outline([900] + List.filled(5, missing) + [800, 0]) == "0-0 gap, 6-6 background"
}

// A step that has these readings in place of its own from 35 s on.
fn broken_step(fault: [Int]) -> Text {
  outline(List.filled(35, 300) + fault + List.filled(100, 300))
}

test "a step's time runs on through a gap or a dropout that leaves at most 10 s between readings" {
  (fault, ending) = each((missing, "gap"), (-21, "background"))
  expect broken_step(List.filled(9, fault)) == "0-34 {ending}, 44-59 leveled_off"
  expect broken_step(List.filled(10, fault)) == "0-34 {ending}, 45-104 leveled_off"
}

test "that holds for steady air that's too rough for a lull, and for lulls on a drift" {
  (rough, rate, last) = each((90, 0, "40-59"), (0, 2, "40-60"))
  excesses =
    List.filled_by(200, at => if at == 39 { -200 } else { 300 + at % 2 * rough + at * rate })
  expect outline(excesses) == "0-38 background, {last} leveled_off"
}

test "it begins again after clean air, unless that's on the way into or out of a dropout" {
  expect broken_step([0, -20, 0]) == "0-34 background, 38-97 leveled_off"
  expect broken_step([0, -200, 0]) == "0-34 background, 38-59 leveled_off"
}

test "a lead doesn't reach back across a gap" {
  expect outline([50] + List.filled(5, missing) + [50, 800, 0]) == "6-7 background"
}

test "the background is learned afresh after a long gap" {
  expect outline(List.filled(59, missing) + [300, 300]) == "59-60 finish"
  expect outline(List.filled(60, missing) + [300, 300]) == ""
}

test "a cloud that's met with no background is measured against the ambient limit" {
  plumes = detect(List.filled(60, missing) + [48_000, 9000, 0, 0])
  expect plumes.map(p => (p.reading_count, p.background_ppb, p.peak_excess_ppb))
    == [(2, 5000.0, 45_000.0)]
}
