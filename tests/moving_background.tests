// Tests leaks on a background that drifts or steps, with typical settings and no hose delay.

import ../plumes { Survey }
import ../src/plume { Plume }
import ../src/settings { Settings }

// Returns the plumes in these readings, which are `step_ms` apart from time 0.
fn detect(methane: [F64], step_ms: Int = 1000) -> List<Plume> {
  var survey = Survey.new(Settings.typical(0)), plumes = List<Plume>()
  for at, ppb in methane { survey.push_methane(at * step_ms, ppb) }
  survey.finish()
  while survey.next_plume() is some(plume) { plumes.push(plume) }
  plumes
}

// One reading a second. A leak adds its height at its second, and half of that on each side.
fn with_leaks(air: [Int], height: Int, seconds: [Int]) -> List<F64> {
  var methane = air.map(ppb => F64(ppb))
  for second in seconds {
    methane[second - 1] += F64(height) / 2.0
    methane[second] += F64(height)
    methane[second + 1] += F64(height) / 2.0
  }

  methane
}

// A plume's first and last second, and its background.
fn outline(plume: Plume) -> (Int, Int, F64) {
  (plume.start_ms / 1000, plume.end_ms / 1000, plume.background_ppb)
}

test "a broad plume that's passed slowly is one plume" {
  methane = List.filled_by(600, t => {
    (2000.0 + 1000.0 * (F64(-(t - 300) * (t - 300)) / 800.0).exp()).round()
  })

  plumes = detect(methane)
  expect plumes.map(outline) == [(248, 352, 2003.0)]
  expect plumes[0].peak_ms == 300_000 and plumes[0].peak_excess_ppb >= 980.0
}

test "gusty gas that the van waits in isn't background" {
  air = List.filled_by(500, t => if t is 100..=399 { 2800 + 200 * (t % 3) } else { 2000 })
  expect detect(with_leaks(air, 200, [405])).map(outline)
    == [(100, 399, 2000.0), (404, 406, 2000.0)]
}

fn expect_three_leaks(plumes: [Plume]) {
  expect plumes.map(plume => plume.peak_ms) == [300_000, 500_000, 700_000]
  for plume in plumes {
    expect 190.0 <= plume.peak_excess_ppb <= 310.0 and plume.end_ms - plume.start_ms <= 30_000
  }
}

test "three leaks on a drift are three plumes" {
  air = List.filled_by(900, t => 2000 + 2 * t)
  expect_three_leaks(detect(with_leaks(air, 250, [300, 500, 700])))
}

test "a long plume on a drift ends, and the leaks after it are found" {
  air = List.filled_by(900, t => 2000 + 2 * t + if t is 100..=129 { 500 } else { 0 })
  plumes = detect(with_leaks(air, 250, [300, 500, 700]))
  expect_three_leaks(plumes.last_items(3))

  earlier = plumes[..plumes.size - 3]
  expect earlier.count(plume => 100_000 <= plume.peak_ms <= 129_000) == 1
  expect earlier.all(plume => plume.end_ms < 230_000)
}
