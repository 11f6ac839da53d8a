// Tests leaks on a background that drifts or steps, with typical settings and no hose delay.

import ../plumes { Survey }
import ../src/plume { Plume }
import ../src/settings { Settings }

// Returns the plumes in these readings, which are `step_ms` apart from time 0.
fn detect(methane: [F64], step_ms: Int = 1000) -> List<Plume> {
  var survey = Survey.new(Settings.typical(0)), plumes = List<Plume>()
  for at, ppb in methane { survey.push_methane(at * step_ms, ppb) }
  survey.finish()
  while survey.next_plume() is some(plume) { plumes.push(plume) }
  plumes
}

// One reading a second. A leak adds its height at its second, and half of that on each side.
fn with_leaks(air: [Int], height: Int, seconds: [Int]) -> List<F64> {
  var methane = air.map(ppb => F64(ppb))
  for second in seconds {
    methane[second - 1] += F64(height) / 2.0
    methane[second] += F64(height)
    methane[second + 1] += F64(height) / 2.0
  }

  methane
}

// A plume's first and last second, and its background.
fn outline(plume: Plume) -> (Int, Int, F64) {
  (plume.start_ms / 1000, plume.end_ms / 1000, plume.background_ppb)
}

test "a broad plume that's passed slowly is one plume" {
  methane = List.filled_by(600, t => {
    (2000.0 + 1000.0 * (F64(-(t - 300) * (t - 300)) / 800.0).exp()).round()
  })

  plumes = detect(methane)
  expect plumes.map(outline) == [(248, 352, 2003.0)]
  expect plumes[0].peak_ms == 300_000 and plumes[0].peak_excess_ppb >= 980.0
}

test "gusty gas that the van waits in isn't background" {
  air = List.filled_by(500, t => if t is 100..=399 { 2800 + 200 * (t % 3) } else { 2000 })
  expect detect(with_leaks(air, 200, [405])).map(outline)
    == [(100, 399, 2000.0), (404, 406, 2000.0)]
}
