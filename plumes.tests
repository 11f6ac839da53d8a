const hose_ms = 4000
const nan = 0.0 / 0.0

fn start() -> Survey { Survey.new(Settings.typical(hose_ms)) }

fn Survey.collect(edit self) -> List<Plume> {
  var plumes = List<Plume>()
  while @next_plume() is some(plume) { plumes.push(plume) }
  plumes
}

fn Survey.collect_all(edit self) -> List<Plume> {
  @finish()
  @collect()
}

// Pushes the same methane once a second, for the seconds in `from..to`.
fn Survey.push_level(edit self, from: Int, to: Int, ppb: F64) {
  for second in from..to { @push_methane(second * 1000, ppb) }
}

// Pushes the seconds in 0..70, with a plume at the analyzer in 60..63 that peaks at 61.
fn Survey.push_one_plume(edit self) {
  @push_level(0, 60, 2000.0)
  for at, ppb in [2500.0, 3000.0, 2500.0] { @push_methane((60 + at) * 1000, ppb) }
  @push_level(63, 70, 2000.0)
}

test "a plume is timed at the inlet, and reported once while the drive goes on" {
  var survey = start()
  expect survey.background_ppb() is none
  survey.push_one_plume()
  survey.push_level(70, 100, 2000.0)

  plumes = survey.collect()
  expect plumes.map(p => (p.start_ms, p.peak_ms, p.end_ms)) == [(56_000, 57_000, 58_000)]
  expect plumes[0].area_ppb_s == 2000.0 and survey.background_ppb() == 2000.0
  expect survey.collect_all().is_empty()
}

test "a plume's area doesn't depend on the analyzer's rate" {
  step = each(100, 250, 1000)
  var survey = start()
  for time in 0..90_000 by step {
    survey.push_methane(time, if 60_000 <= time < 64_000 { 2500.0 } else { 2000.0 })
  }

  expect survey.collect_all().map(plume => plume.area_ppb_s) == [2000.0]
}

test "an empty survey has no plumes" {
  var survey = start()
  expect survey.collect_all().is_empty()
}

test "a bad methane reading is refused, and changes nothing" {
  var survey = start()
  survey.push_methane(5000, 2000.0)

  for ppb in [nan, F64.infinity(), 0.0, -9999.0, 1_000_000_001.0] {
    expect survey.push_methane(6000, ppb) fails :bad_concentration
  }

  for time in [-1, Int.min_value(), Int.max_value(), 1_800_000_000_000_000] {
    expect survey.push_methane(time, 2000.0) fails :bad_time
  }

  for time in [4999, 5000] { expect survey.push_methane(time, 2000.0) fails :out_of_order }
  expect survey.push_methane(5001, 2000.0) succeeds

  survey.finish()
  expect survey.push_methane(6000, 2000.0) fails :finished
}

test "a bad setting is named" {
  typical = Settings.typical(hose_ms)
  expect Survey.new(Settings.typical(-1)) fails :methane_delay_ms
  expect Survey.new(Settings { ..typical, threshold_ppb: 0 }) fails :threshold_ppb
  expect Survey.new(Settings { ..typical, edge_ppb: 100 }) fails :edge_ppb
  expect Survey.new(Settings { ..typical, skirt_ms: Int.max_value() }) fails :skirt_ms
  expect Survey.new(Settings { ..typical, valley_percent: 100 }) fails :valley_percent
  expect Survey.new(Settings { ..typical, background_ms: 0 }) fails :background_ms
  expect Survey.new(Settings { ..typical, steady_ms: 0 }) fails :steady_ms
  expect Survey.new(Settings { ..typical, ambient_limit_ppb: -1 }) fails :ambient_limit_ppb
  expect Survey.new(Settings { ..typical, max_gap_ms: 0 }) fails :max_gap_ms
}
