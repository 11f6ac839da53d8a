import ./tests/by_hand { hose_ms, level, methane_in, one_plume, start }

const nan = 0.0 / 0.0

test "a plume is timed at the inlet, and reported once while the drive goes on" {
  var van = start()
  expect van.survey.background_ppb() is none
  van.play(one_plume())
  van.play(level(70, 100, 2000.0))

  plumes = van.ask()
  expect plumes.map(p => (p.start_ms, p.peak_ms, p.end_ms)) == [(56_000, 57_000, 58_000)]
  expect plumes[0].area_ppb_s == 2000.0 and van.survey.background_ppb() == 2000.0
  expect van.finish().is_empty()
}

test "a plume's area doesn't depend on the analyzer's rate" {
  step = each(100, 250, 1000)
  var van = start()
  for time in 0..90_000 by step {
    van.push(time, :methane(if 60_000 <= time < 64_000 { 2500.0 } else { 2000.0 }))
  }

  expect van.finish().map(plume => plume.area_ppb_s) == [2000.0]
}

test "an empty survey has no plumes" {
  var van = start()
  expect van.finish().is_empty()
}

test "a bad methane reading is refused, and changes nothing" {
  var survey = start().survey
  survey.push_methane(5000, 2000.0)

  for ppb in [nan, F64.infinity(), 0.0, -9999.0, 1_000_000_001.0] {
    expect survey.push_methane(6000, ppb) fails :bad_concentration
  }

  for time in [-1, Int.min_value(), Int.max_value(), 1_800_000_000_000_000] {
    expect survey.push_methane(time, 2000.0) fails :bad_time
  }

  for time in [4999, 5000] { expect survey.push_methane(time, 2000.0) fails :out_of_order }
  expect survey.push_methane(5001, 2000.0) succeeds

  survey.finish()
  expect survey.push_methane(6000, 2000.0) fails :finished
}

test "methane under the floor is refused, during a calibration too, and the floor isn't" {
  var survey = start().survey
  if each(false, true) { _ = survey.begin_calibration(0) }
  for ppb in [0.5, 1499.9, 1499.9999] {
    expect survey.push_methane(1000, ppb) fails :bad_concentration
  }

  expect survey.push_methane(1000, 1500.0) succeeds
}

test "a floor of zero refuses only what no air could have" {
  var survey = start(floor_ppb: 0).survey
  expect survey.push_methane(1000, 0.0) fails :bad_concentration
  expect survey.push_methane(1000, 0.001) succeeds
}

test "readings at the ends of their ranges are taken" {
  var van = start(floor_ppb: 0)
  first = each(0, 1_000_000_000_000_000 - 86_400_000)
  for (time, sign) in [(first, -1.0), (first + 86_400_000, 1.0)] {
    expect van.push(time, :methane(if sign < 0.0 { 0.001 } else { 1e9 })) succeeds
    expect van.push(time, :ethane(if sign < 0.0 { -100.0 } else { 1e9 })) succeeds
    expect van.push(time, :fix(sign * 90.0, sign * 180.0)) succeeds
  }

  expect van.finish().map(plume => plume.location) == [none]
}

test "a bad setting is named" {
  typical = Settings.typical(hose_ms)
  expect Survey.new(Settings.typical(-1)) fails :methane_delay_ms
  expect Survey.new(Settings { ..typical, ethane_delay_ms: -1 }) fails :ethane_delay_ms
  expect Survey.new(Settings { ..typical, threshold_ppb: 0 }) fails :threshold_ppb
  expect Survey.new(Settings { ..typical, edge_ppb: 100 }) fails :edge_ppb
  expect Survey.new(Settings { ..typical, skirt_ms: Int.max_value() }) fails :skirt_ms
  expect Survey.new(Settings { ..typical, valley_percent: 100 }) fails :valley_percent
  expect Survey.new(Settings { ..typical, background_ms: 0 }) fails :background_ms
  expect Survey.new(Settings { ..typical, steady_ms: 0 }) fails :steady_ms
  expect Survey.new(Settings { ..typical, ambient_limit_ppb: -1 }) fails :ambient_limit_ppb
  expect Survey.new(Settings { ..typical, max_gap_ms: 0 }) fails :max_gap_ms
  expect Survey.new(Settings { ..typical, max_lag_ms: -1 }) fails :max_lag_ms
  expect Survey.new(Settings { ..typical, flush_ms: -1 }) fails :flush_ms
  expect Survey.new(Settings { ..typical, drift_ppb_per_min: -1 }) fails :drift_ppb_per_min
  expect Survey.new(Settings { ..typical, lull_ms: 0 }) fails :lull_ms
  expect Survey.new(Settings { ..typical, lull_percent: 100 }) fails :lull_percent
  expect Survey.new(Settings { ..typical, lull_gap_ms: -1 }) fails :lull_gap_ms
  expect Survey.new(Settings { ..typical, fall_ms: -1 }) fails :fall_ms
  expect Survey.new(Settings { ..typical, ambient_floor_ppb: 5001 }) fails :ambient_floor_ppb
  expect Survey.new(Settings { ..typical, ethane_doubt_ppb: -1 }) fails :ethane_doubt_ppb
  expect Survey.new(Settings { ..typical, site_radius_m: -1 }) fails :site_radius_m
  expect Survey.new(Settings { ..typical, pass_gap_ms: -1 }) fails :pass_gap_ms
  expect Survey.new(Settings {
    ..typical,
    dividing_permille: each(-1, 1001),
  }) fails :dividing_permille
}

// The plume's peak enters the hose at second 57. The van's latitude is the second, and its
// longitude twice that, to the west.
fn locate(fix_seconds: [Int], no_fix_second: Int? = none) -> Location? {
  var van = start()
  van.play(one_plume())
  for second in 0..70 {
    if fix_seconds.has(second) { van.push(second * 1000, :fix(F64(second), F64(-2 * second))) }

    if no_fix_second == second { van.push(second * 1000, :no_fix) }
  }

  plumes = van.finish()
  expect plumes.size == 1
  plumes[0].location
}

test "a plume is placed where its peak entered the hose" {
  inlet = Location { latitude: 57.0, longitude: -114.0 }
  expect locate(List.filled_by(70, second => second)) == inlet
  expect locate([57]) == inlet
  expect locate([56, 60]) == inlet
  expect locate([55, 60]) == inlet
}

test "a plume with no fix on each side of it is reported with no location" {
  expect locate([]) is none
  expect locate([55, 56]) is none
  expect locate([58, 59, 60, 61]) is none
  expect locate([55, 61]) is none
  expect locate([56, 58], no_fix_second: 57) is none
  expect locate([56, 59], no_fix_second: 58) is none
}

test "a receiver that has died doesn't hold up a report" {
  var van = start()
  van.push(0, :fix(51.0, 0.0))
  van.play(one_plume())
  van.play(level(70, 74, 2000.0))
  expect van.ask().is_empty()

  van.push(74_000, :methane(2000.0))
  expect van.ask().map(plume => plume.location) == [none]
}

test "a bad fix is refused" {
  var survey = start().survey
  for (latitude, longitude) in [(nan, 0.0), (0.0, nan), (90.1, 0.0), (0.0, -180.1)] {
    expect survey.push_fix(1000, latitude, longitude) fails :bad_position
  }

  survey.push_fix(1000, -90.0, 180.0)
  expect survey.push_no_fix(1000) fails :out_of_order
  expect survey.push_fix(999, 0.0, 0.0) fails :out_of_order
}

test "ethane between two readings is interpolated" {
  var van = start()
  van.play(one_plume())
  for time in 250..70_000 by 1000 {
    van.push(time, :ethane(if time == 61_250 { 64.5 } else { 2.0 }))
  }

  expect van.finish()[0].ethane_ratio == 0.03125
}

test "pipeline gas and sewer gas that overlap each get their own ratio" {
  var van = start()
  for second in 0..70 {
    pipeline = match second {
      60 => 1600.0
      61 => 320.0
      else => 0.0
    }

    sewer = if second == 62 { 900.0 } else { 0.0 }
    van.push(second * 1000, :methane(2000.0 + pipeline + sewer))
    van.push(second * 1000, :ethane(2.0 + pipeline / 32.0))
  }

  expect van.finish().map(plume => plume.ethane_ratio) == [some(0.03125), some(0.0)]
}

test "a bad ethane reading is refused" {
  var survey = start().survey
  for ppb in [nan, F64.infinity(), -999.0] {
    expect survey.push_ethane(1000, ppb) fails :bad_concentration
  }

  survey.push_ethane(1000, -3.0)
  expect survey.push_ethane(1000, 2.0) fails :out_of_order
}

test "neither span gas nor zero gas is a leak, nor is the analyzer's new offset" {
  var van = start(floor_ppb: each(1500, 0))
  van.play(level(0, 60, 2000.0))
  van.play(level(60, 130, each(50_000.0, 0.5)))
  van.play(level(130, 200, 2300.0))
  van.play(level(200, 202, 2700.0))
  expect van.calibrate(60_000, 100_000) == :in_time

  expect van.finish().map(p => (p.start_ms, p.background_ppb)) == [(196_000, 2300.0)]
}

test "readings count again just after the hose's delay and the flush" {
  spike = each(135, 136)
  var van = start()
  expect van.calibrate(60_000, 100_000) == :in_time
  van.play(methane_in(0, 150, second => if second == spike { 3000.0 } else { 2000.0 }))

  // The reading at 135 is the first, so it's taken for background.
  expect van.finish().size == spike - 135
}

test "a plume that a calibration cuts off is reported, without the calibration's gas" {
  var van = start()
  van.play(level(0, 58, 2000.0))
  van.play(level(58, 60, 2500.0))

  // The notice is as late as the settings allow.
  van.play(level(60, 66, 50_000.0))
  expect van.ask().is_empty()
  expect van.survey.begin_calibration(60_000) == :in_time

  van.play(level(66, 75, 50_000.0))
  expect van.ask().map(p => (p.peak_excess_ppb, p.ending)) == [(500.0, :calibration)]
  expect van.finish().is_empty()
}

test "a plume that zero gas cuts off is reported once the methane is back" {
  var van = start()
  van.play(level(0, 58, 2000.0))
  van.play(level(58, 60, 2500.0))
  expect van.calibrate(60_000, 100_000) == :in_time
  van.play(level(60, 100, 0.5))
  expect van.ask().is_empty()

  van.play(level(100, 112, 2000.0))
  expect van.ask().map(p => (p.area_ppb_s, p.ending)) == [(1000.0, :calibration)]
}

test "a calibration with no readings in it still resets the background" {
  var van = start()
  van.play(level(0, 60, 2000.0))
  expect van.calibrate(60_000, 65_000) == :in_time
  van.play(level(100, 200, 2300.0))
  expect van.finish().is_empty()
}

test "calibration gas at a slower ethane analyzer doesn't get into a ratio" {
  var van = start(ethane_delay_ms: 14_000)
  van.play(one_plume())
  expect van.calibrate(68_000, 80_000) == :in_time
  for second in 0..80 {
    van.push(second * 1000, :ethane(if second < 68 { 2.0 } else { 500.0 }))
  }

  expect van.finish().map(plume => plume.ethane_ratio) == [none]
}

test "calibrations begin and end in turn" {
  var survey = start().survey
  expect survey.end_calibration(5000) fails :not_calibrating
  expect survey.begin_calibration(5000) == :in_time
  expect survey.begin_calibration(6000) fails :already_calibrating
  expect survey.end_calibration(4999) fails :out_of_order
  survey.end_calibration(7000)
  expect survey.begin_calibration(6999) fails :out_of_order
  expect survey.begin_calibration(7000) == :in_time
}
