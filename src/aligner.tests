import ./settings { Settings }

test weight_ms {
  1000, 1000, 5000 => 1000
  100, 300, 5000   => 200
  100, 5000, 5000  => 2550
  100, 5001, 5000  => 100
  none, 300, 5000  => 300
  9000, none, 5000 => 5000
}

test "a reading is moved back by the hose's delay" {
  var aligner = Aligner.new(Settings.typical(4500))
  for stamp in [1000, 1200] { aligner.push_methane(stamp, 7) }
  expect aligner.next_event(none) is none

  aligner.finish()
  expect aligner.next_event(none)
    is some(:air(Sample { time: -3500, weight_ms: 200, methane: 7, .. }))
}

test "a speed is found whether or not a location was asked for first" {
  settings = Settings.typical(0)
  var positions = Stream<Location?>.new()
  for second, latitude in [42.0, 42.0, 42.0001] {
    positions.push(second * 1000, Location { latitude, longitude: -71.0 })
  }

  if each(true, false) { _ = location_at(edit positions, 1500, settings) }
  expect speed_at(edit positions, 1500, settings).map(speed => speed.to_fixed(2)) == "11.12"
}
