import ./settings { Settings }

test weight_ms {
  1000, 1000, 5000 => 1000
  100, 300, 5000   => 200
  100, 5000, 5000  => 2550
  100, 5001, 5000  => 100
  none, 300, 5000  => 300
  9000, none, 5000 => 5000
}

test "a reading is moved back by the hose's delay" {
  var aligner = Aligner.new(Settings.typical(4500))
  for stamp in [1000, 1200] { aligner.push_methane(stamp, 7) }
  expect aligner.next_event(none) is none

  aligner.finish()
  expect aligner.next_event(none)
    is some(:air(Sample { time: -3500, weight_ms: 200, methane: 7, .. }))
}
