test "each reading leaves once, for the background or for a plume" {
  var ledger = Ledger.new(Background.new(60_000, limit: 1000))
  for time, methane in [10, 10, 500, 600, 12] {
    ledger.hold(Sample { time, weight_ms: 1, methane })
  }

  ledger.learn(2)
  expect ledger.remove_plume(2).map(sample => sample.methane) == [500, 600]
  ledger.learn(1)
  expect ledger.background.samples.map(sample => sample.methane) == [10, 10, 12]
  expect ledger.held.is_empty() and ledger.newest() == 4
}
