import ./doubt { Bounds }
import ./sample { Ethane }

fn after(window_ms: Int, values: [Ppt]) -> Background {
  var background = Background.new(window_ms, limit: 1000)
  for time, methane in values { background.learn(Sample { time, weight_ms: 1000, methane }) }
  background
}

test "there's no background until air has been seen" {
  expect after(5000, []).methane() is none
  expect after(5000, [7]).methane() == 7
}

test "a wild reading doesn't move it" { expect after(5000, [20, 20, 0, 20, 900]).methane() == 20 }

test "it stops at the limit, and comes down again" {
  expect after(3000, [990, 1010, 1020]).methane() == 1000
  expect after(3000, [990, 1010, 1020, 990, 980]).methane() == 990
}

test "old air is dropped" {
  expect after(3000, [10, 10, 10, 10, 30]).methane() == 10
  expect after(3000, [10, 10, 10, 10, 30, 30]).methane() == 30
}

test "a window shorter than a reading keeps the latest one" {
  expect after(1, [10, 20, 30]).methane() == 30
}

test "it can start again" {
  var background = after(5000, [10, 10, 10])
  background.forget()
  expect background.methane() is none
  background.learn(Sample { time: 9, weight_ms: 1000, methane: 50 })
  expect background.methane() == 50
}

test "it's the median of the fewest latest samples that fill the window" (
  readings: List<(u8, u8)>,
  window: u8,
) {
  window_ms = Int(window) * 4 + 1
  var background = Background.new(window_ms, limit: 1000), all = List<Sample>()
  for time, (weight, value) in readings {
    sample = Sample { time, weight_ms: Int(weight) + 1, methane: value }
    background.learn(sample)
    all.push(sample)

    var latest = List<Int>(), covered = 0
    for _, each in reverse all {
      if covered >= window_ms { break }
      latest.push(each.methane)
      covered += each.weight_ms
    }

    expect background.methane() == latest.sorted()[(latest.size - 1) / 2]
  }
}

test "the ethane's background is the middle one of the values that were measured" (
  readings: List<i8?>,
) {
  samples = List.filled_by(readings.size, time => Sample {
    time,
    weight_ms: 1000,
    methane: 0,
    ethane: readings[time].map(ppb => Ethane {
      ppb: F64(ppb),
      before: time,
      after: time,
      methane: Bounds.exactly(0),
    }),
  })

  measured = readings.filter_map(reading => reading.map(ppb => F64(ppb)))
  expect (median_ethane(samples) is none) == measured.is_empty()
  if median_ethane(samples) is some(median) {
    expect 2 * measured.count(ppb => ppb < median) < measured.size
    expect 2 * measured.count(ppb => ppb > median) <= measured.size
  }
}
