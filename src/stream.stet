// One instrument's readings, queued in the order of their stamps.

import ./units { Stamp }

pub data Reading<T: Plain> { stamp: Stamp, value: T }

pub type Stream<T: Plain> {
  pub readonly queue: Deque<Reading<T>>,
  // The latest stamp that it was ever given.
  pub readonly newest: Stamp? = none,
  // Every reading that it was ever given. The queue is the end of this.
  pub readonly history: ProofOnly<List<Reading<T>>> = proof_only([]),
}
  claim @passed() >= 0 and identical(@queue.items(), @history[@passed()..])
  claim @newest == @history.last()?.stamp
  claim every later in 0..@history.size {
    every earlier in 0..later { @history[earlier].stamp < @history[later].stamp }
  }
  claim every reading in @queue.items() { reading.stamp <= (@newest else -1) }
  claim every later in 0..@queue.items().size {
    every earlier in 0..later { @queue.items()[earlier].stamp < @queue.items()[later].stamp }
  }

pub type OutOfOrder {}

// How many readings have left the queue.
pub spec fn Stream.passed(self) -> Int { @history.size - @queue.items().size }

// Whether this time is after that of every reading so far.
pub spec fn Stream.is_before(self, time: Int) -> Bool {
  every reading in @history { reading.stamp < time }
}

// Whether it's `earlier` with just this reading added, which is still in the queue.
pub spec fn Stream.has_gained(self, earlier: Stream<T>, stamp: Stamp, value: T) -> Bool {
  identical(@history, earlier.history + [Reading { stamp, value }])
    and @passed() == earlier.passed()
}

pub fn Stream.new() -> Stream<T> { Stream { queue: Deque() } }

pub fn Stream.push(edit self, stamp: Stamp, value: T) fails OutOfOrder {
  claim succeeds == (old self).is_before(stamp)
  claim if succeeds { @has_gained(old self, stamp, value) } else { identical(self, old self) }

  if @newest is some(newest) and stamp <= newest { fail OutOfOrder {} }
  @queue.push_back(Reading { stamp, value })
  @newest = stamp
  @history = proof_only(@history + [Reading { stamp, value }])
}

pub fn Stream.pop(edit self) -> Reading<T> {
  require not @queue.is_empty()
  claim identical(result, (old @queue).items()[0])
  claim identical(@queue.items(), (old @queue).items()[1..]) and @newest == old @newest
  claim identical(@history, old @history)
  claim result.stamp <= (@newest else -1)
  claim every reading in @queue.items() { result.stamp < reading.stamp }

  @queue.remove(0)
}

// The readings on each side of a time. They're the same one if it was made at just that time.
pub data Bracket<T: Plain> { before: Reading<T>, after: Reading<T> }

// The readings around `time` among all that it was ever given, unless there's a gap between them.
pub spec fn Stream.around(self, time: Int, max_gap_ms: Int) -> Bracket<T>? {
  at = try @history.find_where(reading => reading.stamp >= time)
  after = @history[at]
  if after.stamp == time { return Bracket { before: after, after } }
  if at == 0 or after.stamp - @history[at - 1].stamp > max_gap_ms { return none }
  Bracket { before: @history[at - 1], after }
}

// Whether the queue still has every reading that's needed for this time, or for a later one.
pub spec fn Stream.reaches_back_to(self, time: Int) -> Bool {
  @passed() == 0 or (@queue.items().first() is some(first) and first.stamp <= time)
}

// Returns the readings around `time`, unless one is missing or there's a gap between them. Earlier
// readings are dropped, so `time` should never go back.
pub fn Stream.advance_to(edit self, time: Int, max_gap_ms: Int) -> Bracket<T>? {
  proved require @reaches_back_to(time)
  claim @reaches_back_to(time) and identical(@history, old @history)
  claim identical(result, @around(time, max_gap_ms))

  // Nothing is ever extrapolated, or guessed across a gap.
  claim if result is some(found) {
    found.before.stamp <= time <= found.after.stamp
      and found.after.stamp - found.before.stamp <= max(max_gap_ms, 0)
  }

  @drop_before(time)
  before = try @queue.first()
  if before.stamp > time { return none }
  if before.stamp == time { return Bracket { before, after: before } }

  after = try @queue.get(1)
  if after.stamp - before.stamp > max_gap_ms { none } else { Bracket { before, after } }
}

// Returns the last reading at or before `time` and the next one, unless one is missing or there's a
// gap between them. This drops earlier readings too.
pub fn Stream.interval_at(edit self, time: Int, max_gap_ms: Int) -> Bracket<T>? {
  @drop_before(time)
  (before, after) = (try @queue.first(), try @queue.get(1))
  if not before.stamp <= time < after.stamp { return none }
  if after.stamp - before.stamp > max_gap_ms { none } else { Bracket { before, after } }
}

// Drops the readings before the last one that's at or before `time`.
fn Stream.drop_before(edit self, time: Int) {
  while @queue.get(1) is some(second) and second.stamp <= time { _ = @pop() }
}

// How many of these readings, which are in order, are from before this time.
pub fn count_before<T: Plain>(readings: Deque<Reading<T>>, time: Int) -> Int {
  var low = 0, high = readings.size
  while low < high {
    middle = (low + high) / 2
    if readings[middle].stamp < time { low = middle + 1 } else { high = middle }
  }

  low
}

// How far `time` is from the first reading to the second, from 0 to 1.
pub fn Bracket.share(self, time: Int) -> F64 {
  require @before.stamp <= time <= @after.stamp
  claim 0.0 <= result <= 1.0
  claim if time == @before.stamp { result == 0.0 } else if time == @after.stamp { result == 1.0 }

  if time == @before.stamp { return 0.0 }
  F64(time - @before.stamp) / F64(@after.stamp - @before.stamp)
}
