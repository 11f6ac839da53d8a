// One instrument's readings, queued in the order of their stamps.

import ./units { Stamp }

pub data Reading<T: Plain> { stamp: Stamp, value: T }

pub type Stream<T: Plain> {
  pub readonly queue: Deque<Reading<T>>,
  // The latest stamp that it was ever given.
  pub readonly newest: Stamp? = none,
}

pub type OutOfOrder {}

pub fn Stream.new() -> Stream<T> { Stream { queue: Deque() } }

pub fn Stream.push(edit self, stamp: Stamp, value: T) fails OutOfOrder {
  if @newest is some(newest) and stamp <= newest { fail OutOfOrder {} }
  @queue.push_back(Reading { stamp, value })
  @newest = stamp
}

pub fn Stream.pop(edit self) -> Reading<T>? { @queue.pop_front() }
