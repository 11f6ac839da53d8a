// The drive's calibration periods, and which readings they spoil.

import ./units { Stamp, day_ms, max_stamp }

// One that's still going on ends at `max_stamp`.
pub data Period { begin: Stamp, end: Stamp }

pub type Calibrations {
  // How long after a period's end its gas may still reach an analyzer.
  pub readonly linger_ms: Int where 0 <= it <= 2 * day_ms,
  pub readonly periods: List<Period> = [],
  pub readonly is_open: Bool = false,
}
  claim every period in @periods { period.begin <= period.end }
  claim every later in 0..@periods.size {
    every earlier in 0..later { @periods[earlier].end <= @periods[later].begin }
  }
  claim if @is_open { not @periods.is_empty() }

pub type BadMark = out_of_order | already_calibrating | not_calibrating

pub spec fn Calibrations.may_begin(self, time: Int) -> Bool {
  not @is_open and every period in @periods { period.end <= time }
}

pub spec fn Calibrations.may_end(self, time: Int) -> Bool {
  @is_open and every period in @periods { period.begin <= time }
}

// Whether this time is after that of every mark so far.
pub spec fn Calibrations.is_before(self, time: Int) -> Bool {
  (every period in @periods { period.begin < time })
    and every at in 0..@periods.size - Int(@is_open) { @periods[at].end < time }
}

pub fn Calibrations.new(linger_ms: Int) -> Calibrations {
  require 0 <= linger_ms <= 2 * day_ms

  Calibrations { linger_ms }
}

pub fn Calibrations.begin(edit self, stamp: Stamp) fails BadMark {
  if @is_open { fail :already_calibrating }
  if @periods.last() is some(last) and stamp < last.end { fail :out_of_order }
  @periods.push(Period { begin: stamp, end: max_stamp })
  @is_open = true
}

pub fn Calibrations.end(edit self, stamp: Stamp) fails BadMark {
  if not @is_open { fail :not_calibrating }
  edit last = @periods[@periods.size - 1]
  if stamp < last.begin { fail :out_of_order }
  last.end = stamp
  @is_open = false
}

// The stamp of the latest mark.
pub fn Calibrations.newest(self) -> Stamp? {
  last = try @periods.last()
  if @is_open { last.begin } else { last.end }
}

// How many periods began at or before this time.
pub fn Calibrations.begun_by(self, stamp: Int) -> Size {
  // This is asked several times for each reading, and nearly always they all have.
  if @periods.last() is some(latest) and latest.begin <= stamp { return @periods.size }
  @periods.partition_point(period => period.begin <= stamp)
}

// Whether an analyzer may have seen calibration gas at any time from `first` to `last`.
pub fn Calibrations.spoils(self, first: Int, last: Int) -> Bool {
  claim result
    == any period in @periods { period.begin <= last and first <= period.end + @linger_ms }

  count = @begun_by(last)
  count > 0 and first <= @periods[count - 1].end + @linger_ms
}
