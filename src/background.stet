// Estimates the background as the median of the latest clean air. A median follows a drift, but
// isn't moved by a few wild readings.

import ./median { lower_median, lower_middle, median_of }
import ./sample { Sample }
import ./settings { ValidSettings }
import ./units { InletTime, Ppt, day_ms }

pub type Background {
  // The window counts only clean air, so a long plume doesn't empty it.
  window_ms: Int where 1 <= it <= day_ms,
  // The background stops here, or it would follow a slow climb into any amount of gas.
  pub readonly limit: Ppt,
  pub readonly samples: Deque<Sample> = Deque(),
  total_ms: Int = 0,
  sorted_methane: List<Ppt> = [],
}
  claim @total_ms == @samples.items().sum(sample => sample.weight_ms)
  claim @total_ms <= @window_ms + day_ms
  claim @sorted_methane.is_sorted()
  claim is_permutation(@sorted_methane, @samples.items().map(sample => sample.methane))

pub fn Background.new(window_ms: Int, limit: Ppt) -> Background {
  require 1 <= window_ms <= day_ms
  claim result.samples.is_empty()

  Background { window_ms, limit }
}

// Returns none until it has learned a sample. Of two middle values, it gives the lower.
pub fn Background.methane(self) -> Ppt? {
  claim (result is none) == @samples.is_empty()
  claim if result is some(value) {
    any sample in @samples { min(sample.methane, @limit) == value }
  }

  min(try lower_median(@sorted_methane), @limit)
}

// Returns none if no ethane was measured in this air. It's only asked for once a rise, so it's
// worked out on the spot.
pub fn median_ethane(samples: [Sample]) -> F64? {
  median_of(samples.filter_map(sample => sample.ethane?.ppb))
}

// The earliest and the latest stamp of some readings.
pub data Stamps { first: Int, last: Int }

// When the methane and the ethane of these samples were read.
pub fn stamps_of(samples: [Sample], settings: ValidSettings) -> Stamps? {
  claim every sample in samples {
    result is some(all) and all.first <= sample.time + settings.methane_delay_ms <= all.last
  }

  var first = (try samples.first()).time + settings.methane_delay_ms
  var last = first
  for sample in samples {
    stamp = sample.time + settings.methane_delay_ms
    first = min(first, min(stamp, sample.ethane?.before else stamp))
    last = max(last, max(stamp, sample.ethane?.after else stamp))
  }

  Stamps { first, last }
}

// The time of the oldest sample.
pub fn Background.since(self) -> InletTime? { @samples.first()?.time }

// The time of the middle sample. On a steady drift, that's when the air was at the median.
pub fn Background.time(self) -> InletTime? { @samples.get(lower_middle(@samples.size))?.time }

// Adds a sample of clean air, and drops the old ones that the window no longer needs.
pub fn Background.learn(edit self, sample: Sample) {
  claim @samples.last() is some(newest) and identical(newest, sample)
  claim every kept in @samples {
    identical(kept, sample) or any earlier in old @samples { identical(kept, earlier) }
  }

  while @samples.first() is some(oldest)
      and @total_ms - oldest.weight_ms + sample.weight_ms >= @window_ms {
    @drop_oldest()
  }

  @samples.push_back(sample)
  @total_ms += sample.weight_ms
  @sorted_methane.insert(rank(@sorted_methane, sample.methane), sample.methane)
}

fn Background.drop_oldest(edit self) {
  require not @samples.is_empty()
  claim identical(@samples.items(), (old @samples).items()[1..]) and @window_ms == old @window_ms

  oldest = @samples.remove(0)
  at = rank(@sorted_methane, oldest.methane)
  @total_ms -= oldest.weight_ms
  @sorted_methane.remove(at)
}

pub fn Background.forget(edit self) { self = Background { window_ms: @window_ms, limit: @limit } }

pub fn Background.forget_before(edit self, time: InletTime) {
  claim if @since() is some(oldest) { oldest >= time }
  claim every kept in @samples {
    any earlier in old @samples { identical(kept, earlier) }
  }

  while @samples.first() is some(oldest) and oldest.time < time { @drop_oldest() }
}

fn rank(sorted: [Ppt], value: Ppt) -> Int {
  proved require sorted.is_sorted()
  claim 0 <= result <= sorted.size
  claim every at in 0..sorted.size { (sorted[at] < value) == (at < result) }

  sorted.partition_point(each => each < value)
}
