// Recognizes calibration gas that has outlasted the time that's allowed for it. Span gas would be
// reported as a cloud. Zero gas would become the background, and the air after it a plume.

import ./lull { is_within_drift }
import ./settings { ValidSettings }
import ./stream { Reading }
import ./units { Ppt, Stamp, ppt_per_ppb }

// A gap in the methane and the climb after it, which is all that shows of refused zero gas.
pub data Refill { since: Stamp, until: Stamp }

// Air that's part of a refill may have gas in it from any time since the gap began.
pub fn traced_back(stamp: Int, latest: Refill?) -> Int {
  if latest is some(refill) and refill.since <= stamp <= refill.until {
    refill.since
  } else {
    stamp
  }
}

// `ahead` has the readings of the next `lull_ms`.
pub fn may_be_leftover(
  reading: Reading<Ppt>,
  ahead: [Reading<Ppt>],
  settings: ValidSettings,
) -> Bool {
  reading.value > settings.ambient_limit_ppb * ppt_per_ppb or is_refilling(reading, ahead, settings)
}

// Air that replaces zero gas climbs faster than a drift, and fastest at first, so it stays above a
// straight line. Level air with a leak ahead of it doesn't.
pub fn is_refilling(first: Reading<Ppt>, ahead: [Reading<Ppt>], settings: ValidSettings) -> Bool {
  last = ahead.last() else return false
  climb = last.value - first.value
  elapsed_ms = last.stamp - first.stamp
  not is_within_drift(settings, climb, elapsed_ms) and ahead.all(reading => {
    height = reading.value - first.value + settings.edge_ppb * ppt_per_ppb
    i128(height) * i128(elapsed_ms) >= i128(climb) * i128(reading.stamp - first.stamp)
  })
}
