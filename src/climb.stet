// Recognizes a climb: the shape that the methane has as air replaces zero gas. This only looks at
// the readings. leftover.stet decides what a climb means.

import ./levels { is_within_drift }
import ./settings { ValidSettings }
import ./stream { Reading }
import ./units { Ppt, ppt_per_ppb }

// How much of the methane after a reading shows whether it's in a climb.
pub fn outlook_ms(settings: ValidSettings) -> Int { 2 * settings.lull_ms }

// Whether a climb begins at `first`, or `lull_ms` later, when any brief leak there is over.
pub fn climbs_past_any_leak(
  first: Reading<Ppt>,
  ahead: [Reading<Ppt>],
  settings: ValidSettings,
) -> Bool {
  outlook = up_to(first.stamp + outlook_ms(settings), ahead)
  if begins_climb(first, outlook, settings) { return true }

  at = outlook.find_where(each => each.stamp >= first.stamp + settings.lull_ms) else return false
  later = outlook[at]

  // Over a moment, noise alone can outrun a drift.
  outlook[outlook.size - 1].stamp - later.stamp >= settings.lull_ms / 2
    and begins_climb(later, outlook[at + 1..], settings)
}

// Whether the methane comes down from `first`, as it does from a leak.
pub fn falls_from(first: Reading<Ppt>, ahead: [Reading<Ppt>], settings: ValidSettings) -> Bool {
  ahead.any(reading => first.value - reading.value > noise_ppt(settings))
}

// How far apart noise may put two readings, if each is out by the edge.
fn noise_ppt(settings: ValidSettings) -> Int { 2 * settings.edge_ppb * ppt_per_ppb }

// Air that replaces zero gas climbs faster than a drift, and fastest at first, so it stays above a
// straight line. Level air with a step ahead of it doesn't. `ahead` has the next `outlook_ms`.
pub fn begins_climb(first: Reading<Ppt>, ahead: [Reading<Ppt>], settings: ValidSettings) -> Bool {
  near = up_to(first.stamp + settings.lull_ms, ahead)
  if near.is_empty() { return false }

  // A leak only adds methane, so the climb is measured to the readings that show the least of it.
  far = ahead[near.size - 1..]
  lowest = far.min_by(reading => reading.value) else return false
  gentlest = far.min_by(reading => {
    F64(reading.value - first.value) / F64(reading.stamp - first.stamp)
  }) else return false

  if is_within_drift(settings, lowest.value - first.value, lowest.stamp - first.stamp) {
    return false
  }

  near.all(reading => {
    height = reading.value - first.value + noise_ppt(settings)
    i128(height) * i128(gentlest.stamp - first.stamp)
      >= i128(gentlest.value - first.value) * i128(reading.stamp - first.stamp)
  })
}

fn up_to(stamp: Int, readings: [Reading<Ppt>]) -> [Reading<Ppt>] {
  readings[..readings.find_where(reading => reading.stamp > stamp) else readings.size]
}
