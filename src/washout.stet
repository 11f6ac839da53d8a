// Recognizes calibration gas that has outlasted the time that's allowed for it. Span gas would be
// reported as a cloud. Zero gas would become the background, and the air after it a plume.

import ./lull { is_within_drift }
import ./settings { ValidSettings }
import ./stream { Reading }
import ./units { Ppt, Stamp, ppt_per_ppb }

// A gap in the methane and the climb after it, which is all that shows of refused zero gas.
pub data Refill { since: Stamp, until: Stamp }

// Air that's part of a refill may have gas in it from any time since the gap began.
pub fn traced_back(stamp: Int, latest: Refill?) -> Int {
  if latest is some(refill) and refill.since <= stamp <= refill.until {
    refill.since
  } else {
    stamp
  }
}

// The methane since a gap, for as long as it may be a refill. Outside a flush, a reading is passed
// on before all of its `outlook_ms` has come, so one whose climb a leak hides is judged again.
pub type Climb { since: Stamp, unproven: List<Reading<Ppt>> = [] }

pub fn Climb.new(since: Stamp) -> Climb { Climb { since } }

// Whether every reading so far is part of the refill.
pub fn Climb.is_unbroken(self) -> Bool { @unproven.is_empty() }

// Whether a reading has had its whole outlook by this time, and isn't part of the refill.
pub fn Climb.is_over_by(self, stamp: Stamp, settings: ValidSettings) -> Bool {
  @unproven.first() is some(first) and stamp - first.stamp >= outlook_ms(settings)
}

// Takes the next reading, and returns the refill if that has grown.
pub fn Climb.add(
  edit self,
  next: Reading<Ppt>,
  ahead: [Reading<Ppt>],
  settings: ValidSettings,
) -> Refill? {
  @unproven.push(next)
  var refill: Refill? = none
  while @unproven.first() is some(first) and is_refilling(first, @unproven[1..] + ahead, settings) {
    refill = Refill { since: @since, until: first.stamp }
    @unproven.remove(0)
  }

  refill
}

// How much of the methane after a reading shows whether it's in a wash-out.
pub fn outlook_ms(settings: ValidSettings) -> Int { 2 * settings.lull_ms }

// Whether a climb begins at `first`, or `lull_ms` later, when any brief leak there is over.
pub fn is_refilling(first: Reading<Ppt>, ahead: [Reading<Ppt>], settings: ValidSettings) -> Bool {
  outlook = up_to(first.stamp + outlook_ms(settings), ahead)
  if begins_climb(first, outlook, settings) { return true }

  at = outlook.find_where(each => each.stamp >= first.stamp + settings.lull_ms) else return false
  later = outlook[at]

  // Over a moment, noise alone can outrun a drift.
  outlook[outlook.size - 1].stamp - later.stamp >= settings.lull_ms / 2
    and begins_climb(later, outlook[at + 1..], settings)
}

// Whether the methane comes down from `first`, as it does from a leak.
pub fn falls_from(first: Reading<Ppt>, ahead: [Reading<Ppt>], settings: ValidSettings) -> Bool {
  ahead.any(reading => first.value - reading.value > noise_ppt(settings))
}

// How far apart noise may put two readings, if each is out by the edge.
fn noise_ppt(settings: ValidSettings) -> Int { 2 * settings.edge_ppb * ppt_per_ppb }

// Air that replaces zero gas climbs faster than a drift, and fastest at first, so it stays above a
// straight line. Level air with a step ahead of it doesn't. `ahead` has the next `outlook_ms`.
pub fn begins_climb(first: Reading<Ppt>, ahead: [Reading<Ppt>], settings: ValidSettings) -> Bool {
  near = up_to(first.stamp + settings.lull_ms, ahead)
  if near.is_empty() { return false }

  // A leak only adds methane, so the climb is measured to the readings that show the least of it.
  far = ahead[near.size - 1..]
  lowest = far.min_by(reading => reading.value) else return false
  gentlest = far.min_by(reading => {
    F64(reading.value - first.value) / F64(reading.stamp - first.stamp)
  }) else return false

  if is_within_drift(settings, lowest.value - first.value, lowest.stamp - first.stamp) {
    return false
  }

  near.all(reading => {
    height = reading.value - first.value + noise_ppt(settings)
    i128(height) * i128(gentlest.stamp - first.stamp)
      >= i128(gentlest.value - first.value) * i128(reading.stamp - first.stamp)
  })
}

fn up_to(stamp: Int, readings: [Reading<Ppt>]) -> [Reading<Ppt>] {
  readings[..readings.find_where(reading => reading.stamp > stamp) else readings.size]
}
