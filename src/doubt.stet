// Judges how far missing ethane readings could have put a plume's ratio out.
//
// Where a reading is missing, the ethane is interpolated from other air. The methane of that air
// shows how much this matters. For gas of one mix, the ratio is out by the same share as the
// methane's area would be, had it only been read when the ethane was.

import ./calibrations { Calibrations }
import ./median { median_of }
import ./sample { Ethane, Sample }
import ./settings { ValidSettings }
import ./stream { Reading, count_before }
import ./units { Ppt, blend }

// What the methane may have been in the air of some ethane. These are kept small, since a long
// plume holds one for each of its readings.
pub data Bounds { least_ppt: F32, most_ppt: F32 }

pub fn Bounds.exactly(ppt: Ppt) -> Bounds { Bounds { least_ppt: F32(ppt), most_ppt: F32(ppt) } }

// The point that's `share` of the way to `other`.
pub fn Bounds.toward(self, other: Bounds, share: F64) -> Bounds {
  Bounds {
    least_ppt: F32(blend(@least_ppt, other.least_ppt, share)),
    most_ppt: F32(blend(@most_ppt, other.most_ppt, share)),
  }
}

// The last `max_gap_ms` of methane, up to the reading that's being aligned. The ethane before that
// reading is no older.
pub type RecentMethane { readings: Deque<Reading<Ppt>> = Deque() }

pub fn RecentMethane.new() -> RecentMethane { RecentMethane {} }

pub fn RecentMethane.add(edit self, reading: Reading<Ppt>, settings: ValidSettings) {
  @readings.push_back(reading)
  while @readings.first() is some(oldest) and oldest.stamp < reading.stamp - settings.max_gap_ms {
    @readings.pop_front()
  }
}

// The methane at this stamp, which is near that of `own`, the reading that's being aligned. It's
// taken to be between the readings on each side. `queue` has those from `own` on.
pub fn RecentMethane.bounds_at(
  self,
  stamp: Int,
  own: Reading<Ppt>,
  queue: Deque<Reading<Ppt>>,
  settings: ValidSettings,
  calibrations: Calibrations,
) -> Bounds {
  if stamp == own.stamp { return Bounds.exactly(own.value) }

  (before, after) = sides_of(stamp, if stamp < own.stamp { @readings } else { queue })
  earlier = usable_value(before, own, settings, calibrations)
  later = usable_value(after, own, settings, calibrations)
  one = earlier else later else own.value
  other = later else one
  Bounds { least_ppt: F32(min(one, other)), most_ppt: F32(max(one, other)) }
}

// The readings on each side of a stamp. One that was made at just that stamp is both.
fn sides_of(stamp: Int, readings: Deque<Reading<Ppt>>) -> (Reading<Ppt>?, Reading<Ppt>?) {
  count = count_before(readings, stamp)
  after = readings.get(count)
  (if after?.stamp == stamp { after } else { readings.get(count - 1) }, after)
}

// A reading that's over `max_gap_ms` from `own` is left out, since word of a calibration there may
// not be due yet.
fn usable_value(
  side: Reading<Ppt>?,
  own: Reading<Ppt>,
  settings: ValidSettings,
  calibrations: Calibrations,
) -> Ppt? {
  reading = try side
  if (reading.stamp - own.stamp).abs() > settings.max_gap_ms { return none }
  if calibrations.spoils(reading.stamp, reading.stamp) { none } else { reading.value }
}

// The methane in the air that gave the median of these samples' ethane. If none of that is missing,
// it's just their `background`. Returns none if they have no ethane at all.
pub fn methane_with_median_ethane(samples: [Sample], background: Ppt) -> Bounds? {
  if have_own_ethane(samples) { return Bounds.exactly(background) }
  all = samples.filter_map(sample => sample.ethane?.methane)
  Bounds {
    least_ppt: F32(try median_of(all.map(bounds => F64(bounds.least_ppt)))),
    most_ppt: F32(try median_of(all.map(bounds => F64(bounds.most_ppt)))),
  }
}

// Missing ethane may put a ratio out by half, less an allowance for the rounding of `Bounds`.
const max_doubt = 0.499

// Whether a ratio can be trusted that's taken over the samples whose ethane `counts`. Their methane
// has this area, and `clean` is the methane that goes with the ethane's background.
pub fn is_within_doubt(
  samples: [Sample],
  counts: fn(Ethane) -> Bool,
  area_ppt_ms: i128,
  clean: Bounds,
) -> Bool {
  is_complete = have_own_ethane(samples)

  // The bounds of that area, had the methane only been read when the ethane was.
  var least = 0.0, most = 0.0
  for sample in samples {
    measured = sample.ethane else continue
    if not counts(measured) { continue }
    seen = if is_complete { Bounds.exactly(sample.methane) } else { measured.methane }
    least += (seen.least_ppt - clean.most_ppt) * F64(sample.weight_ms)
    most += (seen.most_ppt - clean.least_ppt) * F64(sample.weight_ms)
  }

  max(1.0 - least / F64(area_ppt_ms), most / F64(area_ppt_ms) - 1.0) < max_doubt
}

// Ethane that keeps pace with the methane is one interval apart, and a missing reading makes that
// two. The line is drawn halfway, so that uneven stamps aren't taken for a missing reading.
const max_spacing_percent = 150

// Whether the ethane was read about as often as the methane ever was, so that none is missing.
fn have_own_ethane(samples: [Sample]) -> Bool {
  shortest_ms = samples.min_by(sample => sample.weight_ms)?.weight_ms else return true
  samples.all(sample => {
    sample.ethane is some(measured)
      and 100 * measured.spacing_ms() <= max_spacing_percent * shortest_ms
  })
}
