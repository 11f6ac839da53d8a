// Judges plumes by calibrations that were made known late. The aligner keeps the gas of a known
// calibration from the detector, so only one whose word was late can have got into a plume.

import ./aligner { Aligner }
import ./background { Stamps }
import ./leftover { Refill, traced_back }
import ./plume { Plume }
import ./settings { ValidSettings }
import ./units { Stamp }

// A plume that was handed out, with the refill that it may have begun in.
pub data Report { plume: Plume, refill: Refill? }

// What had been examined when the latest word could have come. Word comes between calls, so it
// can't be late for anything that a call goes on to examine, and this is fixed as the call begins.
pub data Hindsight {
  refill: Refill?,
  // The stamp of the last methane reading that was examined before a late notice.
  unwarned_until: Stamp?,
}

// Returns the plume as it's to be handed out, or none if it may be calibration gas. A ratio also
// rests on other readings, so it can be spoiled though the plume isn't.
pub fn Hindsight.vet(self, plume: Plume, learned_from: Stamps?, aligner: Aligner) -> Plume? {
  if is_spoiled(plume, @refill, aligner) { return none }
  if @spoils_background(learned_from, aligner) or @spoils_own_ethane(plume, aligner) {
    plume.without_ratio()
  } else {
    plume
  }
}

// Whether the plume's methane may be calibration gas.
pub fn is_spoiled(plume: Plume, refill: Refill?, aligner: Aligner) -> Bool {
  delay_ms = aligner.settings.methane_delay_ms
  earliest = traced_back(plume.start_ms + delay_ms, refill)
  aligner.calibrations.spoils(earliest, plume.end_ms + delay_ms)
}

// Whether the air that gave a plume's methane and ethane backgrounds may be calibration gas.
fn Hindsight.spoils_background(self, learned_from: Stamps?, aligner: Aligner) -> Bool {
  air = learned_from else return false
  aligner.calibrations.spoils(traced_back(air.first, @refill), air.last)
}

// Whether the ethane inside the plume may be, which neither check above covers. Ethane has its own
// delay, and is interpolated from up to `max_gap_ms` away, so it can come from a calibration that
// the methane is clear of. Once the word has come, the aligner leaves such ethane out by itself.
fn Hindsight.spoils_own_ethane(self, plume: Plume, aligner: Aligner) -> Bool {
  settings = aligner.settings
  @unwarned_until is some(stamp)
    and plume.start_ms + settings.methane_delay_ms <= stamp
    and aligner.calibrations.spoils(
      plume.start_ms + settings.ethane_delay_ms - settings.max_gap_ms,
      plume.end_ms + settings.ethane_delay_ms + settings.max_gap_ms,
    )
}

// Discards the ratios that a late notice of a calibration with this stamp tells the crew to.
pub fn discard_ratios(edit reports: List<Report>, stamp: Stamp, settings: ValidSettings) {
  for edit report in reports {
    if report.plume.end_ms + settings.ethane_delay_ms + settings.max_gap_ms >= stamp {
      report.plume = report.plume.without_ratio()
    }
  }
}
