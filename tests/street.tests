// A drive north at about 11 m/s, through whatever air a test describes.

import random
import ../plumes { Survey }
import ../src/plume { Plume }
import ../src/settings { Settings }
import ../src/sites { Site }

// What the analyzers read, in ppb. It's none where one gives no reading.
pub data Air { methane: F64?, ethane: F64? }

// Adds a leak of pipeline gas, which has 3% ethane, to the air.
pub fn leaking(leak_ppb: F64, methane: F64 = 2000.0, ethane: F64 = 2.0) -> Air {
  Air { methane: methane + leak_ppb, ethane: ethane + 0.03 * leak_ppb }
}

// A pointed or flat-topped leak, of at least 200 ppb and at most 10 s.
pub data BriefLeak { start: F64, seconds: F64, height_ppb: F64, is_flat: Bool }

pub fn BriefLeak.draw(edit rng: random.Rng, start: F64) -> BriefLeak {
  BriefLeak {
    start,
    seconds: F64(2 + 2 * rng.below(5)),
    height_ppb: [200.0, 250.0, 500.0, 4000.0][rng.below(4)],
    is_flat: rng.below(2) == 0,
  }
}

pub fn BriefLeak.ppb_at(self, t: F64) -> F64 {
  share = (t - @start) / @seconds
  if not 0.0 <= share < 1.0 { return 0.0 }
  if @is_flat { @height_ppb } else { @height_ppb * (1.0 - (2.0 * share - 1.0).abs()) }
}

pub fn BriefLeak.has_peak_of(self, plume: Plume) -> Bool {
  @ppb_at(F64(plume.peak_ms) / 1000.0) > 0.0
}

pub data Street {
  settings: Settings = Settings.typical(0),
  seconds: Int = 400,
  step_ms: Int = 1000,
  // Just after the readings of this second, a calibration from 100 s to 160 s is made known.
  told_at: Int? = none,
}

pub data Findings { plumes: List<Plume>, sites: List<Site> }

// `air_at` is given the time in seconds. There's a fix every second.
pub fn Street.drive(self, air_at: fn(F64) -> Air) -> Findings {
  var survey = Survey.new(@settings), plumes = List<Plume>()
  for time in 0..@seconds * 1000 by @step_ms {
    t = F64(time) / 1000.0
    air = air_at(t)
    if air.methane is some(ppb) {
      survey.push_methane(time, ppb) catch :bad_concentration {}
    }

    if air.ethane is some(ppb) { survey.push_ethane(time, ppb) }
    if time % 1000 == 0 { survey.push_fix(time, 42.0 + t / 10_000.0, -71.0) }
    while survey.next_plume() is some(plume) { plumes.push(plume) }
    if @told_at is some(second) and time == second * 1000 {
      _ = survey.begin_calibration(100_000)
      survey.end_calibration(160_000)
    }
  }

  survey.finish()
  while survey.next_plume() is some(plume) { plumes.push(plume) }
  Findings { plumes, sites: survey.sites() }
}

pub fn Findings.peaks_ms(self) -> List<Int> { @plumes.map(plume => plume.peak_ms) }

// The plumes that are in the list of sites.
pub fn Findings.listed(self) -> List<Plume> { @sites.flat_map(site => site.plumes) }

// Each site's source and latitude.
pub fn Findings.outline(self) -> List<Text> {
  @sites.map(site => {
    latitude = site.place.map(place => place.latitude.to_fixed(4)) else "unknown"
    "{site.source} at {latitude}"
  })
}
