// The one way in which tests drive a survey: a van plays a log of calls, and keeps what comes back.

import ../plumes { Notice, Refusal, Survey }
import ../src/plume { Plume }
import ../src/settings { Settings }
import ../src/sites { Site }

pub type Input =
  | methane(F64)
  | ethane(F64)
  | fix(F64, F64)
  | no_fix
  | begin_calibration
  | end_calibration

// One call in a log. Its time is in milliseconds.
pub data Entry { time: Int, input: Input }

pub data Van {
  settings: Settings,
  survey: Survey,
  // If so, it asks for plumes after every call, and otherwise only at `ask` and `finish`.
  is_live: Bool,
  // Every plume that the survey has handed out.
  plumes: List<Plume> = [],
}

pub fn Van.new(settings: Settings = Settings.typical(0), is_live: Bool = true) -> Van {
  Van { settings, survey: Survey.new(settings), is_live }
}

// Plays a whole drive.
pub fn drive(log: [Entry], settings: Settings = Settings.typical(0), is_live: Bool = true) -> Van {
  var van = Van(settings, is_live)
  van.play(log)
  _ = van.finish()
  van
}

pub fn Van.push(edit self, time: Int, input: Input) fails Refusal {
  match input {
    :methane(ppb) => @survey.push_methane(time, ppb)
    :ethane(ppb) => @survey.push_ethane(time, ppb)
    :fix(latitude, longitude) => @survey.push_fix(time, latitude, longitude)
    :no_fix => @survey.push_no_fix(time)
    :begin_calibration => _ = @survey.begin_calibration(time)
    :end_calibration => @survey.end_calibration(time)
  }

  if @is_live { _ = @ask() }
}

// Makes each call, and expects just the methane that's under the floor to be refused.
pub fn Van.play(edit self, log: [Entry]) {
  floor_ppb = F64(@settings.ambient_floor_ppb)
  lean = log.filter(entry => entry.input is :methane(ppb) and ppb < floor_ppb)
  expect @try_each(log) == lean.map(entry => (entry, Refusal.bad_concentration))
}

// Makes each call, and returns those that were refused.
pub fn Van.try_each(edit self, log: [Entry]) -> List<(Entry, Refusal)> {
  var refused = List<(Entry, Refusal)>()
  for entry in log {
    @push(entry.time, entry.input) catch why { refused.push((entry, why)) }
  }

  refused
}

// Makes both ends of a calibration known at once.
pub fn Van.calibrate(edit self, begin_ms: Int, end_ms: Int) -> Notice {
  notice = @survey.begin_calibration(begin_ms)
  @survey.end_calibration(end_ms)
  notice
}

// Returns the plumes that the survey hands out now.
pub fn Van.ask(edit self) -> List<Plume> {
  known = @plumes.size
  while @survey.next_plume() is some(plume) { @plumes.push(plume) }
  copy @plumes[known..]
}

// Ends the drive, and returns the plumes that were left.
pub fn Van.finish(edit self) -> List<Plume> {
  @survey.finish()
  @ask()
}

pub fn Van.sites(self) -> List<Site> { @survey.sites() }

pub fn Van.peaks_ms(self) -> List<Int> { @plumes.map(plume => plume.peak_ms) }

// The plumes that are in the list of sites.
pub fn Van.listed(self) -> List<Plume> { @sites().flat_map(site => site.plumes) }

// Each site's source and latitude.
pub fn Van.outline(self) -> List<Text> {
  @sites().map(site => {
    latitude = site.place.map(place => place.latitude.to_fixed(4)) else "unknown"
    "{site.source} at {latitude}"
  })
}
