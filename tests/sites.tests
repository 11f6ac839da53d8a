// Tests sizes, sources and the list of sites on short drives, whose answers were worked out by
// hand.

import ../plumes { Survey }
import ../src/location { Location }
import ../src/plume { Plume }
import ../src/settings { Settings }
import ../src/sites { Site }

// Methane that's added to the readings of these seconds, with this much ethane in it.
data Gas { first: Int, last: Int, ppb: Int, ethane_percent: Int }

fn leak(ppb: Int, second: Int, until: Int? = none) -> Gas {
  Gas { first: second, last: until else second, ppb, ethane_percent: 3 }
}

fn sewer(ppb: Int, second: Int) -> Gas { Gas { ..leak(ppb, second), ethane_percent: 0 } }

// A survey, and the plumes that it has handed out.
type Van { survey: Survey, gases: List<Gas>, second: Int = 0, plumes: List<Plume> = [] }

fn Van.new(gases: [Gas], settings: Settings = Settings.typical(0)) -> Van {
  Van { survey: Survey.new(settings), gases: copy gases }
}

// Reads every instrument once a second, up to and including `until`.
fn Van.drive(edit self, until: Int, route: fn(Int) -> Location?) {
  while @second <= until {
    time = @second * 1000
    here = @gases.filter(gas => gas.first <= @second <= gas.last)
    @survey.push_methane(time, F64(2000 + here.sum(gas => gas.ppb)))
    @survey.push_ethane(time, 2.0 + F64(here.sum(gas => gas.ppb * gas.ethane_percent)) / 100.0)
    match route(@second) {
      some(at) => @survey.push_fix(time, at.latitude, at.longitude)
      none => @survey.push_no_fix(time)
    }

    while @survey.next_plume() is some(plume) { @plumes.push(plume) }
    @second += 1
  }
}

fn Van.finish(edit self) {
  @survey.finish()
  while @survey.next_plume() is some(plume) { @plumes.push(plume) }
}

// A whole drive of five minutes.
fn driven(
  gases: [Gas],
  route: fn(Int) -> Location?,
  settings: Settings = Settings.typical(0),
) -> Van {
  var van = Van(gases, settings)
  van.drive(299, route)
  van.finish()
  van
}

// About 11.12 m/s.
fn north(second: Int) -> Location? {
  Location { latitude: 42.0 + F64(second) / 10_000.0, longitude: -71.0 }
}

fn slowly_north(second: Int) -> Location? {
  Location { latitude: 42.0 + F64(second) / 20_000.0, longitude: -71.0 }
}

fn whole(size_ppb_m: F64?) -> Text { size_ppb_m.map(size => size.to_fixed(0)) else "unknown" }

fn Van.sizes(self) -> List<Text> { @plumes.map(plume => whole(plume.size_ppb_m)) }

test "at half the speed, a leak has twice the area and the same size" {
  fast = driven([leak(1000, 100, until: 103)], north)
  slow = driven([leak(1000, 100, until: 107)], slowly_north)
  expect (fast.plumes + slow.plumes).map(plume => plume.area_ppb_s) == [4000.0, 8000.0]
  expect fast.sizes() + slow.sizes() == ["44478", "44478"]
}

test "air that entered the hose of a parked van has no size" {
  (delay_ms, size) = each((0, "0"), (2000, "22239"), (4000, "44478"))
  van = driven([leak(1000, 100, until: 103)], t => north(min(t, 100)), Settings.typical(delay_ms))
  expect van.sizes() == [size]
}

test "a size is unknown without the fix after a plume's last reading" {
  van = driven([leak(300, 98), leak(300, 199), leak(300, 299)], t => {
    if t is 100 | 200 { none } else { north(t) }
  })

  expect van.sizes() == ["3336", "unknown", "unknown"]
  expect van.plumes.all(plume => plume.location is not none)
}

test "a sewer plume that's too small to tell is unsure" {
  van = driven([sewer(5000, 100), leak(400, 102), sewer(2000, 150), sewer(150, 200)], north)
  expect van.plumes.map(plume => plume.source) == [:sewer, :pipeline, :sewer, :unsure]
}

// Each site's source, latitude, plumes by their peaks' seconds, passes and size.
fn Van.outline(self) -> List<Text> {
  @survey.sites().map(site => {
    latitude = site.place.map(place => place.latitude.to_fixed(5)) else "unknown"
    seconds = site.plumes.map(plume => plume.peak_ms / 1000)
    step = if site.is_possible_step { " step" } else { "" }
    "{site.source}{step} at {latitude}: {seconds} in {site.pass_count}, {whole(site.size_ppb_m)}"
  })
}

fn there_and_back(second: Int) -> Location? { north(min(second, 300 - second)) }

test "two passes of one leak are one site, in a list that can be asked for at any time" {
  gases = [leak(600, 99), leak(1000, 101), leak(800, 200)]
  var van = Van(gases)
  van.drive(50, there_and_back)
  expect van.outline() == []
  van.drive(150, there_and_back)
  expect van.outline() == ["pipeline at 42.01010: [99, 101] in 1, 17791"]
  van.drive(299, there_and_back)
  van.finish()
  expect van.outline() == ["pipeline at 42.01010: [99, 101, 200] in 2, 17791"]

  site = van.survey.sites()[0]
  expect (site.peak_ms, site.peak_excess_ppb, site.plumes) == (101_000, 1000.0, van.plumes)
  expect van.survey.sites() == driven(gases, there_and_back).survey.sites()
}

test "a plume isn't in the list until it has been handed out" {
  var survey = Survey.new(Settings.typical(0))
  for t in 0..100 {
    survey.push_methane(t * 1000, if t == 50 { 2500.0 } else { 2000.0 })
  }

  survey.finish()
  expect survey.sites() == []
  plume = survey.next_plume() else panic("there's a leak")
  expect survey.sites().map(site => site.plumes) == [[plume]]
}

test "a plume joins the nearest site, and not the highest" {
  gases = [leak(900, 100), leak(400, 104), leak(500, 107), leak(300, 111)]
  expect driven(gases, slowly_north).outline() == [
    "pipeline at 42.00535: [104, 107, 111] in 1, 6672",
    "pipeline at 42.00500: [100] in 1, 5004",
  ]
}

test "a small leak makes a sewer's site pipeline, and an unsure site comes before a sewer" {
  van = driven([sewer(5000, 100), leak(400, 102), sewer(2000, 150), sewer(150, 200)], north)
  expect van.outline() == [
    "pipeline at 42.01000: [100, 102] in 1, 60045",
    "unsure at 42.02000: [200] in 1, 1668",
    "sewer at 42.01500: [150] in 1, 22239",
  ]
}

test "each pass without a fix is a site, and an unknown size comes first" {
  gases = [leak(300, 98), leak(500, 110), leak(700, 140), leak(400, 171)]
  expect driven(gases, t => if t is 100..=200 { none } else { north(t) }).outline() == [
    "pipeline at unknown: [110, 140] in 1, unknown",
    "pipeline at unknown: [171] in 1, unknown",
    "pipeline at 42.00980: [98] in 1, 3336",
  ]
}

test "a possible step comes after a smaller leak" {
  expect driven([leak(300, 50), leak(300, 100, until: 299)], north).outline()
    == ["pipeline at 42.00500: [50] in 1, 3336", "pipeline step at 42.01000: [100] in 1, 200151"]
}

test "a site can lie across the date line" {
  van = driven([leak(900, 99), leak(500, 101)], t => {
    east = 179.99 + F64(t) / 10_000.0
    Location { latitude: 0.0, longitude: if east > 180.0 { east - 360.0 } else { east } }
  })

  expect van.outline() == ["pipeline at 0.00000: [99, 101] in 1, 15567"]
  expect van.survey.sites()[0].place is some(place) and place.longitude.to_fixed(4) == "179.9999"
}

test "of equal sizes the higher peak comes first, and then the earlier" {
  gases = [leak(500, 40), leak(250, 70, until: 71)] + [100, 130, 160, 190].map(t => leak(500, t))
  expect driven(gases, north).survey.sites().map(site => site.peak_ms / 1000)
    == [40, 100, 130, 160, 190, 70]
}

test "the radius and the pass gap are settings" {
  settings = Settings { ..Settings.typical(0), site_radius_m: 112, pass_gap_ms: 9999 }
  expect driven([leak(900, 100), leak(500, 110)], north, settings).outline()
    == ["pipeline at 42.01000: [100, 110] in 2, 10008"]
}

test "a parked van's plumes have no size, and each lull of over 30 s begins a pass" {
  gases = [leak(900, 100), leak(500, 130), leak(500, 161)]
  expect driven(gases, _ => north(0)).outline() == ["pipeline at 42.00000: [100, 130, 161] in 2, 0"]
}
