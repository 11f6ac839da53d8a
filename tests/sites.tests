// Tests sizes, sources and the list of sites on short drives, whose answers were worked out by
// hand.

import ../plumes { Notice, Survey }
import ../src/location { Location }
import ../src/plume { Plume }
import ../src/settings { Settings }
import ../src/sites { Site }

// Methane that's added to the readings of these seconds, with this much ethane in it.
data Gas { first: Int, last: Int, ppb: Int, ethane_percent: Int }

fn leak(ppb: Int, second: Int, until: Int? = none) -> Gas {
  Gas { first: second, last: until else second, ppb, ethane_percent: 3 }
}

fn sewer(ppb: Int, second: Int) -> Gas { Gas { ..leak(ppb, second), ethane_percent: 0 } }

// A survey, and the plumes that it has handed out.
type Van { survey: Survey, gases: List<Gas>, second: Int = 0, plumes: List<Plume> = [] }

fn Van.new(gases: [Gas], settings: Settings = Settings.typical(0)) -> Van {
  Van { survey: Survey.new(settings), gases: copy gases }
}

// Reads every instrument once a second, up to and including `until`.
fn Van.drive(edit self, until: Int, route: fn(Int) -> Location?) {
  while @second <= until {
    time = @second * 1000
    here = @gases.filter(gas => gas.first <= @second <= gas.last)
    @survey.push_methane(time, F64(2000 + here.sum(gas => gas.ppb)))
    @survey.push_ethane(time, 2.0 + F64(here.sum(gas => gas.ppb * gas.ethane_percent)) / 100.0)
    match route(@second) {
      some(at) => @survey.push_fix(time, at.latitude, at.longitude)
      none => @survey.push_no_fix(time)
    }

    while @survey.next_plume() is some(plume) { @plumes.push(plume) }
    @second += 1
  }
}

fn Van.finish(edit self) {
  @survey.finish()
  while @survey.next_plume() is some(plume) { @plumes.push(plume) }
}

// A whole drive of five minutes.
fn driven(
  gases: [Gas],
  route: fn(Int) -> Location?,
  settings: Settings = Settings.typical(0),
) -> Van {
  var van = Van(gases, settings)
  van.drive(299, route)
  van.finish()
  van
}

// About 11.12 m/s.
fn north(second: Int) -> Location? {
  Location { latitude: 42.0 + F64(second) / 10_000.0, longitude: -71.0 }
}

fn slowly_north(second: Int) -> Location? {
  Location { latitude: 42.0 + F64(second) / 20_000.0, longitude: -71.0 }
}

fn whole(size_ppb_m: F64?) -> Text { size_ppb_m.map(size => size.to_fixed(0)) else "unknown" }

fn Van.sizes(self) -> List<Text> { @plumes.map(plume => whole(plume.size_ppb_m)) }

test "at half the speed, a leak has twice the area and the same size" {
  fast = driven([leak(1000, 100, until: 103)], north)
  slow = driven([leak(1000, 100, until: 107)], slowly_north)
  expect (fast.plumes + slow.plumes).map(plume => plume.area_ppb_s) == [4000.0, 8000.0]
  expect fast.sizes() + slow.sizes() == ["44478", "44478"]
}

test "air that entered the hose of a parked van has no size" {
  (delay_ms, size) = each((0, "0"), (2000, "22239"), (4000, "44478"))
  van = driven([leak(1000, 100, until: 103)], t => north(min(t, 100)), Settings.typical(delay_ms))
  expect van.sizes() == [size]
}

test "a size is unknown without the fix after a plume's last reading" {
  van = driven([leak(300, 98), leak(300, 199), leak(300, 299)], t => {
    if t is 100 | 200 { none } else { north(t) }
  })

  expect van.sizes() == ["3336", "unknown", "unknown"]
  expect van.plumes.all(plume => plume.location is not none)
}

test "a sewer plume that's too small to tell is unsure" {
  van = driven([sewer(5000, 100), leak(400, 102), sewer(2000, 150), sewer(150, 200)], north)
  expect van.plumes.map(plume => plume.source) == [:sewer, :pipeline, :sewer, :unsure]
}

// Each site's source, latitude, plumes by their peaks' seconds, passes and size.
fn Van.outline(self) -> List<Text> {
  @survey.sites().map(site => {
    latitude = site.place.map(place => place.latitude.to_fixed(5)) else "unknown"
    seconds = site.plumes.map(plume => plume.peak_ms / 1000)
    step = if site.is_possible_step { " step" } else { "" }
    "{site.source}{step} at {latitude}: {seconds} in {site.pass_count}, {whole(site.size_ppb_m)}"
  })
}

fn there_and_back(second: Int) -> Location? { north(min(second, 300 - second)) }

test "two passes of one leak are one site, in a list that can be asked for at any time" {
  gases = [leak(600, 99), leak(1000, 101), leak(800, 200)]
  var van = Van(gases)
  van.drive(50, there_and_back)
  expect van.outline() == []
  van.drive(150, there_and_back)
  expect van.outline() == ["pipeline at 42.01010: [99, 101] in 1, 17791"]
  van.drive(299, there_and_back)
  van.finish()
  expect van.outline() == ["pipeline at 42.01010: [99, 101, 200] in 2, 17791"]

  site = van.survey.sites()[0]
  expect (site.peak_ms, site.peak_excess_ppb, site.plumes) == (101_000, 1000.0, van.plumes)
  expect van.survey.sites() == driven(gases, there_and_back).survey.sites()
}

test "a plume isn't in the list until it has been handed out" {
  var survey = Survey.new(Settings.typical(0))
  for t in 0..100 {
    survey.push_methane(t * 1000, if t == 50 { 2500.0 } else { 2000.0 })
  }

  survey.finish()
  expect survey.sites() == []
  plume = survey.next_plume() else panic("there's a leak")
  expect survey.sites().map(site => site.plumes) == [[plume]]
}

test "a plume joins the nearest site, and not the highest" {
  gases = [leak(900, 100), leak(400, 104), leak(500, 107), leak(300, 111)]
  expect driven(gases, slowly_north).outline() == [
    "pipeline at 42.00535: [104, 107, 111] in 1, 6672",
    "pipeline at 42.00500: [100] in 1, 5004",
  ]
}

test "a small leak makes a sewer's site pipeline, and an unsure site comes before a sewer" {
  van = driven([sewer(5000, 100), leak(400, 102), sewer(2000, 150), sewer(150, 200)], north)
  expect van.outline() == [
    "pipeline at 42.01000: [100, 102] in 1, 60045",
    "unsure at 42.02000: [200] in 1, 1668",
    "sewer at 42.01500: [150] in 1, 22239",
  ]
}

test "each pass without a fix is a site, and an unknown size comes first" {
  gases = [leak(300, 98), leak(500, 110), leak(700, 140), leak(400, 171)]
  expect driven(gases, t => if t is 100..=200 { none } else { north(t) }).outline() == [
    "pipeline at unknown: [110, 140] in 1, unknown",
    "pipeline at unknown: [171] in 1, unknown",
    "pipeline at 42.00980: [98] in 1, 3336",
  ]
}

test "a possible step comes after a smaller leak" {
  expect driven([leak(300, 50), leak(300, 100, until: 299)], north).outline()
    == ["pipeline at 42.00500: [50] in 1, 3336", "pipeline step at 42.01000: [100] in 1, 200151"]
}

test "a site can lie across the date line" {
  van = driven([leak(900, 99), leak(500, 101)], t => {
    east = 179.99 + F64(t) / 10_000.0
    Location { latitude: 0.0, longitude: if east > 180.0 { east - 360.0 } else { east } }
  })

  expect van.outline() == ["pipeline at 0.00000: [99, 101] in 1, 15567"]
  expect van.survey.sites()[0].place is some(place) and place.longitude.to_fixed(4) == "179.9999"
}

test "of equal sizes the higher peak comes first, and then the earlier" {
  gases = [leak(500, 40), leak(250, 70, until: 71)] + [100, 130, 160, 190].map(t => leak(500, t))
  expect driven(gases, north).survey.sites().map(site => site.peak_ms / 1000)
    == [40, 100, 130, 160, 190, 70]
}

test "the radius and the pass gap are settings" {
  settings = Settings { ..Settings.typical(0), site_radius_m: 112, pass_gap_ms: 9999 }
  expect driven([leak(900, 100), leak(500, 110)], north, settings).outline()
    == ["pipeline at 42.01000: [100, 110] in 2, 10008"]
}

test "a parked van's plumes have no size, and each lull of over 30 s begins a pass" {
  gases = [leak(900, 100), leak(500, 130), leak(500, 161)]
  expect driven(gases, _ => north(0)).outline() == ["pipeline at 42.00000: [100, 130, 161] in 2, 0"]
}

fn Van.calibrate(edit self, begin_ms: Int, end_ms: Int) -> Notice {
  notice = @survey.begin_calibration(begin_ms)
  @survey.end_calibration(end_ms)
  notice
}

fn Van.sources(self) -> List<Text> {
  @survey.sites().map(site => "{site.peak_ms / 1000} {site.source}")
}

test "a late calibration takes one site off the list, and makes the one just before it unsure" {
  var van = Van([leak(500, 50), leak(900, 137), leak(700, 150)])
  van.drive(299, north)
  expect van.outline() == [
    "pipeline at 42.01370: [137] in 1, 10008",
    "pipeline at 42.01500: [150] in 1, 7784",
    "pipeline at 42.00500: [50] in 1, 5560",
  ]

  expect van.calibrate(140_000, 160_000) == :late
  expect van.outline()
    == ["pipeline at 42.00500: [50] in 1, 5560", "unsure at 42.01370: [137] in 1, 10008"]
}

test "a late calibration's limits are exact, and allow for each hose's delay" {
  // The methane is stamped 100 s, so its air entered the hose at 98 s, and its ethane is at 105 s.
  (begin_ms, end_ms, sources): (Int, Int, List<Text>) = each(
    (110_001, 120_000, ["98 sewer"]),
    (110_000, 120_000, ["98 unsure"]),
    (100_001, 120_000, ["98 unsure"]),
    (100_000, 120_000, []),
    (50_000, 63_000, []),
    (50_000, 62_999, ["98 unsure"]),
  )

  var van = Van([sewer(900, 100)], Settings { ..Settings.typical(2000), ethane_delay_ms: 7000 })
  van.drive(299, north)
  expect van.calibrate(begin_ms, end_ms) == :late
  expect van.sources() == sources
}

test "the plumes that a spoiled one had gathered are grouped afresh" {
  var van = Van([leak(400, 98), leak(900, 200), leak(500, 102)])
  van.drive(299, there_and_back)
  expect van.outline() == ["pipeline at 42.01000: [98, 102, 200] in 2, 10008"]
  _ = van.calibrate(195_000, 205_000)
  expect van.sources() == ["102 pipeline", "98 pipeline"]
}

test "a late calibration spoils all that follows until it ends, and doubts no plume after its notice" {
  var van = Van([leak(500, 50), leak(900, 200), leak(700, 280)])
  van.drive(230, north)
  expect van.survey.begin_calibration(100_000) == :late
  expect van.sources() == ["50 pipeline"]

  van.survey.end_calibration(110_000)
  van.drive(299, north)
  expect van.sources() == ["280 pipeline", "50 pipeline", "200 unsure"]
}

test "a calibration that's known in time makes no plume unsure, even if the next is late" {
  var van = Van([leak(900, 137)])
  van.drive(140, north)
  expect van.calibrate(140_000, 160_000) == :in_time
  van.drive(299, north)
  expect van.calibrate(250_000, 260_000) == :late
  expect van.sources() == ["137 pipeline"]
}

test "the climb out of zero gas leaves the list once its calibration is known, and a leak stays" {
  // A gap, and then another climb, can cut the first climb's plume off.
  has_gap = each(false, true)
  is_live = each(false, true)
  var survey = Survey.new(Settings.typical(each(0, 4000)))
  for second in 0..500 {
    left = if second < 60 { 0.0 } else { (F64(min(0, 120 - second)) / 30.0).exp() }
    later = if second == 450 { 500.0 } else if has_gap and 210 <= second < 225 { -1e4 } else { 0.0 }
    dip = if has_gap and 225 <= second < 245 { F64(10 * (second - 245)) } else { 0.0 }
    ppb = 2000.5 - 2000.0 * left + later + dip
    survey.push_methane(second * 1000, ppb) catch :bad_concentration {}
    while is_live and survey.next_plume() is not none {}
  }

  while survey.next_plume() is not none {}
  expect survey.sites().any(site => site.plumes.any(plume => 155_000 < plume.start_ms < 200_000))
  expect survey.begin_calibration(60_000) == :late
  survey.end_calibration(120_000)
  expect survey.sites().all(site => site.plumes.all(plume => plume.start_ms > 200_000))
  expect survey.sites().any(site => site.peak_excess_ppb > 490.0 and site.peak_ms > 440_000)
}
