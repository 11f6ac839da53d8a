// Tests sizes, sources and the list of sites on short drives, whose answers were worked out by
// hand.

import ../src/location { Location }
import ../src/settings { Settings }
import ./street { Air, Street, between, north }
import ./van { Entry, Van, drive }

// Methane that's added to the readings of these seconds, with this much ethane in it.
data Gas { first: Int, last: Int, ppb: Int, ethane_percent: Int }

fn leak(ppb: Int, second: Int, until: Int? = none) -> Gas {
  Gas { first: second, last: until else second, ppb, ethane_percent: 3 }
}

fn sewer(ppb: Int, second: Int) -> Gas { Gas { ..leak(ppb, second), ethane_percent: 0 } }

// The log of five minutes in which every instrument is read once a second.
fn log_of(gases: [Gas], route: fn(Int) -> Location?) -> List<Entry> {
  Street { seconds: 300 }.log(t => air_with(gases, t), route)
}

fn air_with(gases: [Gas], t: F64) -> Air {
  here = gases.filter(gas => F64(gas.first) <= t <= F64(gas.last))
  Air {
    methane: F64(2000 + here.sum(gas => gas.ppb)),
    ethane: 2.0 + F64(here.sum(gas => gas.ppb * gas.ethane_percent)) / 100.0,
  }
}

fn driven(
  gases: [Gas],
  route: fn(Int) -> Location?,
  settings: Settings = Settings.typical(0),
) -> Van {
  drive(log_of(gases, route), settings)
}

fn slowly_north(second: Int) -> Location? {
  Location { latitude: 42.0 + F64(second) / 20_000.0, longitude: -71.0 }
}

fn whole(size_ppb_m: F64?) -> Text { size_ppb_m.map(size => size.to_fixed(0)) else "unknown" }

fn Van.sizes(self) -> List<Text> { @plumes.map(plume => whole(plume.size_ppb_m)) }

test "at half the speed, a leak has twice the area and the same size" {
  fast = driven([leak(1000, 100, until: 103)], north)
  slow = driven([leak(1000, 100, until: 107)], slowly_north)
  expect (fast.plumes + slow.plumes).map(plume => plume.area_ppb_s) == [4000.0, 8000.0]
  expect fast.sizes() + slow.sizes() == ["44478", "44478"]
}

test "air that entered the hose of a parked van has no size" {
  (delay_ms, size) = each((0, "0"), (2000, "22239"), (4000, "44478"))
  van = driven([leak(1000, 100, until: 103)], t => north(min(t, 100)), Settings.typical(delay_ms))
  expect van.sizes() == [size]
}

test "a size is unknown without the fix after a plume's last reading" {
  van = driven([leak(300, 98), leak(300, 199), leak(300, 299)], t => {
    if t is 100 | 200 { none } else { north(t) }
  })

  expect van.sizes() == ["3336", "unknown", "unknown"]
  expect van.plumes.all(plume => plume.location is not none)
}

test "a sewer plume that's too small to tell is unsure" {
  van = driven([sewer(5000, 100), leak(400, 102), sewer(2000, 150), sewer(150, 200)], north)
  expect van.plumes.map(plume => plume.source) == [:sewer, :pipeline, :sewer, :unsure]
}

// Each site's source, latitude, plumes by their peaks' seconds, passes and size.
fn Van.details(self) -> List<Text> {
  @sites().map(site => {
    latitude = site.place.map(place => place.latitude.to_fixed(6)) else "unknown"
    seconds = site.plumes.map(plume => plume.peak_ms / 1000)
    step = if site.is_possible_step { " step" } else { "" }
    "{site.source}{step} at {latitude}: {seconds} in {site.pass_count}, {whole(site.size_ppb_m)}"
  })
}

fn there_and_back(second: Int) -> Location? { north(min(second, 300 - second)) }

test "two passes of one leak are one site, in a list that can be asked for at any time" {
  gases = [leak(600, 99), leak(1000, 101), leak(800, 200)]
  log = log_of(gases, there_and_back)
  var van = Van()
  van.play(between(log, 0, 51))
  expect van.details() == []
  van.play(between(log, 51, 151))
  expect van.details() == ["pipeline at 42.010025: [99, 101] in 1, 17791"]
  van.play(between(log, 151, 300))
  _ = van.finish()
  expect van.details() == ["pipeline at 42.010017: [99, 101, 200] in 2, 17791"]

  site = van.sites()[0]
  expect (site.peak_ms, site.peak_excess_ppb, site.plumes) == (101_000, 1000.0, van.plumes)
  expect site.plumes.map(plume => plume.location) == [north(99), north(101), north(100)]
  expect van.sites() == driven(gases, there_and_back).sites()
}

test "a plume isn't in the list until it has been handed out" {
  var van = Van(is_live: false)
  for t in 0..100 {
    van.push(t * 1000, :methane(if t == 50 { 2500.0 } else { 2000.0 }))
  }

  van.survey.finish()
  expect van.sites() == []
  plume = van.survey.next_plume() else panic("there's a leak")
  expect van.sites().map(site => site.plumes) == [[plume]]
}

test "a plume joins the nearest site, and not the highest" {
  gases = [leak(900, 100), leak(400, 104), leak(500, 107), leak(300, 111)]
  expect driven(gases, slowly_north).details() == [
    "pipeline at 42.005350: [104, 107, 111] in 1, 6672",
    "pipeline at 42.005000: [100] in 1, 5004",
  ]
}

test "a small leak makes a sewer's site pipeline, and an unsure site comes before a sewer" {
  van = driven([sewer(5000, 100), leak(400, 102), sewer(2000, 150), sewer(150, 200)], north)
  expect van.details() == [
    "pipeline at 42.010015: [100, 102] in 1, 60045",
    "unsure at 42.020000: [200] in 1, 1668",
    "sewer at 42.015000: [150] in 1, 22239",
  ]
}

test "each pass without a fix is a site, and an unknown size comes first" {
  gases = [leak(300, 98), leak(500, 110), leak(700, 140), leak(400, 171)]
  expect driven(gases, t => if t is 100..=200 { none } else { north(t) }).details() == [
    "pipeline at unknown: [110, 140] in 1, unknown",
    "pipeline at unknown: [171] in 1, unknown",
    "pipeline at 42.009800: [98] in 1, 3336",
  ]
}

test "a possible step comes after a smaller leak" {
  expect driven([leak(300, 50), leak(300, 100, until: 299)], north).details()
    == ["pipeline at 42.005000: [50] in 1, 3336", "pipeline step at 42.010000: [100] in 1, 200151"]
}

test "a site can lie across the date line" {
  (west_ppb, east_ppb, longitude, size) =
    each((900, 500, "179.999971", 15_567), (300, 900, "-179.999950", 13_343))
  van = driven([leak(west_ppb, 99), leak(east_ppb, 101)], t => {
    east = 179.99 + F64(t) / 10_000.0
    Location { latitude: 0.0, longitude: if east > 180.0 { east - 360.0 } else { east } }
  })

  expect van.details() == ["pipeline at 0.000000: [99, 101] in 1, {size}"]
  expect van.sites()[0].place is some(place) and place.longitude.to_fixed(6) == longitude
}

test "a site is between two equal plumes, and exactly at a lone one" {
  van = driven([leak(500, 100), leak(500, 102), leak(700, 200)], north)
  expect van.details()
    == ["pipeline at 42.010100: [100, 102] in 1, 11119", "pipeline at 42.020000: [200] in 1, 7784"]
  expect van.sites()[1].place == north(200)
}

test "a site is between the lanes of its two passes" {
  van = driven([leak(900, 100), leak(300, 200)], t => {
    there_and_back(t)
      .map(at => Location { ..at, longitude: if t > 150 { -70.9998 } else { -71.0 } })
  })

  expect van.details() == ["pipeline at 42.010000: [100, 200] in 2, 10008"]
  expect van.sites()[0].place is some(place) and place.longitude.to_fixed(6) == "-70.999950"
}

test "plumes with a size of 0 count toward the middle" {
  expect driven([leak(400, 98), leak(600, 110), leak(600, 200)], t => north(min(t, 100))).details()
    == ["pipeline at 42.009950: [98, 110, 200] in 2, 4448"]
}

test "an unlocated plume has no part in a middle" {
  gases = [leak(300, 96), leak(900, 98), leak(500, 110)]
  expect driven(gases, t => if t is 100..=200 { none } else { north(t) }).details()
    == ["pipeline at unknown: [110] in 1, unknown", "pipeline at 42.009750: [96, 98] in 1, 13343"]
}

test "a site stays at its highest plume if its middle is over the radius from another of them" {
  // The middle is 9.3 m north of the highest plume, and 37 m from the first.
  expect driven([leak(200, 95), leak(1000, 100), leak(900, 105)], slowly_north).details()
    == ["pipeline at 42.005000: [95, 100, 105] in 1, 11675"]
}

test "a site stays at its highest plume if its middle is within the radius of another site" {
  // The middle is 23 m from the last plume.
  expect driven([leak(1000, 100), leak(900, 104), leak(300, 106)], slowly_north).details()
    == ["pipeline at 42.005000: [100, 104] in 1, 10564", "pipeline at 42.005300: [106] in 1, 1668"]
}

test "of two sites whose middles are too near, the higher moves, though it's less urgent" {
  // The highest plumes are 44 m apart, and the middles 29 m.
  gases = [leak(900, 100), leak(800, 103), sewer(800, 105), sewer(1000, 108)]
  expect driven(gases, slowly_north).details() == [
    "pipeline at 42.005000: [100, 103] in 1, 9452",
    "sewer at 42.005333: [105, 108] in 1, 10008",
  ]
}

test "a site stays at its highest plume if the mean is within a kilometer of the earth's center" {
  // The plumes are nearly opposite, and their mean is 850 m or 1,200 m from the center.
  (latitude, stays) = each((0.007, true), (0.0105, false))
  route = [Location { latitude, longitude: 0.0 }, Location { latitude, longitude: 180.0 }]
  settings = Settings { ..Settings.typical(0), site_radius_m: 20_015_087 }
  van = driven([leak(9999, 100), leak(10_000, 200)], t => route[t / 150], settings)
  expect van.sites().map(site => site.place == route[1]) == [stays]
}

test "of equal sizes the higher peak comes first, and then the earlier" {
  gases = [leak(500, 40), leak(250, 70, until: 71)] + [100, 130, 160, 190].map(t => leak(500, t))
  expect driven(gases, north).sites().map(site => site.peak_ms / 1000)
    == [40, 100, 130, 160, 190, 70]
}

test "the radius and the pass gap are settings" {
  settings = Settings { ..Settings.typical(0), site_radius_m: 112, pass_gap_ms: 9999 }
  expect driven([leak(900, 100), leak(500, 110)], north, settings).details()
    == ["pipeline at 42.010357: [100, 110] in 2, 10008"]
}

test "a parked van's plumes have no size, and each lull of over 30 s begins a pass" {
  gases = [leak(900, 100), leak(500, 130), leak(500, 161)]
  expect driven(gases, _ => north(0)).details()
    == ["pipeline at 42.000000: [100, 130, 161] in 2, 0"]
}

fn Van.sources(self) -> List<Text> { @sites().map(site => "{site.peak_ms / 1000} {site.source}") }

test "a late calibration takes one site off the list, and makes the one just before it unsure" {
  var van = Van()
  van.play(log_of([leak(500, 50), leak(900, 137), leak(700, 150)], north))
  expect van.details() == [
    "pipeline at 42.013700: [137] in 1, 10008",
    "pipeline at 42.015000: [150] in 1, 7784",
    "pipeline at 42.005000: [50] in 1, 5560",
  ]

  expect van.calibrate(140_000, 160_000) == :late
  expect van.details()
    == ["pipeline at 42.005000: [50] in 1, 5560", "unsure at 42.013700: [137] in 1, 10008"]
}

test "a late calibration's limits are exact, and allow for each hose's delay" {
  // The methane is stamped 100 s, so its air entered the hose at 98 s, and its ethane is at 105 s.
  (begin_ms, end_ms, sources): (Int, Int, List<Text>) = each(
    (110_001, 120_000, ["98 sewer"]),
    (110_000, 120_000, ["98 unsure"]),
    (100_001, 120_000, ["98 unsure"]),
    (100_000, 120_000, []),
    (50_000, 63_000, []),
    (50_000, 62_999, ["98 unsure"]),
  )

  var van = Van(Settings { ..Settings.typical(2000), ethane_delay_ms: 7000 })
  van.play(log_of([sewer(900, 100)], north))
  expect van.calibrate(begin_ms, end_ms) == :late
  expect van.sources() == sources
}

test "a plume that a late calibration spoils has no part in the middle" {
  var van = Van()
  van.play(log_of([leak(600, 99), leak(1000, 101), leak(800, 200)], there_and_back))
  expect van.calibrate(190_000, 210_000) == :late
  expect van.details() == ["pipeline at 42.010025: [99, 101] in 1, 17791"]
}

test "the plumes that a spoiled one had gathered are grouped afresh" {
  var van = Van()
  van.play(log_of([leak(400, 98), leak(900, 200), leak(500, 102)], there_and_back))
  expect van.details() == ["pipeline at 42.010011: [98, 102, 200] in 2, 10008"]
  _ = van.calibrate(195_000, 205_000)
  expect van.sources() == ["102 pipeline", "98 pipeline"]
}

test "a late calibration spoils all that follows until it ends, and doubts no plume after its notice" {
  log = log_of([leak(500, 50), leak(900, 200), leak(700, 280)], north)
  var van = Van()
  van.play(between(log, 0, 231))
  expect van.survey.begin_calibration(100_000) == :late
  expect van.sources() == ["50 pipeline"]

  van.survey.end_calibration(110_000)
  van.play(between(log, 231, 300))
  expect van.sources() == ["280 pipeline", "50 pipeline", "200 unsure"]
}

test "a calibration that's known in time makes no plume unsure, even if the next is late" {
  log = log_of([leak(900, 137)], north)
  var van = Van()
  van.play(between(log, 0, 141))
  expect van.calibrate(140_000, 160_000) == :in_time
  van.play(between(log, 141, 300))
  expect van.calibrate(250_000, 260_000) == :late
  expect van.sources() == ["137 pipeline"]
}
