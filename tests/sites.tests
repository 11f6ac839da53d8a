// Tests sizes, sources and the list of sites on short drives, whose answers were worked out by
// hand.

import ../plumes { Survey }
import ../src/location { Location }
import ../src/plume { Plume }
import ../src/settings { Settings }

// Methane that's added to the readings of these seconds, with this much ethane in it.
data Gas { first: Int, last: Int, ppb: Int, ethane_percent: Int }

fn leak(ppb: Int, second: Int, until: Int? = none) -> Gas {
  Gas { first: second, last: until else second, ppb, ethane_percent: 3 }
}

fn sewer(ppb: Int, second: Int) -> Gas { Gas { ..leak(ppb, second), ethane_percent: 0 } }

// A survey, and the plumes that it has handed out.
type Van { survey: Survey, gases: List<Gas>, second: Int = 0, plumes: List<Plume> = [] }

fn Van.new(gases: [Gas], settings: Settings = Settings.typical(0)) -> Van {
  Van { survey: Survey.new(settings), gases: copy gases }
}

// Reads every instrument once a second, up to and including `until`.
fn Van.drive(edit self, until: Int, route: fn(Int) -> Location?) {
  while @second <= until {
    time = @second * 1000
    here = @gases.filter(gas => gas.first <= @second <= gas.last)
    @survey.push_methane(time, F64(2000 + here.sum(gas => gas.ppb)))
    @survey.push_ethane(time, 2.0 + F64(here.sum(gas => gas.ppb * gas.ethane_percent)) / 100.0)
    match route(@second) {
      some(at) => @survey.push_fix(time, at.latitude, at.longitude)
      none => @survey.push_no_fix(time)
    }

    while @survey.next_plume() is some(plume) { @plumes.push(plume) }
    @second += 1
  }
}

fn Van.finish(edit self) {
  @survey.finish()
  while @survey.next_plume() is some(plume) { @plumes.push(plume) }
}

// A whole drive of five minutes.
fn driven(
  gases: [Gas],
  route: fn(Int) -> Location?,
  settings: Settings = Settings.typical(0),
) -> Van {
  var van = Van(gases, settings)
  van.drive(299, route)
  van.finish()
  van
}

// About 11.12 m/s.
fn north(second: Int) -> Location? {
  Location { latitude: 42.0 + F64(second) / 10_000.0, longitude: -71.0 }
}

fn slowly_north(second: Int) -> Location? {
  Location { latitude: 42.0 + F64(second) / 20_000.0, longitude: -71.0 }
}

fn whole(size_ppb_m: F64?) -> Text { size_ppb_m.map(size => size.to_fixed(0)) else "unknown" }

fn Van.sizes(self) -> List<Text> { @plumes.map(plume => whole(plume.size_ppb_m)) }

test "at half the speed, a leak has twice the area and the same size" {
  fast = driven([leak(1000, 100, until: 103)], north)
  slow = driven([leak(1000, 100, until: 107)], slowly_north)
  expect (fast.plumes + slow.plumes).map(plume => plume.area_ppb_s) == [4000.0, 8000.0]
  expect fast.sizes() + slow.sizes() == ["44478", "44478"]
}

test "air that entered the hose of a parked van has no size" {
  (delay_ms, size) = each((0, "0"), (2000, "22239"), (4000, "44478"))
  van = driven([leak(1000, 100, until: 103)], t => north(min(t, 100)), Settings.typical(delay_ms))
  expect van.sizes() == [size]
}

test "a size is unknown without the fix after a plume's last reading" {
  van = driven([leak(300, 98), leak(300, 199), leak(300, 299)], t => {
    if t is 100 | 200 { none } else { north(t) }
  })

  expect van.sizes() == ["3336", "unknown", "unknown"]
  expect van.plumes.all(plume => plume.location is not none)
}

test "a sewer plume that's too small to tell is unsure" {
  van = driven([sewer(5000, 100), leak(400, 102), sewer(2000, 150), sewer(150, 200)], north)
  expect van.plumes.map(plume => plume.source) == [:sewer, :pipeline, :sewer, :unsure]
}
