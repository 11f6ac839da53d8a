import random
import ./plume { Ending }
import ./settings { Settings }

// The values are round and few, so that ties and exact limits come up often. The places are on a
// meridian, 10 m apart, so the model can count steps where the code measures distances.
const step_degrees = 10.0 / 111_194.926_644_559

fn random_plumes(edit rng: random.Rng) -> List<Plume> {
  var plumes = List<Plume>()
  for _ in 0..rng.below(40) {
    start_ms = (plumes.last()?.end_ms else 0) + [1, 1000, 14_000, 30_000, 30_001][rng.below(5)]
    location = Location { latitude: 42.0 + F64(rng.below(25)) * step_degrees, longitude: -71.0 }
    plumes.push(Plume {
      start_ms,
      peak_ms: start_ms + 1000,
      end_ms: start_ms + 2000,
      reading_count: 3,
      location: if rng.below(5) == 0 { none } else { location },
      background_ppb: 2000.0,
      peak_excess_ppb: F64(100 * (1 + rng.below(4))),
      area_ppb_s: 500.0,
      ethane_ratio: none,
      ending: if rng.below(2) == 0 { :leveled_off } else { Ending.all[rng.below(Ending.all.size)] },
      size_ppb_m: if rng.below(6) == 0 { none } else { F64(1000 * rng.below(3)) },
      source: [Source.pipeline, :unsure, :unsure, :sewer, :sewer][rng.below(5)],
    })
  }

  plumes
}

// What follows is a slow model, which calls none of the code that it checks.
fn meters_between(one: Plume, other: Plume) -> Int {
  degrees = (one.location?.latitude else panic("it's located"))
    - (other.location?.latitude else panic("it's located"))
  10 * ((degrees.abs() / step_degrees).round().to_int() else panic("it's a number"))
}

fn model_highest(plumes: [Plume]) -> Plume {
  plumes.first_where(plume => plumes.all(other => other.peak_excess_ppb <= plume.peak_excess_ppb))
    else panic("there are plumes")
}

fn model_passes(plumes: [Plume]) -> List<List<Plume>> {
  if plumes.is_empty() { return [] }
  var count = 1
  while count < plumes.size and plumes[count].start_ms <= plumes[count - 1].end_ms + 30_000 {
    count += 1
  }

  [copy plumes[..count]] + model_passes(plumes[count..])
}

fn model_groups(plumes: [Plume], radius_m: Int) -> List<List<Plume>> {
  var left = plumes.filter(plume => plume.location is not none), groups = List<List<Plume>>()
  while not left.is_empty() {
    next = model_highest(left)
    left.retain(plume => plume != next)
    meters = groups.map(group => meters_between(group[0], next))
    match meters.find_where(each => each <= radius_m and meters.all(other => each <= other)) {
      some(at) => groups[at].push(next)
      none => groups.push([next])
    }
  }

  groups.map(group => plumes.filter(plume => group.has(plume)))
    + model_passes(plumes.filter(plume => plume.location is none))
}

// The site is still at its highest plume.
fn model_site(plumes: [Plume]) -> Site {
  highest = model_highest(plumes)
  known = model_passes(plumes).filter(pass => pass.all(plume => plume.size_ppb_m is not none))
  Site {
    place: highest.location,
    peak_ms: highest.peak_ms,
    peak_excess_ppb: highest.peak_excess_ppb,
    plumes: copy plumes,
    pass_count: model_passes(plumes).size,
    size_ppb_m: known.map(pass => pass.filter_map(plume => plume.size_ppb_m).sum()).sorted().last(),
    source: if plumes.map(plume => plume.source).has(:pipeline) {
      :pipeline
    } else {
      highest.source
    },
    is_possible_step: not plumes.any(plume => plume.ending != :leveled_off),
  }
}

// Places are in meters along the meridian here. Two differ by far more than this, if at all.
const rounding_m = 1e-6

fn north_m(location: Location?) -> F64 {
  ((location?.latitude else panic("it's located")) - 42.0) / step_degrees * 10.0
}

fn model_middle(site: Site) -> F64 {
  site.plumes.sum(plume => north_m(plume.location) * plume.peak_excess_ppb)
    / site.plumes.sum(plume => plume.peak_excess_ppb)
}

// Whether this site can be at its middle, with the others at these places.
fn middle_fits(site: Site, number: Int, places: [F64], radius_m: Int) -> Bool {
  (middle, reach) = (model_middle(site), F64(radius_m) + rounding_m)
  site.plumes.all(plume => (north_m(plume.location) - middle).abs() <= reach)
    and every other, place in places { other == number or (place - middle).abs() > reach }
}

// The sites are located, and the highest come first.
fn model_places(sites: [Site], radius_m: Int) -> List<F64> {
  numbers = List.filled_by(sites.size, at => at)
  var places = sites.map(model_middle)
  while numbers.find_last_where(at => {
    places[at] != north_m(sites[at].place) and not middle_fits(sites[at], at, places, radius_m)
  }) is some(crowded) {
    places[crowded] = north_m(sites[crowded].place)
  }

  while numbers.find_where(at => {
    places[at] != model_middle(sites[at]) and middle_fits(sites[at], at, places, radius_m)
  }) is some(free) {
    places[free] = model_middle(sites[free])
  }

  places
}

fn is_more_urgent(one: Site, other: Site) -> Bool {
  if one.source != other.source { return one.source == :pipeline or other.source == :sewer }
  if one.is_possible_step != other.is_possible_step { return other.is_possible_step }
  if one.size_ppb_m != other.size_ppb_m {
    size = one.size_ppb_m else return true
    return other.size_ppb_m is some(smaller) and size > smaller
  }

  if one.peak_excess_ppb == other.peak_excess_ppb { return one.peak_ms < other.peak_ms }
  one.peak_excess_ppb > other.peak_excess_ppb
}

test "the list agrees with a slow model" (seed: Int) {
  var rng = random.new(seed)
  radius_m = each(0, 30, 45)
  plumes = random_plumes(edit rng)
  sites = list_sites(plumes, Settings { ..Settings.typical(0), site_radius_m: radius_m })

  expected = model_groups(plumes, radius_m).map(group => model_site(group))
  expect sites.size == expected.size
  places = model_places(expected.filter(site => site.place is not none), radius_m)
  for number, site in expected {
    listed = sites[expected.count(other => is_more_urgent(other, site))]
    if site.place is none or site.plumes.size == 1 {
      expect listed == site
    } else {
      expect Site { ..listed, place: site.place } == site
      expect (north_m(listed.place) - places[number]).abs() < rounding_m
      expect listed.place is some(place) and (place.longitude + 71.0).abs() < 1e-11
    }
  }
}
