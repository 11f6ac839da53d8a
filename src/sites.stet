// Groups plumes into the sites that a crew should visit, and puts the most urgent first.

import ./location { Location }
import ./middle { Weighted, middle_of }
import ./places { Places, are_near }
import ./plume { Plume, Source }
import ./settings { ValidSettings }
import ./spacing { Move, move_apart }
import ./units { InletTime }

// Plumes that were near one another, or one pass of those that have no location.
pub data Site {
  // The middle of its plumes, weighted by peak excess. It's where its highest plume was if the
  // middle is over the radius from one of its plumes, or within the radius of another site, or if
  // their mean is within 1 km of the earth's center. It's none if its plumes have no location.
  place: Location?,
  // These two are its highest plume's, or the first of those if they tie.
  peak_ms: InletTime,
  peak_excess_ppb: F64,
  // Its plumes, in time order.
  plumes: List<Plume>,
  // Its plumes are one pass while each starts at most `pass_gap_ms` after the one before it ends.
  pass_count: Int,
  // The size of its largest pass, which is the sum of that pass's plumes' sizes. A pass with a
  // plume of unknown size is left out, and this is none if they all are.
  size_ppb_m: F64?,
  // It's `pipeline` if any of its plumes is, and otherwise its highest plume's.
  source: Source,
  // Whether all its plumes leveled off, so that it may be a step in the background and no leak.
  is_possible_step: Bool,
}

// The plumes of one site, including the highest.
type Group { highest: Plume, plumes: List<Plume> }

// How many of these plumes peaked at this time.
pub spec fn count_at(plumes: [Plume], peak_ms: Int) -> Int {
  plumes.count(plume => plume.peak_ms == peak_ms)
}

// Whether each of these plumes is one of those that were given, unchanged.
pub spec fn are_among(plumes: [Plume], given: [Plume]) -> Bool {
  every plume in plumes {
    any other in given { identical(other, plume) }
  }
}

// Whether they're all within the radius of this place, or are all unlocated if it's unknown.
pub spec fn lie_around(plumes: [Plume], place: Location?, radius_m: Int) -> Bool {
  every plume in plumes {
    match plume.location {
      some(location) => place is some(center) and are_near(location, center, radius_m)
      none => place is none
    }
  }
}

// Whether two places are over the radius apart, if both are known.
pub spec fn are_apart(one: Location?, other: Location?, radius_m: Int) -> Bool {
  not (one is some(here) and other is some(there) and are_near(here, there, radius_m))
}

// The plumes have to be in time order.
pub fn list_sites(plumes: [Plume], settings: ValidSettings) -> List<Site> {
  spec radius_m = settings.site_radius_m
  claim every peak_ms: Int {
    result.sum(site => count_at(site.plumes, peak_ms)) == count_at(plumes, peak_ms)
  }

  claim every site in result { are_among(site.plumes, plumes) }
  claim every site in result { lie_around(site.plumes, site.place, radius_m) }
  claim every later in 0..result.size {
    every earlier in 0..later {
      are_apart(result[later].place, result[earlier].place, radius_m)
    }
  }

  claim every site in result {
    if site.plumes is [only] { identical(site.place, only.location) }
  }

  claim every site in result {
    every plume in site.plumes {
      if plume.source == :pipeline { site.source == :pipeline }
    }
  }

  located = group_by_place(plumes, settings)
  moves = located.map(group => group.move_to_middle(settings.site_radius_m))
  places = move_apart(moves, settings.site_radius_m)

  // The unlocated groups come last, where there are no more places.
  groups = located + group_by_pass(plumes, settings)
  sites = List.filled_by(groups.size, at => groups[at].describe(places.get(at), settings))
  prove every peak_ms: Int {
    sites.sum(site => count_at(site.plumes, peak_ms))
      == groups.sum(group => count_at(group.plumes, peak_ms))
  }

  prove every one in 0..sites.size {
    every other in 0..sites.size {
      one == other or are_apart(sites[one].place, sites[other].place, radius_m)
    }
  }

  sites.sorted_by(Site.rank)
}

// Leaves out the plumes that have a location.
fn group_by_pass(plumes: [Plume], settings: ValidSettings) -> List<Group> {
  claim every peak_ms: Int {
    result.sum(group => count_at(group.plumes, peak_ms))
      == plumes.count(plume => plume.peak_ms == peak_ms and plume.location is none)
  }

  claim every group in result { are_among(group.plumes, plumes) }
  claim every group in result {
    group.highest.location is none and every plume in group.plumes { plume.location is none }
  }

  found = passes(plumes.filter(plume => plume.location is none), settings)
  groups = found.map(pass => Group.of(pass))

  // The prover can find this, but only by a long search.
  prove every peak_ms: Int {
    groups.sum(group => count_at(group.plumes, peak_ms))
      == found.sum(pass => count_at(pass, peak_ms))
  }

  groups
}

// Leaves out the plumes that have no location. The groups with the highest peaks come first.
fn group_by_place(plumes: [Plume], settings: ValidSettings) -> List<Group> {
  spec radius_m = settings.site_radius_m
  claim every peak_ms: Int {
    result.sum(group => count_at(group.plumes, peak_ms))
      == plumes.count(plume => plume.peak_ms == peak_ms and plume.location is not none)
  }

  claim every group in result { are_among(group.plumes, plumes) }
  claim every group in result { lie_around(group.plumes, group.highest.location, radius_m) }
  claim every group in result { group.begins_with_highest() }
  claim stand_apart(result, radius_m)

  highest_first = plumes.sorted_by(plume => -plume.peak_excess_ppb)
  var places = Places.new(settings.site_radius_m), groups = List<Group>()
  for at, plume in highest_first {
    invariant places.radius_m == radius_m and places.locations.size == groups.size
    invariant every number, group in groups {
      identical(group.highest.location, some(places.locations[number]))
    }

    invariant every group in groups { are_among(group.plumes, plumes) }
    invariant every group in groups { lie_around(group.plumes, group.highest.location, radius_m) }
    invariant every group in groups { group.begins_with_highest() }
    invariant stand_apart(groups, radius_m)
    invariant every peak_ms: Int {
      groups.sum(group => count_at(group.plumes, peak_ms))
        == highest_first[..at].count(done => done.peak_ms == peak_ms and done.location is not none)
    }

    location = plume.location else continue
    if places.nearest(location) is some(number) {
      groups[number].plumes.push(plume)
    } else {
      places.add(location)
      groups.push(Group { highest: plume, plumes: [plume] })
    }
  }

  groups
}

spec fn Group.begins_with_highest(self) -> Bool {
  not @plumes.is_empty() and identical(@plumes[0], @highest)
}

spec fn stand_apart(groups: [Group], radius_m: Int) -> Bool {
  every later in 0..groups.size {
    every earlier in 0..later {
      are_apart(groups[later].highest.location, groups[earlier].highest.location, radius_m)
    }
  }
}

// Divides plumes that are in time order.
fn passes(plumes: [Plume], settings: ValidSettings) -> List<List<Plume>> {
  claim every pass in result { not pass.is_empty() and are_among(pass, plumes) }
  claim every peak_ms: Int {
    result.sum(pass => count_at(pass, peak_ms)) == count_at(plumes, peak_ms)
  }

  var found = List<List<Plume>>()
  for at, plume in plumes {
    invariant every peak_ms: Int {
      found.sum(pass => count_at(pass, peak_ms)) == count_at(plumes[..at], peak_ms)
    }

    if at > 0 and plume.start_ms - plumes[at - 1].end_ms <= settings.pass_gap_ms {
      found[found.size - 1].push(plume)
    } else {
      found.push([plume])
    }
  }

  found
}

fn Group.of(plumes: List<Plume>) -> Group {
  proved require not plumes.is_empty()
  claim identical(result.plumes, plumes) and are_among([result.highest], plumes)

  highest = plumes.min_by(plume => -plume.peak_excess_ppb) else panic("a pass has a plume")
  Group { highest, plumes }
}

// A move from its highest plume to its middle, unless that would leave a plume outside the radius.
fn Group.move_to_middle(self, radius_m: Int) -> Move {
  proved require @highest.location is not none and lie_around(@plumes, @highest.location, radius_m)
  claim identical(some(result.start), @highest.location)
  claim if result.target is not none { lie_around(@plumes, result.target, radius_m) }
  claim if @plumes.size == 1 { result.target is none }

  start = @highest.location else panic("the group is located")

  // The way through space and back would change the last digits of a lone plume's location.
  if @plumes.size == 1 { return Move { start, target: none } }

  points = @plumes.map(plume => Weighted {
    location: plume.location else panic("the group is located"),
    weight: plume.peak_excess_ppb,
  })

  middle = middle_of(points) else return Move { start, target: none }
  is_near_all = points.all(point => are_near(point.location, middle, radius_m))
  Move { start, target: if is_near_all { middle } else { none } }
}

fn Group.describe(self, place: Location?, settings: ValidSettings) -> Site {
  claim identical(result.place, place) and are_among(result.plumes, @plumes)
  claim every peak_ms: Int {
    count_at(result.plumes, peak_ms) == count_at(@plumes, peak_ms)
  }

  claim if lie_around(@plumes, place, settings.site_radius_m) {
    lie_around(result.plumes, result.place, settings.site_radius_m)
  }

  claim every plume in result.plumes {
    if plume.source == :pipeline { result.source == :pipeline }
  }

  plumes = @plumes.sorted_by(plume => plume.start_ms)
  sizes = passes(plumes, settings).map(pass => total_size(pass))
  Site {
    place,
    peak_ms: @highest.peak_ms,
    peak_excess_ppb: @highest.peak_excess_ppb,
    pass_count: sizes.size,
    size_ppb_m: sizes.filter_map(size => size).max(),
    source: if plumes.any(plume => plume.source == :pipeline) {
      :pipeline
    } else {
      @highest.source
    },
    is_possible_step: plumes.all(plume => plume.ending == :leveled_off),
    plumes,
  }
}

fn total_size(plumes: [Plume]) -> F64? {
  var total = 0.0
  for plume in plumes { total += try plume.size_ppb_m }
  total
}

// Lower ranks come first. Sizes are rounded, or the last digits of the fixes would break their
// ties.
fn Site.rank(self) -> (Int, Bool, F64, F64, Int) {
  size = @size_ppb_m.map(known => known.round()) else F64.infinity()
  (rank_of(@source), @is_possible_step, -size, -@peak_excess_ppb, @peak_ms)
}

table rank_of(source: Source) -> Int {
  :pipeline => 0
  :unsure   => 1
  :sewer    => 2
}
