// Groups plumes into the sites that a crew should visit, and puts the most urgent first.

import ./location { Location }
import ./places { Places }
import ./plume { Plume, Source }
import ./settings { ValidSettings }
import ./units { InletTime }

// Plumes that were near one another, or one pass of those that have no location.
pub data Site {
  // Where its highest plume was. It's none if its plumes have no location.
  place: Location?,
  // These two are its highest plume's, or the first of those if they tie.
  peak_ms: InletTime,
  peak_excess_ppb: F64,
  // Its plumes, in time order.
  plumes: List<Plume>,
  // Its plumes are one pass while each starts at most `pass_gap_ms` after the one before it ends.
  pass_count: Int,
  // The size of its largest pass, which is the sum of that pass's plumes' sizes. A pass with a
  // plume of unknown size is left out, and this is none if they all are.
  size_ppb_m: F64?,
  // It's `pipeline` if any of its plumes is, and otherwise its highest plume's.
  source: Source,
  // Whether all its plumes leveled off, so that it may be a step in the background and no leak.
  is_possible_step: Bool,
}

// The plumes of one site, including the highest.
type Group { highest: Plume, plumes: List<Plume> }

// The plumes have to be in time order.
pub fn list_sites(plumes: [Plume], settings: ValidSettings) -> List<Site> {
  unlocated = passes(plumes.filter(plume => plume.location is none), settings)
  groups = group_by_place(plumes, settings) + unlocated.map(Group.of)
  groups.map(group => group.describe(settings)).sorted_by(Site.rank)
}

// Leaves out the plumes that have no location.
fn group_by_place(plumes: [Plume], settings: ValidSettings) -> List<Group> {
  var places = Places.new(settings.site_radius_m), groups = List<Group>()
  for plume in plumes.sorted_by(plume => -plume.peak_excess_ppb) {
    location = plume.location else continue
    if places.nearest(location) is some(number) {
      groups[number].plumes.push(plume)
    } else {
      places.add(location)
      groups.push(Group { highest: plume, plumes: [plume] })
    }
  }

  groups
}

// Divides plumes that are in time order.
fn passes(plumes: [Plume], settings: ValidSettings) -> List<List<Plume>> {
  var found = List<List<Plume>>()
  for at, plume in plumes {
    if at > 0 and plume.start_ms - plumes[at - 1].end_ms <= settings.pass_gap_ms {
      found[found.size - 1].push(plume)
    } else {
      found.push([plume])
    }
  }

  found
}

fn Group.of(plumes: List<Plume>) -> Group {
  highest = plumes.min_by(plume => -plume.peak_excess_ppb) else panic("a pass has a plume")
  Group { highest, plumes }
}

fn Group.describe(self, settings: ValidSettings) -> Site {
  plumes = @plumes.sorted_by(plume => plume.start_ms)
  sizes = passes(plumes, settings).map(pass => total_size(pass))
  Site {
    place: @highest.location,
    peak_ms: @highest.peak_ms,
    peak_excess_ppb: @highest.peak_excess_ppb,
    pass_count: sizes.size,
    size_ppb_m: sizes.filter_map(size => size).max(),
    source: if plumes.any(plume => plume.source == :pipeline) {
      :pipeline
    } else {
      @highest.source
    },
    is_possible_step: plumes.all(plume => plume.ending == :leveled_off),
    plumes,
  }
}

fn total_size(plumes: [Plume]) -> F64? {
  var total = 0.0
  for plume in plumes { total += try plume.size_ppb_m }
  total
}

// Lower ranks come first. Sizes are rounded, or the last digits of the fixes would break their
// ties.
fn Site.rank(self) -> (Int, Bool, F64, F64, Int) {
  size = @size_ppb_m.map(known => known.round()) else F64.infinity()
  (rank_of(@source), @is_possible_step, -size, -@peak_excess_ppb, @peak_ms)
}

table rank_of(source: Source) -> Int {
  :pipeline => 0
  :unsure   => 1
  :sewer    => 2
}
