// Finds the nearest of many places without measuring the way to each one.
//
// A place is kept as a point in space, so that the poles and the 180th meridian need no care. The
// straight line between two points is longer whenever the way along the surface is, so it's
// straight lines that are compared.

import ./location { Location, earth_radius_m }

const nm_per_m = 1_000_000_000
const earth_radius_nm = earth_radius_m * nm_per_m

// Distances that differ by no more than this are equal, so that rounding can't break a tie.
const rounding_nm = 1000

// Whole nanometers from the earth's center.
type Coordinate = Int where -earth_radius_nm <= it <= earth_radius_nm

data Point { x: Coordinate, y: Coordinate, z: Coordinate }

// The length of a straight line.
type Reach = Int where 1 <= it <= 2 * earth_radius_nm + rounding_nm

// A cube of space whose side is the reach. All that's within reach of a point is in its cell, or in
// one that touches it.
type Cell = (Coordinate, Coordinate, Coordinate)

// Places are numbered from 0, in the order in which they were added.
pub type Places {
  reach: Reach,
  points: List<Point> = [],
  cells: Map<(Int, Int, Int), List<Size>> = Map(),
  pub readonly radius_m: ProofOnly<Int>,
  pub readonly locations: ProofOnly<List<Location>> = proof_only([]),
}
  claim @reach == reach_of(@radius_m) and @points.size == @locations.size
  claim every number, point in @points { point == Point.at(@locations[number]) }
  claim every number, point in @points {
    @cells.get(point.cell(@reach)) is some(numbers) and numbers.has(number)
  }
  claim every _, numbers in @cells {
    every number in numbers { number < @points.size }
  }

// Whether two locations are at most the radius apart.
pub fn are_near(one: Location, other: Location, radius_m: Int) -> Bool {
  Point.at(one).is_within(reach_of(radius_m), Point.at(other))
}

pub fn Places.new(radius_m: Int) -> Places {
  claim result.radius_m == radius_m and result.locations.is_empty()

  Places { reach: reach_of(radius_m), radius_m: proof_only(radius_m) }
}

pub fn Places.add(edit self, location: Location) {
  claim identical(@locations, old @locations + [location]) and @radius_m == old @radius_m

  point = Point.at(location)
  @cells.get_or_insert(point.cell(@reach), []).push(@points.size)
  @points.push(point)
  @locations = proof_only(@locations + [location])
}

// The number of the nearest place that's within the radius, or of the first of those if they tie.
pub fn Places.nearest(self, location: Location) -> Size? {
  claim match result {
    some(number) => number < @locations.size and are_near(location, @locations[number], @radius_m)
    none => every other in @locations { not are_near(location, other, @radius_m) }
  }

  point = Point.at(location)
  near = @near(location)
  nearest = try near.min_by(number => point.square_to(@points[number]))
  tied_nm = point.nm_to(@points[nearest]) + F64(rounding_nm)
  near.filter(number => number < nearest and point.nm_to(@points[number]) <= tied_nm).min()
    else nearest
}

// The numbers of all the places that are within the radius.
pub fn Places.near(self, location: Location) -> List<Size> {
  claim every number in result {
    number < @locations.size and are_near(location, @locations[number], @radius_m)
  }

  claim every number, other in @locations {
    if are_near(location, other, @radius_m) { result.has(number) }
  }

  point = Point.at(location)
  near = @around(point.cell(@reach)).filter(number => point.is_within(@reach, @points[number]))
  prove every number, other in @points {
    if point.is_within(@reach, other) { near.has(number) }
  } by {
    within_reach_touches(point, other, @reach)
  }

  near
}

// The numbers of the places in this cell, and in those that touch it.
fn Places.around(self, center: Cell) -> List<Size> {
  claim every number in result { number < @points.size }
  claim @has_all_before((center.0 + 2, 0, 0), center, result)

  var numbers = List<Size>()
  for x in center.0 - 1..center.0 + 2 {
    // The cells are visited in the order in which they sort.
    invariant @has_all_before((x, center.1 - 1, center.2 - 1), center, numbers)

    for y in center.1 - 1..center.1 + 2 {
      invariant @has_all_before((x, y, center.2 - 1), center, numbers)

      for z in center.2 - 1..center.2 + 2 {
        invariant @has_all_before((x, y, z), center, numbers)

        if @cells.get((x, y, z)) is some(found) { numbers.extend(found) }
      }
    }
  }

  numbers
}

// Whether `numbers` has every place whose cell touches `center`, and sorts before `next`.
spec fn Places.has_all_before(self, next: (Int, Int, Int), center: Cell, numbers: [Size]) -> Bool {
  every number, point in @points {
    cell = point.cell(@reach)
    if touch(center, cell) and cell < next { numbers.has(number) }
  }
}

spec fn touch(one: Cell, other: Cell) -> Bool {
  (one.0 - other.0).abs() <= 1 and (one.1 - other.1).abs() <= 1 and (one.2 - other.2).abs() <= 1
}

proof fn within_reach_touches(one: Point, other: Point, reach: Reach) {
  claim if one.is_within(reach, other) { touch(one.cell(reach), other.cell(reach)) }

  close_on_axis(one.x, other.x, reach)
  close_on_axis(one.y, other.y, reach)
  close_on_axis(one.z, other.z, reach)
}

proof fn close_on_axis(one: Coordinate, other: Coordinate, reach: Reach) {
  claim if square(one - other) <= square(reach) {
    (one.floor_div(reach) - other.floor_div(reach)).abs() <= 1
  }

  prove if square(one - other) <= square(reach) { (one - other).abs() <= reach }
}

// The straight line between two places that are this far apart along the surface.
fn reach_of(radius_m: Int) -> Reach {
  half_angle = F64(radius_m) / F64(2 * earth_radius_m)
  2 * coordinate(half_angle.sin()).abs() + rounding_nm
}

fn Point.at(location: Location) -> Point {
  (north, east) = (location.latitude.to_radians(), location.longitude.to_radians())
  Point {
    x: coordinate(north.cos() * east.cos()),
    y: coordinate(north.cos() * east.sin()),
    z: coordinate(north.sin()),
  }
}

// `share` is of the earth's radius, from -1 to 1.
fn coordinate(share: F64) -> Coordinate {
  (share * F64(earth_radius_nm)).to_int_clamped(-earth_radius_nm, earth_radius_nm)
}

fn Point.cell(self, reach: Reach) -> Cell {
  (@x.floor_div(reach), @y.floor_div(reach), @z.floor_div(reach))
}

fn Point.is_within(self, reach: Reach, other: Point) -> Bool { @square_to(other) <= square(reach) }

fn Point.nm_to(self, other: Point) -> F64 { F64(@square_to(other)).sqrt() }

fn Point.square_to(self, other: Point) -> i128 {
  square(@x - other.x) + square(@y - other.y) + square(@z - other.z)
}

fn square(nm: Int) -> i128 { i128(nm) * nm }
