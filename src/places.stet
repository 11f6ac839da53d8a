// Finds the nearest of many places without measuring the way to each one.
//
// A place is kept as a point in space, so that the poles and the 180th meridian need no care. The
// straight line between two points is longer whenever the way along the surface is, so it's
// straight lines that are compared.

import ./location { Location, earth_radius_m }

const nm_per_m = 1_000_000_000
const earth_radius_nm = earth_radius_m * nm_per_m

// Distances that differ by no more than this are equal, so that rounding can't break a tie.
const rounding_nm = 1000

// Whole nanometers from the earth's center.
type Coordinate = Int where -earth_radius_nm <= it <= earth_radius_nm

data Point { x: Coordinate, y: Coordinate, z: Coordinate }

// The length of a straight line.
type Reach = Int where 1 <= it <= 2 * earth_radius_nm + rounding_nm

// A cube of space whose side is the reach. All that's within reach of a point is in its cell, or in
// one that touches it.
type Cell = (Int, Int, Int)

// Places are numbered from 0, in the order in which they were added.
pub type Places { reach: Reach, points: List<Point> = [], cells: Map<Cell, List<Size>> = Map() }

pub fn Places.new(radius_m: Int) -> Places { Places { reach: reach_of(radius_m) } }

pub fn Places.add(edit self, location: Location) {
  point = Point.at(location)
  @cells.get_or_insert(point.cell(@reach), []).push(@points.size)
  @points.push(point)
}

// The number of the nearest place that's within the radius, or of the first of those if they tie.
pub fn Places.nearest(self, location: Location) -> Size? {
  point = Point.at(location)
  near = @around(point).filter(number => point.is_within(@reach, @points[number]))
  nearest = try near.min_by(number => point.square_to(@points[number]))
  least_nm = point.nm_to(@points[nearest])
  near.filter(number => point.nm_to(@points[number]) <= least_nm + F64(rounding_nm)).min()
}

// The numbers of the places in this point's cell, and in those that touch it.
fn Places.around(self, point: Point) -> List<Size> {
  var numbers = List<Size>()
  center = point.cell(@reach)
  for x in center.0 - 1..center.0 + 2 {
    for y in center.1 - 1..center.1 + 2 {
      for z in center.2 - 1..center.2 + 2 {
        if @cells.get((x, y, z)) is some(found) { numbers.extend(found) }
      }
    }
  }

  numbers
}

// The straight line between two places that are this far apart along the surface.
fn reach_of(radius_m: Int) -> Reach {
  half_angle = F64(radius_m) / F64(2 * earth_radius_m)
  2 * coordinate(half_angle.sin()).abs() + rounding_nm
}

fn Point.at(location: Location) -> Point {
  (north, east) = (location.latitude.to_radians(), location.longitude.to_radians())
  Point {
    x: coordinate(north.cos() * east.cos()),
    y: coordinate(north.cos() * east.sin()),
    z: coordinate(north.sin()),
  }
}

// `share` is of the earth's radius, from -1 to 1.
fn coordinate(share: F64) -> Coordinate {
  (share * F64(earth_radius_nm)).to_int_clamped(-earth_radius_nm, earth_radius_nm)
}

fn Point.cell(self, reach: Reach) -> Cell {
  (@x.floor_div(reach), @y.floor_div(reach), @z.floor_div(reach))
}

fn Point.is_within(self, reach: Reach, other: Point) -> Bool { @square_to(other) <= square(reach) }

fn Point.nm_to(self, other: Point) -> F64 { F64(@square_to(other)).sqrt() }

fn Point.square_to(self, other: Point) -> i128 {
  square(@x - other.x) + square(@y - other.y) + square(@z - other.z)
}

fn square(nm: Int) -> i128 { i128(nm) * nm }
