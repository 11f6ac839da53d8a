import random

fn at(latitude: F64, longitude: F64, weight: F64 = 1.0) -> Weighted {
  Weighted { location: Location { latitude, longitude }, weight }
}

fn anywhere(edit rng: random.Rng) -> Weighted {
  at(180.0 * rng.float() - 90.0, 360.0 * rng.float() - 180.0, 100.0 + 5000.0 * rng.float())
}

// Whether the middle is in range, and within a millimeter of this place.
fn has_middle(points: [Weighted], latitude: F64, longitude: F64) -> Bool {
  middle_of(points) is some(middle)
    and Location.checked(middle.latitude, middle.longitude) is not none
    and middle.meters_to(Location { latitude, longitude }) < 0.001
}

test "the middle leans toward the greater weight" {
  expect has_middle([at(42.0, -71.0, 900.0), at(42.0002, -71.0004, 300.0)], 42.00005, -71.0001)
  expect has_middle([at(0.0, 0.0), at(0.0, 90.0, 3.0.sqrt())], 0.0, 60.0)
}

test "the middle is right across the 180th meridian, and around a pole" {
  expect has_middle([at(10.0, 179.9999), at(10.0, -179.9999)], 10.0, 180.0)
  expect has_middle([at(10.0, 179.9999), at(10.0, -179.9999, 3.0)], 10.0, -179.99995)

  side = each(1.0, -1.0)
  near = side * 89.9999
  expect has_middle([at(near, 0.0), at(near, 120.0), at(near, -120.0)], side * 90.0, 0.0)
  expect has_middle([at(near, 30.0), at(near, -150.0, 3.0)], side * 89.99995, -150.0)
}

test "there's no middle within a kilometer of the earth's center" {
  // The weights add up to the earth's radius, so they differ by the mean's meters from its center.
  expect middle_of([at(0.0, 0.0, 3_185_999.5), at(0.0, 180.0, 3_185_000.5)]) is none
  expect has_middle([at(0.0, 0.0, 3_186_000.5), at(0.0, 180.0, 3_184_999.5)], 0.0, 0.0)
  expect middle_of([]) is none
}

test "the middle of one location is that location" (seed: Int) {
  var rng = random.new(seed)
  point = anywhere(edit rng)
  expect has_middle([point], point.location.latitude, point.location.longitude)
}

test "two locations balance at their middle, which is on the short way between them" (seed: Int) {
  var rng = random.new(seed)
  (one, other) = (anywhere(edit rng), anywhere(edit rng))
  middle = middle_of([one, other]) else panic("they're all but never opposite")
  (one_m, other_m) = (middle.meters_to(one.location), middle.meters_to(other.location))
  expect (one_m + other_m - one.location.meters_to(other.location)).abs() < 0.001

  pull = one.weight * (one_m / 6_371_000.0).sin() - other.weight * (other_m / 6_371_000.0).sin()
  expect pull.abs() < 1e-6
}
