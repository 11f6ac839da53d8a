import random

const degree_m = 111_194.926_644_559

fn at(latitude: F64, longitude: F64 = -71.0) -> Location { Location { latitude, longitude } }

fn places_at(radius_m: Int, locations: [Location]) -> Places {
  var places = Places.new(radius_m)
  for location in locations { places.add(location) }
  places
}

test "a place that's exactly the radius away is near, and one that's any further isn't" {
  radius_m = each(0, 30, 1000, 5_000_000)
  latitude = each(-42.0, 0.0, 42.0101)
  places = places_at(radius_m, [at(latitude)])
  expect places.nearest(at(latitude + F64(radius_m) / degree_m)) == 0
  expect places.nearest(at(latitude + (F64(radius_m) + 1e-5) / degree_m)) is none
}

test "of two places that are equally near, the first is taken" {
  step = each(1, -1)
  for middle in 0..500 {
    [first, between, second] = [-2, 0, 2].map(by => at(42.0 + F64(middle + by * step) / 10_000.0))
      else panic("there are three")
    expect places_at(30, [first, second]).nearest(between) == 0
  }
}

test "one spot is one place, however it's written" {
  expect places_at(0, [at(10.0, 180.0)]).nearest(at(10.0, -180.0)) == 0
  expect places_at(0, [at(90.0, 20.0)]).nearest(at(90.0, -135.0)) == 0
}

test "the nearest place is the one that measuring every distance finds" (seed: Int) {
  var rng = random.new(seed)
  radius_m = [1, 30, 100_000][rng.below(3)]
  span = 8.0 * F64(radius_m) / degree_m

  // These are in a town, on the equator at the 180th meridian, and around a pole.
  region = each(0..3)
  locations = List.filled_by(120, _ => match region {
    0 => at(42.0 + span * rng.float(), -71.0 + span * rng.float())
    1 => at(span * (rng.float() - 0.5), (180.0 - span * rng.float()) * F64(2 * rng.below(2) - 1))
    else => at(90.0 - span * rng.float(), 360.0 * rng.float() - 180.0)
  })

  places = places_at(radius_m, locations[..60])
  for location in locations[60..] {
    meters = locations[..60].map(place => place.meters_to(location))
    nearest = meters.find_min_by(distance => distance) else panic("there are places")
    expect places.nearest(location)
      == if meters[nearest] <= F64(radius_m) { some(nearest) } else { none }
  }
}
