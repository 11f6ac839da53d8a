fn longitude_between(from: F64, to: F64, share: F64) -> F64 {
  start = Location { latitude: 0.0, longitude: from }
  start.toward(Location { latitude: 0.0, longitude: to }, share).longitude
}

test "the van takes the short way, even across the 180th meridian" {
  expect longitude_between(10.0, 14.0, 0.25) == 11.0
  expect longitude_between(1.0, -1.0, 0.75) == -0.5
  expect longitude_between(179.0, -179.0, 0.25) == 179.5
  expect longitude_between(179.0, -179.0, 0.75) == -179.5
  expect longitude_between(-179.0, 179.0, 0.75) == 179.5
}

test "distances are along a sphere of 6,371 km" {
  degree_m = 111_194.926_644_559
  (from, to, degrees) = each(
    ((42.0, -71.0), (42.0, -71.0), 0.0),
    ((42.0, -71.0), (42.0001, -71.0), 0.0001),
    ((60.0, 10.0), (60.0, 10.0002), 0.0001),
    ((0.0, 179.9999), (0.0, -179.9999), 0.0002),
    ((89.0, 30.0), (89.0, -150.0), 2.0),
    ((0.0, 0.0), (45.0, 90.0), 90.0),
    ((12.0, 0.0), (-12.0, 180.0), 180.0),
  )

  start = Location { latitude: from.0, longitude: from.1 }
  meters = start.meters_to(Location { latitude: to.0, longitude: to.1 })
  expect (meters - degrees * degree_m).abs() < 1e-6
}
