fn longitude_between(from: F64, to: F64, share: F64) -> F64 {
  start = Location { latitude: 0.0, longitude: from }
  start.toward(Location { latitude: 0.0, longitude: to }, share).longitude
}

test "the van takes the short way, even across the 180th meridian" {
  expect longitude_between(10.0, 14.0, 0.25) == 11.0
  expect longitude_between(1.0, -1.0, 0.75) == -0.5
  expect longitude_between(179.0, -179.0, 0.25) == 179.5
  expect longitude_between(179.0, -179.0, 0.75) == -179.5
  expect longitude_between(-179.0, 179.0, 0.75) == 179.5
}
