pub const earth_radius_m = 6_371_000

// A point on the earth, in degrees. North and east are positive.
pub data Location { latitude: F64, longitude: F64 }

// Returns none if either number is out of range, or isn't a number.
pub fn Location.checked(latitude: F64, longitude: F64) -> Location? {
  if latitude.abs() <= 90.0 and longitude.abs() <= 180.0 {
    Location { latitude, longitude }
  } else {
    none
  }
}

spec fn Location.is_on_earth(self) -> Bool {
  -90.0 <= @latitude <= 90.0 and -180.0 <= @longitude <= 180.0
}

// The point that's `share` of the way to `other`. Fixes are seconds apart, so the earth's curve
// doesn't matter.
pub fn Location.toward(self, other: Location, share: F64) -> Location {
  claim if share == 0.0 and @is_on_earth() and other.is_on_earth() { result == self }
  claim if share == 1.0 and @is_on_earth() and other.is_on_earth() {
    (result.latitude - other.latitude).abs() <= 1e-9
  }

  claim if 0.0 <= share <= 1.0 and @is_on_earth() and other.is_on_earth() {
    min(@latitude, other.latitude) - 1e-9
        <= result.latitude
        <= max(@latitude, other.latitude) + 1e-9
      and -180.0 <= result.longitude <= 180.0
  }

  eastward = wrap_longitude(other.longitude - @longitude)
  Location {
    latitude: @latitude + (other.latitude - @latitude) * share,
    longitude: wrap_longitude(@longitude + eastward * share),
  }
}

// The distance along the earth's surface, by the haversine formula.
pub fn Location.meters_to(self, other: Location) -> F64 {
  north = ((other.latitude - @latitude).to_radians() / 2.0).sin()
  east = ((other.longitude - @longitude).to_radians() / 2.0).sin()
  narrowing = @latitude.to_radians().cos() * other.latitude.to_radians().cos()

  // Rounding can take this just over 1, between opposite sides of the earth.
  haversine = min(north * north + narrowing * east * east, 1.0)
  2.0 * F64(earth_radius_m) * haversine.sqrt().asin()
}

fn wrap_longitude(degrees: F64) -> F64 {
  if degrees > 180.0 {
    degrees - 360.0
  } else if degrees < -180.0 {
    degrees + 360.0
  } else {
    degrees
  }
}
