// Finds the middle of some locations, as points in space, so that the poles and the 180th meridian
// need no care.

import ./location { Location, earth_radius_m }

// A mean that's this near the earth's center has no clear point of the surface above it.
const core_radius_m = 1000.0

pub data Weighted { location: Location, weight: F64 }

// The point of the surface above the weighted mean. It's none if there are no locations, or their
// mean is within a kilometer of the earth's center. The weights have to be positive.
pub fn middle_of(points: [Weighted]) -> Location? {
  var x = 0.0, y = 0.0, z = 0.0, total_weight = 0.0
  for point in points {
    (north, east) = (point.location.latitude.to_radians(), point.location.longitude.to_radians())
    x += point.weight * north.cos() * east.cos()
    y += point.weight * north.cos() * east.sin()
    z += point.weight * north.sin()
    total_weight += point.weight
  }

  from_axis = x.hypot(y)
  if from_axis.hypot(z) * F64(earth_radius_m) <= core_radius_m * total_weight { return none }
  Location { latitude: z.atan2(from_axis).to_degrees(), longitude: y.atan2(x).to_degrees() }
}
