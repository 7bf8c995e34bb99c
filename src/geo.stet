// Places on the Earth, and how far apart they are.

const earth_radius = 6_371_000.0

// In meters from the Earth's center, so that the poles and the date line need no special care.
pub type Place { x: F64, y: F64, z: F64 }

pub fn Place.new(latitude: F64, longitude: F64) -> Place {
  north = latitude.to_radians()
  east = longitude.to_radians()
  from_axis = earth_radius * north.cos()
  Place { x: from_axis * east.cos(), y: from_axis * east.sin(), z: earth_radius * north.sin() }
}

// In a straight line, as a radio's beam goes. At 30 km, that's 3 cm less than over the ground.
pub fn Place.meters_to(self, other: Place) -> F64 {
  (dx, dy, dz) = (@x - other.x, @y - other.y, @z - other.z)
  (dx * dx + dy * dy + dz * dz).sqrt()
}

// Returns none if either place is unknown.
pub fn meters_between(a: Place?, b: Place?) -> F64? { (try a).meters_to(try b) }

test "distances are right anywhere on the globe" {
  expect Place(46.0, 7.0).meters_to(Place(46.0, 7.0)) == 0.0
  expect Place(46.0, 7.0).meters_to(Place(46.01, 7.0)).round() == 1112.0
  expect Place(60.0, 7.0).meters_to(Place(60.0, 7.01)).round() == 556.0
  expect Place(0.0, 179.9999).meters_to(Place(0.0, -179.9999)).round() == 22.0
  expect Place(90.0, 0.0).meters_to(Place(90.0, 180.0)).round() == 0.0
}

// The haversine formula, for the straight line between two places that are given in degrees.
fn chord(from: (F64, F64), to: (F64, F64)) -> F64 {
  north = ((to.0 - from.0).to_radians() / 2.0).sin()
  east = ((to.1 - from.1).to_radians() / 2.0).sin()
  shrink = from.0.to_radians().cos() * to.0.to_radians().cos()
  12_742_000.0 * (north * north + shrink * east * east).sqrt()
}

test "distances agree with another formula, to a millimeter" (
  north: u16,
  east: u16,
  up: i8,
  right: i8,
) {
  from = (F64(north % 177) - 88.0, F64(east % 361) - 180.0)
  step = each(0.000_01, 0.01)
  to = (from.0 + F64(up) * step, from.1 + F64(right) * step)
  expect (Place(from.0, from.1).meters_to(Place(to.0, to.1)) - chord(from, to)).abs() < 0.001
}
