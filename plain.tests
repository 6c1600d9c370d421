// The ball's geometry, worked out the slow and obvious way, to check the package against. It shares
// no code with the package.

import vectors { Vec3, vec3 }

// Returns the center of the ball that rests on three positions, on the side from which they run
// counterclockwise, or none if it would fall through.
pub fn resting_center(a: Vec3<F64>, b: Vec3<F64>, c: Vec3<F64>, radius: F64) -> Vec3<F64>? {
  (u, v) = (b - a, c - a)
  normal = u.cross(v)
  to_circumcenter = (v * u.dot(u) - u * v.dot(v)).cross(normal) / (2.0 * normal.dot(normal))
  squared_height = radius * radius - to_circumcenter.length_squared()
  if not (squared_height >= 0.0) { return none }
  a + to_circumcenter + normal * (squared_height.sqrt() / normal.length())
}

// Returns how far the ball that rests on three of the positions is from the nearest of the others.
// That's negative if one is inside it, or if it falls through.
pub fn clearance(positions: [Vec3<F64>], a: Int, b: Int, c: Int, radius: F64) -> F64 {
  center = resting_center(positions[a], positions[b], positions[c], radius) else return -radius
  var least = radius
  for index, position in positions {
    if index != a and index != b and index != c {
      least = min(least, (position - center).length() - radius)
    }
  }

  least
}

test "the plain ball rests over the middle of a right triangle's longest side" {
  (a, b, c) = (vec3(1.0, 1.0, 1.0), vec3(7.0, 1.0, 1.0), vec3(1.0, 9.0, 1.0))
  expect resting_center(a, b, c, 13.0) == vec3(4.0, 5.0, 13.0)
  expect resting_center(a, b, c, 4.9) is none
}
