// The ball's geometry, worked out the slow and obvious way, to check the package against. It shares
// no code with the package.

import vectors { Vec3, vec3 }

// Returns the center of the ball that rests on three positions, on the side from which they run
// counterclockwise, or none if it would fall through.
pub fn resting_center(a: Vec3<F64>, b: Vec3<F64>, c: Vec3<F64>, radius: F64) -> Vec3<F64>? {
  (u, v) = (b - a, c - a)
  normal = u.cross(v)
  to_circumcenter = (v * u.dot(u) - u * v.dot(v)).cross(normal) / (2.0 * normal.dot(normal))
  squared_height = radius * radius - to_circumcenter.length_squared()
  if not (squared_height >= 0.0) { return none }
  a + to_circumcenter + normal * (squared_height.sqrt() / normal.length())
}

// Returns how far the ball that rests on three of the positions is from the nearest of the others.
// That's negative if one is inside it, or if it falls through.
pub fn clearance(positions: [Vec3<F64>], a: Int, b: Int, c: Int, radius: F64) -> F64 {
  center = resting_center(positions[a], positions[b], positions[c], radius) else return -radius
  var least = radius
  for index, position in positions {
    if index != a and index != b and index != c {
      least = min(least, (position - center).length() - radius)
    }
  }

  least
}

test "the plain ball rests over the middle of a right triangle's longest side" {
  (a, b, c) = (vec3(1.0, 1.0, 1.0), vec3(7.0, 1.0, 1.0), vec3(1.0, 9.0, 1.0))
  expect resting_center(a, b, c, 13.0) == vec3(4.0, 5.0, 13.0)
  expect resting_center(a, b, c, 4.9) is none
}

// Whether two triangles cross or lie on one another. Touching at their rims doesn't count. It's
// exact for coordinates that are small multiples of a power of two.
//
// They're apart if some plane has one on each side. If there's such a plane, there's one that runs
// along an edge of each, along a face, or upright through an edge.
pub fn overlap(one: [Vec3<F64>], other: [Vec3<F64>]) -> Bool {
  (own, others) = (sides(one), sides(other))
  normal = own[0].cross(own[1])
  axes = [normal, others[0].cross(others[1])]
    + own.flat_map(side => others.map(second => side.cross(second)))
    + (own + others).map(side => normal.cross(side))
  not axes.any(axis => is_below(one, other, axis) or is_below(other, one, axis))
}

fn sides(corners: [Vec3<F64>]) -> List<Vec3<F64>> {
  List.filled_by(3, i => corners[(i + 1) % 3] - corners[i])
}

fn is_below(lower: [Vec3<F64>], upper: [Vec3<F64>], axis: Vec3<F64>) -> Bool {
  lower.all(low => upper.all(high => axis.dot(high - low) >= 0.0))
    and lower.any(low => upper.any(high => axis.dot(high - low) > 0.0))
}

test "triangles overlap if they cross or lie on one another, and not if they only touch" {
  (a, b, c) = (vec3(0.0, 0.0, 0.0), vec3(4.0, 0.0, 0.0), vec3(0.0, 4.0, 0.0))
  (above, below) = (vec3(1.0, 1.0, 1.0), vec3(1.0, 1.0, -1.0))
  expect overlap([a, b, c], [c, b, a])
  expect overlap([a, b, c], [b, a, vec3(3.0, 3.0, 0.0)])
  expect overlap([a, b, c], [a, above, below])
  expect overlap([a, b, c], [vec3(9.0, 9.0, 0.0), above, below])
  expect not overlap([a, b, c], [b, a, each(above, -c)])
  expect not overlap([a, b, c], [a, -above, -below])
  expect not overlap([a, b, c], [a + above, b + above, c + above])
}

// Returns every way to cut a ring of points into triangles, with each running the ring's way.
pub fn triangulations(ring: [Int]) -> List<List<(Int, Int, Int)>> {
  if ring.size < 3 { return [[]] }
  var found = List<List<(Int, Int, Int)>>()
  for at in 1..ring.size - 1 {
    for before in triangulations(ring[..at + 1]) {
      for after in triangulations(ring[at..]) {
        found.push(before + after + [(ring[0], ring[at], ring[ring.size - 1])])
      }
    }
  }

  found
}

expect triangulations([0, 1, 2, 3, 4, 5]).size == 14
