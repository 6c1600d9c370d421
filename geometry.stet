// Points, triangles, and the rule for which way a triangle may face.

part proofs/geometry

import vectors { Vec3 }

pub type Vector = Vec3<F64>

// A sample of an object's surface. The normal points out of the object, and may have any length.
pub data Point { position: Vector, normal: Vector }

// A triangle, as three indexes into the list of points. They run counterclockwise when the triangle
// is seen from outside.
pub data Face { a: Int, b: Int, c: Int }

// A cosine within this much of 0 is a right angle. Without it, rounding would decide whether the
// side of a tilted box may use the points on its edges.
const right_angle_slack = 1e-6

// Two sides that bend by less than about this many radians count as a line. With less, rounding
// could turn the face's outside by more than the slack above.
const least_bend = 1e-8

// Returns the indexes of the wanted points in a list of this size, in increasing order.
pub fn points_where(count: Size, is_wanted: pure fn(Int) -> Bool) -> List<Int> {
  claim every point: Int {
    result.has(point) == (0 <= point < count and is_wanted(point))
  }

  claim every i in 1..result.size { result[i - 1] < result[i] }

  var found = List<Int>()
  for point in 0..count {
    if is_wanted(point) { found.push(point) }
  }

  found
}

// Returns the vector scaled to a length of 1, or none if it's zero or isn't finite. The division
// keeps the square of a very long or short vector in range.
pub fn direction(vector: Vector) -> Vector? { (vector / vector.max_abs_component()).normalize() }

pub fn shorter(one: Vector, other: Vector) -> Vector {
  if one.length_squared() <= other.length_squared() { one } else { other }
}

// Points to the side from which the corners run counterclockwise, and is twice as long as their
// triangle's area. The step to c gives the same product from a or from b, but for rounding. The
// shorter one is used, since from the far end of a needle, the other two corners look the same.
pub fn area_vector(a: Vector, b: Vector, c: Vector) -> Vector {
  (b - a).cross(shorter(c - a, c - b))
}

// Whether the two normals are at more than a right angle.
pub fn Point.opposes(self, other: Point) -> Bool {
  claim if direction(@normal) is not none and direction(other.normal) is not none {
    result or @is_within_right_angle(other)
  }

  unit = direction(@normal) else return false
  found = cosine(unit, other.normal) else return false
  proof cosine_is_close(@normal, other.normal, found)
  found < -right_angle_slack
}

// The rule behind that check, in the separate formula that the rule for faces uses.
pub spec fn Point.is_within_right_angle(self, other: Point) -> Bool {
  cosine_between(@normal, other.normal) >= -1.001e-6
}

pub fn Face.has_corner(self, point: Int) -> Bool { @a == point or @b == point or @c == point }

// Whether the face runs along this edge, in this direction.
pub fn Face.has_edge(self, from: Int, to: Int) -> Bool {
  (@a == from and @b == to) or (@b == from and @c == to) or (@c == from and @a == to)
}

// Whether the corners are three different points of a list that has this size.
pub fn Face.is_within(self, point_count: Int) -> Bool {
  0 <= @a < point_count
    and 0 <= @b < point_count
    and 0 <= @c < point_count
    and @a != @b
    and @b != @c
    and @c != @a
}

// The rule that no face opposes its points. It's stated apart from the check below, and shares none
// of its arithmetic or constants, so that a slip there can't change the rule too.
pub spec fn Face.is_turned_outward(self, points: [Point]) -> Bool {
  if not (0 <= @a < points.size and 0 <= @b < points.size and 0 <= @c < points.size) {
    return false
  }

  (a, b, c) = (points[@a], points[@b], points[@c])
  (is_widest(a, b, c) and is_outward_at(a, b, c))
    or (is_widest(b, c, a) and is_outward_at(b, c, a))
    or (is_widest(c, a, b) and is_outward_at(c, a, b))
}

// Whether the corner is across from a longest side, where rounding matters least.
spec fn is_widest(before: Point, corner: Point, after: Point) -> Bool {
  across = span(before.position - after.position)
  not (across < span(corner.position - before.position)
    or across < span(after.position - corner.position))
}

// Whether the outside at the corner is at no more than a right angle to any of the three normals,
// and at less than that to one of them. A cosine within about a millionth of 0 is a right angle.
spec fn is_outward_at(before: Point, corner: Point, after: Point) -> Bool {
  opaque

  outside = (corner.position - before.position).cross(after.position - corner.position)
  first = cosine_between(outside, before.normal)
  second = cosine_between(outside, corner.normal)
  third = cosine_between(outside, after.normal)
  (first >= -1.001e-6 and second >= -1.001e-6 and third >= -1.001e-6)
    and (first > 0.999e-6 or second > 0.999e-6 or third > 0.999e-6)
}

// The textbook formula, on vectors that are first scaled so that their squares can't overflow.
spec fn cosine_between(one: Vector, other: Vector) -> F64 {
  opaque

  (u, v) = (one / span(one), other / span(other))
  u.dot(v) / (u.length() * v.length())
}

spec fn span(vector: Vector) -> F64 {
  opaque

  max(max(vector.x.abs(), vector.y.abs()), vector.z.abs())
}

// Whether the face has an area, none of its points faces away from it, and at least one faces its
// way.
pub fn Face.agrees_with(self, points: [Point]) -> Bool {
  claim if result { @is_within(points.size) and @is_turned_outward(points) }

  if not @is_within(points.size) { return false }
  (a, b, c) = (points[@a], points[@b], points[@c])

  // The outside is taken from the two shorter sides. From a corner that's far from the other two,
  // both sides look the same once they're rounded.
  (ab, bc, ca) = (side_size(a, b), side_size(b, c), side_size(c, a))
  if ca < ab or ca < bc {
    if ab < bc { agrees_at(c, a, b) } else { agrees_at(b, c, a) }
  } else {
    agrees_at(a, b, c)
  }
}

fn side_size(from: Point, to: Point) -> F64 {
  claim identical(result, span(to.position - from.position))

  (to.position - from.position).max_abs_component()
}

fn agrees_at(before: Point, corner: Point, after: Point) -> Bool {
  claim if result { is_outward_at(before, corner, after) }

  product = (corner.position - before.position).cross(after.position - corner.position)
  least = least_bend * side_size(before, corner) * side_size(corner, after)
  if product.max_abs_component() < least { return false }

  outward = direction(product) else return false
  first = cosine(outward, before.normal) else return false
  second = cosine(outward, corner.normal) else return false
  third = cosine(outward, after.normal) else return false
  proof cosine_is_close(product, before.normal, first)
  proof cosine_is_close(product, corner.normal, second)
  proof cosine_is_close(product, after.normal, third)
  min(first, min(second, third)) >= -right_angle_slack
    and max(first, max(second, third)) > right_angle_slack
}

fn cosine(unit: Vector, other: Vector) -> F64? { unit.dot(try direction(other)) }
