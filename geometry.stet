// Points, triangles, and the rule for which way a triangle may face.

import vectors { Vec3 }

pub type Vector = Vec3<F64>

// A sample of an object's surface. The normal points out of the object, and may have any length.
pub data Point { position: Vector, normal: Vector }

// A triangle, as three indexes into the list of points. They run counterclockwise when the triangle
// is seen from outside.
pub data Face { a: Int, b: Int, c: Int }

// A cosine within this much of 0 is a right angle. Without it, rounding would decide whether the
// side of a tilted box may use the points on its edges.
const right_angle_slack = 1e-6

// Two sides that bend by less than about this many radians count as a line. With less, rounding
// could turn the face's outside by more than the slack above.
const least_bend = 1e-8

// Returns the vector scaled to a length of 1, or none if it's zero or isn't finite. The division
// keeps the square of a very long or short vector in range.
pub fn direction(vector: Vector) -> Vector? { (vector / vector.max_abs_component()).normalize() }

pub fn Face.has_corner(self, point: Int) -> Bool { @a == point or @b == point or @c == point }

// Whether the face runs along this edge, in this direction.
pub fn Face.has_edge(self, from: Int, to: Int) -> Bool {
  (@a == from and @b == to) or (@b == from and @c == to) or (@c == from and @a == to)
}

// Whether the corners are three different points of a list that has this size.
pub fn Face.is_within(self, point_count: Int) -> Bool {
  0 <= @a < point_count
    and 0 <= @b < point_count
    and 0 <= @c < point_count
    and @a != @b
    and @b != @c
    and @c != @a
}

// Whether the face has an area, none of its points faces away from it, and at least one faces its
// way.
pub fn Face.agrees_with(self, points: [Point]) -> Bool {
  if not @is_within(points.size) { return false }
  (a, b, c) = (points[@a], points[@b], points[@c])
  outward = outside_of(a.position, b.position, c.position) else return false
  at_a = cosine(outward, a.normal) else return false
  at_b = cosine(outward, b.normal) else return false
  at_c = cosine(outward, c.normal) else return false
  min(at_a, min(at_b, at_c)) >= -right_angle_slack
    and max(at_a, max(at_b, at_c)) > right_angle_slack
}

// Returns the direction from which a, b and c run counterclockwise, or none if they're in a line.
//
// It's taken from the two shorter sides. From a corner that's far from the other two, both sides
// look the same once they're rounded.
fn outside_of(a: Vector, b: Vector, c: Vector) -> Vector? {
  (ab, bc, ca) = (b - a, c - b, a - c)
  if ca.max_abs_component() >= max(ab.max_abs_component(), bc.max_abs_component()) {
    square_to(ab, bc)
  } else if ab.max_abs_component() >= bc.max_abs_component() {
    square_to(bc, ca)
  } else {
    square_to(ca, ab)
  }
}

fn square_to(first: Vector, second: Vector) -> Vector? {
  product = first.cross(second)
  least = least_bend * first.max_abs_component() * second.max_abs_component()
  if product.max_abs_component() < least { none } else { direction(product) }
}

fn cosine(unit: Vector, other: Vector) -> F64? { unit.dot(try direction(other)) }
