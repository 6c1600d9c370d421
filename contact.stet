// Decides whether two faces meet anywhere but at the points and the edge that they share.
//
// They're only taken to be apart if that's clear, whatever rounding has done to their coordinates.
// Exact arithmetic would be the wrong tool: on a tilted sheet, it would find room for one face a
// hair above another.

import ./bounds { Bounds }
import ./geometry { Face, Point, Vector }

// How far off a coordinate may be, as a share of its size. That's also several times the error of
// the formulas below, which have fewer than 10 roundings of 1.1e-16 each.
const rounding = 1e-14

// A product that's smaller than this may have lost its digits.
const underflow = 1e-307

// A face, with its place in space.
pub type Triangle {
  pub readonly face: Face,
  pub readonly bounds: Bounds,
  a: Vector,
  b: Vector,
  c: Vector,
}

pub fn Triangle.of(face: Face, points: [Point]) -> Triangle {
  require face.is_within(points.size)

  (a, b, c) = (points[face.a].position, points[face.b].position, points[face.c].position)
  Triangle { face, bounds: bounds_of(a).joined(bounds_of(b)).joined(bounds_of(c)), a, b, c }
}

// Returns a box around all that the position could be, but for rounding.
pub fn bounds_of(position: Vector) -> Bounds {
  blur = position.abs() * rounding
  Bounds { low: position - blur, high: position + blur }
}

// Whether the two cross, overlap or touch, other than at the points and the edge that they share.
pub fn Triangle.collides_with(self, other: Triangle) -> Bool {
  if not @bounds.meets(other.bounds) { return false }
  (one, two) = (@turned_to(other.face), other.turned_to(@face))
  match [@face.a, @face.b, @face.c].count(point => other.face.has_corner(point)) {
    0 => not (one.edges_miss(two) and two.edges_miss(one))
    // If they had more than that point in common, a line from it would run through both until it
    // came to the far edge of one.
    1 => not (one.is_missed_by(two.b, two.c) and two.is_missed_by(one.b, one.c))
    2 => side(one.a, one.b, one.c, two.c) == 0
      and (turn(one.a, one.b, one.c) - turn(one.a, one.b, two.c)).max_abs_component() < 2.0
    else => true
  }
}

type Corners { a: Vector, b: Vector, c: Vector }

// Returns the corners, starting with those that the other face has too.
fn Triangle.turned_to(self, other: Face) -> Corners {
  if other.has_corner(@face.b) and not other.has_corner(@face.a) {
    Corners { a: @b, b: @c, c: @a }
  } else if other.has_corner(@face.c) and not other.has_corner(@face.b) {
    Corners { a: @c, b: @a, c: @b }
  } else {
    Corners { a: @a, b: @b, c: @c }
  }
}

fn Corners.edges_miss(self, other: Corners) -> Bool {
  other.is_missed_by(@a, @b) and other.is_missed_by(@b, @c) and other.is_missed_by(@c, @a)
}

// Whether the segment clearly has no point in the triangle.
fn Corners.is_missed_by(self, from: Vector, to: Vector) -> Bool {
  // A segment in the triangle's plane can be seen to miss it, from along one of the axes.
  if agree(turn(from, to, @a), turn(from, to, @b), turn(from, to, @c)) { return true }
  inward = turn(@a, @b, @c)
  for (start, end) in [(@a, @b), (@b, @c), (@c, @a)] {
    if agree(turn(start, end, from), turn(start, end, to), -inward) { return true }
  }

  // Any other stays on one side of the plane, or goes through it outside the triangle.
  if side(@a, @b, @c, from) * side(@a, @b, @c, to) > 0 { return true }
  passes = [side(from, to, @a, @b), side(from, to, @b, @c), side(from, to, @c, @a)]
  passes.has(1) and passes.has(-1)
}

// Whether three turns clearly go the same way, seen along some axis.
fn agree(first: Vector, second: Vector, third: Vector) -> Bool {
  (first + second + third).max_abs_component() == 3.0
}

// Which way the three positions turn, seen along each axis. Each is 1 or -1, or 0 if it isn't
// clear.
fn turn(a: Vector, b: Vector, c: Vector) -> Vector {
  (u, v) = (Offset.of(a, b), Offset.of(a, c).or_shorter(Offset.of(b, c)))
  product = u.vector.cross(v.vector)
  error = cross_size(u.blur, v.vector) + cross_size(u.vector, v.blur)
  Vector {
    x: F64(clear_sign(product.x, error.x + underflow)),
    y: F64(clear_sign(product.y, error.y + underflow)),
    z: F64(clear_sign(product.z, error.z + underflow)),
  }
}

// Which side of the plane through a, b and c has d. It's 1 or -1, or 0 if it isn't clear.
fn side(a: Vector, b: Vector, c: Vector, d: Vector) -> Sign {
  (u, v) = (Offset.of(a, b), Offset.of(a, c).or_shorter(Offset.of(b, c)))
  w = Offset.of(a, d).or_shorter(Offset.of(b, d)).or_shorter(Offset.of(c, d))
  error = u.blur.dot(cross_size(v.vector, w.vector))
    + v.blur.dot(cross_size(w.vector, u.vector))
    + w.blur.dot(cross_size(u.vector, v.vector))
    + underflow * (1.0 + u.vector.max_abs_component())
  clear_sign(u.vector.dot(v.vector.cross(w.vector)), error)
}

type Sign = Int where -1 <= it <= 1

fn clear_sign(value: F64, error: F64) -> Sign { Int(value > error) - Int(value < -error) }

// The step from one position to another, and how far off each of its parts may be.
type Offset { vector: Vector, blur: Vector }

fn Offset.of(from: Vector, to: Vector) -> Offset {
  Offset { vector: to - from, blur: from.abs().max(to.abs()) * rounding }
}

// A step from any earlier position gives the same turn or side. The shortest has the least error,
// which matters on a needle-thin face.
fn Offset.or_shorter(self, other: Offset) -> Offset {
  if @vector.length_squared() <= other.vector.length_squared() { self } else { other }
}

// The cross product, with each of its terms counted as positive.
fn cross_size(one: Vector, other: Vector) -> Vector {
  (u, v) = (one.abs(), other.abs())
  Vector { x: u.y * v.z + u.z * v.y, y: u.z * v.x + u.x * v.z, z: u.x * v.y + u.y * v.x }
}
