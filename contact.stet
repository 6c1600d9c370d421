// Decides whether two faces meet anywhere but at the points and the edge that they share.
//
// They're only taken to be apart if that's clear, whatever rounding has done to their coordinates.
// Exact arithmetic would be the wrong tool: on a tilted sheet, it would find room for one face a
// hair above another.

import vectors { Axis, Vec2, vec2 }
import ./bounds { Bounds }
import ./geometry { Face, Point, Vector, area_vector }

// How far off a coordinate may be, as a share of its size. That's also several times the error of
// the formulas below, which have fewer than 10 roundings of 1.1e-16 each.
const rounding = 1e-14

// A product that's smaller than this may have lost its digits.
const underflow = 1e-307

// A face, with its place in space.
pub type Triangle { pub readonly face: Face, pub readonly bounds: Bounds, corners: Corners }

pub fn Triangle.of(face: Face, points: [Point]) -> Triangle {
  require face.is_within(points.size)

  (a, b, c) = (points[face.a].position, points[face.b].position, points[face.c].position)
  Triangle { face, bounds: face_bounds(face, points), corners: Corners.of(a, b, c) }
}

// Returns the bounds of the face's triangle, which are much quicker to work out than the rest of
// it.
pub fn face_bounds(face: Face, points: [Point]) -> Bounds {
  require face.is_within(points.size)

  (a, b, c) = (points[face.a].position, points[face.b].position, points[face.c].position)
  bounds_of(a).joined(bounds_of(b)).joined(bounds_of(c))
}

pub fn Triangle.positions(self) -> (Vector, Vector, Vector) { (@corners.a, @corners.b, @corners.c) }

// Returns a box around all that the position could be, but for rounding.
pub fn bounds_of(position: Vector) -> Bounds {
  blur = position.abs() * rounding
  Bounds { low: position - blur, high: position + blur }
}

// Whether the two cross, overlap or touch, other than at the points and the edge that they share.
pub fn Triangle.collides_with(self, other: Triangle) -> Bool {
  if not @bounds.meets(other.bounds) { return false }
  shared = [@face.a, @face.b, @face.c].count(point => other.face.has_corner(point))
  if shared == 3 { return true }
  (one, two) = (@turned_to(other.face), other.turned_to(@face))

  // This settles most pairs, and is much quicker than the rest.
  if one.has_beyond_an_edge(two) or two.has_beyond_an_edge(one) { return false }
  match shared {
    0 => not (one.edges_miss(two) and two.edges_miss(one))
    // If they had more than that point in common, a line from it would run through both until it
    // came to the far edge of one.
    1 => not (one.is_missed_by(two.b, two.c) and two.is_missed_by(one.b, one.c))
    else => side(one.a, one.b, one.c, two.c) == 0
  }
}

// The triangle is best seen along the axis `view`, and from there its corners turn `inward`.
type Corners { a: Vector, b: Vector, c: Vector, view: Axis, inward: Sign }

fn Corners.of(a: Vector, b: Vector, c: Vector) -> Corners {
  view = area_vector(a, b, c).dominant_axis()
  Corners { a, b, c, view, inward: turn(a, b, c, view) }
}

// Returns the corners, starting with those that the other face has too.
fn Triangle.turned_to(self, other: Face) -> Corners {
  Corners { a, b, c, .. } = @corners
  if other.has_corner(@face.b) and not other.has_corner(@face.a) {
    Corners { ..@corners, a: b, b: c, c: a }
  } else if other.has_corner(@face.c) and not other.has_corner(@face.b) {
    Corners { ..@corners, a: c, b: a, c: b }
  } else {
    @corners
  }
}

fn Corners.edges(self) -> [(Vector, Vector); 3] { [(@a, @b), (@b, @c), (@c, @a)] }

// Whether the position is clearly seen to be on the outer side of this edge of the triangle.
fn Corners.is_beyond(self, start: Vector, end: Vector, position: Vector) -> Bool {
  turn(start, end, position, @view) * @inward < 0
}

// Whether all of the other is seen to be beyond one edge, except for that edge's own ends.
fn Corners.has_beyond_an_edge(self, other: Corners) -> Bool {
  @edges().any(((start, end)) => [other.a, other.b, other.c].all(corner => {
    corner == start or corner == end or @is_beyond(start, end, corner)
  }))
}

fn Corners.edges_miss(self, other: Corners) -> Bool {
  @edges().all(((from, to)) => other.is_missed_by(from, to))
}

// Whether the segment clearly has no point in the triangle.
fn Corners.is_missed_by(self, from: Vector, to: Vector) -> Bool {
  // A segment in the triangle's plane can be seen to miss it.
  if [@a, @b, @c].sum(corner => turn(from, to, corner, @view)).abs() == 3 { return true }
  for (start, end) in @edges() {
    if @is_beyond(start, end, from) and @is_beyond(start, end, to) { return true }
  }

  // Any other stays on one side of the plane, or goes through it outside the triangle.
  if side(@a, @b, @c, from) * side(@a, @b, @c, to) > 0 { return true }
  passes = [side(from, to, @a, @b), side(from, to, @b, @c), side(from, to, @c, @a)]
  passes.has(1) and passes.has(-1)
}

// Which way the three positions turn, seen along the axis. It's 1 or -1, or 0 if it isn't clear.
fn turn(a: Vector, b: Vector, c: Vector, view: Axis) -> Sign {
  match view {
    0 => flat_turn(vec2(a.y, a.z), vec2(b.y, b.z), vec2(c.y, c.z))
    1 => flat_turn(a.xz(), b.xz(), c.xz())
    else => flat_turn(a.xy(), b.xy(), c.xy())
  }
}

// This is `side` with one dimension less.
fn flat_turn(a: Vec2<F64>, b: Vec2<F64>, c: Vec2<F64>) -> Sign {
  near = if (c - a).length_squared() <= (c - b).length_squared() { a } else { b }
  (u, v) = (b - a, c - near)
  (u_size, v_size) = (a.abs().max(b.abs()), near.abs().max(c.abs()))
  error = u_size.x * v.y.abs() + u_size.y * v.x.abs() + v_size.x * u.y.abs() + v_size.y * u.x.abs()
  clear_sign(u.cross(v), error * rounding + underflow)
}

// Which side of the plane through a, b and c has d. It's 1 or -1, or 0 if it isn't clear.
fn side(a: Vector, b: Vector, c: Vector, d: Vector) -> Sign {
  (u, v) = (Offset.of(a, b), Offset.of(a, c).or_shorter(Offset.of(b, c)))
  w = Offset.of(a, d).or_shorter(Offset.of(b, d)).or_shorter(Offset.of(c, d))
  error = u.blur.dot(cross_size(v.vector, w.vector))
    + v.blur.dot(cross_size(w.vector, u.vector))
    + w.blur.dot(cross_size(u.vector, v.vector))
    + underflow * (1.0 + u.vector.max_abs_component())
  clear_sign(u.vector.dot(v.vector.cross(w.vector)), error)
}

type Sign = Int where -1 <= it <= 1

fn clear_sign(value: F64, error: F64) -> Sign { Int(value > error) - Int(value < -error) }

// The step from one position to another, and how far off each of its parts may be.
type Offset { vector: Vector, blur: Vector }

fn Offset.of(from: Vector, to: Vector) -> Offset {
  Offset { vector: to - from, blur: from.abs().max(to.abs()) * rounding }
}

// A step from any earlier position gives the same turn or side. The shortest has the least error,
// which matters on a needle-thin face.
fn Offset.or_shorter(self, other: Offset) -> Offset {
  if @vector.length_squared() <= other.vector.length_squared() { self } else { other }
}

// The cross product, with each of its terms counted as positive.
fn cross_size(one: Vector, other: Vector) -> Vector {
  (u, v) = (one.abs(), other.abs())
  Vector { x: u.y * v.z + u.z * v.y, y: u.z * v.x + u.x * v.z, z: u.x * v.y + u.y * v.x }
}
