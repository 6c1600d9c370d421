// Checks the rules in NOTES.md on awkward clouds, using only what a caller can see.

import math { tau }
import random
import vectors { Vec3, vec3 }
import ../ballpivot { Face, MergingDistance, Point, Reconstruction, Surface, reconstruct }
import ../exact
import ../plain
import ../shapes { Scan, Shape, extreme_cloud }
import ../surfaces {
  corners, edges_around, edges_of, expect_holes_match_missing_edges, hole_sizes, in_no_face,
  outside,
}

type Count = Int where 0 <= it <= 50
type Tenths = Int where 3 <= it <= 25
type Twentieths = Int where 0 <= it <= 12
type Radii = List<Tenths> where 1 <= it.size <= 4

const scan = Scan.for_rolling

fn in_units(radii: [Tenths]) -> List<F64> { radii.map(tenths => F64(tenths) / 10.0) }

// Each cloud is tried with no merging, and with this distance.
fn each_merging(distance: Twentieths) -> MergingDistance {
  MergingDistance(each(0.0, F64(distance) / 20.0))
}

// The least cosine between the face's outward direction and a corner's normal.
fn agreement(points: [Point], face: Face) -> F64 {
  outward = outside(points, face)
  cosines = corners(face)
    .map(i => outward.dot(points[i].normal) / outward.length() / points[i].normal.length())
  cosines.min() else panic("a face has corners")
}

test "faces are sound, and all that's missing is reported" (
  shape: Shape,
  count: Count,
  seed: u32,
  radii: Radii,
  distance: Twentieths,
) {
  (points, merging) = (scan.sample(shape, count, seed), each_merging(distance))
  surface = reconstruct(points, in_units(radii), merging)
  edges = edges_of(surface.faces)
  expect Set.of(edges).size == edges.size
  expect surface.faces.all(face => agreement(points, face) >= -1e-6)

  expect_holes_match_missing_edges(surface)
  expect surface.holes.all(border => border.size >= 3 and Set.of(border).size == border.size)

  expect surface.unreached == in_no_face(points, surface.faces)
  expect Reconstruction.new(points, merging).left_out().all(point => surface.unreached.has(point))
}

// A point that's left out is put far from the rest, where the plain ball can't meet it.
fn kept_positions(points: [Point], merging: MergingDistance) -> List<Vec3<F64>> {
  var positions = points.map(point => point.position)
  for point in Reconstruction.new(points, merging).left_out() { positions[point].x += 1e3 }
  positions
}

test "each radius only adds faces, and can rest on each" (
  shape: Shape,
  count: Count,
  seed: u32,
  radii: Radii,
  distance: Twentieths,
) {
  (points, merging) = (scan.sample(shape, count, seed), each_merging(distance))
  positions = kept_positions(points, merging)
  var earlier = List<Face>()
  for at, radius in in_units(radii) {
    faces = reconstruct(points, in_units(radii[..at + 1]), merging).faces
    expect faces.starts_with(earlier)

    // Breaking ties lets the ball overlap a point by a few millionths of its size.
    for face in faces[earlier.size..] {
      expect any size in [radius, radius * 1.00001] {
        plain.clearance(positions, face.a, face.b, face.c, size) >= -2e-5 * radius
      }
    }

    earlier = faces
  }
}

// Whether the point has faces, and each of its edges has two.
fn is_surrounded(edges: Set<(Int, Int)>, point: Int) -> Bool {
  own = edges.keys().filter(((from, to)) => from == point or to == point)
  not own.is_empty() and own.all(((from, to)) => edges.has((to, from)))
}

test "a face joins an open edge or starts on unreached points, and uses no surrounded one" (
  shape: Shape,
  count: Count,
  seed: u32,
  radii: Radii,
) {
  var edges = Set<(Int, Int)>(), reached = Set<Int>()
  for face in reconstruct(scan.sample(shape, count, seed), in_units(radii)).faces {
    own_edges = edges_around(corners(face))
    expect own_edges.any(((from, to)) => edges.has((to, from)))
      or corners(face).all(point => not reached.has(point))
    expect corners(face).all(point => not is_surrounded(edges, point))
    edges.extend(own_edges)
    reached.extend(corners(face))
  }
}

test "no two faces of a flat lattice overlap" (count: Count, seed: u32, radii: Radii) {
  points = scan.sample(:flat_lattice, count, seed)
  faces = reconstruct(shapes.tilted(points), in_units(radii)).faces

  // Two triangles in a plane are apart if one of them has an edge with all of the other beyond it.
  for i, one in faces {
    for other in faces[..i] {
      expect is_beyond(points, one, other) or is_beyond(points, other, one)
    }
  }
}

fn is_beyond(points: [Point], one: Face, other: Face) -> Bool {
  edges_around(corners(one)).any(((from, to)) => {
    start = points[from].position
    corners(other)
      .all(i => (points[to].position - start).cross(points[i].position - start).z <= 0.0)
  })
}

// Each gap between two rows or columns is 2 to the minus this.
type Fineness = Int where 0 <= it <= 36
type Gaps = List<Fineness> where 1 <= it.size <= 5
type Doublings = Int where 0 <= it <= 60

fn offsets(gaps: [Fineness]) -> List<F64> {
  var found: List<F64> = [0.0]
  for at, gap in gaps { found.push(found[at] + F64(1.0).ldexp(-gap)) }
  found
}

test "any ball that fits a flat grid's cells covers it once, however uneven its gaps" (
  columns: Gaps,
  rows: Gaps,
  doublings: Doublings,
  is_tilted: Bool,
) {
  // The axes are whole numbers, so no coordinate is rounded, and the grid is exactly flat.
  (right, ahead) = if is_tilted {
    (vec3(2.0, 3.0, 6.0), vec3(3.0, -6.0, 2.0))
  } else {
    (vec3(7.0, 0.0, 0.0), vec3(0.0, 7.0, 0.0))
  }

  normal = right.cross(ahead)
  grid = offsets(rows)
    .flat_map(y => offsets(columns).map(x => Point { position: right * x + ahead * y, normal }))

  // The stray makes the cloud so large that the ball isn't limited.
  stray = Point { position: normal * -1e20, normal }
  surface = reconstruct(grid + [stray], [F64(5.0).ldexp(doublings)])
  expect surface.faces.size == 2 * columns.size * rows.size
  expect hole_sizes(surface) == [2 * (columns.size + rows.size)]
  expect surface.unreached == [grid.size]
}

type Digits = Int where 0 <= it <= 99

test "a row of points is joined to one beside it, however far off, and in any order" (
  digits: Digits,
  seed: u32,
) {
  var rng = random.new(u64(seed))
  (distance, bearing) = (F64(10.0).powi(digits), rng.float())
  var points = List.filled_by(5, i => shapes.facing_up(F64(i), -F64(i)))
  points.push(shapes.facing_up(distance, distance * bearing))
  rng.shuffle(edit points)
  surface = reconstruct(points, [1e300])
  expect surface.faces.size == 4 and surface.holes.size == 1
}

fn expect_no_overlaps(points: [Point], faces: [Face]) {
  triangles = faces.map(face => surfaces.positions(points, face))
  for i, one in triangles {
    for other in triangles[..i] { expect not plain.overlap(one, other) }
  }
}

test "no two faces cross or overlap, whatever the cloud's shape" (
  shape: Shape,
  count: Count,
  seed: u32,
  radii: Radii,
  is_tilted: Bool,
) {
  // Positions are rounded to 64ths, so that the check for an overlap is exact.
  points = shapes.rounded(scan.sample(shape, count, seed), 6)
  given = if is_tilted { shapes.tilted(points) } else { points }
  expect_no_overlaps(points, reconstruct(given, in_units(radii) + [1e300]).faces)
}

// The radii are those at which a ball just fits a square, a cube or another ring of the lattice.
test "no two faces cross where the balls fit a lattice exactly, and its points face every way" (
  count: Count,
  seed: u32,
  is_tilted: Bool,
) {
  var rng = random.new(u64(seed))
  points = scan.sample(:solid_lattice, count, seed)
    .map(point => Point { ..point, normal: vec3(rng.normal(), rng.normal(), rng.normal()) })
  given = if is_tilted { shapes.tilted(points) } else { points }
  radii = [2.0, 3.0, 4.0, 5.0, 6.0, 8.0, 9.0, 10.0, 11.0].map(square => F64(square).sqrt() / 4.0)
  expect_no_overlaps(points, reconstruct(given, radii).faces)
}

test "no ball could still rest on three unreached points" (count: Count, seed: u32, radii: Radii) {
  points = scan.sample(each(Shape.rough_sphere, Shape.jumble), count, seed)
  positions = points.map(point => point.position)
  left = reconstruct(points, in_units(radii)).unreached
  for at, a in left {
    for b in left[at + 1..] {
      for c in left[at + 1..] {
        if b == c or agreement(points, Face { a, b, c }) < 1e-4 { continue }
        expect in_units(radii).all(radius => plain.clearance(positions, a, b, c, radius) < 1e-4)
      }
    }
  }
}

// Returns the point that a ball touches first as it rolls off the face, over its edge from a to b.
fn first_touched(positions: [Vec3<F64>], face: Face, radius: F64) -> Int? {
  (a, b) = (positions[face.a], positions[face.b])
  (middle, axis) = ((a + b) / 2.0, (b - a) / (b - a).length())
  start = (try plain.resting_center(a, b, positions[face.c], radius)) - middle
  var touches = List<(F64, Int)>()
  for index, position in positions {
    if index == face.a or index == face.b { continue }
    center = plain.resting_center(b, a, position, radius) else continue
    touches.push((angle_around(axis, start, center - middle), index))
  }

  (try touches.min_by(touch => touch.0)).1
}

// The same for a ball that may not rest on the face. It starts in the face's plane, on the face's
// side of the edge, and only counts a touch where it's empty.
fn first_empty_touch(positions: [Vec3<F64>], face: Face, radius: F64) -> Int? {
  (a, b) = (positions[face.a], positions[face.b])
  (middle, axis) = ((a + b) / 2.0, (b - a) / (b - a).length())
  start = axis.cross(positions[face.c] - a).cross(axis)
  var touches = List<(F64, Int)>()
  for index, position in positions {
    if index == face.a or index == face.b { continue }
    center = plain.resting_center(b, a, position, radius) else continue
    if plain.clearance(positions, face.b, face.a, index, radius) < 0.0 { continue }
    touches.push((angle_around(axis, start, center - middle), index))
  }

  (try touches.min_by(touch => touch.0)).1
}

fn angle_around(axis: Vec3<F64>, from: Vec3<F64>, to: Vec3<F64>) -> F64 {
  angle = from.cross(to).dot(axis).atan2(from.dot(to))
  if angle < 0.0 { angle + tau } else { angle }
}

// Expects that each open edge leads nowhere, or to a face that would break a rule. `touched` is
// given the edge's face, turned so that the edge runs from a to b.
fn expect_dead_ends(points: [Point], surface: Surface, touched: fn(Face) -> Int?) {
  edges = Set.of(edges_of(surface.faces))
  for face in surface.faces {
    for (a, b, c) in [
      (face.a, face.b, face.c),
      (face.b, face.c, face.a),
      (face.c, face.a, face.b),
    ] {
      if edges.has((b, a)) { continue }
      next = touched(Face { a, b, c }) else continue
      is_enclosed =
        not surface.unreached.has(next) and not surface.holes.any(border => border.has(next))
      is_taken = edges.has((a, next)) or edges.has((next, b))
      expect is_enclosed or is_taken or agreement(points, Face { a: b, b: a, c: next }) < 0.0
    }
  }
}

fn expect_no_way_on(points: [Point], radius: F64) {
  positions = points.map(point => point.position)
  surface = reconstruct(points, [radius])
  expect_dead_ends(points, surface, face => first_touched(positions, face, radius))
}

test "an edge is only left open if the next face would break a rule" (
  count: Count,
  seed: u32,
  tenths: Tenths,
) {
  expect_no_way_on(
    scan.sample(each(Shape.rough_sphere, Shape.jumble), count, seed),
    F64(tenths) / 10.0,
  )
}

// Returns how many faces the later radii added.
fn expect_no_way_on_after_each(points: [Point], radii: [F64], merging: MergingDistance) -> Int {
  positions = kept_positions(points, merging)
  for at, radius in radii {
    surface = reconstruct(points, radii[..at + 1], merging)
    expect_dead_ends(points, surface, face => first_empty_touch(positions, face, radius))
  }

  reconstruct(points, radii, merging).faces.size
    - reconstruct(points, radii[..1], merging).faces.size
}

test "after each later ball, an edge is only left open if the next face would break a rule" (
  count: Count,
  seed: u32,
  radii: Radii,
  distance: Twentieths,
) {
  points = scan.sample(each(Shape.rough_sphere, Shape.jumble), count, seed)
  _ = expect_no_way_on_after_each(points, in_units(radii), each_merging(distance))
}

test "where later balls add faces, an edge is only left open if the next would break a rule" {
  points = scan.sample(each(Shape.rough_sphere, Shape.jumble), 50, u32(each(0..4)))
  expect expect_no_way_on_after_each(points, [0.35, 0.5, 0.8, 1.5], each_merging(6)) > 0
}

// Expects that each face which joins an earlier one is where the ball first stops, as it rolls off
// one of those.
fn expect_first_touches(points: [Point], radii: [F64]) {
  positions = points.map(point => point.position)
  var behind = Map<(Int, Int), Int>(), made = 0
  for at, radius in radii {
    faces = reconstruct(points, radii[..at + 1]).faces
    for face in faces[made..] {
      turns = [(face.a, face.b, face.c), (face.b, face.c, face.a), (face.c, face.a, face.b)]
      joined = turns.filter(((a, b, _)) => behind.has((b, a)))
      expect joined.is_empty() or joined.any(((a, b, c)) => {
        first_empty_touch(positions, Face { a: b, b: a, c: behind[(b, a)] }, radius) == c
      })

      for (a, b, c) in turns { behind[(a, b)] = c }
    }

    made = faces.size
  }
}

test "the ball never rolls on through a point that it can't use" (
  count: Count,
  seed: u32,
  radii: Radii,
) {
  expect_first_touches(
    scan.sample(each(Shape.rough_sphere, Shape.jumble), count, seed),
    in_units(radii),
  )
}

test "on crowded clouds, the ball never rolls on through a point that it can't use" {
  points = scan.sample(each(Shape.rough_sphere, Shape.jumble), 50, u32(each(0..50)))
  expect_first_touches(points, [0.35, 0.5, 0.8, 1.5])
}

// Such a sphere doesn't always close. A needle can oppose its points, or stand up like a fin.
test "among needle-thin faces, an edge is only left open if the next face would break a rule" (
  seed: u32,
) {
  expect_no_way_on(shapes.doubled_sphere(60, seed, each(1e-9, 1e-7)), 2.0)
}

test "at a steep needle or a fin, an edge is only left open if the next face would break a rule" {
  expect_no_way_on(shapes.doubled_sphere(60, each(3829800095, 3921017601), 1e-9), 2.0)
}

const extreme_radii = [1e-320, 1e-99, 1.0, 1e15, 1e100, F64.max_value()]

test "rolling at extreme coordinates reports each missing edge" (count: Count, seed: u32) {
  set_time_limit(120s)
  expect_holes_match_missing_edges(reconstruct(extreme_cloud(count, seed), extreme_radii))
}

// A cosine of -1e-6 counts as a right angle, and the rest is room for rounding.
fn expect_no_face_opposes(points: [Point], radii: [F64]) {
  for face in reconstruct(points, radii).faces {
    (a, b, c) = (points[face.a].position, points[face.b].position, points[face.c].position)
    for i in corners(face) {
      cosine = exact.cosine(a, b, c, points[i].normal) else panic("a face has an area")
      expect cosine >= -1.1e-6
    }
  }
}

test "no face opposes its points in exact arithmetic, at extreme coordinates" (
  count: Count,
  seed: u32,
) {
  set_time_limit(120s)
  expect_no_face_opposes(extreme_cloud(count, seed), extreme_radii)
}

test "no face opposes its points on the five extreme points where one once did" {
  expect_no_face_opposes(extreme_cloud(5, 0), extreme_radii)
}

test "no face opposes its points in exact arithmetic, where points nearly coincide" (seed: u32) {
  expect_no_face_opposes(shapes.doubled_sphere(20, seed, each(1e-13, 1e-9)), [2.0])
}
