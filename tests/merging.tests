// Checks which points a merging distance leaves out, using only what a caller can see.

import random
import vectors { Vec3, vec3 }
import ../ballpivot {
  BadDistance, Face, FewestFaces, MergingDistance, Point, Reconstruction, Surface, reconstruct,
}
import ../shapes { facing_up, grid, up }
import ../surfaces { from_lowest, hole_sizes }

fn merged(points: [Point], distance: F64) -> Reconstruction {
  Reconstruction.new(points, MergingDistance(distance))
}

fn moved(points: [Point], offset: Vec3<F64>) -> List<Point> {
  points.map(point => Point { ..point, position: point.position + offset })
}

test "a grid that was scanned twice merges into its first scan" {
  points = grid(10) + moved(grid(10), vec3(0.001, 0.0005, 0.0002))
  second_scan = List.filled_by(100, i => 100 + i)
  var work = merged(points, 0.01)
  expect work.spacing() == 1.0 and work.left_out() == second_scan
  for radius in [2.0, 4.0, 8.0] { work.roll(radius) }
  surface = work.surface()
  expect surface.faces.size == 162 and hole_sizes(surface) == [36]
  expect surface.unreached == second_scan and work.left_out() == second_scan
  expect reconstruct(points, [2.0, 4.0, 8.0], MergingDistance(0.01)) == surface

  unmerged = Reconstruction.new(points)
  expect unmerged.spacing() is some(spacing) and (spacing - 0.00114).abs() < 0.000005
  expect unmerged.left_out().is_empty()
}

test "a point is kept if the only earlier one that's near enough was left out" {
  var work = merged([0.0, 0.5, 1.0, 1.25].map(x => facing_up(x, 0.0)), 0.5)
  work.roll(1.0)
  expect work.left_out() == [1, 3] and work.spacing() == 1.0
  expect work.surface().unreached == [0, 1, 2, 3]
}

test "merging thins a dense scan" {
  points = grid(37).map(point => Point { ..point, position: point.position / 4.0 })
  var work = merged(points, 0.95)
  expect kept_points(points, work.left_out()) == grid(10) and work.spacing() == 1.0
  work.roll(0.75)
  expect work.surface().faces.size == 162 and hole_sizes(work.surface()) == [36]
}

test "a thin plate keeps both sides" {
  points = grid(10) + moved(grid(10), up * -0.1).map(point => Point { ..point, normal: -up })
  surface = reconstruct(points, [1.0], MergingDistance(0.5))
  expect merged(points, 0.5).left_out().is_empty()
  expect surface.faces.size == 324 and hole_sizes(surface) == [36, 36]
}

test "a point that's left out doesn't stop the ball" {
  points = [
    facing_up(0.0, 0.0),
    facing_up(1.0, 0.0),
    facing_up(0.0, 1.0),
    facing_up(0.1, 0.1, 0.05),
  ]
  [face] = reconstruct(points, [1.0], MergingDistance(0.2)).faces else panic("there's one face")
  expect face.has_edge(0, 1) and face.has_edge(1, 2)
  expect merged(points, 0.2).left_out() == [3]

  zero = each(0.0, -0.0)
  expect reconstruct(points, [1.0], MergingDistance(zero)).faces.size == 3
  expect reconstruct(points, [1.0], MergingDistance(zero)) == reconstruct(points, [1.0])
  expect merged(points, zero).left_out().is_empty()
}

test "a distance that's negative or isn't finite is refused, by name" {
  distance = each(-1.0, -1e-320, 0.0 / 0.0, F64.infinity(), -F64.infinity())
  expect merged(grid(10), distance) fails BadDistance { .. }
  _ = reconstruct(grid(10), [1.0], MergingDistance(distance)) catch e {
    expect "{e}" == "the merging distance {distance} isn't a finite number of 0 or more"
    return
  }

  panic("the distance was accepted")
}

test "a huge merging distance keeps only the first point" {
  var work = merged(grid(10), each(1e300, F64.max_value()))
  work.roll(1.0)
  expect work.left_out() == List.filled_by(99, i => 1 + i)
  expect work.surface().faces.is_empty() and work.spacing() is none
}

test "normals oppose from a millionth of a radian past a right angle, whatever their lengths" {
  first = Point { position: Vec3<F64>.zero(), normal: up * each(1e-300, 1.0, 1e300) }
  (dip, left_out) = each((0.0, 1), (0.9e-6, 1), (1.1e-6, 0))
  second = Point { position: up, normal: vec3(1.0, 0.0, -dip) * each(1e-300, 1.0, 1e300) }
  expect merged([first, second], 1.0).left_out().size == left_out
}

test "a repeat is left out even if it opposes the point that it repeats" {
  points = [facing_up(1.0, 0.0), Point { ..facing_up(each(1.0, 1.0 + 5e-15), 0.0), normal: -up }]
  expect merged(points, each(0.0, 1e-20, 0.5)).left_out() == [1]
}

test "a list that's given twice rolls the very same faces and hole" {
  xs = [2.47, 1.96, 2.27, 2.2, 0.45, 0.04, 0.93, 2.79, 1.17, 1.88]
  ys = [2.33, 0.97, 3.12, 0.74, 0.09, 0.22, 1.6, 0.85, 1.18, 2.2]
  zs = [0.24, 0.57, 0.84, 0.88, 0.16, -0.41, -0.12, -0.8, -0.3, 0.02]
  points = shapes.in_space(xs, ys, zs)
  once = reconstruct(points, [0.7, 1.0])
  expect once.faces.size == 8 and from_lowest(once.holes) == [[0, 3, 1, 4, 5, 6, 9, 2]]

  twice = reconstruct(points + points, [0.7, 1.0])
  expect twice.faces == once.faces and twice.holes == once.holes
  expect Reconstruction.new(points + points).left_out() == List.filled_by(10, i => 10 + i)
}

test "a grid keeps the very same faces when a second scan is merged into it" {
  points = grid(10) + moved(grid(10), vec3(0.001, 0.0, 0.0))
  faces = reconstruct(points, [0.75], MergingDistance(0.01)).faces
  expect faces.size == 162 and faces == reconstruct(grid(10), [0.75]).faces
}

// A caller may list what these can fail with, and take a Surface apart, so neither list may grow.
fn face_count(points: [Point]) -> Size fails ballpivot.BadPoint | ballpivot.BadRadius {
  _ = Reconstruction.new(points)
  Surface { faces, holes: _, unreached: _ } = reconstruct(points, [1.0])
  faces.size
}

test "a caller that doesn't merge needn't know of merging" { expect face_count(grid(2)) == 2 }

type Count = Int where 0 <= it <= 120
type Eighths = Int where 0 <= it <= 24

// Everything is a small multiple of a quarter, so nothing is rounded, and there are many repeats,
// right angles, and points that are exactly the distance apart.
fn lattice(count: Count, seed: u32) -> List<Point> {
  var rng = random.new(u64(seed))
  List.filled_by(count, _ => Point {
    position: Vec3<F64>.zero().map(_ => F64(rng.below(6)) / 4.0),
    normal: vec3(F64(rng.below(3) - 1), F64(rng.below(3) - 1), F64(2 * rng.below(2) - 1)),
  })
}

fn are_close(one: Point, other: Point, distance: F64) -> Bool {
  (one.position - other.position).length() <= distance
}

fn plain_left_out(points: [Point], distance: F64) -> List<Int> {
  var kept = List<Point>(), left_out = List<Int>()
  for index, point in points {
    is_left_out = kept.any(earlier => {
      earlier.position == point.position
        or (are_close(earlier, point, distance) and earlier.normal.dot(point.normal) >= 0.0)
    })

    if is_left_out { left_out.push(index) } else { kept.push(point) }
  }

  left_out
}

test "the points that are left out are those that a plain scan leaves out" (
  count: Count,
  seed: u32,
  eighths: Eighths,
) {
  (points, distance) = (lattice(count, seed), F64(eighths) / 8.0)
  expect merged(points, distance).left_out() == plain_left_out(points, distance)
}

fn kept_points(points: [Point], left_out: [Int]) -> List<Point> {
  List.filled_by(points.size, i => i).filter(i => not left_out.has(i)).map(i => points[i])
}

type Digits = Int where -90 <= it <= 90

test "no two kept points are within the distance unless they oppose, at any scale" (
  count: Count,
  seed: u32,
  digits: Digits,
) {
  var rng = random.new(u64(seed))
  scale = F64(10.0).powi(digits)
  points = List.filled_by(count, _ => Point {
    position: Vec3<F64>.zero().map(_ => rng.normal() * scale),
    normal: Vec3<F64>.zero().map(_ => rng.normal()),
  })

  distance = 2.0 * rng.float() * scale
  work = merged(points, distance)
  kept = kept_points(points, work.left_out())
  for at, one in kept {
    for other in kept[..at] {
      expect not are_close(one, other, distance) or one.normal.dot(other.normal) < 0.0
    }
  }

  expect work.spacing() == Reconstruction.new(kept).spacing()
}

test "a sphere that was scanned twice closes, with the distance and radii that README.md advises" (
  seed: u32,
) {
  points = shapes.doubled_sphere(200, seed, 1e-4)
  offset = Reconstruction.new(points).spacing() else panic("a sphere has many positions")
  var work = merged(points, 5.0 * offset)
  spacing = work.spacing() else panic("many of them are kept")
  for factor in [2.0, 4.0, 8.0, 16.0] { work.roll(factor * spacing) }
  surface = work.surface()
  expect surface.holes.is_empty() and surface.unreached == work.left_out()
  expect surface.faces.size == 2 * (400 - surface.unreached.size) - 4
  expect surface.unreached.size >= 200
}

type Roughness = Int where 0 <= it <= 4

// Puts copies of some of the points anywhere after them. Each is moved by up to `jitter` along x.
// Returns the longer list, and where each of the points is in it.
fn with_copies(points: [Point], jitter: F64, edit rng: random.Rng) -> (List<Point>, List<Int>) {
  var all = List<Point>(), places = List<Int>()
  for at, point in points {
    places.push(all.size)
    all.push(point)
    for _ in 0..rng.below(3) {
      all += moved([points[rng.below(at + 1)]], vec3(jitter * rng.float(), 0.0, 0.0))
    }
  }

  (all, places)
}

fn expect_renumbered(surface: Surface, original: Surface, places: [Int]) {
  expect surface.faces
    == original.faces.map(face => Face { a: places[face.a], b: places[face.b], c: places[face.c] })
  expect surface.holes == original.holes.map(border => border.map(point => places[point]))
}

// A flat grid is all ties, and on a rough one it matters where the ball starts.
test "the points that are left out change no face and no hole, wherever they stand in the list" (
  roughness: Roughness,
  seed: u32,
  is_merged: Bool,
) {
  var rng = random.new(u64(seed))
  kept = grid(8).filter(_ => rng.below(8) > 0).map(point => Point {
    ..point,
    position: point.position
      + vec3(rng.float(), rng.float(), 2.0 * rng.normal()) * F64(roughness) / 10.0,
  })

  distance = if is_merged { 0.01 } else { 0.0 }
  (points, places) = with_copies(kept, distance / 2.0, edit rng)
  var alone = merged(kept, 0.0), work = merged(points, distance)
  expect kept_points(points, work.left_out()) == kept
  for radius in [0.75, 1.0] {
    alone.roll(radius)
    work.roll(radius)
    expect_renumbered(work.surface(), alone.surface(), places)
  }

  closed = work.closed_surface(20, true, FewestFaces(4))
  expected = alone.closed_surface(20, true, FewestFaces(4))
  expect_renumbered(closed.surface, expected.surface, places)
  expect closed.added == expected.added
  expect closed.given_up == expected.given_up.map(point => places[point])
}
