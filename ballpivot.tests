import math { tau }
import random
import vectors { vec3 }
import ./plain
import ./shapes { facing_up, grid, sphere, tilted, torus }
import ./surfaces { area, canonical, from_lowest, hole_sizes }

fn rolled(points: [Point], radius: F64) -> Surface { reconstruct(points, [radius]) }

const triangle = [facing_up(0.0, 0.0), facing_up(6.0, 0.0), facing_up(0.0, 8.0)]

test "three points make a face if the ball doesn't fall through" {
  expect canonical(rolled(triangle, 5.0).faces) == [[0, 1, 2]]
  expect rolled(triangle, 4.99).faces.is_empty()
  expect rolled(triangle, 4.99).unreached == [0, 1, 2]
}

test "a face turns the way that its points do, and is refused if they disagree" {
  var points = triangle.list()
  points[0].normal.z = -1.0
  expect rolled(points, 6.0).faces.is_empty()
  for edit point in points { point.normal.z = -1.0 }
  expect canonical(rolled(points, 6.0).faces) == [[0, 2, 1]]
}

test "too few points, or points in a line, are all unreached" {
  count = each(0, 1, 2, 9)
  surface = rolled(tilted(List.filled_by(count, i => facing_up(F64(i), 0.0))), each(1.0, 1e300))
  expect surface.faces.is_empty() and surface.unreached == List.filled_by(count, i => i)
}

test "a bad radius is refused" {
  expect rolled(triangle, each(0.0, -1.0, 0.0 / 0.0, F64.infinity())) fails BadRadius { .. }
}

// Returns each triangle that has no other point more than `slack` above it.
fn hull(points: [Point], slack: F64) -> List<List<Int>> {
  positions = points.map(point => point.position)
  var faces = List<List<Int>>()
  for a, corner in positions {
    for b in a + 1..positions.size {
      for c in a + 1..positions.size {
        outward = (positions[b] - corner).cross(positions[c] - corner).normalize() else continue
        if positions.all(other => outward.dot(other - corner) <= slack) { faces.push([a, b, c]) }
      }
    }
  }

  faces
}

// Unless four points all but tie, there are just 2 * 40 - 4 candidates, so this fixes every face.
fn wraps_in_hull(seed: u32) -> Bool {
  points = sphere(40, seed)
  candidates = hull(points, 1e-6)
  surface = rolled(points, 1.5)
  surface.faces.size == 2 * 40 - 4
    and surface.holes.is_empty()
    and canonical(surface.faces).all(face => candidates.has(face))
}

test "a large ball wraps points on a sphere in their convex hull" (seed: u32) {
  expect wraps_in_hull(seed)
}

test "four points that all but tie may take either diagonal" {
  points = sphere(40, 3134318927)
  expect hull(points, 1e-6).size == hull(points, 1e-12).size + 2
  expect wraps_in_hull(3134318927)
}

test "a grid is covered exactly once, though the ball always touches four points" {
  points = if each(false, true) { tilted(grid(12)) } else { grid(12) }
  surface = rolled(points, each(F64(0.5).sqrt(), 1.0, 5.0, 1e300))
  expect surface.faces.size == 2 * 11 * 11
  expect (area(points, surface.faces) - 121.0).abs() < 1e-9
}

test "a ring that the ball touches all at once is covered exactly once" {
  count = each(5..30)
  step = tau / F64(count)
  points =
    tilted(List.filled_by(count, i => facing_up((F64(i) * step).cos(), (F64(i) * step).sin())))
  surface = rolled(points, 1.5)
  expect surface.faces.size == count - 2
  expect (area(points, surface.faces) - F64(count) * step.sin() / 2.0).abs() < 1e-9
}

test "the units and the origin don't matter" {
  (scale, shift) = each((1e-90, 0.0), (1e90, 0.0), (0.01, 6e6))
  points = torus(12)
    .map(point => Point { ..point, position: point.position * scale + vec3(shift, shift, 0.0) })
  expect rolled(points, 0.6 * scale).faces.size == 2 * points.size
}

test "separate objects each get a surface, and strays and repeats are unreached" {
  beside = grid(3).map(point => facing_up(point.position.x + 10.0, point.position.y))
  points = grid(3) + beside + [facing_up(5.0, 50.0)] + grid(2)
  surface = rolled(points, 1.0)
  expect surface.faces.size == 16 and surface.unreached == [18, 19, 20, 21, 22]
  expect Reconstruction.new(points).left_out() == [19, 20, 21, 22]
}

test "the two sides of a plate that's thinner than the ball stay apart" {
  underside =
    grid(5).map(point => Point { position: point.position - shapes.up * 0.1, normal: -shapes.up })
  surface = rolled(grid(5) + underside, 1.0)
  expect surface.faces.count(face => face.a < 25 and face.b < 25 and face.c < 25) == 32
  expect surface.faces.count(face => face.a >= 25 and face.b >= 25 and face.c >= 25) == 32
}

test "an edge stays open if the ball rolls from it onto a point that faces surround" {
  // A triangle stands in the air above the grid's middle point, which is number 4.
  standing = [vec3(0.5, 1.0, 1.6), vec3(1.5, 1.0, 1.6), vec3(1.0, 1.0, 2.4)].map(position => Point {
    position,
    normal: vec3(0.0, -1.0, 0.0),
  })

  points = grid(3) + standing
  expect plain.clearance(points.map(point => point.position), 10, 9, 4, 1.0) > 0.0
  expect reconstruct(points, [0.75]).faces.size == 8 + 1
  expect reconstruct(points, [0.75, 1.0]) == reconstruct(points, [0.75])

  // Without the grid's last row, that point has room for the face.
  opened = reconstruct(grid(3)[..6] + standing, [0.75, 1.0])
  expect canonical(opened.faces).has([4, 7, 6])
}

test "of two triangles that only share a point, just one starts a patch" {
  mirror = each(1.0, -1.0)
  var points = [(0.0, 0.0), (1.0, 0.5), (1.0, -0.5), (-1.0, 0.5), (-1.0, -0.5)].map(
    ((x, y)) => facing_up(x, y)
  )
  points.swap(0, each(0..5))

  // With no other unreached point nearby, the second triangle wouldn't even be tried.
  strays = [facing_up(1.0, 0.0, -1.0), facing_up(-1.0, 0.0, -1.0)]
  expect rolled(points + strays, 0.7).faces.size == 1
}

test "a closed surface has no holes" { expect rolled(torus(12), 0.6).holes.is_empty() }

test "a border runs the way that the missing face would" {
  expect from_lowest(rolled(triangle, 6.0).holes) == [[0, 2, 1]]
}

// A 5 by 5 grid without its middle point, so the later indexes are one lower.
fn punctured_grid() -> List<Point> { grid(5)[..12] + grid(5)[13..] }

test "a gap that the ball falls through is a hole, and so is a sheet's rim" {
  borders = rolled(punctured_grid(), 0.8).holes.map(border => border.sorted()).sorted()
  expect borders.size == 2
  expect borders[0] == [0, 1, 2, 3, 4, 5, 9, 10, 13, 14, 18, 19, 20, 21, 22, 23]
  expect borders[1] == [7, 11, 12, 16]
}

test "a larger ball bridges the gap, and keeps the faces that were there" {
  before = reconstruct(punctured_grid(), [0.8])
  after = reconstruct(punctured_grid(), [0.8, 1.1])
  expect after.faces.starts_with(before.faces) and after.faces.size == before.faces.size + 2
  expect after.holes.size == 1
}

test "a larger ball rolls on from a face that it's too large to rest on" {
  // The bump keeps the larger ball off the first face, but not off the gap beyond its edge.
  (bump, beyond) = (facing_up(0.5, 1.6, 1.6), facing_up(0.5, -2.0))
  points = [facing_up(0.0, 0.0), facing_up(1.0, 0.0), facing_up(0.5, 0.8), beyond, bump]
  expect plain.clearance(points.map(point => point.position), 0, 1, 2, 1.5) < 0.0
  expect canonical(reconstruct(points, [0.6]).faces) == [[0, 1, 2]]
  expect canonical(reconstruct(points, [0.6, 1.5]).faces).has([0, 3, 1])
}

test "a small ball keeps a pit that a large one alone rolls over" {
  var points = grid(5)
  points[12].position.z = -0.6
  expect reconstruct(points, [5.0]).unreached == [12]
  expect reconstruct(points, [0.9, 5.0]).unreached.is_empty()
  expect reconstruct(points, [5.0, 0.9]) == reconstruct(points, [5.0])
}

// The grid's diagonal is 2.83, and a ball of 10,000 times that sinks 1.77e-5 into its middle.
test "a larger ball than 10,000 times the cloud acts as one of that size" {
  var points = grid(3)
  points[4].position.z = -1.6e-5
  expect rolled(points, 1e300).unreached.is_empty()
  points[4].position.z = -1.9e-5
  expect rolled(points, 1e300).unreached == [4]
}

test "doubling the radius from the spacing closes an unevenly sampled sphere" (seed: u32) {
  var work = Reconstruction.new(sphere(200, seed))
  spacing = work.spacing() else panic("a sphere has many positions")
  for factor in [1.0, 2.0, 4.0, 8.0, 16.0] { work.roll(factor * spacing) }
  surface = work.surface()
  expect surface.faces.size == 2 * 200 - 4 and surface.holes.is_empty()
}

test "with no radii, nothing is reached" {
  expect reconstruct(triangle, []) == Surface { faces: [], holes: [], unreached: [0, 1, 2] }
}

fn refusal(points: [Point], radii: [F64]) -> Text? {
  _ = reconstruct(points, radii) catch e { return "{e}" }
  none
}

test "a refusal says what's wrong, and where" {
  expect refusal(triangle, [6.0, -1.0]) == "the radius -1 isn't a finite number greater than 0"
  expect refusal(triangle + [facing_up(1e101, 0.0)], [6.0])
    == "point 3 has a coordinate that isn't a number from -1e100 to 1e100"
  expect refusal([Point { position: shapes.up, normal: vec3(0.0, 0.0, 0.0) }], [6.0])
    == "point 0 has a normal that's zero or isn't finite"
}

test "the first bad point is the one that's named" {
  faces_nowhere = Point { ..facing_up(1.0, 0.0), normal: vec3(0.0, 0.0, 0.0) }
  expect refusal([facing_up(0.0, 0.0), faces_nowhere, facing_up(1e101, 0.0)], [1.0])
    == "point 1 has a normal that's zero or isn't finite"
}

test "a hole stays if one ball falls through it and the next is too large to reach it" {
  bowl = punctured_grid().map(point => {
    (x, y) = (point.position.x - 2.0, point.position.y - 2.0)
    facing_up(x, y, (x * x + y * y) / 8.0)
  })

  expect reconstruct(bowl, [0.9, 10.0]).holes.any(border => border.sorted() == [7, 11, 12, 16])
  expect not reconstruct(bowl, [0.9, 1.5, 10.0]).holes.any(border => border.has(7))
}

test "a globe closes, though its poles and its seam are sampled many times" {
  points = List.filled_by(13 * 25, i => {
    (down, around) = (tau * F64(i / 25) / 24.0, tau * F64(i % 25) / 24.0)
    normal = vec3(down.sin() * around.cos(), down.sin() * around.sin(), down.cos())
    Point { position: normal, normal }
  })

  surface = rolled(points, each(0.2, 1.0, 1e300))
  expect surface.holes.is_empty() and surface.faces.size == 2 * 11 * 24
  expect surface.unreached.size == 11 + 2 * 24
}

// The whole points on a cube from -half to half. One that's on an edge faces between its sides.
fn box(half: Size) -> List<Point> {
  side = 2 * half + 1
  var points = List<Point>()
  for i in 0..side * side * side {
    position = vec3(F64(i % side - half), F64(i / side % side - half), F64(i / side / side - half))
    normal = position.map(along => if along.abs() == F64(half) { along } else { 0.0 })
    if normal.length() > 0.0 { points.push(Point { position, normal }) }
  }

  points
}

fn facing_one_side(point: Point) -> Point {
  var normal = point.normal
  if normal.z == 0.0 and normal.x != 0.0 { normal.y = 0.0 }
  if normal.x == 0.0 and normal.y != 0.0 { normal.z = 0.0 }
  if normal.y == 0.0 and normal.z != 0.0 { normal.x = 0.0 }
  Point { ..point, normal }
}

test "a tilted box closes, though each point on an edge faces only one of its sides" {
  surface = rolled(tilted(box(2).map(facing_one_side)), 1.0)
  expect surface.holes.is_empty() and surface.faces.size == 6 * 32
}

fn in_32_bits(point: Point) -> Point {
  Point { ..point, position: point.position.to_f32().to_f64() }
}

test "a large box in 32 bits only closes if the points on its edges face between their sides" {
  expect not rolled(tilted(box(20).map(facing_one_side)).map(in_32_bits), 1.0).holes.is_empty()
  surface = rolled(tilted(box(20)).map(in_32_bits), 1.0)
  expect surface.holes.is_empty() and surface.faces.size == 6 * 2 * 40 * 40
}

test "a grid is covered once, however nearly its points tie" (seed: u32) {
  var rng = random.new(u64(seed))
  jitter = each(1e-12, 1e-9, 1e-7, 1e-6, 1e-4)
  points = tilted(grid(8)).map(point => Point {
    ..point,
    position: point.position + vec3(rng.normal(), rng.normal(), rng.normal()) * jitter,
  })

  surface = rolled(points, 1.0)
  expect surface.faces.size == 2 * 7 * 7 and surface.holes.size == 1
}

// A needle once tilted the ball's circle, which left a hole in this sphere.
test "the ball rolls on from needle-thin faces" {
  surface = rolled(shapes.doubled_sphere(60, 3512769495, 1e-9), 2.0)
  expect surface.holes.is_empty() and surface.faces.size == 2 * (120 - surface.unreached.size) - 4
}

test "a grid that was scanned twice, a little to one side, is covered once" {
  shift = each(1e-4, 1e-7)
  again = grid(12).map(point => facing_up(point.position.x + shift, point.position.y))
  surface = rolled(grid(12) + again, 1.0)
  expect surface.faces.size == 2 * 23 * 11 and surface.holes.size == 1
}

test "a huge ball covers a grid, even if a far stray lets it be huge" {
  surface = rolled(grid(12) + [facing_up(0.0, 0.0, -1e9)], 1e10)
  expect surface.faces.size == 2 * 11 * 11 and surface.unreached == [144]
}

test "the ball rolls over an edge whose far end is too far to tell the other corners apart" {
  var points = [facing_up(1e20, 7e19)] + List.filled_by(4, i => facing_up(F64(i), -F64(i)))
  points.swap(0, each(0..5))
  points.swap(each(1..5), 4)
  expect rolled(points, 1e300).faces.size == 3
}

fn grid_with_placeholders(count: Size) -> List<Point> {
  grid(10) + List.filled(count, facing_up(1e38, 1e38, 1e38))
}

test "a grid gets its faces, even if most of the points are far placeholders" {
  points = grid_with_placeholders(101)
  surface = rolled(points, 1.0)
  expect surface.faces.size == 162 and hole_sizes(surface) == [36]
  expect surface.faces == rolled(grid_with_placeholders(99), 1.0).faces
  expect surface.unreached == List.filled_by(101, i => 100 + i)

  work = Reconstruction.new(points)
  expect work.spacing() == 1.0 and work.left_out() == List.filled_by(100, i => 101 + i)
}

type Roughness = Int where 0 <= it <= 10

// Rolling again could give other faces, so the same ones are put on the shuffled points.
test "the same faces on the same positions have the same borders, in any order of the points" (
  roughness: Roughness,
  seed: u32,
) {
  var rng = random.new(u64(seed))
  points = List.filled_by(200, _ => {
    facing_up(rng.float() * 14.0, rng.float() * 14.0, rng.normal() * F64(roughness) / 10.0)
  })

  surface = reconstruct(points, [0.7, 1.0])
  var order = List.filled_by(points.size, i => i)
  rng.shuffle(edit order)
  moved_to = List.filled_by(points.size, i => i).sorted_by(i => order[i])
  var shuffled = Reconstruction.new(order.map(i => points[i]))
  for face in surface.faces {
    (a, b, c) = (moved_to[face.a], moved_to[face.b], moved_to[face.c])
    expect shuffled.mesh.add(Face { a: b, b: c, c: a })
  }

  renumbered = shuffled.surface().holes.map(border => border.map(i => order[i]))
  expect from_lowest(renumbered) == from_lowest(surface.holes)
}
