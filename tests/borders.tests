// Checks that a border keeps to one hole, where several holes touch at a point.

import math { tau }
import random
import vectors { vec3 }
import ../ballpivot { FewestFaces, Point, Surface, reconstruct, reconstruct_closed }
import ../shapes { facing_up, grid, in_space }
import ../surfaces { added_faces, edges_around, from_lowest }

type Edge = (Int, Int)

// Expects that each border's edges can all be come to from its first one. Given an edge and the
// points that borders go to from its end, `ways_on` returns those that may be on the same hole.
fn expect_one_hole_each(surface: Surface, ways_on: fn(Edge, [Int]) -> List<Int>) {
  var exits = Map<Int, List<Int>>()
  for (from, to) in surface.holes.flat_map(border => edges_around(border)) {
    exits.get_or_insert(from, []).push(to)
  }

  for border in surface.holes {
    var seen = Set<Edge>(), waiting: List<Edge> = [(border[0], border[1])]
    while waiting.pop() is some(edge) {
      if seen.has(edge) { continue }
      seen.add(edge)
      for next in ways_on(edge, exits[edge.1]) { waiting.push((edge.1, next)) }
    }

    expect edges_around(border).all(edge => seen.has(edge))
  }
}

// A hole is to the left of its border, so this is least for the edge that stays with it.
fn clockwise_turn(points: [Point], back: Int, here: Int, next: Int) -> F64 {
  from = points[back].position - points[here].position
  to = points[next].position - points[here].position
  (from.y.atan2(from.x) - to.y.atan2(to.x)).floor_mod(tau)
}

test "on a flat sheet, a border keeps to one hole however its points lean" (seed: u32) {
  var rng = random.new(u64(seed))
  points = List.filled_by(150, _ => Point {
    position: vec3(rng.float(), rng.float(), 0.0) * 9.0,
    normal: vec3(rng.normal(), rng.normal(), F64(rng.below(3))),
  })

  expect_one_hole_each(reconstruct(points, [0.65]), ((back, here), exits) => {
    exits.sorted_by(next => clockwise_turn(points, back, here, next)).first_items(1).list()
  })
}

// The faces around such a point make two or more fans. A border that came along one fan and left by
// the same one would go around those faces, and not around a hole.
fn expect_to_cross_fans(surface: Surface) {
  var third = Map<Edge, Int>()
  for face in surface.faces {
    (a, b, c) = (face.a, face.b, face.c)
    for (from, to, corner) in [(a, b, c), (b, c, a), (c, a, b)] { third[(from, to)] = corner }
  }

  expect_one_hole_each(surface, ((back, here), exits) => {
    var own = back
    while third.get((here, own)) is some(corner) { own = corner }
    exits.filter(next => next != own or exits.size == 1)
  })
}

fn expect_rough_sphere_to_cross_fans(seed: u32) {
  var rng = random.new(u64(seed))
  points = shapes.sphere(300, seed).map(point => Point {
    ..point,
    position: point.position + vec3(rng.normal(), rng.normal(), rng.normal()) * 0.15,
  })

  expect_to_cross_fans(reconstruct(points, [0.2]))
}

test "on a rough sphere, a border crosses from one fan of faces to another" (seed: u32) {
  expect_rough_sphere_to_cross_fans(seed)
}

test "a border crosses from one fan of faces to another where a speck is twisted" {
  expect_rough_sphere_to_cross_fans(480805214)
}

test "four holes around an island stay four, though they touch at points that face sideways" {
  // The last point lets the first ball make the island.
  var points = grid(7) + [facing_up(3.1, 3.1)]
  for gap in [16, 18, 30, 32] { points[gap].position.z = -9.0 * F64(gap) }
  for shared in [17, 23, 25, 31] {
    points[shared].normal = vec3(each(0.5, 2.0), each(-1.0, 1.0), 0.0)
  }

  borders = reconstruct(points, [0.65, 0.8]).holes.map(border => border.sorted()).sorted()
  expect borders[1..] == [[9, 15, 17, 23], [11, 17, 19, 25], [23, 29, 31, 37], [25, 31, 33, 39]]
}

test "three holes that meet at a point, two of which touch again, each get their own border" {
  surface = reconstruct(shapes.three_holes(), [12.0])
  expect surface.faces.size == 11
  expect from_lowest(surface.holes) == [[0, 1, 6, 9, 7, 10, 4, 2, 3], [2, 6, 11], [2, 8, 5]]
}

test "a gap that touches the rim twice is listed and filled, in either order of the points" {
  points = in_space(
    [1.8, 0.67, 3.06, 2.37, 2.35, 1.23, 1.75, 2.89, 3.06, 1.27],
    [1.48, 0.74, 2.24, 1.25, 1.29, 2.32, 1.82, 0.46, 1.28, 2.69],
    [0.44, -0.23, -0.08, 0.61, 0.22, -0.02, 0.53, -0.1, 0.21, -0.02],
  )

  (given, gap, rim) = each(
    (points, [2, 6, 4], [0, 4, 1, 5, 9, 2, 8, 7, 3]),
    (points.reversed(), [3, 5, 7], [0, 7, 1, 2, 6, 9, 5, 8, 4]),
  )

  rolled = reconstruct(given, [0.7, 1.0])
  expect rolled.faces.size == 10 and from_lowest(rolled.holes) == [rim.list(), gap.list()]
  closed = reconstruct_closed(given, [0.7, 1.0], 20)
  expect closed.surface.faces.size == 11 and added_faces(closed) == [gap.list()]
  expect from_lowest(closed.surface.holes) == [rim.list()]
}

test "a gap beside a speck is listed and filled, and the speck has a rim of its own" {
  points = in_space(
    [2.53, 2.17, 1.25, 2.45, 3.03, 2.58, 2.11, 0.22, 2.98, 0.8, 2.75, 1.48],
    [1.65, 2.19, 1.14, 0.01, 3.31, 1.59, 0.39, 2.29, 2.97, 0.25, 3.21, 1.88],
    [-0.1, 0.02, -0.27, 0.11, -0.45, 0.68, -0.4, 0.06, -0.71, 1.03, 0.34, -0.34],
  )

  rim: List<Int> = [1, 10, 5, 3, 9, 2, 7, 11]
  rolled = reconstruct(points, [0.7, 1.0])
  expect rolled.faces.size == 11 and from_lowest(rolled.holes) == [[0, 2, 5], [0, 10, 4, 8], rim]
  closed = reconstruct_closed(points, [0.7, 1.0], 20, fewest: FewestFaces(4))
  expect closed.surface.faces.size == 10 and added_faces(closed) == [[0, 2, 5]]
  expect from_lowest(closed.surface.holes) == [rim] and closed.given_up == [4, 8]
  expect closed.surface.unreached == (rolled.unreached + [4, 8]).sorted()
}

// The loop 1 2 5 is about 24.3 long, and takes the edge from 5 to 1 from the gap 1 9 5, which is
// about 31.0.
test "a shorter loop takes a gap's edge, so that the gap isn't a hole of its own" {
  points = in_space(
    [3.0, 9.0, 12.0, 10.0, 10.0, 6.0, 13.0, 5.0, 19.0, 4.0],
    [0.0, 7.0, 7.0, 18.0, 16.0, 6.0, 5.0, 23.0, 18.0, 8.0],
    [0.0, -1.0, 7.0, -1.0, 2.0, 8.0, -3.0, 4.0, 8.0, -6.0],
  )

  rolled = reconstruct(points, [7.0, 10.0])
  expect rolled.faces.size == 12
  expect from_lowest(rolled.holes) == [[0, 9, 3, 6], [1, 2, 5], [1, 9, 5, 7, 8, 6, 4]]
  expect reconstruct_closed(points, [7.0, 10.0], 8).added.is_empty()
}
