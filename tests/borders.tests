// Checks that a border keeps to one hole, where several holes touch at a point.

import math { tau }
import random
import vectors { vec3 }
import ../ballpivot { FewestFaces, Point, Surface, reconstruct }
import ../shapes
import ../specks { drop_specks }
import ../surfaces { edges_around }

type Edge = (Int, Int)

// Expects that each border's edges can all be come to from its first one. Given an edge and the
// points that borders go to from its end, `ways_on` returns those that may be on the same hole.
fn expect_one_hole_each(surface: Surface, ways_on: fn(Edge, [Int]) -> List<Int>) {
  var exits = Map<Int, List<Int>>()
  for (from, to) in surface.holes.flat_map(border => edges_around(border)) {
    exits.get_or_insert(from, []).push(to)
  }

  for border in surface.holes {
    var seen = Set<Edge>(), waiting: List<Edge> = [(border[0], border[1])]
    while waiting.pop() is some(edge) {
      if seen.has(edge) { continue }
      seen.add(edge)
      for next in ways_on(edge, exits[edge.1]) { waiting.push((edge.1, next)) }
    }

    expect edges_around(border).all(edge => seen.has(edge))
  }
}

// A hole is to the left of its border, so this is least for the edge that stays with it.
fn clockwise_turn(points: [Point], back: Int, here: Int, next: Int) -> F64 {
  from = points[back].position - points[here].position
  to = points[next].position - points[here].position
  (from.y.atan2(from.x) - to.y.atan2(to.x)).floor_mod(tau)
}

// The faces and holes that closing starts from, if a piece has to have six faces.
fn without_specks(take surface: Surface, points: [Point]) -> Surface {
  drop_specks(edit surface.faces, edit surface.holes, FewestFaces(6), points.size)
  surface
}

test "on a flat sheet, a border keeps to one hole however its points lean" (seed: u32) {
  var rng = random.new(u64(seed))
  points = List.filled_by(150, _ => Point {
    position: vec3(rng.float(), rng.float(), 0.0) * 9.0,
    normal: vec3(rng.normal(), rng.normal(), F64(rng.below(3))),
  })

  rolled = reconstruct(points, [0.65])
  for surface in [rolled, without_specks(rolled, points)] {
    expect_one_hole_each(surface, ((back, here), exits) => {
      exits.sorted_by(next => clockwise_turn(points, back, here, next)).first_items(1).list()
    })
  }
}

// The faces around such a point make two or more fans. A border that came along one fan and left by
// the same one would go around those faces, and not around a hole.
fn expect_to_cross_fans(surface: Surface) {
  var third = Map<Edge, Int>()
  for face in surface.faces {
    (a, b, c) = (face.a, face.b, face.c)
    for (from, to, corner) in [(a, b, c), (b, c, a), (c, a, b)] { third[(from, to)] = corner }
  }

  expect_one_hole_each(surface, ((back, here), exits) => {
    var own = back
    while third.get((here, own)) is some(corner) { own = corner }
    exits.filter(next => next != own or exits.size == 1)
  })
}

fn expect_rough_sphere_to_cross_fans(seed: u32) {
  var rng = random.new(u64(seed))
  points = shapes.sphere(300, seed).map(point => Point {
    ..point,
    position: point.position + vec3(rng.normal(), rng.normal(), rng.normal()) * 0.15,
  })

  rolled = reconstruct(points, [0.2])
  expect_to_cross_fans(rolled)
  expect_to_cross_fans(without_specks(rolled, points))
}

test "on a rough sphere, a border crosses from one fan of faces to another" (seed: u32) {
  expect_rough_sphere_to_cross_fans(seed)
}

test "that's so where a speck is twisted, too" { expect_rough_sphere_to_cross_fans(480805214) }
