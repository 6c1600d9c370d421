// Joins the edges that lack a face into the borders of holes.

import math { tau }
import ./geometry { Point, direction }

// Returns loops that use each edge once, and don't pass any point twice. As many of the edges have
// to leave each point as arrive at it, which is so for the edges that a mesh is missing.
pub fn trace(edges: [(Int, Int)], points: [Point]) -> List<List<Int>> {
  var exits = Map<Int, List<Int>>()
  for (from, to) in edges { exits.get_or_insert(from, []).push(to) }

  var loops = List<List<Int>>(), path = List<Int>(), place_in_path = Map<Int, Int>()
  for start in exits.keys() {
    var here = start, previous: Int? = none
    while take_exit(edit exits[here], previous, here, points) is some(next) {
      place_in_path[here] = path.size
      path.push(here)
      if place_in_path.get(next) is some(place) {
        border = path.split_off(place)
        for point in border { place_in_path.swap_remove(point) }
        loops.push(border)
      }

      (previous, here) = (some(here), next)
    }

    if not path.is_empty() { panic("a border can only end where it began") }
  }

  loops
}

// Removes and returns the point that the border goes to next. Where several holes meet there's a
// choice. A hole is to the left of its border, so the sharpest left turn stays with the same hole.
fn take_exit(edit exits: List<Int>, previous: Int?, here: Int, points: [Point]) -> Int? {
  if exits.size <= 1 { return exits.pop() }
  back = previous else return exits.pop()
  exits.remove(
    try exits.find_min_by(next => clockwise_angle(points[here], points[back], points[next]))
  )
}

// Returns the angle at `center` from one point to another, seen from outside, from 0 to tau.
fn clockwise_angle(center: Point, from: Point, to: Point) -> F64 {
  normal = direction(center.normal) else panic("a cloud has no bad normals")
  first = normal.cross(from.position - center.position)
  second = normal.cross(to.position - center.position)
  angle = second.cross(first).dot(normal).atan2(first.dot(second))
  if angle < 0.0 { angle + tau } else { angle }
}
