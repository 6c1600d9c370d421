// Joins the edges that lack a face into the borders of holes.

part proofs/holes

import math { tau }
import ./geometry { Point, direction }
import ./mesh { surplus }

// The edges from each point of the path to the next, and from its last point to `end`.
pub spec fn steps(path: [Int], end: Int) -> [(Int, Int)] {
  claim result.size == path.size
  claim every i, point in path { result[i] == (point, path.get(i + 1) else end) }

  last = path.last() else return []
  steps(path[..path.size - 1], last) + [(last, end)]
}

pub spec fn sides(border: [Int]) -> [(Int, Int)] { steps(border, border.first() else 0) }

// How many times the borders run along this edge.
pub spec fn times_along(borders: [List<Int>], from: Int, to: Int) -> Int {
  borders.sum(border => sides(border).count_of((from, to)))
}

pub spec fn is_simple(border: [Int]) -> Bool {
  border.size > 0 and border.all_distinct(point => point)
}

// Whether the edges join points of the list, and all of those have a direction.
pub spec fn are_between(edges: [(Int, Int)], points: [Point]) -> Bool {
  (every (from, to) in edges { 0 <= from < points.size and 0 <= to < points.size })
    and every point in points { direction(point.normal) is not none }
}

// Returns loops that use each edge once, and don't pass any point twice. As many of the edges have
// to leave each point as arrive at it, which is so for the edges that a mesh is missing.
pub fn trace(edges: [(Int, Int)], points: [Point]) -> List<List<Int>> {
  proved require every point: Int { surplus(edges, point) == 0 }
  proved require are_between(edges, points)

  claim every from: Int, to: Int { times_along(result, from, to) == edges.count_of((from, to)) }
  claim every border in result { is_simple(border) }
  claim terminates
  claim never panics

  var exits = Exits.of(edges), loops = List<List<Int>>()
  starts = exits.by_point.keys()
  for done, start in starts {
    invariant every edge in exits.left { edges.has(edge) and starts[done..].has(edge.0) }

    // Each edge is either on a loop or still to be walked.
    invariant every from: Int, to: Int {
      times_along(loops, from, to) + exits.left.count_of((from, to)) == edges.count_of((from, to))
    }

    exits.walk(start, points, edit loops)
  }

  prove exits.left.is_empty()
  loops
}

// The edges that haven't been walked yet, as the points that they lead to from each point.
type Exits { by_point: Map<Int, List<Int>>, left: ProofOnly<List<(Int, Int)>> }
  claim lists(@by_point, @left)

fn Exits.of(edges: [(Int, Int)]) -> Exits {
  claim result.left == edges and every edge in edges { result.by_point.has(edge.0) }

  var by_point = Map<Int, List<Int>>()
  for at, (from, to) in edges {
    invariant lists(by_point, edges[..at])
    invariant every edge in edges[..at] { by_point.has(edge.0) }

    by_point.get_or_insert(from, []).push(to)
  }

  Exits { by_point, left: proof_only(edges) }
}

// Follows edges from the start until there's no way on, and adds the loops that they make.
fn Exits.walk(edit self, start: Int, points: [Point], edit loops: List<List<Int>>) {
  proved require every point: Int { surplus(@left, point) == 0 }
  proved require are_between(@left, points)
  proved require every border in loops { is_simple(border) }

  claim every point: Int { surplus(@left, point) == 0 }
  claim every edge in @left { (old @left).has(edge) and edge.0 != start }
  claim every border in loops { is_simple(border) }
  claim every from: Int, to: Int {
    times_along(loops, from, to) + @left.count_of((from, to))
      == times_along(old loops, from, to) + (old @left).count_of((from, to))
  }

  claim never panics

  var trail = Trail {}, here = start, previous: Int? = none
  while @leave(previous, here, points) is some(next) {
    invariant every point: Int {
      surplus(@left, point) == Int(point == here) - Int(point == start)
    }

    invariant not trail.points.has(here) and (trail.points.first() else here) == start
    invariant every from: Int, to: Int {
      times_along(loops, from, to)
          + steps(trail.points, here).count_of((from, to))
          + @left.count_of((from, to))
        == times_along(old loops, from, to) + (old @left).count_of((from, to))
    }

    spec left = @left

    decreases left.size

    if trail.step(here, next) is some(border) { loops.push(border) }
    (previous, here) = (some(here), next)
  }

  // Any other point that the walk has come to has an edge left to leave by.
  prove surplus(@left, here) <= 0
  prove here == start
  if not trail.points.is_empty() { panic("a border can only end where it began") }
}

// Removes an edge that leaves this point, if there is one, and returns where it leads.
fn Exits.leave(edit self, previous: Int?, here: Int, points: [Point]) -> Int? {
  proved require are_between(@left, points)
  proved require if previous is some(back) { 0 <= back < points.size }

  claim if result is some(next) {
    (old @left).has((here, next)) and is_without(@left, old @left, here, next)
  } else {
    @left == old @left and every edge in @left { edge.0 != here }
  }

  claim never panics

  prove every edge in @left { @by_point.get(edge.0) is some(listed) and listed.has(edge.1) } by {
    count_of_positive(@left, edge)
  }

  if not @by_point.has(here) { return none }
  prove every to in @by_point[here] { @left.has((here, to)) } by {
    count_of_positive(@by_point[here], to)
  }

  next = try take_exit(edit @by_point[here], previous, here, points)
  @left = proof_only(without_edge(@left, here, next))
  next
}

// The part of a walk that hasn't yet closed into a loop, with each point's place in it.
type Trail { points: List<Int> = [], places: Map<Int, Int> = Map() }
  claim every place, point in @points { @places.get(point) == place }
  claim every point, place in @places { @points.get(place) == point }

// Walks on from here to next. If that's already on the trail, removes and returns the loop.
fn Trail.step(edit self, here: Int, next: Int) -> List<Int>? {
  proved require not @points.has(here)

  claim not @points.has(next) and (@points.first() else next) == ((old @points).first() else here)
  claim if result is some(border) { is_simple(border) }
  claim steps(@points, next) + (if result is some(border) { sides(border) } else { [] })
    == steps(old @points, here) + [(here, next)]

  @places[here] = @points.size
  @points.push(here)
  prove steps(@points, next) == steps(old @points, here) + [(here, next)]
  place = try @places.get(next)
  spec walked = @points
  prove walked.all_distinct(point => point)
  proof steps_split(walked, place, next)
  border = @points.split_off(place)
  for at, point in border {
    invariant every i, kept in walked {
      @places.get(kept) == if place <= i < place + at { none } else { some(i) }
    }

    invariant every kept, i in @places { walked.get(i) == kept }

    @places.swap_remove(point)
  }

  border
}

// Removes and returns the point that the border goes to next. Where several holes meet there's a
// choice. A hole is to the left of its border, so the sharpest left turn stays with the same hole.
fn take_exit(edit exits: List<Int>, previous: Int?, here: Int, points: [Point]) -> Int? {
  proved require exits.is_empty()
    or (0 <= here < points.size and direction(points[here].normal) is not none)

  claim if result is some(next) { (old exits).has(next) }
  claim if result is none { (old exits).is_empty() and exits.is_empty() }
  claim every to: Int {
    exits.count_of(to) + Int(result == to) == (old exits).count_of(to)
  }

  if exits.size <= 1 { return exits.pop() }
  back = previous else return exits.pop()
  exits.remove(
    try exits.find_min_by(next => clockwise_angle(points[here], points[back], points[next]))
  )
}

// Returns the angle at `center` from one point to another, seen from outside, from 0 to tau.
fn clockwise_angle(center: Point, from: Point, to: Point) -> F64 {
  proved require direction(center.normal) is not none

  claim never panics

  normal = direction(center.normal) else panic("a cloud has no bad normals")
  first = normal.cross(from.position - center.position)
  second = normal.cross(to.position - center.position)
  angle = second.cross(first).dot(normal).atan2(first.dot(second))
  if angle < 0.0 { angle + tau } else { angle }
}
