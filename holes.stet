// Joins the edges that lack a face into the borders of holes.

part proofs/holes

import ./geometry { Face }
import ./junctions { Turns }
import ./mesh { is_missing, reach, surplus }
import ./rings { is_simple, sides, steps, steps_split, times_along }

// Each edge that has one face is on exactly one border, which runs the way that the missing face
// would, and no other edge is on any. A border has three or more points, and passes none twice.
pub spec fn are_holes_of(borders: [List<Int>], faces: [Face]) -> Bool {
  (every from: Int, to: Int {
    times_along(borders, from, to) == Int(is_missing(faces, from, to))
  }) and every border in borders { border.size >= 3 and is_simple(border) }
}

// How many more times the faces run along this edge than back along it. An edge between two of them
// counts for nothing, so this leaves their outline.
pub spec fn net_along(faces: [Face], from: Int, to: Int) -> Int {
  faces.sum(face => Int(face.has_edge(from, to)) - Int(face.has_edge(to, from)))
}

// Returns loops that use each edge once, and don't pass any point twice. As many of the edges have
// to leave each point as arrive at it, which is so for the edges that a mesh is missing.
//
// The turns choose which loop gets which edge. The claims hold whatever they are, since a walk that
// comes back to a point is cut there.
pub fn trace(edges: [(Int, Int)], turns: Turns) -> List<List<Int>> {
  proved require every point: Int { surplus(edges, point) == 0 }

  claim every from: Int, to: Int { times_along(result, from, to) == edges.count_of((from, to)) }
  claim every border in result { is_simple(border) }
  claim terminates
  claim never panics

  var exits = Exits.of(edges), loops = List<List<Int>>()
  starts = exits.by_point.keys()
  for done, start in starts {
    invariant every edge in exits.left { edges.has(edge) and starts[done..].has(edge.0) }

    // Each edge is either on a loop or still to be walked.
    invariant every from: Int, to: Int {
      times_along(loops, from, to) + exits.left.count_of((from, to)) == edges.count_of((from, to))
    }

    exits.walk(start, turns, edit loops)
  }

  prove exits.left.is_empty()
  loops
}

// The edges that haven't been walked yet, as the points that they lead to from each point.
type Exits { by_point: Map<Int, List<Int>>, left: ProofOnly<List<(Int, Int)>> }
  claim lists(@by_point, @left)

fn Exits.of(edges: [(Int, Int)]) -> Exits {
  claim result.left == edges and every edge in edges { result.by_point.has(edge.0) }

  var by_point = Map<Int, List<Int>>()
  for at, (from, to) in edges {
    invariant lists(by_point, edges[..at])
    invariant every edge in edges[..at] { by_point.has(edge.0) }

    by_point.get_or_insert(from, []).push(to)
  }

  Exits { by_point, left: proof_only(edges) }
}

// Follows edges from the start until there's no way on, and adds the loops that they make.
fn Exits.walk(edit self, start: Int, turns: Turns, edit loops: List<List<Int>>) {
  proved require every point: Int { surplus(@left, point) == 0 }
  proved require every border in loops { is_simple(border) }

  claim every point: Int { surplus(@left, point) == 0 }
  claim every edge in @left { (old @left).has(edge) and edge.0 != start }
  claim every border in loops { is_simple(border) }
  claim every from: Int, to: Int {
    times_along(loops, from, to) + @left.count_of((from, to))
      == times_along(old loops, from, to) + (old @left).count_of((from, to))
  }

  claim never panics

  var trail = Trail {}, here = start, wanted: Int? = none
  while @leave(here, wanted) is some(next) {
    invariant every point: Int {
      surplus(@left, point) == Int(point == here) - Int(point == start)
    }

    invariant not trail.points.has(here) and (trail.points.first() else here) == start
    invariant every from: Int, to: Int {
      times_along(loops, from, to)
          + steps(trail.points, here).count_of((from, to))
          + @left.count_of((from, to))
        == times_along(old loops, from, to) + (old @left).count_of((from, to))
    }

    spec left = @left

    decreases left.size

    if trail.step(here, next) is some(border) { loops.push(border) }
    (wanted, here) = (turns.get((here, next)), next)
  }

  // Any other point that the walk has come to has an edge left to leave by.
  prove surplus(@left, here) <= 0
  prove here == start
  if not trail.points.is_empty() { panic("a border can only end where it began") }
}

// Removes an edge that leaves this point, if there is one, and returns where it leads.
fn Exits.leave(edit self, here: Int, wanted: Int?) -> Int? {
  claim if result is some(next) {
    (old @left).has((here, next)) and is_without(@left, old @left, here, next)
  } else {
    @left == old @left and every edge in @left { edge.0 != here }
  }

  claim never panics

  prove every edge in @left { @by_point.get(edge.0) is some(listed) and listed.has(edge.1) } by {
    count_of_positive(@left, edge)
  }

  if not @by_point.has(here) { return none }
  next = try take_exit(edit @by_point[here], wanted)
  @left = proof_only(without_edge(@left, here, next))
  next
}

// The part of a walk that hasn't yet closed into a loop, with each point's place in it.
type Trail { points: List<Int> = [], places: Map<Int, Int> = Map() }
  claim every place, point in @points { @places.get(point) == place }
  claim every point, place in @places { @points.get(place) == point }

// Walks on from here to next. If that's already on the trail, removes and returns the loop.
fn Trail.step(edit self, here: Int, next: Int) -> List<Int>? {
  proved require not @points.has(here)

  claim not @points.has(next) and (@points.first() else next) == ((old @points).first() else here)
  claim if result is some(border) { is_simple(border) }
  claim steps(@points, next) + (if result is some(border) { sides(border) } else { [] })
    == steps(old @points, here) + [(here, next)]

  @places[here] = @points.size
  @points.push(here)
  prove steps(@points, next) == steps(old @points, here) + [(here, next)]
  place = try @places.get(next)
  spec walked = @points
  prove walked.all_distinct(point => point)
  proof steps_split(walked, place, next)
  border = @points.split_off(place)
  for at, point in border {
    invariant every i, kept in walked {
      @places.get(kept) == if place <= i < place + at { none } else { some(i) }
    }

    invariant every kept, i in @places { walked.get(i) == kept }

    @places.swap_remove(point)
  }

  border
}

// Removes and returns the wanted exit, or else any. A walk only lacks one where there's no choice,
// or where it's starting on a new hole.
fn take_exit(edit exits: List<Int>, wanted: Int?) -> Int? {
  claim if result is some(next) { (old exits).has(next) }
  claim if result is none { (old exits).is_empty() and exits.is_empty() }
  claim every to: Int {
    exits.count_of(to) + Int(result == to) == (old exits).count_of(to)
  }

  if wanted is some(next) and exits.find(next) is some(at) { exits.remove(at) } else { exits.pop() }
}
