// Joins the edges that lack a face into the borders of holes.
//
// The edges are walked once. Where holes touch, junctions.stet says which way a walk goes on. If a
// walk passes a point twice, loops.stet cuts it into loops. Each loop is a border.

part proofs/holes

import ./geometry { Face, Point }
import ./junctions { Turns }
import ./loops
import ./mesh { Mesh, is_missing, reach, surplus }
import ./rings { is_among, is_simple, sides, steps, times_along, turning_keeps_sides }

// Each edge that has one face is on exactly one border, which runs the way that the missing face
// would, and no other edge is on any. A border has three or more points, and passes none twice.
pub spec fn are_holes_of(borders: [List<Int>], faces: [Face]) -> Bool {
  (every from: Int, to: Int {
    times_along(borders, from, to) == Int(is_missing(faces, from, to))
  }) and every border in borders { border.size >= 3 and is_simple(border) }
}

// How many more times the faces run along this edge than back along it. An edge between two of them
// counts for nothing, so this leaves their outline.
pub spec fn net_along(faces: [Face], from: Int, to: Int) -> Int {
  faces.sum(face => Int(face.has_edge(from, to)) - Int(face.has_edge(to, from)))
}

// Returns the border of each hole in the mesh.
pub fn borders_of(mesh: Mesh, points: [Point]) -> List<List<Int>> {
  proved require mesh.point_count() == points.size

  claim are_holes_of(result, mesh.faces)
  claim terminates
  claim never panics

  missing = mesh.missing_edges()
  var borders = trace(missing, junctions.turns(missing, mesh.faces, points), points)
  prove every border in borders { border.size >= 3 } by {
    border_has_three_points(borders, border, mesh.faces)
  }

  prove every border in borders { is_among(border, points.size) } by {
    borders_are_reached(borders, mesh.faces, border)
  }

  put_in_order(edit borders, missing, points.size)
  borders
}

// Returns loops that use each edge once, and don't pass any point twice. As many of the edges have
// to leave each point as arrive at it, which is so for the edges that a mesh is missing.
fn trace(edges: [(Int, Int)], turns: Turns, points: [Point]) -> List<List<Int>> {
  proved require every point: Int { surplus(edges, point) == 0 }
  proved require every edge in edges { 0 <= edge.0 < points.size }

  claim every from: Int, to: Int { times_along(result, from, to) == edges.count_of((from, to)) }
  claim every border in result { is_simple(border) }
  claim terminates
  claim never panics

  var exits = Exits.of(edges), borders = List<List<Int>>()
  starts = exits.by_point.keys()
  for done, start in starts {
    invariant every edge in exits.left { edges.has(edge) and starts[done..].has(edge.0) }
    invariant share_out(borders, exits.left, edges)

    while exits.walk(start, turns) is some(walk) {
      invariant every edge in exits.left { edges.has(edge) and starts[done..].has(edge.0) }
      invariant share_out(borders, exits.left, edges)

      spec left = exits.left

      decreases left.size

      borders += loops.cut(walk, points)
    }
  }

  prove exits.left.is_empty()
  borders
}

// Ranks the points by where an edge first leaves them in the list. Each border then starts at its
// first point by rank, and they're listed by those. Closing tries the holes in this order, so a
// change to it can change the faces.
fn put_in_order(edit borders: List<List<Int>>, edges: [(Int, Int)], point_count: Size) {
  proved require every edge in edges { 0 <= edge.0 < point_count }
  proved require every border in borders {
    border.size >= 3 and is_simple(border) and is_among(border, point_count)
  }

  claim every border in borders { border.size >= 3 and is_simple(border) }
  claim every from: Int, to: Int {
    times_along(borders, from, to) == times_along(old borders, from, to)
  }

  claim never panics

  var rank = List.filled(point_count, 0)
  for at, (from, _) in reverse edges { rank[from] = at }
  for at in 0..borders.size {
    first = borders[at].find_min_by(point => rank[point]) else continue
    proof turning_keeps_sides(borders[at], first)
    borders[at].rotate_left(first)
  }

  borders.sort_by(border => (rank[border[0]], -border[1]))
}

// The edges that haven't been walked yet, as the points that they lead to from each point.
type Exits { by_point: Map<Int, List<Int>>, left: ProofOnly<List<(Int, Int)>> }
  claim lists(@by_point, @left)

fn Exits.of(edges: [(Int, Int)]) -> Exits {
  claim result.left == edges and every edge in edges { result.by_point.has(edge.0) }

  var by_point = Map<Int, List<Int>>()
  for at, (from, to) in edges {
    invariant lists(by_point, edges[..at])
    invariant every edge in edges[..at] { by_point.has(edge.0) }

    by_point.get_or_insert(from, []).push(to)
  }

  Exits { by_point, left: proof_only(edges) }
}

// Follows the turns from the start until they lead back to the walk's first edge, and returns the
// points that it passed. It's none if no edge leaves the start.
fn Exits.walk(edit self, start: Int, turns: Turns) -> List<Int>? {
  proved require every point: Int { surplus(@left, point) == 0 }

  claim every point: Int { surplus(@left, point) == 0 }
  claim every edge in @left { (old @left).has(edge) }
  claim if result is some(walk) {
    walk.first() == start and is_taken_from(old @left, walk, start, @left)
  } else {
    @left == old @left and every edge in @left { edge.0 != start }
  }

  claim never panics

  var walk = List<Int>(), here = start, wanted: Int? = none
  while @leave(here, wanted) is some(next) {
    invariant every point: Int {
      surplus(@left, point) == Int(point == here) - Int(point == start)
    }

    invariant (walk.first() else here) == start and is_taken_from(old @left, walk, here, @left)
    invariant every edge in @left { (old @left).has(edge) }

    spec left = @left

    decreases left.size

    walk.push(here)
    (wanted, here) = (turns.get((here, next)), next)
    if here == start and wanted == walk.get(1) { return walk }
  }

  // Any other point that the walk has come to has an edge left to leave by.
  prove surplus(@left, here) <= 0
  if walk.is_empty() { none } else { walk }
}

// Removes an edge that leaves this point, if there is one, and returns where it leads.
fn Exits.leave(edit self, here: Int, wanted: Int?) -> Int? {
  claim if result is some(next) {
    (old @left).has((here, next)) and is_without(@left, old @left, here, next)
  } else {
    @left == old @left and every edge in @left { edge.0 != here }
  }

  claim never panics

  prove every edge in @left { @by_point.get(edge.0) is some(listed) and listed.has(edge.1) } by {
    count_of_positive(@left, edge)
  }

  if not @by_point.has(here) { return none }
  next = try take_exit(edit @by_point[here], wanted)
  @left = proof_only(without_edge(@left, here, next))
  next
}

// Removes and returns the wanted exit, or else any. A walk only lacks one where there's no choice,
// or where it's starting on a new hole.
fn take_exit(edit exits: List<Int>, wanted: Int?) -> Int? {
  claim if result is some(next) { (old exits).has(next) }
  claim if result is none { (old exits).is_empty() and exits.is_empty() }
  claim every to: Int {
    exits.count_of(to) + Int(result == to) == (old exits).count_of(to)
  }

  if wanted is some(next) and exits.find(next) is some(at) { exits.remove(at) } else { exits.pop() }
}
