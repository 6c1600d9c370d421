// The faces that have been made so far, and how they join. This module knows nothing of positions.

part proofs/mesh

import ./geometry { Face, points_where }

// outgoing[from] lists each point that a face's edge runs to from that one.
pub type Mesh { pub readonly faces: List<Face>, outgoing: List<List<Int>> }
  claim every face in @faces { face.is_within(@outgoing.size) }
  claim every from: Int, to: Int {
    @has_edge(from, to) == any face in @faces { face.has_edge(from, to) }
  }
  claim every ends in @outgoing { ends.all_distinct(to => to) }
  claim runs_each_edge_once(@faces)
  claim grows_at_open_edges(@faces)

// No two faces run along an edge in the same direction. An edge has only two directions, so it has
// at most two faces, and those run opposite ways, which means that they agree on their outside.
pub spec fn runs_each_edge_once(faces: [Face]) -> Bool {
  every i in 0..faces.size {
    every j in 0..i { not have_same_edge(faces[i], faces[j]) }
  }
}

// The same rule in the words of the specification.
pub proof fn no_edge_has_three_faces(faces: [Face], from: Int, to: Int) {
  require runs_each_edge_once(faces)

  claim faces.count(face => face.has_edge(from, to)) <= 1
  claim faces.count(face => face.has_edge(from, to) or face.has_edge(to, from)) <= 2
}

// Each face has a first edge of its own, and there are only so many pairs of points.
pub proof fn faces_are_limited(mesh: Mesh) {
  spec count = mesh.point_count()
  claim mesh.faces.size <= count * count

  pigeonhole_in_range(mesh.faces, face => face.a * count + face.b, 0, count * count)
}

pub spec fn have_same_edge(one: Face, other: Face) -> Bool {
  other.has_edge(one.a, one.b) or other.has_edge(one.b, one.c) or other.has_edge(one.c, one.a)
}

pub spec fn run_along(faces: [Face], from: Int, to: Int) -> Bool {
  any face in faces { face.has_edge(from, to) }
}

pub spec fn reach(faces: [Face], point: Int) -> Bool {
  any face in faces { face.has_corner(point) }
}

// Whether the point has faces, and each of its edges has two.
pub spec fn surround(faces: [Face], point: Int) -> Bool {
  reach(faces, point) and every other: Int {
    run_along(faces, point, other) == run_along(faces, other, point)
  }
}

// The face uses no point that the earlier ones surround. It either joins one of them along an edge,
// or starts a new patch on three points that they don't reach.
pub spec fn may_follow(face: Face, earlier: [Face]) -> Bool {
  Face { a, b, c } = face
  joins = run_along(earlier, b, a) or run_along(earlier, c, b) or run_along(earlier, a, c)
  not (surround(earlier, a) or surround(earlier, b) or surround(earlier, c))
    and (joins or not (reach(earlier, a) or reach(earlier, b) or reach(earlier, c)))
}

pub spec fn grows_at_open_edges(faces: [Face]) -> Bool {
  every i in 0..faces.size { may_follow(faces[i], faces[..i]) }
}

pub fn Mesh.new(point_count: Size) -> Mesh {
  claim result.faces.is_empty() and result.point_count() == point_count

  Mesh { faces: [], outgoing: List.filled(point_count, List<Int>()) }
}

pub fn Mesh.point_count(self) -> Size { @outgoing.size }

pub fn Mesh.has_edge(self, from: Int, to: Int) -> Bool {
  0 <= from < @outgoing.size and @outgoing[from].has(to)
}

pub fn Mesh.is_reached(self, point: Int) -> Bool {
  require 0 <= point < @point_count()

  claim result == reach(@faces, point)

  prove every face in @faces {
    @has_edge(face.a, face.b) and @has_edge(face.b, face.c) and @has_edge(face.c, face.a)
  }

  not @outgoing[point].is_empty()
}

// Whether faces surround the point, so that there's no room for another.
pub fn Mesh.is_enclosed(self, point: Int) -> Bool {
  require 0 <= point < @point_count()

  claim if surround(@faces, point) { result }

  prove every to in @outgoing[point] {
    run_along(@faces, point, to) and @has_edge(to, point) == run_along(@faces, to, point)
  }

  @is_reached(point) and @outgoing[point].all(to => @has_edge(to, point))
}

// Adds the face, unless another already runs along one of its edges in the same direction.
pub fn Mesh.add(edit self, face: Face) -> Bool {
  require face.is_within(@point_count())
  proved require may_follow(face, @faces)

  claim result == (every other in old @faces { not have_same_edge(face, other) })
  claim @faces == if result { old @faces + [face] } else { old @faces }
  claim @point_count() == (old self).point_count()

  Face { a, b, c } = face
  if @has_edge(a, b) or @has_edge(b, c) or @has_edge(c, a) { return false }
  @faces.push(face)
  @outgoing[a].push(b)
  @outgoing[b].push(c)
  @outgoing[c].push(a)
  true
}

// Returns the points that are in no face, in increasing order.
pub fn Mesh.unreached(self) -> List<Int> {
  claim every point: Int {
    result.has(point)
      == (0 <= point < @point_count() and every face in @faces { not face.has_corner(point) })
  }

  claim every i in 1..result.size { result[i - 1] < result[i] }

  points_where(@point_count(), point => not @is_reached(point))
}

// Returns those of these points that are in a face. Both lists are in increasing order.
pub fn Mesh.reached_among(self, points: [Int]) -> List<Int> {
  proved require every point in points { 0 <= point < @point_count() }
  proved require every i in 1..points.size { points[i - 1] < points[i] }

  claim every point: Int {
    result.has(point) == (points.has(point) and reach(@faces, point))
  }

  claim every i in 1..result.size { result[i - 1] < result[i] }
  claim never panics

  proof filter_keeps_order(points, point => reach(@faces, point))
  prove points.filter(point => @is_reached(point)) == points.filter(point => reach(@faces, point))
  points.filter(point => @is_reached(point))
}

// Whether the edge has one face, which runs along it the other way.
pub spec fn is_missing(faces: [Face], from: Int, to: Int) -> Bool {
  run_along(faces, to, from) and not run_along(faces, from, to)
}

// Whether the list has each missing edge once, and no other edge.
pub spec fn are_missing(faces: [Face], edges: [(Int, Int)]) -> Bool {
  every from: Int, to: Int {
    edges.count_of((from, to)) == Int(is_missing(faces, from, to))
  }
}

// How many more of the edges leave the point than arrive at it.
pub spec fn surplus(edges: [(Int, Int)], point: Int) -> Int {
  edges.sum(edge => Int(edge.0 == point) - Int(edge.1 == point))
}

// Returns each edge that has only one face, in the direction that the missing face would run.
pub fn Mesh.missing_edges(self) -> List<(Int, Int)> {
  claim are_missing(@faces, result)
  claim every (from, to) in result { 0 <= from < @point_count() and 0 <= to < @point_count() }
  claim every point: Int { surplus(result, point) == 0 }

  var edges = List<(Int, Int)>()
  for point, neighbors in @outgoing {
    invariant every from: Int, to: Int {
      edges.count_of((from, to))
        == Int(to < point and @has_edge(to, from) and not @has_edge(from, to))
    }

    for at, neighbor in neighbors {
      invariant every from: Int, to: Int {
        is_done = to < point or (to == point and neighbors[..at].has(from))
        edges.count_of((from, to))
          == Int(is_done and @has_edge(to, from) and not @has_edge(from, to))
      }

      if not @has_edge(neighbor, point) { edges.push((neighbor, point)) }
    }
  }

  prove every (from, to) in edges { run_along(@faces, to, from) }

  prove every point: Int { surplus(edges, point) == 0 } by {
    missing_edges_balance(@faces, edges, point)
  }

  edges
}
