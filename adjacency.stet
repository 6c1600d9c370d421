// Finds the faces that are next to an edge or a border.

import ./face_index { FaceIndex }
import ./geometry { Face }
import ./mesh { runs_each_edge_once }
import ./rings { edges_around, is_among, lies_along }

// A view of indexed faces that have at most one on each side of an edge.
pub type Adjacency { pub readonly index: read FaceIndex }
  claim runs_each_edge_once(@index.faces)

pub fn Adjacency.of(index: FaceIndex) -> Adjacency {
  proved require runs_each_edge_once(index.faces)

  Adjacency { index }
}

pub fn Adjacency.faces(self) -> [Face] { @index.faces }

// Returns the place of the face that runs along this edge the other way, if one does.
pub fn Adjacency.across(self, from: Int, to: Int) -> Int? {
  proved require 0 <= to < @index.point_count()

  claim if result is some(at) { 0 <= at < @faces().size and @faces()[at].has_edge(to, from) }
  claim every at, face in @faces() { not face.has_edge(to, from) or result == at }
  claim never panics

  @index.edges_from(to).first_where(((end, _)) => end == from)?.1
}

// The same for each of the ring's edges.
pub fn Adjacency.along(self, ring: [Int]) -> List<Int> {
  proved require is_among(ring, @index.point_count())

  claim every at in result { 0 <= at < @faces().size and lies_along(@faces()[at], ring) }
  claim every at, face in @faces() { not lies_along(face, ring) or result.has(at) }
  claim never panics

  edges_around(ring).filter_map(((from, to)) => @across(from, to))
}
