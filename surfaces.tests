// Plain ways for the tests to look at faces and borders. They share no code with the package.

import vectors { Vec3 }
import ./ballpivot { ClosedSurface, Face, Point, Surface }

pub fn face(a: Int, b: Int, c: Int) -> Face { Face { a, b, c } }

pub fn corners(face: Face) -> List<Int> { [face.a, face.b, face.c] }

pub fn positions(points: [Point], face: Face) -> List<Vec3<F64>> {
  corners(face).map(i => points[i].position)
}

// Points out of the face, and is twice as long as its area.
pub fn outside(points: [Point], face: Face) -> Vec3<F64> {
  at = positions(points, face)
  (at[1] - at[0]).cross(at[2] - at[0])
}

pub fn area(points: [Point], faces: [Face]) -> F64 {
  faces.sum(face => outside(points, face).length() / 2.0)
}

pub fn edges_around(ring: [Int]) -> List<(Int, Int)> {
  List.filled_by(ring.size, i => (ring[i], ring[(i + 1) % ring.size]))
}

pub fn edges_of(faces: [Face]) -> List<(Int, Int)> {
  faces.flat_map(face => edges_around(corners(face)))
}

// The rings in a form that doesn't depend on their order, or on which point comes first.
pub fn from_lowest(take rings: List<List<Int>>) -> List<List<Int>> {
  for edit ring in rings { ring.rotate_left(ring.find_min_by(point => point) else 0) }
  rings.sorted()
}

// The same for faces.
pub fn canonical(faces: [Face]) -> List<List<Int>> { from_lowest(faces.map(corners)) }

pub fn added_faces(closed: ClosedSurface) -> List<List<Int>> {
  canonical(closed.added.map(at => closed.surface.faces[at]))
}

pub fn hole_sizes(surface: Surface) -> List<Size> { surface.holes.map(border => border.size) }

pub fn in_no_face(points: [Point], faces: [Face]) -> List<Int> {
  used = Set.of(faces.flat_map(corners))
  List.filled_by(points.size, i => i).filter(i => not used.has(i))
}

pub fn expect_holes_match_missing_edges(surface: Surface) {
  edges = edges_of(surface.faces)
  edge_set = Set.of(edges)
  missing = edges.map(((from, to)) => (to, from)).filter(edge => not edge_set.has(edge))
  expect surface.holes.flat_map(border => edges_around(border)).sorted() == missing.sorted()
}
