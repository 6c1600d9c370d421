// A list of faces that can be searched by point. A face's place is its index in the list.

part proofs/face_index

import ./geometry { Face }

// around[point] is what `edges_from` returns, in the order of the faces.
pub type FaceIndex { pub readonly faces: List<Face>, around: List<List<(Int, Int)>> }
  claim every face in @faces { face.is_within(@around.size) }
  claim every point, edges in @around { edges == listed_at(@faces, point) }

pub spec fn having(faces: [Face], point: Int) -> [Face] {
  faces.filter(face => face.has_corner(point))
}

pub fn FaceIndex.of(take faces: List<Face>, point_count: Size) -> FaceIndex {
  proved require every face in faces { face.is_within(point_count) }

  claim result.faces == old faces and result.point_count() == point_count
  claim never panics

  var around = List.filled(point_count, List<(Int, Int)>())
  for at, face in faces { list_edges(edit around, face, at) }

  FaceIndex { faces, around }
}

pub fn FaceIndex.add(edit self, face: Face) {
  proved require face.is_within(@point_count())

  claim @faces == old @faces + [face] and @point_count() == (old self).point_count()

  list_edges(edit @around, face, @faces.size)
  @faces.push(face)
}

fn list_edges(edit around: List<List<(Int, Int)>>, face: Face, place: Int) {
  around[face.a].push((face.b, place))
  around[face.b].push((face.c, place))
  around[face.c].push((face.a, place))
}

pub fn FaceIndex.point_count(self) -> Size { @around.size }

pub fn FaceIndex.faces_at(self, point: Int) -> List<Face> {
  proved require 0 <= point < @point_count()

  claim result == having(@faces, point)
  claim never panics

  proof places_hold_faces(@faces, point)
  @around[point].map(((_, at)) => @faces[at])
}

// For each face at the point, returns where its edge from that point leads, and its place.
pub fn FaceIndex.edges_from(self, point: Int) -> [(Int, Int)] {
  require 0 <= point < @point_count()

  claim are_edges_from(result, point, @faces)

  @around[point]
}
