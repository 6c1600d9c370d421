// A list of faces that can be searched by point and by edge. A face's place is its index in the
// list.

part proofs/face_index

import ./geometry { Face }
import ./rings { is_among, lies_along, sides }

// around[point] has the places of the faces at that point, in increasing order.
pub type FaceIndex { pub readonly faces: List<Face>, around: List<List<Int>> }
  claim every face in @faces { face.is_within(@around.size) }
  claim every point, places in @around { places == listed_at(@faces, point) }

pub spec fn having(faces: [Face], point: Int) -> [Face] {
  faces.filter(face => face.has_corner(point))
}

pub fn FaceIndex.of(take faces: List<Face>, point_count: Size) -> FaceIndex {
  proved require every face in faces { face.is_within(point_count) }

  claim result.faces == old faces and result.point_count() == point_count
  claim never panics

  var around = List.filled(point_count, List<Int>())
  for at, face in faces {
    invariant around.size == point_count
    invariant every point, places in around { places == listed_at(faces[..at], point) }

    list_at_corners(edit around, face, at)
  }

  FaceIndex { faces, around }
}

pub fn FaceIndex.add(edit self, face: Face) {
  proved require face.is_within(@point_count())

  claim @faces == old @faces + [face] and @point_count() == (old self).point_count()

  list_at_corners(edit @around, face, @faces.size)
  @faces.push(face)
}

fn list_at_corners(edit around: List<List<Int>>, face: Face, place: Int) {
  around[face.a].push(place)
  around[face.b].push(place)
  around[face.c].push(place)
}

pub fn FaceIndex.point_count(self) -> Size { @around.size }

pub fn FaceIndex.faces_at(self, point: Int) -> List<Face> {
  proved require 0 <= point < @point_count()

  claim result == having(@faces, point)
  claim never panics

  proof places_hold_faces(@faces, point)
  @around[point].map(at => @faces[at])
}

// Returns the places of the faces at the point. It's for loops that are too hot to copy the faces.
pub fn FaceIndex.places_at(self, point: Int) -> [Int] {
  require 0 <= point < @point_count()

  claim every at in result { 0 <= at < @faces.size and @faces[at].has_corner(point) }
  claim every at, face in @faces { not face.has_corner(point) or result.has(at) }

  @around[point]
}

// Returns the places of the faces that run along the ring's edges the other way.
pub fn FaceIndex.along(self, ring: [Int]) -> List<Int> {
  proved require is_among(ring, @point_count())

  claim every at in result { 0 <= at < @faces.size and lies_along(@faces[at], ring) }
  claim every at, face in @faces { not lies_along(face, ring) or result.has(at) }
  claim never panics

  var found = List<Int>()
  for side, from in ring {
    invariant every at in found { 0 <= at < @faces.size and lies_along(@faces[at], ring) }
    invariant every at, face in @faces {
      found.has(at) or every done in 0..side { not face.has_edge(sides(ring)[done].1, ring[done]) }
    }

    to = ring.get(side + 1) else ring[0]
    spec before = found
    places = @places_at(to)
    for tried, at in places {
      invariant found == before + places[..tried].filter(at => @faces[at].has_edge(to, from))

      if @faces[at].has_edge(to, from) { found.push(at) }
    }
  }

  found
}
