// Says what's listed at each point.

part of face_index

pub spec fn are_edges_from(edges: [(Int, Int)], point: Int, faces: [Face]) -> Bool {
  (every (to, at) in edges { 0 <= at < faces.size and faces[at].has_edge(point, to) })
    and every at, face in faces {
      not face.has_corner(point) or edges.has((after(point, face), at))
    }
}

// The face's next corner.
spec fn after(point: Int, face: Face) -> Int {
  if face.a == point { face.b } else if face.b == point { face.c } else { face.a }
}

spec fn listed_at(faces: [Face], point: Int) -> [(Int, Int)] {
  claim are_edges_from(result, point, faces)

  last = faces.last() else return []
  earlier = listed_at(faces[..faces.size - 1], point)
  if last.has_corner(point) { earlier + [(after(point, last), faces.size - 1)] } else { earlier }
}

proof fn places_hold_faces(faces: [Face], point: Int) {
  spec (edges, listed) = (listed_at(faces, point), having(faces, point))
  claim edges.size == listed.size and every i, edge in edges { faces[edge.1] == listed[i] }

  if faces.size > 0 { places_hold_faces(faces[..faces.size - 1], point) }
}
