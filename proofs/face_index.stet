// Says what's listed at each point.

part of face_index

spec fn listed_at(faces: [Face], point: Int) -> [(Int, Int)] {
  claim are_edges_from(result, point, faces)

  last = faces.last() else return []
  earlier = listed_at(faces[..faces.size - 1], point)
  if last.has_corner(point) { earlier + [(after(point, last), faces.size - 1)] } else { earlier }
}

proof fn places_hold_faces(faces: [Face], point: Int) {
  spec (edges, listed) = (listed_at(faces, point), having(faces, point))
  claim edges.size == listed.size and every i, edge in edges { faces[edge.1] == listed[i] }

  if faces.size > 0 { places_hold_faces(faces[..faces.size - 1], point) }
}
