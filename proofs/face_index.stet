// Says what's listed at each point.

part of face_index

spec fn listed_at(faces: [Face], point: Int) -> [Int] {
  claim every at in result { 0 <= at < faces.size and faces[at].has_corner(point) }
  claim every at, face in faces { not face.has_corner(point) or result.has(at) }

  last = faces.last() else return []
  earlier = listed_at(faces[..faces.size - 1], point)
  if last.has_corner(point) { earlier + [faces.size - 1] } else { earlier }
}

proof fn places_hold_faces(faces: [Face], point: Int) {
  spec (places, listed) = (listed_at(faces, point), having(faces, point))
  claim places.size == listed.size and every i, at in places { faces[at] == listed[i] }

  if faces.size > 0 { places_hold_faces(faces[..faces.size - 1], point) }
}
