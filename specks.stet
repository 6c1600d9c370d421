// Finds the pieces of a surface that have too few faces.

import ./geometry { Face }

// The fewest faces that a piece may have. It's checked as it's made, so the calls that take one
// have no new way to fail.
pub type FewestFaces { pub readonly count: Int }
  claim @count >= 0

pub const no_dropping = FewestFaces { count: 0 }

// The fewest faces can't be negative.
pub data BadFewest { fewest: Int }

BadFewest is Shown {
  fn text(self) -> Text { "the fewest faces, {@fewest}, isn't a number of 0 or more" }
}

pub fn FewestFaces.new(count: Int) -> FewestFaces fails BadFewest {
  claim succeeds == (count >= 0)
  claim if succeeds { result.count == count }
  claim terminates
  claim never panics

  if count < 0 { fail BadFewest { fewest: count } }
  FewestFaces { count }
}

// Returns the faces that aren't in specks, and those that are, each in their order.
fn split(faces: [Face], fewest: FewestFaces, point_count: Size) -> (List<Face>, List<Face>) {
  around = faces_by_point(faces, point_count)
  var is_seen = List.filled(faces.size, false), is_dropped = List.filled(faces.size, false)
  var kept = List<Face>(), dropped = List<Face>()
  for at, face in faces {
    if not is_seen[at] {
      piece = piece_from(at, faces, around, edit is_seen)
      for member in piece { is_dropped[member] = piece.size < fewest.count }
    }

    if is_dropped[at] { dropped.push(face) } else { kept.push(face) }
  }

  (kept, dropped)
}

// Returns the indexes of the faces at each point.
fn faces_by_point(faces: [Face], point_count: Size) -> List<List<Int>> {
  var around = List.filled(point_count, List<Int>())
  for at, face in faces {
    around[face.a].push(at)
    around[face.b].push(at)
    around[face.c].push(at)
  }

  around
}

// Returns the indexes of the faces in this one's piece, and marks them as seen.
fn piece_from(
  first: Int,
  faces: [Face],
  around: [List<Int>],
  edit is_seen: List<Bool>,
) -> List<Int> {
  var piece: List<Int> = [first], next = 0
  is_seen[first] = true
  while next < piece.size {
    Face { a, b, c } = faces[piece[next]]
    for (from, to) in [(b, a), (c, b), (a, c)] {
      neighbor = face_along(from, to, faces, around) else continue
      if is_seen[neighbor] { continue }
      is_seen[neighbor] = true
      piece.push(neighbor)
    }

    next += 1
  }

  piece
}

// Returns the index of the face that runs along this edge, if one does.
fn face_along(from: Int, to: Int, faces: [Face], around: [List<Int>]) -> Int? {
  around[from].first_where(at => faces[at].has_edge(from, to))
}
