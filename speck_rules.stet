// Says which faces are dropped with specks, and which borders. It shares nothing with the search
// that finds them.

import ./geometry { Face }
import ./rings { lies_along }

pub spec fn share_an_edge(one: Face, other: Face) -> Bool {
  other.has_edge(one.b, one.a) or other.has_edge(one.c, one.b) or other.has_edge(one.a, one.c)
}

// Whether the part is made of whole pieces, so that no face outside it shares an edge with it.
pub spec fn is_whole(part: [Face], faces: [Face]) -> Bool {
  every one in part {
    every other in faces { not share_an_edge(one, other) or part.has(other) }
  }
}

// Whether the face's piece has fewer faces than this. That's the smallest whole part that it's in.
pub spec fn is_in_speck(face: Face, faces: [Face], fewest: Int) -> Bool {
  any part: List<Face> {
    part.has(face) and is_whole(part, faces) and part.size < fewest
  }
}

// Whether the two share an edge or a hole's border, so that neither can go without the other.
pub spec fn are_linked(one: Face, other: Face, borders: [List<Int>]) -> Bool {
  share_an_edge(one, other)
    or any border in borders { lies_along(one, border) and lies_along(other, border) }
}

// Whether the part is all specks, and is linked to no face outside it.
pub spec fn may_go_together(
  part: [Face],
  faces: [Face],
  borders: [List<Int>],
  fewest: Int,
) -> Bool {
  every one in part {
    is_in_speck(one, faces, fewest)
      and every other in faces { not are_linked(one, other, borders) or part.has(other) }
  }
}

// Whether the face is in a speck that shares no border with a piece that stays.
pub spec fn must_go(face: Face, faces: [Face], borders: [List<Int>], fewest: Int) -> Bool {
  any part: List<Face> {
    part.has(face) and may_go_together(part, faces, borders, fewest)
  }
}

// The faces that stay, in their order. Some may be in specks.
pub spec fn after_dropping(faces: [Face], borders: [List<Int>], fewest: Int) -> [Face] {
  faces.filter(face => not must_go(face, faces, borders, fewest))
}

// Whether every face along the border must go.
pub spec fn is_dropped_rim(
  border: [Int],
  faces: [Face],
  borders: [List<Int>],
  fewest: Int,
) -> Bool {
  every face in faces {
    not lies_along(face, border) or must_go(face, faces, borders, fewest)
  }
}
