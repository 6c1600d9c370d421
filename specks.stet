// Drops the pieces of a surface that have too few faces.

import ./geometry { Face, Point }
import ./holes { sides }
import ./junctions

// The fewest faces that a piece may have. It's checked as it's made, so the calls that take one
// have no new way to fail.
pub type FewestFaces { pub readonly count: Int }
  claim @count >= 0

pub const no_dropping = FewestFaces { count: 0 }

// The fewest faces can't be negative.
pub data BadFewest { fewest: Int }

BadFewest is Shown {
  fn text(self) -> Text { "the fewest faces, {@fewest}, isn't a number of 0 or more" }
}

pub fn FewestFaces.new(count: Int) -> FewestFaces fails BadFewest {
  claim succeeds == (count >= 0)
  claim if succeeds { result.count == count }
  claim terminates
  claim never panics

  if count < 0 { fail BadFewest { fewest: count } }
  FewestFaces { count }
}

pub spec fn share_an_edge(one: Face, other: Face) -> Bool {
  other.has_edge(one.b, one.a) or other.has_edge(one.c, one.b) or other.has_edge(one.a, one.c)
}

// Whether the part is made of whole pieces, so that no face outside it shares an edge with it.
pub spec fn is_whole(part: [Face], faces: [Face]) -> Bool {
  every one in part {
    every other in faces { not share_an_edge(one, other) or part.has(other) }
  }
}

// Whether the face's piece has fewer faces than this. That's the smallest whole part that it's in.
pub spec fn is_in_speck(face: Face, faces: [Face], fewest: Int) -> Bool {
  any part: List<Face> {
    part.has(face) and is_whole(part, faces) and part.size < fewest
  }
}

pub spec fn without_specks(faces: [Face], fewest: Int) -> [Face] {
  faces.filter(face => not is_in_speck(face, faces, fewest))
}

pub spec fn runs_along_speck(border: [Int], faces: [Face], fewest: Int) -> Bool {
  any (from, to) in sides(border) {
    any face in faces { face.has_edge(to, from) and is_in_speck(face, faces, fewest) }
  }
}

// Whether it's one of the holes, or is made of edges from those that run along specks.
pub spec fn comes_from(border: List<Int>, holes: [List<Int>], faces: [Face], fewest: Int) -> Bool {
  holes.has(border) or every edge in sides(border) {
    any hole in holes {
      sides(hole).has(edge) and runs_along_speck(hole, faces, fewest)
    }
  }
}

// Takes away the faces of each speck, and their edges from the borders of the holes.
pub fn drop_specks(
  edit faces: List<Face>,
  edit borders: List<List<Int>>,
  fewest: FewestFaces,
  points: [Point],
) {
  // Every piece has a face, so there's no need to look for them.
  if fewest.count <= 1 { return }

  (kept, dropped) = split(faces, fewest, points.size)
  borders = borders_left(borders, kept, dropped, points)
  faces = kept
}

// Returns the faces that aren't in specks, and those that are, each in their order.
fn split(faces: [Face], fewest: FewestFaces, point_count: Size) -> (List<Face>, List<Face>) {
  around = faces_by_point(faces, point_count)
  var is_seen = List.filled(faces.size, false), is_dropped = List.filled(faces.size, false)
  var kept = List<Face>(), dropped = List<Face>()
  for at, face in faces {
    if not is_seen[at] {
      piece = piece_from(at, faces, around, edit is_seen)
      for member in piece { is_dropped[member] = piece.size < fewest.count }
    }

    if is_dropped[at] { dropped.push(face) } else { kept.push(face) }
  }

  (kept, dropped)
}

// Returns the indexes of the faces at each point.
fn faces_by_point(faces: [Face], point_count: Size) -> List<List<Int>> {
  var around = List.filled(point_count, List<Int>())
  for at, face in faces {
    around[face.a].push(at)
    around[face.b].push(at)
    around[face.c].push(at)
  }

  around
}

// Returns the indexes of the faces in this one's piece, and marks them as seen.
fn piece_from(
  first: Int,
  faces: [Face],
  around: [List<Int>],
  edit is_seen: List<Bool>,
) -> List<Int> {
  var piece: List<Int> = [first], next = 0
  is_seen[first] = true
  while next < piece.size {
    for (from, to) in reversed_edges(faces[piece[next]]) {
      neighbor = face_along(from, to, faces, around) else continue
      if is_seen[neighbor] { continue }
      is_seen[neighbor] = true
      piece.push(neighbor)
    }

    next += 1
  }

  piece
}

// Returns the index of the face that runs along this edge, if one does.
fn face_along(from: Int, to: Int, faces: [Face], around: [List<Int>]) -> Int? {
  around[from].first_where(at => faces[at].has_edge(from, to))
}

// Returns the borders that run along no dropped face, and then what's left of the others, joined up
// again. There's something left where a speck touched a kept piece at several points.
fn borders_left(
  borders: [List<Int>],
  kept: [Face],
  dropped: [Face],
  points: [Point],
) -> List<List<Int>> {
  gone = Set.of(dropped.flat_map(face => reversed_edges(face).list()))
  var intact = List<List<Int>>(), loose = List<(Int, Int)>()
  for border in borders {
    left = edges_around(border).filter(edge => not gone.has(edge))
    if left.size == border.size { intact.push(border) } else { loose.extend(left) }
  }

  intact + holes.trace(loose, junctions.turns(loose, kept, points, settled: intact))
}

// The face's edges, the way that a neighbor or a border runs along them.
fn reversed_edges(face: Face) -> [(Int, Int); 3] {
  [(face.b, face.a), (face.c, face.b), (face.a, face.c)]
}

fn edges_around(border: [Int]) -> List<(Int, Int)> {
  List.filled_by(border.size, i => (border[i], border.get(i + 1) else border[0]))
}
