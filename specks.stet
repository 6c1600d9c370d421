// Drops the pieces of a surface that have too few faces.

part proofs/specks

import ./geometry { Face, Point }
import ./holes { are_holes_of, is_simple, sides, steps, times_along }
import ./junctions
import ./mesh { are_missing, fit_in_ints, is_missing, run_along, runs_each_edge_once, surplus }

// The fewest faces that a piece may have. It's checked as it's made, so the calls that take one
// have no new way to fail.
pub type FewestFaces { pub readonly count: Int }
  claim @count >= 0

pub const no_dropping = FewestFaces { count: 0 }

// The fewest faces can't be negative.
pub data BadFewest { fewest: Int }

BadFewest is Shown {
  fn text(self) -> Text { "the fewest faces, {@fewest}, isn't a number of 0 or more" }
}

pub fn FewestFaces.new(count: Int) -> FewestFaces fails BadFewest {
  claim succeeds == (count >= 0)
  claim if succeeds { result.count == count }
  claim terminates
  claim never panics

  if count < 0 { fail BadFewest { fewest: count } }
  FewestFaces { count }
}

pub spec fn share_an_edge(one: Face, other: Face) -> Bool {
  other.has_edge(one.b, one.a) or other.has_edge(one.c, one.b) or other.has_edge(one.a, one.c)
}

// Whether the part is made of whole pieces, so that no face outside it shares an edge with it.
pub spec fn is_whole(part: [Face], faces: [Face]) -> Bool {
  every one in part {
    every other in faces { not share_an_edge(one, other) or part.has(other) }
  }
}

// Whether the face's piece has fewer faces than this. That's the smallest whole part that it's in.
pub spec fn is_in_speck(face: Face, faces: [Face], fewest: Int) -> Bool {
  any part: List<Face> {
    part.has(face) and is_whole(part, faces) and part.size < fewest
  }
}

pub spec fn without_specks(faces: [Face], fewest: Int) -> [Face] {
  faces.filter(face => not is_in_speck(face, faces, fewest))
}

pub spec fn is_rim_of_specks(border: [Int], faces: [Face], fewest: Int) -> Bool {
  every (from, to) in sides(border) {
    every face in faces { not face.has_edge(to, from) or is_in_speck(face, faces, fewest) }
  }
}

pub spec fn runs_along_speck(border: [Int], faces: [Face], fewest: Int) -> Bool {
  any (from, to) in sides(border) {
    any face in faces { face.has_edge(to, from) and is_in_speck(face, faces, fewest) }
  }
}

// Whether it's one of the holes, or is made of edges from those that run along specks.
pub spec fn comes_from(border: List<Int>, holes: [List<Int>], faces: [Face], fewest: Int) -> Bool {
  holes.has(border) or every edge in sides(border) {
    any hole in holes {
      sides(hole).has(edge) and runs_along_speck(hole, faces, fewest)
    }
  }
}

// Takes away the faces of each speck, and their edges from the borders of the holes.
pub fn drop_specks(
  edit faces: List<Face>,
  edit borders: List<List<Int>>,
  fewest: FewestFaces,
  points: [Point],
) {
  proved require runs_each_edge_once(faces) and are_holes_of(borders, faces)
  proved require every face in faces { face.is_within(points.size) }

  claim faces == without_specks(old faces, fewest.count) and is_whole(faces, old faces)
  claim runs_each_edge_once(faces) and are_holes_of(borders, faces)
  claim every border in borders { comes_from(border, old borders, old faces, fewest.count) }
  claim every border in old borders {
    borders.has(border) or runs_along_speck(border, old faces, fewest.count)
  }

  claim terminates
  claim never panics

  // Every piece has a face, so there's no need to look for them.
  if fewest.count <= 1 { return }

  (kept, dropped) = split(faces, fewest, points.size)
  prove every from: Int, to: Int {
    is_missing(kept, from, to) == (is_missing(faces, from, to) and not run_along(dropped, to, from))
  } by {
    dropping_opens_no_edge(faces, fewest.count, from, to)
  }

  borders = borders_left(borders, kept, dropped, points)
  faces = kept
}

// Returns the faces that aren't in specks, and those that are, each in their order.
fn split(faces: [Face], fewest: FewestFaces, point_count: Size) -> (List<Face>, List<Face>) {
  proved require runs_each_edge_once(faces) and every face in faces { face.is_within(point_count) }

  claim result.0 == without_specks(faces, fewest.count)
  claim result.1 == specks_of(faces, fewest.count)
  claim terminates
  claim never panics

  around = faces_by_point(faces, point_count)
  var is_seen = List.filled(faces.size, false), is_dropped = List.filled(faces.size, false)
  var kept = List<Face>(), dropped = List<Face>()
  for at, face in faces {
    invariant every i in 0..faces.size {
      not is_seen[i] or is_dropped[i] == is_in_speck(faces[i], faces, fewest.count)
    }

    invariant kept == faces[..at].filter(done => not is_in_speck(done, faces, fewest.count))
    invariant dropped == faces[..at].filter(done => is_in_speck(done, faces, fewest.count))

    if not is_seen[at] {
      piece = piece_from(at, faces, around, edit is_seen)
      proof size_decides(piece, faces, fewest.count)
      spec before = is_dropped
      for done, member in piece {
        invariant every i in 0..faces.size {
          is_dropped[i] == if piece[..done].has(i) { piece.size < fewest.count } else { before[i] }
        }

        is_dropped[member] = piece.size < fewest.count
      }
    }

    if is_dropped[at] { dropped.push(face) } else { kept.push(face) }
  }

  (kept, dropped)
}

// Returns the indexes of the faces at each point.
fn faces_by_point(faces: [Face], point_count: Size) -> List<List<Int>> {
  proved require every face in faces { face.is_within(point_count) }

  claim lists_by_point(result, faces)
  claim never panics

  var around = List.filled(point_count, List<Int>())
  for at, face in faces {
    around[face.a].push(at)
    around[face.b].push(at)
    around[face.c].push(at)
  }

  around
}

// Returns the indexes of the faces in this one's piece, and marks them as seen.
fn piece_from(
  first: Int,
  faces: [Face],
  around: [List<Int>],
  edit is_seen: List<Bool>,
) -> List<Int> {
  proved require runs_each_edge_once(faces) and lists_by_point(around, faces)
  proved require marks_whole_pieces(is_seen, faces) and is_seen.get(first) == false

  claim is_piece(result, faces) and result.has(first) and marks_whole_pieces(is_seen, faces)
  claim every i in 0..faces.size { is_seen[i] == (old is_seen[i] or result.has(i)) }
  claim terminates
  claim never panics

  var piece: List<Int> = [first], next = 0
  is_seen[first] = true
  while next < piece.size {
    invariant 0 <= next <= piece.size and piece.has(first) and is_joined_up(piece, faces)
    invariant marks_just(is_seen, old is_seen, piece)
    invariant every done in 0..next { has_neighbors(piece, piece[done], faces) }

    decreases is_seen.count(is_so => not is_so) + piece.size - next

    spec start = piece
    spec work_left = is_seen.count(is_so => not is_so) + piece.size
    edges = reversed_edges(faces[piece[next]])
    for side, (from, to) in edges {
      invariant piece.starts_with(start) and is_joined_up(piece, faces)
      invariant marks_just(is_seen, old is_seen, piece)
      invariant is_seen.count(is_so => not is_so) + piece.size == work_left
      invariant every done in 0..side {
        every i, face in faces {
          not face.has_edge(edges[done].0, edges[done].1) or is_seen[i]
        }
      }

      neighbor = face_along(from, to, faces, around) else continue
      if is_seen[neighbor] { continue }
      proof neighbor_joins(piece, next, neighbor, faces)
      is_seen[neighbor] = true
      piece.push(neighbor)
    }

    prove every i, face in faces { not share_an_edge(faces[piece[next]], face) or is_seen[i] }
    prove has_neighbors(piece, piece[next], faces)
    next += 1
  }

  piece
}

// Returns the index of the face that runs along this edge, if one does.
fn face_along(from: Int, to: Int, faces: [Face], around: [List<Int>]) -> Int? {
  proved require runs_each_edge_once(faces) and lists_by_point(around, faces)
  proved require 0 <= from < around.size

  claim if result is some(at) { 0 <= at < faces.size and faces[at].has_edge(from, to) }
  claim every at, face in faces { not face.has_edge(from, to) or result == at }
  claim never panics

  around[from].first_where(at => faces[at].has_edge(from, to))
}

// Returns the borders that run along no dropped face, and then what's left of the others, joined up
// again. There's something left where a speck touched a kept piece at several points.
fn borders_left(
  borders: [List<Int>],
  kept: [Face],
  dropped: [Face],
  points: [Point],
) -> List<List<Int>> {
  proved require runs_each_edge_once(kept) and every face in kept { face.is_within(points.size) }
  proved require every border in borders { border.size >= 3 and is_simple(border) }
  proved require every from: Int, to: Int {
    Int(is_missing(kept, from, to))
      == if run_along(dropped, to, from) { 0 } else { times_along(borders, from, to) }
  }

  claim are_holes_of(result, kept)
  claim every border in borders { result.has(border) or runs_along(border, dropped) }
  claim every border in result {
    borders.has(border) or every edge in sides(border) {
      any hole in borders { sides(hole).has(edge) and runs_along(hole, dropped) }
    }
  }

  claim terminates
  claim never panics

  gone = Set.of(dropped.flat_map(face => reversed_edges(face).list()))
  prove every from: Int, to: Int { gone.has((from, to)) == run_along(dropped, to, from) }
  var intact = List<List<Int>>(), loose = List<(Int, Int)>()
  for at, border in borders {
    invariant every from: Int, to: Int {
      times_along(intact, from, to) + loose.count_of((from, to))
        == if gone.has((from, to)) { 0 } else { times_along(borders[..at], from, to) }
    }

    invariant every done in intact { borders.has(done) }
    invariant every done in borders[..at] { intact.has(done) or runs_along(done, dropped) }
    invariant every edge in loose {
      any hole in borders { sides(hole).has(edge) and runs_along(hole, dropped) }
    }

    left = edges_around(border).filter(edge => not gone.has(edge))
    prove every from: Int, to: Int {
      left.count_of((from, to))
        == if gone.has((from, to)) { 0 } else { sides(border).count_of((from, to)) }
    }

    prove if left.size == border.size { left == sides(border) } else { runs_along(border, dropped) }
    if left.size == border.size { intact.push(border) } else { loose.extend(left) }
  }

  prove every from: Int, to: Int {
    times_along(intact, from, to) + loose.count_of((from, to)) == Int(is_missing(kept, from, to))
  }

  prove every point: Int { surplus(loose, point) == 0 } by {
    loose_edges_balance(intact, loose, kept, point)
  }

  prove every (from, to) in loose { run_along(kept, to, from) } by {
    prove loose.count_of((from, to)) > 0 and times_along(intact, from, to) >= 0
  }

  joined = holes.trace(loose, junctions.turns(loose, kept, points, settled: intact))
  prove every border in joined {
    every edge in sides(border) { loose.has(edge) }
  } by {
    prove times_along(joined, edge.0, edge.1) > 0
  }

  all = intact + joined
  prove every from: Int, to: Int {
    times_along(all, from, to) == Int(is_missing(kept, from, to))
  }

  prove every border in all { border.size >= 3 } by {
    holes.border_has_three_points(all, border, kept)
  }

  all
}

// The face's edges, the way that a neighbor or a border runs along them.
fn reversed_edges(face: Face) -> [(Int, Int); 3] {
  [(face.b, face.a), (face.c, face.b), (face.a, face.c)]
}

fn edges_around(border: [Int]) -> List<(Int, Int)> {
  claim result == sides(border)

  List.filled_by(border.size, i => (border[i], border.get(i + 1) else border[0]))
}
