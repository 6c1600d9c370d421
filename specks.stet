// Drops the pieces of a surface that have too few faces.

part proofs/specks

import ./geometry { Face }
import ./holes { are_holes_of }
import ./mesh { is_missing, run_along, runs_each_edge_once }
import ./rings { edges_around, is_among, sides, times_along }
import ./speck_rules {
  after_dropping, are_linked, is_dropped_rim, is_in_speck, is_whole, lies_along, must_go,
  share_an_edge,
}

// Takes away each speck that shares no border with a piece that stays, and its rims.
pub fn drop_specks(
  edit faces: List<Face>,
  edit borders: List<List<Int>>,
  fewest: Int,
  point_count: Size,
) {
  proved require runs_each_edge_once(faces) and are_holes_of(borders, faces)
  proved require every face in faces { face.is_within(point_count) }

  claim faces == after_dropping(old faces, old borders, fewest) and is_whole(faces, old faces)
  claim runs_each_edge_once(faces) and are_holes_of(borders, faces)
  claim every border in borders { (old borders).has(border) }
  claim every border in old borders {
    borders.has(border) or is_dropped_rim(border, old faces, old borders, fewest)
  }

  claim terminates
  claim never panics

  // Every piece has a face, so there's no need to look for them.
  if fewest <= 1 { return }

  prove every border in borders { is_among(border, point_count) } by {
    holes.borders_are_reached(borders, faces, border)
  }

  around = faces_by_point(faces, point_count)
  is_dropped = mark_dropped(faces, borders, around, fewest)
  kept = unmarked(faces, is_dropped)
  open = borders.filter(border => not is_all_marked(border, is_dropped, faces, around))
  proof marks_match(faces, is_dropped, borders, fewest)
  prove open == borders.filter(border => not is_dropped_rim(border, faces, borders, fewest))
  proof rims_go_with_their_faces(faces, borders, fewest)
  faces = kept
  borders = open
}

fn unmarked(faces: [Face], is_marked: [Bool]) -> List<Face> {
  proved require is_marked.size == faces.size

  claim result == without_marked(faces, is_marked)

  var kept = List<Face>()
  for at, face in faces {
    if not is_marked[at] { kept.push(face) }
  }

  kept
}

// Says of each face whether it must go. Each speck's faces are marked at first. Then those that are
// tied to an unmarked face are spared, and those that are tied to them, and so on.
fn mark_dropped(
  faces: [Face],
  borders: [List<Int>],
  around: [List<Int>],
  fewest: Int,
) -> List<Bool> {
  proved require runs_each_edge_once(faces) and lists_by_point(around, faces)
  proved require every border in borders { is_among(border, around.size) }

  claim result.size == faces.size
  claim every i, face in faces { result[i] == must_go(face, faces, borders, fewest) }
  claim terminates
  claim never panics

  mates = border_mates(borders, faces, around)
  var is_dropped = mark_specks(faces, around, fewest)
  var waiting = mates.keys().filter(at => not is_dropped[at])
  proof specks_are_whole(is_dropped, faces, borders, fewest)
  while waiting.pop() is some(at) {
    invariant marks_at_least(is_dropped, faces, borders, fewest)
    invariant every i in waiting { is_dropped.get(i) == false }
    invariant is_spread(is_dropped, waiting, faces, mates)

    decreases is_dropped.count(is_so => is_so) + waiting.size

    tied = tied_to(at, faces, around, mates)
    prove every other in tied { not must_go(faces[other], faces, borders, fewest) }

    spare(tied, edit is_dropped, edit waiting)
  }

  proof marked_faces_must_go(is_dropped, faces, borders, mates, fewest)
  is_dropped
}

// Unmarks these faces, and adds those that were marked to `waiting`.
fn spare(spared: [Int], edit is_dropped: List<Bool>, edit waiting: List<Int>) {
  proved require every at in spared { 0 <= at < is_dropped.size }

  claim is_dropped.size == old is_dropped.size
  claim every i, is_so in is_dropped { is_so == (old is_dropped[i] and not spared.has(i)) }
  claim every i: Int {
    waiting.has(i) == ((old waiting).has(i) or (spared.has(i) and old is_dropped[i]))
  }

  claim is_dropped.count(is_so => is_so) + waiting.size
    == (old is_dropped).count(is_so => is_so) + old waiting.size
  claim never panics

  for at in spared {
    if is_dropped[at] {
      is_dropped[at] = false
      waiting.push(at)
    }
  }
}

// Says of each face whether it's in a speck.
fn mark_specks(faces: [Face], around: [List<Int>], fewest: Int) -> List<Bool> {
  proved require runs_each_edge_once(faces) and lists_by_point(around, faces)

  claim result.size == faces.size
  claim every i, face in faces { result[i] == is_in_speck(face, faces, fewest) }
  claim terminates
  claim never panics

  var is_seen = List.filled(faces.size, false), is_small = List.filled(faces.size, false)
  for at in 0..faces.size {
    invariant every i in 0..faces.size {
      not is_seen[i] or is_small[i] == is_in_speck(faces[i], faces, fewest)
    }

    if is_seen[at] { continue }
    piece = piece_from(at, faces, around, edit is_seen)
    proof size_decides(piece, faces, fewest)
    spec before = is_small
    for done, member in piece {
      invariant every i in 0..faces.size {
        is_small[i] == if piece[..done].has(i) { piece.size < fewest } else { before[i] }
      }

      is_small[member] = piece.size < fewest
    }
  }

  is_small
}

// For the index of a face that's along a border, those of some others on the same borders.
type Mates = Map<Int, List<Int>>

// Pairs each border's first face with all of its faces, which is enough to tie them together.
fn border_mates(borders: [List<Int>], faces: [Face], around: [List<Int>]) -> Mates {
  proved require runs_each_edge_once(faces) and lists_by_point(around, faces)
  proved require every border in borders { is_among(border, around.size) }

  claim are_tied_mates(result, faces, borders)
  claim every border in borders { ties_up(result, border, faces) }
  claim never panics

  var mates = Mates()
  for done, border in borders {
    invariant every earlier in borders[..done] { ties_up(mates, earlier, faces) }

    pair_with_first(faces_along(border, faces, around), edit mates)
  }

  mates
}

fn pair_with_first(along: [Int], edit mates: Mates) {
  claim every one: Int, other: Int {
    are_mates(mates, one, other)
      == (are_mates(old mates, one, other)
        or (along.first() == one and along.has(other))
        or (along.first() == other and along.has(one)))
  }

  claim every at, _ in mates { (old mates).has(at) or along.has(at) }
  claim never panics

  for done, at in along {
    invariant every one: Int, other: Int {
      are_mates(mates, one, other)
        == (are_mates(old mates, one, other)
          or (along.first() == one and along[..done].has(other))
          or (along.first() == other and along[..done].has(one)))
    }

    mates.get_or_insert(along[0], []).push(at)
    mates.get_or_insert(at, []).push(along[0])
  }
}

// Returns the indexes of the face's neighbors and its mates.
fn tied_to(at: Int, faces: [Face], around: [List<Int>], mates: Mates) -> List<Int> {
  proved require runs_each_edge_once(faces) and lists_by_point(around, faces)
  proved require 0 <= at < faces.size

  claim every other: Int {
    result.has(other)
      == (are_mates(mates, at, other)
        or (0 <= other < faces.size and share_an_edge(faces[at], faces[other])))
  }

  claim never panics

  Face { a, b, c } = faces[at]
  var tied = faces_along([a, b, c], faces, around)
  if mates.get(at) is some(others) { tied.extend(others) }
  tied
}

fn is_all_marked(border: [Int], is_marked: [Bool], faces: [Face], around: [List<Int>]) -> Bool {
  proved require runs_each_edge_once(faces) and lists_by_point(around, faces)
  proved require is_among(border, around.size) and is_marked.size == faces.size

  claim result == every at, face in faces { not lies_along(face, border) or is_marked[at] }
  claim never panics

  faces_along(border, faces, around).all(at => is_marked[at])
}

// Returns the indexes of the faces that run along the ring's edges the other way.
fn faces_along(ring: [Int], faces: [Face], around: [List<Int>]) -> List<Int> {
  proved require runs_each_edge_once(faces) and lists_by_point(around, faces)
  proved require is_among(ring, around.size)

  claim every at in result { 0 <= at < faces.size and lies_along(faces[at], ring) }
  claim every at, face in faces { not lies_along(face, ring) or result.has(at) }
  claim never panics

  edges_around(ring).filter_map(((from, to)) => face_along(to, from, faces, around))
}

// Returns the indexes of the faces at each point.
fn faces_by_point(faces: [Face], point_count: Size) -> List<List<Int>> {
  proved require every face in faces { face.is_within(point_count) }

  claim lists_by_point(result, faces)
  claim never panics

  var around = List.filled(point_count, List<Int>())
  for at, face in faces {
    around[face.a].push(at)
    around[face.b].push(at)
    around[face.c].push(at)
  }

  around
}

// Returns the indexes of the faces in this one's piece, and marks them as seen.
fn piece_from(
  first: Int,
  faces: [Face],
  around: [List<Int>],
  edit is_seen: List<Bool>,
) -> List<Int> {
  proved require runs_each_edge_once(faces) and lists_by_point(around, faces)
  proved require marks_whole_pieces(is_seen, faces) and is_seen.get(first) == false

  claim is_piece(result, faces) and result.has(first) and marks_whole_pieces(is_seen, faces)
  claim every i in 0..faces.size { is_seen[i] == (old is_seen[i] or result.has(i)) }
  claim terminates
  claim never panics

  var piece: List<Int> = [first], next = 0
  is_seen[first] = true
  while next < piece.size {
    invariant 0 <= next <= piece.size and piece.has(first) and is_joined_up(piece, faces)
    invariant marks_just(is_seen, old is_seen, piece)
    invariant every done in 0..next { has_neighbors(piece, piece[done], faces) }

    decreases is_seen.count(is_so => not is_so) + piece.size - next

    spec start = piece
    spec work_left = is_seen.count(is_so => not is_so) + piece.size
    edges = reversed_edges(faces[piece[next]])
    for side, (from, to) in edges {
      invariant piece.starts_with(start) and is_joined_up(piece, faces)
      invariant marks_just(is_seen, old is_seen, piece)
      invariant is_seen.count(is_so => not is_so) + piece.size == work_left
      invariant every done in 0..side {
        every i, face in faces {
          not face.has_edge(edges[done].0, edges[done].1) or is_seen[i]
        }
      }

      neighbor = face_along(from, to, faces, around) else continue
      if is_seen[neighbor] { continue }
      proof neighbor_joins(piece, next, neighbor, faces)
      is_seen[neighbor] = true
      piece.push(neighbor)
    }

    prove every i, face in faces { not share_an_edge(faces[piece[next]], face) or is_seen[i] }
    prove has_neighbors(piece, piece[next], faces)
    next += 1
  }

  piece
}

// Returns the index of the face that runs along this edge, if one does.
fn face_along(from: Int, to: Int, faces: [Face], around: [List<Int>]) -> Int? {
  proved require runs_each_edge_once(faces) and lists_by_point(around, faces)
  proved require 0 <= from < around.size

  claim if result is some(at) { 0 <= at < faces.size and faces[at].has_edge(from, to) }
  claim every at, face in faces { not face.has_edge(from, to) or result == at }
  claim never panics

  around[from].first_where(at => faces[at].has_edge(from, to))
}

// The face's edges, the way that a neighbor runs along them.
fn reversed_edges(face: Face) -> [(Int, Int); 3] {
  [(face.b, face.a), (face.c, face.b), (face.a, face.c)]
}
