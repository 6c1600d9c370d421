// Drops the pieces of a surface that have too few faces.

part proofs/specks

import ./face_index { FaceIndex }
import ./geometry { Face }
import ./holes { are_holes_of }
import ./mesh { is_missing, run_along, runs_each_edge_once }
import ./rings { is_among, lies_along, sides, times_along }
import ./speck_rules {
  after_dropping, are_linked, is_dropped_rim, is_in_speck, is_whole, must_go, share_an_edge,
}

// Takes away each speck that shares no border with a piece that stays, and its rims.
pub fn drop_specks(edit index: FaceIndex, edit borders: List<List<Int>>, fewest: Int) {
  proved require runs_each_edge_once(index.faces) and are_holes_of(borders, index.faces)

  claim index.faces == after_dropping((old index).faces, old borders, fewest)
    and is_whole(index.faces, (old index).faces)
  claim runs_each_edge_once(index.faces) and are_holes_of(borders, index.faces)
  claim every border in borders { (old borders).has(border) }
  claim every border in old borders {
    borders.has(border) or is_dropped_rim(border, (old index).faces, old borders, fewest)
  }

  claim terminates
  claim never panics

  // Every piece has a face, so there's no need to look for them.
  if fewest <= 1 { return }

  prove every border in borders { is_among(border, index.point_count()) } by {
    holes.borders_are_reached(borders, index.faces, border)
  }

  is_dropped = mark_dropped(index, borders, fewest)
  kept = unmarked(index.faces, is_dropped)
  open = borders.filter(border => not is_all_marked(border, is_dropped, index))
  proof marks_match(index.faces, is_dropped, borders, fewest)
  prove open == borders.filter(border => not is_dropped_rim(border, index.faces, borders, fewest))
  proof rims_go_with_their_faces(index.faces, borders, fewest)
  index = FaceIndex.of(kept, index.point_count())
  borders = open
}

fn unmarked(faces: [Face], is_marked: [Bool]) -> List<Face> {
  proved require is_marked.size == faces.size

  claim result == without_marked(faces, is_marked)

  var kept = List<Face>()
  for at, face in faces {
    if not is_marked[at] { kept.push(face) }
  }

  kept
}

// Says of each face whether it must go. Each speck's faces are marked at first. Then those that are
// tied to an unmarked face are spared, and those that are tied to them, and so on.
fn mark_dropped(index: FaceIndex, borders: [List<Int>], fewest: Int) -> List<Bool> {
  proved require runs_each_edge_once(index.faces)
  proved require every border in borders { is_among(border, index.point_count()) }

  claim result.size == index.faces.size
  claim every i, face in index.faces { result[i] == must_go(face, index.faces, borders, fewest) }
  claim terminates
  claim never panics

  mates = border_mates(borders, index)
  var is_dropped = mark_specks(index, fewest)
  var waiting = mates.keys().filter(at => not is_dropped[at])
  proof specks_are_whole(is_dropped, index.faces, borders, fewest)
  while waiting.pop() is some(at) {
    invariant marks_at_least(is_dropped, index.faces, borders, fewest)
    invariant every i in waiting { is_dropped.get(i) == false }
    invariant is_spread(is_dropped, waiting, index.faces, mates)

    decreases is_dropped.count(is_so => is_so) + waiting.size

    tied = tied_to(at, index, mates)
    prove every other in tied {
      not must_go(index.faces[other], index.faces, borders, fewest)
    }

    spare(tied, edit is_dropped, edit waiting)
  }

  proof marked_faces_must_go(is_dropped, index.faces, borders, mates, fewest)
  is_dropped
}

// Unmarks these faces, and adds those that were marked to `waiting`.
fn spare(spared: [Int], edit is_dropped: List<Bool>, edit waiting: List<Int>) {
  proved require every at in spared { 0 <= at < is_dropped.size }

  claim is_dropped.size == old is_dropped.size
  claim every i, is_so in is_dropped { is_so == (old is_dropped[i] and not spared.has(i)) }
  claim every i: Int {
    waiting.has(i) == ((old waiting).has(i) or (spared.has(i) and old is_dropped[i]))
  }

  claim is_dropped.count(is_so => is_so) + waiting.size
    == (old is_dropped).count(is_so => is_so) + old waiting.size
  claim never panics

  for at in spared {
    if is_dropped[at] {
      is_dropped[at] = false
      waiting.push(at)
    }
  }
}

// Says of each face whether it's in a speck.
fn mark_specks(index: FaceIndex, fewest: Int) -> List<Bool> {
  proved require runs_each_edge_once(index.faces)

  claim result.size == index.faces.size
  claim every i, face in index.faces { result[i] == is_in_speck(face, index.faces, fewest) }
  claim terminates
  claim never panics

  var is_seen = List.filled(index.faces.size, false)
  var is_small = List.filled(index.faces.size, false)
  for at in 0..index.faces.size {
    invariant every i in 0..index.faces.size {
      not is_seen[i] or is_small[i] == is_in_speck(index.faces[i], index.faces, fewest)
    }

    if is_seen[at] { continue }
    piece = piece_from(at, index, edit is_seen)
    proof size_decides(piece, index.faces, fewest)
    spec before = is_small
    for done, member in piece {
      invariant every i in 0..index.faces.size {
        is_small[i] == if piece[..done].has(i) { piece.size < fewest } else { before[i] }
      }

      is_small[member] = piece.size < fewest
    }
  }

  is_small
}

// For the index of a face that's along a border, those of some others on the same borders.
type Mates = Map<Int, List<Int>>

// Pairs each border's first face with all of its faces, which is enough to tie them together.
fn border_mates(borders: [List<Int>], index: FaceIndex) -> Mates {
  proved require every border in borders { is_among(border, index.point_count()) }

  claim are_tied_mates(result, index.faces, borders)
  claim every border in borders { ties_up(result, border, index.faces) }
  claim never panics

  var mates = Mates()
  for done, border in borders {
    invariant every earlier in borders[..done] { ties_up(mates, earlier, index.faces) }

    pair_with_first(index.along(border), edit mates)
  }

  mates
}

fn pair_with_first(along: [Int], edit mates: Mates) {
  claim every one: Int, other: Int {
    are_mates(mates, one, other)
      == (are_mates(old mates, one, other)
        or (along.first() == one and along.has(other))
        or (along.first() == other and along.has(one)))
  }

  claim every at, _ in mates { (old mates).has(at) or along.has(at) }
  claim never panics

  for done, at in along {
    invariant every one: Int, other: Int {
      are_mates(mates, one, other)
        == (are_mates(old mates, one, other)
          or (along.first() == one and along[..done].has(other))
          or (along.first() == other and along[..done].has(one)))
    }

    mates.get_or_insert(along[0], []).push(at)
    mates.get_or_insert(at, []).push(along[0])
  }
}

// Returns the indexes of the face's neighbors and its mates.
fn tied_to(at: Int, index: FaceIndex, mates: Mates) -> List<Int> {
  proved require 0 <= at < index.faces.size

  claim every other: Int {
    result.has(other)
      == (are_mates(mates, at, other)
        or (0 <= other < index.faces.size and share_an_edge(index.faces[at], index.faces[other])))
  }

  claim never panics

  Face { a, b, c } = index.faces[at]
  var tied = index.along([a, b, c])
  if mates.get(at) is some(others) { tied.extend(others) }
  tied
}

fn is_all_marked(border: [Int], is_marked: [Bool], index: FaceIndex) -> Bool {
  proved require is_among(border, index.point_count()) and is_marked.size == index.faces.size

  claim result == every at, face in index.faces { not lies_along(face, border) or is_marked[at] }
  claim never panics

  index.along(border).all(at => is_marked[at])
}

// Returns the indexes of the faces in this one's piece, and marks them as seen.
fn piece_from(first: Int, index: FaceIndex, edit is_seen: List<Bool>) -> List<Int> {
  proved require marks_whole_pieces(is_seen, index.faces) and is_seen.get(first) == false

  claim is_piece(result, index.faces)
    and result.has(first)
    and marks_whole_pieces(is_seen, index.faces)
  claim every i in 0..index.faces.size { is_seen[i] == (old is_seen[i] or result.has(i)) }
  claim terminates
  claim never panics

  var piece: List<Int> = [first], next = 0
  is_seen[first] = true
  while next < piece.size {
    invariant 0 <= next <= piece.size and piece.has(first) and is_joined_up(piece, index.faces)
    invariant marks_just(is_seen, old is_seen, piece)
    invariant every done in 0..next { has_neighbors(piece, piece[done], index.faces) }

    decreases is_seen.count(is_so => not is_so) + piece.size - next

    spec start = piece
    spec work_left = is_seen.count(is_so => not is_so) + piece.size
    Face { a, b, c } = index.faces[piece[next]]
    neighbors = index.along([a, b, c])
    for done, neighbor in neighbors {
      invariant piece.starts_with(start) and is_joined_up(piece, index.faces)
      invariant marks_just(is_seen, old is_seen, piece)
      invariant is_seen.count(is_so => not is_so) + piece.size == work_left
      invariant every at in neighbors[..done] { is_seen[at] }

      if is_seen[neighbor] { continue }
      proof neighbor_joins(piece, next, neighbor, index.faces)
      is_seen[neighbor] = true
      piece.push(neighbor)
    }

    prove every i, face in index.faces {
      not share_an_edge(index.faces[piece[next]], face) or is_seen[i]
    }

    prove has_neighbors(piece, piece[next], index.faces)
    next += 1
  }

  piece
}
