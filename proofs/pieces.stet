// Shows that a search with no links finds one whole piece, whose size says whether it's a speck.

part of pieces

// Whether the marks are on just the faces that had them and those that were found, and all but the
// first few of those had none.
pub spec fn marks_just(after: [Bool], before: [Bool], found: [Int], first: Int) -> Bool {
  after.size == before.size
    and (every at in found { 0 <= at < after.size })
    and (every i, is_marked in after { is_marked == (before[i] or found.has(i)) })
    and every later in max(first, 0)..found.size { not before[found[later]] }
}

pub spec fn marks_whole_pieces(is_seen: [Bool], faces: [Face]) -> Bool {
  is_seen.size == faces.size and every i, one in faces {
    every j, other in faces { not share_an_edge(one, other) or is_seen[i] == is_seen[j] }
  }
}

// Whether these are different faces, and each but the first shares an edge with an earlier one.
spec fn is_joined_up(piece: [Int], faces: [Face]) -> Bool {
  (every at in piece { 0 <= at < faces.size })
    and piece.all_distinct(at => at)
    and every later in 1..piece.size {
      any earlier in 0..later { share_an_edge(faces[piece[earlier]], faces[piece[later]]) }
    }
}

spec fn has_neighbors(piece: [Int], at: Int, faces: [Face]) -> Bool {
  0 <= at < faces.size
    and every i, other in faces { not share_an_edge(faces[at], other) or piece.has(i) }
}

spec fn is_piece(piece: [Int], faces: [Face]) -> Bool {
  is_joined_up(piece, faces) and every at in piece { has_neighbors(piece, at, faces) }
}

proof fn search_finds_piece(
  piece: [Int],
  faces: [Face],
  links: Links,
  before: [Bool],
  after: [Bool],
) {
  require links.is_empty(), grows_from(1, piece, faces, links)
  require marks_whole_pieces(before, faces), marks_just(after, before, piece, 0)
  require every at in piece {
    every other in 0..after.size { not leads_to(at, other, faces, links) or after[other] }
  }

  claim is_piece(piece, faces) and marks_whole_pieces(after, faces)
}

// A whole part has either all of a piece's faces or none.
proof fn part_has_all_or_none(part: [Face], piece: [Int], faces: [Face], at: Int) {
  require is_joined_up(piece, faces), is_whole(part, faces), 0 <= at < piece.size

  claim part.has(faces[piece[at]]) == part.has(faces[piece[0]])

  decreases at

  prove every earlier in 0..at { part.has(faces[piece[earlier]]) == part.has(faces[piece[0]]) } by {
    part_has_all_or_none(part, piece, faces, earlier)
  }
}

proof fn piece_is_smallest(part: [Face], piece: [Int], faces: [Face], member: Int) {
  require runs_each_edge_once(faces), is_joined_up(piece, faces), is_whole(part, faces)
  require piece.has(member), part.has(faces[member])

  claim piece.size <= part.size

  prove every at in 0..piece.size { part.has(faces[piece[at]]) == part.has(faces[piece[0]]) } by {
    part_has_all_or_none(part, piece, faces, at)
  }

  pigeonhole(piece, at => faces.get(at) else faces[member], part)
}

proof fn size_decides(piece: [Int], faces: [Face], fewest: Int) {
  require runs_each_edge_once(faces), is_piece(piece, faces)

  claim every at in piece {
    is_in_speck(faces[at], faces, fewest) == (piece.size < fewest)
  }

  own = piece.map(at => faces[at])
  prove every at in piece { own.has(faces[at]) }
  prove is_whole(own, faces)
  prove every at in piece {
    every part: List<Face> {
      if part.has(faces[at]) and is_whole(part, faces) { piece.size <= part.size }
    }
  } by {
    piece_is_smallest(part, piece, faces, at)
  }
}
