// Shows that the search finds one whole piece, and that the right specks go, with just their rims.

part of specks

spec fn marks_whole_pieces(is_seen: [Bool], faces: [Face]) -> Bool {
  is_seen.size == faces.size and every i, one in faces {
    every j, other in faces { not share_an_edge(one, other) or is_seen[i] == is_seen[j] }
  }
}

// Whether the piece's faces have been marked since, and no others.
spec fn marks_just(after: [Bool], before: [Bool], piece: [Int]) -> Bool {
  after.size == before.size and every i, is_seen in after {
    is_seen == (before[i] or piece.has(i)) and not (before[i] and piece.has(i))
  }
}

// Whether these are different faces, and each but the first shares an edge with an earlier one.
spec fn is_joined_up(piece: [Int], faces: [Face]) -> Bool {
  (every at in piece { 0 <= at < faces.size })
    and piece.all_distinct(at => at)
    and every later in 1..piece.size {
      any earlier in 0..later { share_an_edge(faces[piece[earlier]], faces[piece[later]]) }
    }
}

spec fn has_neighbors(piece: [Int], at: Int, faces: [Face]) -> Bool {
  0 <= at < faces.size
    and every i, other in faces { not share_an_edge(faces[at], other) or piece.has(i) }
}

spec fn is_piece(piece: [Int], faces: [Face]) -> Bool {
  is_joined_up(piece, faces) and every at in piece { has_neighbors(piece, at, faces) }
}

proof fn neighbor_joins(piece: [Int], member: Int, neighbor: Int, faces: [Face]) {
  require is_joined_up(piece, faces), 0 <= member < piece.size, 0 <= neighbor < faces.size
  require share_an_edge(faces[piece[member]], faces[neighbor]), not piece.has(neighbor)

  claim is_joined_up(piece + [neighbor], faces)
}

// A whole part has either all of a piece's faces or none.
proof fn part_has_all_or_none(part: [Face], piece: [Int], faces: [Face], at: Int) {
  require is_joined_up(piece, faces), is_whole(part, faces), 0 <= at < piece.size

  claim part.has(faces[piece[at]]) == part.has(faces[piece[0]])

  decreases at

  prove every earlier in 0..at { part.has(faces[piece[earlier]]) == part.has(faces[piece[0]]) } by {
    part_has_all_or_none(part, piece, faces, earlier)
  }
}

proof fn piece_is_smallest(part: [Face], piece: [Int], faces: [Face], member: Int) {
  require runs_each_edge_once(faces), is_joined_up(piece, faces), is_whole(part, faces)
  require piece.has(member), part.has(faces[member])

  claim piece.size <= part.size

  prove every at in 0..piece.size { part.has(faces[piece[at]]) == part.has(faces[piece[0]]) } by {
    part_has_all_or_none(part, piece, faces, at)
  }

  pigeonhole(piece, at => faces.get(at) else faces[member], part)
}

proof fn size_decides(piece: [Int], faces: [Face], fewest: Int) {
  require runs_each_edge_once(faces), is_piece(piece, faces)

  claim every at in piece {
    is_in_speck(faces[at], faces, fewest) == (piece.size < fewest)
  }

  own = piece.map(at => faces[at])
  prove every at in piece { own.has(faces[at]) }
  prove is_whole(own, faces)
  prove every at in piece {
    every part: List<Face> {
      if part.has(faces[at]) and is_whole(part, faces) { piece.size <= part.size }
    }
  } by {
    piece_is_smallest(part, piece, faces, at)
  }
}

spec fn are_mates(mates: Mates, one: Int, other: Int) -> Bool {
  mates.get(one) is some(others) and others.has(other)
}

spec fn are_tied_mates(mates: Mates, faces: [Face], borders: [List<Int>]) -> Bool {
  (every at, _ in mates { 0 <= at < faces.size }) and every one: Int, other: Int {
    not are_mates(mates, one, other)
      or (0 <= one < faces.size
        and 0 <= other < faces.size
        and are_linked(faces[one], faces[other], borders))
  }
}

// Whether any two faces along the border have a mate in common.
spec fn ties_up(mates: Mates, border: [Int], faces: [Face]) -> Bool {
  every i, one in faces {
    every j, other in faces {
      not (lies_along(one, border) and lies_along(other, border))
        or any hub in 0..faces.size { are_mates(mates, i, hub) and are_mates(mates, hub, j) }
    }
  }
}

// Whether each face that must go is marked, and only specks are.
spec fn marks_at_least(marks: [Bool], faces: [Face], borders: [List<Int>], fewest: Int) -> Bool {
  marks.size == faces.size and every i, face in faces {
    if marks[i] {
      is_in_speck(face, faces, fewest)
    } else {
      not must_go(face, faces, borders, fewest)
    }
  }
}

// Whether the neighbors and mates of each unmarked face are unmarked too, unless it's waiting.
spec fn is_spread(marks: [Bool], waiting: [Int], faces: [Face], mates: Mates) -> Bool {
  marks.size == faces.size and every i, one in faces {
    every j, other in faces {
      marks[i]
        or waiting.has(i)
        or not marks[j]
        or not (share_an_edge(one, other) or are_mates(mates, i, j))
    }
  }
}

proof fn specks_are_whole(marks: [Bool], faces: [Face], borders: [List<Int>], fewest: Int) {
  require marks.size == faces.size
  require every i, face in faces { marks[i] == is_in_speck(face, faces, fewest) }

  claim marks_whole_pieces(marks, faces) and marks_at_least(marks, faces, borders, fewest)
}

spec fn without_marked(faces: [Face], marks: [Bool]) -> [Face] {
  last = faces.last() else return []
  earlier = without_marked(faces[..faces.size - 1], marks)
  if marks.get(faces.size - 1) == true { earlier } else { earlier + [last] }
}

// The marked faces are a loose part.
proof fn marked_faces_must_go(
  marks: [Bool],
  faces: [Face],
  borders: [List<Int>],
  mates: Mates,
  fewest: Int,
) {
  require marks_at_least(marks, faces, borders, fewest), is_spread(marks, [], faces, mates)
  require every border in borders { ties_up(mates, border, faces) }
  require faces.size <= 1 << 48

  claim every i, face in faces { not marks[i] or must_go(face, faces, borders, fewest) }

  prove every i, one in faces {
    every j, other in faces {
      not are_linked(one, other, borders) or not marks[i] or marks[j]
    }
  }

  part = range_list(0, faces.size).filter(i => marks[i]).map(i => faces[i])
  prove every i, face in faces { not marks[i] or part.has(face) }
  prove every one in part {
    any i in 0..faces.size { marks[i] and faces[i] == one }
  }
}

proof fn marks_match(faces: [Face], marks: [Bool], borders: [List<Int>], fewest: Int) {
  require marks.size == faces.size
  require every i, face in faces { marks[i] == must_go(face, faces, borders, fewest) }

  claim without_marked(faces, marks) == after_dropping(faces, borders, fewest)

  first_marks_match(faces, marks, borders, fewest, faces.size)
}

proof fn first_marks_match(
  faces: [Face],
  marks: [Bool],
  borders: [List<Int>],
  fewest: Int,
  count: Int,
) {
  require 0 <= count <= marks.size == faces.size
  require every i, face in faces { marks[i] == must_go(face, faces, borders, fewest) }

  claim without_marked(faces[..count], marks)
    == faces[..count].filter(face => not must_go(face, faces, borders, fewest))

  if count > 0 { first_marks_match(faces, marks, borders, fewest, count - 1) }
}

proof fn rims_go_with_their_faces(faces: [Face], borders: [List<Int>], fewest: Int) {
  require runs_each_edge_once(faces), are_holes_of(borders, faces)

  spec kept = after_dropping(faces, borders, fewest)
  spec open = borders.filter(border => not is_dropped_rim(border, faces, borders, fewest))
  claim is_whole(kept, faces) and are_holes_of(open, kept)

  // The faces along one border are tied, so they all go or all stay.
  prove every from: Int, to: Int {
    times_along(open, from, to) == Int(is_missing(kept, from, to))
  } by {
    prove is_missing(kept, from, to) == (is_missing(faces, from, to) and run_along(kept, to, from))
    prove every border in borders {
      if sides(border).has((from, to)) {
        is_dropped_rim(border, faces, borders, fewest) == not run_along(kept, to, from)
      }
    } by {
      prove times_along(borders, from, to) > 0
    }
  }
}
