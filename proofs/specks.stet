// Shows that the search finds one whole piece, and that what's left of the borders makes loops.

part of specks

// Whether each face's index is listed at its three points.
spec fn lists_by_point(around: [List<Int>], faces: [Face]) -> Bool {
  (every listed in around {
    every at in listed { 0 <= at < faces.size }
  })
    and every at, face in faces {
      face.is_within(around.size)
        and around[face.a].has(at)
        and around[face.b].has(at)
        and around[face.c].has(at)
    }
}

spec fn marks_whole_pieces(is_seen: [Bool], faces: [Face]) -> Bool {
  is_seen.size == faces.size and every i, one in faces {
    every j, other in faces { not share_an_edge(one, other) or is_seen[i] == is_seen[j] }
  }
}

// Whether the piece's faces have been marked since, and no others.
spec fn marks_just(after: [Bool], before: [Bool], piece: [Int]) -> Bool {
  after.size == before.size and every i, is_seen in after {
    is_seen == (before[i] or piece.has(i)) and not (before[i] and piece.has(i))
  }
}

// Whether these are different faces, and each but the first shares an edge with an earlier one.
spec fn is_joined_up(piece: [Int], faces: [Face]) -> Bool {
  (every at in piece { 0 <= at < faces.size })
    and piece.all_distinct(at => at)
    and every later in 1..piece.size {
      any earlier in 0..later { share_an_edge(faces[piece[earlier]], faces[piece[later]]) }
    }
}

spec fn has_neighbors(piece: [Int], at: Int, faces: [Face]) -> Bool {
  0 <= at < faces.size
    and every i, other in faces { not share_an_edge(faces[at], other) or piece.has(i) }
}

spec fn is_piece(piece: [Int], faces: [Face]) -> Bool {
  is_joined_up(piece, faces) and every at in piece { has_neighbors(piece, at, faces) }
}

proof fn neighbor_joins(piece: [Int], member: Int, neighbor: Int, faces: [Face]) {
  require is_joined_up(piece, faces), 0 <= member < piece.size, 0 <= neighbor < faces.size
  require share_an_edge(faces[piece[member]], faces[neighbor]), not piece.has(neighbor)

  claim is_joined_up(piece + [neighbor], faces)
}

// A whole part has either all of a piece's faces or none.
proof fn part_has_all_or_none(part: [Face], piece: [Int], faces: [Face], at: Int) {
  require is_joined_up(piece, faces), is_whole(part, faces), 0 <= at < piece.size

  claim part.has(faces[piece[at]]) == part.has(faces[piece[0]])

  decreases at

  prove every earlier in 0..at { part.has(faces[piece[earlier]]) == part.has(faces[piece[0]]) } by {
    part_has_all_or_none(part, piece, faces, earlier)
  }
}

proof fn piece_is_smallest(part: [Face], piece: [Int], faces: [Face], member: Int) {
  require runs_each_edge_once(faces), is_joined_up(piece, faces), is_whole(part, faces)
  require piece.has(member), part.has(faces[member])

  claim piece.size <= part.size

  prove every at in 0..piece.size { part.has(faces[piece[at]]) == part.has(faces[piece[0]]) } by {
    part_has_all_or_none(part, piece, faces, at)
  }

  pigeonhole(piece, at => faces.get(at) else faces[member], part)
}

proof fn size_decides(piece: [Int], faces: [Face], fewest: Int) {
  require runs_each_edge_once(faces), is_piece(piece, faces)

  claim every at in piece {
    is_in_speck(faces[at], faces, fewest) == (piece.size < fewest)
  }

  own = piece.map(at => faces[at])
  prove every at in piece { own.has(faces[at]) }
  prove is_whole(own, faces)
  prove every at in piece {
    every part: List<Face> {
      if part.has(faces[at]) and is_whole(part, faces) { piece.size <= part.size }
    }
  } by {
    piece_is_smallest(part, piece, faces, at)
  }
}

spec fn specks_of(faces: [Face], fewest: Int) -> [Face] {
  faces.filter(face => is_in_speck(face, faces, fewest))
}

spec fn runs_along(border: [Int], faces: [Face]) -> Bool {
  any (from, to) in sides(border) { run_along(faces, to, from) }
}

proof fn dropping_leaves_whole_pieces(faces: [Face], fewest: Int) {
  claim is_whole(without_specks(faces, fewest), faces)
}

pub proof fn dropping_opens_no_edge(faces: [Face], fewest: Int, from: Int, to: Int) {
  require runs_each_edge_once(faces)

  claim is_missing(without_specks(faces, fewest), from, to)
    == (is_missing(faces, from, to) and not run_along(specks_of(faces, fewest), to, from))

  dropping_leaves_whole_pieces(faces, fewest)
}

proof fn steps_balance(path: [Int], end: Int, point: Int) {
  claim surplus(steps(path, end), point)
    == Int((path.first() else end) == point) - Int(end == point)

  if path.last() is some(last) { steps_balance(path[..path.size - 1], last, point) }
}

spec fn all_sides(borders: [List<Int>]) -> [(Int, Int)] {
  last = borders.last() else return []
  all_sides(borders[..borders.size - 1]) + sides(last)
}

proof fn all_sides_count(borders: [List<Int>], from: Int, to: Int) {
  claim all_sides(borders).count_of((from, to)) == times_along(borders, from, to)

  if borders.size > 0 { all_sides_count(borders[..borders.size - 1], from, to) }
}

proof fn all_sides_balance(borders: [List<Int>], point: Int) {
  claim surplus(all_sides(borders), point) == 0

  if borders.last() is some(last) {
    all_sides_balance(borders[..borders.size - 1], point)
    steps_balance(last, last.first() else 0, point)
  }
}

proof fn all_sides_fit(borders: [List<Int>]) {
  require every border in borders {
    every point in border { Int.min_value() <= point <= Int.max_value() }
  }

  claim fit_in_ints(all_sides(borders))

  if borders.last() is some(last) { all_sides_fit(borders[..borders.size - 1]) }
}

// The missing edges balance at each point, and so does each border, so the loose ones do too.
proof fn loose_edges_balance(intact: [List<Int>], loose: [(Int, Int)], faces: [Face], point: Int) {
  require runs_each_edge_once(faces), fit_in_ints(loose)
  require every face in faces { face.a != face.b and face.b != face.c and face.c != face.a }
  require every border in intact {
    every corner in border { Int.min_value() <= corner <= Int.max_value() }
  }

  require every from: Int, to: Int {
    times_along(intact, from, to) + loose.count_of((from, to)) == Int(is_missing(faces, from, to))
  }

  claim surplus(loose, point) == 0

  missing = all_sides(intact) + loose
  prove every from: Int, to: Int {
    missing.count_of((from, to)) == Int(is_missing(faces, from, to))
  } by {
    all_sides_count(intact, from, to)
  }

  all_sides_fit(intact)
  mesh.missing_edges_balance(faces, missing, point)
  all_sides_balance(intact, point)
}
