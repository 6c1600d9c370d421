// Shows that the right specks go, with just their rims.

part of specks

// Whether each link is between two faces that the rules call linked.
spec fn are_sound_links(links: Links, faces: [Face], borders: [List<Int>]) -> Bool {
  (every at, _ in links { 0 <= at < faces.size }) and every one: Int, other: Int {
    not has_link(links, one, other)
      or (0 <= one < faces.size
        and 0 <= other < faces.size
        and are_linked(faces[one], faces[other], borders))
  }
}

// Whether two links lead from any face along the border to any other.
spec fn links_up(links: Links, border: [Int], faces: [Face]) -> Bool {
  every i, one in faces {
    every j, other in faces {
      not (lies_along(one, border) and lies_along(other, border))
        or any hub in 0..faces.size { has_link(links, i, hub) and has_link(links, hub, j) }
    }
  }
}

// Each face that the search found is linked to an earlier one, and the first few aren't in specks.
proof fn found_face_stays(
  first: Int,
  found: [Int],
  at: Int,
  faces: [Face],
  borders: [List<Int>],
  links: Links,
  fewest: Int,
) {
  require 0 <= at < found.size, 0 <= first <= found.size, is_among(found, faces.size)
  require are_sound_links(links, faces, borders), grows_from(first, found, faces, links)
  require every i in 0..first { not is_in_speck(faces[found[i]], faces, fewest) }

  claim not must_go(faces[found[at]], faces, borders, fewest)

  decreases at

  prove every earlier in 0..at { not must_go(faces[found[earlier]], faces, borders, fewest) } by {
    found_face_stays(first, found, earlier, faces, borders, links, fewest)
  }
}

// The faces that the search didn't come to may go together.
proof fn other_faces_must_go(
  stays: [Bool],
  faces: [Face],
  borders: [List<Int>],
  links: Links,
  fewest: Int,
) {
  require stays.size == faces.size <= 1 << 48
  require every i, face in faces { stays[i] or is_in_speck(face, faces, fewest) }
  require every i in 0..faces.size {
    every j in 0..faces.size { not stays[i] or not leads_to(i, j, faces, links) or stays[j] }
  }

  require every border in borders { links_up(links, border, faces) }

  claim every i, face in faces { stays[i] or must_go(face, faces, borders, fewest) }

  prove every i, one in faces {
    every j, other in faces {
      not are_linked(one, other, borders) or stays[i] or not stays[j]
    }
  }

  part = range_list(0, faces.size).filter(i => not stays[i]).map(i => faces[i])
  prove every i, face in faces { stays[i] or part.has(face) }
  prove every one in part {
    any i in 0..faces.size { not stays[i] and faces[i] == one }
  }
}

proof fn rims_go_with_their_faces(faces: [Face], borders: [List<Int>], fewest: Int) {
  require runs_each_edge_once(faces), are_holes_of(borders, faces)

  spec kept = after_dropping(faces, borders, fewest)
  spec open = borders.filter(border => not is_dropped_rim(border, faces, borders, fewest))
  claim is_whole(kept, faces) and are_holes_of(open, kept)

  // The faces along one border are tied, so they all go or all stay.
  prove every from: Int, to: Int {
    times_along(open, from, to) == Int(is_missing(kept, from, to))
  } by {
    prove is_missing(kept, from, to) == (is_missing(faces, from, to) and run_along(kept, to, from))
    prove every border in borders {
      if sides(border).has((from, to)) {
        is_dropped_rim(border, faces, borders, fewest) == not run_along(kept, to, from)
      }
    } by {
      prove times_along(borders, from, to) > 0
    }
  }
}
