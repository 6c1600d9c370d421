// Finds the pieces of a surface, by a search that spreads from face to face.

part proofs/pieces

import ./adjacency { Adjacency }
import ./geometry { Face }
import ./mesh { runs_each_edge_once }
import ./speck_rules { is_in_speck, is_whole, share_an_edge }

// For the place of a face, those of others that a search goes on to, besides its neighbors.
pub type Links = Map<Int, List<Int>>

pub spec fn has_link(links: Links, from: Int, to: Int) -> Bool {
  links.get(from) is some(others) and others.has(to)
}

// Whether a search goes straight on from the face at one place to that at another.
pub spec fn leads_to(from: Int, to: Int, faces: [Face], links: Links) -> Bool {
  0 <= from < faces.size
    and 0 <= to < faces.size
    and (share_an_edge(faces[from], faces[to]) or has_link(links, from, to))
}

// Whether each face after the first few is led to from an earlier one, and isn't a repeat.
pub spec fn grows_from(first: Int, found: [Int], faces: [Face], links: Links) -> Bool {
  every later in max(first, 0)..found.size {
    (every earlier in 0..later { found[earlier] != found[later] })
      and any earlier in 0..later { leads_to(found[earlier], found[later], faces, links) }
  }
}

// Spreads from the faces that are found, across edges and links, to every unmarked face that it can
// come to. It marks each, and adds its place to `found`.
pub fn spread(edit found: List<Int>, surface: Adjacency, links: Links, edit is_marked: List<Bool>) {
  proved require is_marked.size == surface.faces().size
  proved require every at in found { is_marked.get(at) == true }
  proved require every from: Int, to: Int {
    not has_link(links, from, to) or 0 <= to < surface.faces().size
  }

  claim found.starts_with(old found) and grows_from(old found.size, found, surface.faces(), links)
  claim marks_just(is_marked, old is_marked, found, old found.size)
  claim every at in found {
    every other in 0..is_marked.size {
      not leads_to(at, other, surface.faces(), links) or is_marked[other]
    }
  }

  claim terminates
  claim never panics

  var next = 0, others = List<Int>()
  while next < found.size {
    invariant grows_from(old found.size, found, surface.faces(), links)
    invariant marks_just(is_marked, old is_marked, found, old found.size)

    // The search has gone on from each face before the next.
    invariant every done in 0..next {
      every other in 0..is_marked.size {
        not leads_to(found[done], other, surface.faces(), links) or is_marked[other]
      }
    }

    decreases is_marked.count(is_so => not is_so) + found.size - next

    spec (start, was_marked) = (found, is_marked)
    list_ways_on(found[next], surface, links, edit others)
    for done, other in others {
      invariant found.starts_with(start)
        and grows_from(old found.size, found, surface.faces(), links)
      invariant every i, was_so in was_marked { is_marked[i] == (was_so or others[..done].has(i)) }
      invariant is_marked.count(is_so => not is_so) + found.size
        == was_marked.count(is_so => not is_so) + start.size

      if is_marked[other] { continue }
      is_marked[other] = true
      found.push(other)
    }

    next += 1
  }
}

// Fills `others` with the places that this one leads to. A new list for each face would be slower.
fn list_ways_on(at: Int, surface: Adjacency, links: Links, edit others: List<Int>) {
  proved require 0 <= at < surface.faces().size
  proved require every from: Int, to: Int {
    not has_link(links, from, to) or 0 <= to < surface.faces().size
  }

  claim every other: Int {
    others.has(other) == leads_to(at, other, surface.faces(), links)
  }

  claim never panics

  Face { a, b, c } = surface.faces()[at]
  others.clear()
  for side in [surface.across(a, b), surface.across(b, c), surface.across(c, a)] {
    if side is some(neighbor) { others.push(neighbor) }
  }

  if links.get(at) is some(linked) { others.extend(linked) }
}

// Says of each face whether its piece has at least this many faces.
pub fn mark_large(surface: Adjacency, fewest: Int) -> List<Bool> {
  claim result.size == surface.faces().size
  claim every i, face in surface.faces() {
    result[i] == not is_in_speck(face, surface.faces(), fewest)
  }

  claim terminates
  claim never panics

  (count, no_links) = (surface.faces().size, Links())
  var is_seen = List.filled(count, false), is_large = List.filled(count, false)
  for first in 0..count {
    invariant every i in 0..count {
      not is_seen[i] or is_large[i] == not is_in_speck(surface.faces()[i], surface.faces(), fewest)
    }

    if is_seen[first] { continue }
    spec was_seen = is_seen
    var piece: List<Int> = [first]
    is_seen[first] = true
    spread(edit piece, surface, no_links, edit is_seen)
    proof search_finds_piece(piece, surface.faces(), no_links, was_seen, is_seen)
    proof size_decides(piece, surface.faces(), fewest)
    spec before = is_large
    for done, member in piece {
      invariant every i in 0..count {
        is_large[i] == if piece[..done].has(i) { piece.size >= fewest } else { before[i] }
      }

      is_large[member] = piece.size >= fewest
    }
  }

  is_large
}
