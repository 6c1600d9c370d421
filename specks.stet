// Drops the pieces of a surface that have too few faces.

part proofs/specks

import ./adjacency { Adjacency }
import ./face_index { FaceIndex }
import ./geometry { Face }
import ./holes { are_holes_of }
import ./mesh { is_missing, run_along, runs_each_edge_once }
import ./pieces { Links, grows_from, has_link, leads_to, mark_large, marks_whole_pieces, spread }
import ./rings { is_among, lies_along, sides, times_along }
import ./speck_rules {
  after_dropping, are_linked, is_dropped_rim, is_in_speck, is_whole, must_go, share_an_edge,
}

// Takes away each speck that shares no border with a piece that stays, and its rims.
pub fn drop_specks(edit index: FaceIndex, edit borders: List<List<Int>>, fewest: Int) {
  proved require runs_each_edge_once(index.faces) and are_holes_of(borders, index.faces)

  claim index.faces == after_dropping((old index).faces, old borders, fewest)
    and is_whole(index.faces, (old index).faces)
  claim runs_each_edge_once(index.faces) and are_holes_of(borders, index.faces)
  claim index.point_count() == (old index).point_count()
  claim every face in (old index).faces {
    index.faces.has(face) or is_in_speck(face, (old index).faces, fewest)
  }

  claim every border in borders { (old borders).has(border) }
  claim every border in old borders {
    borders.has(border) or is_dropped_rim(border, (old index).faces, old borders, fewest)
  }

  claim terminates
  claim never panics

  // Every piece has a face, so there's no need to look for them.
  if fewest <= 1 { return }

  prove every border in borders { is_among(border, index.point_count()) } by {
    holes.borders_are_reached(borders, index.faces, border)
  }

  surface = Adjacency.of(index)
  stays = mark_staying(surface, borders, fewest)
  if not stays.has(false) { return }

  open = borders.filter(border => has_staying_face(border, surface, stays))
  prove open == borders.filter(border => not is_dropped_rim(border, index.faces, borders, fewest))
  proof rims_go_with_their_faces(index.faces, borders, fewest)
  var faces = List<Face>()
  for at, face in index.faces {
    invariant faces
      == index.faces[..at].filter(face => not must_go(face, index.faces, borders, fewest))

    if stays[at] { faces.push(face) }
  }

  index = FaceIndex.of(faces, index.point_count())
  borders = open
}

// Says of each face whether it stays. The large pieces do, and so does all that a search can come
// to from them, across borders and then through the specks on those.
fn mark_staying(surface: Adjacency, borders: [List<Int>], fewest: Int) -> List<Bool> {
  proved require every border in borders { is_among(border, surface.index.point_count()) }

  claim result.size == surface.faces().size
  claim every i, face in surface.faces() {
    result[i] == not must_go(face, surface.faces(), borders, fewest)
  }

  claim terminates
  claim never panics

  links = link_along(borders, surface)
  var stays = mark_large(surface, fewest)
  var found = links.keys().filter(at => stays[at])
  spec (is_large, first) = (stays, found.size)
  prove marks_whole_pieces(is_large, surface.faces())
  spread(edit found, surface, links, edit stays)
  prove every at in 0..found.size {
    not must_go(surface.faces()[found[at]], surface.faces(), borders, fewest)
  } by {
    found_face_stays(first, found, at, surface.faces(), borders, links, fewest)
  }

  proof other_faces_must_go(stays, surface.faces(), borders, links, fewest)
  stays
}

// Links each border's first face with all of its faces, which is enough to lead from any to any.
fn link_along(borders: [List<Int>], surface: Adjacency) -> Links {
  proved require every border in borders { is_among(border, surface.index.point_count()) }

  claim are_sound_links(result, surface.faces(), borders)
  claim every border in borders { links_up(result, border, surface.faces()) }
  claim never panics

  var links = Links()
  for done, border in borders {
    invariant every earlier in borders[..done] { links_up(links, earlier, surface.faces()) }

    link_with_first(surface.along(border), edit links)
  }

  links
}

fn link_with_first(along: [Int], edit links: Links) {
  claim every one: Int, other: Int {
    has_link(links, one, other)
      == (has_link(old links, one, other)
        or (along.first() == one and along.has(other))
        or (along.first() == other and along.has(one)))
  }

  claim every at, _ in links { (old links).has(at) or along.has(at) }
  claim never panics

  for done, at in along {
    invariant every one: Int, other: Int {
      has_link(links, one, other)
        == (has_link(old links, one, other)
          or (along.first() == one and along[..done].has(other))
          or (along.first() == other and along[..done].has(one)))
    }

    links.get_or_insert(along[0], []).push(at)
    links.get_or_insert(at, []).push(along[0])
  }
}

fn has_staying_face(border: [Int], surface: Adjacency, stays: [Bool]) -> Bool {
  proved require is_among(border, surface.index.point_count())
    and stays.size == surface.faces().size

  claim result == any at, face in surface.faces() { lies_along(face, border) and stays[at] }
  claim never panics

  surface.along(border).any(at => stays[at])
}
