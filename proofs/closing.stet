// Shows that faces which have a hole's border as their outline close that hole, and change no
// other.

part of closing

// Whether the outline of the faces has changed by just this border.
spec fn adds_outline(after: [Face], before: [Face], border: [Int]) -> Bool {
  every from: Int, to: Int {
    net_along(after, from, to) == net_along(before, from, to) + net_around(border, from, to)
  }
}

proof fn net_is_by_edges(faces: [Face], from: Int, to: Int) {
  require runs_each_edge_once(faces)

  claim net_along(faces, from, to)
    == Int(run_along(faces, from, to)) - Int(run_along(faces, to, from))
}

proof fn one_hole_closes(
  earlier: [List<Int>],
  border: List<Int>,
  later: [List<Int>],
  before: [Face],
  after: [Face],
) {
  require are_holes_of(earlier + [border] + later, before), adds_outline(after, before, border)
  require runs_each_edge_once(before), runs_each_edge_once(after)

  claim are_holes_of(earlier + later, after)

  prove every from: Int, to: Int {
    times_along(earlier + later, from, to) == Int(is_missing(after, from, to))
  } by {
    net_is_by_edges(before, from, to)
    net_is_by_edges(after, from, to)
    prove times_along(earlier + [border] + later, from, to)
      == times_along(earlier + later, from, to) + sides(border).count_of((from, to))
    prove times_along(earlier + [border] + later, to, from)
      == times_along(earlier + later, to, from) + sides(border).count_of((to, from))
  }
}

proof fn turning_keeps_outline(border: [Int], at: Int) {
  require 0 <= at < border.size

  claim every from: Int, to: Int {
    net_around(border[at + 1..] + border[..at] + [border[at]], from, to)
      == net_around(border, from, to)
  }

  if at + 1 < border.size { turning_keeps_sides(border, at + 1) }
}

// Taking a face from the side of a ring puts its third corner into the ring.
proof fn ring_takes_corner(path: [Int], corner: Int, end: Int) {
  require path.size > 0

  spec last = path[path.size - 1]
  claim every from: Int, to: Int {
    net_around(path + [corner] + [end], from, to)
      == net_around(path + [end], from, to) + net_around([last, corner, end], from, to)
  }

  prove (path + [corner] + [end])[..path.size + 1] == path + [corner]
  prove (path + [corner])[..path.size] == path and (path + [end])[..path.size] == path
}

// A ring that goes out to a point and straight back has the same outline without it.
proof fn spike_is_nothing(path: [Int], point: Int) {
  require path.size > 0

  claim if path[0] == path[path.size - 1] {
    every from: Int, to: Int {
      net_around(path + [point], from, to) == net_around(path[..path.size - 1], from, to)
    }
  }

  prove (path + [point])[..path.size] == path
}
