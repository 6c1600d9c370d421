// Shows that the fillings for two stretches of a border, and a face between them, make a filling.

part of filling

// Only the next face may run from the stretch's start to its end.
spec fn fills_stretch(faces: [Face], stretch: [Int]) -> Bool {
  opaque

  stretch.size >= 2
    and fills(faces, stretch)
    and (every face in faces { face.a != face.b and face.b != face.c and face.c != face.a })
    and not run_along(faces, stretch[0], stretch[stretch.size - 1])
}

spec fn fill_stretches(fillings: [List<Filling?>], border: [Int]) -> Bool {
  every at, row in fillings {
    row.size == border.size - at - 1 and every start, filling in row {
      if filling is some(found) { fills_stretch(found.faces, border[start..start + at + 2]) }
    }
  }
}

proof fn fillings_join(
  border: [Int],
  start: Int,
  middle: Int,
  end: Int,
  before: [Face],
  after: [Face],
) {
  require 0 <= start < middle < end < border.size, is_simple(border)
  require every point in border { 0 <= point <= Int.max_value() }
  require fills_stretch(before, border[start..middle + 1]),
    fills_stretch(after, border[middle..end + 1])

  spec face = Face { a: border[start], b: border[middle], c: border[end] }
  claim fills_stretch(before + after + [face], border[start..end + 1])

  (first, second, whole) =
    (border[start..middle + 1], border[middle..end + 1], border[start..end + 1])
  outlines_join(whole, middle - start)
  prove whole[..middle - start + 1] == first and whole[middle - start..] == second
  prove every point in first { point == border[middle] or not second.has(point) }
  prove runs_each_edge_once(before + after)
  prove runs_each_edge_once(before + after + [face])
}

proof fn outlines_join(ring: [Int], middle: Int) {
  require 0 < middle < ring.size - 1

  spec (a, b, c) = (ring[0], ring[middle], ring[ring.size - 1])
  claim every from: Int, to: Int {
    net_around(ring, from, to)
      == net_around(ring[..middle + 1], from, to)
        + net_around(ring[middle..], from, to)
        + net_around([a, b, c], from, to)
  }

  steps_split(ring[..ring.size - 1], middle, c)
}
