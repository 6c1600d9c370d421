part of ballpivot

// This lemma and the next follow the loop of rolls in `roll_each`, to compare its runs on a list
// of radii and on that list's first `count`.
proof fn rolls_start_alike(
  points: [Point],
  radii: [F64],
  merging: MergingDistance,
  count: Int,
  rolls: Int,
) {
  require 0 <= rolls <= count <= radii.size
  require roll_each.given(points, radii, merging).loop(2).reaches(rolls)
  require roll_each.given(points, radii[..count], merging).loop(2).reaches(rolls)

  claim identical(
    roll_each.given(points, radii, merging).after(rolls).work,
    roll_each.given(points, radii[..count], merging).after(rolls).work,
  )

  if rolls > 0 { rolls_start_alike(points, radii, merging, count, rolls - 1) }
}

proof fn rolls_only_add(
  points: [Point],
  radii: [F64],
  merging: MergingDistance,
  count: Int,
  rolls: Int,
) {
  require 0 <= count <= rolls <= radii.size
  require roll_each.given(points, radii, merging).loop(2).reaches(rolls)

  spec earlier = roll_each.given(points, radii, merging).after(count).work
  claim roll_each.given(points, radii, merging).after(rolls).work.grew_from(earlier)

  if rolls > count { rolls_only_add(points, radii, merging, count, rolls - 1) }
}

// The first faces that remain are just those that have no point which is now in no face.
proof fn marks_are_given_up(made: [Face], first: [Face], is_marked: [Bool], given_up: [Int]) {
  require made.starts_with(first)
  require every face in first {
    every point in [face.a, face.b, face.c] {
      given_up.has(point) == not reach(avoiding(made, is_marked), point)
    }
  }

  claim avoiding(made, is_marked).starts_with(avoiding(first, is_marked))
  claim avoiding(first, is_marked) == first.filter(
    face => not (given_up.has(face.a) or given_up.has(face.b) or given_up.has(face.c))
  )

  prove every face in first {
    avoids(face, is_marked)
      == not (given_up.has(face.a) or given_up.has(face.b) or given_up.has(face.c))
  }
}

// An edge that's open in the end is on a border that stayed, so it was open before.
proof fn no_edge_opens(rolled: [Face], borders: [List<Int>], faces: [Face], open: [List<Int>]) {
  require are_holes_of(borders, rolled), are_holes_of(open, faces)
  require every border in open { borders.has(border) }

  claim every from: Int, to: Int {
    not is_missing(faces, from, to) or is_missing(rolled, from, to)
  }
}
