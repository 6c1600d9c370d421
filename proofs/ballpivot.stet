part of ballpivot

// This lemma and the next follow the loop of rolls in `roll_each`, to compare its runs on a list
// of radii and on that list's first `count`.
proof fn rolls_start_alike(
  points: [Point],
  radii: [F64],
  merging: MergingDistance,
  count: Int,
  rolls: Int,
) {
  require 0 <= rolls <= count <= radii.size
  require roll_each.given(points, radii, merging).loop(2).reaches(rolls)
  require roll_each.given(points, radii[..count], merging).loop(2).reaches(rolls)

  claim identical(
    roll_each.given(points, radii, merging).after(rolls).work,
    roll_each.given(points, radii[..count], merging).after(rolls).work,
  )

  if rolls > 0 { rolls_start_alike(points, radii, merging, count, rolls - 1) }
}

proof fn rolls_only_add(
  points: [Point],
  radii: [F64],
  merging: MergingDistance,
  count: Int,
  rolls: Int,
) {
  require 0 <= count <= rolls <= radii.size
  require roll_each.given(points, radii, merging).loop(2).reaches(rolls)

  spec earlier = roll_each.given(points, radii, merging).after(count).work
  claim roll_each.given(points, radii, merging).after(rolls).work.grew_from(earlier)

  if rolls > count { rolls_only_add(points, radii, merging, count, rolls - 1) }
}

// A shorter border would run along one edge both ways, but an edge can only be missing one way.
proof fn border_has_three_points(borders: [List<Int>], border: List<Int>, faces: [Face]) {
  require borders.has(border), border.size > 0
  require every point in border { Int.min_value() <= point <= Int.max_value() }
  require every from: Int, to: Int {
    times_along(borders, from, to) == Int(is_missing(faces, from, to))
  }

  claim border.size >= 3

  if border.size < 3 {
    (first, last) = (border[0], border[border.size - 1])
    prove times_along(borders, first, last) > 0

    // It runs back along the same edge.
    prove times_along(borders, last, first) > 0
  }
}
