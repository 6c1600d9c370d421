// Closes the holes of shapes whose answers are known, using only what a caller can see.

import vectors { vec3 }
import ../ballpivot {
  BadLimit, ClosedSurface, FewestFaces, MergingDistance, Point, Reconstruction, reconstruct,
  reconstruct_closed,
}
import ../shapes { grid, grid_with_gap, in_space, island_at, open_octahedron, tilted, up }
import ../surfaces { added_faces, canonical, from_lowest, hole_sizes }

fn changes_nothing(points: [Point], radius: F64, limit: Int, may_give_up_points: Bool) -> Bool {
  reconstruct_closed(points, [radius], limit, may_give_up_points)
    == ClosedSurface { surface: reconstruct(points, [radius]), added: [], given_up: [] }
}

test "a hole is closed if it's within the limit, and a sheet's rim stays" {
  points = if each(false, true) { tilted(grid_with_gap(4.0, 5.0)) } else { grid_with_gap(4.0, 5.0) }
  rolled = reconstruct(points, [0.75])
  expect rolled.faces.size == 148 and hole_sizes(rolled) == [36, 8]
  expect changes_nothing(points, 0.75, 7, each(false, true))

  closed = reconstruct_closed(points, [0.75], each(8, 100), each(false, true))
  expect closed.surface.faces.size == 154 and closed.surface.faces.starts_with(rolled.faces)
  expect closed.added == [148, 149, 150, 151, 152, 153]
  expect closed.surface.holes == [rolled.holes[0]] and closed.surface.unreached.is_empty()
}

test "a limit that isn't from 3 to 100 is refused, and named" {
  limit = each(2, 101, 0, Int.min_value(), Int.max_value())
  expect reconstruct_closed(grid(3), [1.0], limit) fails BadLimit { .. }
  work = Reconstruction.new(grid(3))
  _ = work.closed_surface(limit) catch e {
    expect e.limit == limit and "{e}" == "the limit {limit} isn't a number of points from 3 to 100"
    return
  }

  panic("the limit was accepted")
}

test "with no points or no radii, there's nothing to close" {
  expect changes_nothing([], 1.0, 3, each(false, true))
  expect reconstruct_closed(grid(2), [], 3).surface == reconstruct(grid(2), [])
}

test "closing changes nothing in the work so far" {
  points = grid_with_gap(4.0, 5.0)
  var work = Reconstruction.new(points)
  work.roll(0.75)
  expect work.closed_surface(8) == reconstruct_closed(points, [0.75], 8)
  expect work.surface().faces.size == 148 and work.closed_surface(7).surface == work.surface()
  work.roll(2.0)
  expect work.surface().faces.size == 154 and work.surface() == reconstruct(points, [0.75, 2.0])
}

test "an unreached point neither joins a filling nor blocks it" {
  var points = grid(10)
  points[44].normal = -up
  closed = reconstruct_closed(points, [1.0], 8, each(false, true))
  expect closed.surface.faces.size == 160 and hole_sizes(closed.surface) == [36]
  expect closed.surface.unreached == [44] and closed.given_up.is_empty()
}

test "a point that was merged away neither joins a filling nor blocks it" {
  points = grid_with_gap(4.0, 5.0)
  again = points.map(point => Point { ..point, position: point.position + vec3(0.001, 0.0, 0.0) })
  closed = reconstruct_closed(points + again, [0.75], 8, merging: MergingDistance(0.01))
  expect closed.surface.faces.size == 154 and hole_sizes(closed.surface) == [36]
  expect closed.surface.unreached == List.filled_by(96, i => 96 + i)
}

test "the filling with the least area is used" {
  points = [
    Point { position: vec3(4.0, 0.0, 0.0), normal: vec3(4.0, 0.0, 1.0) },
    Point { position: vec3(0.0, 5.0, 1.0), normal: vec3(0.0, 4.0, 1.0) },
    Point { position: vec3(-4.0, 0.0, 0.0), normal: vec3(-4.0, 0.0, 1.0) },
    Point { position: vec3(0.0, -5.0, 1.0), normal: vec3(0.0, -4.0, 1.0) },
    Point { position: vec3(0.0, 0.0, -2.0), normal: -up },
  ]

  rolled = reconstruct(points, [3.8])
  expect rolled.faces.size == 4 and from_lowest(rolled.holes) == [[0, 1, 2, 3]]
  closed = reconstruct_closed(points, [3.8], 4)
  expect added_faces(closed) == [[0, 1, 2], [0, 2, 3]] and closed.surface.holes.is_empty()
}

test "a hole stays if an island lies in it, even where rounding lifts the island" {
  points = each(island_at(0.0), tilted(island_at(0.0)), tilted(tilted(tilted(island_at(0.0)))))
  rolled = reconstruct(points, [0.75])
  expect rolled.faces.size == 117 and hole_sizes(rolled).sorted() == [3, 16, 36]
  expect changes_nothing(points, 0.75, 20, each(false, true))
}

test "a hole stays if an island stands through it" {
  standing = [vec3(4.0, 4.0, -0.5), vec3(5.0, 4.0, -0.5), vec3(4.5, 4.0, 0.5)].map(
    position => Point { position, normal: vec3(0.0, -1.0, 0.0) }
  )
  points = grid_with_gap(3.0, 6.0) + standing
  rolled = reconstruct(points, [0.75])
  expect rolled.faces.size == 117 and hole_sizes(rolled).sorted() == [3, 16, 36]
  expect changes_nothing(points, 0.75, 20, each(false, true))
}

test "a hole is closed under an island that's above it" {
  closed = reconstruct_closed(island_at(each(1.0, 1e-9)), [0.75], 20)
  expect closed.added.size == 14 and closed.surface.faces.size == 117 + 14
  expect hole_sizes(closed.surface) == [36, 3]
}

test "two holes that touch are both closed, and the border that touches them stays" {
  closed = reconstruct_closed(shapes.three_holes(), [12.0], 3)
  expect added_faces(closed) == [[2, 6, 11], [2, 8, 5]] and closed.surface.faces.size == 13
  expect from_lowest(closed.surface.holes) == [[0, 1, 6, 9, 7, 10, 4, 2, 3]]
}

test "a point that holds a hole open is given up, if that's allowed and within the limit" {
  points = open_octahedron(0.2)
  var work = Reconstruction.new(points)
  work.roll(1.0)
  rolled = work.surface()
  expect rolled.faces.size == 7 and from_lowest(rolled.holes) == [[0, 1, 2]]
  expect work.closed_surface(4).surface == rolled
  expect reconstruct_closed(points, [1.0], 4).surface == rolled
  expect changes_nothing(points, 1.0, 3, true)

  closed = work.closed_surface(4, may_give_up_points: true)
  expect closed == reconstruct_closed(points, [1.0], 4, may_give_up_points: true)
  expect closed.surface.faces.size == 6 and closed.added == [4, 5]
  expect closed.surface.faces.starts_with(rolled.faces.filter(face => not face.has_corner(0)))
  expect closed.surface.holes.is_empty()
  expect closed.given_up == [0] and closed.surface.unreached == [0]
  expect work.left_out().is_empty() and work.surface() == rolled
}

test "nothing is taken away if no wider border has a filling" {
  rolled = reconstruct(open_octahedron(0.0), [1.0])
  expect rolled.faces.size == 7 and from_lowest(rolled.holes) == [[0, 1, 2]]
  expect changes_nothing(open_octahedron(0.0), 1.0, 100, true)
}

test "a border of just 100 points is closed at the largest limit, and not below it" {
  points = grid_with_gap(3.0, 27.0, side: 31)
  rolled = reconstruct(points, [0.75])
  expect points.size == 336 and rolled.faces.size == 452
  expect hole_sizes(rolled).sorted() == [100, 120]
  expect changes_nothing(points, 0.75, 99, false)

  closed = reconstruct_closed(points, [0.75], 100)
  expect closed.added.size == 98 and hole_sizes(closed.surface) == [120]
}

test "an earlier filling goes with a point that's given up" {
  points = in_space(
    [4.0, 19.0, 8.0, 19.0, 4.0, 12.0, 14.0, 18.0],
    [20.0, 18.0, 10.0, 11.0, 19.0, 14.0, 15.0, 18.0],
    [-8.0, 0.0, -1.0, 3.0, -4.0, -3.0, 2.0, 1.0],
  )

  rolled = reconstruct(points, [7.0, 10.0])
  expect rolled.faces.size == 7
    and from_lowest(rolled.holes) == [[0, 1, 3, 2, 4], [0, 5, 7], [4, 6, 5]]
  expect added_faces(reconstruct_closed(points, [7.0, 10.0], 8)) == [[0, 5, 7]]

  closed = reconstruct_closed(points, [7.0, 10.0], 8, may_give_up_points: true)
  expect closed.given_up == [5] and not closed.surface.faces.any(face => face.has_corner(5))
  expect closed.surface.faces.size == 7 and added_faces(closed) == [[0, 4, 7], [4, 6, 7]]
  expect from_lowest(closed.surface.holes) == [[0, 1, 3, 2, 4]]
}

test "widening a hole up to another hole's border leaves that border as it was" {
  points = in_space(
    [1.0, 12.0, 5.0, 2.0, 13.0, 0.0],
    [16.0, 16.0, 15.0, 5.0, 2.0, 16.0],
    [3.0, -5.0, 2.0, -1.0, -6.0, -4.0],
  )

  rolled = reconstruct(points, [7.0, 10.0])
  expect rolled.faces.size == 5 and from_lowest(rolled.holes) == [[0, 2, 5], [1, 4, 3, 5]]
  expect reconstruct_closed(points, [7.0, 10.0], 8).added.is_empty()

  closed = reconstruct_closed(points, [7.0, 10.0], 8, may_give_up_points: true)
  gone = rolled.faces.filter(face => not closed.surface.faces.has(face))
  expect closed.given_up == [0]
  expect canonical(gone) == [[0, 3, 2], [0, 5, 3]]
  expect closed.surface.faces.size == 4 and added_faces(closed) == [[2, 5, 3]]
  expect from_lowest(closed.surface.holes) == [[1, 4, 3, 5]]
}

test "a filling covers an island that's just below it, unless the island is dropped" {
  covered = reconstruct_closed(island_at(-0.001), [0.75], 20)
  expect covered.surface.faces.size == 131 and covered.added.size == 14
  expect hole_sizes(covered.surface) == [36, 3]

  dropped = reconstruct_closed(island_at(-0.001), [0.75], 20, fewest: FewestFaces(2))
  expect dropped.surface.faces.size == 130 and hole_sizes(dropped.surface) == [36]
  expect dropped.given_up == [84, 85, 86]
}
