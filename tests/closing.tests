// Closes the holes of shapes whose answers are known, using only what a caller can see.

import vectors { Vec3, vec3 }
import ../ballpivot {
  BadFewest, BadLimit, ClosedSurface, Face, FewestFaces, MergingDistance, Point, Reconstruction,
  Surface, reconstruct, reconstruct_closed,
}
import ../shapes { facing_up, grid, in_space, on_plane, open_octahedron, tilted, up }
import ../surfaces { added_faces, canonical, from_lowest, hole_sizes }

// The grid without the points whose x and y are both from low to high.
fn grid_with_gap(low: F64, high: F64, side: Size = 10) -> List<Point> {
  grid(side)
    .filter(point => not (low <= point.position.x <= high and low <= point.position.y <= high))
}

fn changes_nothing(points: [Point], radius: F64, limit: Int, may_give_up_points: Bool) -> Bool {
  reconstruct_closed(points, [radius], limit, may_give_up_points)
    == ClosedSurface { surface: reconstruct(points, [radius]), added: [], given_up: [] }
}

test "a hole is closed if it's within the limit, and a sheet's rim stays" {
  points = if each(false, true) { tilted(grid_with_gap(4.0, 5.0)) } else { grid_with_gap(4.0, 5.0) }
  rolled = reconstruct(points, [0.75])
  expect rolled.faces.size == 148 and hole_sizes(rolled) == [36, 8]
  expect changes_nothing(points, 0.75, 7, each(false, true))

  closed = reconstruct_closed(points, [0.75], each(8, 100), each(false, true))
  expect closed.surface.faces.size == 154 and closed.surface.faces.starts_with(rolled.faces)
  expect closed.added == [148, 149, 150, 151, 152, 153]
  expect closed.surface.holes == [rolled.holes[0]] and closed.surface.unreached.is_empty()
}

test "a limit that isn't from 3 to 100 is refused, and named" {
  limit = each(2, 101, 0, Int.min_value(), Int.max_value())
  expect reconstruct_closed(grid(3), [1.0], limit) fails BadLimit { .. }
  work = Reconstruction.new(grid(3))
  _ = work.closed_surface(limit) catch e {
    expect e.limit == limit and "{e}" == "the limit {limit} isn't a number of points from 3 to 100"
    return
  }

  panic("the limit was accepted")
}

test "with no points or no radii, there's nothing to close" {
  expect changes_nothing([], 1.0, 3, each(false, true))
  expect reconstruct_closed(grid(2), [], 3).surface == reconstruct(grid(2), [])
}

test "closing changes nothing in the work so far" {
  points = grid_with_gap(4.0, 5.0)
  var work = Reconstruction.new(points)
  work.roll(0.75)
  expect work.closed_surface(8) == reconstruct_closed(points, [0.75], 8)
  expect work.surface().faces.size == 148 and work.closed_surface(7).surface == work.surface()
  work.roll(2.0)
  expect work.surface().faces.size == 154 and work.surface() == reconstruct(points, [0.75, 2.0])
}

test "an unreached point neither joins a filling nor blocks it" {
  var points = grid(10)
  points[44].normal = -up
  closed = reconstruct_closed(points, [1.0], 8, each(false, true))
  expect closed.surface.faces.size == 160 and hole_sizes(closed.surface) == [36]
  expect closed.surface.unreached == [44] and closed.given_up.is_empty()
}

test "nor does a point that was merged away" {
  points = grid_with_gap(4.0, 5.0)
  again = points.map(point => Point { ..point, position: point.position + vec3(0.001, 0.0, 0.0) })
  closed = reconstruct_closed(points + again, [0.75], 8, merging: MergingDistance(0.01))
  expect closed.surface.faces.size == 154 and hole_sizes(closed.surface) == [36]
  expect closed.surface.unreached == List.filled_by(96, i => 96 + i)
}

test "the filling with the least area is used" {
  points = [
    Point { position: vec3(4.0, 0.0, 0.0), normal: vec3(4.0, 0.0, 1.0) },
    Point { position: vec3(0.0, 5.0, 1.0), normal: vec3(0.0, 4.0, 1.0) },
    Point { position: vec3(-4.0, 0.0, 0.0), normal: vec3(-4.0, 0.0, 1.0) },
    Point { position: vec3(0.0, -5.0, 1.0), normal: vec3(0.0, -4.0, 1.0) },
    Point { position: vec3(0.0, 0.0, -2.0), normal: -up },
  ]

  rolled = reconstruct(points, [3.8])
  expect rolled.faces.size == 4 and from_lowest(rolled.holes) == [[0, 1, 2, 3]]
  closed = reconstruct_closed(points, [3.8], 4)
  expect added_faces(closed) == [[0, 1, 2], [0, 2, 3]] and closed.surface.holes.is_empty()
}

fn island_at(z: F64) -> List<Point> {
  grid_with_gap(3.0, 6.0) + [facing_up(4.0, 4.0, z), facing_up(5.0, 4.0, z), facing_up(4.0, 5.0, z)]
}

test "a hole stays if an island lies in it, even where rounding lifts the island" {
  points = each(island_at(0.0), tilted(island_at(0.0)), tilted(tilted(tilted(island_at(0.0)))))
  rolled = reconstruct(points, [0.75])
  expect rolled.faces.size == 117 and hole_sizes(rolled).sorted() == [3, 16, 36]
  expect changes_nothing(points, 0.75, 20, each(false, true))
}

test "or if one stands through it" {
  standing = [vec3(4.0, 4.0, -0.5), vec3(5.0, 4.0, -0.5), vec3(4.5, 4.0, 0.5)].map(
    position => Point { position, normal: vec3(0.0, -1.0, 0.0) }
  )
  points = grid_with_gap(3.0, 6.0) + standing
  rolled = reconstruct(points, [0.75])
  expect rolled.faces.size == 117 and hole_sizes(rolled).sorted() == [3, 16, 36]
  expect changes_nothing(points, 0.75, 20, each(false, true))
}

test "but it's closed under an island that's above it" {
  closed = reconstruct_closed(island_at(each(1.0, 1e-9)), [0.75], 20)
  expect closed.added.size == 14 and closed.surface.faces.size == 117 + 14
  expect hole_sizes(closed.surface) == [36, 3]
}

test "two holes that touch are both closed, and the border that touches them stays" {
  closed = reconstruct_closed(shapes.three_holes(), [12.0], 3)
  expect added_faces(closed) == [[2, 6, 11], [2, 8, 5]] and closed.surface.faces.size == 13
  expect from_lowest(closed.surface.holes) == [[0, 1, 6, 9, 7, 10, 4, 2, 3]]
}

test "a point that holds a hole open is given up, if that's allowed and within the limit" {
  points = open_octahedron(0.2)
  var work = Reconstruction.new(points)
  work.roll(1.0)
  rolled = work.surface()
  expect rolled.faces.size == 7 and from_lowest(rolled.holes) == [[0, 1, 2]]
  expect work.closed_surface(4).surface == rolled
  expect reconstruct_closed(points, [1.0], 4).surface == rolled
  expect changes_nothing(points, 1.0, 3, true)

  closed = work.closed_surface(4, may_give_up_points: true)
  expect closed == reconstruct_closed(points, [1.0], 4, may_give_up_points: true)
  expect closed.surface.faces.size == 6 and closed.added == [4, 5]
  expect closed.surface.faces.starts_with(rolled.faces.filter(face => not face.has_corner(0)))
  expect closed.surface.holes.is_empty()
  expect closed.given_up == [0] and closed.surface.unreached == [0]
  expect work.left_out().is_empty() and work.surface() == rolled
}

test "nothing is taken away if no wider border has a filling" {
  rolled = reconstruct(open_octahedron(0.0), [1.0])
  expect rolled.faces.size == 7 and from_lowest(rolled.holes) == [[0, 1, 2]]
  expect changes_nothing(open_octahedron(0.0), 1.0, 100, true)
}

fn from_to(first: Int, last: Int) -> List<Int> { List.filled_by(last - first + 1, i => first + i) }

// The grid, a square of two faces, and a stray point.
fn grid_and_square() -> List<Point> {
  grid(10)
    + [facing_up(20.0, 0.0), facing_up(21.0, 0.0), facing_up(20.0, 1.0), facing_up(21.0, 1.0)]
    + [facing_up(40.0, 0.0)]
}

test "a piece that has just enough faces stays, and a negative number is refused" {
  points = grid_and_square()
  closed = reconstruct_closed(points, [0.75], 3, fewest: FewestFaces(each(0, 1, 2)))
  expect closed.surface.faces.size == 164 and hole_sizes(closed.surface).sorted() == [4, 36]
  expect closed.given_up.is_empty() and closed == reconstruct_closed(points, [0.75], 3)
  expect FewestFaces(-1) fails BadFewest { fewest: -1 }
}

test "a speck is dropped whatever the limit, and its points are given up" {
  var work = Reconstruction.new(grid_and_square())
  work.roll(0.75)
  closed = work.closed_surface(3, fewest: FewestFaces(each(3, 162)))
  expect closed.surface.faces == work.surface().faces.filter(face => face.a < 100)
  expect closed.surface.faces.size == 162 and hole_sizes(closed.surface) == [36]
  expect closed.given_up == from_to(100, 103) and closed.surface.unreached == from_to(100, 104)
  expect closed.added.is_empty() and work.left_out().is_empty()
}

test "every piece can be a speck" {
  expect reconstruct_closed(grid_and_square(), [0.75], 3, fewest: FewestFaces(163))
    == ClosedSurface {
      surface: Surface { faces: [], holes: [], unreached: from_to(0, 104) },
      added: [],
      given_up: from_to(0, 103),
    }
}

test "an island that's dropped blocks no filling" {
  closed = reconstruct_closed(island_at(0.0), [0.75], 20, fewest: FewestFaces(2))
  expect closed.surface.faces.size == 130 and closed.added == from_to(116, 129)
  expect hole_sizes(closed.surface) == [36] and closed.given_up == [84, 85, 86]

  open = reconstruct_closed(island_at(0.0), [0.75], 15, fewest: FewestFaces(2))
  expect open.surface.faces.size == 116 and open.added.is_empty()
  expect hole_sizes(open.surface) == [36, 16] and open.given_up == [84, 85, 86]
}

test "dropping changes nothing in the work, so a larger ball can still join the speck" {
  var work = Reconstruction.new(island_at(0.0))
  work.roll(0.75)
  expect work.closed_surface(20, fewest: FewestFaces(2)).given_up == [84, 85, 86]
  expect work.surface().faces.size == 117
  work.roll(3.0)
  expect work.surface().faces.size == 136
  expect work.surface() == reconstruct(island_at(0.0), [0.75, 3.0])
  expect work.closed_surface(20, fewest: FewestFaces(2))
    == ClosedSurface { surface: work.surface(), added: [], given_up: [] }
}

test "the faces that closing would add don't count toward a piece" {
  points = grid_with_gap(4.0, 5.0)
  closed = reconstruct_closed(points, [0.75], 8, fewest: FewestFaces(148))
  expect closed.surface.faces.size == 154 and closed.added.size == 6

  empty = reconstruct_closed(points, [0.75], 8, fewest: FewestFaces(149))
  expect empty.surface.faces.is_empty() and empty.surface.holes.is_empty()
  expect empty.given_up == from_to(0, 95)
}

test "a closed piece can be a speck too" {
  points = shapes.octahedron()
  closed = reconstruct_closed(points, [1.0], 3, fewest: FewestFaces(8))
  expect closed.surface.faces.size == 8 and closed.surface.holes.is_empty()

  empty = reconstruct_closed(points, [1.0], 3, fewest: FewestFaces(9))
  expect empty.surface.faces.is_empty() and empty.given_up == from_to(0, 5)
}

test "a speck's points are listed in order with one that's given up to widen a hole" {
  points = open_octahedron(0.2) + [facing_up(20.0, 0.0), facing_up(21.0, 0.0), facing_up(20.0, 1.0)]
  open = reconstruct_closed(points, [1.0], 4, fewest: FewestFaces(2))
  expect open.surface.faces.size == 7 and from_lowest(open.surface.holes) == [[0, 1, 2]]
  expect open.given_up == [6, 7, 8]

  closed = reconstruct_closed(points, [1.0], 4, may_give_up_points: true, fewest: FewestFaces(2))
  expect closed.surface.faces.size == 6 and closed.added.size == 2
  expect closed.surface.holes.is_empty() and closed.given_up == [0, 6, 7, 8]
}

test "a speck stays if it shares a hole's border with a larger piece, so that hole still closes" {
  points = on_plane(
    [41, 34, 48, 20, 27, 23, 23, 43, 30, 28, 25, 48, 25, 38, 42, 33],
    [24, 33, 21, 14, 34, 20, 15, 10, 9, 2, 27, 3, 17, 30, 1, 27],
  )

  closed = reconstruct_closed(points, [9.0], 5, fewest: FewestFaces(2))
  expect closed.surface.faces.size == 18 and closed.added.size == 3
  expect from_lowest(closed.surface.holes) == [[0, 2, 7, 11, 14, 9, 3, 5, 10, 4, 1, 13]]
  expect closed.given_up.is_empty() and closed == reconstruct_closed(points, [9.0], 5)

  empty = reconstruct_closed(points, [9.0], 5, fewest: FewestFaces(15))
  expect empty.surface.faces.is_empty() and empty.surface.holes.is_empty()
  expect empty.given_up == from_to(0, 15)
}

test "specks that share borders stay together, or go together if no piece is large enough" {
  // These roll pieces of 4, 3 and 1 faces.
  points = on_plane(
    [7, 24, 30, 49, 32, 38, 9, 19, 28, 8, 40, 18],
    [20, 6, 30, 10, 29, 31, 35, 10, 30, 39, 14, 6],
  )

  closed = reconstruct_closed(points, [12.0], 3, fewest: FewestFaces(each(2, 4)))
  expect closed.surface.faces.size == 10 and closed.added.size == 2
  expect from_lowest(closed.surface.holes) == [[0, 6, 8, 2, 5, 10, 1, 11]]
  expect closed.given_up.is_empty()

  empty = reconstruct_closed(points, [12.0], 3, fewest: FewestFaces(5))
  expect empty.surface.faces.is_empty() and empty.surface.holes.is_empty()
  expect empty.given_up == [0, 1, 2, 4, 5, 6, 7, 8, 10, 11]
}

test "a gap that touches the rim twice is listed and filled, in either order of the points" {
  points = in_space(
    [1.8, 0.67, 3.06, 2.37, 2.35, 1.23, 1.75, 2.89, 3.06, 1.27],
    [1.48, 0.74, 2.24, 1.25, 1.29, 2.32, 1.82, 0.46, 1.28, 2.69],
    [0.44, -0.23, -0.08, 0.61, 0.22, -0.02, 0.53, -0.1, 0.21, -0.02],
  )

  (given, gap, rim) = each(
    (points, [2, 6, 4], [0, 4, 1, 5, 9, 2, 8, 7, 3]),
    (points.reversed(), [3, 5, 7], [0, 7, 1, 2, 6, 9, 5, 8, 4]),
  )

  rolled = reconstruct(given, [0.7, 1.0])
  expect rolled.faces.size == 10 and from_lowest(rolled.holes) == [rim.list(), gap.list()]
  closed = reconstruct_closed(given, [0.7, 1.0], 20)
  expect closed.surface.faces.size == 11 and added_faces(closed) == [gap.list()]
  expect from_lowest(closed.surface.holes) == [rim.list()]
}

test "so is a gap beside a speck, which keeps a rim of its own" {
  points = in_space(
    [2.53, 2.17, 1.25, 2.45, 3.03, 2.58, 2.11, 0.22, 2.98, 0.8, 2.75, 1.48],
    [1.65, 2.19, 1.14, 0.01, 3.31, 1.59, 0.39, 2.29, 2.97, 0.25, 3.21, 1.88],
    [-0.1, 0.02, -0.27, 0.11, -0.45, 0.68, -0.4, 0.06, -0.71, 1.03, 0.34, -0.34],
  )

  rim: List<Int> = [1, 10, 5, 3, 9, 2, 7, 11]
  rolled = reconstruct(points, [0.7, 1.0])
  expect rolled.faces.size == 11 and from_lowest(rolled.holes) == [[0, 2, 5], [0, 10, 4, 8], rim]
  closed = reconstruct_closed(points, [0.7, 1.0], 20, fewest: FewestFaces(4))
  expect closed.surface.faces.size == 10 and added_faces(closed) == [[0, 2, 5]]
  expect from_lowest(closed.surface.holes) == [rim] and closed.given_up == [4, 8]
  expect closed.surface.unreached == (rolled.unreached + [4, 8]).sorted()
}

test "a border of just 100 points is closed at the largest limit, and not below it" {
  points = grid_with_gap(3.0, 27.0, side: 31)
  rolled = reconstruct(points, [0.75])
  expect points.size == 336 and rolled.faces.size == 452
  expect hole_sizes(rolled).sorted() == [100, 120]
  expect changes_nothing(points, 0.75, 99, false)

  closed = reconstruct_closed(points, [0.75], 100)
  expect closed.added.size == 98 and hole_sizes(closed.surface) == [120]
}

test "an earlier filling goes with a point that's given up" {
  points = in_space(
    [4.0, 19.0, 8.0, 19.0, 4.0, 12.0, 14.0, 18.0],
    [20.0, 18.0, 10.0, 11.0, 19.0, 14.0, 15.0, 18.0],
    [-8.0, 0.0, -1.0, 3.0, -4.0, -3.0, 2.0, 1.0],
  )

  rolled = reconstruct(points, [7.0, 10.0])
  expect rolled.faces.size == 7
    and from_lowest(rolled.holes) == [[0, 1, 3, 2, 4], [0, 5, 7], [4, 6, 5]]
  expect added_faces(reconstruct_closed(points, [7.0, 10.0], 8)) == [[0, 5, 7]]

  closed = reconstruct_closed(points, [7.0, 10.0], 8, may_give_up_points: true)
  expect closed.given_up == [5] and not closed.surface.faces.any(face => face.has_corner(5))
  expect closed.surface.faces.size == 7 and added_faces(closed) == [[0, 4, 7], [4, 6, 7]]
  expect from_lowest(closed.surface.holes) == [[0, 1, 3, 2, 4]]
}

test "widening a hole up to another hole's border leaves that border as it was" {
  points = in_space(
    [1.0, 12.0, 5.0, 2.0, 13.0, 0.0],
    [16.0, 16.0, 15.0, 5.0, 2.0, 16.0],
    [3.0, -5.0, 2.0, -1.0, -6.0, -4.0],
  )

  rolled = reconstruct(points, [7.0, 10.0])
  expect rolled.faces.size == 5 and from_lowest(rolled.holes) == [[0, 2, 5], [1, 4, 3, 5]]
  expect reconstruct_closed(points, [7.0, 10.0], 8).added.is_empty()

  closed = reconstruct_closed(points, [7.0, 10.0], 8, may_give_up_points: true)
  gone = rolled.faces.filter(face => not closed.surface.faces.has(face))
  expect closed.given_up == [0]
  expect canonical(gone) == [[0, 3, 2], [0, 5, 3]]
  expect closed.surface.faces.size == 4 and added_faces(closed) == [[2, 5, 3]]
  expect from_lowest(closed.surface.holes) == [[1, 4, 3, 5]]
}

// The loop 1 2 5 is about 24.3 long, and takes the edge from 5 to 1 from the gap 1 9 5, which is
// about 31.0.
test "a shorter loop takes a gap's edge, so that the gap isn't a hole of its own" {
  points = in_space(
    [3.0, 9.0, 12.0, 10.0, 10.0, 6.0, 13.0, 5.0, 19.0, 4.0],
    [0.0, 7.0, 7.0, 18.0, 16.0, 6.0, 5.0, 23.0, 18.0, 8.0],
    [0.0, -1.0, 7.0, -1.0, 2.0, 8.0, -3.0, 4.0, 8.0, -6.0],
  )

  rolled = reconstruct(points, [7.0, 10.0])
  expect rolled.faces.size == 12
  expect from_lowest(rolled.holes) == [[0, 9, 3, 6], [1, 2, 5], [1, 9, 5, 7, 8, 6, 4]]
  expect reconstruct_closed(points, [7.0, 10.0], 8).added.is_empty()
}

test "a filling covers an island that's just below it, unless the island is dropped" {
  covered = reconstruct_closed(island_at(-0.001), [0.75], 20)
  expect covered.surface.faces.size == 131 and covered.added.size == 14
  expect hole_sizes(covered.surface) == [36, 3]

  dropped = reconstruct_closed(island_at(-0.001), [0.75], 20, fewest: FewestFaces(2))
  expect dropped.surface.faces.size == 130 and hole_sizes(dropped.surface) == [36]
  expect dropped.given_up == [84, 85, 86]
}
