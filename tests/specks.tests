// Drops the specks of shapes whose answers are known, using only what a caller can see.

import ../ballpivot {
  BadFewest, ClosedSurface, FewestFaces, Point, Reconstruction, Surface, reconstruct,
  reconstruct_closed,
}
import ../shapes { facing_up, grid, grid_with_gap, island_at, on_plane, open_octahedron }
import ../surfaces { from_lowest, hole_sizes }

fn from_to(first: Int, last: Int) -> List<Int> { List.filled_by(last - first + 1, i => first + i) }

// The grid, a square of two faces, and a stray point.
fn grid_and_square() -> List<Point> {
  grid(10)
    + [facing_up(20.0, 0.0), facing_up(21.0, 0.0), facing_up(20.0, 1.0), facing_up(21.0, 1.0)]
    + [facing_up(40.0, 0.0)]
}

test "a piece that has just enough faces stays, and a negative number is refused" {
  points = grid_and_square()
  closed = reconstruct_closed(points, [0.75], 3, fewest: FewestFaces(each(0, 1, 2)))
  expect closed.surface.faces.size == 164 and hole_sizes(closed.surface).sorted() == [4, 36]
  expect closed.given_up.is_empty() and closed == reconstruct_closed(points, [0.75], 3)
  expect FewestFaces(-1) fails BadFewest { fewest: -1 }
}

test "a speck is dropped whatever the limit, and its points are given up" {
  var work = Reconstruction.new(grid_and_square())
  work.roll(0.75)
  closed = work.closed_surface(3, fewest: FewestFaces(each(3, 162)))
  expect closed.surface.faces == work.surface().faces.filter(face => face.a < 100)
  expect closed.surface.faces.size == 162 and hole_sizes(closed.surface) == [36]
  expect closed.given_up == from_to(100, 103) and closed.surface.unreached == from_to(100, 104)
  expect closed.added.is_empty() and work.left_out().is_empty()
}

test "every piece can be a speck" {
  expect reconstruct_closed(grid_and_square(), [0.75], 3, fewest: FewestFaces(163))
    == ClosedSurface {
      surface: Surface { faces: [], holes: [], unreached: from_to(0, 104) },
      added: [],
      given_up: from_to(0, 103),
    }
}

test "an island that's dropped blocks no filling" {
  closed = reconstruct_closed(island_at(0.0), [0.75], 20, fewest: FewestFaces(2))
  expect closed.surface.faces.size == 130 and closed.added == from_to(116, 129)
  expect hole_sizes(closed.surface) == [36] and closed.given_up == [84, 85, 86]

  open = reconstruct_closed(island_at(0.0), [0.75], 15, fewest: FewestFaces(2))
  expect open.surface.faces.size == 116 and open.added.is_empty()
  expect hole_sizes(open.surface) == [36, 16] and open.given_up == [84, 85, 86]
}

test "dropping changes nothing in the work, so a larger ball can still join the speck" {
  var work = Reconstruction.new(island_at(0.0))
  work.roll(0.75)
  expect work.closed_surface(20, fewest: FewestFaces(2)).given_up == [84, 85, 86]
  expect work.surface().faces.size == 117
  work.roll(3.0)
  expect work.surface().faces.size == 136
  expect work.surface() == reconstruct(island_at(0.0), [0.75, 3.0])
  expect work.closed_surface(20, fewest: FewestFaces(2))
    == ClosedSurface { surface: work.surface(), added: [], given_up: [] }
}

test "the faces that closing would add don't count toward a piece" {
  points = grid_with_gap(4.0, 5.0)
  closed = reconstruct_closed(points, [0.75], 8, fewest: FewestFaces(148))
  expect closed.surface.faces.size == 154 and closed.added.size == 6

  empty = reconstruct_closed(points, [0.75], 8, fewest: FewestFaces(149))
  expect empty.surface.faces.is_empty() and empty.surface.holes.is_empty()
  expect empty.given_up == from_to(0, 95)
}

test "a closed piece can be a speck too" {
  points = shapes.octahedron()
  closed = reconstruct_closed(points, [1.0], 3, fewest: FewestFaces(8))
  expect closed.surface.faces.size == 8 and closed.surface.holes.is_empty()

  empty = reconstruct_closed(points, [1.0], 3, fewest: FewestFaces(9))
  expect empty.surface.faces.is_empty() and empty.given_up == from_to(0, 5)
}

test "a speck's points are listed in order with one that's given up to widen a hole" {
  points = open_octahedron(0.2) + [facing_up(20.0, 0.0), facing_up(21.0, 0.0), facing_up(20.0, 1.0)]
  open = reconstruct_closed(points, [1.0], 4, fewest: FewestFaces(2))
  expect open.surface.faces.size == 7 and from_lowest(open.surface.holes) == [[0, 1, 2]]
  expect open.given_up == [6, 7, 8]

  closed = reconstruct_closed(points, [1.0], 4, may_give_up_points: true, fewest: FewestFaces(2))
  expect closed.surface.faces.size == 6 and closed.added.size == 2
  expect closed.surface.holes.is_empty() and closed.given_up == [0, 6, 7, 8]
}

test "a speck stays if it shares a hole's border with a larger piece, so that hole still closes" {
  points = on_plane(
    [41, 34, 48, 20, 27, 23, 23, 43, 30, 28, 25, 48, 25, 38, 42, 33],
    [24, 33, 21, 14, 34, 20, 15, 10, 9, 2, 27, 3, 17, 30, 1, 27],
  )

  closed = reconstruct_closed(points, [9.0], 5, fewest: FewestFaces(2))
  expect closed.surface.faces.size == 18 and closed.added.size == 3
  expect from_lowest(closed.surface.holes) == [[0, 2, 7, 11, 14, 9, 3, 5, 10, 4, 1, 13]]
  expect closed.given_up.is_empty() and closed == reconstruct_closed(points, [9.0], 5)

  empty = reconstruct_closed(points, [9.0], 5, fewest: FewestFaces(15))
  expect empty.surface.faces.is_empty() and empty.surface.holes.is_empty()
  expect empty.given_up == from_to(0, 15)
}

test "specks that share borders stay together, or go together if no piece is large enough" {
  // These roll pieces of 4, 3 and 1 faces.
  points = on_plane(
    [7, 24, 30, 49, 32, 38, 9, 19, 28, 8, 40, 18],
    [20, 6, 30, 10, 29, 31, 35, 10, 30, 39, 14, 6],
  )

  closed = reconstruct_closed(points, [12.0], 3, fewest: FewestFaces(each(2, 4)))
  expect closed.surface.faces.size == 10 and closed.added.size == 2
  expect from_lowest(closed.surface.holes) == [[0, 6, 8, 2, 5, 10, 1, 11]]
  expect closed.given_up.is_empty()

  empty = reconstruct_closed(points, [12.0], 3, fewest: FewestFaces(5))
  expect empty.surface.faces.is_empty() and empty.surface.holes.is_empty()
  expect empty.given_up == [0, 1, 2, 4, 5, 6, 7, 8, 10, 11]
}
