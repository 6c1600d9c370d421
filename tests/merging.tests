// Checks which points a merging distance leaves out, using only what a caller can see.

import vectors { Vec3, vec3 }
import ../ballpivot { BadDistance, MergingDistance, Point, Reconstruction, Surface, reconstruct }
import ../shapes { facing_up, grid, up }

fn merged(points: [Point], distance: F64) -> Reconstruction {
  Reconstruction.new(points, MergingDistance(distance))
}

fn moved(points: [Point], offset: Vec3<F64>) -> List<Point> {
  points.map(point => Point { ..point, position: point.position + offset })
}

fn hole_sizes(surface: Surface) -> List<Size> { surface.holes.map(border => border.size) }

test "a grid that was scanned twice merges into its first scan" {
  points = grid(10) + moved(grid(10), vec3(0.001, 0.0005, 0.0002))
  second_scan = List.filled_by(100, i => 100 + i)
  var work = merged(points, 0.01)
  expect work.spacing() == 1.0 and work.left_out() == second_scan
  for radius in [2.0, 4.0, 8.0] { work.roll(radius) }
  surface = work.surface()
  expect surface.faces.size == 162 and hole_sizes(surface) == [36]
  expect surface.unreached == second_scan and work.left_out() == second_scan
  expect reconstruct(points, [2.0, 4.0, 8.0], MergingDistance(0.01)) == surface

  unmerged = Reconstruction.new(points)
  expect unmerged.spacing() is some(spacing) and (spacing - 0.00114).abs() < 0.000005
  expect unmerged.left_out().is_empty()
}

test "a point is kept if the only earlier one that's near enough was left out" {
  var work = merged([0.0, 0.5, 1.0, 1.25].map(x => facing_up(x, 0.0)), 0.5)
  work.roll(1.0)
  expect work.left_out() == [1, 3] and work.spacing() == 1.0
  expect work.surface().unreached == [0, 1, 2, 3]
}

test "a thin plate keeps both sides" {
  points = grid(10) + moved(grid(10), up * -0.1).map(point => Point { ..point, normal: -up })
  surface = reconstruct(points, [1.0], MergingDistance(0.5))
  expect merged(points, 0.5).left_out().is_empty()
  expect surface.faces.size == 324 and hole_sizes(surface) == [36, 36]
}

test "a point that's left out doesn't stop the ball" {
  points = [
    facing_up(0.0, 0.0),
    facing_up(1.0, 0.0),
    facing_up(0.0, 1.0),
    facing_up(0.1, 0.1, 0.05),
  ]
  [face] = reconstruct(points, [1.0], MergingDistance(0.2)).faces else panic("there's one face")
  expect face.has_edge(0, 1) and face.has_edge(1, 2)
  expect merged(points, 0.2).left_out() == [3]

  zero = each(0.0, -0.0)
  expect reconstruct(points, [1.0], MergingDistance(zero)).faces.size == 3
  expect reconstruct(points, [1.0], MergingDistance(zero)) == reconstruct(points, [1.0])
  expect merged(points, zero).left_out().is_empty()
}

test "a distance that's negative or isn't finite is refused, by name" {
  distance = each(-1.0, -1e-320, 0.0 / 0.0, F64.infinity(), -F64.infinity())
  expect merged(grid(10), distance) fails BadDistance { .. }
  _ = reconstruct(grid(10), [1.0], MergingDistance(distance)) catch e {
    expect "{e}" == "the merging distance {distance} isn't a finite number of 0 or more"
    return
  }

  panic("the distance was accepted")
}

test "a huge distance keeps only the first point" {
  var work = merged(grid(10), each(1e300, F64.max_value()))
  work.roll(1.0)
  expect work.left_out() == List.filled_by(99, i => 1 + i)
  expect work.surface().faces.is_empty() and work.spacing() is none
}

test "normals oppose from a millionth of a radian past a right angle, whatever their lengths" {
  first = Point { position: Vec3<F64>.zero(), normal: up * each(1e-300, 1.0, 1e300) }
  (dip, left_out) = each((0.0, 1), (0.9e-6, 1), (1.1e-6, 0))
  second = Point { position: up, normal: vec3(1.0, 0.0, -dip) * each(1e-300, 1.0, 1e300) }
  expect merged([first, second], 1.0).left_out().size == left_out
}

test "a repeat is left out even if it opposes the point that it repeats" {
  points = [facing_up(1.0, 0.0), Point { ..facing_up(each(1.0, 1.0 + 5e-15), 0.0), normal: -up }]
  expect merged(points, each(0.0, 1e-20, 0.5)).left_out() == [1]
}

// A caller may list what these can fail with, and take a Surface apart, so neither list may grow.
fn face_count(points: [Point]) -> Size fails ballpivot.BadPoint | ballpivot.BadRadius {
  _ = Reconstruction.new(points)
  Surface { faces, holes: _, unreached: _ } = reconstruct(points, [1.0])
  faces.size
}

test "a caller that doesn't merge needn't know of it" { expect face_count(grid(2)) == 2 }
