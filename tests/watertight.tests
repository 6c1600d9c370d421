// Checks the test for a watertight surface that README.md shows, which users copy.

import ../ballpivot { ClosedSurface, Face, FewestFaces, Point, reconstruct_closed }
import ../shapes
import ../surfaces { edges_of }

const readme: [u8] = embed "../README.md"

fn is_watertight(closed: ClosedSurface) -> Bool {
  closed.surface.holes.is_empty() and not closed.surface.faces.is_empty()
}

test "README.md shows the test for a watertight surface that's checked here" {
  expect readme.contains(
    "\n  is_watertight = closed.surface.holes.is_empty() and not closed.surface.faces.is_empty()\n"
  )
}

test "an octahedron is watertight, unless it gets no faces or they're all dropped" {
  points = shapes.octahedron()
  expect is_watertight(reconstruct_closed(points, [1.0], 20))
  expect not is_watertight(reconstruct_closed(points, [0.5], 20))
  expect not is_watertight(reconstruct_closed(points, [1.0], 20, fewest: FewestFaces(10)))
}

type Count = Int where 0 <= it <= 40
type Tenths = Int where 1 <= it <= 15
type Fewest = Int where 0 <= it <= 100

// A model can be printed if it holds some volume, and each edge has a face on both sides.
fn can_be_printed(points: [Point], faces: [Face]) -> Bool {
  volumes = faces.map(face => {
    points[face.a].position.dot(points[face.b].position.cross(points[face.c].position))
  })

  edges = edges_of(faces)
  volumes.sum() > 0.0 and edges.all(((from, to)) => edges.has((to, from)))
}

test "a scan of a ball is called watertight just if it can be printed" (
  count: Count,
  seed: u32,
  tenths: Tenths,
  fewest: Fewest,
) {
  points = shapes.sphere(count, seed)
  closed = reconstruct_closed(points, [F64(tenths) / 10.0], 20, fewest: FewestFaces(fewest))
  expect is_watertight(closed) == can_be_printed(points, closed.surface.faces)
}
