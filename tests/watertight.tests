// Checks the test for a watertight surface that README.md shows, which users copy.

import vectors { vec3 }
import ../ballpivot { ClosedSurface, FewestFaces, Point, reconstruct_closed }
import ../shapes

const readme: [u8] = embed "../README.md"

fn is_watertight(closed: ClosedSurface) -> Bool { closed.surface.holes.is_empty() }

test "README.md shows that same test" {
  expect readme.contains("\nis_watertight = closed.surface.holes.is_empty()\n")
}

test "an octahedron is watertight, unless it gets no faces or they're all dropped" {
  axes = [vec3(1.0, 0.0, 0.0), vec3(0.0, 1.0, 0.0), shapes.up].list()
  points = (axes + axes.map(axis => -axis)).map(position => Point { position, normal: position })
  expect is_watertight(reconstruct_closed(points, [1.0], 20))
  expect not is_watertight(reconstruct_closed(points, [0.5], 20))
  expect not is_watertight(reconstruct_closed(points, [1.0], 20, fewest: FewestFaces(10)))
}
