// Scans a ring unevenly, and rolls larger and larger balls over it until no holes are left. It logs
// its progress, and prints the surface as an OBJ file, which most 3D viewers open.

import ballpivot { Point, Reconstruction, Surface }
import math { tau }
import vectors { vec3 }

const scan_lines = 100
const points_per_line = 50

// Stands in for a scanner, whose lines are four times as far apart on the ring's far side as on its
// near side.
fn scan_ring() -> List<Point> {
  var points = List<Point>()
  for line in 0..scan_lines {
    turn = tau * F64(line) / F64(scan_lines)
    around = turn - 0.6 * turn.sin()
    outward = vec3(around.cos(), around.sin(), 0.0)
    for step in 0..points_per_line {
      over = tau * F64(step) / F64(points_per_line)
      normal = outward * over.cos() + vec3(0.0, 0.0, over.sin())
      points.push(Point { position: outward * 2.5 + normal, normal })
    }
  }

  points
}

fn print_obj(points: [Point], surface: Surface) {
  for point in points {
    Console.print("v {point.position.x} {point.position.y} {point.position.z}")
  }

  // OBJ counts points from 1.
  for face in surface.faces { Console.print("f {face.a + 1} {face.b + 1} {face.c + 1}") }
}

fn main() {
  points = scan_ring()
  var work = Reconstruction.new(points)
  spacing = work.spacing() else panic("the scan has many points")
  for factor in [0.75, 1.0, 1.5, 2.0] {
    radius = factor * spacing
    work.roll(radius)
    Surface { faces, holes, unreached } = work.surface()
    Log.line(
      "radius {radius.to_fixed(3)}: {faces.size} faces, {holes.size} holes, {unreached.size} points unreached"
    )
    if holes.is_empty() and unreached.is_empty() { break }
  }

  print_obj(points, work.surface())
}
