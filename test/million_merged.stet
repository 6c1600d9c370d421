// Merges a million points, which are a sphere that was scanned twice, at distances from a hair to
// far more than the sphere. It closes what's kept, and says how long each took.

import ballpivot { MergingDistance, Point, Reconstruction }
import random
import vectors { vec3 }

const count = 500_000

fn closes(points: [Point], distance: F64) -> Bool {
  start = Clock.monotonic()
  var work = Reconstruction.new(points, MergingDistance(distance))
  spacing = work.spacing() else return false
  for factor in [2.0, 4.0, 8.0] { work.roll(factor * spacing) }
  surface = work.surface()
  kept = points.size - work.left_out().size
  Console.print("{kept} points kept at {distance}, and closed in {Clock.monotonic() - start}")

  // By Euler's formula, a closed surface with no handles has this many faces.
  kept <= count and surface.faces.size == 2 * kept - 4 and surface.holes.is_empty()
}

fn main() -> u8 {
  var rng = random.new(1)
  once = List.filled_by(count, _ => {
    normal = vec3(rng.normal(), rng.normal(), rng.normal())
    Point { position: normal / normal.length(), normal }
  })

  points = once + once.map(point => Point {
    ..point,
    position: point.position + vec3(rng.float(), rng.float(), rng.float()) * 1e-6,
  })

  if [1e-5, 0.01, 0.5, 1e300].all(distance => closes(points, distance)) { 0 } else { 1 }
}
