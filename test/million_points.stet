// Closes a sphere of a million points, which come at random and in no order, and says how long that
// took.

import ballpivot { Point, reconstruct }
import random
import vectors { vec3 }

const count = 1_000_000

fn main() -> u8 {
  var rng = random.new(1)
  points = List.filled_by(count, _ => {
    normal = vec3(rng.normal(), rng.normal(), rng.normal())
    Point { position: normal / normal.length(), normal }
  })

  start = Clock.monotonic()
  surface = reconstruct(points, [0.004, 0.008, 0.016])
  Console.print(
    "{surface.faces.size} faces and {surface.holes.size} holes in {Clock.monotonic() - start}"
  )

  // By Euler's formula, a closed surface with no handles has this many faces.
  is_closed = surface.faces.size == 2 * count - 4 and surface.holes.is_empty()
  if is_closed and surface.unreached.is_empty() { 0 } else { 1 }
}
