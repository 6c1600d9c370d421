// Closes holes that have a finely scanned patch in them, and says how long each took. Each has to
// take under 10 s, and should take about one.

import ballpivot { ClosedSurface, Point, Reconstruction }
import vectors { vec3 }

fn facing_up(x: F64, y: F64, z: F64) -> Point {
  Point { position: vec3(x, y, z), normal: vec3(0.0, 0.0, 1.0) }
}

// Returns the points that `place` gives for each pair of whole numbers from low to high.
fn scan(low: Int, high: Int, place: fn(F64, F64) -> Point?) -> List<Point> {
  var points = List<Point>()
  for i in low..=high {
    for j in low..=high {
      if place(F64(i), F64(j)) is some(point) { points.push(point) }
    }
  }

  points
}

fn close(name: Str, points: [Point], radii: [F64], may_give_up_points: Bool) -> ClosedSurface {
  var work = Reconstruction.new(points)
  for radius in radii { work.roll(radius) }
  start = Clock.monotonic()
  closed = work.closed_surface(100, may_give_up_points)
  time = Clock.monotonic() - start
  Console.print("{name}: {closed.added.size} faces added among {points.size} points, in {time}")
  if time >= 10s { panic("closing took too long") }
  closed
}

fn hole_sizes(closed: ClosedSurface) -> List<Int> {
  closed.surface.holes.map(border => border.size).sorted()
}

fn fills_around_dome() -> Bool {
  sheet = scan(-21, 21, (x, y) => {
    if x * x + y * y > 256.0 { facing_up(x, y, (5.0 * y.atan2(x)).sin()) } else { none }
  })

  dome = scan(-312, 312, (i, j) => {
    (x, y) = (i / 24.0, j / 24.0)
    if i * i + j * j < 312.0 * 312.0 { facing_up(x, y, 0.9 - (x * x + y * y) / 40.0) } else { none }
  })

  closed = close("dome", sheet + dome, [0.05, 1.2], false)
  closed.added.size == 86 and hole_sizes(closed) == [168, 700]
}

fn is_in_frame(x: F64, y: F64) -> Bool { not (3.0 <= x <= 26.0 and 3.0 <= y <= 26.0) }

fn stays_around_island() -> Bool {
  frame = scan(0, 29, (x, y) => if is_in_frame(x, y) { facing_up(x, y, 0.0) } else { none })
  island = scan(0, 304, (i, j) => facing_up(5.0 + i / 16.0, 5.0 + j / 16.0, 0.0))
  closed = close("island", frame + island, [0.05, 0.75], true)
  closed.surface.faces.size == 185_268
    and closed.added.is_empty()
    and closed.given_up.is_empty()
    and hole_sizes(closed) == [96, 116, 1216]
}

fn main() -> u8 {
  if fills_around_dome() and stays_around_island() { 0 } else { 1 }
}
