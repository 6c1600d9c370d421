// Closes holes that have a finely scanned patch in them, and says how long each took. Each has to
// take under 10 s, and should take about one.

import ballpivot { ClosedSurface, Point, Reconstruction }
import random
import vectors { Vec3, vec3 }

fn facing_up(x: F64, y: F64, z: F64) -> Point {
  Point { position: vec3(x, y, z), normal: vec3(0.0, 0.0, 1.0) }
}

// Returns the points that `place` gives for each pair of whole numbers from low to high.
fn scan(low: Int, high: Int, place: fn(F64, F64) -> Point?) -> List<Point> {
  var points = List<Point>()
  for i in low..=high {
    for j in low..=high {
      if place(F64(i), F64(j)) is some(point) { points.push(point) }
    }
  }

  points
}

fn close(name: Str, points: [Point], radii: [F64], may_give_up_points: Bool) -> ClosedSurface {
  var work = Reconstruction.new(points)
  for radius in radii { work.roll(radius) }
  start = Clock.monotonic()
  closed = work.closed_surface(100, may_give_up_points)
  time = Clock.monotonic() - start
  Console.print("{name}: {closed.added.size} faces added among {points.size} points, in {time}")
  if time >= 10s { panic("closing took too long") }
  closed
}

fn hole_sizes(closed: ClosedSurface) -> List<Int> {
  closed.surface.holes.map(border => border.size).sorted()
}

fn fills_around_dome() -> Bool {
  sheet = scan(-21, 21, (x, y) => {
    if x * x + y * y > 256.0 { facing_up(x, y, (5.0 * y.atan2(x)).sin()) } else { none }
  })

  dome = scan(-312, 312, (i, j) => {
    (x, y) = (i / 24.0, j / 24.0)
    if i * i + j * j < 312.0 * 312.0 { facing_up(x, y, 0.9 - (x * x + y * y) / 40.0) } else { none }
  })

  closed = close("dome", sheet + dome, [0.05, 1.2], false)
  closed.added.size == 86 and hole_sizes(closed) == [168, 700]
}

fn is_in_frame(x: F64, y: F64) -> Bool { not (3.0 <= x <= 26.0 and 3.0 <= y <= 26.0) }

fn stays_around_island() -> Bool {
  frame = scan(0, 29, (x, y) => if is_in_frame(x, y) { facing_up(x, y, 0.0) } else { none })
  island = scan(0, 304, (i, j) => facing_up(5.0 + i / 16.0, 5.0 + j / 16.0, 0.0))
  closed = close("island", frame + island, [0.05, 0.75], true)
  closed.surface.faces.size == 185_268
    and closed.added.is_empty()
    and closed.given_up.is_empty()
    and hole_sizes(closed) == [96, 116, 1216]
}

// Returns a number from low to high, with each power of ten as likely as the next.
fn between(low: F64, high: F64, edit rng: random.Rng) -> F64 { low * (high / low).pow(rng.float()) }

fn tilted(v: Vec3<F64>) -> Vec3<F64> {
  vec3(v.dot(vec3(2.0, 3.0, 6.0)), v.dot(vec3(3.0, -6.0, 2.0)), v.dot(vec3(6.0, 2.0, -3.0))) / 7.0
}

// The frame is wavy, from hardly at all to about a cell's width. The patch is of any width, and is
// curved and rough by about as much as the waves, so that it lies among the faces that are tried.
fn close_drawn(seed: u64) {
  var rng = random.new(seed)
  (height, waves) = (between(1e-4, 0.5, edit rng), F64(rng.below(7)))
  frame = scan(0, 29, (x, y) => {
    z = height * (waves * (y - 14.5).atan2(x - 14.5)).sin()
    if is_in_frame(x, y) { facing_up(x, y, z) } else { none }
  })

  step = between(0.02, 0.0625, edit rng)
  (level, bend) = (height * (2.0 * rng.float() - 1.0), height * rng.normal() / 50.0)
  noise = min(height, step) * between(1e-3, 0.1, edit rng)
  patch = scan(-152, 152, (i, j) => {
    (x, y) = (i * step, j * step)
    facing_up(14.5 + x, 14.5 + y, level + bend * (x * x + y * y) + noise * rng.normal())
  })

  var points = frame + patch
  if rng.below(2) == 0 {
    for edit point in points {
      point = Point { position: tilted(point.position), normal: tilted(point.normal) }
    }
  }

  _ = close("seed {seed}", points, [step, 0.85], true)
}

fn main() -> u8 {
  for seed in 0..12 { close_drawn(u64(seed)) }
  if fills_around_dome() and stays_around_island() { 0 } else { 1 }
}
