// Closes ten thousand or more small holes among a million points, and then holes of nearly 100
// points, and says how long each took. A hole that an island blocks costs the most, since every one
// of its points is tried. Last, it drops ten thousand such islands as specks.

import ballpivot { ClosedSurface, FewestFaces, Point, Reconstruction, Surface }
import random
import vectors { vec3 }

const count = 1_000_000

// Returns how many holes there were, how many stay, and how many points were given up.
fn close(name: Str, points: [Point], radii: [F64]) -> (Int, Int, Int) {
  var work = Reconstruction.new(points)
  for radius in radii { work.roll(radius) }
  rolled = work.surface()
  start = Clock.monotonic()
  ClosedSurface { surface, given_up, .. } = work.closed_surface(100, may_give_up_points: true)
  time = Clock.monotonic() - start
  (before, after) = (rolled.holes.size, surface.holes.size)
  Console.print(
    "{name}: {after} of {before} holes stay, {given_up.size} points given up, in {time}"
  )

  if faces_when_closed(surface) != faces_when_closed(rolled) - 2 * given_up.size {
    panic("by Euler's formula, each point that's given up costs two faces")
  }

  (before, after, given_up.size)
}

// Returns how many faces and holes there are without the specks, and how many points were given up.
fn drop(name: Str, work: Reconstruction, fewest: Int) -> (Int, Int, Int) {
  start = Clock.monotonic()
  ClosedSurface { surface, given_up, .. } = work.closed_surface(100, true, FewestFaces(fewest))
  time = Clock.monotonic() - start
  Console.print(
    "{name}: {surface.holes.size} holes stay, {given_up.size} points given up, in {time}"
  )
  (surface.faces.size, surface.holes.size, given_up.size)
}

// Each island has four points and two faces. Each gap is closed with 14 faces, where the full grid
// would have 46.
fn drops_islands() -> Bool {
  points = tiles(100, 11, 4, true)
  var work = Reconstruction.new(points)
  work.roll(0.75)
  drop("specks", work, 3) == (2 * 1099 * 1099 - 10_000 * (46 - 14), 1, 40_000)
    and drop("all specks", work, Int.max_value()) == (0, 0, points.size)
}

fn faces_when_closed(surface: Surface) -> Int {
  surface.faces.size + surface.holes.sum(border => border.size - 2)
}

// The points come in no order. One in 300 leans so far that some faces oppose it.
fn noisy_sphere() -> List<Point> {
  var rng = random.new(1)
  List.filled_by(count, i => {
    outward = vec3(rng.normal(), rng.normal(), rng.normal()).normalize_or_zero()
    lean = outward.cross(vec3(rng.normal(), rng.normal(), rng.normal())).normalize_or_zero()
    Point {
      position: outward * (1.0 + 2e-4 * rng.normal()),
      normal: if i % 300 == 0 { outward + lean * 5.0 } else { outward },
    }
  })
}

// A sheet of square tiles, each with a square gap, and perhaps an island of four points in that.
fn tiles(across: Size, tile: Size, gap: Size, has_islands: Bool) -> List<Point> {
  var points = List<Point>()
  for y in 0..across * tile {
    for x in 0..across * tile {
      place = [x % tile - 2, y % tile - 2]
      is_island = has_islands and place.all(along => gap / 2 - 1 <= along <= gap / 2)
      if is_island or not place.all(along => 0 <= along < gap) {
        points.push(Point { position: vec3(F64(x), F64(y), 0.0), normal: vec3(0.0, 0.0, 1.0) })
      }
    }
  }

  points
}

fn main() -> u8 {
  (before, after, given_up) = close("sphere", noisy_sphere(), [0.004, 0.008, 0.016])
  is_right = before > 10_000 and after < before / 10 and given_up > 1000

  // slow/million_islands.sh passes `all`, for 10,000 islands.
  across = if Env.args().any(arg => arg == "all") { 100 } else { 30 }
  island_holes = 2 * across * across + 1
  results = [
    close("gaps", tiles(100, 11, 4, false), [0.75]) == (10_001, 1, 0),
    close("islands", tiles(across, 11, 4, true), [0.75]) == (island_holes, island_holes, 0),
    close("wide gaps", tiles(10, 30, 24, false), [0.75]) == (101, 1, 0),
    close("wide islands", tiles(1, 30, 24, true), [0.75]) == (3, 3, 0),
    drops_islands(),
  ]

  if is_right and results.all(is_so => is_so) { 0 } else { 1 }
}
