import math { tau }
import random
import vectors { vec3 }
import ./exact
import ./plain
import ./probe { Axes }
import ./shapes { facing_up, grid }
import ./surfaces { area, positions }

type Length = Int where 3 <= it <= 7
type ObstacleCount = Int where 0 <= it <= 3

fn whole_ring(points: [Point]) -> List<Int> { List.filled_by(points.size, i => i) }

fn unhindered(border: [Int], points: [Point]) -> List<Face>? {
  var near = Surroundings.of([], Axes.around(shapes.up))
  find(border, points, edit near, _ => true)
}

fn collide(points: [Point], one: Face, other: Face) -> Bool {
  exact.collide(positions(points, one), positions(points, other))
}

test "a bent ring of four takes the diagonal that gives less area, at any scale" {
  scale = each(1.0, 1e-99, 1e99)
  var points = [(4.0, 0.0, 0.0), (0.0, 5.0, 1.0), (-4.0, 0.0, 0.0), (0.0, -5.0, 1.0)].map(
    ((x, y, z)) => facing_up(x * scale, y * scale, z * scale)
  )
  expect unhindered(whole_ring(points), points)
    == [Face { a: 0, b: 1, c: 2 }, Face { a: 0, b: 2, c: 3 }]
  points.rotate_left(1)
  expect unhindered(whole_ring(points), points)
    == [Face { a: 1, b: 2, c: 3 }, Face { a: 0, b: 1, c: 3 }]
}

test "no face lies along a straight side, or faces away from its points" {
  border = [0, 1, 2, 5, 8, 7, 6, 3]
  points = if each(false, true) { shapes.tilted(grid(3)) } else { grid(3) }
  faces = unhindered(border, points) else panic("a square has a filling")
  expect faces.size == 6 and faces.all(face => area(points, [face]) > 0.49)
  expect unhindered(border.reversed(), points) is none
}

test "a ring that winds around twice has no filling, since each would overlap itself" {
  points = List.filled_by(8, i => {
    (angle, radius) = (tau * F64(i) / 4.0, if i < 4 { 2.0 } else { 3.0 })
    facing_up(radius * angle.cos(), radius * angle.sin())
  })

  expect smallest(whole_ring(points), points, face => face.agrees_with(points), _ => false)
    is not none
  expect unhindered(whole_ring(points), points) is none
}

test "the filling is the smallest of all that are allowed, and miss the obstacles" (
  length: Length,
  count: ObstacleCount,
  seed: u32,
) {
  var rng = random.new(u64(seed))
  points = List.filled_by(length + 3 * count, i => {
    angle = tau * F64(i) / F64(length)
    center = if i < length { vec3(angle.cos(), angle.sin(), 0.0) } else { shapes.up * 0.3 }
    noise = vec3(rng.normal(), rng.normal(), rng.normal()) * 0.3
    Point { position: (center + noise).map(x => x.ldexp(30).round().ldexp(-30)), normal: shapes.up }
  })

  obstacles = List.filled_by(count, i => Face {
    a: length + 3 * i,
    b: length + 3 * i + 1,
    c: length + 3 * i + 2,
  })

  border = whole_ring(points[..length])
  best = plain.triangulations(border)
    .map(faces => faces.map(((a, b, c)) => Face { a, b, c }))
    .filter(faces => faces.all(face => {
      face.agrees_with(points)
        and not face.has_edge(1, 3)
        and not obstacles.any(other => collide(points, face, other))
    }))
    .min_by(faces => area(points, faces))

  triangles = obstacles.map(face => Triangle.of(face, points))
  var near = Surroundings.of(triangles, Axes.around(shapes.up))

  // A triangle collides with itself, so this makes one a known obstacle from the start.
  _ = near.add_obstacles(triangles.first_items(each(0, 1)))
  found = find(border, points, edit near, face => not face.has_edge(1, 3))
  if best is some(faces)
      and not faces.any(one => faces.any(other => one != other and collide(points, one, other))) {
    expect found == faces
  } else {
    expect found is none
  }
}
