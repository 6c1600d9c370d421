import random
import vectors { vec3 }
import ./exact
import ./shapes { facing_up, tilted }
import ./surfaces { positions }

type Shared = Int where 0 <= it <= 2

fn collide(points: [Point], one: Face, other: Face) -> Bool {
  Triangle.of(one, points).collides_with(Triangle.of(other, points))
}

// Returns two faces that share this many of the points, with their corners in any order.
fn two_faces(shared: Shared, edit rng: random.Rng) -> (Face, Face) {
  var one = [0, 1, 2], other = [3 - shared, 4 - shared, 5 - shared]
  rng.shuffle(edit one)
  rng.shuffle(edit other)
  (Face { a: one[0], b: one[1], c: one[2] }, Face { a: other[0], b: other[1], c: other[2] })
}

// Whether the points are all different, and both faces have an area, as they do in a surface.
fn could_be_made(points: [Point], faces: [Face]) -> Bool {
  points.all(point => points.count(other => other.position == point.position) == 1)
    and faces.all(face => {
      [a, b, c] = positions(points, face) else panic("a face has three corners")
      exact.cosine(a, b, c, shapes.up) is not none
    })
}

// On so small a lattice, most pairs have points in one plane or on one line.
test "faces on a lattice collide just if they do in exact arithmetic, however it's placed" (
  shared: Shared,
  is_flat: Bool,
  seed: u32,
) {
  var rng = random.new(u64(seed))
  for _ in 0..30 {
    points = List.filled_by(6 - shared, _ => {
      facing_up(F64(rng.below(4)), F64(rng.below(4)), if is_flat { 0.0 } else { F64(rng.below(3)) })
    })

    (one, other) = two_faces(shared, edit rng)
    if not could_be_made(points, [one, other]) { continue }
    expected = exact.collide(positions(points, one), positions(points, other))
    for (scale, shift) in [(1.0, 0.0), (1e-99, 0.0), (1e99, 0.0), (0.01, 6e6)] {
      for turned in [points, tilted(points)] {
        placed = turned.map(point => Point {
          ..point,
          position: point.position * scale + vec3(shift, shift, shift),
        })

        expect collide(placed, one, other) == expected
      }
    }
  }
}

// Whether the faces collide in exact arithmetic, once the second's own points are moved by 2e-14 of
// each coordinate. That's as far as 1e-14 on both faces takes them.
fn collide_if_nudged(points: [Point], one: Face, other: Face) -> Bool {
  any way in 0..8 {
    signs = vec3(F64(way % 2), F64(way / 2 % 2), F64(way / 4)).map(bit => 2.0 * bit - 1.0)
    nudged = List.filled_by(points.size, i => {
      shift = if one.has_corner(i) {
        Vector.zero()
      } else {
        points[i].position.times(signs) * 2e-14
      }

      Point { ..points[i], position: points[i].position + shift }
    })

    exact.collide(positions(points, one), positions(shapes.rounded(nudged, 50), other))
  }
}

fn expect_needles_as_exact(shared: Shared, seed: u32) {
  var rng = random.new(u64(seed))
  for _ in 0..30 {
    spots = List.filled_by(3, _ => Vector.zero().map(_ => F64(rng.below(1 << 20)).ldexp(-20)))
    points = List.filled_by(6 - shared, _ => Point {
      position: spots[rng.below(3)].map(x => x + F64(rng.below(1 << 26)).ldexp(-50)),
      normal: shapes.up,
    })

    (one, other) = two_faces(shared, edit rng)
    is_hit = collide(points, one, other)
    expect is_hit == exact.collide(positions(points, one), positions(points, other))
      or (is_hit and collide_if_nudged(points, one, other))
  }
}

test "needle-thin faces collide just if they do in exact arithmetic, or only miss by rounding" (
  shared: Shared,
  seed: u32,
) {
  expect_needles_as_exact(shared, seed)
}

test "two needles that miss by 1.2e-14 may count as touching" {
  expect_needles_as_exact(0, 2428297384)
}

test "a face collides with itself, whichever way it's turned" {
  face = Face { a: 0, b: 1, c: 2 }
  expect collide(shapes.grid(2), face, each(face, Face { a: 2, b: 1, c: 0 }))
}

fn collide_at_heights(lower: F64, upper: F64) -> Bool {
  points = [lower, upper].flat_map(
    z => [facing_up(0.0, 0.0, z), facing_up(1.0, 0.0, z), facing_up(0.0, 1.0, z)].list()
  )
  collide(points, Face { a: 0, b: 1, c: 2 }, Face { a: 3, b: 4, c: 5 })
}

test "a gap keeps two faces apart unless it's as small as the rounding of their coordinates" {
  expect collide_at_heights(1.0, 1.0 + 1e-15)
  expect not collide_at_heights(1.0, 1.0 + 1e-13)
  expect not collide_at_heights(0.0, 1e-300)
}

test "a face that reaches a far point only collides with what's in its way" {
  far = each(1e20, 1e100)
  reaching = [facing_up(far, far), facing_up(0.0, 1.0), facing_up(1.0, 0.0)]
  for (x, expected) in [(5.0, true), (8.0, false)] {
    points = reaching[..] + [facing_up(x, 5.0), facing_up(x + 1.0, 5.0), facing_up(x, 6.0)]
    expect collide(points, Face { a: 0, b: 1, c: 2 }, Face { a: 3, b: 4, c: 5 }) == expected
  }
}
