import random
import ./exact
import ./geometry { Face, Point }
import ./shapes { facing_up, tilted }
import ./surfaces { positions }

type Shared = Int where 0 <= it <= 2

// On so small a lattice, most pairs touch or have points in one plane, and rounding has its say.
fn expect_no_missed_collision(shared: Shared, is_flat: Bool, seed: u32) {
  var rng = random.new(u64(seed))
  (first, second) =
    (Face { a: 0, b: 1, c: 2 }, Face { a: 3 - shared, b: 4 - shared, c: 5 - shared })
  for _ in 0..10 {
    lattice = List.filled_by(6, _ => {
      facing_up(F64(rng.below(4)), F64(rng.below(4)), if is_flat { 0.0 } else { F64(rng.below(3)) })
    })

    for (scale, shift) in [(1.0, 0.0), (1e-99, 0.0), (1e99, 0.0), (0.01, 6e6)] {
      for turned in [lattice, tilted(lattice)] {
        points = turned.map(point => Point {
          ..point,
          position: point.position * scale + vec3(shift, 0.0, shift),
        })

        if not (has_area(first, points) and has_area(second, points)) { continue }
        (one, other) = (Triangle.of(first, points), Triangle.of(second, points))
        for normal in [Vector.zero(), points[0].normal, vec3(rng.normal(), rng.normal(), 1.0)] {
          axes = Axes.around(normal)
          probe = Probe.of(one, axes)
          is_hit = probe.may_meet(axes.bounds_of(other)) and probe.collides_with(other)

          // Rounding can make a sliver of three points in a line. The check for one pair can't
          // always tell that it's clear of another face, and the probe may.
          expect is_hit == one.collides_with(other)
            or (not is_hit
              and not (has_area(first, lattice) and has_area(second, lattice))
              and not exact.collide(
                on_lattice(first, points, scale, shift),
                on_lattice(second, points, scale, shift),
              ))
        }
      }
    }
  }
}

test "a probe misses no collision, however the faces are placed and the axes are turned" (
  shared: Shared,
  is_flat: Bool,
  seed: u32,
) {
  expect_no_missed_collision(shared, is_flat, seed)
}

test "a probe misses no collision on a lattice where rounding makes a sliver" {
  expect_no_missed_collision(0, false, 131076)
}

// Moves the face's corners back, and rounds them far more finely than they were, for
// `exact.collide`.
fn on_lattice(face: Face, points: [Point], scale: F64, shift: F64) -> List<Vector> {
  positions(points, face).map(position => {
    ((position - vec3(shift, 0.0, shift)) / scale).map(x => x.ldexp(50).round().ldexp(-50))
  })
}

test "a sliver that only rounding gives an area is ruled out, where it's well clear" {
  points = [(3, 3, 0), (1, 1, 2), (2, 2, 1), (0, 3, 0), (1, 2, 1), (3, 3, 1)].map(
    ((x, y, z)) => facing_up(F64(x) * 0.01 + 6e6, F64(y) * 0.01, F64(z) * 0.01 + 6e6)
  )

  (sliver, other) = (Face { a: 0, b: 1, c: 2 }, Face { a: 3, b: 4, c: 5 })
  expect has_area(sliver, points)
  expect not exact.collide(
    on_lattice(sliver, points, 0.01, 6e6),
    on_lattice(other, points, 0.01, 6e6),
  )
  axes = Axes.around(vec3(-0.6873, -0.6915, 1.0))
  probe = Probe.of(Triangle.of(sliver, points), axes)
  expect not probe.may_meet(axes.bounds_of(Triangle.of(other, points)))
}

// Only such a face can be in a surface.
fn has_area(face: Face, points: [Point]) -> Bool {
  normal = vec3(1.0, 0.0123, 0.000456)
  turned = points.map(point => Point { ..point, normal })
  face.agrees_with(turned) or Face { ..face, a: face.b, b: face.a }.agrees_with(turned)
}

test "a probe rules out the box of a face a hair above or beside it, if the axes lie along both" {
  (x, z, is_near) = each((1.0, 0.0, true), (1.0, 1e-9, false), (7.1, 0.0, false))
  points = tilted([
    facing_up(0.0, 0.0),
    facing_up(8.0, 0.0),
    facing_up(0.0, 8.0),
    facing_up(x, 1.0, z),
    facing_up(x + 0.01, 1.0, z),
    facing_up(x, 1.01, z),
  ])

  axes = Axes.around(points[0].normal)
  probe = Probe.of(Triangle.of(Face { a: 0, b: 1, c: 2 }, points), axes)
  expect probe.may_meet(axes.bounds_of(Triangle.of(Face { a: 3, b: 4, c: 5 }, points))) == is_near
}
