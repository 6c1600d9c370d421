// The angle between a triangle and a direction, worked out in big integers, so that nothing is
// rounded until the end. It shares no code with the package.

import big { Integer }
import vectors { Vec3, vec3 }

// Every finite F64 is a whole multiple of 2^-1074, and this returns that multiple.
fn whole(x: F64) -> Integer {
  (exponent, fraction) = (Int((x.bits() >> 52) & 0x7ff), Int(x.bits() & 0xf_ffff_ffff_ffff))
  size = if exponent == 0 {
    Integer.from_int(fraction)
  } else {
    Integer.from_int(fraction + (1 << 52)).shl(exponent - 1)
  }

  if x < 0.0 { size.neg() } else { size }
}

fn between(from: Vec3<F64>, to: Vec3<F64>) -> List<Integer> {
  List.filled_by(3, axis => whole(to.component(axis)).sub(whole(from.component(axis))))
}

fn dot(u: [Integer], v: [Integer]) -> Integer {
  u[0].mul(v[0]).add(u[1].mul(v[1])).add(u[2].mul(v[2]))
}

fn cross(u: [Integer], v: [Integer]) -> List<Integer> {
  List.filled_by(3, i => u[(i + 1) % 3].mul(v[(i + 2) % 3]).sub(u[(i + 2) % 3].mul(v[(i + 1) % 3])))
}

// Returns the cosine between the normal and the side from which a, b and c run counterclockwise, or
// none if they're in a line.
pub fn cosine(a: Vec3<F64>, b: Vec3<F64>, c: Vec3<F64>, normal: Vec3<F64>) -> F64? {
  (outward, facing) = (cross(between(a, b), between(a, c)), between(Vec3<F64>.zero(), normal))
  product = dot(outward, facing)
  squared = try product.mul(product).divide_to_float(dot(outward, outward).mul(dot(facing, facing)))
  F64(product.sign()) * squared.sqrt()
}

test "the cosine is right even where a difference of two corners would be rounded" {
  (a, b, c) = (vec3(1e100, 0.0, 0.0), vec3(1.0, 1e-320, 0.0), vec3(0.0, 0.0, 0.0))
  expect cosine(a, b, c, vec3(0.0, 0.0, 1e300)) == 1.0
  expect cosine(a, c, b, vec3(0.0, 0.0, 1e-300)) == -1.0
  expect cosine(a, b, c, vec3(0.0, 1.0, 0.0)) == 0.0
  expect cosine(a, b, c, vec3(0.0, -1.0, 1.0)) == F64(0.5).sqrt()
  expect cosine(a, c, -a, b) is none
}

// Whether two triangles have a point in common, besides the corners and the edge that they share.
// Their coordinates have to be whole multiples of 2^-50.
//
// It cuts away the parts of the first that are outside the second, and looks at what's left. That's
// a polygon, each of whose corners is held as a mix of the first triangle's.
pub fn collide(one: [Vec3<F64>], other: [Vec3<F64>]) -> Bool {
  normal = cross(steps(other[0], other[1]), steps(other[0], other[2]))
  var walls = [(other[0], normal), (other[0], normal.map(part => part.neg()))].list()
  for i, start in other {
    walls.push((start, cross(normal, steps(start, other[(i + 1) % 3]))))
  }

  var left = List.filled_by(3, i => List.filled_by(3, j => Integer.from_int(Int(i == j))))
  for (start, inward) in walls {
    left = cut(left, one.map(corner => dot(steps(start, corner), inward)))
  }

  left.any(mix => any i in 0..3 { not mix[i].is_zero() and not other.has(one[i]) })
}

fn steps(from: Vec3<F64>, to: Vec3<F64>) -> List<Integer> {
  List.filled_by(3, axis => in_steps(to.component(axis)).sub(in_steps(from.component(axis))))
}

fn in_steps(x: F64) -> Integer {
  count = x.ldexp(50).to_int() else panic("a coordinate is small")
  expect F64(count) == x.ldexp(50)
  Integer.from_int(count)
}

// Keeps the part of the polygon that's on or inside a wall, given how far inside each corner of the
// first triangle is.
fn cut(polygon: [List<Integer>], depths: [Integer]) -> List<List<Integer>> {
  var kept = List<List<Integer>>()
  for at, mix in polygon {
    next = polygon[(at + 1) % polygon.size]
    (here, there) = (dot(mix, depths), dot(next, depths))
    if here.sign() >= 0 { kept.push(mix) }
    if here.sign() * there.sign() < 0 {
      kept.push(List.filled_by(3, i => mix[i].mul(there.abs()).add(next[i].mul(here.abs()))))
    }
  }

  kept
}

test "triangles collide if they so much as touch, except where they share a corner or an edge" {
  (a, b, c) = (vec3(0.0, 0.0, 0.0), vec3(4.0, 0.0, 0.0), vec3(0.0, 4.0, 0.0))
  (above, below) = (vec3(1.0, 1.0, 1.0), vec3(1.0, 1.0, -1.0))
  expect collide([a, b, c], [b, a, vec3(3.0, 3.0, 0.0)])
  expect collide([a, b, c], [a, above, below])
  expect collide([a, b, c], [each(b / 2.0, (b + c) / 4.0), above, above + b])
  expect collide([a, b, c], [a, b / 2.0, -c])
  expect not collide([a, b, c], [b, a, each(above, -c)])
  expect not collide([a, b, c], [a, -b, -c])
  expect not collide([a, b, c], [a + above, b + above, c + above])
}
