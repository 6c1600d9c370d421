// The angle between a triangle and a direction, worked out in big integers, so that nothing is
// rounded until the end. It shares no code with the package.

import big { Integer }
import vectors { Vec3, vec3 }

// Every finite F64 is a whole multiple of 2^-1074, and this returns that multiple.
fn whole(x: F64) -> Integer {
  (exponent, fraction) = (Int((x.bits() >> 52) & 0x7ff), Int(x.bits() & 0xf_ffff_ffff_ffff))
  size = if exponent == 0 {
    Integer.from_int(fraction)
  } else {
    Integer.from_int(fraction + (1 << 52)).shl(exponent - 1)
  }

  if x < 0.0 { size.neg() } else { size }
}

fn between(from: Vec3<F64>, to: Vec3<F64>) -> List<Integer> {
  List.filled_by(3, axis => whole(to.component(axis)).sub(whole(from.component(axis))))
}

fn dot(u: [Integer], v: [Integer]) -> Integer {
  u[0].mul(v[0]).add(u[1].mul(v[1])).add(u[2].mul(v[2]))
}

fn cross(u: [Integer], v: [Integer]) -> List<Integer> {
  List.filled_by(3, i => u[(i + 1) % 3].mul(v[(i + 2) % 3]).sub(u[(i + 2) % 3].mul(v[(i + 1) % 3])))
}

// Returns the cosine between the normal and the side from which a, b and c run counterclockwise, or
// none if they're in a line.
pub fn cosine(a: Vec3<F64>, b: Vec3<F64>, c: Vec3<F64>, normal: Vec3<F64>) -> F64? {
  (outward, facing) = (cross(between(a, b), between(a, c)), between(Vec3<F64>.zero(), normal))
  product = dot(outward, facing)
  squared = try product.mul(product).divide_to_float(dot(outward, outward).mul(dot(facing, facing)))
  F64(product.sign()) * squared.sqrt()
}

test "the cosine is right even where a difference of two corners would be rounded" {
  (a, b, c) = (vec3(1e100, 0.0, 0.0), vec3(1.0, 1e-320, 0.0), vec3(0.0, 0.0, 0.0))
  expect cosine(a, b, c, vec3(0.0, 0.0, 1e300)) == 1.0
  expect cosine(a, c, b, vec3(0.0, 0.0, 1e-300)) == -1.0
  expect cosine(a, b, c, vec3(0.0, 1.0, 0.0)) == 0.0
  expect cosine(a, b, c, vec3(0.0, -1.0, 1.0)) == F64(0.5).sqrt()
  expect cosine(a, c, -a, b) is none
}
