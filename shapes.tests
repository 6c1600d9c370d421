// Clouds of points for the tests.

import math { tau }
import random
import vectors { Vec3, vec3 }
import ./geometry { Point }

pub const up = vec3(0.0, 0.0, 1.0)

pub fn facing_up(x: F64, y: F64, z: F64 = 0.0) -> Point {
  Point { position: vec3(x, y, z), normal: up }
}

// A square grid with a spacing of 1. The point at (x, y) has the index y * side + x.
pub fn grid(side: Size) -> List<Point> {
  List.filled_by(side * side, i => facing_up(F64(i % side), F64(i / side)))
}

// Points at random on the unit sphere.
pub fn sphere(count: Size, seed: u32) -> List<Point> {
  var rng = random.new(u64(seed))
  List.filled_by(count, _ => {
    normal = vec3(rng.normal(), rng.normal(), rng.normal())
    Point { position: normal / normal.length(), normal }
  })
}

// The same, with each point scanned again, up to `jitter` away along each axis.
pub fn doubled_sphere(count: Size, seed: u32, jitter: F64) -> List<Point> {
  var rng = random.new(u64(seed))
  once = sphere(count, seed)
  once + once.map(point => Point {
    ..point,
    position: point.position + vec3(rng.float(), rng.float(), rng.float()) * jitter,
  })
}

// A ring of radius 2 whose tube has a radius of 1, with `steps` points around the tube.
pub fn torus(steps: Size) -> List<Point> {
  List.filled_by(2 * steps * steps, i => {
    (around, over) = (tau * F64(i / steps) / F64(2 * steps), tau * F64(i % steps) / F64(steps))
    outward = vec3(around.cos(), around.sin(), 0.0)
    normal = outward * over.cos() + up * over.sin()
    Point { position: outward * 2.0 + normal, normal }
  })
}

// Turns the points so that nothing lies along an axis, and their coordinates have to be rounded.
pub fn tilted(points: [Point]) -> List<Point> {
  points.map(point => Point { position: turned(point.position), normal: turned(point.normal) })
}

fn turned(v: Vec3<F64>) -> Vec3<F64> {
  vec3(v.dot(vec3(2.0, 3.0, 6.0)), v.dot(vec3(3.0, -6.0, 2.0)), v.dot(vec3(6.0, 2.0, -3.0))) / 7.0
}
