// Clouds of points for the tests.

import math { tau }
import random
import vectors { Vec3, vec3 }
import ./geometry { Point }

pub const up = vec3(0.0, 0.0, 1.0)

pub fn facing_up(x: F64, y: F64, z: F64 = 0.0) -> Point {
  Point { position: vec3(x, y, z), normal: up }
}

// A square grid with a spacing of 1. The point at (x, y) has the index y * side + x.
pub fn grid(side: Size) -> List<Point> {
  List.filled_by(side * side, i => facing_up(F64(i % side), F64(i / side)))
}

// The grid without the points whose x and y are both from low to high.
pub fn grid_with_gap(low: F64, high: F64, side: Size = 10) -> List<Point> {
  grid(side)
    .filter(point => not (low <= point.position.x <= high and low <= point.position.y <= high))
}

// A gap of 4 by 4 points, with one face in it at this height.
pub fn island_at(z: F64) -> List<Point> {
  grid_with_gap(3.0, 6.0) + [facing_up(4.0, 4.0, z), facing_up(5.0, 4.0, z), facing_up(4.0, 5.0, z)]
}

// Points at random on the unit sphere.
pub fn sphere(count: Size, seed: u32) -> List<Point> {
  var rng = random.new(u64(seed))
  List.filled_by(count, _ => {
    normal = vec3(rng.normal(), rng.normal(), rng.normal())
    Point { position: normal / normal.length(), normal }
  })
}

// The same, with each point scanned again, up to `jitter` away along each axis.
pub fn doubled_sphere(count: Size, seed: u32, jitter: F64) -> List<Point> {
  var rng = random.new(u64(seed))
  once = sphere(count, seed)
  once + once.map(point => Point {
    ..point,
    position: point.position + vec3(rng.float(), rng.float(), rng.float()) * jitter,
  })
}

// A ring of radius 2 whose tube has a radius of 1, with `steps` points around the tube.
pub fn torus(steps: Size) -> List<Point> {
  List.filled_by(2 * steps * steps, i => {
    (around, over) = (tau * F64(i / steps) / F64(2 * steps), tau * F64(i % steps) / F64(steps))
    outward = vec3(around.cos(), around.sin(), 0.0)
    normal = outward * over.cos() + up * over.sin()
    Point { position: outward * 2.0 + normal, normal }
  })
}

// Turns the points so that nothing lies along an axis, and their coordinates have to be rounded.
pub fn tilted(points: [Point]) -> List<Point> {
  points.map(point => Point { position: turned(point.position), normal: turned(point.normal) })
}

fn turned(v: Vec3<F64>) -> Vec3<F64> {
  vec3(v.dot(vec3(2.0, 3.0, 6.0)), v.dot(vec3(3.0, -6.0, 2.0)), v.dot(vec3(6.0, 2.0, -3.0))) / 7.0
}

// Points that face up, from lists of their coordinates.
pub fn in_space(xs: [F64], ys: [F64], zs: [F64]) -> List<Point> {
  List.filled_by(xs.size, i => facing_up(xs[i], ys[i], zs[i]))
}

pub fn on_plane(xs: [Int], ys: [Int]) -> List<Point> {
  List.filled_by(xs.size, i => facing_up(F64(xs[i]), F64(ys[i])))
}

// A ball of radius 12 leaves three holes that meet at point 2. Two of them touch again at point 6.
pub fn three_holes() -> List<Point> {
  on_plane(
    [36, 39, 12, 24, 0, 27, 33, 17, 5, 31, 0, 28],
    [55, 47, 32, 52, 23, 16, 30, 0, 15, 10, 11, 49],
  )
}

pub fn octahedron() -> List<Point> {
  axes = [vec3(1.0, 0.0, 0.0), vec3(0.0, 1.0, 0.0), up].list()
  (axes + axes.map(axis => -axis)).map(position => Point { position, normal: position })
}

// Point 0 faces away from the face 0 1 2. The others face their positions, plus the lean along x.
pub fn open_octahedron(lean: F64) -> List<Point> {
  var points = octahedron()
  for edit point in points { point.normal.x += lean }
  points[0].normal = vec3(1.0, -0.8, -0.8)
  points
}

// Rounds each coordinate to this many binary places, for a check that has to be exact.
pub fn rounded(points: [Point], places: Int) -> List<Point> {
  points.map(point => Point {
    ..point,
    position: point.position.map(x => x.ldexp(places).round().ldexp(-places)),
  })
}

// A lattice is full of ties, repeats and faces in one plane. The other shapes have none.
pub type Shape = rough_sphere | rough_sheet | jumble | flat_lattice | solid_lattice

// How a shape is scanned. `side` is the number of places along a lattice or a sheet, `noise` is the
// sphere's roughness, `spread` is the jumble's size, and `lean` is how far a solid's normals stray.
pub table Scan | side: Int | noise: F64 | spread: F64 | lean: F64 {
  for_rolling  | 6         | 0.1        | 1.0         | 0.0
  for_closing  | 8         | 0.12       | 0.7         | 1.0
}

pub fn Scan.sample(self, shape: Shape, count: Size, seed: u32) -> List<Point> {
  var rng = random.new(u64(seed))
  middle = vec3(F64(@side - 1), F64(@side - 1), 2.0) / 4.0
  List.filled_by(count, _ => {
    any_way = vec3(rng.normal(), rng.normal(), rng.normal())
    noise = vec3(rng.normal(), rng.normal(), rng.normal())
    cell = vec3(F64(rng.below(@side)), F64(rng.below(@side)), F64(rng.below(3))) / 2.0
    outward = any_way / any_way.length()
    (position, normal) = match shape {
      :rough_sphere => (outward + noise * @noise, outward + noise.cross(outward) * 0.5 * @lean)
      :rough_sheet => (vec3(cell.x, cell.y, 0.0) + noise * 0.2, up + any_way * 0.5)
      :jumble => (noise * @spread, any_way)
      :flat_lattice => (vec3(cell.x, cell.y, 0.0), up)
      :solid_lattice => (cell, cell - middle + any_way * @lean)
    }

    Point { position, normal }
  })
}

// Coordinates of very different sizes, whose squares and products overflow or vanish if they can.
const extremes = [0.0, 1.0, -1.0, 1e-320, 1e-99, -1e-99, 1.0000000000001, 1e15, 1e100, -1e100]

pub fn extreme_cloud(count: Size, seed: u32) -> List<Point> {
  var rng = random.new(u64(seed))
  List.filled_by(count, _ => {
    position = Vec3<F64>.zero().map(_ => extremes[rng.below(extremes.size)])
    Point { position, normal: vec3(rng.normal(), rng.normal(), rng.normal()) }
  })
}
