// Rules out, quickly, most of the faces that a triangle can't collide with.
//
// A long or tilted triangle misses most of its own bounds. So it's also held between a slab along
// its plane and one along each of its edges, and whatever is outside one of those is clear of it.

import vectors { vec3 }
import ./bounds { Bounds }
import ./contact { Triangle }
import ./geometry { Vector, area_vector, direction }

// How much thicker a slab is made on each side, as a share of its triangle's largest coordinate.
// That's thousands of times any rounding here, and leaves the close calls to
// `Triangle.collides_with`.
const margin = 1e-12

// Three directions of length 1, at right angles. A flat patch that lies along two of them has thin
// boxes, which it wouldn't have along the caller's axes if it's tilted.
pub type Axes { x: Vector, y: Vector, z: Vector }

// Returns axes whose third is this normal, or the caller's own if it has no direction.
pub fn Axes.around(normal: Vector) -> Axes {
  if direction(normal) is some(z) and z.unit_perpendicular() is some(x) {
    Axes { x, y: z.cross(x), z }
  } else {
    Axes { x: vec3(1.0, 0.0, 0.0), y: vec3(0.0, 1.0, 0.0), z: vec3(0.0, 0.0, 1.0) }
  }
}

// Returns a box along these axes that holds the triangle.
pub fn Axes.bounds_of(self, triangle: Triangle) -> Bounds {
  (x, y, z) = (Slab.of(triangle, @x), Slab.of(triangle, @y), Slab.of(triangle, @z))
  Bounds { low: vec3(x.low, y.low, z.low), high: vec3(x.high, y.high, z.high) }
}

// The least and the greatest dot product of some direction with a position in a triangle.
type Slab { low: F64, high: F64 }

fn Slab.of(triangle: Triangle, across: Vector) -> Slab {
  (a, b, c) = triangle.positions()
  (first, second, third) = (across.dot(a), across.dot(b), across.dot(c))
  blur = margin * across.max_abs_component() * a.abs().max(b.abs()).max(c.abs()).max_abs_component()
  Slab { low: min(first, min(second, third)) - blur, high: max(first, max(second, third)) + blur }
}

fn Slab.meets(self, other: Slab) -> Bool { @low <= other.high and other.low <= @high }

// A triangle that's to be compared with many others, whose boxes are along the same axes.
pub type Probe { triangle: Triangle, bounds: Bounds, walls: [Wall; 4] }

// The triangle's slab for the direction `across`, which is `along_axes` in terms of the axes.
type Wall { across: Vector, along_axes: Vector, slab: Slab }

fn Wall.of(triangle: Triangle, across: Vector, axes: Axes) -> Wall {
  along_axes = vec3(across.dot(axes.x), across.dot(axes.y), across.dot(axes.z))
  Wall { across, along_axes, slab: Slab.of(triangle, across) }
}

pub fn Probe.of(triangle: Triangle, axes: Axes) -> Probe {
  (a, b, c) = triangle.positions()

  // Any directions are safe, even zero. They only have to be close to these to rule much out.
  outside = direction(area_vector(a, b, c)) else Vector.zero()
  walls = [
    Wall.of(triangle, outside, axes),
    Wall.of(triangle, outside.cross(b - a), axes),
    Wall.of(triangle, outside.cross(c - b), axes),
    Wall.of(triangle, outside.cross(a - c), axes),
  ]

  Probe { triangle, bounds: axes.bounds_of(triangle), walls }
}

// Whether it could collide with a triangle whose box is within this one.
pub fn Probe.may_meet(self, box: Bounds) -> Bool {
  @bounds.meets(box) and @walls.all(wall => {
    (one, other) = (wall.along_axes.times(box.low), wall.along_axes.times(box.high))
    (least, most) = (one.min(other), one.max(other))
    wall.slab.meets(Slab { low: least.x + least.y + least.z, high: most.x + most.y + most.z })
  })
}

// The same as for its triangle, but much quicker for one that only comes close. It can also rule
// out a sliver that's well clear, but too thin for that check to tell.
pub fn Probe.collides_with(self, other: Triangle) -> Bool {
  @walls.all(wall => wall.slab.meets(Slab.of(other, wall.across)))
    and @triangle.collides_with(other)
}
