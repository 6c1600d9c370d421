// Boxes whose sides run along the axes.

import vectors { vec3 }
import ./geometry { Vector }

pub data Bounds { low: Vector, high: Vector }

const infinite = vec3(F64.infinity(), F64.infinity(), F64.infinity())

// It meets no finite box, and adds nothing to one that it's joined to.
pub const nowhere = Bounds { low: infinite, high: -infinite }

pub fn Bounds.joined(self, other: Bounds) -> Bounds {
  Bounds { low: @low.min(other.low), high: @high.max(other.high) }
}

// Whether the two have a point in common, even if it's only on their sides.
pub fn Bounds.meets(self, other: Bounds) -> Bool {
  is_at_most(@low, other.high) and is_at_most(other.low, @high)
}

fn is_at_most(one: Vector, other: Vector) -> Bool {
  one.x <= other.x and one.y <= other.y and one.z <= other.z
}
