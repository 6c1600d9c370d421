// Turns a ball around the edge between two points, and finds where other points stop it.
//
// While the ball touches both ends of the edge, its center stays on a circle. Each nearby point is
// inside the ball for one arc of that circle, and what's left of the circle is where the ball is
// free to roll.

import ./cloud { Site }
import ./geometry { Vector, direction }

// Angles are in quarter turns.
const full_turn = 4.0

// The circle's center is `along` from `from` in the direction `axis`. The ball's center is in the
// direction `at_zero` from there at the angle 0, and `at_quarter` at the angle 1.
pub type Hinge {
  from: Site,
  to: Int,
  axis: Vector,
  along: F64,
  circle_radius: F64,
  at_zero: Vector,
  at_quarter: Vector,
}

// A stretch of the circle where the ball is empty, and the point that it runs into at the end.
type FreeArc { start: F64, end: F64, stopper: Int? }

// The ball starts in the direction `behind` from the edge. If a face that runs from `from` to `to`
// lies that way, the ball rises over the face's outside, and comes down beyond the edge.
//
// Returns none if the ball can't touch both ends, or if `behind` is along the edge.
pub fn Hinge.of(from: Site, to: Site, behind: Vector, radius: F64) -> Hinge? {
  edge = to.position - from.position
  length = edge.length()
  along = (length + (from.weight - to.weight) / length) / 2.0
  squared_radius = radius * radius + from.weight - along * along
  if not (squared_radius > 0.0) { return none }

  axis = edge / length

  // On a needle-thin face the first product is mostly rounding, and isn't square to the axis. The
  // second one is, so both directions come from that.
  at_zero = try direction((try direction(axis.cross(behind))).cross(axis))
  Hinge {
    from,
    to: to.index,
    axis,
    along,
    circle_radius: squared_radius.sqrt(),
    at_zero,
    at_quarter: axis.cross(at_zero),
  }
}

// Returns each point that the ball can come to rest against with no point inside it, in the order
// of one turn. The ball is then on the outside of the face that runs `to`, `from`, that point.
pub fn Hinge.stops(self, near: [Site]) -> List<Int> {
  claim every stop in result {
    any site in near { site.index == stop }
  }

  var free: List<FreeArc> = [FreeArc { start: 0.0, end: full_turn, stopper: none }]
  per_diameter = 0.5 / @circle_radius
  for site in near {
    invariant every arc in free {
      if arc.stopper is some(stop) {
        any other in near { other.index == stop }
      }
    }

    if site.index == @to { continue }

    // The site is inside the ball when (x, y) · (cos angle, sin angle) > threshold.
    offset = site.position - @from.position
    (x, y) = (offset.dot(@at_zero), offset.dot(@at_quarter))
    power =
      offset.length_squared() - 2.0 * @along * offset.dot(@axis) + (@from.weight - site.weight)
    threshold = power * per_diameter
    discriminant = x * x + y * y - threshold * threshold
    if discriminant <= 0.0 {
      // It's inside the ball at every angle, or at none.
      if threshold < 0.0 { return [] }
      continue
    }

    root = discriminant.sqrt()
    enters = angle_of(threshold * x + root * y, threshold * y - root * x)
    leaves = angle_of(threshold * x - root * y, threshold * y + root * x)
    if enters <= leaves {
      block(edit free, enters, leaves, site.index)
    } else {
      block(edit free, 0.0, leaves, site.index)
      block(edit free, enters, full_turn, site.index)
    }

    if free.is_empty() { break }
  }

  free.filter_map(arc => arc.stopper)
}

// Grows with the true angle, and equals it at each quarter turn. That's enough to put angles in
// order, and is much cheaper than atan2.
fn angle_of(x: F64, y: F64) -> F64 {
  share = x / (x.abs() + y.abs())
  if y > 0.0 { 1.0 - share } else { 3.0 + share }
}

// Takes the angles from start to end, where the point is inside the ball, out of the free arcs.
fn block(edit free: List<FreeArc>, start: F64, end: F64, point: Int) {
  claim every arc in free {
    arc.stopper == point or any was in old free { was.stopper == arc.stopper }
  }

  for at in reverse 0..free.size {
    arc = free[at]
    if end <= arc.start or start > arc.end { continue }
    if end < arc.end { free.insert(at + 1, FreeArc { ..arc, start: end }) }
    if arc.start < start {
      free[at] = FreeArc { start: arc.start, end: start, stopper: point }
    } else {
      _ = free.remove(at)
    }
  }
}
