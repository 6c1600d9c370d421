// Turns a ball around the edge between two points, and finds where other points stop it.
//
// While the ball touches both ends of the edge, its center stays on a circle. Each nearby point is
// inside the ball for one arc of that circle, and what's left of the circle is where the ball is
// free to roll.
//
// If rounding decided anything here, two edges could disagree about a triangle and leave a hole. So
// each number comes with a bound on its error, and a close call is settled in exact arithmetic.

import ./cloud { Site }
import ./exact_hinge { Edge, Inside, Touch }
import ./geometry { Vector, direction }

// Angles are in quarter turns.
const full_turn = 4.0

// Bounds the error of each short formula below, as a share of the size of its terms. The longest
// chain has some 30 roundings of 1.1e-16 each.
const rounding = 1e-14

// The circle's center is `along` from the edge's start in the direction `axis`. The ball's center
// is in the direction `edge.at_zero` from there at the angle 0, and `at_quarter` at the angle 1.
pub type Hinge {
  edge: Edge,
  axis: Vector,
  along: F64,
  at_quarter: Vector,
  // 1 over the circle's diameter.
  per_diameter: F64,
  // How far off the three directions and the diameter may be, as shares of their lengths.
  direction_error: F64,
  diameter_error: F64,
}

// An angle that's known to be from low to high. Only the two ends of the turn have no touch.
type Angle { low: F64, high: F64, touch: Touch? }

const before_turn = Angle { low: -1.0, high: -1.0, touch: none }
const after_turn = Angle { low: full_turn + 1.0, high: full_turn + 1.0, touch: none }

// A stretch of the circle where the ball is empty. It ends where the ball runs into a site.
type FreeArc { start: Angle, end: Angle }

// The ball starts in the direction `behind` from the edge. If a face that runs from `from` to `to`
// lies that way, the ball rises over the face's outside, and comes down beyond the edge.
//
// Returns none if the ball can't touch both ends, or if `behind` is along the edge.
pub fn Hinge.of(from: Site, to: Site, behind: Vector, radius: F64) -> Hinge? {
  length = (to.position - from.position).length()
  along = (length + (from.weight - to.weight) / length) / 2.0
  squared_radius = radius * radius + from.weight - along * along
  error = rounding * (radius * radius + along * along)
  if squared_radius < -error { return none }

  axis = (to.position - from.position) / length

  // On a needle-thin face the first product is mostly rounding, and isn't square to the axis. The
  // second one is, so both directions come from that.
  at_zero = try direction((try direction(axis.cross(behind))).cross(axis))
  edge = Edge { from, to, radius, at_zero }
  is_clear = squared_radius > error
  if not (is_clear or edge.has_room()) { return none }
  Hinge {
    edge,
    axis,
    along,
    at_quarter: axis.cross(at_zero),
    per_diameter: 0.5 / max(squared_radius, error).sqrt(),
    direction_error: rounding + 2.0 * at_zero.dot(axis).abs(),
    diameter_error: if is_clear { error / squared_radius } else { F64.infinity() },
  }
}

// Returns each point that the ball can come to rest against with no point inside it, in the order
// of one turn. The ball is then on the outside of the face that runs `to`, `from`, that point.
pub fn Hinge.stops(self, near: [Site]) -> List<Int> {
  claim every stop in result {
    any site in near { site.index == stop }
  }

  var free: List<FreeArc> = [FreeArc { start: before_turn, end: after_turn }]
  for site in near {
    invariant every arc in free {
      if arc.end.touch is some(touch) {
        any other in near { other.index == touch.site.index }
      }
    }

    if site.index == @edge.to.index { continue }

    // The site is inside the ball when (x, y) · (cos angle, sin angle) > threshold.
    offset = site.position - @edge.from.position
    (x, y) = (offset.dot(@edge.at_zero), offset.dot(@at_quarter))
    weights = @edge.from.weight - site.weight
    power = offset.length_squared() - 2.0 * @along * offset.dot(@axis) + weights
    threshold = power * @per_diameter
    discriminant = x * x + y * y - threshold * threshold

    // x, y and the threshold are together off by no more than `error`.
    size = offset.x.abs() + offset.y.abs() + offset.z.abs()
    error = size * (@direction_error + (size + 2.0 * @along) * @per_diameter * @diameter_error)
    is_clear = discriminant.abs() > 4.0 * error * (x.abs() + y.abs() + threshold.abs() + error)
    inside: Inside = if not is_clear {
      @edge.inside(site)
    } else if discriminant > 0.0 {
      :at_some_angles
    } else if threshold < 0.0 {
      :at_every_angle
    } else {
      :at_no_angle
    }

    if inside is :at_every_angle { return [] }
    if inside is :at_no_angle { continue }

    root = discriminant.abs().sqrt()
    angle_error = if is_clear { 4.0 * error / root } else { full_turn }
    enters = Angle.near(
      angle_of(threshold * x + root * y, threshold * y - root * x),
      angle_error,
      Touch { site, is_entry: true },
    )

    leaves = Angle.near(
      angle_of(threshold * x - root * y, threshold * y + root * x),
      angle_error,
      Touch { site, is_entry: false },
    )

    if @is_before(enters, leaves) {
      @block(edit free, enters, leaves)
    } else {
      @block(edit free, before_turn, leaves)
      @block(edit free, enters, after_turn)
    }

    if free.is_empty() { break }
  }

  free.filter_map(arc => arc.end.touch?.site.index)
}

// Grows with the true angle, and no faster, and equals it at each quarter turn. That's enough to
// put angles in order, and is much cheaper than atan2.
fn angle_of(x: F64, y: F64) -> F64 {
  share = x / (x.abs() + y.abs())
  if y > 0.0 { 1.0 - share } else { 3.0 + share }
}

// An angle that's close to 0 could be at either end of the turn, so nothing is known of it.
fn Angle.near(guess: F64, error: F64, touch: Touch) -> Angle {
  if error < guess < full_turn - error {
    Angle { low: guess - error, high: guess + error, touch }
  } else {
    Angle { low: 0.0, high: full_turn, touch }
  }
}

fn Hinge.is_before(self, one: Angle, other: Angle) -> Bool {
  if one.high < other.low { return true }
  if other.high < one.low { return false }
  one.touch is some(first) and other.touch is some(second) and @edge.is_before(first, second)
}

// Takes the angles from start to end, where a site is inside the ball, out of the free arcs.
fn Hinge.block(self, edit free: List<FreeArc>, start: Angle, end: Angle) {
  claim every arc in free {
    identical(arc.end, start) or any was in old free { identical(was.end, arc.end) }
  }

  for at in reverse 0..free.size {
    if not (@is_before(start, free[at].end) and @is_before(free[at].start, end)) { continue }
    if @is_before(end, free[at].end) { free.insert(at + 1, FreeArc { ..free[at], start: end }) }
    if @is_before(free[at].start, start) { free[at].end = start } else { _ = free.remove(at) }
  }
}
