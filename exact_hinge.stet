// Answers a hinge's questions in big integers, with no rounding. That's hundreds of times as slow
// as floating point, so a hinge only asks what it can't be sure of.

import big { Integer }
import ./cloud { Site }
import ./geometry { Vector }
import ./long_multiplication { times }

// The ball touches both of these sites, and its angle is measured from the direction `at_zero`.
pub data Edge { from: Site, to: Site, radius: F64, at_zero: Vector }

// The place in the ball's turn where a site enters it, or where the site leaves it again.
pub data Touch { site: Site, is_entry: Bool }

// For how much of the ball's turn a site is inside it.
pub type Inside = at_no_angle | at_some_angles | at_every_angle

// Whether the ball is large enough to turn around the edge.
pub fn Edge.has_room(self) -> Bool { Circle.of(self, []).room.sign() > 0 }

pub fn Edge.inside(self, site: Site) -> Inside {
  chord = Circle.of(self, [site]).chord(site)
  if chord.discriminant.sign() > 0 { return :at_some_angles }
  if chord.threshold.sign() < 0 { :at_every_angle } else { :at_no_angle }
}

// Whether the ball comes to one touch before the other, in a turn from the angle 0. Both sites have
// to be inside it at some angles.
pub fn Edge.is_before(self, one: Touch, other: Touch) -> Bool {
  circle = Circle.of(self, [one.site, other.site])
  (first, second) = (circle.place(one), circle.place(other))
  if first.is_in_first_half != second.is_in_first_half { return first.is_in_first_half }

  // The cosine falls through the first half of the turn, and rises through the second.
  fall =
    sign_of_difference(first.cosine.scaled(second.divisor), second.cosine.scaled(first.divisor))
  if first.is_in_first_half { fall > 0 } else { fall < 0 }
}

// The circle that the ball's center is on. This follows `Hinge`, but leaves out each division and
// square root, so every number is the one there times some positive factor. Lengths are counted in
// units of 2^unit.
type Circle {
  unit: Exponent,
  from: Site,
  axis: Triple,
  squared_length: Integer,
  along: Integer,
  room: Integer,
  at_zero: Triple,
  at_quarter: Triple,
}

// A site is inside the ball on one side of a line across the circle.
type Chord { x: Integer, y: Integer, threshold: Integer, discriminant: Integer, divisor: Integer }

// One end of a chord. The cosine of its angle is in proportion to cosine / divisor.
type Place { is_in_first_half: Bool, cosine: Surd, divisor: Integer }

// The unit is fine enough for the edge and for these other sites.
fn Circle.of(edge: Edge, others: [Site]) -> Circle {
  var unit = min(last_place(edge.radius), min(unit_for(edge.from), unit_for(edge.to)))
  for site in others { unit = min(unit, unit_for(site)) }

  axis = Triple.of(edge.to.position, unit).sub(Triple.of(edge.from.position, unit))
  squared_length = axis.dot(axis)
  radius = whole(edge.radius, unit)
  weight = whole(edge.from.weight, 2 * unit)
  along = squared_length.add(weight).sub(whole(edge.to.weight, 2 * unit))
  room =
    times(squared_length, times(radius, radius).add(weight)).mul_int(4).sub(times(along, along))
  at_quarter = axis.cross(Triple.of(edge.at_zero, last_place_in(edge.at_zero)))
  at_zero = at_quarter.cross(axis)
  Circle { unit, from: edge.from, axis, squared_length, along, room, at_zero, at_quarter }
}

fn Circle.chord(self, site: Site) -> Chord {
  offset = Triple.of(site.position, @unit).sub(Triple.of(@from.position, @unit))
  weights = whole(@from.weight, 2 * @unit).sub(whole(site.weight, 2 * @unit))
  threshold =
    times(offset.dot(offset).add(weights), @squared_length).sub(times(@along, offset.dot(@axis)))
  sideways = offset.cross(@axis)
  divisor = sideways.dot(sideways)
  Chord {
    x: offset.dot(@at_zero),
    y: offset.dot(@at_quarter),
    threshold,
    discriminant: times(divisor, @room).sub(times(threshold, threshold)),
    divisor,
  }
}

fn Circle.place(self, touch: Touch) -> Place {
  Chord { x, y, threshold, discriminant, divisor } = @chord(touch.site)
  side = if touch.is_entry { 1 } else { -1 }

  // `at_zero` is longer than `at_quarter` by the edge's length, and the factors of it undo that.
  square = times(discriminant, @squared_length)
  sine = Surd { base: times(times(threshold, y), @squared_length), roots: x.mul_int(-side), square }
  cosine = Surd { base: times(threshold, x), roots: y.mul_int(side), square }
  Place { is_in_first_half: sine.sign() > 0, cosine, divisor }
}

// The number base + roots * sqrt(square), where square is positive.
type Surd { base: Integer, roots: Integer, square: Integer }

fn Surd.scaled(self, factor: Integer) -> Surd {
  Surd { base: times(@base, factor), roots: times(@roots, factor), square: @square }
}

fn Surd.roots_squared(self) -> Integer { times(times(@roots, @roots), @square) }

fn Surd.sign(self) -> Int {
  sign_of_sum(@base.sign(), @roots.sign(), () => times(@base, @base).compare(@roots_squared()))
}

fn sign_of_difference(one: Surd, other: Surd) -> Int {
  rest = Surd { ..one, base: one.base.sub(other.base) }
  sign_of_sum(rest.sign(), other.roots.neg().sign(), () => {
    base = times(rest.base, rest.base).add(rest.roots_squared()).sub(other.roots_squared())
    Surd { base, roots: times(rest.base, rest.roots).mul_int(2), square: rest.square }.sign()
  })
}

// Returns the sign of a sum, from the signs of its two terms. If those are opposite, it needs the
// sign of the first term's square less the second's.
fn sign_of_sum(first: Int, second: Int, compare_squares: fn() -> Int) -> Int {
  if first == 0 { return second }
  if second == 0 or second == first { return first }
  larger = compare_squares()
  if larger > 0 { first } else if larger < 0 { second } else { 0 }
}

type Triple { x: Integer, y: Integer, z: Integer }

fn Triple.of(vector: Vector, unit: Exponent) -> Triple {
  Triple { x: whole(vector.x, unit), y: whole(vector.y, unit), z: whole(vector.z, unit) }
}

fn Triple.sub(self, other: Triple) -> Triple {
  Triple { x: @x.sub(other.x), y: @y.sub(other.y), z: @z.sub(other.z) }
}

fn Triple.dot(self, other: Triple) -> Integer {
  times(@x, other.x).add(times(@y, other.y)).add(times(@z, other.z))
}

fn Triple.cross(self, other: Triple) -> Triple {
  Triple {
    x: times(@y, other.z).sub(times(@z, other.y)),
    y: times(@z, other.x).sub(times(@x, other.z)),
    z: times(@x, other.y).sub(times(@y, other.x)),
  }
}

type Exponent = Int where -1074 <= it <= 972

// Returns the whole number and the power of two whose product is this finite number.
fn split(x: F64) -> (Int, Exponent) {
  (exponent, fraction) = (Int((x.bits() >> 52) & 0x7ff), Int(x.bits() & 0xf_ffff_ffff_ffff))
  size = if exponent == 0 { fraction } else { fraction + (1 << 52) }
  (if x < 0.0 { -size } else { size }, max(exponent, 1) - 1075)
}

// Returns a power of two that the number is a whole multiple of. Any will do for 0.
fn last_place(x: F64) -> Exponent {
  if x == 0.0 { 972 } else { split(x).1 }
}

fn last_place_in(vector: Vector) -> Exponent {
  min(last_place(vector.x), min(last_place(vector.y), last_place(vector.z)))
}

// A weight is a squared length, so it's counted in the unit's square.
fn unit_for(site: Site) -> Exponent {
  min(last_place_in(site.position), last_place(site.weight).floor_div(2))
}

// Returns x / 2^unit. The unit mustn't be above the number's last place.
fn whole(x: F64, unit: Int) -> Integer {
  if x == 0.0 { return Integer.from_int(0) }
  (digits, place) = split(x)
  Integer.from_int(digits).shl(place - unit)
}
