// Shows that rounding keeps the check's cosines close to the rule's, for vectors of any size.

part of geometry

proof fn cosine_is_close(one: Vector, other: Vector, found: F64) {
  require direction(one) is some(unit)
    and cosine(unit, other) is some(value)
    and identical(value, found)

  claim found.is_finite()
  claim if found >= -right_angle_slack { cosine_between(one, other) >= -1.001e-6 }
  claim if found > right_angle_slack { cosine_between(one, other) > 0.999e-6 }

  (u, v) = (one / span(one), other / span(other))
  direction_is_scaled(one)
  direction_is_scaled(other)
  dividing_commutes(u, v, u.length(), v.length())
  prove found.abs() <= 4.0 and (found - cosine_between(one, other)).abs() <= 1e-13
}

spec fn is_in_unit_box(v: Vector) -> Bool {
  v.x.abs() <= 1.0 and v.y.abs() <= 1.0 and v.z.abs() <= 1.0
}

proof fn direction_is_scaled(vector: Vector) {
  require direction(vector) is not none

  spec scaled = vector / span(vector)
  claim is_in_unit_box(scaled) and 0.99 <= scaled.length() <= 1.75
  claim direction(vector) is some(unit) and identical(unit, scaled * (1.0 / scaled.length()))

  prove vector.is_finite() and span(vector) > 0.0
  share_of_largest(vector.x, span(vector))
  share_of_largest(vector.y, span(vector))
  share_of_largest(vector.z, span(vector))
  length_on_unit_box(scaled)
}

proof fn share_of_largest(part: F64, largest: F64) {
  require part.abs() <= largest, largest > 0.0, largest.is_finite()

  claim (part / largest).abs() <= 1.0
  claim if part.abs() == largest { (part / largest).abs() == 1.0 }

  // The largest part divides to exactly one.
  prove if part >= largest { part / largest >= 1.0 }

  // So does a negative one, apart from its sign.
  prove if part <= -largest { part / largest <= -1.0 }
}

proof fn length_on_unit_box(v: Vector) {
  require is_in_unit_box(v), v.x.abs() == 1.0 or v.y.abs() == 1.0 or v.z.abs() == 1.0

  claim 0.99 <= v.length() <= 1.75
}

proof fn dividing_commutes(u: Vector, v: Vector, k: F64, l: F64) {
  require is_in_unit_box(u), is_in_unit_box(v), 0.99 <= k <= 1.75, 0.99 <= l <= 1.75

  spec product = (u * (1.0 / k)).dot(v * (1.0 / l))
  claim product.abs() <= 4.0 and (product - u.dot(v) / (k * l)).abs() <= 1e-13
}
