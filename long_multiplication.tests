// Limbs that are all ones make the longest carries.
fn integer(is_negative: Bool, limbs: [u64?]) -> Integer {
  magnitude = Nat.from_limbs(limbs.map(limb => limb else u64.max_value()))
  Integer.from_sign_and_magnitude(is_negative, magnitude)
}

test "a product is the same as the library's" (left: List<u64?>, right: List<u64?>) {
  (one, other) = (integer(each(false, true), left), integer(each(false, true), right))
  expect times(one, other) == one.mul(other)
}
