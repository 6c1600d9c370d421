// Multiplies big integers with loops alone. The library's own product is recursive, so nothing that
// calls it can be proved never to run out of stack.

part proofs/long_multiplication

import big { Integer, Nat, limbs_value, place_value }
import u128

pub fn times(one: Integer, other: Integer) -> Integer {
  claim result.value() == one.value() * other.value()

  if one.is_zero() or other.is_zero() { return Integer.from_int(0) }
  (left, right) = (one.magnitude.limbs, other.magnitude.limbs)
  var product = List.filled(left.size + right.size, u64(0))
  proof big.value_of_zeros(product)
  for at, limb in left {
    invariant limbs_value(product) == limbs_value(left[..at]) * limbs_value(right)
    invariant every i in at + right.size..product.size { product[i] == 0 }

    proof big.prefix_value_step(left, at)
    if limb != 0 { add_row(edit product, at, limb, right) }
  }

  Integer.from_sign_and_magnitude(one.negative != other.negative, trimmed(product))
}

// The same as `Nat.from_limbs`, but without its copy.
fn trimmed(take limbs: List<u64>) -> Nat {
  claim result.value() == limbs_value(old limbs)

  while limbs.last() == 0 {
    proof big.prefix_value_step(limbs, limbs.size - 1)
    _ = limbs.pop()
  }

  Nat { limbs }
}

// Adds factor * limbs to the total, starting at the total's limb `start`.
fn add_row(edit total: [u64], start: Size, factor: u64, limbs: [u64]) {
  proved require start + limbs.size < total.size and total[start + limbs.size] == 0

  claim limbs_value(total)
    == limbs_value(old total) + place_value(2 * start) * factor * limbs_value(limbs)
  claim every i in start + limbs.size + 1..total.size { total[i] == (old total)[i] }

  var carry = u64(0)
  for at, limb in limbs {
    invariant limbs_value(total) + place_value(2 * (start + at)) * carry
      == limbs_value(old total) + place_value(2 * start) * factor * limbs_value(limbs[..at])

    sum = multiply_add(factor, limb, total[start + at], carry)
    proof big.prefix_value_step(limbs, at)
    proof big.value_after_store(total, start + at, sum.low)
    proof places_multiply(start, at)
    total[start + at] = sum.low
    carry = sum.high
  }

  proof big.value_after_store(total, start + limbs.size, carry)
  total[start + limbs.size] = carry
}

// The largest such sum is 2^128 - 1, so it never wraps.
fn multiply_add(one: u64, other: u64, third: u64, fourth: u64) -> u128.U128 {
  claim result.value() == one * other + third + fourth

  u128.mul_wide(one, other)
    .wrapping_add(u128.U128 { low: third })
    .wrapping_add(u128.U128 { low: fourth })
}
