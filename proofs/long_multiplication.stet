part of long_multiplication

proof fn places_multiply(one: Int, other: Int) {
  require one >= 0, other >= 0

  claim place_value(2 * (one + other)) == place_value(2 * one) * place_value(2 * other)

  if other > 0 { places_multiply(one, other - 1) }
}
