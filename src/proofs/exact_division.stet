// The arithmetic modulo powers of two that exact division rests on.
part of exact_division

proof fn fewer_bits_divide(n: Int, bits: Int, fewer: Int) {
  require 0 <= fewer <= bits, divides(power(2, bits), n)
  claim divides(power(2, fewer), n)

  big.exponents_add(2, fewer, bits - fewer)
}

proof fn inverse_shortens(inverse: Int, n: Int, bits: Int, fewer: Int) {
  require 0 <= fewer <= bits, is_inverse(inverse, n, bits)
  claim is_inverse(inverse % power(2, fewer), n, fewer)

  fewer_bits_divide(inverse * n - 1, bits, fewer)
}

proof fn word_inverts(odd: Nat, word: u64) {
  require odd.value() % 2 == 1, odd.limbs.size > 0, word == 0 -% montgomery_inverse(odd.limbs[0])
  claim is_inverse(word, odd.value(), 64)
}

proof fn newton_step(odd: Int, low: Int, error: Int, high: Int, half: Int, bits: Int) {
  require odd >= 0, low >= 0, 0 < half <= bits <= 2 * half, is_inverse(low, odd, half)
  require error == odd * low % power(2, bits) / power(2, half)
  require divides(power(2, bits - half), high + low * error % power(2, bits - half))
  claim is_inverse(low + power(2, half) * high, odd, bits)

  (lower, upper, spare) = (power(2, half), power(2, bits - half), power(2, 2 * half - bits))
  big.exponents_add(2, half, bits - half)
  big.exponents_add(2, bits - half, 2 * half - bits)
  wraps = odd * low / power(2, bits)
  excess = quotient(low * odd - 1, lower)
  big.division_is_unique(odd * low % power(2, bits), lower, excess - wraps * upper, 1)
  carries = quotient(high + low * error % upper, upper) + low * error / upper
  divisibility.product_is_multiple(
    power(2, bits),
    wraps + odd * carries - error * excess * spare,
    (low + lower * high) * odd - 1,
  )
}

proof fn complement_negates(n: Int, complement: Int, limbs: Int, bits: Int) {
  require n >= 0, 0 <= bits <= 64 * limbs

  spec total = complement + n % pow256(8 * limbs)

  require total == 0 or total == place_value(2 * limbs)

  claim divides(power(2, bits), complement + n)

  big.limb_place_value(limbs)
  fewer_bits_divide(complement + n, 64 * limbs, bits)
}

proof fn quotient_is_short(whole: Int, divisor: Int, a: Int, b: Int, bits: Int) {
  require divisor > 0, a >= 0, b >= 0, bits >= 0, whole * divisor == a * b
  require bits > bit_size(a) + bit_size(b) - bit_size(divisor)
  claim 0 <= whole < power(2, bits)

  big.bit_size_upper_bound(a)
  big.bit_size_upper_bound(b)
  big.bit_size_lower_bound(divisor)
  big.exponents_add(2, bit_size(a), bit_size(b))
  big.exponents_add(2, bits, bit_size(divisor) - 1)
  big.power_of_two_is_monotonic(bit_size(a) + bit_size(b), bits + bit_size(divisor) - 1)
}

proof fn low_bits_are_the_quotient(multiplier: Multiplier, operand: Integer, most_bits: Int) {
  spec (factor, divisor) = (multiplier.factor.magnitude.value(), multiplier.divisor.value())
  spec x = operand.magnitude.value()
  spec found = multiplier.residue.value() * x % power(2, most_bits + check_bits)

  require divides(divisor, multiplier.factor.value() * operand.value())
  require max(bit_size(x) + multiplier.growth, 0) <= most_bits <= multiplier.precision - check_bits

  claim found * divisor == factor * x and bit_size(found) <= most_bits

  signed = quotient(multiplier.factor.value() * operand.value(), divisor)
  whole = if multiplier.factor.negative == operand.negative { signed } else { -signed }
  quotient_is_short(whole, divisor, factor, x, most_bits)
  big.bit_size_at_most(whole, most_bits)

  bits = most_bits + check_bits
  (residue, modulus) = (multiplier.residue.value(), power(2, bits))
  fewer_bits_divide(residue * divisor - factor, multiplier.precision, bits)
  divisibility.odd_and_twos_are_coprime(
    divisor,
    residue * x - whole,
    bits,
    x * quotient(residue * divisor - factor, modulus),
  )
  big.power_of_two_is_monotonic(most_bits, bits)
  big.division_is_unique(residue * x, modulus, quotient(residue * x - whole, modulus), whole)
}
