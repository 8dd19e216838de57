// Division that's known to leave no remainder, done without dividing.
//
// An odd divisor has an inverse modulo 2^n, and a whole quotient that's below 2^n is the dividend
// times that inverse, modulo 2^n. Folding a factor into the inverse makes x * factor / divisor a
// single multiplication, of numbers that are only as long as the answer.
import big { Integer, Nat, bit_size, limbs_value, place_value, power }
import big/limbs { montgomery_inverse }
import ./divisibility { divides, quotient }

part proofs/exact_division

// These bits are computed beyond the longest possible quotient. They're zero if the division was
// exact, and almost never otherwise.
const check_bits = 64

// Multiplies by factor / divisor, where that leaves no remainder.
pub type Multiplier {
  negative: Bool,
  residue: Nat,  // The magnitude of factor / divisor, modulo 2^precision.
  precision: Size,
  growth: Int,  // That magnitude is below 2^growth.
  pub readonly factor: ProofOnly<Integer>,
  pub readonly divisor: ProofOnly<Nat>,
}
  claim @divisor.value() % 2 == 1 and @negative == @factor.negative and @precision >= check_bits
  claim divides(
    power(2, @precision),
    @residue.value() * @divisor.value() - @factor.magnitude.value(),
  )
  claim @growth > bit_size(@factor.magnitude.value()) - bit_size(@divisor.value())

// Returns the multipliers for first / divisor and second / divisor, which share the work of
// inverting. They can multiply numbers of up to `operand_bits` bits.
pub fn multipliers(
  first: Integer,
  second: Integer,
  divisor: Nat,
  operand_bits: Size,
) -> (Multiplier, Multiplier) {
  require divisor.is_odd()
  claim result.0.factor == first and result.0.divisor == divisor
  claim result.1.factor == second and result.1.divisor == divisor

  factor_bits = max(first.magnitude.bit_length(), second.magnitude.bit_length())
  growth = factor_bits - divisor.bit_length() + 1
  precision = max(operand_bits + growth, 0) + check_bits
  inverse = invert(divisor, precision)
  (
    Multiplier {
      negative: first.negative,
      residue: low_product(first.magnitude, inverse, precision),
      precision,
      growth,
      factor: proof_only(first),
      divisor: proof_only(divisor),
    },
    Multiplier {
      negative: second.negative,
      residue: low_product(second.magnitude, inverse, precision),
      precision,
      growth,
      factor: proof_only(second),
      divisor: proof_only(divisor),
    },
  )
}

// Returns `operand` times factor / divisor, which must come to a whole number.
pub fn Multiplier.times(self, operand: Integer) -> Integer {
  require operand.magnitude.bit_length() + @growth + check_bits <= @precision
  spec dividend = @factor.value() * operand.value()
  claim if divides(@divisor.value(), dividend) { result.value() * @divisor.value() == dividend }

  most_bits = max(operand.magnitude.bit_length() + @growth, 0)
  magnitude = low_product(@residue, operand.magnitude, most_bits + check_bits)

  // An exact division gives its quotient, and so never sets off the check.
  prove if divides(@divisor.value(), dividend) {
    magnitude.value() * @divisor.value() == @factor.magnitude.value() * operand.magnitude.value()
      and bit_size(magnitude.value()) <= most_bits
  } by {
    low_bits_are_the_quotient(self, operand, most_bits)
  }

  if magnitude.bit_length() > most_bits { panic("a division wasn't exact") }
  Integer.from_sign_and_magnitude(@negative != operand.negative, magnitude)
}

// Returns a b modulo 2^bits.
fn low_product(a: Nat, b: Nat, bits: Size) -> Nat {
  claim result.value() == a.value() * b.value() % power(2, bits)

  a.low_bits(bits).mul(b.low_bits(bits)).low_bits(bits)
}

// Returns the inverse of an odd number modulo 2^bits, by Newton's iteration: if x is right in its
// low h bits and odd x = 1 + e 2^h, then x - x e 2^h is right in twice as many.
fn invert(odd: Nat, bits: Size) -> Nat {
  require odd.is_odd()
  claim is_inverse(result.value(), odd.value(), bits) and result.value() < power(2, bits)

  if bits <= 64 {
    word = 0 -% montgomery_inverse(odd.limbs[0])
    prove is_inverse(word, odd.value(), 64) by { word_inverts(odd, word) }
    proof inverse_shortens(word, odd.value(), 64, bits)
    return Nat.from_u64(word).low_bits(bits)
  }

  half = bits.ceil_div(128) * 64
  low = invert(odd, half)
  error = low_product(odd, low, bits).shr(half)
  correction = low_product(low, error, bits - half)
  (below, above) = (low.low_limbs(half / 64), negated(correction, bits - half))
  proof {
    big.limb_place_value(half / 64)
    big.value_of_concat(below, above)
    prove limbs_value(below + above) == low.value() + power(2, half) * limbs_value(above)
    newton_step(odd.value(), low.value(), error.value(), limbs_value(above), half, bits)
    inverse_shortens(limbs_value(below + above), odd.value(), bits, bits)
  }

  Nat.from_limbs(below + above).low_bits(bits)
}

spec fn is_inverse(inverse: Int, n: Int, bits: Int) -> Bool {
  divides(power(2, bits), inverse * n - 1)
}

// Returns the limbs of -n in two's complement, and enough of them to hold `bits` bits.
fn negated(n: Nat, bits: Size) -> List<u64> {
  claim divides(power(2, bits), limbs_value(result) + n.value())

  var limbs = n.low_limbs(bits.ceil_div(64)), carry = true
  spec start = limbs
  for i, edit limb in limbs {
    invariant limbs_value(limbs[..i]) + limbs_value(start[..i])
      == if carry { 0 } else { place_value(2 * i) }

    spec done = limbs[..i]
    limb = ~limb +% u64(Int(carry))
    carry = carry and limb == 0
    proof {
      big.value_after_push(done, limb)
      big.prefix_value_step(start, i)
    }
  }

  proof complement_negates(n.value(), limbs_value(limbs), limbs.size, bits)
  limbs
}
