// Division that's known to leave no remainder, done without dividing.
//
// An odd divisor has an inverse modulo 2^n, and a whole quotient that's below 2^n is the dividend
// times that inverse, modulo 2^n. Folding a factor into the inverse makes x * factor / divisor a
// single multiplication, of numbers that are only as long as the answer.
import big { Integer, Nat }

// These bits are computed beyond the longest possible quotient. They're zero if the division was
// exact, and almost never otherwise.
const check_bits = 64

// The ratio factor / divisor.
pub type Ratio {
  negative: Bool,
  residue: Nat,  // The ratio's magnitude, modulo 2^precision.
  precision: Size,
  growth: Int,  // The ratio's magnitude is below 2^growth.
}

// Returns the two ratios first / divisor and second / divisor, which share the work of inverting.
// They can multiply numbers of up to `operand_bits` bits.
pub fn ratios(first: Integer, second: Integer, divisor: Nat, operand_bits: Size) -> (Ratio, Ratio) {
  require divisor.is_odd()

  factor_bits = max(first.magnitude.bit_length(), second.magnitude.bit_length())
  growth = factor_bits - divisor.bit_length() + 1
  precision = max(operand_bits + growth, 0) + check_bits
  inverse = invert(divisor, precision)
  (
    Ratio {
      negative: first.negative,
      residue: low_product(first.magnitude, inverse, precision),
      precision,
      growth,
    },
    Ratio {
      negative: second.negative,
      residue: low_product(second.magnitude, inverse, precision),
      precision,
      growth,
    },
  )
}

// Returns the ratio times `operand`, which must come to a whole number.
pub fn Ratio.times(self, operand: Integer) -> Integer {
  require operand.magnitude.bit_length() + @growth + check_bits <= @precision

  most_bits = max(operand.magnitude.bit_length() + @growth, 0)
  quotient = low_product(@residue, operand.magnitude, most_bits + check_bits)
  if quotient.bit_length() > most_bits { panic("a division wasn't exact") }
  Integer.from_sign_and_magnitude(@negative != operand.negative, quotient)
}

// Returns a b modulo 2^bits.
fn low_product(a: Nat, b: Nat, bits: Size) -> Nat {
  a.low_bits(bits).mul(b.low_bits(bits)).low_bits(bits)
}

// Returns the inverse of an odd number modulo 2^bits, by Newton's iteration: if x is right in its
// low h bits and odd x = 1 + e 2^h, then x - x e 2^h is right in twice as many.
fn invert(odd: Nat, bits: Size) -> Nat {
  if bits <= 64 {
    return Nat.from_u64(invert_word(odd.limbs[0])).low_bits(bits)
  }

  half = bits.ceil_div(128) * 64
  low = invert(odd, half)
  error = low_product(odd, low, bits).shr(half)
  Nat.from_limbs(
    low.low_limbs(half / 64) + negated(low_product(low, error, bits - half), bits - half)
  ).low_bits(bits)
}

fn invert_word(odd: u64) -> u64 {
  var inverse = odd  // An odd number is its own inverse in the low three bits.
  for _ in 0..5 { inverse = inverse *% (2 -% odd *% inverse) }
  inverse
}

// Returns the limbs of -n in two's complement, and enough of them to hold `bits` bits.
fn negated(n: Nat, bits: Size) -> List<u64> {
  var limbs = n.low_limbs(bits.ceil_div(64)), carry = true
  for edit limb in limbs {
    limb = ~limb +% u64(Int(carry))
    carry = carry and limb == 0
  }

  limbs
}
