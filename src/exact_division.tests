import sim
import tasks

// Limbs of all zeros and all ones make carries travel a long way.
type Limb = zeros | ones | other(u64)
type Limbs = List<Limb> where it.size <= 12

fn natural(limbs: [Limb]) -> Nat {
  Nat.from_limbs(limbs.map(limb => match limb {
    :zeros => 0
    :ones => u64.max_value()
    :other(n) => n
  }))
}

fn odd(limbs: [Limb]) -> Nat { natural(limbs).shl(1).add(Nat.from_u64(1)) }

type Precision = Int where 1 <= it <= 1000

test "an inverse times its number is 1" (limbs: Limbs, bits: Precision) {
  inverse = invert(odd(limbs), bits)
  expect inverse.bit_length() <= bits
  expect inverse.mul(odd(limbs)).low_bits(bits) == Nat.from_u64(1)
}

// Part of the divisor is in the factor and the rest is in the operand, so neither is a multiple.
test "a multiplier gives the whole quotient" (parts: [Limbs; 4], signs: [Bool; 2]) {
  (left, right) = (odd(parts[0]), odd(parts[1]))
  a = Integer.from_sign_and_magnitude(signs[0], natural(parts[2]))
  b = Integer.from_sign_and_magnitude(signs[1], natural(parts[3]))
  operand = b.mul(right.to_integer())
  (first, second) = multipliers(
    a.mul(left.to_integer()),
    left.to_integer().neg(),
    left.mul(right),
    operand.magnitude.bit_length(),
  )

  expect first.times(operand) == a.mul(b)
  expect second.times(operand) == b.neg()
  expect first.times(Integer.from_int(0)).is_zero()
}

test "a division that leaves a remainder stops the program" {
  sim.allow_panics(1)
  (seventh, _) = multipliers(Integer.from_int(1), Integer.from_int(2), Nat.from_u64(7), 8)
  expect tasks.isolated(() => seventh.times(Integer.from_int(100))) fails tasks.StopReport { .. }
}
