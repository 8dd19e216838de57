// The fraction-free Schur-Cohn test.
//
// Let p have the leading coefficient a and the constant c, and let q be p with its coefficients
// reversed. All of p's roots are inside the unit circle exactly when |c| < |a| and all the roots of
// (a p - c q) / z, whose degree is one less, are inside it too.
//
// Repeating that step would double the length of the numbers each time. But from the third step on,
// every coefficient is a multiple of the leading coefficient of two steps before (Sylvester's
// identity, as in Bareiss's elimination). Dividing that out leaves numbers that grow only linearly.
//
// Scaling a row doesn't move its roots. So only the divisor's odd part is divided out, which is
// quicker, and then the row is shifted right as far as it will go.
import big { Integer, Nat, power }
import ./divisibility { divides, quotient }
import ./exact_division
import ./exactness { can_divide }
import ./polynomial { values }
import ./textbook { is_multiple, passes, step }

part proofs/schur_cohn

// Returns true if every root is strictly inside the unit circle. The highest power comes first. If
// its coefficient is zero, that counts as a root at infinity.
pub fn is_stable(polynomial: [Integer]) -> Bool {
  require polynomial.size > 0
  claim result == passes(values(polynomial))

  if polynomial[0].is_zero() { return false }

  var row = copy polynomial, divisor = Nat.from_u64(1)
  spec var next_divisor = 1
  proof exactness.holds_at_the_start(values(row))
  while row.size > 1 {
    invariant 0 < row.size <= polynomial.size and row[0].value() != 0
    invariant passes(values(row)) == passes(values(polynomial))
    invariant next_divisor
      == if row.size < polynomial.size { odd_factor(row[0].value().abs()) } else { divisor.value() }

    // Neither this step's division nor a later one leaves a remainder.
    invariant can_divide(values(row), divisor.value(), next_divisor) and divisor.value() % 2 == 1

    if row[row.size - 1].magnitude.compare(row[0].magnitude) >= 0 { return false }
    proof step_leads_above_zero(values(row))
    if row.size == 2 { break }
    proof exactness.step_has_no_remainder(values(row), divisor.value(), next_divisor)
    next = next_row(row, divisor)
    proof row_follows(values(row), divisor.value(), next_divisor, values(next))
    spec next_divisor = odd_factor(next[0].value().abs())
    if row.size < polynomial.size { divisor = odd_part(row[0].magnitude) }
    row = next
  }

  true
}

// Each new coefficient is a x - c y, where x and y mirror each other in the row. Its own mirror is
// a y - c x, and the two add up to (a - c) (x + y) and differ by (a + c) (x - y). So a pair takes
// two multiplications, where the textbook has four and two divisions.
fn next_row(row: [Integer], divisor: Nat) -> List<Integer> {
  proved require row.size > 1 and has_no_remainder(values(row), divisor.value())
  claim is_reduced_step(values(result), values(row), divisor.value())

  degree = row.size - 1
  spec (p, exact) = (values(row), divided_step(values(row), divisor.value()))
  (for_sums, for_differences) = exact_division.multipliers(
    row[0].sub(row[degree]),
    row[0].add(row[degree]),
    divisor,
    longest(row) + 1,
  )

  var next = List.filled(degree, Integer.from_int(0))
  first = for_sums.times(row[0].add(row[degree]))
  proof first_term_divides(p, divisor.value(), first.value())
  next[0] = first.shl(1)  // Its mirror is zero, and is dropped.
  for i in 1..degree / 2 + 1 {
    invariant next.size == degree and every k in 0..degree {
      if k < i or k > degree - i { next[k].value() == 2 * exact[k] }
    }

    sum = for_sums.times(row[i].add(row[degree - i]))
    difference = for_differences.times(row[i].sub(row[degree - i]))
    proof pair_divides(p, divisor.value(), i, sum.value(), difference.value())
    next[i] = sum.add(difference)
    next[degree - i] = sum.sub(difference)
  }

  reduced = without_common_twos(next)
  proof shift_reduces(p, divisor.value(), values(next), values(reduced))
  reduced
}

spec fn has_no_remainder(row: [Int], divisor: Int) -> Bool {
  every term in step(row) { divides(divisor, term) }
}

// Whether `next` is the textbook's next row times a positive factor, 2 / (divisor 2^twos).
spec fn is_reduced_step(next: [Int], row: [Int], divisor: Int) -> Bool {
  any twos: Size {
    next.size == row.size - 1
      and every i in 0..next.size { next[i] * divisor * power(2, twos) == 2 * step(row)[i] }
  }
}

fn without_common_twos(row: [Integer]) -> List<Integer> {
  claim any twos: Size { is_multiple(values(row), power(2, twos), values(result)) }

  twos = row.filter_map(term => twos_in(term.magnitude)).min() else panic("a^2 - c^2 > 0")
  prove every term in row { divides(power(2, twos), term.value()) } by {
    fewer_twos_divide(term.value(), twos)
  }

  shifted = row.map(term => term.shr(twos))
  prove every i in 0..row.size { row[i].value() == power(2, twos) * shifted[i].value() } by {
    shift_is_exact(row[i].value(), power(2, twos), shifted[i].value())
  }

  shifted
}

// Runs the same recurrence on just the top bits of each row. That's far quicker, but may be wrong
// either way, so its answer is only good as a hint.
pub fn seems_stable(polynomial: [Integer]) -> Bool {
  precision = 128 + 8 * polynomial.size
  var row = copy polynomial
  while row.size > 1 {
    excess = max(longest(row) - precision, 0)
    top = row.map(term => term.shr(excess))
    degree = top.size - 1
    if top[degree].magnitude.compare(top[0].magnitude) >= 0 { return false }
    row = List.filled_by(degree, i => top[0].mul(top[i]).sub(top[degree].mul(top[degree - i])))
  }

  true
}

fn longest(row: [Integer]) -> Size {
  var bits: Size = 0
  for term in row { bits = max(bits, term.magnitude.bit_length()) }
  bits
}

fn odd_part(n: Nat) -> Nat {
  claim result.value() == odd_factor(n.value())

  n.shr(twos_in(n) else panic("a row never leads with zero"))
}

// Returns how many times 2 divides the number, or none if it's zero. The library's `trailing_zeros`
// does the same, but has no proof.
fn twos_in(n: Nat) -> Size? {
  claim if result is some(twos) {
    n.value() > 0 and twos == count_twos(n.value())
  } else {
    n.value() == 0
  }

  for i, limb in n.limbs {
    if limb != 0 {
      proof first_limb_has_the_twos(n.limbs, i, limb.trailing_zeros())
      return 64 * i + limb.trailing_zeros()
    }

    proof big.prefix_value_step(n.limbs, i)
  }

  none
}
