// The fraction-free Schur-Cohn test.
//
// Let p have the leading coefficient a and the constant c, and let q be p with its coefficients
// reversed. All of p's roots are inside the unit circle exactly when |c| < |a| and all the roots of
// (a p - c q) / z, whose degree is one less, are inside it too.
//
// Repeating that step would double the length of the numbers each time. But from the third step on,
// every coefficient is a multiple of the leading coefficient of two steps before (Sylvester's
// identity, as in Bareiss's elimination). Dividing that out leaves numbers that grow only linearly.
//
// Scaling a row doesn't move its roots. So only the divisor's odd part is divided out, which is
// quicker, and then the row is shifted right as far as it will go.
import big { Integer, Nat }
import ./exact_division

// Returns true if every root is strictly inside the unit circle. The highest power comes first. If
// its coefficient is zero, that counts as a root at infinity.
pub fn is_stable(polynomial: [Integer]) -> Bool {
  require polynomial.size > 0

  if polynomial[0].is_zero() { return false }

  var row = copy polynomial, divisor = Nat.from_u64(1)
  while row.size > 1 {
    if row[row.size - 1].magnitude.compare(row[0].magnitude) >= 0 { return false }
    if row.size == 2 { break }
    next = next_row(row, divisor)
    if row.size < polynomial.size { divisor = odd_part(row[0].magnitude) }
    row = next
  }

  true
}

// Each new coefficient is a x - c y, where x and y mirror each other in the row. Its own mirror is
// a y - c x, and the two add up to (a - c) (x + y) and differ by (a + c) (x - y). So a pair takes
// two multiplications, where the textbook has four and two divisions.
fn next_row(row: [Integer], divisor: Nat) -> List<Integer> {
  degree = row.size - 1
  (for_sums, for_differences) = exact_division.ratios(
    row[0].sub(row[degree]),
    row[0].add(row[degree]),
    divisor,
    longest(row) + 1,
  )

  var next = List.filled(degree, Integer.from_int(0))
  next[0] = for_sums.times(row[0].add(row[degree])).shl(1)  // Its mirror is zero, and is dropped.
  for i in 1..=degree / 2 {
    sum = for_sums.times(row[i].add(row[degree - i]))
    difference = for_differences.times(row[i].sub(row[degree - i]))
    next[i] = sum.add(difference)
    next[degree - i] = sum.sub(difference)
  }

  twos = next.filter_map(term => term.magnitude.trailing_zeros()).min() else panic("a^2 - c^2 > 0")
  next.map(term => term.shr(twos))
}

// Runs the same recurrence on just the top bits of each row. That's far quicker, but may be wrong
// either way, so its answer is only good as a hint.
pub fn seems_stable(polynomial: [Integer]) -> Bool {
  precision = 128 + 8 * polynomial.size
  var row = copy polynomial
  while row.size > 1 {
    excess = max(longest(row) - precision, 0)
    top = row.map(term => term.shr(excess))
    degree = top.size - 1
    if top[degree].magnitude.compare(top[0].magnitude) >= 0 { return false }
    row = List.filled_by(degree, i => top[0].mul(top[i]).sub(top[degree].mul(top[degree - i])))
  }

  true
}

fn longest(row: [Integer]) -> Size {
  var bits: Size = 0
  for term in row { bits = max(bits, term.magnitude.bit_length()) }
  bits
}

fn odd_part(n: Nat) -> Nat {
  n.shr(n.trailing_zeros() else panic("a row never leads with zero"))
}
