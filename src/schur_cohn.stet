// The fraction-free Schur-Cohn test.
//
// Let p have the leading coefficient a and the constant c, and let q be p with its coefficients
// reversed. All of p's roots are inside the unit circle exactly when |c| < |a| and all the roots of
// (a p - c q) / z, whose degree is one less, are inside it too.
//
// Repeating that step would double the length of the numbers each time. But from the third step on,
// every coefficient is a multiple of the leading coefficient of two steps before (Sylvester's
// identity, as in Bareiss's elimination). Dividing that out leaves numbers that grow only linearly.
import big { Integer }

// Returns true if every root is strictly inside the unit circle. The highest power comes first. If
// its coefficient is zero, that counts as a root at infinity.
pub fn is_stable(polynomial: [Integer]) -> Bool {
  require polynomial.size > 0

  var row = copy polynomial, divisor = Integer.from_int(1)
  while row.size > 1 {
    if row[row.size - 1].magnitude.compare(row[0].magnitude) >= 0 { return false }
    next = next_row(row, divisor)
    if row.size < polynomial.size { divisor = row[0] }
    row = next
  }

  not row[0].is_zero()
}

fn next_row(row: [Integer], divisor: Integer) -> List<Integer> {
  degree = row.size - 1
  List.filled_by(degree, i => {
    multiple = row[0].mul(row[i]).sub(row[degree].mul(row[degree - i]))
    division = multiple.div_rem_truncated(divisor) else panic("an earlier row led with zero")
    if not division.remainder.is_zero() { panic("a Schur-Cohn division wasn't exact") }
    division.quotient
  })
}
