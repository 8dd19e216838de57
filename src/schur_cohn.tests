import ./helpers { Factor, expand, integers }

type Factors = List<Factor> where it.size <= 16

test "small polynomials" {
  expect is_stable(integers([5]))
  expect is_stable(integers([-2, 1]))
  expect is_stable(integers([1, 0, 0, 0]))
  expect not is_stable(integers([1, -2]))
  expect not is_stable(integers([4, -9, 2]))  // The roots are 2 and 1/4, so the first step passes.
}

test "a missing leading term isn't stable" {
  expect not is_stable(integers([0]))
  expect not is_stable(integers([0, 0]))
  expect not is_stable(integers([0, 2, 1]))
}

test "every quadratic agrees with the stability triangle" {
  for a in 1..=6 {
    for b in -13..=13 {
      for c in -7..=7 {
        expect is_stable(integers([a, b, c])) == (c < a and b.abs() < a + c)
      }
    }
  }
}

test "the verdict agrees with the roots" (factors: Factors) {
  expect is_stable(expand(factors)) == factors.all(factor => factor.is_inside())
}

// Few generated polynomials of high degree are stable, so this one starts from one that is.
test "one more factor decides a stable polynomial's verdict" (factors: Factors, last: Factor) {
  inside = factors.filter(factor => factor.is_inside())
  expect is_stable(expand(inside))
  expect is_stable(expand(inside + [last])) == last.is_inside()
}

test "a root on the circle never passes" (factors: Factors) {
  edge = each(Factor.real(1, 1), :real(-1, 1), :pair(0, 1, 1), :pair(3, 4, 5), :pair(-4, 3, 5))
  expect not is_stable(expand(factors.filter(factor => factor.is_inside()) + [edge]))
}

test "a root within 10^-80 of the circle is put on the right side" {
  huge = Integer.from_int(10).pow(80)
  for offset in [-1, 0, 1] {
    // (huge z^2 + huge + offset) (2z - 1)^2
    constant = huge.add_int(offset)
    polynomial = [
      huge.mul_int(4),
      huge.mul_int(-4),
      huge.add(constant.mul_int(4)),
      constant.mul_int(-4),
      constant,
    ]
    expect is_stable(polynomial) == (offset < 0)
  }
}

// Without the divisions, the last row's numbers would have some 2^60 bits.
test "the numbers stay small at degree 60" {
  expect is_stable(expand(List.filled_by(30, i => Factor.pair(i % 7 - 3, i % 5, 6))))
}

// The textbook recurrence, with the library's long division.
fn is_stable_plainly(polynomial: [Integer]) -> Bool {
  require polynomial.size > 0

  var row = copy polynomial, divisor = Integer.from_int(1)
  while row.size > 1 {
    if row[row.size - 1].magnitude.compare(row[0].magnitude) >= 0 { return false }
    next = plain_next_row(row, divisor)
    if row.size < polynomial.size { divisor = row[0] }
    row = next
  }

  not row[0].is_zero()
}

fn plain_next_row(row: [Integer], divisor: Integer) -> List<Integer> {
  degree = row.size - 1
  List.filled_by(degree, i => {
    multiple = row[0].mul(row[i]).sub(row[degree].mul(row[degree - i]))
    division = multiple.div_rem_truncated(divisor) else panic("an earlier row led with zero")
    if not division.remainder.is_zero() { panic("a Schur-Cohn division wasn't exact") }
    division.quotient
  })
}

type Terms = List<Int> where it.size <= 20

// The leading coefficient is a share of the others' total, which makes both verdicts common. The
// shift gives the divisors many factors of two.
test "it agrees with the plain recurrence" (rest: Terms, share: u8, shift: u8) {
  var total = Integer.from_int(1)
  for term in integers(rest) { total = total.add(term.abs()) }
  lead = total.mul_int(share).shr(8).shl(shift)
  polynomial = [lead] + integers(rest).map(term => term.shl(shift))
  expect is_stable(polynomial) == is_stable_plainly(polynomial)
}
