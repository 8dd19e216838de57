// Why the fraction-free test's divisions leave no remainder. None of this runs.
//
// Each row has a Schur-Cohn matrix, and a step on the row is a step of elimination on its matrix.
// So by Sylvester's identity, each minor of the next matrix is a larger minor of this one, times a
// power of the pivot. That's the factor that's later divided out. The smallest minors are the next
// row's coefficients.
import big { power }
import ./determinant as matrix
import ./divisibility { divides, quotient }
import ./textbook { is_multiple, step }

part proofs/exactness

// Rows and columns are numbered from 1 to p's degree, and the last is the pivot.
spec fn entry(p: [Int], i: Int, j: Int) -> Int {
  decreases p.size - i

  degree = p.size - 1
  if not (0 < i <= degree and 0 < j <= degree) { return 0 }
  p[degree - i] * p[degree - j] - p[i] * p[j] + entry(p, i + 1, j + 1)
}

// Returns the minor in the last `count` + 1 rows, and in the last `count` columns and one other.
spec fn minor(p: [Int], count: Int, column: Int) -> Int {
  opaque

  matrix.determinant((i, j) => entry(p, i, j), last(p, count + 1), [column] + last(p, count))
}

spec fn last(p: [Int], count: Int) -> [Int] { range_list(p.size - count, p.size) }

// Whether the row's step can be divided by `divisor`, the step after it by `next_divisor`, and each
// one after that by the leading coefficient of two steps before.
pub spec fn can_divide(p: [Int], divisor: Int, next_divisor: Int) -> Bool {
  opaque

  divisor > 0 and next_divisor > 0 and every count in 0..p.size - 1 {
    every column in 1..p.size {
      divides(factor(divisor, next_divisor, count), minor(p, count, column))
    }
  }
}

spec fn factor(divisor: Int, next_divisor: Int, count: Int) -> Int {
  power(divisor, count + 1) * power(next_divisor, count)
}

pub proof fn holds_at_the_start(p: [Int]) {
  claim can_divide(p, 1, 1)

  prove every count in 0..p.size - 1 {
    every column in 1..p.size { divides(factor(1, 1, count), minor(p, count, column)) }
  } by {
    prove power(1, count) == 1
  }
}

pub proof fn step_has_no_remainder(p: [Int], divisor: Int, next_divisor: Int) {
  require can_divide(p, divisor, next_divisor)
  claim every term in step(p) { divides(divisor, term) }

  unfold can_divide(p, divisor, next_divisor)
  prove every at in 0..p.size - 1 { divides(divisor, step(p)[at]) } by {
    (degree, column) = (p.size - 1, p.size - 1 - at)
    matrix.of_one_entry((i, j) => entry(p, i, j), degree, column)
    prove minor(p, 0, column) == step(p)[at]
  }
}

// `next` is the step divided by `divisor`, and `lead` is its leading coefficient or a factor of
// that.
pub proof fn holds_after_a_step(p: [Int], divisor: Int, next_divisor: Int, next: [Int], lead: Int) {
  require can_divide(p, divisor, next_divisor), is_multiple(step(p), divisor, next)
  require next.size > 0, next[0] != 0, divides(lead, next[0])
  claim can_divide(next, next_divisor, lead)

  share = quotient(next[0], lead)
  prove every count in 0..next.size - 1 {
    every column in 1..next.size {
      divides(factor(next_divisor, lead, count), minor(next, count, column))
    }
  } by {
    minors_condense(p, divisor, next, count, column)
    times = quotient(minor(p, count + 1, column), factor(divisor, next_divisor, count + 1))
    divisors_cancel(minor(next, count, column), times, divisor, next_divisor, lead, share, count)
  }
}

// Powers of two make no difference, as the divisors are odd.
pub proof fn holds_after_a_shift(
  p: [Int],
  twos: Int,
  shifted: [Int],
  divisor: Int,
  next_divisor: Int,
) {
  require divisor % 2 == 1,
    next_divisor % 2 == 1,
    twos >= 0,
    is_multiple(p, power(2, twos), shifted)
  claim can_divide(p, divisor, next_divisor) == can_divide(shifted, divisor, next_divisor)

  prove every count in 0..p.size - 1 {
    every column in 1..p.size {
      divides(factor(divisor, next_divisor, count), minor(p, count, column))
        == divides(factor(divisor, next_divisor, count), minor(shifted, count, column))
    }
  } by {
    minors_scale(p, power(2, twos), shifted, count, column)
    big.exponents_add(2, twos, twos)
    divisibility.exponents_multiply(2, 2 * twos, count + 1)
    factor_is_odd(divisor, next_divisor, count)
    divisibility.odd_ignores_twos(
      factor(divisor, next_divisor, count),
      2 * twos * (count + 1),
      minor(shifted, count, column),
    )
  }
}
