// The Schur-Cohn test as a textbook gives it, and why it's sound. None of this runs.
import big { power }
import ./divisibility
import ./polynomial { Complex, Margin, Point, first_terms, has_roots_within, monomial, value_at }

part proofs/textbook

// Returns (a p - c q) / z, where p runs from a to c, and q is p with its coefficients reversed.
pub spec fn step(p: [Int]) -> [Int] {
  opaque

  claim result.size == max(p.size - 1, 0)
  claim every i in 0..result.size { result[i] == p[0] * p[i] - p[p.size - 1] * p[p.size - 1 - i] }

  range_list(0, p.size - 1).map(i => p[0] * p[i] - p[p.size - 1] * p[p.size - 1 - i])
}

pub spec fn passes(p: [Int]) -> Bool {
  decreases p.size

  if p.size == 0 or p[0] == 0 { return false }
  p.size == 1 or (p[p.size - 1].abs() < p[0].abs() and passes(step(p)))
}

// The same test for the circle of radius numerator / denominator.
pub spec fn passes_within(p: [Int], numerator: Int, denominator: Int) -> Bool {
  numerator > 0 and passes(stretched(p, numerator, denominator))
}

// Returns p(z numerator / denominator) times denominator^degree.
pub spec fn stretched(p: [Int], numerator: Int, denominator: Int) -> [Int] {
  opaque

  claim result.size == p.size
  claim every i in 0..p.size {
    result[i] == p[i] * power(denominator, i) * power(numerator, p.size - 1 - i)
  }

  range_list(0, p.size).map(i => p[i] * power(denominator, i) * power(numerator, p.size - 1 - i))
}

// A polynomial that passes has no root on the circle or outside it.
pub proof fn is_sound(p: [Int], numerator: Int, denominator: Int) {
  require passes_within(p, numerator, denominator)
  claim has_roots_within(p, numerator, denominator)

  q = stretched(p, numerator, denominator)
  prove polynomial.keeps_margin(p, numerator, denominator, Margin { factor: margin(q) }) by {
    prove every z: Point {
      if z.is_outside() {
        monomial(z, p.size - 1, 0).norm()
          <= margin(q) * value_at(p, z.scaled(numerator, denominator)).norm()
      }
    } by {
      stays_clear_of_zero(q, z)
      stretching_moves_the_point(p, numerator, denominator, z, p.size)
    }
  }
}

pub proof fn is_sound_at_one(p: [Int]) {
  require passes(p)
  claim has_roots_within(p, 1, 1)

  prove every i in 0..p.size { power(1, i) == 1 }

  is_sound(p, 1, 1)
}

// Whether p is `factor` times q.
pub spec fn is_multiple(p: [Int], factor: Int, q: [Int]) -> Bool {
  p.size == q.size and every i in 0..p.size { p[i] == factor * q[i] }
}

// Scaling a polynomial doesn't move its roots.
pub proof fn ignores_scale(p: [Int], factor: Int, q: [Int]) {
  require factor != 0, is_multiple(p, factor, q)
  decreases p.size
  claim passes(p) == passes(q)

  if p.size > 1 {
    degree = p.size - 1

    ignores_scale(step(p), factor * factor, step(q))
    prove p[0].abs() == factor.abs() * q[0].abs()
      and p[degree].abs() == factor.abs() * q[degree].abs()
  }
}

// It doesn't matter how the radius is written.
pub proof fn ignores_common_factor(p: [Int], numerator: Int, denominator: Int, factor: Int) {
  require factor > 0
  claim passes_within(p, factor * numerator, factor * denominator)
    == passes_within(p, numerator, denominator)

  (larger, smaller) =
    (stretched(p, factor * numerator, factor * denominator), stretched(p, numerator, denominator))
  prove every i in 0..p.size { larger[i] == power(factor, p.size - 1) * smaller[i] } by {
    divisibility.bases_multiply(factor, denominator, i)
    divisibility.bases_multiply(factor, numerator, p.size - 1 - i)
    big.exponents_add(factor, i, p.size - 1 - i)
  }

  ignores_scale(larger, power(factor, p.size - 1), smaller)
}
