// What a list of coefficients means, for claims. None of this runs.
import big { Integer, power }

pub spec fn values(terms: [Integer]) -> [Int] { terms.map(term => term.value()) }

pub spec data Complex { re: Int, im: Int }

pub spec fn Complex.plus(self, other: Complex) -> Complex {
  Complex { re: @re + other.re, im: @im + other.im }
}

pub spec fn Complex.times(self, other: Complex) -> Complex {
  Complex { re: @re * other.re - @im * other.im, im: @re * other.im + @im * other.re }
}

pub spec fn Complex.scaled(self, factor: Int) -> Complex {
  Complex { re: factor * @re, im: factor * @im }
}

// Returns the square of its magnitude.
pub spec fn Complex.norm(self) -> Int {
  claim result >= 0

  @re * @re + @im * @im
}

// The complex number above / below. Any point with rational parts can be written so.
pub spec data Point { above: Complex, below: Complex }

// Whether it's on or outside the unit circle.
pub spec fn Point.is_outside(self) -> Bool { @above.norm() >= @below.norm() }

pub spec fn Point.inverse(self) -> Point { Point { above: @below, below: @above } }

// Returns the point times numerator / denominator.
pub spec fn Point.scaled(self, numerator: Int, denominator: Int) -> Point {
  Point { above: @above.scaled(numerator), below: @below.scaled(denominator) }
}

// Returns p(z) times below^degree, which clears its fractions. The highest power comes first.
pub spec fn value_at(p: [Int], z: Point) -> Complex { first_terms(p, z, p.size) }

pub spec fn first_terms(p: [Int], z: Point, count: Int) -> Complex {
  decreases count

  if not 0 < count <= p.size { return Complex { re: 0, im: 0 } }
  first_terms(p, z, count - 1).plus(monomial(z, p.size - count, count - 1).scaled(p[count - 1]))
}

// Returns above^m below^n.
pub spec fn monomial(z: Point, m: Int, n: Int) -> Complex {
  opaque

  decreases max(m, 0) + max(n, 0)

  if m > 0 { return monomial(z, m - 1, n).times(z.above) }
  if n > 0 { return monomial(z, m, n - 1).times(z.below) }
  Complex { re: 1, im: 0 }
}

pub spec fn is_root(p: [Int], z: Point) -> Bool {
  z.above.norm() + z.below.norm() > 0 and value_at(p, z) == Complex { re: 0, im: 0 }
}

pub spec data Margin { factor: Int }

// Whether every root is strictly inside the circle of radius r = numerator / denominator.
//
// To say that p is never zero on or outside it would miss the irrational roots, which aren't
// Points. So this says that |p(r z)| stays above a fixed share of |z|^degree wherever |z| >= 1. A
// polynomial is continuous, so the same then holds between the Points.
pub spec fn has_roots_within(p: [Int], numerator: Int, denominator: Int) -> Bool {
  opaque

  any margin: Margin { keeps_margin(p, numerator, denominator, margin) }
}

pub spec fn keeps_margin(p: [Int], numerator: Int, denominator: Int, margin: Margin) -> Bool {
  every z: Point {
    if z.is_outside() {
      monomial(z, p.size - 1, 0).norm()
        <= margin.factor * value_at(p, z.scaled(numerator, denominator)).norm()
    }
  }
}

// That does rule out a root on the unit circle or beyond it.
pub proof fn has_no_root_outside(p: [Int]) {
  require has_roots_within(p, 1, 1)
  claim every z: Point {
    if z.is_outside() { not is_root(p, z) }
  }

  prove every z: Point {
    if z.is_outside() { not is_root(p, z) }
  } by {
    power_is_not_zero(z, max(p.size - 1, 0))
  }
}

pub proof fn power_is_not_zero(z: Point, m: Int) {
  require m >= 0
  decreases m
  claim if m == 0 or z.above.norm() > 0 { monomial(z, m, 0).norm() > 0 }

  if m > 0 {
    power_is_not_zero(z, m - 1)
    norms_multiply(monomial(z, m - 1, 0), z.above)
  }
}

pub proof fn monomials_multiply(z: Point, m: Int, n: Int, j: Int, k: Int) {
  require m >= 0, n >= 0, j >= 0, k >= 0
  decreases m + n + j + k
  claim monomial(z, m + j, n + k) == monomial(z, m, n).times(monomial(z, j, k))

  if m > 0 {
    monomials_multiply(z, m - 1, n, j, k)
  } else if j > 0 {
    monomials_multiply(z, m, n, j - 1, k)
  } else if k > 0 {
    monomials_multiply(z, m, n, j, k - 1)
  }
}

pub proof fn zeros_have_no_value(p: [Int], z: Point, count: Int) {
  require every term in p { term == 0 }
  claim first_terms(p, z, count) == Complex { re: 0, im: 0 }
}

pub proof fn adding_to_a_term(p: [Int], at: Int, amount: Int, z: Point, count: Int) {
  require 0 <= at < p.size, 0 <= count <= p.size
  decreases count
  claim first_terms(p.with_item_at(at, p[at] + amount), z, count) == first_terms(p, z, count)
    .plus(monomial(z, p.size - 1 - at, at).scaled(if at < count { amount } else { 0 }))

  if count > 0 { adding_to_a_term(p, at, amount, z, count - 1) }
}

pub proof fn norms_multiply(a: Complex, b: Complex) {
  claim a.times(b).norm() == a.norm() * b.norm()
}

pub proof fn monomial_grows(z: Point, m: Int, n: Int) {
  require m >= 0, n >= 0
  claim monomial(z, m + 1, n) == monomial(z, m, n).times(z.above)
  claim monomial(z, m, n + 1) == monomial(z, m, n).times(z.below)
}

pub proof fn monomial_of_inverse(z: Point, m: Int, n: Int) {
  require m >= 0, n >= 0
  decreases m + n
  claim monomial(z.inverse(), m, n) == monomial(z, n, m)

  if m > 0 {
    monomial_of_inverse(z, m - 1, n)
    monomial_grows(z, n, m - 1)
  } else if n > 0 {
    monomial_of_inverse(z, m, n - 1)
  }
}

pub proof fn monomial_of_scaled(z: Point, a: Int, b: Int, m: Int, n: Int) {
  require m >= 0, n >= 0
  decreases m + n
  claim monomial(z.scaled(a, b), m, n) == monomial(z, m, n).scaled(power(a, m) * power(b, n))

  unfold monomial(z, m, n)
  unfold monomial(z.scaled(a, b), m, n)
  if m > 0 {
    monomial_of_scaled(z, a, b, m - 1, n)
  } else if n > 0 {
    monomial_of_scaled(z, a, b, m, n - 1)
  }
}
