// Why a polynomial that passes has no root where |z| >= 1.
//
// With q for the reverse of p, the next row is (a p - c q) / z, and its own reverse is a q - c p.
// So if the next row is at least as large at z as its reverse is, then p is at least as large as q.
// The next row is then at most 2 |a| |p(z) / z|, and p can't be near zero unless that is.
part of textbook

spec fn margin(p: [Int]) -> Int {
  decreases p.size
  claim result >= 0

  if p.size <= 1 { 1 } else { 4 * p[0] * p[0] * margin(step(p)) }
}

// Returns a x - c y.
spec fn mix(a: Int, x: Complex, c: Int, y: Complex) -> Complex { x.scaled(a).plus(y.scaled(-c)) }

proof fn value_of_step(p: [Int], z: Point, count: Int) {
  require 0 <= count < p.size
  decreases count

  spec mirrored =
    value_at(p, z.inverse()).plus(first_terms(p, z.inverse(), p.size - count).scaled(-1))
  claim first_terms(step(p), z, count).times(z.above)
    == mix(p[0], first_terms(p, z, count), p[p.size - 1], mirrored)

  if count > 0 {
    (degree, i) = (p.size - 1, count - 1)
    value_of_step(p, z, i)
    polynomial.monomial_grows(z, degree - count, i)
    polynomial.monomial_of_inverse(z, i, degree - i)
    prove step(p)[i] == p[0] * p[i] - p[degree] * p[degree - i]
    unfold first_terms(p, z, count)
  }
}

proof fn whole_value_of_step(p: [Int], z: Point) {
  require p.size > 1
  claim value_at(step(p), z).times(z.above)
    == mix(p[0], value_at(p, z), p[p.size - 1], value_at(p, z.inverse()))

  value_of_step(p, z, p.size - 1)
  polynomial.monomial_of_inverse(z, p.size - 1, 0)
  unfold first_terms(p, z.inverse(), 1) 2
}

proof fn mixing_keeps_the_larger(a: Int, x: Complex, c: Int, y: Complex) {
  require c.abs() < a.abs(), mix(a, y, c, x).norm() <= mix(a, x, c, y).norm()
  claim y.norm() <= x.norm() and mix(a, x, c, y).norm() <= 4 * a * a * x.norm()

  prove c * c < a * a
  prove mix(a, x, c, y).norm() - mix(a, y, c, x).norm() == (a * a - c * c) * (x.norm() - y.norm())
  prove mix(a, x, c, y).norm() + mix(a, x, -c, y).norm()
    == 2 * a * a * x.norm() + 2 * c * c * y.norm()
}

proof fn stays_clear_of_zero(p: [Int], z: Point) {
  require passes(p), z.is_outside()
  decreases p.size
  claim value_at(p, z.inverse()).norm() <= value_at(p, z).norm()
  claim monomial(z, p.size - 1, 0).norm() <= margin(p) * value_at(p, z).norm()

  if p.size > 1 {
    (next, mirrored) = (value_at(step(p), z), value_at(step(p), z.inverse()))
    stays_clear_of_zero(step(p), z)
    whole_value_of_step(p, z)
    whole_value_of_step(p, z.inverse())
    polynomial.norms_multiply(next, z.above)
    polynomial.norms_multiply(mirrored, z.below)
    product_grows(mirrored.norm(), z.below.norm(), next.norm(), z.above.norm())
    mixing_keeps_the_larger(p[0], value_at(p, z), p[p.size - 1], value_at(p, z.inverse()))

    lower = monomial(z, p.size - 2, 0)
    polynomial.monomial_grows(z, p.size - 2, 0)
    polynomial.norms_multiply(lower, z.above)
    mul_monotonic(lower.norm(), margin(step(p)) * next.norm(), z.above.norm())
    mul_monotonic(
      next.norm() * z.above.norm(),
      4 * p[0] * p[0] * value_at(p, z).norm(),
      margin(step(p)),
    )
  }
}

proof fn stretching_moves_the_point(
  p: [Int],
  numerator: Int,
  denominator: Int,
  z: Point,
  count: Int,
) {
  require 0 <= count <= p.size
  decreases count
  claim first_terms(stretched(p, numerator, denominator), z, count)
    == first_terms(p, z.scaled(numerator, denominator), count)

  if count > 0 {
    stretching_moves_the_point(p, numerator, denominator, z, count - 1)
    polynomial.monomial_of_scaled(z, numerator, denominator, p.size - count, count - 1)
  }
}
