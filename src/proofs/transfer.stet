// Why multiplying term by term multiplies the polynomials' values.
part of transfer

// Whether `sum` is `start` plus the products of the terms of p and q, up to p[i] q[j].
spec fn has_products(sum: [Int], start: [Int], p: [Int], q: [Int], i: Int, j: Int) -> Bool {
  every z: Point {
    value_at(sum, z) == value_at(start, z).plus(products_at(p, q, i, j, z))
  }
}

spec fn products_at(p: [Int], q: [Int], i: Int, j: Int, z: Point) -> Complex {
  done = first_terms(p, z, i).times(value_at(q, z))
  if j == 0 or not 0 <= i < p.size { return done }
  done.plus(polynomial.monomial(z, p.size - 1 - i, i).times(first_terms(q, z, j)).scaled(p[i]))
}

proof fn next_product(
  before: [Int],
  after: [Int],
  start: [Int],
  p: [Int],
  q: [Int],
  i: Int,
  j: Int,
) {
  require 0 <= i < p.size, 0 <= j < q.size, before.size == p.size + q.size - 1
  require has_products(before, start, p, q, i, j)
  require after == before.with_item_at(i + j, before[i + j] + p[i] * q[j])
  claim has_products(after, start, p, q, i, j + 1)

  prove every z: Point {
    value_at(after, z) == value_at(start, z).plus(products_at(p, q, i, j + 1, z))
  } by {
    polynomial.adding_to_a_term(before, i + j, p[i] * q[j], z, before.size)
    one_more_product(p, q, i, j, z)
  }
}

proof fn one_more_product(p: [Int], q: [Int], i: Int, j: Int, z: Point) {
  require 0 <= i < p.size, 0 <= j < q.size
  claim products_at(p, q, i, j + 1, z) == products_at(p, q, i, j, z)
    .plus(polynomial.monomial(z, p.size + q.size - 2 - i - j, i + j).scaled(p[i] * q[j]))

  polynomial.monomials_multiply(z, p.size - 1 - i, i, q.size - 1 - j, j)
  unfold first_terms(q, z, j + 1)
}

proof fn next_term(sum: [Int], start: [Int], p: [Int], q: [Int], i: Int) {
  require 0 <= i < p.size, has_products(sum, start, p, q, i, q.size)
  claim has_products(sum, start, p, q, i + 1, 0)
}

proof fn leading_zeros_add_no_root(padded: [Int], p: [Int]) {
  spec extra = padded.size - p.size

  require extra >= 0, p == padded[extra..], every term in padded[..extra] { term == 0 }

  claim every z: Point {
    if z.below.norm() > 0 and is_root(padded, z) { is_root(p, z) }
  } by {
    padding_scales_the_value(padded, p, z, padded.size)
    polynomial.monomial_of_inverse(z, extra, 0)
    polynomial.power_is_not_zero(z.inverse(), extra)
    polynomial.norms_multiply(value_at(p, z), polynomial.monomial(z, 0, extra))
  }
}

proof fn padding_scales_the_value(padded: [Int], p: [Int], z: Point, count: Int) {
  spec extra = padded.size - p.size

  require extra >= 0, p == padded[extra..], every term in padded[..extra] { term == 0 }
  require 0 <= count <= padded.size
  decreases count

  claim first_terms(padded, z, count)
    == first_terms(p, z, count - extra).times(polynomial.monomial(z, 0, extra))

  if count > 0 { padding_scales_the_value(padded, p, z, count - 1) }
  if count > extra {
    polynomial.monomials_multiply(z, padded.size - count, count - 1 - extra, 0, extra)
  }
}
