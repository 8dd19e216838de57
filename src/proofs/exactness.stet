// How a step, or a scale, changes a row's matrix and its minors.
part of exactness

proof fn step_eliminates(p: [Int], i: Int, j: Int) {
  require 0 < i < p.size, 0 < j < p.size
  decreases p.size - i

  spec (degree, next) = (p.size - 1, step(p))
  claim entry(next, i, j) == next[0] * entry(p, i, j) - next[degree - i] * next[degree - j]

  unfold entry(next, i, j)
  if i < degree and j < degree { step_eliminates(p, i + 1, j + 1) }
}

// The pivot's row and column hold the next row's coefficients.
proof fn pivot_row(p: [Int], i: Int) {
  require 0 < i < p.size

  spec degree = p.size - 1
  claim entry(p, degree, i) == step(p)[degree - i] and entry(p, i, degree) == step(p)[degree - i]
}

proof fn entries_scale(p: [Int], scale: Int, smaller: [Int], i: Int, j: Int) {
  require is_multiple(p, scale, smaller)
  decreases p.size - i
  claim entry(p, i, j) == scale * scale * entry(smaller, i, j)

  degree = p.size - 1
  if 0 < i <= degree and 0 < j <= degree { entries_scale(p, scale, smaller, i + 1, j + 1) }
}

proof fn minors_scale(p: [Int], scale: Int, smaller: [Int], count: Int, column: Int) {
  require is_multiple(p, scale, smaller), count >= 0
  claim minor(p, count, column) == power(scale * scale, count + 1) * minor(smaller, count, column)

  (rows, columns) = (last(p, count + 1), [column] + last(p, count))
  prove every i in rows {
    every j in columns { entry(p, i, j) == scale * scale * entry(smaller, i, j) }
  } by {
    entries_scale(p, scale, smaller, i, j)
  }

  matrix.scaling(
    (i, j) => entry(p, i, j),
    scale * scale,
    (i, j) => entry(smaller, i, j),
    rows,
    columns,
  )
}

proof fn minors_condense(p: [Int], divisor: Int, next: [Int], count: Int, column: Int) {
  require is_multiple(step(p), divisor, next), 0 <= count < next.size - 1, 0 < column < next.size

  spec pivot = divisor * next[0]
  claim pivot * power(divisor * divisor, count + 1) * minor(next, count, column)
    == power(pivot, count + 1) * minor(p, count + 1, column)

  (degree, rows, columns) = (p.size - 1, last(next, count + 1), [column] + last(next, count))
  pivot_row(p, degree)
  prove every i in rows {
    every j in columns {
      divisor * divisor * entry(next, i, j)
        == entry(p, degree, degree) * entry(p, i, j) - entry(p, i, degree) * entry(p, degree, j)
    }
  } by {
    entries_scale(step(p), divisor, next, i, j)
    step_eliminates(p, i, j)
    pivot_row(p, i)
  }

  matrix.condensation(
    (i, j) => entry(next, i, j),
    divisor * divisor,
    (i, j) => entry(p, i, j),
    degree,
    rows,
    columns,
  )
  prove rows + [degree] == last(p, count + 2)
  prove columns + [degree] == [column] + last(p, count + 1)
}

proof fn divisors_cancel(
  smaller: Int,
  times: Int,
  divisor: Int,
  next_divisor: Int,
  lead: Int,
  share: Int,
  count: Int,
) {
  require divisor > 0, next_divisor > 0, lead > 0, share != 0, count >= 0

  spec pivot = divisor * (share * lead)

  require pivot * power(divisor * divisor, count + 1) * smaller
    == power(pivot, count + 1) * (times * factor(divisor, next_divisor, count + 1))

  claim divides(factor(next_divisor, lead, count), smaller)

  divisibility.bases_multiply(divisor, divisor, count + 1)
  divisibility.bases_multiply(divisor, share * lead, count)
  divisibility.bases_multiply(share, lead, count)
  prove power(pivot, count + 1) == pivot * power(pivot, count)
  prove power(divisor, count + 1) == divisor * power(divisor, count)
  prove power(divisor, count + 2) == divisor * power(divisor, count + 1)
  common = pivot * power(divisor, count + 1) * power(divisor, count + 1)
  rest = times * power(share, count)
  prove common * smaller == common * (rest * factor(next_divisor, lead, count))
  prove common != 0
  product_grows(1, 1, power(next_divisor, count + 1), power(lead, count))
  divisibility.product_is_multiple(factor(next_divisor, lead, count), rest, smaller)
}

proof fn factor_is_odd(divisor: Int, next_divisor: Int, count: Int) {
  require divisor % 2 == 1, next_divisor % 2 == 1, count >= 0
  decreases count
  claim factor(divisor, next_divisor, count) % 2 == 1

  if count > 0 { factor_is_odd(divisor, next_divisor, count - 1) }
}
