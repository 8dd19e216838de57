// Inductions over the terms of Laplace's expansion.
part of determinant

// Expands along the top two rows, with `outer` terms for the first and `inner` for the second.
spec fn double_expansion(
  entry: Matrix,
  first: Int,
  second: Int,
  rest: [Int],
  columns: [Int],
  outer: Int,
  inner: Int,
) -> Int {
  decreases max(outer, 0)

  if not 0 < outer <= columns.size { return 0 }
  last = outer - 1
  double_expansion(entry, first, second, rest, columns, last, inner)
    + sign(last) * entry(first, columns[last])
      * expansion(entry, second, rest, columns.without(last), inner)
}

proof fn expands_twice(
  entry: Matrix,
  first: Int,
  second: Int,
  rest: [Int],
  columns: [Int],
  count: Int,
) {
  require 0 <= count <= columns.size
  decreases count
  claim expansion(entry, first, [second] + rest, columns, count)
    == double_expansion(entry, first, second, rest, columns, count, columns.size - 1)

  if count > 0 {
    expands_twice(entry, first, second, rest, columns, count - 1)
  }
}

proof fn one_more_column(
  entry: Matrix,
  first: Int,
  second: Int,
  rest: [Int],
  columns: [Int],
  outer: Int,
  added: Int,
) {
  require 0 <= outer <= added < columns.size
  decreases outer
  claim double_expansion(entry, first, second, rest, columns, outer, added)
    == double_expansion(entry, first, second, rest, columns, outer, added - 1)
      - sign(added) * entry(second, columns[added])
        * expansion(entry, first, rest, columns.without(added), outer)

  if outer > 0 {
    last = outer - 1
    one_more_column(entry, first, second, rest, columns, last, added)
    prove columns.without(last).without(added - 1) == columns.without(added).without(last)
    prove columns.without(last)[added - 1] == columns[added]
    prove columns.without(added)[last] == columns[last]
    prove sign(added - 1) == -sign(added)
    unfold expansion(entry, second, rest, columns.without(last), added)
  }
}

proof fn double_expansion_alternates(
  entry: Matrix,
  first: Int,
  second: Int,
  rest: [Int],
  columns: [Int],
  count: Int,
) {
  require 0 <= count <= columns.size
  decreases count
  claim double_expansion(entry, first, second, rest, columns, count, count - 1)
    == -double_expansion(entry, second, first, rest, columns, count, count - 1)

  if count > 0 {
    double_expansion_alternates(entry, first, second, rest, columns, count - 1)
    one_more_column(entry, first, second, rest, columns, count - 1, count - 1)
    one_more_column(entry, second, first, rest, columns, count - 1, count - 1)
  }
}

proof fn swapping_rows_negates(
  entry: Matrix,
  first: Int,
  second: Int,
  rest: [Int],
  columns: [Int],
) {
  claim expansion(entry, first, [second] + rest, columns, columns.size)
    == -expansion(entry, second, [first] + rest, columns, columns.size)

  expands_twice(entry, first, second, rest, columns, columns.size)
  double_expansion_alternates(entry, first, second, rest, columns, columns.size)
}

// A determinant whose first and last rows are the same is zero.
proof fn repeated_row(entry: Matrix, row: Int, between: [Int], columns: [Int]) {
  decreases (between.size, columns.size + 1)
  claim expansion(entry, row, between + [row], columns, columns.size) == 0

  if between.size == 0 {
    swapping_rows_negates(entry, row, row, between, columns)
  } else {
    swapping_rows_negates(entry, row, between[0], between[1..] + [row], columns)
    repeated_row_below(entry, between[0], row, between[1..], columns, columns.size)
  }
}

proof fn repeated_row_below(
  entry: Matrix,
  top: Int,
  row: Int,
  between: [Int],
  columns: [Int],
  count: Int,
) {
  require 0 <= count <= columns.size
  decreases (between.size + 1, count)
  claim expansion(entry, top, [row] + (between + [row]), columns, count) == 0

  if count > 0 {
    repeated_row_below(entry, top, row, between, columns, count - 1)
    repeated_row(entry, row, between, columns.without(count - 1))
  }
}

// `condensation`, for the first terms of the expansion.
proof fn condensed_terms(
  reduced: Matrix,
  scale: Int,
  entry: Matrix,
  pivot: Int,
  rows: [Int],
  columns: [Int],
  count: Int,
) {
  require 0 < rows.size == columns.size, 0 <= count <= columns.size
  require is_eliminated(reduced, scale, entry, pivot, rows, columns)
  decreases (rows.size, count)

  spec (lead, rest, wider) = (entry(pivot, pivot), rows[1..] + [pivot], columns + [pivot])
  claim lead * power(scale, rows.size) * expansion(reduced, rows[0], rows[1..], columns, count)
    == power(lead, rows.size - 1) * (
      lead * expansion(entry, rows[0], rest, wider, count)
        - entry(rows[0], pivot) * expansion(entry, pivot, rest, wider, count)
    )

  if count > 0 {
    last = count - 1
    condensed_terms(reduced, scale, entry, pivot, rows, columns, last)
    condensation(reduced, scale, entry, pivot, rows[1..], columns.without(last))
    prove wider.without(last) == columns.without(last) + [pivot]
    prove wider[last] == columns[last]
    (small, large) = (
      determinant(reduced, rows[1..], columns.without(last)),
      determinant(entry, rest, wider.without(last)),
    )
    (top, column) = (rows[0], columns[last])
    prove power(scale, rows.size) == scale * power(scale, rows.size - 1)
    prove scale * reduced(top, column)
      == lead * entry(top, column) - entry(top, pivot) * entry(pivot, column)
    prove lead * power(scale, rows.size) * reduced(top, column) * small
      == power(lead, rows.size - 1)
        * (lead * entry(top, column) - entry(top, pivot) * entry(pivot, column)) * large
    unfold expansion(reduced, top, rows[1..], columns, count)
    unfold expansion(entry, top, rest, wider, count)
    unfold expansion(entry, pivot, rest, wider, count)
  }
}

// `scaling`, for the first terms of the expansion.
proof fn scaled_terms(
  scaled: Matrix,
  scale: Int,
  entry: Matrix,
  rows: [Int],
  columns: [Int],
  count: Int,
) {
  require rows.size > 0, 0 <= count <= columns.size
  require every i in rows {
    every j in columns { scaled(i, j) == scale * entry(i, j) }
  }

  decreases (rows.size, count)
  claim expansion(scaled, rows[0], rows[1..], columns, count)
    == power(scale, rows.size) * expansion(entry, rows[0], rows[1..], columns, count)

  if count > 0 {
    scaled_terms(scaled, scale, entry, rows, columns, count - 1)
    scaling(scaled, scale, entry, rows[1..], columns.without(count - 1))
  }
}
