// Determinants, as far as Sylvester's identity needs them. None of this runs.
import big { power }

part proofs/determinant

// Gives the entry in a row and a column. Lists of rows and columns pick out a part of it.
pub type Matrix = fn(Int, Int) -> Int

pub spec fn determinant(entry: Matrix, rows: [Int], columns: [Int]) -> Int {
  decreases (rows.size, columns.size + 1)

  if rows.size == 0 { 1 } else { expansion(entry, rows[0], rows[1..], columns, columns.size) }
}

// Returns the first terms of Laplace's expansion along the top row.
spec fn expansion(entry: Matrix, top: Int, rest: [Int], columns: [Int], count: Int) -> Int {
  decreases (rest.size + 1, max(count, 0))

  if not 0 < count <= columns.size { return 0 }
  last = count - 1
  expansion(entry, top, rest, columns, last)
    + sign(last) * entry(top, columns[last]) * determinant(entry, rest, columns.without(last))
}

spec fn sign(position: Int) -> Int {
  if position % 2 == 0 { 1 } else { -1 }
}

pub proof fn of_one_entry(entry: Matrix, row: Int, column: Int) {
  claim determinant(entry, [row], [column]) == entry(row, column)
}

// Whether `scale` times `reduced` is what's left of `entry` after a step of elimination, with no
// division, on the diagonal at `pivot`.
pub spec fn is_eliminated(
  reduced: Matrix,
  scale: Int,
  entry: Matrix,
  pivot: Int,
  rows: [Int],
  columns: [Int],
) -> Bool {
  every i in rows {
    every j in columns {
      scale * reduced(i, j) == entry(pivot, pivot) * entry(i, j) - entry(i, pivot) * entry(pivot, j)
    }
  }
}

// Sylvester's identity for one pivot, which is also known as Chiò's condensation.
pub proof fn condensation(
  reduced: Matrix,
  scale: Int,
  entry: Matrix,
  pivot: Int,
  rows: [Int],
  columns: [Int],
) {
  require rows.size == columns.size, is_eliminated(reduced, scale, entry, pivot, rows, columns)
  decreases (rows.size, rows.size + 1)
  claim entry(pivot, pivot) * power(scale, rows.size) * determinant(reduced, rows, columns)
    == power(entry(pivot, pivot), rows.size) * determinant(entry, rows + [pivot], columns + [pivot])

  if rows.size == 0 {
    of_one_entry(entry, pivot, pivot)
  } else {
    (size, rest, wider) = (rows.size, rows[1..] + [pivot], columns + [pivot])
    condensed_terms(reduced, scale, entry, pivot, rows, columns, size)
    repeated_row(entry, pivot, rows[1..], wider)
    corner = sign(size) * determinant(entry, rest, wider.without(size))
    prove expansion(entry, pivot, rest, wider, size) == -entry(pivot, pivot) * corner
    prove determinant(entry, rows + [pivot], wider)
      == expansion(entry, rows[0], rest, wider, size) + entry(rows[0], pivot) * corner
    prove determinant(reduced, rows, columns)
      == expansion(reduced, rows[0], rows[1..], columns, size)
  }
}

// Scaling every entry scales the determinant once for each row.
pub proof fn scaling(scaled: Matrix, scale: Int, entry: Matrix, rows: [Int], columns: [Int]) {
  require every i in rows {
    every j in columns { scaled(i, j) == scale * entry(i, j) }
  }

  decreases (rows.size, columns.size + 1)
  claim determinant(scaled, rows, columns)
    == power(scale, rows.size) * determinant(entry, rows, columns)

  if rows.size > 0 {
    scaled_terms(scaled, scale, entry, rows, columns, columns.size)
  }
}
