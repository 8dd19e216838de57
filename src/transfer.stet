// Transfer functions in z, and the loop that two of them close.
import big { Integer }
import ./number { Number }

// A ratio of integer polynomials, highest power first. The numerator is padded with leading zeros
// to the denominator's size, so the lists also read as powers of 1/z.
pub data Transfer { numerator: List<Integer>, denominator: List<Integer> }
  where numerator.size == denominator.size, denominator.size > 0, not denominator[0].is_zero()

pub table Problem  | message: Str {
  zero_denominator | "the denominator is zero"
  not_causal       | "the numerator's degree is above the denominator's, so it isn't causal"
}

// Multiplies both polynomials by the power of ten that makes their coefficients whole.
pub fn Transfer.from_decimals(numerator: [Number], denominator: [Number]) -> Transfer {
  above = without_leading_zeros(numerator)
  below = without_leading_zeros(denominator)
  if below.is_empty() { fail Problem.zero_denominator }
  if above.size > below.size { fail Problem.not_causal }

  var places: Size = 0
  for term in above + below { places = max(places, term.places) }
  padding = List.filled(below.size - above.size, Integer.from_int(0))
  Transfer {
    numerator: padding + above.map(term => term.scaled(places)),
    denominator: below.map(term => term.scaled(places)),
  }
}

fn without_leading_zeros(terms: [Number]) -> [Number] {
  terms[terms.find_where(term => not term.digits.is_zero()) else terms.size..]
}

// Returns the polynomial whose roots are the poles of the loop under negative feedback.
//
// Common factors aren't canceled, since a canceled pole still runs away inside the loop. Nor is a
// leading zero dropped: it means that 1 + C P vanishes at infinity, so the loop has no solution.
pub fn characteristic(controller: Transfer, plant: Transfer) -> List<Integer> {
  var sum =
    List.filled(controller.denominator.size + plant.denominator.size - 1, Integer.from_int(0))
  add_product(edit sum, controller.denominator, plant.denominator)
  add_product(edit sum, controller.numerator, plant.numerator)
  sum
}

fn add_product(edit sum: [Integer], left: [Integer], right: [Integer]) {
  require sum.size == left.size + right.size - 1

  for i, a in left {
    for j, b in right { sum[i + j] = sum[i + j].add(a.mul(b)) }
  }
}
