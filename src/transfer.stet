// Transfer functions in z, and the loop that two of them close.
import big { Integer }
import ./number { Number }
import ./polynomial { Complex, Point, first_terms, is_root, value_at, values }

part proofs/transfer

// A ratio of integer polynomials, highest power first. The numerator is padded with leading zeros
// to the denominator's size, so the lists also read as powers of 1/z.
pub data Transfer { numerator: List<Integer>, denominator: List<Integer> }
  where numerator.size == denominator.size, denominator.size > 0, not denominator[0].is_zero()

// The same, but it needn't be causal, so its numerator may be the longer list.
pub data Ratio { numerator: List<Integer>, denominator: List<Integer> }
  where numerator.size >= denominator.size, denominator.size > 0, not denominator[0].is_zero()

pub table Problem  | message: Str {
  zero_denominator | "the denominator is zero"
  not_causal       | "the numerator's degree is above the denominator's, so it isn't causal"
}

pub fn Transfer.from_decimals(numerator: [Number], denominator: [Number]) -> Transfer {
  spec size = denominator.size - leading_zeros(denominator)
  claim (fails Problem.zero_denominator) == (size == 0)
  claim (fails Problem.not_causal) == (0 < size < numerator.size - leading_zeros(numerator))

  // Both polynomials have the same scale, so their ratio is the one that was given.
  claim if succeeds {
    any places: Size {
      is_scaled(result.numerator, numerator, places)
        and is_scaled(result.denominator, denominator, places)
    }
  }

  Transfer.from_ratio(Ratio.from_decimals(numerator, denominator))
}

// Multiplies the factors out. Only their whole product has to be causal.
pub fn Transfer.from_factors(factors: [Ratio]) -> Transfer {
  spec whole = product(factors)
  spec extra = whole.numerator.size - whole.denominator.size
  claim succeeds == every term in whole.numerator[..extra] { term.value() == 0 }
  claim if succeeds {
    result.numerator == whole.numerator[extra..] and result.denominator == whole.denominator
  }

  // No factor's pole or finite zero is lost, even if another factor cancels it.
  claim if succeeds {
    every z: Point {
      every factor in factors {
        (z.below.norm() == 0 or keeps_root(result.numerator, factor.numerator, z))
          and keeps_root(result.denominator, factor.denominator, z)
      }
    }
  }

  causal = Transfer.from_ratio(product(factors))
  proof leading_zeros_add_no_root(values(whole.numerator), values(causal.numerator))
  causal
}

spec fn keeps_root(whole: [Integer], factor: [Integer], z: Point) -> Bool {
  not is_root(values(factor), z) or is_root(values(whole), z)
}

fn Transfer.from_ratio(take ratio: Ratio) -> Transfer {
  spec given = old ratio
  spec extra = given.numerator.size - given.denominator.size
  claim succeeds == every term in given.numerator[..extra] { term.value() == 0 }
  claim if succeeds {
    result.numerator == given.numerator[extra..] and result.denominator == given.denominator
  } else {
    fails Problem.not_causal
  }

  excess = ratio.numerator.size - ratio.denominator.size
  if ratio.numerator[..excess].any(term => not term.is_zero()) { fail Problem.not_causal }
  Transfer { numerator: ratio.numerator[excess..], denominator: ratio.denominator }
}

// Multiplies both polynomials by the power of ten that makes their coefficients whole.
pub fn Ratio.from_decimals(numerator: [Number], denominator: [Number]) -> Ratio {
  claim fails == (leading_zeros(denominator) == denominator.size)
  claim if succeeds {
    any places: Size {
      is_scaled(result.numerator, numerator, places)
        and is_scaled(result.denominator, denominator, places)
    }
  }

  above = without_leading_zeros(numerator)
  below = without_leading_zeros(denominator)
  if below.is_empty() { fail Problem.zero_denominator }

  var places: Size = 0
  for term in above + below { places = max(places, term.places) }
  padding = List.filled(max(below.size - above.size, 0), Integer.from_int(0))
  scaled = Ratio {
    numerator: padding + above.map(term => term.scaled(places)),
    denominator: below.map(term => term.scaled(places)),
  }

  prove is_scaled(scaled.numerator, numerator, places)
  scaled
}

spec fn leading_zeros(terms: [Number]) -> Int {
  terms.find_where(term => term.digits.value() != 0) else terms.size
}

// Whether each power of z has 10^places times the coefficient that was given for it. The lists line
// up at their ends, and where one is longer, it starts with zeros.
spec fn is_scaled(wholes: [Integer], given: [Number], places: Int) -> Bool {
  extra = wholes.size - given.size
  (every i in 0..extra { wholes[i].value() == 0 }) and every i, term in given {
    whole = if i + extra < 0 { 0 } else { wholes[i + extra].value() }
    whole * big.power(10, term.places) == term.digits.value() * big.power(10, places)
  }
}

fn without_leading_zeros(terms: [Number]) -> [Number] {
  claim result == terms[leading_zeros(terms)..]

  terms[terms.find_where(term => not term.digits.is_zero()) else terms.size..]
}

fn product(factors: [Ratio]) -> Ratio {
  claim is_product(result.numerator, factors.map(factor => factor.numerator))
  claim is_product(result.denominator, factors.map(factor => factor.denominator))

  if factors is [only] { return only }
  Ratio {
    numerator: multiply(factors.map(factor => factor.numerator)),
    denominator: multiply(factors.map(factor => factor.denominator)),
  }
}

// Multiplies the sections out, and cancels nothing.
pub fn cascade(take sections: List<Transfer>) -> Transfer {
  claim is_product(result.numerator, (old sections).map(section => section.numerator))
  claim is_product(result.denominator, (old sections).map(section => section.denominator))

  // This runs for every width, so a lone section is neither multiplied nor copied.
  if sections.size == 1 { return sections.remove(0) }
  Transfer {
    numerator: multiply(sections.map(section => section.numerator)),
    denominator: multiply(sections.map(section => section.denominator)),
  }
}

fn multiply(polynomials: [List<Integer>]) -> List<Integer> {
  require polynomials.all(terms => terms.size > 0)
  claim is_product(result, polynomials)

  var so_far: List<Integer> = [Integer.from_int(1)]
  for i, terms in polynomials {
    // Each pass multiplies the value by one more polynomial's.
    invariant so_far.size > 0 and is_product(so_far, polynomials[..i])

    var next = zeros(so_far.size + terms.size - 1)
    add_product(edit next, so_far, terms)
    so_far = next
  }

  so_far
}

// Whether its degree is the sum of theirs, and its value at any point is the product of theirs.
pub spec fn is_product(whole: [Integer], polynomials: [List<Integer>]) -> Bool {
  whole.size == 1 + polynomials.sum(terms => terms.size - 1) and every z: Point {
    value_at(values(whole), z) == product_of_values(polynomials, z)
  }
}

pub spec fn product_of_values(polynomials: [List<Integer>], z: Point) -> Complex {
  claim if any terms in polynomials { is_root(values(terms), z) } {
    result == Complex { re: 0, im: 0 }
  }

  last = polynomials.last() else return Complex { re: 1, im: 0 }
  product_of_values(polynomials[..polynomials.size - 1], z).times(value_at(values(last), z))
}

// Returns the polynomial whose roots are the poles of the loop under negative feedback.
//
// Common factors aren't canceled, since a canceled pole still runs away inside the loop. Nor is a
// leading zero dropped: it means that 1 + C P vanishes at infinity, so the loop has no solution.
pub fn characteristic(controller: Transfer, plant: Transfer) -> List<Integer> {
  claim result.size == controller.denominator.size + plant.denominator.size - 1
  claim every z: Point { value_at(values(result), z) == loop_at(controller, plant, z) }

  var sum = zeros(controller.denominator.size + plant.denominator.size - 1)
  add_product(edit sum, controller.denominator, plant.denominator)
  add_product(edit sum, controller.numerator, plant.numerator)
  sum
}

// Returns Dc(z) Dp(z) + Nc(z) Np(z), which is zero at each of the loop's poles.
pub spec fn loop_at(controller: Transfer, plant: Transfer, z: Point) -> Complex {
  product_at(values(controller.denominator), values(plant.denominator), z)
    .plus(product_at(values(controller.numerator), values(plant.numerator), z))
}

spec fn product_at(left: [Int], right: [Int], z: Point) -> Complex {
  value_at(left, z).times(value_at(right, z))
}

fn zeros(size: Size) -> List<Integer> {
  claim result.size == size
  claim every z: Point { value_at(values(result), z) == Complex { re: 0, im: 0 } } by {
    polynomial.zeros_have_no_value(values(result), z, size)
  }

  List.filled(size, Integer.from_int(0))
}

fn add_product(edit sum: [Integer], left: [Integer], right: [Integer]) {
  require sum.size == left.size + right.size - 1
  claim every z: Point {
    value_at(values(sum), z)
      == value_at(values(old sum), z).plus(product_at(values(left), values(right), z))
  }

  spec (start, p, q) = (values(sum), values(left), values(right))
  for i, a in left {
    for j, b in right {
      spec before = values(sum)
      sum[i + j] = sum[i + j].add(a.mul(b))
      proof next_product(before, values(sum), start, p, q, i, j)
    }

    proof next_term(values(sum), start, p, q, i)
  }
}
