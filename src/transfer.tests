import ./helpers { integers }

fn decimals(text: Str) -> List<Number> { text.words().list().map(word => number.parse(word)) }

fn ratio(numerator: Str, denominator: Str) -> Transfer {
  Transfer.from_decimals(decimals(numerator), decimals(denominator))
}

test "both polynomials get the same scale and size" {
  expect ratio("0.125", "1 -0.9")
    == Transfer { numerator: integers([0, 125]), denominator: integers([1000, -900]) }
  expect ratio("0 0 0 2", "0 1 -0.5")
    == Transfer { numerator: integers([0, 20]), denominator: integers([10, -5]) }
  expect ratio("0", "3") == Transfer { numerator: integers([0]), denominator: integers([3]) }
}

test "a ratio that can't be built is refused" {
  expect ratio("1", "0 0.0") fails Problem.zero_denominator
  expect ratio("1 0", "0 1") fails Problem.not_causal
}

test "a canceled pole stays in the loop" {
  // (z - 2) / z against 1 / (z - 2) gives (z - 2) (z + 1).
  expect characteristic(ratio("1 -2", "1 0"), ratio("1", "1 -2")) == integers([1, -1, -2])
}

test "a loop with no solution keeps its leading zero" {
  expect characteristic(ratio("-1", "1"), ratio("2 0", "2 1")) == integers([0, 1])
}

fn evaluate(terms: [Integer], z: Int) -> Integer {
  var value = Integer.from_int(0)
  for term in terms { value = value.mul_int(z).add(term) }
  value
}

test "the loop's polynomial is Dc Dp + Nc Np at any point" (c: Transfer, p: Transfer, z: Int) {
  expect evaluate(characteristic(c, p), z)
    == evaluate(c.denominator, z)
      .mul(evaluate(p.denominator, z))
      .add(evaluate(c.numerator, z).mul(evaluate(p.numerator, z)))
}

type Factors = List<Ratio> where it.size <= 4

test "a product has the product of its factors' values at any point" (factors: Factors, z: Int) {
  var above = Integer.from_int(1), below = Integer.from_int(1)
  for factor in factors {
    above = above.mul(evaluate(factor.numerator, z))
    below = below.mul(evaluate(factor.denominator, z))
  }

  whole = product(factors)
  expect evaluate(whole.numerator, z) == above and evaluate(whole.denominator, z) == below
}
