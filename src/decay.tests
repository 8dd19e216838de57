import ./helpers { Factor, expand, integers }

type Factors = List<Factor> where it.size <= 8
type Hundredths = Int where 1 <= it <= 100

fn required(text: Str) -> Required { Required.read(text) else panic("it's in range") }

fn verdict(polynomial: [Int], radius: Str) -> Text {
  match judge(integers(polynomial), required(radius)) {
    :passes(rate) => "passes {rate}"
    :too_slow(rate) => "too slow {rate}"
    :not_stable => "not stable"
    :ill_posed => "ill-posed"
  }
}

test "a required rate is above 0 and at most 1" {
  expect Required.read("1.000") == stability
  expect "{required("95e-2")}" == "0.95"
  expect Required.read(each("0", "-0.5", "1.0000000000000000000001", "fast")) is none
}

test "a rate is refused only for a reason that the message gives" {
  exponent = each(-100_000, -10_000, -9999, -1, 0, 1, 9999, 10_000)
  digits = each("0.5", "0." + "0".repeat(10_000) + "5")
  is_in_range = exponent <= if digits == "0.5" { 0 } else { 10_000 }
  is_past_limit = exponent.abs() > 9999 and Required.misfit.contains("exponent from -9999 to 9999")
  expect (Required.read("{digits}e{exponent}") is none) == (not is_in_range or is_past_limit)
}

test verdict {
  [3, -1], "1"       => "passes 0.333334"
  [1, -1], "1"       => "not stable"
  [0, 1], "1"        => "ill-posed"
  [2, 0, 1], "0.71"  => "passes 0.707107"
  [2, 0, 1], "0.7"   => "too slow 0.707107"
  [1, 0, 0], "0.001" => "passes 0.000001"
  [7], "1"           => "passes 0.000001"
}

test "a pole exactly at the required rate is too slow" {
  expect verdict([10, -9], "0.9") == "too slow 0.900001"
  expect verdict([100, 0, 81], "0.9") == "too slow 0.900001"
}

test "a bound takes more places to stay below 1 and within the requirement" {
  expect verdict([3_000_000_000, -2_999_999_990], "1") == "passes 0.999999997"
  expect verdict([3_000_000_000, -2_999_999_990], "0.5") == "too slow 0.999999997"
  expect verdict([10, -9], "0.9000000005") == "passes 0.9000000001"
  expect verdict([1, 0], "3e-9") == "passes 0.000000001"
}

test "the verdict and the bound agree with the roots" (factors: Factors, percent: Hundredths) {
  stable = factors.filter(factor => factor.is_inside())
  found = judge(expand(stable), required("{percent}e-2"))
  expect (found is :passes(_)) == stable.all(factor => factor.is_inside(percent, 100))

  (:passes(rate) | :too_slow(rate)) = found else panic("it's stable")
  millionths = rate.digits.to_int() else panic("it's below 1")
  expect rate.places == 6
  expect stable.all(factor => factor.is_inside(millionths, 1_000_000))
  expect millionths == 1 or not stable.all(factor => factor.is_inside(millionths - 1, 1_000_000))
}

test "an unstable root gets no bound" (factors: Factors, percent: Hundredths) {
  expect (judge(expand(factors), required("{percent}e-2")) is :not_stable)
    == factors.any(factor => not factor.is_inside())
}

test "the guess doesn't change the bound" (factors: Factors) {
  polynomial = expand(factors.filter(factor => factor.is_inside()))
  expect bound(polynomial, stability.radius) == search(polynomial, stability.radius)
}

test "the guess is right for scattered poles, even if the largest is at a round radius" {
  scattered = List.filled_by(8, i => Factor.pair(i - 4, i % 3 + 1, 7))  // The largest is √17 / 7.
  expect estimate(expand(scattered), stability.radius) == Integer.from_int(589_016)
  expect estimate(expand(scattered + [:real(9, 10)]), stability.radius) == Integer.from_int(900_001)
}

test "a repeated pole misleads the guess, but not the bound" {
  polynomial = expand(List.filled(16, Factor.real(9, 10)))
  expect estimate(polynomial, stability.radius) != Integer.from_int(900_001)
  expect "{bound(polynomial, stability.radius)}" == "0.900001"
}

test "a pole a hair inside a round radius gets that radius" {
  expect verdict([1_000_000_000_000_000, -899_999_999_999_999], "1") == "passes 0.900000"
}

test "a pole at any distance from the edge gets just the places that it needs" {
  nines = each(6..40)
  scale = power_of_ten(nines)
  expect "{bound([scale, scale.sub_int(1).neg()], stability.radius)}" == "0.{"9".repeat(nines)}1"
}
