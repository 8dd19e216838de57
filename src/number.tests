fn reprint(text: Str) -> Text { "{parse(text)}" }

test reprint {
  "0.1"                                      => "0.1"
  "-12.500"                                  => "-12.5"
  "+.5"                                      => "0.5"
  "5."                                       => "5"
  "1200"                                     => "1200"
  "-0.00"                                    => "0"
  "1.25E-3"                                  => "0.00125"
  "-1.25e+3"                                 => "-1250"
  "0.99999999999999999999999999999999999999" => "0.99999999999999999999999999999999999999"
}

test "what isn't a decimal is refused" {
  expect parse(
    each("", "-", ".", "1e", "1-2", "1.2.3", "nan", "inf", "0x10", "1_0")
  ) fails :malformed
}

test "an exponent has at most four digits, and the number itself has no limit" {
  expect parse("1e-9999") == Number { digits: Integer.from_int(1), places: 9999 }
  expect parse("1e9999") == parse("1" + "0".repeat(9999))
  expect parse("0." + "7".repeat(6000)).places == 6000
  expect parse(each("1e10000", "1e-10000", "1e99999999999999999999999")) fails :exponent
}

test "a printed number reads back with the same value" (digits: Int, places: u8) {
  number = Number { digits: Integer.from_int(digits), places }
  expect parse("{number}").scaled(places) == number.digits
}

test "dropping trailing zeros gives the number that a reader would" (
  n: Int,
  zeros: u8,
  places: u8,
) {
  number = Number { digits: Integer.from_int(n).mul(power_of_ten(zeros)), places }
  expect number.without_trailing_zeros() == parse("{number}")
}

type Digit = zero | other(u8)  // Runs of zeros are what a reader trims, so they're made common.
type Exponent = Int where -50 <= it <= 50

fn spelled(digits: [Digit]) -> Text {
  digits.map(digit => if digit is :other(n) { "{n}" } else { "0" }).join("")
}

test "every spelling has the value of its digits" (
  whole: List<Digit>,
  fraction: List<Digit>,
  exponent: Exponent,
) {
  (sign, mark) = (each("", "+", "-"), each("e", "E"))
  (before, after) = (spelled(whole), spelled(fraction))
  text = "{sign}{before}.{after}{mark}{exponent}"
  if before.is_empty() and after.is_empty() {
    expect parse(text) fails :malformed
    return
  }

  var expected = Integer.from_int(0)
  for digit in (before + after).bytes { expected = expected.mul_int(10).add_int(digit - '0') }
  for _ in 0..50 + exponent { expected = expected.mul_int(10) }
  expect parse(text).scaled(after.size + 50) == if sign == "-" { expected.neg() } else { expected }
}
