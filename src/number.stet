// Exact decimal numbers of any length.
import big { Integer }
import decimal
import system

// The number digits / 10^places.
pub data Number { digits: Integer, places: Size }

// Without this, a few bytes could stand for a number that fills the memory.
const max_exponent = 9999

pub table Problem | message: Str {
  malformed       | "expected a number, such as -0.25 or 1.5e-3"
  exponent        | "an exponent can have at most four digits"
}

pub fn parse(text: Str) -> Number {
  claim succeeds == (decimal.split(text) is some(parts) and parts.exponent.abs() <= 9999)
  claim if succeeds and decimal.split(text) is some(parts) { has_value_of(result, parts) }

  parts = decimal.split(text) else fail Problem.malformed
  if parts.exponent.abs() > max_exponent { fail Problem.exponent }

  (significant, scale) = parts.significant()
  if significant.is_empty() { return Number { digits: Integer.from_int(0), places: 0 } }

  magnitude = big.Nat.parse_decimal(significant, system.no_limit) else panic("they're all digits")
  digits = Integer.from_sign_and_magnitude(parts.is_negative, magnitude)
  Number { digits: digits.mul(power_of_ten(max(scale, 0))), places: max(-scale, 0) }
}

// Whether the number is exactly the significant digits times their power of ten.
spec fn has_value_of(number: Number, parts: decimal.Written) -> Bool {
  (significant, scale) = parts.significant()
  signed = value_of_digits(significant, 10) * if parts.is_negative { -1 } else { 1 }
  number.digits.value() * big.power(10, max(-scale, 0))
    == signed * big.power(10, max(scale, 0)) * big.power(10, number.places)
}

pub fn power_of_ten(exponent: Size) -> Integer { Integer.from_int(10).pow(exponent) }

// Returns the number times 10^places.
pub fn Number.scaled(self, places: Size) -> Integer {
  require places >= @places
  claim result.value() * big.power(10, @places) == @digits.value() * big.power(10, places)

  proof big.exponents_add(10, places - @places, @places)
  @digits.mul(power_of_ten(places - @places))
}

// Returns the same number with the fewest places.
pub fn Number.without_trailing_zeros(self) -> Number {
  claim result.places <= @places
    and result.digits.value() * big.power(10, @places - result.places) == @digits.value()
  claim result.places == 0 or result.digits.value() % 10 != 0

  // There may be tens of thousands of zeros, so they're dropped in runs.
  var shortest = self, run = @places
  while run > 0 {
    invariant shortest.digits.value() * big.power(10, @places - shortest.places) == @digits.value()

    division =
      shortest.digits.div_rem_truncated(power_of_ten(run)) else panic("a power of ten isn't 0")
    if division.remainder.is_zero() {
      proof big.exponents_add(10, run, @places - shortest.places)
      shortest = Number { digits: division.quotient, places: shortest.places - run }
      run = min(run, shortest.places)
    } else {
      run /= 2
    }
  }

  shortest
}

pub Number is Shown {
  fn text(self) -> Text {
    claim result == written(self)

    sign = if @digits.negative { "-" } else { "" }
    padded = @digits.magnitude.decimal().pad_start(@places + 1, '0')
    point = padded.size - @places
    proof digits_are_characters(@digits.magnitude.value())
    prove sign.bytes + padded.bytes == zero_padded(@digits.value(), @places + 1 + sign.size)
    if @places == 0 { "{sign}{padded}" } else { "{sign}{padded[..point]}.{padded[point..]}" }
  }
}

pub spec fn written(number: Number) -> [u8] {
  digits = number.digits.value()
  padded = zero_padded(digits, number.places + if digits < 0 { 2 } else { 1 })
  point = padded.size - number.places
  if number.places == 0 { padded } else { padded[..point] + "." + padded[point..] }
}

// What's printed is the number itself: its digits, with a point before the last `places` of them.
pub proof fn is_written_exactly(number: Number) {
  spec text = written(number)
  spec point = text.size - number.places - 1
  claim if number.places == 0 {
    parsed_int(text) == some(number.digits.value())
  } else {
    point > 0
      and text[point] == '.'
      and parsed_int(text[..point] + text[point + 1..]) == some(number.digits.value())
  }
}

proof fn digits_are_characters(n: Int) {
  require n >= 0
  claim signed_decimal(n).char_count() == signed_decimal(n).size

  bytes_are_characters(signed_decimal(n))
}

proof fn bytes_are_characters(ascii: [u8]) {
  require every byte in ascii { byte < 0x80 }
  claim ascii.char_count() == ascii.size
}
