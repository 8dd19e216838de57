// Exact decimal numbers of any length.
import big { Integer }
import decimal
import system

// The number digits / 10^places.
pub data Number { digits: Integer, places: Size }

// Without this, a few bytes could stand for a number that fills the memory.
const max_exponent = 9999

pub table Problem | message: Str {
  malformed       | "expected a number, such as -0.25 or 1.5e-3"
  exponent        | "an exponent can have at most four digits"
}

pub fn parse(text: Str) -> Number {
  written = decimal.split(text) else fail Problem.malformed
  if written.exponent.abs() > max_exponent { fail Problem.exponent }

  (significant, scale) = written.significant()
  if significant.is_empty() { return Number { digits: Integer.from_int(0), places: 0 } }

  magnitude = big.Nat.parse_decimal(significant, system.no_limit) else panic("they're all digits")
  digits = Integer.from_sign_and_magnitude(written.is_negative, magnitude)
  Number { digits: digits.mul(power_of_ten(max(scale, 0))), places: max(-scale, 0) }
}

pub fn power_of_ten(exponent: Size) -> Integer { Integer.from_int(10).pow(exponent) }

// Returns the number times 10^places.
pub fn Number.scaled(self, places: Size) -> Integer {
  require places >= @places
  claim result.value() * big.power(10, @places) == @digits.value() * big.power(10, places)

  proof big.exponents_add(10, places - @places, @places)
  @digits.mul(power_of_ten(places - @places))
}

pub Number is Shown {
  fn text(self) -> Text {
    sign = if @digits.negative { "-" } else { "" }
    padded = @digits.magnitude.decimal().pad_start(@places + 1, '0')
    point = padded.size - @places
    if @places == 0 { "{sign}{padded}" } else { "{sign}{padded[..point]}.{padded[point..]}" }
  }
}
