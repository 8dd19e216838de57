// The rounded controller in decimals, with each integer divided by its own section's a0.
import big { Integer }
import ./fixed_point { Width }
import ./number { Number, power_of_ten }
import ./sweep { RoundedSection }

pub data DecimalSection { numerator: List<Number>, denominator: List<Number>, fixed_width: Width? }

fn divide_section(section: RoundedSection, places: Size) -> DecimalSection {
  words = section.rounded.controller
  lead = words.denominator[0]
  DecimalSection {
    numerator: words.numerator.map(word => divide(word, lead, places)),
    denominator: words.denominator.map(word => divide(word, lead, places)),
    fixed_width: section.fixed_width,
  }
}

fn divide(word: Integer, lead: Integer, places: Size) -> Number {
  require not lead.is_zero()

  digits = word.mul(power_of_ten(places)).div_rounded(lead, :half_even) else panic("lead isn't 0")
  Number { digits, places }.without_trailing_zeros()
}
