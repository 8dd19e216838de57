// The rounded controller in decimals, with each integer divided by its own section's a0.
import big { Integer, power }
import ./decay { Required, Verdict }
import ./design { Design, Section }
import ./divisibility
import ./fixed_point { Width, is_nearest }
import ./number { Number, power_of_ten }
import ./sweep { Best, RoundedSection }
import ./transfer { Transfer }

pub data DecimalSection { numerator: List<Number>, denominator: List<Number>, fixed_width: Width? }

const short_places = 8

// Eight places can describe another loop than the one that was tested, even an unstable one. So
// they're only used if that loop has the trial's verdict and bound, and has lost no coefficient.
// Otherwise every number is exact.
pub fn of_best(best: Best, plant: Transfer, required: Required) -> List<DecimalSection> {
  claim is_chosen_form(result, best, plant, required)

  // It's never another loop's controller: it has the trial's verdict and bound, or its very values.
  claim judge_pasted(result, plant, required) == best.verdict or all_exact(result, best.sections)

  // A coefficient is 0 just if its integer is.
  claim zeros_match_spec(result, best.sections)

  short = best.sections.map(section => divide_section(section, short_places))
  if zeros_match(short, best.sections) and judge_pasted(short, plant, required) == best.verdict {
    return short
  }

  // a0 is 2^fraction_bits, which divides 10^fraction_bits.
  best.sections.map(section => divide_section(section, section.rounded.fraction_bits))
}

fn zeros_match(shown: [DecimalSection], sections: [RoundedSection]) -> Bool {
  require shown.size == sections.size
  claim result == zeros_match_spec(shown, sections)

  for i, section in sections {
    words = section.rounded.words
    if not list_zeros_match(shown[i].numerator, words.numerator) { return false }
    if not list_zeros_match(shown[i].denominator, words.denominator) { return false }
  }

  true
}

fn list_zeros_match(shown: [Number], words: [Integer]) -> Bool {
  claim result == list_zeros_match_spec(shown, words)

  shown.map(term => term.digits.is_zero()) == words.map(word => word.is_zero())
}

// Returns what the `exact` row would show for this controller.
fn judge_pasted(sections: [DecimalSection], plant: Transfer, required: Required) -> Verdict {
  sweep.judge_unrounded(
    Design { controller: sections.map(section => pasted(section)), plant },
    required,
  )
}

fn pasted(section: DecimalSection) -> Section {
  exact = Transfer.from_decimals(section.numerator, section.denominator) catch _ {
    panic("the denominator starts with 1, and is as long as the numerator")
  }

  Section { exact, fixed_width: section.fixed_width }
}

fn divide_section(section: RoundedSection, places: Size) -> DecimalSection {
  claim is_divided(result, section, places)
  claim if places == section.rounded.fraction_bits {
    is_exact(result, section) and section_zeros_match_spec(result, section)
  }

  words = section.rounded.words
  lead = words.denominator[0]
  DecimalSection {
    numerator: words.numerator.map(word => divide(word, lead, places)),
    denominator: words.denominator.map(word => divide(word, lead, places)),
    fixed_width: section.fixed_width,
  }
}

fn divide(word: Integer, lead: Integer, places: Size) -> Number {
  require not lead.is_zero()
  claim is_quotient(result, word.value(), lead.value(), places)
  claim if lead.value() == power(2, places) {
    is_exact_quotient(result, word.value(), lead.value())
      and (result.digits.value() == 0) == (word.value() == 0)
  }

  digits = word.mul(power_of_ten(places)).div_rounded(lead, :half_even) else panic("lead isn't 0")
  shortest = Number { digits, places }.without_trailing_zeros()
  proof if lead.value() == power(2, places) { halving_is_exact(shortest, word.value(), places) }
  shortest
}

// ---- What the claims mean. None of this runs. ----

// Whether it has eight places if they'll do, and otherwise as many as each section's fraction bits.
spec fn is_chosen_form(
  shown: [DecimalSection],
  best: Best,
  plant: Transfer,
  required: Required,
) -> Bool {
  short = best.sections.map(section => divide_section(section, 8))
  will_do =
    zeros_match_spec(short, best.sections) and judge_pasted(short, plant, required) == best.verdict
  shown.size == best.sections.size
    and if will_do {
      shown == short and every i, section in best.sections { is_divided(shown[i], section, 8) }
    } else {
      every i, section in best.sections {
        is_divided(shown[i], section, section.rounded.fraction_bits)
      }
    }
}

// Whether the section has the same shape, with each integer divided by a0 to this many places.
spec fn is_divided(shown: DecimalSection, section: RoundedSection, places: Int) -> Bool {
  words = section.rounded.words
  lead = words.denominator[0].value()
  shown.fixed_width == section.fixed_width
    and are_quotients(shown.numerator, words.numerator, lead, places)
    and are_quotients(shown.denominator, words.denominator, lead, places)
}

spec fn are_quotients(shown: [Number], words: [Integer], lead: Int, places: Int) -> Bool {
  shown.size == words.size
    and every i, word in words { is_quotient(shown[i], word.value(), lead, places) }
}

// Whether it's the nearest to word / lead that this many places can show, with no trailing zero.
spec fn is_quotient(shown: Number, word: Int, lead: Int, places: Int) -> Bool {
  digits = shown.digits.value()
  shown.places <= places
    and is_nearest(digits * power(10, places - shown.places), word * power(10, places), lead)
    and (shown.places == 0 or digits % 10 != 0)
}

spec fn all_exact(shown: [DecimalSection], sections: [RoundedSection]) -> Bool {
  shown.size == sections.size and every i, section in sections { is_exact(shown[i], section) }
}

spec fn is_exact(shown: DecimalSection, section: RoundedSection) -> Bool {
  words = section.rounded.words
  lead = words.denominator[0].value()
  are_exact(shown.numerator, words.numerator, lead)
    and are_exact(shown.denominator, words.denominator, lead)
}

spec fn are_exact(shown: [Number], words: [Integer], lead: Int) -> Bool {
  shown.size == words.size
    and every i, word in words { is_exact_quotient(shown[i], word.value(), lead) }
}

spec fn is_exact_quotient(shown: Number, word: Int, lead: Int) -> Bool {
  shown.digits.value() * lead == word * power(10, shown.places)
}

spec fn zeros_match_spec(shown: [DecimalSection], sections: [RoundedSection]) -> Bool {
  shown.size == sections.size
    and every i, section in sections { section_zeros_match_spec(shown[i], section) }
}

spec fn section_zeros_match_spec(shown: DecimalSection, section: RoundedSection) -> Bool {
  words = section.rounded.words
  list_zeros_match_spec(shown.numerator, words.numerator)
    and list_zeros_match_spec(shown.denominator, words.denominator)
}

spec fn list_zeros_match_spec(shown: [Number], words: [Integer]) -> Bool {
  shown.size == words.size
    and every i, word in words { (shown[i].digits.value() == 0) == (word.value() == 0) }
}

// Each halving takes one more place.
proof fn halving_is_exact(shown: Number, word: Int, bits: Size) {
  require is_quotient(shown, word, power(2, bits), bits)
  claim is_exact_quotient(shown, word, power(2, bits))

  dropped = power(10, bits - shown.places)
  divisibility.bases_multiply(2, 5, bits)
  fixed_point.only_one_is_nearest(
    shown.digits.value() * dropped,
    word * power(5, bits),
    word * power(10, bits),
    power(2, bits),
  )
  big.exponents_add(10, bits - shown.places, shown.places)
}
