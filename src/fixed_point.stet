// Rounds one section of a controller to two's complement words that share one binary point.
import big { Integer }
import ./transfer { Transfer }

// The bits in a word, including its sign.
pub type Width = Int where 2 <= it <= 65_535

// Each coefficient is the designed one times 2^fraction_bits, once the denominator has been made to
// start with 1. So it now starts with 2^fraction_bits, which is a shift and needs no word.
pub type Rounded { pub readonly fraction_bits: Size, pub readonly words: Transfer }
  claim @words.denominator[0].value() == big.power(2, @fraction_bits)

// Uses as many fraction bits as the largest coefficient leaves, up to all but the sign. Returns
// none if a coefficient overflows even with no fraction.
pub fn round(section: Transfer, width: Width) -> Rounded? {
  claim if result is some(rounded) { rounded.fraction_bits < width }

  // No stored coefficient overflows its word.
  claim if result is some(rounded) {
    all_fit(rounded.words.numerator, width) and all_fit(rounded.words.denominator[1..], width)
  }

  // No coefficient is lost, and each goes to its nearest word, or in a tie to the even one.
  claim if result is some(Rounded { fraction_bits, words }) {
    all_nearest(words.numerator, section.numerator, section.denominator[0], fraction_bits)
      and all_nearest(words.denominator, section.denominator, section.denominator[0], fraction_bits)
  }

  // Every finer binary point overflows. So if there's no result, they all do.
  claim every bits in 0..width {
    if result is none or result is some(rounded) and bits > rounded.fraction_bits {
      overflows(section, width, bits)
    }
  }

  lead = section.denominator[0]
  limit = Integer.from_int(1).shl(width - 1)
  for fraction_bits in reverse 0..width {
    invariant every bits in fraction_bits..width { overflows(section, width, bits) }

    numerator = scale(section.numerator, lead, fraction_bits)
    denominator = scale(section.denominator, lead, fraction_bits)
    if are_within(numerator, limit) and are_within(denominator[1..], limit) {
      return Rounded { fraction_bits, words: Transfer { numerator, denominator } }
    }
  }

  none
}

spec fn fits(word: Int, width: Int) -> Bool {
  -big.power(2, width - 1) <= word < big.power(2, width - 1)
}

spec fn all_fit(words: [Integer], width: Int) -> Bool {
  every word in words { fits(word.value(), width) }
}

// Whether some stored coefficient's nearest word is too large at this binary point.
spec fn overflows(section: Transfer, width: Int, fraction_bits: Int) -> Bool {
  lead = section.denominator[0]
  any_too_large(section.numerator, lead, width, fraction_bits)
    or any_too_large(section.denominator[1..], lead, width, fraction_bits)
}

spec fn any_too_large(terms: [Integer], lead: Integer, width: Int, fraction_bits: Int) -> Bool {
  any i in 0..terms.size {
    any word: Integer {
      is_nearest(word.value(), terms[i].value() * big.power(2, fraction_bits), lead.value())
        and not fits(word.value(), width)
    }
  }
}

// Whether each word is the nearest to its term / lead * 2^fraction_bits.
spec fn all_nearest(words: [Integer], terms: [Integer], lead: Integer, fraction_bits: Int) -> Bool {
  words.size == terms.size and every i in 0..terms.size {
    is_nearest(words[i].value(), terms[i].value() * big.power(2, fraction_bits), lead.value())
  }
}

// Whether `whole` is less than 1/2 from above / below, or else is even and exactly 1/2 from it.
pub spec fn is_nearest(whole: Int, above: Int, below: Int) -> Bool {
  error = whole * below - above
  (twice_error, unit) = (2 * max(error, -error), max(below, -below))
  twice_error < unit or (twice_error == unit and whole % 2 == 0)
}

// So the claims on `round` allow just one answer.
pub proof fn only_one_is_nearest(first: Int, second: Int, above: Int, below: Int) {
  require below != 0, is_nearest(first, above, below), is_nearest(second, above, below)
  claim first == second
}

fn scale(terms: [Integer], lead: Integer, fraction_bits: Size) -> List<Integer> {
  require not lead.is_zero()
  claim all_nearest(result, terms, lead, fraction_bits)

  terms.map(
    term => term.shl(fraction_bits).div_rounded(lead, :half_even) else panic("lead isn't 0")
  )
}

fn are_within(words: [Integer], limit: Integer) -> Bool {
  claim result == every word in words { -limit.value() <= word.value() < limit.value() }

  lowest = limit.neg()
  words.all(word => word.compare(lowest) >= 0 and word.compare(limit) < 0)
}
