// The rounded controller in decimals, with each integer divided by its own section's a0.
import big { Integer }
import ./decay { Required, Verdict }
import ./design { Design, Section }
import ./fixed_point { Width }
import ./number { Number, power_of_ten }
import ./sweep { RoundedSection, Trial }
import ./transfer { Transfer }

pub data DecimalSection { numerator: List<Number>, denominator: List<Number>, fixed_width: Width? }

const usual_places = 8

// Eight places can describe another loop than the one that was tested, even an unstable one. So
// they're only used if that loop has the trial's verdict and bound. Otherwise every number is
// exact.
pub fn of_trial(trial: Trial, plant: Transfer, required: Required) -> List<DecimalSection>? {
  :tested(sections, verdict) = trial.outcome else return none
  short = sections.map(section => divide_section(section, usual_places))
  if judge_pasted(short, plant, required) == verdict { return short }

  // a0 is 2^fraction_bits, which divides 10^fraction_bits.
  sections.map(section => divide_section(section, section.rounded.fraction_bits))
}

// Returns what the `exact` row would show for this controller.
fn judge_pasted(sections: [DecimalSection], plant: Transfer, required: Required) -> Verdict {
  sweep.judge_unrounded(
    Design { controller: sections.map(section => pasted(section)), plant },
    required,
  )
}

fn pasted(section: DecimalSection) -> Section {
  exact = Transfer.from_decimals(section.numerator, section.denominator) catch _ {
    panic("the denominator starts with 1, and is as long as the numerator")
  }

  Section { exact, fixed_width: section.fixed_width }
}

fn divide_section(section: RoundedSection, places: Size) -> DecimalSection {
  words = section.rounded.controller
  lead = words.denominator[0]
  DecimalSection {
    numerator: words.numerator.map(word => divide(word, lead, places)),
    denominator: words.denominator.map(word => divide(word, lead, places)),
    fixed_width: section.fixed_width,
  }
}

fn divide(word: Integer, lead: Integer, places: Size) -> Number {
  require not lead.is_zero()

  digits = word.mul(power_of_ten(places)).div_rounded(lead, :half_even) else panic("lead isn't 0")
  Number { digits, places }.without_trailing_zeros()
}
