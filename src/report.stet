// What the command prints.
import big { Integer }
import ./decay { Required, Verdict }
import ./decimals { DecimalSection }
import ./fixed_point { Width }
import ./number { Number, written }
import ./sweep { Best, RoundedSection, Trial }
import ./widths { Widths }

// The last line has the best trial's integers, unless it's also given in decimals.
pub data Recommendation { best: Best, in_decimals: List<DecimalSection>? }

pub fn render(
  required: Required,
  unrounded: Verdict,
  trials: [Trial],
  recommended: Recommendation?,
) -> Text {
  claim is_report(result, required, unrounded, trials, recommended)

  out = verdict_table(required, unrounded, trials)
  chosen = recommended else return out + "\nNo tested width passes.\n"

  passing = Widths { list: trials.filter(trial => trial.passes()).map(trial => trial.width) }
  out + "\nPassing widths: {passing}\n" + recommendation(chosen.best) + controller_line(chosen)
}

fn verdict_table(required: Required, unrounded: Verdict, trials: [Trial]) -> Text {
  claim result == table_text(required, unrounded, trials, column_size(trials))

  column = fraction_column(trials)
  var out = "Required decay rate: below {required} per sample\n\n"
  out.add(row("width", "fraction", column, "verdict", "decay rate"))
  out.add(verdict_row("exact", "-", column, unrounded))
  for i, trial in trials {
    invariant out == table_text(required, unrounded, trials[..i], column)

    out.add(trial_row(trial, column))
  }

  out
}

fn fraction_column(trials: [Trial]) -> Size {
  claim result == column_size(trials)

  var column: Size = "fraction".size
  for trial in trials { column = max(column, fractions(trial.fraction_bits()).size) }
  column
}

fn trial_row(trial: Trial, column: Size) -> Text {
  claim result == trial_line(trial, column)

  entry = fractions(trial.fraction_bits())
  match trial.outcome {
    :overflows(_) => row("{trial.width}", entry, column, "overflows", "")
    :tested(_, verdict) => verdict_row("{trial.width}", entry, column, verdict)
  }
}

fn fractions(sections: [Size?]) -> Text {
  claim result == slashed(sections)

  sections.map(section => if section is some(bits) { "{bits}" } else { "-" }).join("/")
}

fn recommendation(best: Best) -> Text {
  claim result == recommendation_text(best.width, best.sections)

  bits = sweep.fraction_bits_of(best.sections)
  noun = if bits is [some(1)] { "bit" } else { "bits" }
  fraction = "{fractions(bits)} fraction {noun}"
  "Recommended: {best.width} bits, with {fraction}\n{warnings(best.sections)}"
}

fn warnings(sections: [RoundedSection]) -> Text {
  claim result == warnings_text(sections, sections.size)

  var out = ""
  for i, section in sections {
    if section.rounded.words.numerator.all(word => word.is_zero()) {
      whose = if sections.size == 1 { "the" } else { "section {i + 1}'s" }
      out.add("Warning: {whose} numerator is zero at this width, so the controller does nothing.\n")
    }
  }

  out
}

fn verdict_row(width: Str, fraction: Str, column: Size, verdict: Verdict) -> Text {
  claim result == line(width, fraction, column, wording(verdict))

  match verdict {
    :passes(bound) => row(width, fraction, column, "passes", "< {bound}")
    :too_slow(bound) => row(width, fraction, column, "too slow", "< {bound}")
    :not_stable => row(width, fraction, column, "not stable", "")
    :ill_posed => row(width, fraction, column, "ill-posed", "")
  }
}

fn row(width: Str, fraction: Str, column: Size, verdict: Str, rate: Str) -> Text {
  padded = "{width.pad_start(5)}  {fraction.pad_start(column)}  {verdict.pad_end(10)}  {rate}"
  "{padded.trim_end()}\n"
}

// This line can be pasted into a loop's file.
fn controller_line(chosen: Recommendation) -> Text {
  claim result == last_line(chosen.best.sections, chosen.in_decimals)

  ratios = match chosen.in_decimals {
    some(divided) =>
      divided.map(section => ratio(section.numerator, section.denominator, section.fixed_width))
    none => chosen.best.sections.map(section => {
      words = section.rounded.words
      ratio(words.numerator, words.denominator, section.fixed_width)
    })
  }

  "controller = {ratios.join(" * ")}\n"
}

// Writes one section, whether its terms are integers or decimals.
fn ratio<T: Shown>(numerator: [T], denominator: [T], fixed_width: Width?) -> Text {
  fixed = if fixed_width is some(width) { " @ {width}" } else { "" }
  "{bracketed(numerator)} / {bracketed(denominator)}{fixed}"
}

fn bracketed<T: Shown>(terms: [T]) -> Text { "[{terms.map(term => "{term}").join(" ")}]" }

// ---- What the claims mean. None of this runs. ----

// Whether the text is each trial's own verdict and bound, the widths that passed, and the best
// one's integers or decimals. `Widths.text` is shared with the code, so how that list is
// abbreviated is only tested.
pub spec fn is_report(
  text: [u8],
  required: Required,
  unrounded: Verdict,
  trials: [Trial],
  recommended: Recommendation?,
) -> Bool {
  start = table_text(required, unrounded, trials, column_size(trials))
  if recommended is some(Recommendation { best, in_decimals }) {
    passed = trials.filter(trial => trial.outcome is :tested(_, :passes(_)))
    text
      == start
        + "\nPassing widths: "
        + Widths { list: passed.map(trial => trial.width) }.text()
        + "\n"
        + recommendation_text(best.width, best.sections)
        + last_line(best.sections, in_decimals)
  } else {
    text == start + "\nNo tested width passes.\n"
  }
}

spec fn table_text(required: Required, unrounded: Verdict, trials: [Trial], column: Int) -> [u8] {
  "Required decay rate: below "
    + written(required.radius)
    + " per sample\n\n"
    + line("width", "fraction", column, "verdict     decay rate")
    + line("exact", "-", column, wording(unrounded))
    + trials.flat_map(trial => trial_line(trial, column))
}

// The fraction column is as wide as its heading or its longest entry.
spec fn column_size(trials: [Trial]) -> Int {
  last = trials.last() else return 8
  max(column_size(trials[..trials.size - 1]), fraction_entry(last).size)
}

spec fn trial_line(trial: Trial, column: Int) -> [u8] {
  opaque

  rest: [u8] = match trial.outcome {
    :overflows(_) => "overflows"
    :tested(_, verdict) => wording(verdict)
  }

  line(signed_decimal(trial.width), fraction_entry(trial), column, rest)
}

spec fn fraction_entry(trial: Trial) -> [u8] {
  match trial.outcome {
    :overflows(fraction_bits) => slashed(fraction_bits)
    :tested(sections, _) => slashed(sections.map(section => some(section.rounded.fraction_bits)))
  }
}

spec fn slashed(sections: [Size?]) -> [u8] { sections.map(section => bits_text(section)).join("/") }

spec fn bits_text(section: Size?) -> [u8] {
  if section is some(bits) { signed_decimal(bits) } else { "-" }
}

// It repeats its row's entry in the fraction column.
spec fn recommendation_text(width: Int, sections: [RoundedSection]) -> [u8] {
  entry = slashed(sections.map(section => some(section.rounded.fraction_bits)))
  noun: [u8] = if sections is [only] and only.rounded.fraction_bits == 1 { "bit" } else { "bits" }
  "Recommended: "
    + signed_decimal(width)
    + " bits, with "
    + entry
    + " fraction "
    + noun
    + "\n"
    + warnings_text(sections, sections.size)
}

spec fn last_line(sections: [RoundedSection], in_decimals: List<DecimalSection>?) -> [u8] {
  controller = match in_decimals {
    some(divided) => divided.map(section => decimal_ratio_text(section)).join(" * ")
    none => sections.map(section => ratio_text(section)).join(" * ")
  }

  "controller = " + controller + "\n"
}

// The warnings about the first `count` sections.
spec fn warnings_text(sections: [RoundedSection], count: Int) -> [u8] {
  decreases count

  if not 0 < count <= sections.size { return "" }
  earlier = warnings_text(sections, count - 1)
  if any word in sections[count - 1].rounded.words.numerator { word.value() != 0 } {
    return earlier
  }

  whose: [u8] = if sections.size == 1 { "the" } else { "section " + signed_decimal(count) + "'s" }
  earlier
    + "Warning: "
    + whose
    + " numerator is zero at this width, so the controller does nothing.\n"
}

spec fn ratio_text(section: RoundedSection) -> [u8] {
  words = section.rounded.words
  section_text(listed(words.numerator), listed(words.denominator), section.fixed_width)
}

spec fn decimal_ratio_text(section: DecimalSection) -> [u8] {
  section_text(
    listed_decimals(section.numerator),
    listed_decimals(section.denominator),
    section.fixed_width,
  )
}

spec fn section_text(numerator: [u8], denominator: [u8], fixed_width: Width?) -> [u8] {
  fixed: [u8] = if fixed_width is some(width) { " @ " + signed_decimal(width) } else { "" }
  "[" + numerator + "] / [" + denominator + "]" + fixed
}

spec fn line(width: [u8], fraction: [u8], column: Int, rest: [u8]) -> [u8] {
  width.pad_start(5, ' ') + "  " + fraction.pad_start(column, ' ') + "  " + rest + "\n"
}

spec fn wording(verdict: Verdict) -> [u8] {
  match verdict {
    :passes(bound) => "passes      < " + written(bound)
    :too_slow(bound) => "too slow    < " + written(bound)
    :not_stable => "not stable"
    :ill_posed => "ill-posed"
  }
}

spec fn listed(words: [Integer]) -> [u8] {
  words.map(word => signed_decimal(word.value())).join(" ")
}

spec fn listed_decimals(numbers: [Number]) -> [u8] { numbers.map(term => written(term)).join(" ") }
