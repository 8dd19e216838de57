// What the command prints.
import big { Integer }
import ./decay { Required, Verdict }
import ./fixed_point { Rounded, Width }
import ./number { written }
import ./sweep { Trial }
import ./widths { Widths }

pub fn render(required: Required, unrounded: Verdict, trials: [Trial], best: Trial?) -> Text {
  claim is_report(result, required, unrounded, trials, best)

  out = verdict_table(required, unrounded, trials)
  some(Trial { width, outcome: :tested(rounded, _) }) =
    best else return out + "\nNo tested width passes.\n"

  passing = Widths { list: trials.filter(trial => trial.passes()).map(trial => trial.width) }
  out + "\nPassing widths: {passing}\n" + recommendation(width, rounded)
}

fn verdict_table(required: Required, unrounded: Verdict, trials: [Trial]) -> Text {
  claim result == table_text(required, unrounded, trials)

  var out = "Required decay rate: below {required} per sample\n\n"
  out.add(row("width", "fraction", "verdict", "decay rate"))
  out.add(verdict_row("exact", "-", unrounded))
  for i, trial in trials {
    invariant out == table_text(required, unrounded, trials[..i])

    out.add(trial_row(trial))
  }

  out
}

fn trial_row(trial: Trial) -> Text {
  claim result == trial_line(trial)

  match trial.outcome {
    :overflows => row("{trial.width}", "-", "overflows", "")
    :tested(rounded, verdict) => verdict_row("{trial.width}", "{rounded.fraction_bits}", verdict)
  }
}

fn recommendation(width: Width, rounded: Rounded) -> Text {
  claim result == recommendation_text(width, rounded)

  fraction = rounded.fraction_bits.with_noun("fraction bit", "fraction bits")
  var out = "Recommended: {width} bits, with {fraction}\n"

  words = rounded.controller
  if words.numerator.all(word => word.is_zero()) {
    out.add("Warning: the numerator is zero at this width, so the controller does nothing.\n")
  }

  // This line can be pasted into a loop's file.
  out.add("controller = {bracketed(words.numerator)} / {bracketed(words.denominator)}\n")
  out
}

fn verdict_row(width: Str, fraction: Str, verdict: Verdict) -> Text {
  claim result == line(width, fraction, wording(verdict))

  match verdict {
    :passes(bound) => row(width, fraction, "passes", "< {bound}")
    :too_slow(bound) => row(width, fraction, "too slow", "< {bound}")
    :not_stable => row(width, fraction, "not stable", "")
    :ill_posed => row(width, fraction, "ill-posed", "")
  }
}

fn row(width: Str, fraction: Str, verdict: Str, rate: Str) -> Text {
  padded = "{width.pad_start(5)}  {fraction.pad_start(8)}  {verdict.pad_end(10)}  {rate}"
  "{padded.trim_end()}\n"
}

fn bracketed(words: [Integer]) -> Text {
  claim result == "[" + listed(words) + "]"

  "[{words.map(word => word.decimal()).join(" ")}]"
}

// Whether the text is each trial's own verdict and bound, the widths that passed, and the best
// one's integers. `Widths.text` is shared with the code, so how that list is abbreviated is only
// tested.
pub spec fn is_report(
  text: [u8],
  required: Required,
  unrounded: Verdict,
  trials: [Trial],
  best: Trial?,
) -> Bool {
  start = table_text(required, unrounded, trials)
  if best is some(Trial { width, outcome: :tested(rounded, _) }) {
    passed = trials.filter(trial => trial.outcome is :tested(_, :passes(_)))
    text
      == start
        + "\nPassing widths: "
        + Widths { list: passed.map(trial => trial.width) }.text()
        + "\n"
        + recommendation_text(width, rounded)
  } else {
    text == start + "\nNo tested width passes.\n"
  }
}

spec fn table_text(required: Required, unrounded: Verdict, trials: [Trial]) -> [u8] {
  "Required decay rate: below "
    + written(required.radius)
    + " per sample\n\n"
    + line("width", "fraction", "verdict     decay rate")
    + line("exact", "-", wording(unrounded))
    + trials.flat_map(trial => trial_line(trial))
}

spec fn trial_line(trial: Trial) -> [u8] {
  opaque

  width = signed_decimal(trial.width)
  match trial.outcome {
    :overflows => line(width, "-", "overflows")
    :tested(rounded, verdict) =>
      line(width, signed_decimal(rounded.fraction_bits), wording(verdict))
  }
}

spec fn recommendation_text(width: Int, rounded: Rounded) -> [u8] {
  (bits, words) = (rounded.fraction_bits, rounded.controller)
  noun: [u8] = if bits == 1 { " fraction bit\n" } else { " fraction bits\n" }
  warning: [u8] = if every word in words.numerator { word.value() == 0 } {
    "Warning: the numerator is zero at this width, so the controller does nothing.\n"
  } else {
    ""
  }

  "Recommended: "
    + signed_decimal(width)
    + " bits, with "
    + decimal_with_commas(bits)
    + noun
    + warning
    + "controller = ["
    + listed(words.numerator)
    + "] / ["
    + listed(words.denominator)
    + "]\n"
}

spec fn line(width: [u8], fraction: [u8], rest: [u8]) -> [u8] {
  width.pad_start(5, ' ') + "  " + fraction.pad_start(8, ' ') + "  " + rest + "\n"
}

spec fn wording(verdict: Verdict) -> [u8] {
  match verdict {
    :passes(bound) => "passes      < " + written(bound)
    :too_slow(bound) => "too slow    < " + written(bound)
    :not_stable => "not stable"
    :ill_posed => "ill-posed"
  }
}

spec fn listed(words: [Integer]) -> [u8] {
  words.map(word => signed_decimal(word.value())).join(" ")
}
