// What the command prints.
import big { Integer }
import ./decay { Required, Verdict }
import ./sweep { Trial }
import ./widths { Widths }

pub fn render(required: Required, unrounded: Verdict, trials: [Trial], best: Trial?) -> Text {
  var out = "Required decay rate: below {required} per sample\n\n"
  out.add(row("width", "fraction", "verdict", "decay rate"))
  out.add(verdict_row("exact", "-", unrounded))
  for trial in trials {
    out.add(match trial.outcome {
      :overflows => row("{trial.width}", "-", "overflows", "")
      :tested(rounded, verdict) => verdict_row("{trial.width}", "{rounded.fraction_bits}", verdict)
    })
  }

  some(Trial { width, outcome: :tested(rounded, _) }) =
    best else return out + "\nNo tested width passes.\n"

  passing = Widths { list: trials.filter(trial => trial.passes()).map(trial => trial.width) }
  out.add("\nPassing widths: {passing}\n")
  fraction = rounded.fraction_bits.with_noun("fraction bit", "fraction bits")
  out.add("Recommended: {width} bits, with {fraction}\n")

  words = rounded.controller
  if words.numerator.all(word => word.is_zero()) {
    out.add("Warning: the numerator is zero at this width, so the controller does nothing.\n")
  }

  // This line can be pasted into a loop's file.
  out.add("controller = {bracketed(words.numerator)} / {bracketed(words.denominator)}\n")
  out
}

fn verdict_row(width: Str, fraction: Str, verdict: Verdict) -> Text {
  match verdict {
    :passes(bound) => row(width, fraction, "passes", "< {bound}")
    :too_slow(bound) => row(width, fraction, "too slow", "< {bound}")
    :not_stable => row(width, fraction, "not stable", "")
    :ill_posed => row(width, fraction, "ill-posed", "")
  }
}

fn row(width: Str, fraction: Str, verdict: Str, rate: Str) -> Text {
  line = "{width.pad_start(5)}  {fraction.pad_start(8)}  {verdict.pad_end(10)}  {rate}"
  "{line.trim_end()}\n"
}

fn bracketed(words: [Integer]) -> Text { "[{words.map(word => word.decimal()).join(" ")}]" }
