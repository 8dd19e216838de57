// Tries each width by itself. A wider word can put a pole outside that a narrower one left inside,
// so no width's verdict says anything about another's.
import parallel
import ./decay { Required, Verdict }
import ./design { Design, Section }
import ./fixed_point { Rounded, Width }
import ./polynomial { Point, is_root, values }
import ./transfer { Transfer }

pub data RoundedSection { rounded: Rounded, fixed_width: Width? }

// Both cases have an item for each section, in order. One that overflows has no fraction bits.
pub type Outcome =
  | overflows(fraction_bits: List<Size?>)
  | tested(sections: List<RoundedSection>, verdict: Verdict)

pub data Trial { width: Width, outcome: Outcome }

pub fn Trial.passes(self) -> Bool { @outcome is :tested(_, :passes(_)) }

pub fn Trial.fraction_bits(self) -> List<Size?> {
  match @outcome {
    :overflows(fraction_bits) => fraction_bits
    :tested(sections, _) => fraction_bits_of(sections)
  }
}

pub fn fraction_bits_of(sections: [RoundedSection]) -> List<Size?> {
  sections.map(section => some(section.rounded.fraction_bits))
}

// The trial that's recommended. It passed, so none of its sections overflowed.
pub data Best { width: Width, sections: List<RoundedSection>, verdict: Verdict }

pub fn try_widths(given: Design, widths: [Width], required: Required) -> List<Trial> {
  claim result.size == widths.size
  claim every i, width in widths { result[i] == try_width(given, width, required) }

  parallel.map(widths, width => try_width(given, width, required))
}

fn try_width(given: Design, width: Width, required: Required) -> Trial {
  spec alone = given.controller.map(section => round_section(section, width))
  claim result.width == width

  // Each section is rounded as it would be alone. The verdict is about the very integers that come
  // with it, and the plant as it was given.
  claim match result.outcome {
    :overflows(fraction_bits) =>
      alone.has(none) and fraction_bits == alone.map(section => section?.rounded.fraction_bits)
    :tested(sections, verdict) => alone == sections.map(section => some(section))
      and verdict
        == judge_loop(sections.map(section => section.rounded.words), given.plant, required)
  }

  attempts = given.controller.map(section => round_section(section, width))
  if attempts.any(attempt => attempt is none) {
    return Trial {
      width,
      outcome: :overflows(attempts.map(attempt => attempt?.rounded.fraction_bits)),
    }
  }

  var sections = List<RoundedSection>()
  for attempt in take attempts { sections.push(attempt else panic("none overflowed")) }

  verdict = judge_loop(sections.map(section => section.rounded.words), given.plant, required)
  Trial { width, outcome: :tested(sections, verdict) }
}

fn round_section(section: Section, tried: Width) -> RoundedSection? {
  claim result?.rounded == match section.fixed_width {
    some(fixed) => fixed_point.round(section.exact, fixed)
    none => fixed_point.round(section.exact, tried)
  }

  claim if result is some(found) { found.fixed_width == section.fixed_width }

  rounded = try fixed_point.round(section.exact, section.fixed_width else tried)
  RoundedSection { rounded, fixed_width: section.fixed_width }
}

// Rounds no section, fixed or not.
pub fn judge_unrounded(given: Design, required: Required) -> Verdict {
  judge_loop(given.controller.map(section => section.exact), given.plant, required)
}

fn judge_loop(take sections: List<Transfer>, plant: Transfer, required: Required) -> Verdict {
  claim result
    == decay.judge(transfer.characteristic(transfer.cascade(old sections), plant), required)

  // An unstable pole of a section or of the plant is never hidden by a zero of any of them.
  spec parts = old sections + [plant]
  claim if result is :passes(_) | :too_slow(_) {
    every z: Point {
      if z.is_outside() {
        every first in parts {
          every second in parts { not cancels(first, second, z) }
        }
      }
    }
  }

  characteristic = transfer.characteristic(transfer.cascade(sections), plant)
  verdict = decay.judge(characteristic, required)
  proof if verdict is :passes(_) | :too_slow(_) {
    polynomial.has_no_root_outside(values(characteristic))
  }

  verdict
}

spec fn cancels(first: Transfer, second: Transfer, z: Point) -> Bool {
  is_root(values(first.numerator), z) and is_root(values(second.denominator), z)
}

// Returns the narrowest trial that passes.
pub fn recommend(trials: [Trial]) -> Best? {
  claim (result is none) == every trial in trials { trial.outcome is not :tested(_, :passes(_)) }
  claim if result is some(Best { width, sections, verdict }) {
    trials.has(Trial { width, outcome: :tested(sections, verdict) })
      and verdict is :passes(_)
      and every trial in trials {
        if trial.outcome is :tested(_, :passes(_)) { width <= trial.width }
      }
  }

  narrowest = try trials.filter(trial => trial.passes()).min_by(trial => trial.width)
  :tested(sections, verdict) = narrowest.outcome else panic("a trial that passes was tested")
  Best { width: narrowest.width, sections, verdict }
}
