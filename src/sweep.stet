// Tries each width by itself. A wider word can put a pole outside that a narrower one left inside,
// so no width's verdict says anything about another's.
import parallel
import ./decay { Required, Verdict }
import ./design { Design }
import ./fixed_point { Rounded, Width }
import ./polynomial { Point, is_root, values }
import ./transfer { Transfer }

pub type Outcome = overflows | tested(rounded: Rounded, verdict: Verdict)
pub data Trial { width: Width, outcome: Outcome }

pub fn Trial.passes(self) -> Bool { @outcome is :tested(_, :passes(_)) }

pub fn try_widths(given: Design, widths: [Width], required: Required) -> List<Trial> {
  claim result.size == widths.size
  claim every i, width in widths { result[i] == try_width(given, width, required) }

  parallel.map(widths, width => try_width(given, width, required))
}

fn try_width(given: Design, width: Width, required: Required) -> Trial {
  claim result.width == width

  // The verdict is about the very integers that come with it, and the plant as it was given.
  claim match result.outcome {
    :overflows => fixed_point.round(given.controller, width) is none
    :tested(rounded, verdict) => fixed_point.round(given.controller, width) == some(rounded)
      and verdict == decay.judge(transfer.characteristic(rounded.controller, given.plant), required)
  }

  // An unstable pole of either part is never hidden by a zero of the other.
  claim if result.outcome is :tested(rounded, :passes(_) | :too_slow(_)) {
    every z: Point {
      if z.is_outside() {
        not cancels(rounded.controller, given.plant, z)
          and not cancels(given.plant, rounded.controller, z)
      }
    }
  }

  rounded = fixed_point.round(given.controller, width)
    else return Trial { width, outcome: :overflows }
  characteristic = transfer.characteristic(rounded.controller, given.plant)
  verdict = decay.judge(characteristic, required)
  proof if verdict is :passes(_) | :too_slow(_) {
    polynomial.has_no_root_outside(values(characteristic))
  }

  Trial { width, outcome: :tested(rounded, verdict) }
}

spec fn cancels(first: Transfer, second: Transfer, z: Point) -> Bool {
  is_root(values(first.numerator), z) and is_root(values(second.denominator), z)
}

// Returns the narrowest trial that passes.
pub fn recommend(trials: [Trial]) -> Trial? {
  claim (result is none) == every trial in trials { trial.outcome is not :tested(_, :passes(_)) }
  claim if result is some(chosen) {
    trials.has(chosen) and chosen.outcome is :tested(_, :passes(_)) and every trial in trials {
      if trial.outcome is :tested(_, :passes(_)) { chosen.width <= trial.width }
    }
  }

  trials.filter(trial => trial.passes()).min_by(trial => trial.width)
}
