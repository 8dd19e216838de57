import random
import ./number
import ./report { Recommendation }

// The loop's only pole is 1.3 - gain, and the gain is 0.3 give or take the rounding. So the loop is
// stable at just the widths that round 0.3 up.
const knife_edge = "controller = [0.3] / [1] plant = [1] / [1 -1.3]"

fn trials_of(text: Str, widths: [Width]) -> List<Trial> {
  try_widths(design.parse(text), widths, decay.stability)
}

test "extra bits don't always help" {
  trials = trials_of(knife_edge, [2, 3, 4, 5, 6, 7, 8, 9, 10])
  expect trials.filter(trial => trial.passes()).map(trial => trial.width) == [2, 5, 6, 9, 10]
}

test "the narrowest passing width is recommended, whatever their order" {
  expect recommend(trials_of(knife_edge, [10, 3, 6, 7, 9]))?.width == 6
  expect recommend(trials_of(knife_edge, [3, 4, 7])) is none
  expect recommend([]) is none
}

test "a width that overflows isn't recommended" {
  trials = trials_of("controller = [100] / [1] plant = [0.001] / [1 0]", [7, 8])
  expect trials[0].outcome is :overflows([none])
  expect recommend(trials)?.width == 8
}

test "rounding the integral gain away leaves a pole exactly on the edge" {
  trials = trials_of("controller = [0.501 -0.5] / [1 -1] plant = [0.1] / [1 -0.9]", [9, 10])
  expect trials[0].outcome is :tested(_, :not_stable)
  expect trials[1].passes()
}

test "a pole that the controller cancels exactly still fails" {
  expect recommend(trials_of("controller = [0.25 -0.5] / [1 0] plant = [1] / [1 -2]", [8, 32]))
    is none
}

test "a fixed section that overflows makes every width overflow" {
  trials = trials_of("controller = [100] / [1] @ 7 * [0.001] / [1] plant = [1] / [1 0]", [4, 32])
  expect trials[0].outcome is :overflows([none, some(3)])
  expect trials[1].outcome is :overflows([none, some(31)])
}

test "the exact row doesn't round a fixed section" {
  given = design.parse("controller = [0.3] / [1] @ 2 * [1] / [1] plant = [1] / [1 -1.3]")
  expect judge_unrounded(given, decay.stability) is :not_stable
  expect try_width(given, 32, decay.stability).passes()
}

// These are in hundredths, and small enough that many of the loops are stable.
data Stage { above: (i8, i8), pole: i8, fixed_width: Narrow? }
type Narrow = Int where 2 <= it <= 12
type Stages = List<Stage> where it.size <= 3

fn Stage.ratio(self) -> Text { "[{@above.0}e-2 {@above.1}e-2] / [1 {@pole}e-2]" }

fn Stage.section(self) -> Text {
  if @fixed_width is some(width) { "{@ratio()} @ {width}" } else { @ratio() }
}

// The controller ends with a section that isn't fixed, and the plant starts with a factor that
// isn't causal.
fn parts_of(controller: [Stage], plant: [Stage]) -> (List<Text>, List<Text>) {
  (
    controller.map(stage => stage.section()) + ["[0.7] / [1]"],
    ["[1 0.3] / [1]", "[0.4] / [1 -0.6]"] + plant.map(stage => stage.ratio()),
  )
}

fn joined(sections: [Text], factors: [Text]) -> Design {
  design.parse("controller = {sections.join(" * ")} plant = {factors.join(" * ")}")
}

fn verdict_of(trial: Trial) -> Verdict? {
  if trial.outcome is :tested(_, verdict) { verdict } else { none }
}

test "no order changes a verdict or a bound" (
  controller: Stages,
  plant: Stages,
  width: Narrow,
  seed: u64,
) {
  var (sections, factors) = parts_of(controller, plant)
  given = joined(sections, factors)
  var rng = random.new(seed)
  rng.shuffle(edit sections)
  rng.shuffle(edit factors)
  shuffled = joined(sections, factors)

  expect judge_unrounded(shuffled, decay.stability) == judge_unrounded(given, decay.stability)
  expect verdict_of(try_width(shuffled, width, decay.stability))
    == verdict_of(try_width(given, width, decay.stability))
}

test "the last line, pasted back, has its width's verdict" (
  controller: Stages,
  plant: Stages,
  width: Narrow,
) {
  (sections, factors) = parts_of(controller, plant)
  trial = try_width(joined(sections, factors), width, decay.stability)
  best = recommend([trial]) else return

  text =
    report.render(decay.stability, :not_stable, [trial], Recommendation { best, in_decimals: none })
  last_line = text.lines().last() else panic("there's a report")
  pasted = design.parse("{last_line}\nplant = {factors.join(" * ")}")
  expect judge_unrounded(pasted, decay.stability) == verdict_of(trial)
}

test "a pole that a zero cancels anywhere still has to be inside the radius" {
  source = each(
    "controller = [1 -0.75] / [1 0] * [0.25 0] / [1 -0.75] plant = [1] / [1 0]",
    "controller = [0.25] / [1] plant = [1 -0.75] / [1] * [1] / [1 -0.75] * [1] / [1 0]",
    "controller = [0.25] / [1] * [1] / [1 -0.75] @ 8 plant = [1] / [1 0] * [1 -0.75] / [1]",
  )
  required = Required { radius: number.parse("0.75") }
  expect verdict_of(try_width(design.parse(source), 8, required))
    == :too_slow(number.parse("0.750001"))
}
