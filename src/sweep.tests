// The loop's only pole is 1.3 - gain, and the gain is 0.3 give or take the rounding. So the loop is
// stable at just the widths that round 0.3 up.
const knife_edge = "controller = [0.3] / [1] plant = [1] / [1 -1.3]"

fn trials_of(text: Str, widths: [Width]) -> List<Trial> {
  try_widths(design.parse(text), widths, decay.stability)
}

test "extra bits don't always help" {
  trials = trials_of(knife_edge, [2, 3, 4, 5, 6, 7, 8, 9, 10])
  expect trials.filter(trial => trial.passes()).map(trial => trial.width) == [2, 5, 6, 9, 10]
}

test "the narrowest passing width is recommended, whatever their order" {
  expect recommend(trials_of(knife_edge, [10, 3, 6, 7, 9]))?.width == 6
  expect recommend(trials_of(knife_edge, [3, 4, 7])) is none
  expect recommend([]) is none
}

test "a width that overflows isn't recommended" {
  trials = trials_of("controller = [100] / [1] plant = [0.001] / [1 0]", [7, 8])
  expect trials[0].outcome is :overflows([none])
  expect recommend(trials)?.width == 8
}

test "rounding the integral gain away leaves a pole exactly on the edge" {
  trials = trials_of("controller = [0.501 -0.5] / [1 -1] plant = [0.1] / [1 -0.9]", [9, 10])
  expect trials[0].outcome is :tested(_, :not_stable)
  expect trials[1].passes()
}

test "a pole that the controller cancels exactly still fails" {
  expect recommend(trials_of("controller = [0.25 -0.5] / [1 0] plant = [1] / [1 -2]", [8, 32]))
    is none
}

test "a fixed section that overflows makes every width overflow" {
  trials = trials_of("controller = [100] / [1] @ 7 * [0.001] / [1] plant = [1] / [1 0]", [4, 32])
  expect trials[0].outcome is :overflows([none, some(3)])
  expect trials[1].outcome is :overflows([none, some(31)])
}

test "the exact row doesn't round a fixed section" {
  given = design.parse("controller = [0.3] / [1] @ 2 * [1] / [1] plant = [1] / [1 -1.3]")
  expect judge_unrounded(given, decay.stability) is :not_stable
  expect try_width(given, 32, decay.stability).passes()
}
