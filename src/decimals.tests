import ./helpers { integers }
import ./transfer { Transfer }

fn eight_places(word: Int, lead: Int) -> Text {
  "{divide(Integer.from_int(word), Integer.from_int(lead), 8)}"
}

test "a quotient has no trailing zeros after its point, and no point without digits" {
  expect eight_places(64, 128) == "0.5"
  expect eight_places(-256, 128) == "-2"
  expect eight_places(1280, 128) == "10"
  expect eight_places(0, 128) == "0"
  expect eight_places(1 << 62, 1) == "4611686018427387904"
}

test "a quotient goes to the nearest, and a tie to the even digit" {
  expect eight_places(4937, 2048) == "2.41064453"
  expect eight_places(1677, 2048) == "0.81884766"
  expect eight_places(1, 512) == "0.00195312"
  expect eight_places(-1, 512) == "-0.00195312"
  expect eight_places(3, 512) == "0.00585938"
  expect eight_places(-3, 512) == "-0.00585938"
  expect eight_places((10 << 30) - 1, 1 << 30) == "10"
}

test "a tiny quotient has no exponent, and is never -0" {
  expect eight_places(-1, 1 << 27) == "-0.00000001"
  expect eight_places(-1, 1 << 28) == "0"
}

test "a section keeps its leading zeros and its fixed width" {
  words = Transfer { numerator: integers([0, 38, 0]), denominator: integers([128, -64, 0]) }
  rounded = fixed_point.round(words, 8) else panic("they fit")
  expect rounded.fraction_bits == 7 and rounded.words == words

  shown = divide_section(RoundedSection { rounded, fixed_width: 8 }, 8)
  expect "{shown.numerator} / {shown.denominator}" == "[0, 0.296875, 0] / [1, -0.5, 0]"
  expect shown.fixed_width == 8
}

// Returns the numerators of a loop that passes at this width.
fn numerators(source: Str, width: Width, required: Required = decay.stability) -> Text {
  given = design.parse(source)
  best = sweep.recommend(sweep.try_widths(given, [width], required)) else panic("it passes")
  shown = of_best(best, given.plant, required)
  "{shown.map(section => section.numerator)}"
}

// The loop's pole is 1.1 - 1e8 gain.
test "a gain that eight places would drop is exact" {
  expect numerators("controller = [1.23e-9] / [1] plant = [1e8] / [1 -1.1]", 30)
    == "[[0.00000000186264514923095703125]]"
}

// The loop's pole is the plant's less 2^-9, and eight places would add 5e-9 to it.
fn near_a_tie(plant_pole: Str) -> Text {
  "controller = [0.001953125] / [1] plant = [1] / [1 -{plant_pole}]"
}

test "eight places are kept unless they change the verdict or the bound" {
  expect numerators(near_a_tie("0.501953119"), 10) == "[[0.00195312]]"
  expect numerators(near_a_tie("0.501953120"), 10) == "[[0.001953125]]"
  expect numerators(near_a_tie("1.001953120"), 10) == "[[0.001953125]]"
}

test "eight places are judged at the required rate" {
  source = near_a_tie("0.501953620")
  expect numerators(source, 10) == "[[0.00195312]]"
  expect numerators(source, 10, Required { radius: number.parse("0.5000005") }) == "[[0.001953125]]"
}

test "if one section has to be exact, they all are" {
  source = "controller = [1.23e-9] / [1] * [0.3] / [1] @ 12 plant = [4e8] / [1 -1.1]"
  expect numerators(source, 30) == "[[0.00000000186264514923095703125], [0.2998046875]]"
}

// 2^-27 is 0.0000000074..., and 2^-28 is half of that.
test "eight places are kept until one would be 0, in whichever section" {
  plant = "plant = [1] / [1 -0.3333333]"
  expect numerators("controller = [1] / [4] * [-7e-9] / [1] @ 28 {plant}", 8)
    == "[[0.25], [-0.00000001]]"
  expect numerators("controller = [1] / [4] * [-4e-9] / [1] @ 29 {plant}", 8)
    == "[[0.25], [-0.0000000037252902984619140625]]"
}

test "an integer that's 0 doesn't make the line exact" {
  expect numerators("controller = [0.3 1e-9] / [1 0] plant = [1] / [1 -0.9876543]", 12)
    == "[[0.29980469, 0]]"
}
