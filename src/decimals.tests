import ./helpers { integers }
import ./fixed_point { Rounded }
import ./transfer { Transfer }

fn eight_places(word: Int, lead: Int) -> Text {
  "{divide(Integer.from_int(word), Integer.from_int(lead), 8)}"
}

test "a quotient has no trailing zeros after its point, and no point without digits" {
  expect eight_places(64, 128) == "0.5"
  expect eight_places(-256, 128) == "-2"
  expect eight_places(1280, 128) == "10"
  expect eight_places(0, 128) == "0"
  expect eight_places(1 << 62, 1) == "4611686018427387904"
}

test "a quotient goes to the nearest, and a tie to the even digit" {
  expect eight_places(4937, 2048) == "2.41064453"
  expect eight_places(1677, 2048) == "0.81884766"
  expect eight_places(1, 512) == "0.00195312"
  expect eight_places(-1, 512) == "-0.00195312"
  expect eight_places(3, 512) == "0.00585938"
  expect eight_places(-3, 512) == "-0.00585938"
  expect eight_places((10 << 30) - 1, 1 << 30) == "10"
}

test "a tiny quotient has no exponent, and is never -0" {
  expect eight_places(-1, 1 << 27) == "-0.00000001"
  expect eight_places(-1, 1 << 28) == "0"
}

test "a section keeps its leading zeros and its fixed width" {
  controller = Transfer { numerator: integers([0, 38, 0]), denominator: integers([128, -64, 0]) }
  section = RoundedSection { rounded: Rounded { fraction_bits: 7, controller }, fixed_width: 8 }
  shown = divide_section(section, 8)
  expect "{shown.numerator} / {shown.denominator}" == "[0, 0.296875, 0] / [1, -0.5, 0]"
  expect shown.fixed_width == 8
}
