// The tests of commas are in commas.tests.
import ./helpers { integers, plant_of, refusal }

// ---- Statements and lines ----

test "comments, commas, line breaks and either order" {
  design =
    parse("\u{feff}# A motor\r\nplant = [1e-1] / [1, -0.9]\r\ncontroller=[1.5 # b0\n -1.2]/[1 -1]")
  expect design.controller.map(section => section.exact)
    == [Transfer { numerator: integers([15, -12]), denominator: integers([10, -10]) }]
  expect design.plant == Transfer { numerator: integers([0, 1]), denominator: integers([10, -9]) }
}

test "each statement is given once, by its name" {
  expect refusal("") == "1:1: the controller is missing"
  expect refusal("controller = [1]/[1]") == "1:21: the plant is missing"
  expect refusal("plant = [1]/[1]\nplant = [1]/[2]") == "2:1: the plant is given twice"
  expect refusal("sensor = [1]/[1]") == "1:1: expected `controller` or `plant`"
  expect refusal("plant [1]/[1]") == "1:7: expected `=`"
}

table Ending | text: Str {
  lf         | "\n"
  cr_lf      | "\r\n"
  cr         | "\r"
}

data LineEnd { comment: List<u8>?, ending: Ending }

test "each line is read and counted, however it ends" (ends: [LineEnd; 7]) {
  lines = ["controller = [1.5", "-1.2] /", "[1 -1]", "plant = [0.1] / [1,", "-1.9,", "0.2", "]"]
  var bytes = List<u8>()
  for i, line in lines {
    bytes.extend(line)
    if ends[i].comment is some(comment) {
      bytes.push('#')
      bytes.extend(comment.filter(byte => byte != '\n' and byte != '\r'))
    }

    bytes.extend(ends[i].ending.text)
  }

  text = bytes.utf8_lossy()
  expect parse(text) == parse(lines.join(" "))
  expect refusal(text + "sensor") == "8:1: expected `controller` or `plant`"
}

// ---- One ratio ----

type Terms = List<i16> where 1 <= it.size <= 6

fn listed(terms: [i16], separator: Str) -> Text {
  "[{terms.map(term => "{term}").join(separator)}]"
}

// With a decimal comma, or with thousands separators.
fn could_be_one_number(terms: [i16]) -> Bool {
  (terms.size == 2 and terms[1] >= 0)
    or (terms.size > 1
      and 1 <= Int(terms[0]).abs() <= 999
      and terms[1..].all(term => 100 <= term <= 999))
}

test "each coefficient keeps its place" (first: Terms, second: Terms) {
  (separator, is_plant_first) = (each(" ", ",", " ,\n", " # [9]\n"), each(false, true))
  (controller_below, plant_below) = ([i16(7)] + first, [i16(-3)] + second)
  lines = [
    "controller = {listed(first, separator)} / {listed(controller_below, separator)}",
    "plant = {listed(second, separator)} / {listed(plant_below, separator)}",
  ]
  text = (if is_plant_first { lines.reversed() } else { copy lines[..] }).join("\n")
  lists = [first[..], second[..], controller_below[..], plant_below[..]]
  if separator == "," and lists.any(terms => could_be_one_number(terms)) {
    expect refusal(text).contains("is ambiguous")
    return
  }

  design = parse(text)
  expect design.controller.size == 1
  for (found, lead, terms) in [(design.controller[0].exact, 7, first), (design.plant, -3, second)] {
    wholes = terms.map(term => Int(term))
    expect found.numerator == integers([0] + wholes)
    expect found.denominator == integers([lead] + wholes)
  }
}

test "a malformed number is refused" {
  expect refusal("plant = []/[1]") == "1:10: expected a number, such as -0.25 or 1.5e-3"
  expect refusal("plant = [1]/[1-0.9]") == "1:14: expected a number, such as -0.25 or 1.5e-3"
  expect refusal("plant = [1]/[1 - 0.9]") == "1:16: expected a number, such as -0.25 or 1.5e-3"
  expect refusal("plant = [1]/[1 −0.9]") == "1:16: expected a number, such as -0.25 or 1.5e-3"
  expect refusal("plant = [1e99999]/[1]") == "1:10: an exponent can have at most four digits"
}

test "a ratio is two closed lists with a `/` between them" {
  expect refusal("plant = [1] [1]") == "1:13: expected `/`"
  expect refusal("plant = [1]/[1 2") == "1:17: expected `]`"
}

test "a zero denominator is refused at its ratio" {
  expect refusal("plant = [1]/[0 0]") == "1:9: the denominator is zero"
  expect refusal("plant = [0]/[1] *\n [1]/[0]") == "2:2: the denominator is zero"
  expect refusal("controller = [1]/[1] * [1]/[0 0]") == "1:24: the denominator is zero"
}

// ---- Products ----

test "the controller's sections stay apart and in order" {
  design = parse("controller = [1.5 -1.2] / [1 -1]\n  * [3]/[1]*[2]/[1] plant = [1] / [1]")
  expect design.controller.map(section => section.exact)
    == [plant_of("[1.5 -1.2] / [1 -1]"), plant_of("[3] / [1]"), plant_of("[2] / [1]")]
}

test "the plant's factors are multiplied out, and nothing cancels" {
  expect plant_of("[1 -0.5] / [1] * # and then\n [0.1] / [1 -1.8 0.81]")
    == Transfer { numerator: integers([0, 100, -50]), denominator: integers([1000, -1800, 810]) }
  expect plant_of("[1 -2]/[1]\n*[1]/[1 -2]") == plant_of("[1 -2] / [1 -2]")
}

test "a `*` needs a whole ratio on each side" {
  expect refusal("plant = * [1]/[1]") == "1:9: expected `[`"
  expect refusal("plant = [1]/[1] *") == "1:17: expected a ratio after `*`"
  expect refusal("plant = [1]/[1] * * [1]/[1]") == "1:17: expected a ratio after `*`"
  expect refusal("plant = [1]/[1] *\ncontroller = [1]/[1]") == "1:17: expected a ratio after `*`"
  expect refusal("plant = [1] * [1]/[1]") == "1:13: expected `/`"
  expect refusal("plant = [1]/[1] * [2]") == "1:22: expected `/`"
  expect refusal("controller = * [1]/[1]") == "1:14: expected `[`"
  expect refusal("controller = [1]/[1] *\nplant = [1]/[1]") == "1:22: expected a ratio after `*`"
}

test "each section has to be causal, and so does the whole plant" {
  expect refusal("plant = [1 0]/[1]")
    == "1:9: the numerator's degree is above the denominator's, so it isn't causal"
  expect refusal("plant = [1 0]/[1] * [1 0]/[1 2]")
    == "1:9: the numerator's degree is above the denominator's, so it isn't causal"
  expect refusal("controller = [1]/[1 0]\n  * [1 0]/[1]")
    == "2:5: the numerator's degree is above the denominator's, so it isn't causal"
}

test "a plant with a zero factor is causal" {
  expect plant_of("[1 0 0] / [1] * [0] / [1 -2]") == plant_of("[0] / [1 -2]")
}

// ---- Fixed widths ----

test "a width belongs to the section before it" {
  design = parse("controller = [1]/[1]@2*[1]/[1] * [1]/[1] @ # bits\n 65535 plant = [1]/[1]")
  expect design.controller.map(section => section.fixed_width) == [some(2), none, some(65_535)]
}

test "a missing or bad width is refused" {
  width = each(
    "",
    "1",
    "0",
    "65536",
    "-8",
    "+8",
    "8.0",
    "1e1",
    "8bits",
    "@ 8",
    "[8]",
    "99999999999999999999",
  )
  rest = each("", " * [1]/[1]", "\nplant = [1]/[1]")
  expect refusal("controller = [1]/[1] * [1]/[1] @ {width}{rest}")
    == "1:32: expected a width after `@`, a whole number from 2 to 65535"
}

test "a width is refused anywhere but once after a section" {
  expect refusal("controller = [1]/[1] * [1]/[1] @ 8 @ 8")
    == "1:36: the section already has a width"
  expect refusal("controller = [1] @ 8 / [1]") == "1:18: expected `/`"
  expect refusal("plant = [1 0]/[1] @ 8 * [1]/[1 0]")
    == "1:19: the plant isn't rounded, so it can't have a width"
}

test "some section has to be left unfixed" {
  expect refusal("controller = [1]/[1] @ 8")
    == "1:14: every section's width is fixed, which leaves no width to try"
}

// ---- Which of several faults is blamed ----

table Slip    | text: Str | message: Str {
  no_times    | ""        | "a `*` is missing before this `[`"
  plus        | "+ "      | "expected `controller` or `plant`"
  letter      | "x "      | "expected `controller` or `plant`"
  slash       | "/ "      | "expected `controller` or `plant`"
  comma       | ", "      | "expected `controller` or `plant`"
  bracket     | "] * "    | "expected `controller` or `plant`"
  other_times | "× "      | "expected `controller` or `plant`"
  longer_name | "plants " | "expected `controller` or `plant`"
}

// Each is sound. But cut short, the first would have only fixed widths, and the second not be
// causal.
const sound_products: List<List<Text>> = [
  ["controller = [1]/[1] @ 8", "[1]/[1 2] @ 9", "[1]/[1]", "[1]/[1]"],
  ["plant = [1 2]/[1]", "[1 3]/[1]", "[1]/[1 4]", "[1]/[1 5]"],
]

test "a slip in place of any `*` is what's blamed" {
  (ratios, cut, slip) = (sound_products[each(0..2)], each(1..4), each(Slip.all))
  other = if ratios[0].starts_with("plant") { "controller = [1]/[1]" } else { "plant = [1]/[1]" }
  (above, below) = each((other, ""), ("", other))
  (start, rest) = (ratios[..cut].join(" * "), ratios[cut..].join(" * "))
  expect refusal("{above}\n{start}\n  * {rest}\n{below}") == "accepted"
  expect refusal("{above}\n{start}\n  {slip.text}{rest}\n{below}") == "3:3: {slip.message}"
}

test "a slip comes ahead of a complaint about the ratio before it" {
  (name, ratio) = (each("controller", "plant"), each("[1 0]/[1]", "[1]/[0]"))
  slip = each(Slip.all)
  expect refusal("{name} = {ratio}\n{slip.text}[1]/[1 0]") == "2:1: {slip.message}"
}

test "a product that's split under a second name is blamed for that" {
  (ratios, cut) = (sound_products[each(0..2)], each(1..4))
  name = ratios[0].cut(' ').0
  between = each("", if name == "plant" { "controller = [1]/[1]" } else { "plant = [1]/[1]" })
  expect refusal("{ratios[..cut].join(" * ")} {between}\n{name} = {ratios[cut..].join(" * ")}")
    == "2:1: the {name} is given twice"
}

// ---- Damaged files ----

// A loop that stops making progress would run into the time limit.
test "a damaged file is read or refused" (position: u16, new_byte: u8?) {
  for sound in [
    "# note\ncontroller = [1.5 -12e-1] / [1 -1]\nplant = [.1] / [1, -0.9]\n",
    "controller = [2]/[1] @ 24 * [3]/[1 4] plant = [1 5]/[1] * [6]/[1 7]",
  ] {
    var input = copy sound.bytes
    index = Int(position) % input.size
    if new_byte is some(byte) { input[index] = byte } else { input.truncate(index) }
    expect not refusal(input.utf8_lossy()).is_empty()
  }
}
