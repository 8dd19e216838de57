// Which commas separate a list's numbers, and which are refused.
import ./design { parse }
import ./helpers { plant_of, refusal }
import ./number
import ./transfer { Transfer }

test refusal {
  "plant = [1]/[1 -0,9]"    => "1:16: `-0,9` is ambiguous: write `-0.9` or `-0, 9`"
  "plant = [1]/[1, -0,9]"   => "1:17: `-0,9` is ambiguous: write `-0.9` or `-0, 9`"
  "plant = [1]/[1,0]"       => "1:14: `1,0` is ambiguous: write `1.0` or `1, 0`"
  "plant = [1]/[1 1,200.5]" => "1:16: `1,200.5` is ambiguous: write `1200.5` or `1, 200.5`"
  "plant = [1]/[1,200]"     => "1:14: `1,200` is ambiguous: write `1200`, `1.200` or `1, 200`"
  "plant = [1]/[1,000,000]" => "1:14: `1,000,000` is ambiguous: write `1000000` or `1, 000, 000`"
  "plant = [1]/[1 1,20.5]"  => "1:18: put commas between all of a list's numbers, or between none"
}

test "a comma that can't be a decimal one needs no space" {
  list = each("1,0,0", "1,-1", "1,0.5", "1.5,2", "1e3,5", "1,-1.8,0.81,0,0", "0,5,0,25")
  expect parse("# 0,5\ncontroller = [1] / [{list}] plant = [1] / [1]")
    == parse("controller = [1] / [{list.replace(",", " ")}] plant = [1] / [1]")
}

data Spelling { is_negative: Bool, whole: u8, fraction: u8?, exponent: i8? }
type Spellings = List<Spelling> where 1 <= it.size <= 4

fn Spelling.with_mark(self, mark: Str) -> Text {
  var text = if @is_negative { "-{@whole}" } else { "{@whole}" }
  if @fraction is some(digits) { text.add("{mark}{digits}") }
  if @exponent is some(power) { text.add("e{power}") }
  text
}

test "numbers that are spaced apart are read as they were meant, or refused" (terms: Spellings) {
  (mark, separator) = (each(".", ","), each(" ", ", ", " ,", " , ", ",\n", ",# note\n"))
  list = terms.map(term => term.with_mark(mark)).join(separator)
  text = "controller = [1] / [1] plant = [{list}] / [1 0 0 0 0 0 0 0]"
  if mark == "," and terms.any(term => term.fraction is not none) {
    expect refusal(text) != "accepted"
    return
  }

  meant = terms.map(term => number.parse(term.with_mark(".")))
  delay = "1 0 0 0 0 0 0 0".words().map(word => number.parse(word))
  expect parse(text).plant == Transfer.from_decimals(meant, delay)
}

type Thousands = Int where 1000 <= it

test "a number with thousands separators is refused, and shown as it was meant" (
  whole: Thousands,
  fraction: u16?,
  exponent: i8?,
) {
  sign = each("", "+", "-")
  (before, after) = each(("", ""), ("1 ", " 2"), ("1, ", ", 2"), ("1 ,", " ,2"), ("", ",# note\n2"))
  var ending = ""
  if fraction is some(digits) { ending.add(".{digits}") }
  if exponent is some(power) { ending.add("e{power}") }

  written = "{sign}{whole.with_commas()}{ending}"
  message = refusal("plant = [1] / [{before}{written}{after}] controller = [1] / [1]")
  expect message.starts_with("1:{16 + before.size}: `{written}` is ambiguous")
  expect message.contains("`{sign}{whole}{ending}`")
  expect message.contains("`{written.replace(",", ", ")}`")
}

// Whether its whole part is what printing some integer with thousands separators gives.
fn is_printed_with_commas(run: Str) -> Bool {
  whole = run.trim_prefix("-").trim_prefix("+").lower_ascii().cut('e').0.cut('.').0
  some(value) = whole.replace(",", "").to_int() else return false
  value.with_commas() == whole and whole.count(",") == run.count(",")
}

test "three numbers that commas join are a list, unless they could be one number" {
  first = each("0", "1", "-12", "+123", "012", "1234", "1.5", "1e2")
  second = each("20", "200", "000", "2000", "-20", "2.5", "200.5", "2e1")
  third = each("30", "300", "3000", "+30", ".30", "300.", "300.5", "30.5", "300E-2", "3e2")
  run = "{first},{second},{third}"
  if is_printed_with_commas(run) {
    expect refusal("plant = [1] / [{run}]").starts_with("1:16: `{run}` is ambiguous")
  } else {
    expect plant_of("[1] / [{run}]") == plant_of("[1] / [{first} {second} {third}]")
  }
}

test "a list is blamed for its commas only if its numbers are separated in two ways" {
  (first, second) = (each(" ", ", "), each(" ", ", "))
  after = each("3]", "]", "; 3]", "/ [3]", "* [3]/[1]", "\ncontroller = [1]/[1]")
  expect refusal("plant = [1]/[1{first}2{second}{after}").contains("put commas")
    == (first != second and after == "3]")
}
