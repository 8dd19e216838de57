// The file that describes a loop:
//
//     # Coefficients of z, highest power first.
//     controller = [1.5 -1.2] / [1 -1] @ 24 * [0.3 0.3] / [1 -0.4]
//     plant = [0.1] / [1, -0.9] * [1 0] / [1 -0.2]
import decimal
import scan { Scanner }
import ./fixed_point { Width }
import ./number { Number }
import ./transfer { Ratio, Transfer }
import ./widths

pub data Design { controller: List<Section>, plant: Transfer }

// A section with no fixed width is rounded at each width that's tried.
pub data Section { exact: Transfer, fixed_width: Width? }

// The controller or the plant, as it's written.
type Product = sections(List<Section>) | factors(List<Ratio>)

// A number runs on to the next delimiter, so that `1-0.9` is refused and not read as two.
const word_characters =
  ascii_set_where(c => c is 'a'..='z' | 'A'..='Z' | '0'..='9' | '.' | '+' | '-')

const words_and_commas = ascii_set_where(c => word_characters.has(c) or c == ',')
const digits_and_commas = ascii_set("0123456789,")

pub fn parse(text: Str) -> Design {
  // The scanner only ends a comment, or counts a line, at an LF.
  source = text.trim_prefix("\u{feff}").replace("\r\n", "\n").replace("\r", "\n")
  var scanner = scan.new(source, scan.Comments { line: "#" })
  refuse_ambiguous_commas(scanner)

  // A slip can cut a product short, so none is judged as a whole until they've all been read.
  var controller: List<Section>? = none, plant: Transfer? = none
  for (start, product) in take parse_products(edit scanner) {
    match take product {
      :sections(sections) => {
        if sections.all(section => section.fixed_width is not none) {
          fail scanner.error_at(
            start,
            "every section's width is fixed, which leaves no width to try",
          )
        }

        controller = sections
      }
      :factors(factors) => plant = Transfer.from_factors(factors) catch problem {
        fail scanner.error_at(start, problem.message)
      }
    }
  }

  Design {
    controller: controller else fail scanner.error("the controller is missing"),
    plant: plant else fail scanner.error("the plant is missing"),
  }
}

// `0,5` and `1,200.5` could each be one number or two. `1,0,5`, `1,-5` and `1,0.5` are let through,
// as none is one.
fn refuse_ambiguous_commas(take scanner: Scanner) {
  while scanner.skip_to_token() is some(byte) {
    if not word_characters.has(byte) {
      _ = scanner.next()
      continue
    }

    start = scanner.offset()
    run = scanner.eat_while(words_and_commas).trim_suffix(",")
    if not run.has(',') { continue }

    var as_one = List<Text>()
    if has_groups_of_thousands(run) { as_one.push(run.replace(",", "")) }
    as_one.push(run.replace(",", "."))
    as_one.retain(spelling => decimal.split(spelling) is not none)
    if not as_one.is_empty() {
      choices = "`{as_one.join("`, `")}` or `{run.replace(",", ", ")}`"
      fail scanner.error_at(start, "`{run}` is ambiguous: write {choices}")
    }
  }
}

// Whether all its commas are where thousands separators would be, as in `-12,345,678.9`.
fn has_groups_of_thousands(run: Str) -> Bool {
  unsigned = run.trim_prefix("-").trim_prefix("+")
  end = unsigned.skip(0, digits_and_commas)
  groups = unsigned[..end].split(',').list()
  1 <= groups[0].size <= 3
    and not groups[0].starts_with("0")
    and groups[1..].all(group => group.size == 3)
    and not unsigned[end..].has(',')
}

// Returns each product with the offset of its first ratio, in the file's order.
fn parse_products(edit scanner: Scanner) -> List<(Size, Product)> {
  var products = List<(Size, Product)>(), names = Set<Text>()
  while scanner.skip_to_token() is not none {
    name_start = scanner.offset()
    name = parse_name(edit scanner)
    if names.has(name) {
      fail scanner.error_at(name_start, "the {name} is given twice")
    }

    names.add(name)
    scanner.expect_token("=")

    start = token_start(edit scanner)
    product = if name == "controller" {
      parse_controller(edit scanner)
    } else {
      parse_plant(edit scanner)
    }

    products.push((start, product))
  }

  products
}

fn parse_name(edit scanner: Scanner) -> Text {
  start = token_start(edit scanner)
  name = scanner.eat_word(word_characters)
  if name != "controller" and name != "plant" {
    fail scanner.error_at(start, "expected `controller` or `plant`")
  }

  name
}

fn parse_controller(edit scanner: Scanner) -> Product {
  var sections: List<Section> = [parse_section(edit scanner)]
  while eat_times(edit scanner) { sections.push(parse_section(edit scanner)) }
  :sections(sections)
}

fn parse_section(edit scanner: Scanner) -> Section {
  start = token_start(edit scanner)
  (numerator, denominator) = parse_ratio(edit scanner)
  fixed_width = parse_fixed_width(edit scanner)
  if scanner.skip_to_token() == '@' { fail scanner.error("the section already has a width") }
  refuse_slip_after_ratio(scanner)

  exact = Transfer.from_decimals(numerator, denominator) catch problem {
    fail scanner.error_at(start, problem.message)
  }

  Section { exact, fixed_width }
}

fn parse_fixed_width(edit scanner: Scanner) -> Width? {
  start = token_start(edit scanner)
  if not scanner.eat_token("@") { return none }
  widths.parse_width(scanner.eat_word(word_characters))
    else fail scanner.error_at(start, "expected a width after `@`, a whole number from 2 to 65535")
}

fn parse_plant(edit scanner: Scanner) -> Product {
  var factors: List<Ratio> = [parse_factor(edit scanner)]
  while eat_times(edit scanner) { factors.push(parse_factor(edit scanner)) }
  :factors(factors)
}

fn parse_factor(edit scanner: Scanner) -> Ratio {
  start = token_start(edit scanner)
  (numerator, denominator) = parse_ratio(edit scanner)
  if scanner.skip_to_token() == '@' {
    fail scanner.error("the plant isn't rounded, so it can't have a width")
  }

  refuse_slip_after_ratio(scanner)

  Ratio.from_decimals(numerator, denominator) catch problem {
    fail scanner.error_at(start, problem.message)
  }
}

// Only a `*`, a name or the end of the file may follow. Anything else could be meant as more of the
// ratio, so this comes before the ratio is judged.
fn refuse_slip_after_ratio(take scanner: Scanner) {
  match scanner.skip_to_token() {
    none | some('*') => {}
    some('[') => fail scanner.error("a `*` is missing before this `[`")
    else => _ = parse_name(edit scanner)
  }
}

// Returns true if there's a `*`, and so another ratio.
fn eat_times(edit scanner: Scanner) -> Bool {
  start = token_start(edit scanner)
  if not scanner.eat_token("*") { return false }
  if scanner.skip_to_token() != '[' { fail scanner.error_at(start, "expected a ratio after `*`") }
  true
}

fn parse_ratio(edit scanner: Scanner) -> (List<Number>, List<Number>) {
  numerator = parse_polynomial(edit scanner)
  scanner.expect_token("/")
  (numerator, parse_polynomial(edit scanner))
}

fn parse_polynomial(edit scanner: Scanner) -> List<Number> {
  scanner.expect_token("[")
  var terms: List<Number> = [parse_number(edit scanner)], uses_commas = false
  while not scanner.eat_token("]") {
    if scanner.is_at_end() { fail scanner.error("expected `]`") }

    has_comma = scanner.eat_token(",")
    if terms.size == 1 { uses_commas = has_comma }
    after_separator = scanner.offset()
    terms.push(parse_number(edit scanner))

    // Mixed separators are likely to be a slip. They're only mixed if a number did follow.
    if has_comma != uses_commas {
      fail scanner.error_at(
        after_separator,
        "put commas between all of a list's numbers, or between none",
      )
    }
  }

  terms
}

fn parse_number(edit scanner: Scanner) -> Number {
  start = token_start(edit scanner)
  number.parse(scanner.eat_word(word_characters)) catch problem {
    fail scanner.error_at(start, problem.message)
  }
}

fn token_start(edit scanner: Scanner) -> Size {
  _ = scanner.skip_to_token()
  scanner.offset()
}
