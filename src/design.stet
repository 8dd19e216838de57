// The file that describes a loop:
//
//     # Coefficients of z, highest power first.
//     controller = [1.5 -1.2] / [1 -1] @ 24 * [0.3 0.3] / [1 -0.4]
//     plant = [0.1] / [1, -0.9] * [1 0] / [1 -0.2]
import scan { Scanner }
import ./commas
import ./fixed_point { Width }
import ./number { Number }
import ./tokens { word_characters }
import ./transfer { Ratio, Transfer }
import ./widths

pub data Design { controller: List<Section>, plant: Transfer }

// A section with no fixed width is rounded at each width that's tried.
pub data Section { exact: Transfer, fixed_width: Width? }

// The controller or the plant, as it's written.
type Product = sections(List<Section>) | factors(List<Ratio>)

pub fn parse(text: Str) -> Design {
  // The scanner only ends a comment, or counts a line, at an LF.
  source = text.trim_prefix("\u{feff}").replace("\r\n", "\n").replace("\r", "\n")
  var scanner = scan.new(source, scan.Comments { line: "#" })
  commas.refuse_ambiguous(scanner)

  // A slip can cut a product short, so none is judged as a whole until they've all been read.
  var controller: List<Section>? = none, plant: Transfer? = none
  for (start, product) in take parse_products(edit scanner) {
    match take product {
      :sections(sections) => {
        if sections.all(section => section.fixed_width is not none) {
          fail scanner.error_at(
            start,
            "every section's width is fixed, which leaves no width to try",
          )
        }

        controller = sections
      }
      :factors(factors) => plant = Transfer.from_factors(factors) catch problem {
        fail scanner.error_at(start, problem.message)
      }
    }
  }

  Design {
    controller: controller else fail scanner.error("the controller is missing"),
    plant: plant else fail scanner.error("the plant is missing"),
  }
}

// Returns each product with the offset of its first ratio, in the file's order.
fn parse_products(edit scanner: Scanner) -> List<(Size, Product)> {
  var products = List<(Size, Product)>(), names = Set<Text>()
  while scanner.skip_to_token() is not none {
    name_start = scanner.offset()
    name = parse_name(edit scanner)
    if names.has(name) {
      fail scanner.error_at(name_start, "the {name} is given twice")
    }

    names.add(name)
    scanner.expect_token("=")

    start = tokens.next_start(edit scanner)
    product = if name == "controller" {
      parse_controller(edit scanner)
    } else {
      parse_plant(edit scanner)
    }

    products.push((start, product))
  }

  products
}

fn parse_name(edit scanner: Scanner) -> Text {
  start = tokens.next_start(edit scanner)
  name = scanner.eat_word(word_characters)
  if name != "controller" and name != "plant" {
    fail scanner.error_at(start, "expected `controller` or `plant`")
  }

  name
}

fn parse_controller(edit scanner: Scanner) -> Product {
  var sections: List<Section> = [parse_section(edit scanner)]
  while eat_times(edit scanner) { sections.push(parse_section(edit scanner)) }
  :sections(sections)
}

fn parse_section(edit scanner: Scanner) -> Section {
  start = tokens.next_start(edit scanner)
  (numerator, denominator) = parse_ratio(edit scanner)
  fixed_width = parse_fixed_width(edit scanner)
  if scanner.skip_to_token() == '@' { fail scanner.error("the section already has a width") }
  refuse_slip_after_ratio(scanner)

  exact = Transfer.from_decimals(numerator, denominator) catch problem {
    fail scanner.error_at(start, problem.message)
  }

  Section { exact, fixed_width }
}

fn parse_fixed_width(edit scanner: Scanner) -> Width? {
  start = tokens.next_start(edit scanner)
  if not scanner.eat_token("@") { return none }
  widths.parse_width(scanner.eat_word(word_characters))
    else fail scanner.error_at(start, "expected a width after `@`, a whole number from 2 to 65535")
}

fn parse_plant(edit scanner: Scanner) -> Product {
  var factors: List<Ratio> = [parse_factor(edit scanner)]
  while eat_times(edit scanner) { factors.push(parse_factor(edit scanner)) }
  :factors(factors)
}

fn parse_factor(edit scanner: Scanner) -> Ratio {
  start = tokens.next_start(edit scanner)
  (numerator, denominator) = parse_ratio(edit scanner)
  if scanner.skip_to_token() == '@' {
    fail scanner.error("the plant isn't rounded, so it can't have a width")
  }

  refuse_slip_after_ratio(scanner)

  Ratio.from_decimals(numerator, denominator) catch problem {
    fail scanner.error_at(start, problem.message)
  }
}

// Only a `*`, a name or the end of the file may follow. Anything else could be meant as more of the
// ratio, so this comes before the ratio is judged.
fn refuse_slip_after_ratio(take scanner: Scanner) {
  match scanner.skip_to_token() {
    none | some('*') => {}
    some('[') => fail scanner.error("a `*` is missing before this `[`")
    else => _ = parse_name(edit scanner)
  }
}

// Returns true if there's a `*`, and so another ratio.
fn eat_times(edit scanner: Scanner) -> Bool {
  start = tokens.next_start(edit scanner)
  if not scanner.eat_token("*") { return false }
  if scanner.skip_to_token() != '[' { fail scanner.error_at(start, "expected a ratio after `*`") }
  true
}

fn parse_ratio(edit scanner: Scanner) -> (List<Number>, List<Number>) {
  numerator = parse_polynomial(edit scanner)
  scanner.expect_token("/")
  (numerator, parse_polynomial(edit scanner))
}

fn parse_polynomial(edit scanner: Scanner) -> List<Number> {
  scanner.expect_token("[")
  var terms: List<Number> = [parse_number(edit scanner)], uses_commas = false
  while not scanner.eat_token("]") {
    if scanner.is_at_end() { fail scanner.error("expected `]`") }

    has_comma = scanner.eat_token(",")
    if terms.size == 1 { uses_commas = has_comma }
    after_separator = scanner.offset()
    terms.push(parse_number(edit scanner))

    // Mixed separators are likely to be a slip. They're only mixed if a number did follow.
    if has_comma != uses_commas {
      fail scanner.error_at(
        after_separator,
        "put commas between all of a list's numbers, or between none",
      )
    }
  }

  terms
}

fn parse_number(edit scanner: Scanner) -> Number {
  start = tokens.next_start(edit scanner)
  number.parse(scanner.eat_word(word_characters)) catch problem {
    fail scanner.error_at(start, problem.message)
  }
}
