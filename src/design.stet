// The file that describes a loop:
//
//     # Coefficients of z, highest power first.
//     controller = [1.5 -1.2] / [1 -1] @ 24 * [0.3 0.3] / [1 -0.4]
//     plant = [0.1] / [1, -0.9] * [1 0] / [1 -0.2]
import scan { Scanner }
import ./commas
import ./fixed_point { Width }
import ./number { Number }
import ./tokens { word_characters }
import ./transfer { Ratio, Transfer }
import ./widths

pub data Design { controller: List<Section>, plant: Transfer }

// A section with no fixed width is rounded at each width that's tried.
pub data Section { exact: Transfer, fixed_width: Width? }

// What a statement gives. Each is given once, as a product of ratios.
type Name = controller | plant

// The statements that have been read. Each ratio is sound, but no product has been judged.
type Draft {
  starts: Map<Name, Size> = Map(),  // The offset of each one's first ratio, in the file's order.
  sections: List<Section> = [],
  factors: List<Ratio> = [],
}

// A section or a factor, before it's judged.
type WrittenRatio { numerator: List<Number>, denominator: List<Number>, fixed_width: Width? }

const expected_name = "expected `controller` or `plant`"

// Of several faults, the one that's blamed is the first that these three steps come to.
pub fn parse(text: Str) -> Design {
  // The scanner only ends a comment, or counts a line, at an LF.
  source = text.trim_prefix("\u{feff}").replace("\r\n", "\n").replace("\r", "\n")
  var scanner = scan.new(source, scan.Comments { line: "#" })

  // 1. Ambiguous commas, anywhere in the file.
  commas.refuse_ambiguous(scanner)

  // 2. Slips, and faults in one ratio, in the file's order.
  var draft = Draft {}
  while scanner.skip_to_token() is not none { parse_statement(edit scanner, edit draft) }

  // 3. Faults in a whole product, which wait until now because a slip can cut a product short.
  draft.into_design(scanner)
}

// Judges the products in the file's order, and then refuses a file that lacks one.
fn Draft.into_design(take self, scanner: Scanner) -> Design {
  var multiplied_out: Transfer? = none
  for name, start in @starts {
    match name {
      :controller => if @sections.all(section => section.fixed_width is not none) {
        fail scanner.error_at(start, "every section's width is fixed, which leaves no width to try")
      }
      :plant => multiplied_out = Transfer.from_factors(@factors) catch problem {
        fail scanner.error_at(start, problem.message)
      }
    }
  }

  if @sections.is_empty() { fail scanner.error("the controller is missing") }
  plant = multiplied_out else fail scanner.error("the plant is missing")
  Design { controller: @sections, plant }
}

// Judges the ratio by itself. A section has to be causal, but a factor of the plant needn't be.
fn Draft.add(edit self, name: Name, written: WrittenRatio) {
  match name {
    :controller => {
      exact = Transfer.from_decimals(written.numerator, written.denominator)
      @sections.push(Section { exact, fixed_width: written.fixed_width })
    }
    :plant => @factors.push(Ratio.from_decimals(written.numerator, written.denominator))
  }
}

fn parse_statement(edit scanner: Scanner, edit draft: Draft) {
  name_start = tokens.next_start(edit scanner)
  name = Name.from_name(scanner.eat_word(word_characters))
    else fail scanner.error_at(name_start, expected_name)
  if draft.starts.has(name) {
    fail scanner.error_at(name_start, "the {name.name} is given twice")
  }

  scanner.expect_token("=")

  draft.starts[name] = tokens.next_start(edit scanner)
  loop {
    start = tokens.next_start(edit scanner)
    written = parse_written_ratio(edit scanner, name)

    // Something stray could be meant as more of the ratio, so it's blamed before the ratio is.
    refuse_stray_token(edit scanner)
    draft.add(name, written) catch problem { fail scanner.error_at(start, problem.message) }
    if not eat_times(edit scanner) { return }
  }
}

// Only a `*`, a name or the end of the file may follow a ratio. Whichever does is left to be read.
fn refuse_stray_token(edit scanner: Scanner) {
  match scanner.skip_to_token() {
    none | some('*') => {}
    some('[') => fail scanner.error("a `*` is missing before this `[`")
    else => if Name.from_name(tokens.peek_word(scanner)) is none {
      fail scanner.error(expected_name)
    }
  }
}

// Returns true if there's a `*`, and so another ratio.
fn eat_times(edit scanner: Scanner) -> Bool {
  start = tokens.next_start(edit scanner)
  if not scanner.eat_token("*") { return false }
  if scanner.skip_to_token() != '[' { fail scanner.error_at(start, "expected a ratio after `*`") }
  true
}

fn parse_written_ratio(edit scanner: Scanner, name: Name) -> WrittenRatio {
  numerator = parse_polynomial(edit scanner)
  scanner.expect_token("/")
  denominator = parse_polynomial(edit scanner)
  WrittenRatio { numerator, denominator, fixed_width: parse_fixed_width(edit scanner, name) }
}

fn parse_fixed_width(edit scanner: Scanner, name: Name) -> Width? {
  start = tokens.next_start(edit scanner)
  if not scanner.eat_token("@") { return none }
  if name is :plant {
    fail scanner.error_at(start, "the plant isn't rounded, so it can't have a width")
  }

  width = widths.parse_width(scanner.eat_word(word_characters))
    else fail scanner.error_at(start, "expected a width after `@`, a whole number from 2 to 65535")
  if scanner.skip_to_token() == '@' { fail scanner.error("the section already has a width") }
  width
}

fn parse_polynomial(edit scanner: Scanner) -> List<Number> {
  scanner.expect_token("[")
  var terms: List<Number> = [parse_number(edit scanner)], uses_commas = false
  while not scanner.eat_token("]") {
    if scanner.is_at_end() { fail scanner.error("expected `]`") }

    has_comma = scanner.eat_token(",")
    if terms.size == 1 { uses_commas = has_comma }
    after_separator = scanner.offset()
    terms.push(parse_number(edit scanner))

    // Mixed separators are likely to be a slip. They're only mixed if a number did follow.
    if has_comma != uses_commas {
      fail scanner.error_at(
        after_separator,
        "put commas between all of a list's numbers, or between none",
      )
    }
  }

  terms
}

fn parse_number(edit scanner: Scanner) -> Number {
  start = tokens.next_start(edit scanner)
  number.parse(scanner.eat_word(word_characters)) catch problem {
    fail scanner.error_at(start, problem.message)
  }
}
