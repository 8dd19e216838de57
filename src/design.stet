// The file that describes a loop:
//
//     # Coefficients of z, highest power first.
//     controller = [1.5 -1.2] / [1 -1]
//     plant = [0.1] / [1, -0.9]
import decimal
import scan { Scanner }
import ./number { Number }
import ./transfer { Transfer }

pub data Design { controller: Transfer, plant: Transfer }

// A number runs on to the next delimiter, so that `1-0.9` is refused and not read as two.
const word_characters =
  ascii_set_where(c => c is 'a'..='z' | 'A'..='Z' | '0'..='9' | '.' | '+' | '-')

const words_and_commas = ascii_set_where(c => word_characters.has(c) or c == ',')

pub fn parse(text: Str) -> Design {
  // The scanner only ends a comment, or counts a line, at an LF.
  source = text.trim_prefix("\u{feff}").replace("\r\n", "\n").replace("\r", "\n")
  var scanner = scan.new(source, scan.Comments { line: "#" })
  refuse_decimal_commas(scanner)

  var controller: Transfer? = none, plant: Transfer? = none
  while scanner.skip_to_token() is not none {
    start = scanner.offset()
    name = scanner.eat_word(word_characters)
    if name != "controller" and name != "plant" {
      fail scanner.error_at(start, "expected `controller` or `plant`")
    }

    edit slot = if name == "controller" { controller } else { plant }
    if slot is not none { fail scanner.error_at(start, "the {name} is given twice") }
    scanner.expect_token("=")
    slot = parse_ratio(edit scanner)
  }

  Design {
    controller: controller else fail scanner.error("the controller is missing"),
    plant: plant else fail scanner.error("the plant is missing"),
  }
}

// `0,5` could be one number or two. `1,0,5`, `1,-5` and `1,0.5` are let through, as none is one.
fn refuse_decimal_commas(take scanner: Scanner) {
  while scanner.skip_to_token() is some(byte) {
    if not word_characters.has(byte) {
      _ = scanner.next()
      continue
    }

    start = scanner.offset()
    run = scanner.eat_while(words_and_commas).trim_suffix(",")
    as_one = run.replace(",", ".")
    if run.has(',') and decimal.split(as_one) is not none {
      as_two = run.replace(",", ", ")
      fail scanner.error_at(start, "`{run}` is ambiguous: write `{as_one}` or `{as_two}`")
    }
  }
}

fn parse_ratio(edit scanner: Scanner) -> Transfer {
  _ = scanner.skip_to_token()
  start = scanner.offset()
  numerator = parse_polynomial(edit scanner)
  scanner.expect_token("/")
  denominator = parse_polynomial(edit scanner)
  Transfer.from_decimals(numerator, denominator) catch problem {
    fail scanner.error_at(start, problem.message)
  }
}

fn parse_polynomial(edit scanner: Scanner) -> List<Number> {
  scanner.expect_token("[")
  var terms: List<Number> = [parse_number(edit scanner)], uses_commas = false
  while not scanner.eat_token("]") {
    if scanner.is_at_end() { fail scanner.error("expected `]`") }

    // Mixed separators are likely to be a slip, or to mark thousands, as in [1 1,200.5].
    has_comma = scanner.eat_token(",")
    if terms.size == 1 { uses_commas = has_comma }
    if has_comma != uses_commas {
      fail scanner.error("put commas between all of a list's numbers, or between none")
    }

    terms.push(parse_number(edit scanner))
  }

  terms
}

fn parse_number(edit scanner: Scanner) -> Number {
  _ = scanner.skip_to_token()
  start = scanner.offset()
  number.parse(scanner.eat_word(word_characters)) catch problem {
    fail scanner.error_at(start, problem.message)
  }
}
