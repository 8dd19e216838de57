// A pass over a loop's whole file, ahead of its grammar, for commas that could be inside a number.
import decimal
import scan { Scanner }
import ./tokens { word_characters }

const words_and_commas = ascii_set_where(c => word_characters.has(c) or c == ',')
const digits_and_commas = ascii_set("0123456789,")

// `0,5` and `1,200.5` could each be one number or two. `1,0,5`, `1,-5` and `1,0.5` are let through,
// as none is one.
pub fn refuse_ambiguous(take scanner: Scanner) {
  while scanner.skip_to_token() is some(byte) {
    if not word_characters.has(byte) {
      _ = scanner.next()
      continue
    }

    start = scanner.offset()
    run = scanner.eat_while(words_and_commas).trim_suffix(",")
    if not run.has(',') { continue }

    var as_one = List<Text>()
    if has_groups_of_thousands(run) { as_one.push(run.replace(",", "")) }
    as_one.push(run.replace(",", "."))
    as_one.retain(spelling => decimal.split(spelling) is not none)
    if not as_one.is_empty() {
      choices = "`{as_one.join("`, `")}` or `{run.replace(",", ", ")}`"
      fail scanner.error_at(start, "`{run}` is ambiguous: write {choices}")
    }
  }
}

// Whether all its commas are where thousands separators would be, as in `-12,345,678.9`.
fn has_groups_of_thousands(run: Str) -> Bool {
  unsigned = run.trim_prefix("-").trim_prefix("+")
  end = unsigned.skip(0, digits_and_commas)
  groups = unsigned[..end].split(',').list()
  1 <= groups[0].size <= 3
    and not groups[0].starts_with("0")
    and groups[1..].all(group => group.size == 3)
    and not unsigned[end..].has(',')
}
