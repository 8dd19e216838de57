fn reprint(text: Str) -> Text { "{Widths.read(text) else return "refused"}" }

test reprint {
  "16"             => "16"
  "24, 8,12-16,13" => "8,12-16,24"
  "9,8,8-8"        => "8-9"
  "2-65535"        => "2-65535"
}

test "a bad list is refused" {
  expect Widths.read(each("", "1", "65536", "8,", "16-8", "8-", "-8", "2-4-6", "8.5", "x")) is none
}

expect "{usual}" == "2-32"

test "a printed set reads back" (first: Width, others: List<Width>) {
  widths = Widths { list: Set.of(others + [first]).keys().sorted() }
  expect Widths.read("{widths}") == widths
}
