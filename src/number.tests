fn reprint(text: Str) -> Text { "{parse(text)}" }

test reprint {
  "0.1"                                      => "0.1"
  "-12.500"                                  => "-12.5"
  "+.5"                                      => "0.5"
  "5."                                       => "5"
  "1200"                                     => "1200"
  "-0.00"                                    => "0"
  "1.25E-3"                                  => "0.00125"
  "-1.25e+3"                                 => "-1250"
  "0.99999999999999999999999999999999999999" => "0.99999999999999999999999999999999999999"
}

test "what isn't a decimal is refused" {
  expect parse(
    each("", "-", ".", "1e", "1-2", "1.2.3", "nan", "inf", "0x10", "1_0")
  ) fails :malformed
}

test "an exponent has at most four digits, and the number itself has no limit" {
  expect parse("1e-9999") == Number { digits: Integer.from_int(1), places: 9999 }
  expect parse("1e9999") == parse("1" + "0".repeat(9999))
  expect parse("0." + "7".repeat(6000)).places == 6000
  expect parse(each("1e10000", "1e-10000", "1e99999999999999999999999")) fails :exponent
}

test "a printed number reads back with the same value" (digits: Int, places: u8) {
  number = Number { digits: Integer.from_int(digits), places }
  expect parse("{number}").scaled(places) == number.digits
}
