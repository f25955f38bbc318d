fn format_of(text: Str) -> Format { Format.parse(text) else panic("a test's format is valid") }

test "a format has 1 to 12 places" {
  expect Format.parse(each("", "9999999999999", "99 99", "000")) is none
  expect format_of("XXXXXXXXXXXX").parse_code("ZZZZZZZZZZZZ") == 36.pow(12) - 1
}

test "a code has to fit the format" {
  expect format_of("A9X").parse_code(each("11A", "AAA", "A1", "A1AA", "A1-", "Aé")) is none
  expect format_of("A9X").parse_code("k1z") == format_of("A9X").parse_code("K1Z")
}

test "a code is shown as it was written" {
  format = format_of("99AX")
  expect format.parse_code("01KZ") is some(code) and format.code_text(code) == "01KZ"
}
