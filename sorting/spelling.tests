fn format_of(text: Str) -> Format { Format.parse(text) else panic("a test's format is valid") }

test "a format has 1 to 12 places" {
  expect Format.parse(each("", "9999999999999", "99 99", "000")) is none
  expect format_of("XXXXXXXXXXXX").parse_code("ZZZZZZZZZZZZ") == 36.pow(12) - 1
}

test "a code has to fit the format" {
  expect format_of("A9X").parse_code(each("11A", "AAA", "A1", "A1AA", "A1-", "Aé")) is none
  expect format_of("A9X").parse_code("k1z") == format_of("A9X").parse_code("K1Z")
}

test "a code is shown as it was written" {
  format = format_of("99AX")
  expect format.parse_code("01KZ") is some(code) and format.code_text(code) == "01KZ"
}

test "case and spacing don't make another street" {
  expect street_key(" MILL   lane ") == street_key("Mill Lane")
  expect street_key("RUE ÉMILE") == street_key("rue émile")
  expect street_key("Mill Lane") != street_key("Mill Ln")
}

// Lists the characters that have one of Unicode's properties.
fn characters_with(property: Str) -> List<Char> {
  ranges = unicode.property_ranges(property) else panic("Unicode has this property")
  var found = List<Char>()
  for range in ranges.chunks(2) {
    for code in range[0]..=range[1] { found.push(Char.of(u32(code)) else never) }
  }

  found
}

test "no invisible character changes a street, wherever it is" {
  for c in characters_with("Default_Ignorable_Code_Point") {
    for name in ["{c}Rue Émile", "Rue {c} Émile", "Rue E{c}\u{301}mile", "Rue Émile {c}"] {
      expect street_key(name) == street_key("Rue Émile")
      expect scanned_street_key(name) == street_key("Rue Émile")
    }

    expect scanned_street_key("{c}").is_empty()
  }
}

test "every letter is the same street in either case, by Unicode's rules or by Turkish ones" {
  for c in characters_with("Cased") {
    // An accent may or may not combine with the letter, depending on its case.
    for name in ["{c}", unicode.nfd("{c}\u{301}")] {
      turkish_upper = unicode.upper(name.replace("i", "İ"))
      turkish_lower = unicode.lower(name.replace("İ", "i").replace("I", "ı"))
      for other in [unicode.upper(name), unicode.lower(name), turkish_upper, turkish_lower] {
        expect street_key(other) == street_key(name)
      }
    }
  }
}
