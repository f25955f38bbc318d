const heading = "format 999\ndistrict north\ncarrier ann in north\n"

test "a plan declares bins and routes" {
  draft = parse(
    heading + """
      route 100-199 to north
      route 115 street "Mill Lane" houses 1-99 odd priority 2 to ann  # The far side.

      route 115 street "MILL LANE" houses 8 to nowhere
      route 116 even to review
      """
  )
  expect draft.hierarchy.parents == [0, 0, 1]
  expect draft.labels.map(label => label.kind) == [:manual_review, :district, :carrier]
  expect draft.streets.size == 1
  expect draft.routes.map(route => (route.line, route.priority)) == [(4, 0), (5, 2), (7, 0), (8, 0)]
  expect draft.routes.map(route => route.bin) == [1, 2, none, bins.review]
  expect draft.routes[1].region == Region {
    codes: Span.only(36 * 36 + 36 + 5),
    streets: Span.only(1),
    houses: Span { low: 1, high: 99 },
    sides: regions.odd_side,
  }
}

test "a file from Windows is read too" {
  expect parse("\u{feff}format 9\r\ncarrier ann\r\nroute 1 to ann\r\n").routes.size == 1
}

fn mistake_in(line: Str) -> Text {
  _ = parse(heading + line) catch bad { return "{bad.line}: {bad.message}" }
  "accepted"
}

test mistake_in {
  "format 99"                                   => "4: expected `district`, `carrier`, `route` or `alias`, but found `format`"
  "carrier ann"                                 => "4: the name `ann` is taken"
  "carrier review"                              => "4: the name `review` is taken"
  "district nowhere"                            => "4: the name `nowhere` is taken"
  "carrier \"\""                                => "4: a bin's name can't be blank"
  "carrier bo in ann"                           => "4: `ann` isn't a district"
  "district loop in loop"                       => "4: no bin named `loop` is declared above"
  "route 100 to bo"                             => "4: no bin named `bo` is declared above"
  "route 100"                                   => "4: expected `to` at the end of the line"
  "route 100 to ann odd"                        => "4: expected the end of the line, but found `odd`"
  "route 100-1A0 to ann"                        => "4: `1A0` isn't a postal code in the plan's format"
  "route 200-100 to ann"                        => "4: the range `200-100` runs backward"
  "route 100 street \" \" to ann"               => "4: a street's name can't be blank"
  "route 100 street Mill Lane to ann"           => "4: expected `to`, but found `Lane`"
  "route 100 houses 1- to ann"                  => "4: `` isn't a house number"
  "route 100 houses 1000000000000000000 to ann" => "4: `1000000000000000000` isn't a house number"
  "route 100 houses 4 odd to ann"               => "4: that house isn't on that side of the street"
  "route 100 priority -1 to ann"                => "4: `-1` isn't a priority"
}

test "a plan begins with its format" {
  expect parse("# Nothing yet.\n") fails BadLine { line: 1, message: "the plan is empty" }
  expect parse("\ncarrier ann") fails BadLine { line: 2, .. }
  expect parse("format 000") fails BadLine { line: 1, .. }
}

test "a line has to be UTF-8" {
  expect parse(concat([heading, "carrier ", [0xe9]])) fails BadLine {
    line: 4,
    message: "the line isn't UTF-8",
  }
}

test "a no-break space doesn't make a keyword part of a street's name" {
  expect parse(heading + "route 100 street Elm\u{a0}odd to ann") fails BadLine { line: 4, .. }
}

// Puts `other` in place of each `mark` in turn, and expects the same plan or that line's refusal.
fn expect_same_or_refused(text: Str, mark: u8, other: Char) {
  plain = parse(text)
  for at, byte in text.bytes {
    if byte != mark { continue }

    changed = parse("{text[..at]}{other}{text[at + 1..]}") catch bad {
      expect bad.line == text[..at].split('\n').count()
      continue
    }

    expect changed.routes == plain.routes and changed.streets == plain.streets
    expect changed.labels == plain.labels and changed.hierarchy == plain.hierarchy
  }
}

const every_statement = """
  format 999 # Three digits.
  district north
  carrier ann in north # A comment.
  carrier bo in north
  route 100 street Elm odd to ann # Another.
  route 100 street "Oak Lane" houses 2-8 even priority 1 to north
  """

test "no kind of space changes what a plan means" {
  for code in 0..=0x3000 {
    if Char.of(u32(code)) is some(space) and space.is_space() and space != '\n' {
      expect_same_or_refused(every_statement, ' ', space)
    }
  }
}

test "a comment doesn't hide the routes after a carriage return" {
  expect parse(heading + "# Exceptions\rroute 100 to ann\r") fails BadLine { line: 4, .. }
}

test "no kind of line break loses a statement" {
  for line_break in "\r\u{b}\u{c}\u{85}\u{2028}\u{2029}".chars {
    expect_same_or_refused(every_statement, '\n', line_break)
  }
}

test "a # that's added anywhere in a word is kept in it, or its line is refused" {
  plain = parse(every_statement)
  for at in 1..=every_statement.size {
    (before, after) = (every_statement[..at], every_statement[at..])
    if not before[at - 1].is_letter() and not before[at - 1].is_digit() { continue }

    changed = parse("{before}#{after}") catch bad {
      expect bad.line == before.split('\n').count()
      continue
    }

    // It's in quotes, or in a comment that had already begun.
    is_in_comment = before.cut_last('\n').1.map(line => line.has('#')) else before.has('#')
    expect is_in_comment or changed.streets.any((name, _) => name.key.has('#'))
    expect changed.routes == plain.routes and changed.labels == plain.labels
    expect changed.hierarchy == plain.hierarchy
  }
}

test "a curly quote that's added anywhere is refused, unless it's in quotes or a comment" {
  quote = each("“", "”", "„")
  for at in 0..=every_statement.size {
    lines = every_statement[..at].split('\n').list()
    start = lines.last() else never
    is_allowed = start.has('#') or start.count("\"") % 2 == 1

    _ = parse(every_statement[..at] + quote + every_statement[at..]) catch bad {
      expect not is_allowed
        and bad.line == lines.size
        and bad.message.contains("use straight quotes")
      continue
    }

    expect is_allowed
  }
}
