fn characters_with(property: Str) -> List<Char> { marks.characters_with(property) else never }

fn name_of(text: Str) -> Name { Name.of(text.char_list()) }

test "case and spacing don't make another street" {
  expect name_of(" MILL   lane ") == name_of("Mill Lane")
  expect name_of("RUE ÉMILE") == name_of("rue émile")
  expect name_of("Mill Lane").key != name_of("Mill Ln").key
}

test "no invisible character changes a street, wherever it is" {
  for c in characters_with("Default_Ignorable_Code_Point") {
    for name in ["{c}Rue Émile", "Rue {c} Émile", "Rue E{c}\u{301}mile", "Rue Émile {c}"] {
      expect name_of(name) == name_of("Rue Émile") and not is_unread(name.char_list())
    }

    expect is_unread([c])
  }
}

test "every letter is the same street in either case, by Unicode's rules or by Turkish ones" {
  for c in characters_with("Cased") {
    // An accent may or may not combine with the letter, depending on its case.
    for name in ["{c}", unicode.nfd("{c}\u{301}")] {
      turkish_upper = unicode.upper(name.replace("i", "İ"))
      turkish_lower = unicode.lower(name.replace("İ", "i").replace("I", "ı"))
      for other in [unicode.upper(name), unicode.lower(name), turkish_upper, turkish_lower] {
        expect name_of(other) == name_of(name)
      }
    }
  }
}

fn visible_words(name: Str) -> Text {
  visible = Text.from_chars(name.chars.filter(c => not unicode.is_default_ignorable(c)))
  unicode.words(visible).join(" ")
}

// The model works on whole texts, and leaves folding and the order of marks to the library.
fn plain_key(name: Str) -> Text {
  var plain = "", is_on_i = false
  for c in unicode.nfd(visible_words(name)).chars {
    if unicode.category(c) != :nonspacing_mark { is_on_i = c is 'I' | 'i' | 'ı' }
    if is_on_i and c == '\u{307}' { continue }
    plain.push_char(if c == 'ı' { 'i' } else { c })
  }

  unicode.name_key(plain)
}

fn plain_loose_key(name: Str) -> List<Char> {
  var loose = "", is_on_latin = false
  for c in unicode.nfd(visible_words(name)).chars {
    is_mark = unicode.category(c) == :nonspacing_mark
    folded = unicode.fold_full("{c}").chars.last() else never
    if not is_mark { is_on_latin = unicode.script(folded) == :latin }
    if is_mark and is_on_latin and c != '\u{345}' { continue }
    if c is not ' ' | '.' | '-' | '\u{2010}' | '\u{2011}' | '\'' | '’' { loose.push_char(c) }
  }

  loose = unicode.nfd(unicode.name_key(loose))
  for pair in ["ıi", "łl", "øo", "đd", "ħh", "ŧt"] { loose = loose.replace(pair[..2], pair[2..]) }
  loose.char_list()
}

fn expect_plain_keys(text: Str) {
  name = name_of(text)
  expect name.text() == plain_key(text) and name.loose_key == plain_loose_key(text)
}

test "every character gives the keys that the model does" {
  set_time_limit(120s)
  letters_and_digits = Set.of(characters_with("L") + characters_with("N"))
  for code in 0..0x110000 {
    c = Char.of(u32(code)) else continue
    if unicode.category(c) is :private_use | :unassigned { continue }

    expect_plain_keys("{c}i{c}α{c}\u{316}\u{301}")
    is_damaged = c == '\u{fffd}' or (unicode.category(c) == :control and not c.is_space())
    is_blank = plain_key("{c}").is_empty() or not letters_and_digits.has(c)
    expect is_unread([c]) == is_blank and is_unread(['-', c, '/']) == is_blank
    expect is_unread(['a', c]) == is_damaged
  }
}

// These fold, sort or vanish in each of the ways that a character can.
const awkward: List<Char> =
  "aIıİßﬁŉệǿ .\u{ad}\u{a0}αιᾳᾄйא각\u{301}\u{307}\u{323}\u{345}\u{5b4}\u{5bc}\u{f73}".char_list()

test "any mix of awkward characters gives the keys that the model does" (picks: List<u8>) {
  text = Text.from_chars(picks.map(pick => awkward[pick % awkward.size]))
  expect_plain_keys(text)
}

test "marks are put in order once a full stop between them is left out" {
  expect name_of("ב\u{5bc}.\u{5b8}").loose_key == name_of("ב\u{5b8}\u{5bc}").loose_key
}
