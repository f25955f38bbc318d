// What a scanner's candidates can mean, in the words of README.md and NOTES.md. The claims on
// sorting rest on this file, so it must never call the code that reads candidates.

import ./letters
import ./marks { Chars }
import ./names { Name, key_of, loose_key_of }
import ./numerals { Digits, Number, Radix, digits_of }
import ./places { Place }

const upper_case = "0123456789ABCDEFGHIJKLMNOPQRSTUVWXYZ"
const lower_case = "0123456789abcdefghijklmnopqrstuvwxyz"

// An address as it was scanned, with its street's characters decoded.
pub spec data Piece { code: [[u8]], name: [Char], places: [Place], house: [[u8]] }

pub spec fn stands_for(byte: u8, digit: Int) -> Bool {
  0 <= digit < 36 and (byte == upper_case[digit] or byte == lower_case[digit])
}

// A character with no candidates wasn't read, and so could be anything.
pub spec fn offers(candidates: [u8], digit: Int) -> Bool {
  candidates.is_empty() or any byte in candidates { stands_for(byte, digit) }
}

// Whether `number` can be written with one candidate for each character.
pub spec fn can_write(characters: [[u8]], radix: Radix, number: Int) -> Bool {
  0 <= number < radix.power(characters.size)
    and every at, digit in digits_of(number, radix, characters.size) {
      offers(characters[at], digit)
    }
}

// Whether a format's symbol allows this digit in its place.
pub spec fn allows(symbol: u8, digit: Int) -> Bool {
  symbol == 'X' or (symbol == '9' and digit < 10) or (symbol == 'A' and digit >= 10)
}

pub spec fn fits_format(format: [Digits], code: Int) -> Bool {
  0 <= code < 36.power(format.size)
    and every at, digit in digits_of(code, 36, format.size) { format[at].has(digit) }
}

// Whether `text` is `number`, with a character for each digit.
pub spec fn is_written(text: [u8], radix: Radix, number: Int) -> Bool {
  0 <= number < radix.power(text.size)
    and every at, digit in digits_of(number, radix, text.size) { stands_for(text[at], digit) }
}

pub spec fn can_be_code(characters: [[u8]], format: [Digits], code: Int) -> Bool {
  fits_format(format, code)
    and (characters.is_empty()
      or (characters.size == format.size and can_write(characters, 36, code)))
}

pub spec fn is_unread(spelling: [Char]) -> Bool {
  (every c in spelling { letters.is_blank(c) }) or any c in spelling { letters.is_damaged(c) }
}

pub spec fn matches_loosely(name: Name, spelling: [Char]) -> Bool {
  name.loose_key == loose_key_of(spelling)
}

pub spec fn is_same(name: Name, spelling: [Char]) -> Bool {
  matches_loosely(name, spelling) and name.key == key_of(spelling)
}

// Whether a name that's read in full stands for this street. The streets that the plan doesn't name
// all have the number 0.
pub spec fn means(spelling: [Char], streets: Map<Name, Number>, street: Int) -> Bool {
  if is_unread(spelling) { return true }
  if any name, _ in streets { is_same(name, spelling) } {
    return any name, number in streets { is_same(name, spelling) and number == street }
  }

  if any name, _ in streets { matches_loosely(name, spelling) } {
    return any name, number in streets { matches_loosely(name, spelling) and number == street }
  }

  street == 0
}

pub spec fn can_hold(place: Place, c: Char) -> Bool {
  if place is :one_of(candidates) { candidates.has(c) } else { not letters.is_damaged(c) }
}

// Whether filling the places can give these characters. A gap takes any number of them.
pub spec fn spells(places: [Place], chars: [Char]) -> Bool {
  decreases places.size + chars.size

  if places.is_empty() { return chars.is_empty() }
  if places[0] == :gap and spells(places[1..], chars) { return true }
  not chars.is_empty()
    and can_hold(places[0], chars[0])
    and spells(if places[0] == :gap { places } else { places[1..] }, chars[1..])
}

pub spec fn has_unread_spelling(places: [Place]) -> Bool {
  any spelling: Chars { spells(places, spelling.chars) and is_unread(spelling.chars) }
}

pub spec fn can_mean(places: [Place], streets: Map<Name, Number>, street: Int) -> Bool {
  any spelling: Chars {
    spells(places, spelling.chars) and means(spelling.chars, streets, street)
  }
}

// Rule 7. One blank or damaged spelling stands for every street, so then they all do together.
pub spec fn can_be_street(piece: Piece, streets: Map<Name, Number>, street: Int) -> Bool {
  if piece.places.is_empty() { return means(piece.name, streets, street) }
  can_mean(piece.places, streets, street)
}

pub spec fn offers_letter(candidates: [u8]) -> Bool {
  any digit in 10..36 { offers(candidates, digit) }
}

// A scanner may take a 0 for an O, or a 1 for an I or an L.
pub spec fn offers_lookalike(candidates: [u8], digit: Int) -> Bool {
  any byte in candidates {
    (digit == 0 and byte is 'O' | 'o') or (digit == 1 and byte is 'I' | 'i' | 'L' | 'l')
  }
}

// A house number that's wholly unread can be any house, so a suffix would add no bin to it.
pub spec fn can_be_house(characters: [[u8]], house: Int, has_suffix: Bool) -> Bool {
  if characters.is_empty() { return 0 <= house < 10.power(18) and not has_suffix }

  last = characters.size - 1
  if not has_suffix {
    return characters.size <= 18
      and 0 <= house < 10.power(characters.size)
      and every at, digit in digits_of(house, 10, characters.size) {
        offers(characters[at], digit)
          or (0 < at == last and offers_lookalike(characters[at], digit))
      }
  }

  1 <= last <= 18 and can_write(characters[..last], 10, house) and offers_letter(characters[last])
}

// The standard library reads a number as this file does.
pub proof fn written_as_parsed(text: [u8], radix: Radix, number: Int) {
  decreases text.size
  claim is_written(text, radix, number)
    == (number == value_of_digits(text, radix) and every byte in text { digit_of(byte) < radix })

  if text.size > 0 {
    written_as_parsed(text[..text.size - 1], radix, number.floor_div(radix))
  }
}
