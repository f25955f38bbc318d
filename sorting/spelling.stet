// How postal codes and street names are written, in a plan and on a piece alike.

import unicode
import ./numerals { Digit, Digits, Number, code_radix, max_code_size }

// The characters that each place of a postal code may have.
pub type Format { pub readonly places: List<Digits> }

// Reads a format such as A9A9A9, where 9 stands for a digit, A for a letter and X for either.
pub fn Format.parse(text: Str) -> Format? {
  if not 1 <= text.size <= max_code_size { return none }

  var places = List<Digits>()
  for symbol in text.bytes {
    places.push(match symbol {
      '9' => numerals.decimal_digits
      'A' => numerals.letters
      'X' => numerals.all_digits
      else => return none
    })
  }

  Format { places }
}

// Returns none unless the code fits the format.
pub fn Format.parse_code(self, text: Str) -> Number? {
  if text.size != @places.size { return none }

  for at, byte in text.bytes {
    if not @places[at].has(try digit_of(byte)) { return none }
  }

  Number.of(try text.parse_digits(code_radix))
}

pub fn Format.code_text(self, code: Number) -> Text {
  code.to_radix(code_radix, @places.size).upper_ascii()
}

pub fn digit_of(byte: u8) -> Digit? {
  match byte {
    '0'..='9' => byte - '0'
    'A'..='Z' => byte - 'A' + 10
    'a'..='z' => byte - 'a' + 10
    else => none
  }
}

// Two spellings name the same street if they only differ in case or spacing.
pub fn street_key(name: Str) -> Text { unicode.name_key(name.words().list().join(" ")) }
