// How postal codes and house numbers are written, both in a plan and on a piece.

import ./numerals {
  Digit, Digits, Number, code_radix, house_radix, max_code_size, max_house_size, has_reading,
  has_house_reading,
}
import ./readings

// The characters that each place of a postal code may have.
pub type Format { pub readonly places: List<Digits> } where places.size <= max_code_size

// Reads a format such as A9A9A9, where 9 stands for a digit, A for a letter and X for either.
pub fn Format.parse(text: Str) -> Format? {
  claim (result is not none)
    == (1 <= text.size <= 12 and every symbol in text.bytes { symbol is '9' | 'A' | 'X' })
  claim if result is some(format) {
    format.places.size == text.size and every at, place in format.places {
      every digit: Digit { place.has(digit) == readings.allows(text[at], digit) }
    }
  }

  if not 1 <= text.size <= max_code_size { return none }

  var places = List<Digits>()
  for symbol in text.bytes {
    places.push(match symbol {
      '9' => numerals.decimal_digits
      'A' => numerals.letters
      'X' => numerals.all_digits
      else => return none
    })
  }

  Format { places }
}

// Returns none unless the code fits the format.
pub fn Format.parse_code(self, text: Str) -> Number? {
  // A code in the plan has the same number as when it's read from a piece.
  claim if result is some(code) {
    text.size == @places.size
      and readings.is_written(text, code_radix, code)
      and readings.fits_format(@places, code)
  } by {
    if result is some(code) { readings.written_as_parsed(text, code_radix, code) }
  }

  if text.size != @places.size { return none }

  for at, byte in text.bytes {
    if not @places[at].has(try digit_of(byte)) { return none }
  }

  Number.of(try text.parse_digits(code_radix))
}

pub fn Format.code_text(self, code: Number) -> Text {
  code.to_radix(code_radix, @places.size).upper_ascii()
}

// Returns what each place of a scanned code may be. A code of the wrong length has no readings.
pub fn Format.code_candidates(self, characters: [[u8]]) -> List<Digits> {
  claim result.size <= max_code_size
  claim every code: Number {
    has_reading(result, code_radix, code) == readings.can_be_code(characters, @places, code)
  } by {
    numerals.reading_by_place(result, code_radix, code)
  }

  if characters.is_empty() { return @places }
  if characters.size != @places.size { return [numerals.no_digits] }
  List.filled_by(@places.size, at => candidates_of(characters[at], @places[at]))
}

// Returns what each place of a scanned house number may be. Leading zeros don't count, so the
// longest number with every digit unread stands for a number of any length.
pub fn house_candidates(characters: [[u8]]) -> List<Digits> {
  claim 1 <= result.size <= max_house_size + 1
  claim if characters.is_empty() {
    result.size == max_house_size and every place in result { place == numerals.decimal_digits }
  }

  claim every house: Number, has_suffix: Bool {
    has_house_reading(result, house, has_suffix)
      == readings.can_be_house(characters, house, has_suffix)
  } by {
    numerals.reading_by_place(result, house_radix, house)
    numerals.reading_by_place(result[..result.size - 1], house_radix, house)
  }

  if characters.is_empty() { return List.filled(max_house_size, numerals.decimal_digits) }
  if characters.size > max_house_size + 1 { return [numerals.no_digits] }
  List.filled_by(characters.size, at => house_place(characters[at], at, at == characters.size - 1))
}

// Only the last of several places can be a suffix, and nothing else can follow the longest number.
fn house_place(bytes: [u8], at: Int, is_last: Bool) -> Digits {
  claim every digit in 0..10 {
    result.has(digit)
      == (at < max_house_size
        and (readings.offers(bytes, digit)
          or (is_last and at > 0 and readings.offers_lookalike(bytes, digit))))
  }

  claim result.has(numerals.suffix) == (is_last and at > 0 and readings.offers_letter(bytes))

  allowed = if at < max_house_size { numerals.decimal_digits } else { numerals.no_digits }
  digits = candidates_of(bytes, allowed)
  has_letter = not candidates_of(bytes, numerals.letters).list().is_empty()
  if is_last and at > 0 and has_letter {
    digits.union(lookalikes_of(bytes).meet(allowed)).union(Digits.only(numerals.suffix))
  } else {
    digits
  }
}

// Returns the digits that may have been misread as one of these letters.
fn lookalikes_of(bytes: [u8]) -> Digits {
  claim every digit: Digit { result.has(digit) == readings.offers_lookalike(bytes, digit) }

  var found = numerals.no_digits
  if bytes.any(byte => byte is 'O' | 'o') { found = found.union(Digits.only(0)) }
  if bytes.any(byte => byte is 'I' | 'i' | 'L' | 'l') { found = found.union(Digits.only(1)) }
  found
}

// Returns the allowed digits that are among the scanner's candidates, or all of them if it has
// none.
fn candidates_of(bytes: [u8], allowed: Digits) -> Digits {
  claim every digit: Digit {
    result.has(digit) == (allowed.has(digit) and readings.offers(bytes, digit))
  }

  if bytes.is_empty() { return allowed }

  var offered = numerals.no_digits
  for at, byte in bytes {
    invariant every digit: Digit {
      offered.has(digit) == any seen in bytes[..at] { readings.stands_for(seen, digit) }
    }

    if digit_of(byte) is some(digit) { offered = offered.union(Digits.only(digit)) }
  }

  offered.meet(allowed)
}

fn digit_of(byte: u8) -> Digit? {
  claim every digit: Digit { (result == digit) == readings.stands_for(byte, digit) }

  match byte {
    '0'..='9' => byte - '0'
    'A'..='Z' => byte - 'A' + 10
    'a'..='z' => byte - 'a' + 10
    else => none
  }
}
