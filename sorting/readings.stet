// What a scanner's candidates can mean, in the words of README.md and NOTES.md. The claims on
// sorting rest on this file, so it must never call the code that reads candidates.

import ./numerals { Digits, Number, Radix, digits_of }

const upper_case = "0123456789ABCDEFGHIJKLMNOPQRSTUVWXYZ"
const lower_case = "0123456789abcdefghijklmnopqrstuvwxyz"

// An address as it was scanned, with its street's name in the form that's used for matching.
pub spec data Piece { code: [[u8]], street_key: Str, house: [[u8]] }

pub spec fn stands_for(byte: u8, digit: Int) -> Bool {
  0 <= digit < 36 and (byte == upper_case[digit] or byte == lower_case[digit])
}

// A character with no candidates wasn't read, and so could be anything.
pub spec fn offers(candidates: [u8], digit: Int) -> Bool {
  candidates.is_empty() or any byte in candidates { stands_for(byte, digit) }
}

// Whether `number` can be written with one candidate for each character.
pub spec fn can_write(characters: [[u8]], radix: Radix, number: Int) -> Bool {
  0 <= number < radix.power(characters.size)
    and every at, digit in digits_of(number, radix, characters.size) {
      offers(characters[at], digit)
    }
}

// Whether a format's symbol allows this digit in its place.
pub spec fn allows(symbol: u8, digit: Int) -> Bool {
  symbol == 'X' or (symbol == '9' and digit < 10) or (symbol == 'A' and digit >= 10)
}

pub spec fn fits_format(format: [Digits], code: Int) -> Bool {
  0 <= code < 36.power(format.size)
    and every at, digit in digits_of(code, 36, format.size) { format[at].has(digit) }
}

// Whether `text` is `number`, with a character for each digit.
pub spec fn is_written(text: [u8], radix: Radix, number: Int) -> Bool {
  0 <= number < radix.power(text.size)
    and every at, digit in digits_of(number, radix, text.size) { stands_for(text[at], digit) }
}

pub spec fn can_be_code(characters: [[u8]], format: [Digits], code: Int) -> Bool {
  fits_format(format, code)
    and (characters.is_empty()
      or (characters.size == format.size and can_write(characters, 36, code)))
}

// The streets that the plan doesn't name all have the number 0.
pub spec fn can_be_street(key: Str, streets: Map<Text, Number>, street: Int) -> Bool {
  key.is_empty() or street == (streets.get(key) else 0)
}

pub spec fn can_be_house(characters: [[u8]], house: Int) -> Bool {
  if characters.is_empty() { return 0 <= house < 10.power(18) }
  characters.size <= 18 and can_write(characters, 10, house)
}

// The standard library reads a number as this file does.
pub proof fn written_as_parsed(text: [u8], radix: Radix, number: Int) {
  decreases text.size
  claim is_written(text, radix, number)
    == (number == value_of_digits(text, radix) and every byte in text { digit_of(byte) < radix })

  if text.size > 0 {
    written_as_parsed(text[..text.size - 1], radix, number.floor_div(radix))
  }
}
