// A number whose digits each have several candidates. Its readings can be too many to list, so
// they're only ever searched by range.

// Postal codes are numbers in base 36, whose digits are 0 to 9 and then A to Z.
pub const code_radix = 36
pub const house_radix = 10

// These are the longest that fit in a Number.
pub const max_code_size = 12
pub const max_house_size = 18
pub const max_number = 5_000_000_000_000_000_000

// In the last place of a house number, this digit stands for all the letters.
pub const suffix = 10

pub type Radix = Int where 2 <= it <= 36
pub type Digit = Int where 0 <= it < 36
pub type Number = Int where 0 <= it <= max_number

// A set of digits, with a bit for each.
pub data Digits { bits: u64 }

pub const no_digits = Digits { bits: 0 }
pub const decimal_digits = Digits { bits: 0x3ff }
pub const letters = Digits { bits: 0xf_ffff_fc00 }
pub const all_digits = Digits { bits: 0xf_ffff_ffff }
pub const even_digits = Digits { bits: 0x155 }
pub const odd_digits = Digits { bits: 0x2aa }

pub fn Digits.only(digit: Digit) -> Digits {
  claim every other: Digit { result.has(other) == (other == digit) }

  Digits { bits: u64(1) << digit }
}

pub fn Digits.has(self, digit: Digit) -> Bool { ((@bits >> digit) & 1) == 1 }

pub spec fn Digits.is_within(self, other: Digits) -> Bool {
  every digit: Digit {
    if @has(digit) { other.has(digit) }
  }
}

pub spec fn Digits.is_certain(self) -> Bool {
  every a: Digit, b: Digit {
    if @has(a) and @has(b) { a == b }
  }
}

pub fn Digits.has_several(self) -> Bool {
  claim result or @is_certain()

  @bits.count_ones() > 1
}

pub fn Digits.union(self, other: Digits) -> Digits {
  claim every digit: Digit { result.has(digit) == (@has(digit) or other.has(digit)) }

  Digits { bits: @bits | other.bits }
}

pub fn Digits.meet(self, other: Digits) -> Digits {
  claim every digit: Digit { result.has(digit) == (@has(digit) and other.has(digit)) }

  Digits { bits: @bits & other.bits }
}

pub fn Digits.list(self) -> List<Digit> {
  claim result.size <= 36 and every digit: Digit { result.has(digit) == @has(digit) }

  var found = List<Digit>()
  for digit in 0..36 {
    if @has(digit) { found.push(digit) }
  }

  found
}

// Returns the lowest digit of the set in from..radix.
fn Digits.first_from(self, from: Digit, radix: Radix) -> Digit? {
  claim if result is some(digit) { from <= digit < radix and @has(digit) }
  claim every other: Digit {
    if from <= other < radix and @has(other) { result is some(digit) and digit <= other }
  }

  digit = from + (@bits >> from).trailing_zeros()
  if digit < radix { digit } else { none }
}

// Whether choosing one candidate for each place can give `number`. Leading zeros are allowed.
pub spec fn has_reading(places: [Digits], radix: Radix, number: Int) -> Bool {
  decreases places.size

  last = places.last() else return number == 0
  number >= 0
    and last.has(number % radix)
    and has_reading(places[..places.size - 1], radix, number / radix)
}

// The last `size` digits of a number, from left to right.
pub spec fn digits_of(number: Int, radix: Radix, size: Int) -> [Digit] {
  decreases size
  claim result.size == max(size, 0)
  claim every digit in result { digit < radix }

  if size <= 0 { return [] }
  digits_of(number.floor_div(radix), radix, size - 1) + [number.floor_mod(radix)]
}

pub proof fn reading_by_place(places: [Digits], radix: Radix, number: Int) {
  decreases places.size
  claim has_reading(places, radix, number)
    == (0 <= number < radix.power(places.size)
      and every at, digit in digits_of(number, radix, places.size) { places[at].has(digit) })

  if places.size > 0 and number >= 0 {
    reading_by_place(places[..places.size - 1], radix, number / radix)
  }
}

// Whether choosing one candidate for each place can give this house number, and then its suffix.
pub spec fn has_house_reading(places: [Digits], house: Int, has_suffix: Bool) -> Bool {
  if not has_suffix { return has_reading(places, house_radix, house) }
  places.size >= 2
    and places[places.size - 1].has(suffix)
    and has_reading(places[..places.size - 1], house_radix, house)
}

pub proof fn certain_places_have_one_reading(places: [Digits], radix: Radix, a: Int, b: Int) {
  decreases places.size
  require every place in places { place.is_certain() }
  claim if has_reading(places, radix, a) and has_reading(places, radix, b) { a == b }

  if places.size > 0 and a >= 0 and b >= 0 {
    certain_places_have_one_reading(places[..places.size - 1], radix, a / radix, b / radix)
  }
}

pub proof fn unread_places_have_every_reading(places: [Digits], number: Int) {
  require every place in places { place == decimal_digits }
  claim has_reading(places, house_radix, number) == (0 <= number < 10.power(places.size))
}

// Returns the lowest reading in low..=high whose last digit is one of `endings`. A numeral with no
// places reads as 0, whatever the endings are.
pub fn first_reading(
  places: [Digits],
  radix: Radix,
  low: Number,
  high: Number,
  endings: Digits = all_digits,
) -> Number? {
  require places.size <= max_house_size + 1
  decreases places.size
  claim if result is some(found) {
    low <= found <= high
      and has_reading(places, radix, found)
      and (places.is_empty() or endings.has(found % radix))
  }

  claim every other: Number {
    if low <= other <= high and has_reading(places, radix, other) and endings.has(other % radix) {
      result is some(found) and found <= other
    }
  }

  last = places.last() else return if low == 0 { 0 } else { none }
  candidates = last.meet(endings)
  lowest = try candidates.first_from(0, radix)

  // The places before the last can stay as they are in `low`, unless the last has to carry.
  without_carry = candidates.first_from(low % radix, radix)
  lowest_prefix = low / radix + if without_carry is none { 1 } else { 0 }
  prefix = try first_reading(places[..places.size - 1], radix, lowest_prefix, high / radix)
  digit = if prefix == low / radix and without_carry is some(kept) { kept } else { lowest }
  found = prefix * radix + digit
  if found <= high { found } else { none }
}
