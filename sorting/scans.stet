// All the readings of one address.

import ./numerals {
  Digit, Digits, Number, code_radix, digits_of, house_radix, has_reading, has_house_reading, suffix,
}
import ./regions { Point, Region, Span }
import ./street_sets { StreetSet }

// A house number may have one more place than it has digits, for a suffix.
pub data Scan { code: List<Digits>, streets: StreetSet, house: List<Digits> }
  where code.size <= numerals.max_code_size and 1 <= house.size <= numerals.max_house_size + 1

pub spec fn Scan.reads(self, point: Point) -> Bool {
  has_reading(@code, code_radix, point.code)
    and @streets.has(point.street)
    and has_house_reading(@house, point.house, point.has_suffix)
}

pub spec fn Scan.code_of(self, point: Point) -> [Digit] {
  digits_of(point.code, code_radix, @code.size)
}

pub spec fn Scan.house_of(self, point: Point) -> [Digit] {
  if not point.has_suffix { return digits_of(point.house, house_radix, @house.size) }
  digits_of(point.house, house_radix, @house.size - 1) + [suffix]
}

pub proof fn Scan.reads_by_place(self, point: Point) {
  claim @reads(point)
    == (@streets.has(point.street)
      and point.code < code_radix.power(@code.size)
      and point.house < house_radix.power(@house.size - Int(point.has_suffix))
      and (@house.size >= 2 or not point.has_suffix)
      and (every at, digit in @code_of(point) { @code[at].has(digit) })
      and every at, digit in @house_of(point) { @house[at].has(digit) })

  // The same fact gives the code and the house number.
  numerals.reading_by_place(@code, code_radix, point.code)
  numerals.reading_by_place(@house, house_radix, point.house)
  numerals.reading_by_place(@house[..@house.size - 1], house_radix, point.house)
}

// Whether this is `other` with some of its candidates ruled out.
pub spec fn Scan.narrows(self, other: Scan) -> Bool {
  @streets == other.streets
    and @code.size == other.code.size
    and @house.size == other.house.size
    and (every at, place in @code { place.is_within(other.code[at]) })
    and every at, place in @house { place.is_within(other.house[at]) }
}

pub proof fn Scan.narrower_reads_less(self, other: Scan) {
  require @narrows(other)
  claim every point: Point {
    if @reads(point) { other.reads(point) }
  } by {
    @reads_by_place(point)
  }
}

pub spec fn Scan.is_house_unread(self) -> Bool {
  @house.size == numerals.max_house_size
    and every place in @house { place == numerals.decimal_digits }
}

pub fn Scan.on(self, streets: Span) -> Scan { Scan { ..self, streets: @streets.within(streets) } }

// Returns one of the readings that are in the region, if there are any.
pub fn Scan.reading_in(self, region: Region) -> Point? {
  claim if result is some(point) { @reads(point) and region.has(point) }
  claim if result is none {
    every point: Point { not (@reads(point) and region.has(point)) }
  }

  street = try @streets.first_in(region.streets)
  code = try numerals.first_reading(@code, code_radix, region.codes.low, region.codes.high)
  if first_house(@house, region) is some(house) { return Point { code, street, house } }

  last = @house.size - 1
  if last == 0 or not @house[last].has(suffix) { return none }
  house = try first_house(@house[..last], region)
  Point { code, street, house, has_suffix: true }
}

fn first_house(places: [Digits], region: Region) -> Number? {
  require places.size <= numerals.max_house_size + 1

  Span { low, high } = region.houses
  numerals.first_reading(places, house_radix, low, high, endings_on(region.sides))
}

// Returns the digits that end the house numbers on these sides of a street.
fn endings_on(sides: Span) -> Digits {
  claim every digit in 0..10 { result.has(digit) == sides.has(digit % 2) }

  even = if sides.has(0) { numerals.even_digits } else { numerals.no_digits }
  odd = if sides.has(1) { numerals.odd_digits } else { numerals.no_digits }
  even.union(odd)
}
