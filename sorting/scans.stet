// All the readings of one address.

import ./numerals { Digits, code_radix, house_radix, spells }
import ./regions { Point, Region, Span }

pub data Scan { code: List<Digits>, streets: Span, house: List<Digits> }
  where code.size <= numerals.max_code_size and 1 <= house.size <= numerals.max_house_size

pub spec fn Scan.reads(self, point: Point) -> Bool {
  spells(@code, code_radix, point.code)
    and @streets.has(point.street)
    and spells(@house, house_radix, point.house)
}

pub fn Scan.on(self, streets: Span) -> Scan { Scan { ..self, streets } }

// Returns one of the readings that are in the region, if there are any.
pub fn Scan.reading_in(self, region: Region) -> Point? {
  claim if result is some(point) { @reads(point) and region.has(point) }
  claim if result is none {
    every point: Point { not (@reads(point) and region.has(point)) }
  }

  streets = @streets.meet(region.streets)
  if streets.is_empty() { return none }

  code = try numerals.first_reading(@code, code_radix, region.codes.low, region.codes.high)
  house = try numerals.first_reading(
    @house,
    house_radix,
    region.houses.low,
    region.houses.high,
    endings_on(region.sides),
  )
  Point { code, street: streets.low, house }
}

// Returns the digits that end the house numbers on these sides of a street.
fn endings_on(sides: Span) -> Digits {
  claim every digit in 0..10 { result.has(digit) == sides.has(digit % 2) }

  even = if sides.has(0) { numerals.even_digits } else { numerals.no_digits }
  odd = if sides.has(1) { numerals.odd_digits } else { numerals.no_digits }
  even.union(odd)
}
