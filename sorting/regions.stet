// Sets of addresses that a plan can name: a range of codes, streets and houses, on one or both
// sides of the street.

import ./numerals { Number }

// One whole address. The plan gives each street a number. No region looks at the suffix, so 12A
// goes wherever 12 does.
pub data Point { code: Number, street: Number, house: Number, has_suffix: Bool = false }

// The numbers from `low` to `high`, including both. It's empty if `low` is the greater.
pub data Span { low: Number, high: Number }

// `sides` holds the remainders that a house number may leave when it's divided by 2.
pub data Region { codes: Span, streets: Span, houses: Span, sides: Span }

pub const all_numbers = Span { low: 0, high: numerals.max_number }
pub const even_side = Span { low: 0, high: 0 }
pub const odd_side = Span { low: 1, high: 1 }
pub const both_sides = Span { low: 0, high: 1 }

// With these ends, the hull of this and another span is just that span.
pub const no_numbers = Span { low: numerals.max_number, high: 0 }

pub const nowhere = Region {
  codes: no_numbers,
  streets: no_numbers,
  houses: no_numbers,
  sides: no_numbers,
}

pub fn Span.only(number: Number) -> Span { Span { low: number, high: number } }

pub fn Span.has(self, number: Int) -> Bool { @low <= number <= @high }

pub fn Span.is_empty(self) -> Bool { @low > @high }

spec fn Span.contains(self, other: Span) -> Bool { @low <= other.low and other.high <= @high }

pub fn Span.meet(self, other: Span) -> Span {
  Span { low: max(@low, other.low), high: min(@high, other.high) }
}

pub fn Span.hull(self, other: Span) -> Span {
  Span { low: min(@low, other.low), high: max(@high, other.high) }
}

fn Span.below(self, hole: Span) -> Span {
  if hole.low == 0 { no_numbers } else { Span { low: @low, high: min(@high, hole.low - 1) } }
}

pub fn Span.above(self, hole: Span) -> Span {
  if hole.high >= @high { no_numbers } else { Span { low: max(@low, hole.high + 1), high: @high } }
}

pub fn Region.only(point: Point) -> Region {
  claim every other: Point {
    result.has(other) == (Point { ..other, has_suffix: point.has_suffix } == point)
  }

  Region {
    codes: Span.only(point.code),
    streets: Span.only(point.street),
    houses: Span.only(point.house),
    sides: both_sides,
  }
}

pub fn Region.has(self, point: Point) -> Bool {
  // Ranges include both ends. This is spelled out because other claims take it as their definition.
  claim result
    == (@codes.low <= point.code <= @codes.high
      and @streets.low <= point.street <= @streets.high
      and @houses.low <= point.house <= @houses.high
      and @sides.low <= point.house % 2 <= @sides.high)

  @codes.has(point.code)
    and @streets.has(point.street)
    and @houses.has(point.house)
    and @sides.has(point.house % 2)
}

// Returns the addresses that are in both regions.
pub fn Region.meet(self, other: Region) -> Region {
  claim every point: Point { result.has(point) == (@has(point) and other.has(point)) }

  Region {
    codes: @codes.meet(other.codes),
    streets: @streets.meet(other.streets),
    houses: @houses.meet(other.houses),
    sides: @sides.meet(other.sides),
  }
}

pub fn Region.overlaps(self, other: Region) -> Bool { @meet(other).first() is not none }

pub spec fn Region.contains(self, other: Region) -> Bool {
  @codes.contains(other.codes)
    and @streets.contains(other.streets)
    and @houses.contains(other.houses)
    and @sides.contains(other.sides)
}

// Returns the smallest region that holds both.
pub fn Region.hull(self, other: Region) -> Region {
  claim result.contains(self) and result.contains(other)

  Region {
    codes: @codes.hull(other.codes),
    streets: @streets.hull(other.streets),
    houses: @houses.hull(other.houses),
    sides: @sides.hull(other.sides),
  }
}

// Returns the region's lowest address, or none if it's empty.
pub fn Region.first(self) -> Point? {
  claim if result is some(point) { @has(point) }
  claim if result is none {
    every point: Point { not @has(point) }
  }

  if @codes.is_empty() or @streets.is_empty() { return none }

  house = if @sides.has(@houses.low % 2) { @houses.low } else { @houses.low + 1 }
  if house > @houses.high or not @sides.has(house % 2) { return none }
  Point { code: @codes.low, street: @streets.low, house }
}

spec fn Span.length(self) -> Int { max(@high - @low + 1, 0) }

// A measure of a region's size, which falls whenever a part of it is cut off.
pub spec fn Region.girth(self) -> Int {
  claim result >= 0

  @codes.length() + @streets.length() + @houses.length() + @sides.length()
}

// Cuts `hole` out of the region, and returns what's left as separate pieces, some of them empty.
pub fn Region.without(self, hole: Region) -> [Region; 8] {
  claim every point: Point {
    result.any(piece => piece.has(point)) == (@has(point) and not hole.has(point))
  }

  claim if any point: Point { @has(point) and hole.has(point) } {
    every piece in result { piece.girth() < @girth() }
  }

  same_codes = Region { ..self, codes: @codes.meet(hole.codes) }
  same_streets = Region { ..same_codes, streets: @streets.meet(hole.streets) }
  same_houses = Region { ..same_streets, houses: @houses.meet(hole.houses) }
  [
    Region { ..self, codes: @codes.below(hole.codes) },
    Region { ..self, codes: @codes.above(hole.codes) },
    Region { ..same_codes, streets: @streets.below(hole.streets) },
    Region { ..same_codes, streets: @streets.above(hole.streets) },
    Region { ..same_streets, houses: @houses.below(hole.houses) },
    Region { ..same_streets, houses: @houses.above(hole.houses) },
    Region { ..same_houses, sides: @sides.below(hole.sides) },
    Region { ..same_houses, sides: @sides.above(hole.sides) },
  ]
}
