// The streets that a piece can be for.

import ./numerals { Number }
import ./regions { Span }

// The streets in `span`, or just those of them that are listed. The list can be long, so the copies
// that a search makes all share it.
pub type StreetSet { pub readonly span: Span, listed: Frozen<List<Number>>? = none }
  claim if @listed is some(numbers) { numbers.value.is_sorted() }

pub fn StreetSet.all() -> StreetSet { StreetSet { span: regions.all_numbers } }

pub fn StreetSet.only(street: Number) -> StreetSet { StreetSet { span: Span.only(street) } }

// Two sets that are made here are equal if they have the same streets.
pub fn StreetSet.of(take streets: List<Number>) -> StreetSet {
  claim every street: Number { result.has(street) == (old streets).has(street) }

  streets.sort_by_int(street => street)
  streets.dedup()
  low = streets.first() else return StreetSet { span: regions.no_numbers }
  StreetSet { span: Span { low, high: streets[streets.size - 1] }, listed: Frozen.of(streets) }
}

pub spec fn StreetSet.has(self, street: Number) -> Bool {
  @span.has(street) and if @listed is some(numbers) { numbers.value.has(street) } else { true }
}

pub fn StreetSet.within(self, span: Span) -> StreetSet {
  claim every street: Number { result.has(street) == (@has(street) and span.has(street)) }

  StreetSet { ..self, span: @span.meet(span) }
}

// Returns the lowest of the streets that are in `span`.
pub fn StreetSet.first_in(self, span: Span) -> Number? {
  claim if result is some(first) { @has(first) and span.has(first) }
  claim every street: Number {
    if @has(street) and span.has(street) { result is some(first) and first <= street }
  }

  shared = @span.meet(span)
  if shared.is_empty() { return none }

  numbers = @listed else return shared.low
  first = try numbers.value.get(numbers.value.partition_point(street => street < shared.low))
  if first <= shared.high { first } else { none }
}
