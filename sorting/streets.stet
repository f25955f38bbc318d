// Finds which of a plan's streets a piece names.

import ./numerals { Number }
import ./readings { is_near }
import ./spelling
import ./street_sets { StreetSet, unnamed_street }

pub data Street { number: Number, loose_key: Text }

pub type Streets { pub readonly by_key: Map<Text, Street>, by_loose_key: Map<Text, List<Number>> }
  claim every loose_key: Text { is_true_of(@by_loose_key.get(loose_key), loose_key, @by_key) }

spec fn is_true_of(near: read List<Number>?, loose_key: Text, streets: Map<Text, Street>) -> Bool {
  numbers = near else return not readings.has_near(streets, loose_key)
  readings.has_near(streets, loose_key) and every number: Number {
    numbers.has(number) == any key: Text {
      is_near(streets, key, loose_key) and streets.get(key)?.number == number
    }
  }
}

pub fn Streets.new(numbers: Map<Text, Number>) -> Streets {
  claim every key: Text { result.by_key.get(key)?.number == numbers.get(key) }
  claim every key, street in result.by_key { street.loose_key == spelling.loose_key(key) }

  var by_key = Map<Text, Street>(), by_loose_key = Map<Text, List<Number>>()
  for key, number in numbers {
    loose_key = spelling.loose_key(key)
    by_loose_key.get_or_insert(loose_key, []).push(number)
    by_key[key] = Street { number, loose_key }
  }

  Streets { by_key, by_loose_key }
}

// Returns the streets that a piece with this key can be for.
pub fn Streets.named(self, key: Str) -> StreetSet {
  spec loose_key = spelling.loose_key(key)
  claim every street: Number {
    result.has(street) == readings.can_be_street(key, loose_key, @by_key, street)
  }

  if key.is_empty() { return StreetSet.all() }
  if @by_key.get(key) is some(street) { return StreetSet.only(street.number) }

  near = @by_loose_key.get(spelling.loose_key(key)) else return StreetSet.only(unnamed_street)
  StreetSet.of(near)
}
