// Finds which of a plan's streets a piece names.

import ./numerals { Number }
import ./readings { is_near }
import ./regions { Span }
import ./spelling

// The number of every street that the plan doesn't name.
const unnamed_street = 0

pub data Street { number: Number, loose_key: Text }

// What a piece with some loose key is taken for, if its own key isn't one of the plan's.
type Near = only(Number) | several

pub type Streets { pub readonly by_key: Map<Text, Street>, by_loose_key: Map<Text, Near> }
  claim every loose_key: Text { is_true_of(@by_loose_key.get(loose_key), loose_key, @by_key) }

spec fn is_true_of(near: Near?, loose_key: Text, streets: Map<Text, Street>) -> Bool {
  match near {
    none => not readings.has_near(streets, loose_key)
    some(:several) => readings.has_several_near(streets, loose_key)
    some(:only(number)) => not readings.has_several_near(streets, loose_key) and any key: Text {
      is_near(streets, key, loose_key) and streets.get(key)?.number == number
    }
  }
}

pub fn Streets.new(numbers: Map<Text, Number>) -> Streets {
  claim every key: Text { result.by_key.get(key)?.number == numbers.get(key) }
  claim every key, street in result.by_key { street.loose_key == spelling.loose_key(key) }

  var by_key = Map<Text, Street>(), by_loose_key = Map<Text, Near>()
  for key, number in numbers {
    loose_key = spelling.loose_key(key)
    by_loose_key[loose_key] = if by_loose_key.has(loose_key) { :several } else { :only(number) }
    by_key[key] = Street { number, loose_key }
  }

  Streets { by_key, by_loose_key }
}

// Returns the streets that a piece with this key can be for.
pub fn Streets.named(self, key: Str) -> Span {
  spec loose_key = spelling.loose_key(key)
  claim every street: Number {
    result.has(street) == readings.can_be_street(key, loose_key, @by_key, street)
  }

  claim (result == regions.all_numbers) == readings.is_street_unread(key, loose_key, @by_key)

  if key.is_empty() { return regions.all_numbers }
  if @by_key.get(key) is some(street) { return Span.only(street.number) }

  match @by_loose_key.get(spelling.loose_key(key)) {
    none => Span.only(unnamed_street)
    some(:only(number)) => Span.only(number)
    some(:several) => regions.all_numbers
  }
}
