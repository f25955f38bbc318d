// The numbers that routes and searches know a plan's streets by.
//
// A plan keeps its names in a map, in the order that it meets them. Each name's own number is its
// position there, counting from 1, and an alias is later given its street's number instead.

import ./names { Name }
import ./numerals { Number }

// The number of every street that the plan doesn't name.
pub const unnamed_street = 0

const first_street = 1

// The claims check the code below against this, so it doesn't share `first_street`.
pub spec fn own_number(at: Int) -> Int { at + 1 }

// Returns the name's number, and gives it the next one if it's new.
pub fn number_for(edit streets: Map<Name, Number>, name: Name) -> Number {
  streets.get_or_insert(name, first_street + streets.size)
}

// Returns the name whose own number this is.
pub fn name_of(streets: Map<Name, Number>, street: Number) -> read Name? {
  at = street - first_street
  if 0 <= at < streets.size { streets.key_at(at) } else { none }
}

// Returns the number that a name has now, given its own. They only differ if it's an alias.
pub fn current_number(streets: Map<Name, Number>, own: Number) -> Number {
  proved require own_number(0) <= own < own_number(streets.size)

  streets.value_at(own - first_street)
}
