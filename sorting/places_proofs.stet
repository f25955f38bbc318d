// Which spellings a street's places have.

part of places

pub proof fn count_is_enough(place: Place) {
  claim every c: Char {
    if can_hold(place, c) {
      any n in 0..place.count() { place.nth(n) == c }
    }
  }
}

spec fn can_be_blank(place: Place) -> Bool {
  place is not :one_of(candidates) or any c in candidates { letters.is_blank(c) }
}

spec fn can_be_damaged(place: Place) -> Bool {
  place is :one_of(candidates) and any c in candidates { letters.is_damaged(c) }
}

spec fn is_blank(chars: [Char]) -> Bool {
  every c in chars { letters.is_blank(c) }
}

spec fn is_damaged(chars: [Char]) -> Bool {
  any c in chars { letters.is_damaged(c) }
}

proof fn spelling_shows(places: [Place], chars: [Char]) {
  decreases places.size + chars.size
  require spells(places, chars)
  claim if is_blank(chars) {
    every place in places { can_be_blank(place) }
  }

  claim if is_damaged(chars) {
    any place in places { can_be_damaged(place) }
  }

  if not places.is_empty() {
    if places[0] == :gap and spells(places[1..], chars) {
      spelling_shows(places[1..], chars)
    } else {
      spelling_shows(if places[0] == :gap { places } else { places[1..] }, chars[1..])
    }
  }
}

spec fn blank_of(place: Place) -> Char {
  claim if can_be_blank(place) { can_hold(place, result) and letters.is_blank(result) }

  if place is :one_of(candidates) and candidates.first_where(letters.is_blank) is some(c) {
    c
  } else {
    ' '
  }
}

spec fn damaged_of(place: Place) -> Char {
  claim can_hold(place, result) and (letters.is_damaged(result) or not can_be_damaged(place))

  if place is :one_of(candidates) and candidates.first_where(letters.is_damaged) is some(c) {
    c
  } else {
    place.sample()
  }
}

// One character for each place is a spelling.
pub proof fn spells_in_turn(places: [Place], chars: [Char]) {
  decreases places.size
  require chars.size == places.size and every at, c in chars { can_hold(places[at], c) }
  claim spells(places, chars)

  if not places.is_empty() { spells_in_turn(places[1..], chars[1..]) }
}

// With no gap, a spelling is a character for each place.
pub proof fn spells_by_place(places: [Place], chars: [Char]) {
  decreases places.size
  require not places.has(:gap)
  claim spells(places, chars)
    == (chars.size == places.size and every at, c in chars { can_hold(places[at], c) })

  if not places.is_empty() and not chars.is_empty() { spells_by_place(places[1..], chars[1..]) }
}

proof fn blank_spelling(places: [Place]) {
  claim (every place in places { can_be_blank(place) })
    == any spelling: Chars { spells(places, spelling.chars) and is_blank(spelling.chars) }

  prove every spelling: Chars {
    if spells(places, spelling.chars) and is_blank(spelling.chars) {
      every place in places { can_be_blank(place) }
    }
  } by {
    spelling_shows(places, spelling.chars)
  }

  if every place in places { can_be_blank(place) } {
    spelling = Chars { chars: places.map(blank_of) }
    spells_in_turn(places, spelling.chars)
  }
}

proof fn damaged_spelling(places: [Place]) {
  claim (any place in places { can_be_damaged(place) }) == any spelling: Chars {
    spells(places, spelling.chars) and is_damaged(spelling.chars)
  }

  prove every spelling: Chars {
    if spells(places, spelling.chars) and is_damaged(spelling.chars) {
      any place in places { can_be_damaged(place) }
    }
  } by {
    spelling_shows(places, spelling.chars)
  }

  spelling = Chars { chars: places.map(damaged_of) }
  spells_in_turn(places, spelling.chars)
}

// Whether the index has this step.
spec fn is_unusual_step(is_on_latin: Bool, step: LooseStep) -> Bool {
  unusual_steps.by_start.get((is_on_latin, step.first())) is some(steps) and steps.has(step)
}

proof fn unread_steps(place: Place, is_on_latin: Bool) {
  require place is not :one_of(_)
  claim every step: LooseStep {
    place.can_take(is_on_latin, step)
      == (is_unusual_step(is_on_latin, step)
        or (step.first() is some(c) and is_usual(c) and loose_step(is_on_latin, c) == step))
  } by {
    if unusual_steps.by_start.get((is_on_latin, step.first())) is some(steps)
        and steps.get(step) is some(listed) {
      prove can_hold(place, listed[0]) and loose_step(is_on_latin, listed[0]) == step
    }
  }
}
