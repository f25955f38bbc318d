// Why the cursors follow every spelling, and nothing else.

part of cursors

// Whether one character of the cursor's place leads to `next`, and gives `letters` before those
// that are then pending.
spec fn is_step(places: [Place], cursor: Cursor, c: Char, letters: [Char], next: Cursor) -> Bool {
  step = loose_step(cursor.is_on_latin, c)
  cursor.pending.is_empty()
    and cursor.at < places.size
    and readings.can_hold(places[cursor.at], c)
    and next.at == following(places[cursor.at], cursor.at)
    and next.is_on_latin == step.is_on_latin
    and step.letters == letters + next.pending
}

spec fn is_silent_move(places: [Place], cursor: Cursor, next: Cursor) -> Bool {
  cursor.pending.is_empty()
    and next.pending.is_empty()
    and cursor.at < places.size
    and ((any c: Char { is_step(places, cursor, c, [], next) })
      or (places[cursor.at] == :gap
        and next.at == cursor.at + 1
        and next.is_on_latin == cursor.is_on_latin))
}

spec fn is_letter_move(places: [Place], cursor: Cursor, letter: Char, next: Cursor) -> Bool {
  (any c: Char { is_step(places, cursor, c, [letter], next) })
    or (cursor.pending == [letter] + next.pending
      and next.at == cursor.at
      and next.is_on_latin == cursor.is_on_latin)
}

spec fn may_follow(pending: Char?, rest: [Char]) -> Bool {
  letter = pending else return true
  if rest.is_empty() { marks.starts_glyph(letter) } else { rest.has(marks.settled(letter)) }
}

spec fn is_reached(
  places: [Place],
  cursors: [Cursor],
  letter: Char,
  rest: [Char],
  next: Cursor,
) -> Bool {
  may_follow(next.pending.first(), rest)
    and any cursor in cursors { is_letter_move(places, cursor, letter, next) }
}

// Whether the cursors can give the rest of a glyph and then `tail`, with this letter first.
spec fn gives_first(
  places: [Place],
  cursors: [Cursor],
  letter: Char,
  rest: [Char],
  tail: [Char],
) -> Bool {
  taken(rest, letter) is some(shorter) and any next: Cursor {
    is_reached(places, cursors, letter, shorter, next) and next.can_give(places, shorter + tail)
  }
}

spec fn any_filed(places: [Place], by_rest: ByRest, tail: [Char]) -> Bool {
  any rest, cursors in by_rest { any_gives(places, cursors, rest + tail) }
}

spec fn adds_nothing(places: [Place], cursors: [Cursor], other: Cursor) -> Bool {
  every key: Chars {
    if other.can_give(places, key.chars) { any_gives(places, cursors, key.chars) }
  }
}

pub proof fn Cursor.can_give_by(self, places: [Place], chars: [Char], key: [Char]) {
  require @gives(places, chars, key)
  claim @can_give(places, key)
}

proof fn step_is_spelled(
  places: [Place],
  cursor: Cursor,
  c: Char,
  letters: [Char],
  next: Cursor,
  chars: [Char],
) {
  require is_step(places, cursor, c, letters, next) and spells(places[next.at..], chars)
  claim spells(places[cursor.at..], [c] + chars)
  claim cursor.pending + loose_letters(cursor.is_on_latin, [c] + chars)
    == letters + (next.pending + loose_letters(next.is_on_latin, chars))
}

proof fn silent_move_is_spelled(
  places: [Place],
  cursor: Cursor,
  next: Cursor,
  chars: [Char],
  key: [Char],
) {
  require is_silent_move(places, cursor, next) and next.gives(places, chars, key)
  claim cursor.can_give(places, key)

  prove every c: Char {
    if is_step(places, cursor, c, [], next) { cursor.can_give(places, key) }
  } by {
    step_is_spelled(places, cursor, c, [], next, chars)
  }
}

proof fn silent_move_adds_nothing(places: [Place], cursors: [Cursor], cursor: Cursor) {
  require adds_nothing(places, cursors, cursor)
  claim every next: Cursor {
    if is_silent_move(places, cursor, next) { adds_nothing(places, cursors, next) }
  }

  prove every next: Cursor, ending: Chars, key: Chars {
    if is_silent_move(places, cursor, next) and next.gives(places, ending.chars, key.chars) {
      cursor.can_give(places, key.chars)
    }
  } by {
    silent_move_is_spelled(places, cursor, next, ending.chars, key.chars)
  }
}

proof fn letter_move_is_spelled(
  places: [Place],
  cursor: Cursor,
  letter: Char,
  next: Cursor,
  chars: [Char],
  key: [Char],
) {
  require is_letter_move(places, cursor, letter, next) and next.gives(places, chars, key)
  claim cursor.can_give(places, put(letter, key))

  prove every c: Char {
    if is_step(places, cursor, c, [letter], next) { cursor.can_give(places, put(letter, key)) }
  } by {
    step_is_spelled(places, cursor, c, [letter], next, chars)
  }
}

// Whether the cursors have a spelling that gives its next letter at once, or has ended.
spec fn is_ready(places: [Place], cursors: [Cursor], letters: [Char]) -> Bool {
  if letters.is_empty() {
    return any cursor in cursors { cursor.at == places.size and cursor.pending.is_empty() }
  }

  any cursor: Cursor, next: Cursor {
    cursors.has(cursor)
      and is_letter_move(places, cursor, letters[0], next)
      and next.can_give(places, arranged(letters[1..]))
      and next.pending.is_prefix_of(letters[1..])
  }
}

proof fn closed_cursors_are_ready(
  places: [Place],
  cursors: [Cursor],
  cursor: Cursor,
  chars: [Char],
) {
  decreases (chars.size, max(places.size - cursor.at, 0))
  require is_closed(places, cursors) and cursors.has(cursor) and cursor.at <= places.size
  require spells(places[cursor.at..], chars) and places.size <= Size.max_items()
  claim is_ready(places, cursors, cursor.pending + loose_letters(cursor.is_on_latin, chars))

  letters = cursor.pending + loose_letters(cursor.is_on_latin, chars)
  if not cursor.pending.is_empty() {
    next = Cursor { ..cursor, pending: cursor.pending[1..] }
    prove letters[1..] == next.pending + loose_letters(cursor.is_on_latin, chars)
    next.can_give_by(places, chars, arranged(letters[1..]))
    prove is_letter_move(places, cursor, letters[0], next)
  } else if cursor.at < places.size {
    prove places[cursor.at..][1..] == places[cursor.at + 1..]
    if places[cursor.at] == :gap and spells(places[cursor.at + 1..], chars) {
      next = Cursor { ..cursor, at: cursor.at + 1 }
      prove is_silent_move(places, cursor, next)
      closed_cursors_are_ready(places, cursors, next, chars)
    } else {
      step = loose_step(cursor.is_on_latin, chars[0])
      at = following(places[cursor.at], cursor.at)
      prove spells(places[at..], chars[1..])
      if step.letters.is_empty() {
        next = Cursor { at, is_on_latin: step.is_on_latin }
        prove is_step(places, cursor, chars[0], [], next)
        prove is_silent_move(places, cursor, next)
        closed_cursors_are_ready(places, cursors, next, chars[1..])
      } else {
        next = Cursor { at, pending: step.letters[1..], is_on_latin: step.is_on_latin }
        prove is_step(places, cursor, chars[0], [letters[0]], next)
        prove letters[1..] == next.pending + loose_letters(step.is_on_latin, chars[1..])
        next.can_give_by(places, chars[1..], arranged(letters[1..]))
        prove is_letter_move(places, cursor, letters[0], next)
      }
    }
  }
}

proof fn ends_give_nothing(places: [Place], cursors: [Cursor]) {
  require is_closed(places, cursors) and places.size <= Size.max_items()
  claim any_gives(places, cursors, []) == is_ready(places, cursors, [])

  prove every cursor: Cursor, ending: Chars {
    if cursors.has(cursor) and cursor.gives(places, ending.chars, []) {
      is_ready(places, cursors, [])
    }
  } by {
    closed_cursors_are_ready(places, cursors, cursor, ending.chars)
  }
}

// A key's first letter is in its first glyph.
proof fn first_letter_follows(letters: [Char], rest: [Char], tail: [Char]) {
  require is_boundary(tail) and arranged(letters) == rest + tail and not letters.is_empty()
  claim rest.is_empty() or taken(rest, letters[0]) is not none
  claim if taken(rest, letters[0]) is some(shorter) { arranged(letters[1..]) == shorter + tail }
  claim if rest.is_empty() { marks.starts_glyph(letters[0]) }

  marks.taken_undoes_put(letters[0], arranged(letters[1..]), rest + tail)
  if not rest.is_empty() or not marks.starts_glyph(letters[0]) {
    marks.taken_from_glyph(rest, tail, letters[0])
  }
}

proof fn ready_cursors_give_first(
  places: [Place],
  cursors: [Cursor],
  letters: [Char],
  rest: [Char],
  tail: [Char],
) {
  require is_ready(places, cursors, letters) and arranged(letters) == rest + tail
  require is_boundary(tail) and not rest.is_empty()
  claim not letters.is_empty() and gives_first(places, cursors, letters[0], rest, tail)

  first_letter_follows(letters, rest, tail)
  if taken(rest, letters[0]) is some(shorter) {
    if letters.size > 1 { first_letter_follows(letters[1..], shorter, tail) }
  }
}

proof fn glyph_is_given_by_letter(places: [Place], cursors: [Cursor], rest: [Char], tail: [Char]) {
  require is_closed(places, cursors) and is_boundary(tail) and not rest.is_empty()
  require places.size <= Size.max_items()
  claim any_gives(places, cursors, rest + tail)
    == any letter: Char { gives_first(places, cursors, letter, rest, tail) }

  prove every cursor: Cursor, ending: Chars {
    if cursors.has(cursor) and cursor.gives(places, ending.chars, rest + tail) {
      any letter: Char { gives_first(places, cursors, letter, rest, tail) }
    }
  } by {
    closed_cursors_are_ready(places, cursors, cursor, ending.chars)
    letters = cursor.pending + loose_letters(cursor.is_on_latin, ending.chars)
    ready_cursors_give_first(places, cursors, letters, rest, tail)
  }

  prove every letter: Char {
    if gives_first(places, cursors, letter, rest, tail) { any_gives(places, cursors, rest + tail) }
  } by {
    if taken(rest, letter) is some(shorter) {
      marks.taken_from_glyph(rest, tail, letter)
      marks.taken_undoes_put(letter, shorter + tail, rest + tail)
      prove every cursor: Cursor, next: Cursor, ending: Chars {
        if is_letter_move(places, cursor, letter, next)
            and next.gives(places, ending.chars, shorter + tail) {
          cursor.can_give(places, rest + tail)
        }
      } by {
        letter_move_is_spelled(places, cursor, letter, next, ending.chars, shorter + tail)
      }
    }
  }
}
