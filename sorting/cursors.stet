// Follows all the spellings of a partly read name at once, along one loose key.

part cursors_proofs

import ./letters { loose_step }
import ./marks { Chars, arranged, is_boundary, put, taken }
import ./names { loose_letters }
import ./places { Place }
import ./readings { spells }

// How far a spelling has got. It has used the places before `at`, and `pending` has the letters
// that its last character has yet to give, as when half of ß has been matched.
pub data Cursor { at: Size = 0, pending: List<Char> = [], is_on_latin: Bool = false }

Cursor is Ordered

// Whether these characters finish the cursor's spelling, and give this much more of a loose key.
pub spec fn Cursor.gives(self, places: [Place], chars: [Char], key: [Char]) -> Bool {
  @at <= places.size
    and spells(places[@at..], chars)
    and arranged(@pending + loose_letters(@is_on_latin, chars)) == key
}

pub spec fn Cursor.can_give(self, places: [Place], key: [Char]) -> Bool {
  any ending: Chars { @gives(places, ending.chars, key) }
}

pub spec fn any_gives(places: [Place], cursors: [Cursor], key: [Char]) -> Bool {
  any cursor in cursors { cursor.can_give(places, key) }
}

// Whether `to` can give just what `from` can give after this glyph.
pub spec fn leads(places: [Place], from: [Cursor], glyph: [Char], to: [Cursor]) -> Bool {
  every tail: Chars {
    if is_boundary(tail.chars) {
      any_gives(places, from, glyph + tail.chars) == any_gives(places, to, tail.chars)
    }
  }
}

pub spec fn give_the_same(places: [Place], a: [Cursor], b: [Cursor]) -> Bool {
  every key: Chars {
    any_gives(places, a, key.chars) == any_gives(places, b, key.chars)
  }
}

pub spec fn is_closed(places: [Place], cursors: [Cursor]) -> Bool {
  opaque

  every cursor: Cursor, next: Cursor {
    if cursors.has(cursor) and is_silent_move(places, cursor, next) { cursors.has(next) }
  }
}

// Adds wherever the cursors can get to without giving a letter. The functions below need this done.
pub fn with_silent_moves(places: [Place], cursors: [Cursor]) -> List<Cursor> {
  claim is_closed(places, result) and give_the_same(places, cursors, result)

  var found = Set.of(cursors), done = 0
  while done < found.size {
    decreases (1 << 56) - done
    invariant every cursor in cursors { found.has(cursor) }
    invariant every cursor: Cursor {
      if found.has(cursor) { adds_nothing(places, cursors, cursor) }
    }

    invariant every at in 0..done {
      every next: Cursor {
        if is_silent_move(places, found.keys()[at], next) { found.has(next) }
      }
    }

    cursor = copy found.key_at(done)
    proof silent_move_adds_nothing(places, cursors, cursor)
    found.extend(silent_moves(places, cursor))
    done += 1
  }

  found.into_list()
}

fn silent_moves(places: [Place], cursor: Cursor) -> List<Cursor> {
  claim every next: Cursor { result.has(next) == is_silent_move(places, cursor, next) }

  place = places.get(cursor.at) else return []
  if not cursor.pending.is_empty() { return [] }

  var moves = place.steps(cursor.is_on_latin, none, _ => true).map(step => {
    Cursor { at: following(place, cursor.at), is_on_latin: step.is_on_latin }
  })

  if place == :gap { moves.push(Cursor { ..cursor, at: cursor.at + 1 }) }
  moves
}

// The place that has the next character, after this one has had one.
fn following(place: Place, at: Size) -> Int {
  if place == :gap { at } else { at + 1 }
}

// Whether a spelling can end here, with no more letters.
pub fn can_end(places: [Place], cursors: [Cursor]) -> Bool {
  proved require is_closed(places, cursors)
  claim result == any_gives(places, cursors, [])

  proof ends_give_nothing(places, cursors)
  cursors.any(cursor => cursor.at == places.size and cursor.pending.is_empty())
}

// Returns where the spellings can be after they've given one glyph of a key, with its marks in any
// order that means the same.
pub fn after_glyph(places: [Place], cursors: [Cursor], glyph: [Char]) -> List<Cursor> {
  proved require is_closed(places, cursors) and not glyph.is_empty()
  claim leads(places, cursors, glyph, result)

  var by_rest = Map<List<Char>, List<Cursor>>()
  add_next_letter(places, cursors, glyph, edit by_rest)
  for done in 1..glyph.size {
    invariant every rest, _ in by_rest { rest.size == glyph.size - done }
    invariant every tail: Chars {
      if is_boundary(tail.chars) {
        any_filed(places, by_rest, tail.chars) == any_gives(places, cursors, glyph + tail.chars)
      }
    }

    by_rest = after_next_letter(places, by_rest, glyph.size - done)
  }

  var reached = by_rest.swap_remove([]) else return []
  reached.sort()
  reached.dedup()
  reached
}

// Cursors in the middle of a glyph, under what's left of it.
type ByRest = Map<List<Char>, List<Cursor>>

fn after_next_letter(places: [Place], by_rest: ByRest, left: Int) -> ByRest {
  proved require left > 0 and every rest, _ in by_rest { rest.size == left }
  claim every rest, _ in result { rest.size == left - 1 }
  claim every tail: Chars {
    if is_boundary(tail.chars) {
      any_filed(places, result, tail.chars) == any_filed(places, by_rest, tail.chars)
    }
  }

  var next = Map<List<Char>, List<Cursor>>()
  for rest, reached in by_rest {
    invariant every tail: Chars {
      if is_boundary(tail.chars) {
        any_filed(places, next, tail.chars) == any done, cursors in by_rest {
          not _rest.has(done) and any_gives(places, cursors, done + tail.chars)
        }
      }
    }

    closed = with_silent_moves(places, reached)
    add_next_letter(places, closed, rest, edit next)
  }

  next
}

// Files the cursors that have given one more letter.
fn add_next_letter(places: [Place], cursors: [Cursor], rest: [Char], edit by_rest: ByRest) {
  proved require is_closed(places, cursors) and not rest.is_empty()
  claim every shorter, _ in by_rest { (old by_rest).has(shorter) or shorter.size == rest.size - 1 }
  claim every tail: Chars {
    if is_boundary(tail.chars) {
      any_filed(places, by_rest, tail.chars)
        == (any_filed(places, old by_rest, tail.chars)
          or any_gives(places, cursors, rest + tail.chars))
    }
  } by {
    glyph_is_given_by_letter(places, cursors, rest, tail.chars)
  }

  firsts = marks.first_letters(rest)
  for at, letter in firsts {
    invariant every tail: Chars {
      any_filed(places, by_rest, tail.chars)
        == (any_filed(places, old by_rest, tail.chars)
          or any tried in firsts[..at] { gives_first(places, cursors, tried, rest, tail.chars) })
    }

    shorter = marks.without_first(rest, letter) else continue
    file(places, edit by_rest, shorter, after_letter(places, cursors, letter, shorter))
  }
}

fn file(places: [Place], edit by_rest: ByRest, rest: [Char], take cursors: List<Cursor>) {
  claim every other, _ in by_rest { (old by_rest).has(other) or other == rest }
  claim every tail: Chars {
    any_filed(places, by_rest, tail.chars)
      == (any_filed(places, old by_rest, tail.chars)
        or any_gives(places, old cursors, rest + tail.chars))
  }

  by_rest.get_or_insert(rest, []).append(cursors)
}

fn after_letter(places: [Place], cursors: [Cursor], letter: Char, rest: [Char]) -> List<Cursor> {
  claim every next: Cursor {
    result.has(next) == is_reached(places, cursors, letter, rest, next)
  }

  var found = List<Cursor>()
  for cursor in cursors { found.append(letter_moves(places, cursor, letter, rest)) }

  found
}

fn letter_moves(places: [Place], cursor: Cursor, letter: Char, rest: [Char]) -> List<Cursor> {
  claim every next: Cursor {
    result.has(next)
      == (is_letter_move(places, cursor, letter, next) and may_follow(next.pending.first(), rest))
  }

  if cursor.pending.first() is some(first) {
    if first != letter or not can_follow(cursor.pending.get(1), rest) { return [] }
    return [Cursor { ..cursor, pending: cursor.pending[1..] }]
  }

  place = places.get(cursor.at) else return []
  steps = place.steps(cursor.is_on_latin, letter, step => can_follow(step.letters.get(1), rest))
  steps.map(step => {
    Cursor {
      at: following(place, cursor.at),
      pending: step.letters[1..],
      is_on_latin: step.is_on_latin,
    }
  })
}

// Whether a character's next letter, if it has one, can come before this rest of a glyph. An unread
// place may be α with any of dozens of marks, and it's much quicker to rule those out at once.
fn can_follow(pending: Char?, rest: [Char]) -> Bool {
  claim result == may_follow(pending, rest)

  letter = pending else return true
  if rest.is_empty() { marks.starts_glyph(letter) } else { rest.has(marks.settled(letter)) }
}
