// Follows all the spellings of a partly read name at once, along one loose key.

import ./marks
import ./places { Place }

// How far a spelling has got. It has used the places before `at`, and `pending` has the letters
// that its last character has yet to give, as when half of ß has been matched.
pub data Cursor { at: Size = 0, pending: List<Char> = [], is_on_latin: Bool = false }

Cursor is Ordered

// Adds wherever the cursors can get to without giving a letter. The functions below need this done.
pub fn with_silent_moves(places: [Place], cursors: [Cursor]) -> List<Cursor> {
  var found = Set.of(cursors), done = 0
  while done < found.size {
    decreases (1 << 56) - done

    found.extend(silent_moves(places, found.key_at(done)))
    done += 1
  }

  found.into_list()
}

fn silent_moves(places: [Place], cursor: Cursor) -> List<Cursor> {
  place = places.get(cursor.at) else return []
  if not cursor.pending.is_empty() { return [] }

  var moves = place.steps(cursor.is_on_latin, none, _ => true).map(step => {
    Cursor { at: following(place, cursor.at), is_on_latin: step.is_on_latin }
  })

  if place == :gap { moves.push(Cursor { ..cursor, at: cursor.at + 1 }) }
  moves
}

// The place that has the next character, after this one has had one.
fn following(place: Place, at: Size) -> Int {
  if place == :gap { at } else { at + 1 }
}

// Whether a spelling can end here, with no more letters.
pub fn can_end(places: [Place], cursors: [Cursor]) -> Bool {
  cursors.any(cursor => cursor.at == places.size and cursor.pending.is_empty())
}

// Returns where the spellings can be after they've given one glyph of a key, with its marks in any
// order that means the same.
pub fn after_glyph(places: [Place], cursors: [Cursor], glyph: [Char]) -> List<Cursor> {
  var by_rest = Map<List<Char>, List<Cursor>>()
  add_next_letter(places, cursors, glyph, edit by_rest)
  for _ in 1..glyph.size {
    var next = Map<List<Char>, List<Cursor>>()
    for rest, reached in by_rest {
      add_next_letter(places, with_silent_moves(places, reached), rest, edit next)
    }

    by_rest = next
  }

  var reached = by_rest.swap_remove([]) else return []
  reached.sort()
  reached.dedup()
  reached
}

// Files the cursors that have given one more letter under what's then left of the glyph.
fn add_next_letter(
  places: [Place],
  cursors: [Cursor],
  rest: [Char],
  edit by_rest: Map<List<Char>, List<Cursor>>,
) {
  for letter in marks.first_letters(rest) {
    shorter = marks.without_first(rest, letter) else continue
    reached = after_letter(places, cursors, letter, shorter)
    by_rest.get_or_insert(shorter, []).append(reached)
  }
}

fn after_letter(places: [Place], cursors: [Cursor], letter: Char, rest: [Char]) -> List<Cursor> {
  var next = List<Cursor>()
  for cursor in cursors {
    if cursor.pending.first() is some(first) {
      if first == letter and can_go_on(cursor.pending, rest) {
        next.push(Cursor { ..cursor, pending: cursor.pending[1..] })
      }
    } else if places.get(cursor.at) is some(place) {
      for step in place.steps(cursor.is_on_latin, letter, step => can_go_on(step.letters, rest)) {
        next.push(Cursor {
          at: following(place, cursor.at),
          pending: step.letters[1..],
          is_on_latin: step.is_on_latin,
        })
      }
    }
  }

  next
}

// Whether the second of these letters, if there is one, can come next. An unread place may be α
// with any of dozens of marks, and it's much quicker to rule those out now.
fn can_go_on(letters: [Char], rest: [Char]) -> Bool {
  second = letters.get(1) else return true
  if rest.is_empty() { marks.starts_glyph(second) } else { rest.has(marks.settled(second)) }
}
