// Follows all the spellings of a partly read name at once, along one loose key.

import ./marks
import ./places { Place }

// How far a spelling has got. It has used the places before `at`, and `pending` has the letters
// that its last character has yet to give, as when half of ß has been matched.
pub data Cursor { at: Size = 0, pending: List<Char> = [], is_on_latin: Bool = false }

Cursor is Ordered

// Returns where the spellings can be after they've given one glyph of a key, with its marks in any
// order that means the same.
pub fn after_glyph(places: [Place], cursors: [Cursor], glyph: [Char]) -> List<Cursor> {
  var by_rest = Map<List<Char>, List<Cursor>>()
  by_rest[glyph] = copy cursors
  for _ in 0..glyph.size {
    var next = Map<List<Char>, List<Cursor>>()
    for rest, reached in by_rest {
      for letter in marks.first_letters(rest) {
        shorter = marks.without_first(rest, letter) else continue
        next.get_or_insert(shorter, []).append(after_letter(places, reached, letter))
      }
    }

    by_rest = next
  }

  var reached = by_rest.swap_remove([]) else return []
  reached.sort()
  reached.dedup()
  reached
}

fn after_letter(places: [Place], cursors: [Cursor], letter: Char) -> List<Cursor> {
  var next = List<Cursor>()
  for cursor in with_silent_moves(places, cursors) {
    if cursor.pending.first() is some(first) {
      if first == letter { next.push(Cursor { ..cursor, pending: cursor.pending[1..] }) }
    } else if places.get(cursor.at) is some(place) {
      for step in place.steps(cursor.is_on_latin, letter) {
        next.push(Cursor {
          at: following(place, cursor.at),
          pending: step.letters[1..],
          is_on_latin: step.is_on_latin,
        })
      }
    }
  }

  next
}

// Whether a spelling can end here, with no more letters.
pub fn can_end(places: [Place], cursors: [Cursor]) -> Bool {
  with_silent_moves(places, cursors)
    .any(cursor => cursor.at >= places.size and cursor.pending.is_empty())
}

// Adds wherever the cursors can get to without giving a letter.
fn with_silent_moves(places: [Place], cursors: [Cursor]) -> Set<Cursor> {
  var found = Set.of(cursors), done = 0
  while done < found.size {
    decreases (1 << 56) - done

    found.extend(silent_moves(places, found.key_at(done)))
    done += 1
  }

  found
}

fn silent_moves(places: [Place], cursor: Cursor) -> List<Cursor> {
  place = places.get(cursor.at) else return []
  if not cursor.pending.is_empty() { return [] }

  var moves = place.steps(cursor.is_on_latin, none).map(step => {
    Cursor { at: following(place, cursor.at), is_on_latin: step.is_on_latin }
  })

  if place == :gap { moves.push(Cursor { ..cursor, at: cursor.at + 1 }) }
  moves
}

// The place that has the next character, after this one has had one.
fn following(place: Place, at: Size) -> Int {
  if place == :gap { at } else { at + 1 }
}
