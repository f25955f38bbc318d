// Picks a few characters to stand for the million that an unread place may be.

import ./letters { loose_step, unusual }
import ./marks
import ./places { Place }

// All that some keys can tell about a character. Letters that they don't have are none.
data Likeness { loose: List<(List<Char?>, Bool)>, parts: List<Char?> }

// Returns characters that between them leave every set of streets that any character would.
// `loose` has the letters of those streets' loose keys, and `exact` has those of the keys of any
// that are alike.
pub fn for_unread_place(loose: Set<Char>, exact: Set<Char>) -> List<Char> {
  claim every c in result { not letters.is_damaged(c) }

  var known = loose.union(exact)
  known.extend([' ', letters.dot_above, marks.iota_below])

  var tried = known.keys() + letters.separators + [soft_hyphen]
  tried.extend(strangers(known))
  for letter in known {
    for is_on_latin in [false, true] {
      steps = Place.unread.steps(is_on_latin, letter, step => step.letters.all(c => known.has(c)))
      for step in steps { tried.extend(Place.unread.characters(is_on_latin, step)) }
    }
  }

  var by_likeness = Map<Likeness, Char>()
  for c in tried { by_likeness[likeness(c, known, not exact.is_empty())] = c }
  by_likeness.values().filter(c => not letters.is_damaged(c))
}

const soft_hyphen: Char = '\u{ad}'

// Returns an accent and a letter that none of the keys has.
fn strangers(known: Set<Char>) -> List<Char> {
  var found = List<Char>()
  for is_accent in [false, true] {
    for code in 0x300..0x110000 {
      c = marks.character(code) else continue
      if not known.has(c)
          and not letters.is_invisible(c)
          and letters.is_accent(c) == is_accent
          and (is_accent or letters.is_usual(c)) {
        found.push(c)
        break
      }
    }
  }

  found
}

fn likeness(c: Char, known: Set<Char>, has_exact_keys: Bool) -> Likeness {
  steps = [loose_step(false, c), loose_step(true, c)]
  parts: List<Char> = if has_exact_keys { unusual.get(c) else [c] } else { [] }
  Likeness {
    loose: steps.map(step => (masked(step.letters, known), step.is_on_latin)),
    parts: masked(parts, known),
  }
}

fn masked(chars: [Char], known: Set<Char>) -> List<Char?> {
  chars.map(c => if known.has(c) { c } else { none })
}
