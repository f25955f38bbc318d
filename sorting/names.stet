// The keys that a street's name is matched by, both in a plan and on a piece.

import unicode
import ./letters { Context, ExactStep, exact_step, first_context, loose_step }
import ./marks { arrange, arranged }

// Two names are the same if they have the same keys, and match loosely if they have one loose key.
pub data Name { key: List<Char>, loose_key: List<Char> }

pub spec fn exact_letters(context: Context, chars: [Char]) -> [Char] {
  decreases chars.size

  if chars.is_empty() { return [] }
  step = exact_step(context, chars[0])
  step.letters + exact_letters(step.context, chars[1..])
}

pub spec fn loose_letters(is_on_latin: Bool, chars: [Char]) -> [Char] {
  decreases chars.size

  if chars.is_empty() { return [] }
  step = loose_step(is_on_latin, chars[0])
  step.letters + loose_letters(step.is_on_latin, chars[1..])
}

pub spec fn key_of(chars: [Char]) -> [Char] { arranged(exact_letters(first_context, chars)) }

pub spec fn loose_key_of(chars: [Char]) -> [Char] { arranged(loose_letters(false, chars)) }

pub fn Name.of(chars: [Char]) -> Name {
  claim result.key == key_of(chars) and result.loose_key == loose_key_of(chars)

  var exact = ExactStep { letters: [], context: first_context }
  exact.letters.reserve(chars.size)
  for c in chars {
    // Most characters are usual, and it's quicker not to make a step for those.
    if letters.is_usual(c) {
      exact.add(c, true)
    } else {
      step = exact_step(exact.context, c)
      exact.letters.extend(step.letters)
      exact.context = step.context
    }
  }

  var loose = LooseDraft {}
  loose.letters.reserve(chars.size)
  loose.add(chars)
  Name { key: arrange(exact.letters), loose_key: arrange(loose.letters) }
}

// The name in lower case, for a message.
pub fn Name.text(self) -> Text { unicode.nfc(Text.from_chars(@key)) }

// What the start of a name gives its loose key.
pub data LooseDraft { letters: List<Char> = [], is_on_latin: Bool = false }

// The letters that there would be if these characters came next.
pub spec fn LooseDraft.then(self, chars: [Char]) -> [Char] {
  @letters + loose_letters(@is_on_latin, chars)
}

pub fn LooseDraft.add(edit self, chars: [Char]) {
  claim @letters == (old self).then(chars)

  for at, c in chars {
    invariant @then(chars[at..]) == (old self).then(chars)

    if letters.is_usual(c) {
      @letters.push(c)
      @is_on_latin = letters.is_latin(c)
    } else {
      step = loose_step(@is_on_latin, c)
      @letters.extend(step.letters)
      @is_on_latin = step.is_on_latin
    }
  }
}

// A name that's damaged or in another encoding may be one of the plan's, so it counts as unread and
// not as unknown.
pub fn is_unread(chars: [Char]) -> Bool {
  chars.all(letters.is_blank) or chars.any(letters.is_damaged)
}
