// Finds the keys that each candidate for one place would leave.
//
// An unread place in a Chinese or Korean name has thousands of candidates, which is too many to try
// in turn on every key. But most candidates begin a glyph, and so cut a key in two. The places on
// each side can then be matched once for them all, and the key shows which can come between.

part of lexicon

// Some keys, under each candidate that leaves them.
pub type ByCandidate = Map<Char, List<KeyId>>

pub spec fn leaves(found: ByCandidate, c: Char, id: KeyId) -> Bool {
  found.get(c) is some(ids) and ids.has(id)
}

// Returns what `matches` would if the place at `at` were each candidate.
pub fn Lexicon.matches_by_candidate(
  self,
  places: [Place],
  at: Size,
  candidates: [Char],
  among: [KeyId],
) -> ByCandidate {
  proved require every id in among { @has(id) }
  proved require at < places.size and not places.has(:gap)
  claim every c: Char, id: KeyId {
    leaves(result, c, id)
      == (candidates.has(c) and among.has(id) and can_have_with(places, at, c, @key(id)))
  }

  var found = @matches_by_stem(places, at, Stems.of(candidates), among)
  var resolved = copy places
  for done, c in candidates {
    invariant every other: Char, id: KeyId {
      leaves(found, other, id)
        == (candidates.has(other)
          and (has_stem(other) or candidates[..done].has(other))
          and among.has(id)
          and can_have_with(places, at, other, @key(id)))
    }

    // Only a few have no stem, such as a space or an accent.
    if stem_of(c) is none {
      resolved[at] = :one_of([c])
      found[c] = @matches(resolved, among)
    }
  }

  found
}

// The same for the candidates that have stems, in one pass over the keys.
fn Lexicon.matches_by_stem(
  self,
  places: [Place],
  at: Size,
  stems: Stems,
  among: [KeyId],
) -> ByCandidate {
  proved require every id in among { @has(id) }
  proved require at < places.size and not places.has(:gap)
  claim every c: Char, id: KeyId {
    leaves(result, c, id)
      == (stems.has(c) and among.has(id) and can_have_with(places, at, c, @key(id)))
  }

  before = places[..at]
  after = places[at + 1..]
  var start = Automaton.new(before, @glyphs), end = Automaton.new(after, @glyphs)
  var found = ByCandidate()
  for id in among {
    word = @words[Int(id)]
    key = @key(id)
    cuts = start.cuts(before, @glyphs, word, proof_only(key))
    fitting = end.fitting(after, @glyphs, stems, word, key, cuts)
    prove every c: Char {
      fitting.has(c) == (stems.has(c) and can_have_with(places, at, c, key))
    } by {
      if stems.has(c) { stem_cuts_the_key(places, at, c, key) }
    }

    file(edit found, fitting, id)
  }

  found
}

fn file(edit found: ByCandidate, candidates: [Char], id: KeyId) {
  claim every c: Char, other: KeyId {
    leaves(found, c, other) == (leaves(old found, c, other) or (other == id and candidates.has(c)))
  }

  for c in candidates { found.get_or_insert(c, []).push(id) }
}

// A character's stem is its letters up to any mark, such as the two or three of a Korean syllable.
// It only has one if it gives those letters whatever comes before it.
fn stem_of(c: Char) -> List<Char>? {
  claim if result is some(stem) {
    is_stem(stem, loose_step(false, c)) and loose_step(true, c) == loose_step(false, c)
  }

  step = loose_step(false, c)
  size = step.letters.find_where(letter => not marks.stays_put(letter)) else step.letters.size
  if size > 0 and step == loose_step(true, c) { step.letters[..size] } else { none }
}

data Candidate { character: Char, step: LooseStep }

// Some candidates, under their stems.
type Stems { candidates: Map<List<Char>, List<Candidate>>, longest: Size }
  claim are_under_stems(@candidates, @longest)

fn Stems.of(characters: [Char]) -> Stems {
  claim every c: Char { result.has(c) == (characters.has(c) and has_stem(c)) }

  var candidates = Map<List<Char>, List<Candidate>>(), longest: Size = 0
  for done, character in characters {
    invariant every c: Char {
      is_under_stem(candidates, c) == (characters[..done].has(c) and has_stem(c))
    }

    stem = stem_of(character) else continue
    longest = max(longest, stem.size)
    candidates.get_or_insert(stem, [])
      .push(Candidate { character, step: loose_step(false, character) })
  }

  Stems { candidates, longest }
}

// A point in a key where a glyph begins, after this many glyphs and this many letters.
data Cut { glyphs: Size, letters: Size }

// Returns the points that a spelling of these places can get to from the key's start.
fn Automaton.cuts(
  edit self,
  places: [Place],
  glyphs: Glyphs,
  word: [u32],
  key: ProofOnly<[Char]>,
) -> List<Cut> {
  proved require @is_sound(places, glyphs.keys()) and is_word(glyphs.keys(), word, key)
  proved require key.size <= Size.max_items()
  claim @is_sound(places, glyphs.keys())
  claim every cut in result {
    cut.is_in(glyphs.keys(), word, key) and can_have(places, key[..cut.letters])
  }

  claim has_cuts(places, key, key.size, result)

  var found = List<Cut>(), state: u32 = 0, size: Size = 0
  for at, glyph in word {
    invariant @is_sound(places, glyphs.keys()) and state < @states.size
    invariant every tail: Chars {
      if at == 0 or is_boundary(tail.chars) {
        any_gives(places, @numbers.keys()[state], tail.chars)
          == can_have(places, key[..size] + tail.chars)
      }
    }

    invariant at == 0 or is_boundary(key[size..])

    invariant has_cuts(places, key, size, found)

    prove @states[state].can_end == can_have(places, key[..size])
    if @states[state].can_end { found.push(Cut { glyphs: at, letters: size }) }

    end = size + glyphs.key_at(glyph).size
    proof word_goes_on(glyphs.keys(), word, key, at, size)
    if @states[state].next[glyph] == :unknown { @learn(places, glyphs, state, glyph) }
    proof @move_extends_start(places, glyphs.keys(), state, glyph, key[..size], at == 0)
    :to(next) = @states[state].next[glyph] else {
      proof no_later_cut(places, key, end)
      return found
    }

    state = next
    size = end
  }

  found
}

// Returns the candidates that can stand at one of the cuts, if these places give the key's rest.
fn Automaton.fitting(
  edit self,
  places: [Place],
  glyphs: Glyphs,
  stems: Stems,
  word: [u32],
  key: [Char],
  cuts: [Cut],
) -> List<Char> {
  proved require @is_sound(places, glyphs.keys())
    and every cut in cuts { cut.is_in(glyphs.keys(), word, key) }
  claim @is_sound(places, glyphs.keys())
  claim every c: Char {
    result.has(c) == (stems.has(c) and any cut in cuts { can_begin(c, places, key[cut.letters..]) })
  }

  var found = List<Char>()
  for cut in cuts {
    @add_first(places, glyphs, stems, word[cut.glyphs..], key[cut.letters..], edit found)
  }

  found
}

// Adds the candidates that can begin the key, if these places give its rest.
fn Automaton.add_first(
  edit self,
  places: [Place],
  glyphs: Glyphs,
  stems: Stems,
  word: [u32],
  key: [Char],
  edit found: List<Char>,
) {
  proved require @is_sound(places, glyphs.keys()) and is_word(glyphs.keys(), word, key)
  claim @is_sound(places, glyphs.keys())
  claim every c: Char {
    found.has(c) == ((old found).has(c) or (stems.has(c) and can_begin(c, places, key)))
  } by {
    if stem_of(c) is some(stem) { key_begins_with_stem(c, stem, places, key) }
  }

  for last in 0..min(stems.longest, key.size) {
    invariant every c: Char {
      found.has(c)
        == ((old found).has(c)
          or (stems.has(c)
            and can_begin(c, places, key)
            and stem_of(c) is some(stem)
            and stem.size <= last
            and stem == key[..stem.size]))
    }

    listed = stems.candidates.get(key[..last + 1]) else continue
    spec shorter = found
    for done, candidate in listed {
      invariant every c: Char {
        found.has(c)
          == (shorter.has(c)
            or (can_begin(c, places, key)
              and any earlier in listed[..done] { earlier.character == c }))
      }

      if @accepts_after(places, glyphs, candidate.step, last + 1, word, proof_only(key)) {
        found.push(candidate.character)
      }
    }
  }
}

// Whether this step and then a spelling can give the key, which begins with the step's stem.
fn Automaton.accepts_after(
  edit self,
  places: [Place],
  glyphs: Glyphs,
  step: LooseStep,
  stem_size: Size,
  word: [u32],
  key: ProofOnly<[Char]>,
) -> Bool {
  proved require @is_sound(places, glyphs.keys()) and is_word(glyphs.keys(), word, key)
  proved require stem_size <= key.size and is_stem(key[..stem_size], step)
  claim @is_sound(places, glyphs.keys())
    and result == can_follow(step.letters, step.is_on_latin, places, key)

  // Passing the stem's letters here saves making a state for each candidate.
  var done = 0
  while done < stem_size and glyphs.key_at(word[done]).size == 1 {
    invariant 0 <= done <= stem_size
      and done <= word.size
      and is_word(glyphs.keys(), word[done..], key[done..])

    done += 1
  }

  cursor = Cursor { pending: step.letters[done..], is_on_latin: step.is_on_latin }
  proof stem_can_be_passed(step, done, cursor, places, key)
  start: u32 = if cursor == Cursor {} { 0 } else { @state_for(places, glyphs, [cursor]) }
  @accepts(places, glyphs, start, word[done..], proof_only(key[done..]))
}
