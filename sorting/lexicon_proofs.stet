// Why cutting a key at a candidate's stem finds just the candidates that leave it.

part of lexicon

spec fn has_stem(c: Char) -> Bool { stem_of(c) is not none }

spec fn is_stem(stem: [Char], step: LooseStep) -> Bool {
  not stem.is_empty() and stem.is_prefix_of(step.letters) and every c in stem { marks.stays_put(c) }
}

spec fn are_under_stems(candidates: Map<List<Char>, List<Candidate>>, longest: Int) -> Bool {
  every stem, listed in candidates {
    stem.size <= longest and every candidate in listed {
      stem_of(candidate.character) == stem
        and candidate.step == loose_step(false, candidate.character)
    }
  }
}

spec fn is_under_stem(candidates: Map<List<Char>, List<Candidate>>, c: Char) -> Bool {
  stem_of(c) is some(stem)
    and candidates.get(stem) is some(listed)
    and any candidate in listed { candidate.character == c }
}

spec fn Stems.has(self, c: Char) -> Bool { is_under_stem(@candidates, c) }

spec fn Cut.is_in(self, glyphs: [List<Char>], word: [u32], key: [Char]) -> Bool {
  @glyphs <= word.size
    and @letters <= key.size
    and is_word(glyphs, word[@glyphs..], key[@letters..])
}

// Whether these have each point before `end` that a spelling can get to.
spec fn has_cuts(places: [Place], key: [Char], end: Int, cuts: [Cut]) -> Bool {
  every at in 0..key.size {
    if at < end and marks.starts_glyph(key[at]) and can_have(places, key[..at]) {
      any cut in cuts { cut.letters == at }
    }
  }
}

// Whether these letters and then a spelling of the places can give the key.
spec fn can_follow(start: [Char], is_on_latin: Bool, places: [Place], key: [Char]) -> Bool {
  any ending: Chars {
    spells(places, ending.chars)
      and arranged(start + loose_letters(is_on_latin, ending.chars)) == key
  }
}

spec fn can_begin(c: Char, places: [Place], key: [Char]) -> Bool {
  step = loose_step(false, c)
  can_follow(step.letters, step.is_on_latin, places, key)
}

proof fn word_goes_on(glyphs: [List<Char>], word: [u32], key: [Char], at: Int, size: Int) {
  require 0 <= at < word.size and 0 <= size <= key.size and is_word(glyphs, word[at..], key[size..])
  claim glyphs.get(word[at]) is some(glyph)
    and size < size + glyph.size <= key.size
    and key[..size + glyph.size] == key[..size] + glyph
    and glyph[0] == key[size]
    and is_word(glyphs, word[at + 1..], key[size + glyph.size..])
    and is_boundary(key[size + glyph.size..])
    and every inner in size + 1..size + glyph.size { not marks.starts_glyph(key[inner]) }
}

// `is_first` says that the state is the first, where a key may begin with a mark.
proof fn Automaton.move_extends_start(
  self,
  places: [Place],
  glyphs: [List<Char>],
  state: Int,
  glyph: Int,
  start: [Char],
  is_first: Bool,
) {
  require @is_sound(places, glyphs) and 0 <= state < @states.size and 0 <= glyph < glyphs.size
  require not glyphs[glyph].is_empty() and (is_first or is_boundary(glyphs[glyph]))
  require every tail: Chars {
    if is_first or is_boundary(tail.chars) {
      any_gives(places, @numbers.keys()[state], tail.chars) == can_have(places, start + tail.chars)
    }
  }

  claim every tail: Chars {
    if is_boundary(tail.chars) and @states[state].next[glyph] != :unknown {
      can_have(places, start + glyphs[glyph] + tail.chars)
        == (@states[state].next[glyph] is :to(next)
          and next < @states.size
          and any_gives(places, @numbers.keys()[next], tail.chars))
    }
  } by {
    @move_is_right(places, glyphs, state, glyph, tail.chars)
  }
}

proof fn no_later_cut(places: [Place], key: [Char], end: Int) {
  require 0 <= end <= key.size and is_boundary(key[end..])
  require every tail: Chars {
    if is_boundary(tail.chars) { not can_have(places, key[..end] + tail.chars) }
  }

  claim every at in end..key.size {
    if marks.starts_glyph(key[at]) { not can_have(places, key[..at]) }
  } by {
    tail = Chars { chars: key[end..at] }
    prove is_boundary(tail.chars) and key[..end] + tail.chars == key[..at]
  }
}

proof fn key_begins_with_stem(c: Char, stem: [Char], places: [Place], key: [Char]) {
  require is_stem(stem, loose_step(false, c))
  claim if can_begin(c, places, key) { stem.is_prefix_of(key) }

  step = loose_step(false, c)
  prove every ending: Chars {
    stem.is_prefix_of(arranged(step.letters + loose_letters(step.is_on_latin, ending.chars)))
  } by {
    marks.start_stays_put(step.letters + loose_letters(step.is_on_latin, ending.chars), stem.size)
  }
}

proof fn stem_can_be_passed(
  step: LooseStep,
  size: Int,
  cursor: Cursor,
  places: [Place],
  key: [Char],
) {
  require 0 <= size <= min(step.letters.size, key.size) and key[..size] == step.letters[..size]
  require every c in key[..size] { marks.stays_put(c) }
  require cursor.at == 0
    and cursor.pending == step.letters[size..]
    and cursor.is_on_latin == step.is_on_latin
  claim cursor.can_give(places, key[size..])
    == can_follow(step.letters, step.is_on_latin, places, key)

  prove every ending: Chars {
    (arranged(step.letters + loose_letters(step.is_on_latin, ending.chars)) == key)
      == (arranged(cursor.pending + loose_letters(step.is_on_latin, ending.chars)) == key[size..])
  } by {
    rest = loose_letters(step.is_on_latin, ending.chars)
    marks.start_stays_put(step.letters + rest, size)
  }
}

proof fn letters_around(is_on_latin: Bool, start: [Char], c: Char, ending: [Char]) {
  decreases start.size
  require loose_step(true, c) == loose_step(false, c)

  spec step = loose_step(false, c)
  claim loose_letters(is_on_latin, start + [c] + ending)
    == loose_letters(is_on_latin, start) + (step.letters + loose_letters(step.is_on_latin, ending))

  if not start.is_empty() {
    letters_around(loose_step(is_on_latin, start[0]).is_on_latin, start[1..], c, ending)
  }
}

proof fn key_around(start: [Char], c: Char, ending: [Char]) {
  require has_stem(c)

  spec step = loose_step(false, c)
  spec rest = arranged(step.letters + loose_letters(step.is_on_latin, ending))
  claim loose_key_of(start + [c] + ending) == loose_key_of(start) + rest
  claim not rest.is_empty() and marks.starts_glyph(rest[0])

  later = step.letters + loose_letters(step.is_on_latin, ending)
  letters_around(false, start, c, ending)
  marks.start_stays_put(later, 1)
  marks.arranged_in_two(loose_letters(false, start), later)
}

proof fn spells_around(places: [Place], at: Size, c: Char, chars: [Char]) {
  require at < places.size and not places.has(:gap)
  claim spells(places.with_item_at(at, :one_of([c])), chars)
    == (chars.get(at) == c
      and spells(places[..at], chars[..at])
      and spells(places[at + 1..], chars[at + 1..]))

  spells_by_place(places.with_item_at(at, :one_of([c])), chars)
}

spec fn fits_at(places: [Place], at: Size, c: Char, key: [Char], cut: Int) -> Bool {
  at < places.size
    and 0 <= cut <= key.size
    and can_have(places[..at], key[..cut])
    and can_begin(c, places[at + 1..], key[cut..])
}

proof fn stem_cuts_the_key(places: [Place], at: Size, c: Char, key: [Char]) {
  require at < places.size and not places.has(:gap) and has_stem(c)
  claim if can_have_with(places, at, c, key) {
    any cut in 0..key.size {
      marks.starts_glyph(key[cut]) and fits_at(places, at, c, key, cut)
    }
  } by {
    prove every spelling: Chars {
      if spells(places.with_item_at(at, :one_of([c])), spelling.chars)
          and loose_key_of(spelling.chars) == key {
        any cut in 0..key.size {
          marks.starts_glyph(key[cut]) and fits_at(places, at, c, key, cut)
        }
      }
    } by {
      spells_around(places, at, c, spelling.chars)
      start = Chars { chars: spelling.chars[..at] }
      ending = Chars { chars: spelling.chars[at + 1..] }
      key_around(start.chars, c, ending.chars)
    }
  }

  claim every cut in 0..=key.size {
    if fits_at(places, at, c, key, cut) { can_have_with(places, at, c, key) }
  } by {
    step = loose_step(false, c)
    prove every start: Chars, ending: Chars {
      if spells(places[..at], start.chars)
          and loose_key_of(start.chars) == key[..cut]
          and spells(places[at + 1..], ending.chars)
          and arranged(step.letters + loose_letters(step.is_on_latin, ending.chars)) == key[cut..] {
        can_have_with(places, at, c, key)
      }
    } by {
      spells_by_place(places[..at], start.chars)
      key_around(start.chars, c, ending.chars)
    }
  }
}
