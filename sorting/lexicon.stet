// Finds which of a plan's loose keys a partly read name can have.

import ./cursors { Cursor }
import ./marks
import ./places { Place }

// A word is a key, written as the numbers of its glyphs.
pub type Lexicon { glyphs: Set<List<Char>> = Set(), words: List<List<u32>> = [] }

pub fn Lexicon.new() -> Lexicon { Lexicon {} }

pub fn Lexicon.add(edit self, key: [Char]) {
  var word = List<u32>(), start = 0
  word.reserve(key.size)
  for end in 1..=key.size {
    if end < key.size and not marks.starts_glyph(key[end]) { continue }

    glyph = key[start..end]
    word.push(u32(@glyphs.position(glyph) else @glyphs.size))
    @glyphs.add(glyph)
    start = end
  }

  @words.push(word)
}

// Returns the positions of the keys that some spelling has. It only tries those in `among`.
pub fn Lexicon.matches(self, places: [Place], among: [Size]) -> List<Size> {
  var found = List<Size>(), automaton = Automaton.new(places, @glyphs)
  for at in among {
    if automaton.accepts(places, @glyphs, @words[at]) { found.push(at) }
  }

  found
}

// Remembers where each glyph leads from each set of cursors, so that most cost just one lookup. It
// starts at its first state.
type Automaton { states: List<State>, numbers: Map<List<Cursor>, Size> }

data State { cursors: List<Cursor>, can_end: Bool, next: List<Move> }

type Move = unknown | dead_end | to(u32)

fn Automaton.new(places: [Place], glyphs: Set<List<Char>>) -> Automaton {
  var automaton = Automaton { states: [], numbers: Map() }
  _ = automaton.state_of(places, glyphs, [Cursor {}])
  automaton
}

fn Automaton.state_of(
  edit self,
  places: [Place],
  glyphs: Set<List<Char>>,
  take reached: List<Cursor>,
) -> Size {
  if @numbers.get(reached) is some(known) { return known }

  @numbers[reached] = @states.size
  all = cursors.with_silent_moves(places, reached)
  can_end = cursors.can_end(places, all)
  @states.push(State { cursors: all, can_end, next: List.filled(glyphs.size, Move.unknown) })
  @states.size - 1
}

fn Automaton.accepts(edit self, places: [Place], glyphs: Set<List<Char>>, word: [u32]) -> Bool {
  var state: u32 = 0
  for glyph in word {
    if @states[state].next[glyph] == :unknown { @learn(places, glyphs, state, glyph) }
    :to(next) = @states[state].next[glyph] else return false
    state = next
  }

  @states[state].can_end
}

fn Automaton.learn(edit self, places: [Place], glyphs: Set<List<Char>>, state: Size, glyph: u32) {
  reached = cursors.after_glyph(places, @states[state].cursors, glyphs.key_at(glyph))
  move: Move = if reached.is_empty() {
    :dead_end
  } else {
    :to(u32(@state_of(places, glyphs, reached)))
  }

  @states[state].next[glyph] = move
}
