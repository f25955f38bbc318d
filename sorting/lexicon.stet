// Holds a plan's loose keys, and finds which of them a partly read name can have.

part lexicon_candidates, lexicon_proofs

import ./cursors { Cursor, any_gives, give_the_same, is_closed, leads }
import ./letters { LooseStep, loose_step }
import ./marks { Chars, arranged, is_boundary }
import ./names { loose_key_of, loose_letters }
import ./places { Place, spells_by_place }
import ./readings { spells }

pub type LooseKeys = Set<List<Char>>

// A key's position among the lexicon's.
pub type KeyId = distinct Int

type Glyphs = Set<List<Char>>

// A word is a key, written as the numbers of its glyphs.
pub type Lexicon { pub readonly keys: LooseKeys, glyphs: Glyphs, words: List<List<u32>> }
  claim @words.size == @keys.size
  claim every at, word in @words { is_word(@glyphs.keys(), word, @keys.keys()[at]) }

spec fn is_word(glyphs: [List<Char>], word: [u32], key: [Char]) -> Bool {
  decreases word.size

  if word.is_empty() { return key.is_empty() }
  glyphs.get(word[0]) is some(glyph)
    and not glyph.is_empty()
    and glyph.is_prefix_of(key)
    and (every at in 1..glyph.size { not marks.starts_glyph(glyph[at]) })
    and is_boundary(key[glyph.size..])
    and is_word(glyphs, word[1..], key[glyph.size..])
}

proof fn word_outlasts_new_glyphs(
  glyphs: [List<Char>],
  more: [List<Char>],
  word: [u32],
  key: [Char],
) {
  decreases word.size
  require glyphs.is_prefix_of(more) and is_word(glyphs, word, key)
  claim is_word(more, word, key)

  if not word.is_empty() {
    word_outlasts_new_glyphs(glyphs, more, word[1..], key[glyphs[word[0]].size..])
  }
}

pub fn Lexicon.new(take keys: LooseKeys) -> Lexicon {
  claim identical(result.keys, old keys)

  var glyphs = Glyphs(), words = List<List<u32>>()
  for done in 0..keys.size {
    invariant words.size == done

    // New glyphs get new numbers, so the earlier words keep their meaning.
    invariant every at, word in words { is_word(glyphs.keys(), word, keys.keys()[at]) }

    spec before = glyphs.keys()
    word = word_for(edit glyphs, keys.key_at(done))
    prove every at, earlier in words { is_word(glyphs.keys(), earlier, keys.keys()[at]) } by {
      word_outlasts_new_glyphs(before, glyphs.keys(), earlier, keys.keys()[at])
    }

    words.push(word)
  }

  Lexicon { keys, glyphs, words }
}

pub spec fn Lexicon.has(self, id: KeyId) -> Bool { 0 <= Int(id) < @keys.size }

pub fn Lexicon.key(self, id: KeyId) -> [Char] {
  proved require @has(id)

  @keys.key_at(Int(id))
}

pub fn Lexicon.find(self, key: [Char]) -> KeyId? { KeyId(try @keys.position(key)) }

pub fn Lexicon.ids(self) -> List<KeyId> {
  claim every id: KeyId { result.has(id) == @has(id) }

  List.filled_by(@keys.size, at => KeyId(at))
}

// Numbers any of the key's glyphs that are new.
fn word_for(edit glyphs: Glyphs, key: [Char]) -> List<u32> {
  claim (old glyphs.keys()).is_prefix_of(glyphs.keys()) and is_word(glyphs.keys(), result, key)

  var backward = List<u32>(), end = key.size
  backward.reserve(key.size)
  for start in reverse 0..key.size {
    invariant (old glyphs.keys()).is_prefix_of(glyphs.keys()) and start <= end <= key.size
    invariant if start == 0 { end == 0 } else { is_boundary(key[end..]) }
    invariant start == 0 or every at in start..end { not marks.starts_glyph(key[at]) }

    if start > 0 and not marks.starts_glyph(key[start]) { continue }

    spec before = glyphs.keys()
    spec word = backward.reversed()
    glyph = key[start..end]
    number = glyphs.position(glyph) else glyphs.size
    if number == glyphs.size { glyphs.add(glyph) }
    proof word_outlasts_new_glyphs(before, glyphs.keys(), word, key[end..])
    backward.push(u32(number))
    end = start
  }

  backward.reverse()
  backward
}

pub spec fn can_have(places: [Place], loose_key: [Char]) -> Bool {
  any spelling: Chars {
    spells(places, spelling.chars) and loose_key_of(spelling.chars) == loose_key
  }
}

pub spec fn can_have_with(places: [Place], at: Size, c: Char, loose_key: [Char]) -> Bool {
  at < places.size and can_have(places.with_item_at(at, :one_of([c])), loose_key)
}

// Returns the keys that some spelling has. It only tries those in `among`.
pub fn Lexicon.matches(self, places: [Place], among: [KeyId]) -> List<KeyId> {
  proved require every id in among { @has(id) }
  claim every id: KeyId {
    result.has(id) == (among.has(id) and can_have(places, @key(id)))
  }

  var found = List<KeyId>(), automaton = Automaton.new(places, @glyphs)
  for id in among {
    if automaton.accepts(places, @glyphs, 0, @words[Int(id)], proof_only(@keys.keys()[Int(id)])) {
      found.push(id)
    }
  }

  found
}

// Remembers where each glyph leads from each set of cursors, so that most cost just one lookup. It
// starts at its first state.
data Automaton { states: List<State>, numbers: Set<List<Cursor>> }

data State { cursors: List<Cursor>, can_end: Bool, next: List<Move> }

type Move = unknown | dead_end | to(u32)

spec fn Automaton.is_sound(self, places: [Place], glyphs: [List<Char>]) -> Bool {
  @states.size == @numbers.size > 0
    and @numbers.keys()[0] == [Cursor {}]
    and every at, state in @states { state.is_sound(places, glyphs, @numbers.keys(), at) }
}

// `starts` has the cursors that each state was made from.
spec fn State.is_sound(
  self,
  places: [Place],
  glyphs: [List<Char>],
  starts: [List<Cursor>],
  at: Int,
) -> Bool {
  0 <= at < starts.size
    and is_closed(places, @cursors)
    and give_the_same(places, starts[at], @cursors)
    and @can_end == any_gives(places, @cursors, [])
    and @next.size == glyphs.size
    and every glyph, move in @next {
      match move {
        :unknown => true
        :dead_end => leads(places, @cursors, glyphs[glyph], [])
        :to(next) => next < starts.size and leads(places, @cursors, glyphs[glyph], starts[next])
      }
    }
}

fn Automaton.new(places: [Place], glyphs: Glyphs) -> Automaton {
  claim result.is_sound(places, glyphs.keys())

  start: List<Cursor> = [Cursor {}]
  var numbers = Set<List<Cursor>>()
  numbers.add(start)
  Automaton { states: [State.new(places, glyphs, start)], numbers }
}

fn State.new(places: [Place], glyphs: Glyphs, start: [Cursor]) -> State {
  claim is_closed(places, result.cursors) and give_the_same(places, start, result.cursors)
  claim result.can_end == any_gives(places, result.cursors, [])
  claim result.next.size == glyphs.size and every move in result.next { move == :unknown }

  all = cursors.with_silent_moves(places, start)
  can_end = cursors.can_end(places, all)
  State { cursors: all, can_end, next: List.filled(glyphs.size, Move.unknown) }
}

fn Automaton.accepts(
  edit self,
  places: [Place],
  glyphs: Glyphs,
  start: u32,
  word: [u32],
  key: ProofOnly<[Char]>,
) -> Bool {
  proved require @is_sound(places, glyphs.keys()) and is_word(glyphs.keys(), word, key)
  proved require start < @states.size
  spec is_accepted = any_gives(places, (old @numbers.keys())[start], key)
  claim @is_sound(places, glyphs.keys()) and result == is_accepted

  var state = start
  spec var rest = key
  for at, glyph in word {
    invariant is_word(glyphs.keys(), word[at..], rest)
    invariant any_gives(places, @numbers.keys()[state], rest) == is_accepted

    spec tail = rest[glyphs.keys()[glyph].size..]
    prove word[at..][1..] == word[at + 1..] and rest == glyphs.keys()[glyph] + tail
    if @states[state].next[glyph] == :unknown { @learn(places, glyphs, state, glyph) }
    proof @move_is_right(places, glyphs.keys(), state, glyph, tail)
    :to(next) = @states[state].next[glyph] else return false
    state = next
    spec rest = tail
  }

  @states[state].can_end
}

fn Automaton.learn(edit self, places: [Place], glyphs: Glyphs, state: u32, glyph: u32) {
  proved require @is_sound(places, glyphs.keys()) and state < @states.size
  proved require glyph < glyphs.size and not glyphs.keys()[glyph].is_empty()
  claim @is_sound(places, glyphs.keys()) and (old @numbers.keys()).is_prefix_of(@numbers.keys())
  claim @states[state].next[glyph] != :unknown

  reached = cursors.after_glyph(places, @states[state].cursors, glyphs.key_at(glyph))
  move: Move = if reached.is_empty() { :dead_end } else { :to(@state_for(places, glyphs, reached)) }
  @states[state].next[glyph] = move
}

fn Automaton.state_for(edit self, places: [Place], glyphs: Glyphs, start: [Cursor]) -> u32 {
  proved require @is_sound(places, glyphs.keys())
  claim @is_sound(places, glyphs.keys()) and (old @numbers.keys()).is_prefix_of(@numbers.keys())
  claim (old @states).is_prefix_of(@states)
  claim result < @numbers.size and @numbers.keys()[result] == start

  if @numbers.position(start) is some(known) { return u32(known) }

  @numbers.add(start)
  @states.push(State.new(places, glyphs, start))
  u32(@numbers.size - 1)
}

proof fn Automaton.move_is_right(
  self,
  places: [Place],
  glyphs: [List<Char>],
  state: Int,
  glyph: Int,
  tail: [Char],
) {
  require @is_sound(places, glyphs)
    and 0 <= state < @states.size
    and 0 <= glyph < glyphs.size
    and is_boundary(tail)
  claim match @states[state].next[glyph] {
    :unknown => true
    :dead_end => not any_gives(places, @numbers.keys()[state], glyphs[glyph] + tail)
    :to(next) => next < @states.size
      and any_gives(places, @numbers.keys()[state], glyphs[glyph] + tail)
        == any_gives(places, @numbers.keys()[next], tail)
  }
}
