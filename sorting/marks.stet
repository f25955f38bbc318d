// The order of the marks on a letter. Marks of different kinds, such as one above the letter and
// one below it, mean the same in either order, so a street's keys have them in Unicode's order.

part marks_proofs

import unicode

// The iota under a Greek letter comes after all its other marks, and is then a letter of its own.
pub const iota_below: Char = '\u{345}'
pub const iota: Char = 'ι'

const ranks: Map<Char, Size> = list_ranks() else panic("Unicode lists its marks")

// The library doesn't give Unicode's combining classes, but it does sort by them.
fn list_ranks() -> Map<Char, Size>? {
  movable = (try characters_with("M")).filter(c => c == iota_below or are_swapped(iota_below, c))
  var found = Map<Char, Size>(), previous: Char? = none, rank: Size = 1
  for c in unicode.nfd(Text.from_chars(movable)).chars {
    if previous is some(lower) and are_swapped(c, lower) { rank = try Size.of(rank + 1) }
    found[c] = rank
    previous = c
  }

  found
}

fn are_swapped(a: Char, b: Char) -> Bool { unicode.nfd("{a}{b}") == "{b}{a}" }

// Lists the characters that have one of Unicode's properties.
pub fn characters_with(property: Str) -> List<Char>? {
  var found = List<Char>()
  for range in (try unicode.property_ranges(property)).chunks(2) {
    [first, last] = range else return none
    for code in first..=last { found.push(try character(code)) }
  }

  found
}

pub fn character(code: Int) -> Char? { Char.of(try u32.of(code)) }

// Marks are sorted by this. It's 0 for a letter, and for any mark that has to stay where it is.
pub fn rank_of(c: Char) -> Size {
  if c < '\u{300}' or c == iota { 0 } else { ranks.get(c) else 0 }
}

// Whether `mark` belongs after `next`.
fn passes(mark: Char, next: Char) -> Bool {
  0 < rank_of(next) < rank_of(mark) and next != iota_below
}

pub fn settled(c: Char) -> Char {
  if c == iota_below { iota } else { c }
}

// Any characters at all, for claims to range over.
pub spec data Chars { chars: [Char] }

// Puts a character in front of a key, and moves it past the marks that belong before it.
pub spec fn put(c: Char, key: [Char]) -> [Char] {
  decreases key.size
  claim result.size == key.size + 1

  if key.size > 0 and passes(c, key[0]) { [key[0]] + put(c, key[1..]) } else { [settled(c)] + key }
}

pub spec fn arranged(letters: [Char]) -> [Char] {
  decreases letters.size
  claim result.size == letters.size

  if letters.is_empty() { [] } else { put(letters[0], arranged(letters[1..])) }
}

pub fn arrange(take letters: List<Char>) -> List<Char> {
  claim result == arranged(old letters)

  for at in reverse 0..letters.size {
    invariant letters == (old letters)[..at] + arranged((old letters)[at..])

    put_first(edit letters[at..])
  }

  letters
}

fn put_first(edit letters: [Char]) {
  require not letters.is_empty()
  claim letters == put((old letters)[0], (old letters)[1..])

  first = letters[0]
  var at = 0
  while at + 1 < letters.size and passes(first, letters[at + 1]) {
    invariant letters[..at] + put(first, letters[at + 1..]) == put(first, (old letters)[1..])

    letters[at] = letters[at + 1]
    at += 1
  }

  letters[at] = settled(first)
}

// Whether these starts of a name give the same key, whatever follows them.
pub spec fn is_same_start(a: [Char], b: [Char]) -> Bool {
  every tail: Chars { arranged(a + tail.chars) == arranged(b + tail.chars) }
}

// Adds letters to the start of a name, so that it doesn't matter what order the marks came in.
pub fn extend_in_order(edit start: List<Char>, letters: [Char]) {
  claim is_same_start(start, old start + letters)

  for done, c in letters {
    at = (start.find_last_where(mark => not passes(mark, c)) else -1) + 1
    proof inserting_keeps_the_start(start, at, c, old start + letters[..done])
    start.insert(at, c)
  }
}

// The key that `c` would have to be put in front of to give this one.
pub spec fn taken(key: [Char], c: Char) -> [Char]? {
  decreases key.size
  claim if result is some(rest) { rest.size == key.size - 1 and key.has(settled(c)) }

  if key.is_empty() { return none }
  if passes(c, key[0]) { return [key[0]] + try taken(key[1..], c) }
  if key[0] != settled(c) or (key.size > 1 and passes(c, key[1])) { none } else { key[1..] }
}

// The same for several letters.
pub spec fn remainder(key: [Char], letters: [Char]) -> [Char]? {
  decreases letters.size

  if letters.is_empty() { key } else { remainder(try taken(key, letters[0]), letters[1..]) }
}

pub fn without_first(key: [Char], c: Char) -> List<Char>? {
  claim result == taken(key, c)

  at = key.find_where(other => not passes(c, other)) else key.size
  proof taken_past(key, c, at)
  if key.get(at) != settled(c) or (key.get(at + 1) is some(next) and passes(c, next)) {
    return none
  }

  key[..at] + key[at + 1..]
}

pub fn without_start(key: [Char], letters: [Char]) -> List<Char>? {
  claim result == remainder(key, letters)

  var rest = copy key
  for at, c in letters {
    invariant remainder(rest, letters[at..]) == remainder(key, letters)

    rest = try without_first(rest, c)
  }

  rest
}

// Returns the characters that can have been written first, of those that make up this key.
pub fn first_letters(key: [Char]) -> List<Char> {
  claim every c: Char { taken(key, c) is none or result.has(c) }

  var found = List<Char>()
  for at, c in key {
    invariant every other: Char {
      taken(key, other) is none or taken(key[at..], other) is not none or found.has(other)
    }

    found.push_unique(c)
    if c == iota { found.push_unique(iota_below) }
    if rank_of(c) == 0 { break }
  }

  found
}

// A glyph is a letter with its marks. No mark is ever moved from one to another.
pub fn starts_glyph(c: Char) -> Bool { rank_of(c) == 0 and c != iota }

// Whether putting a key in order neither changes this character nor moves a mark past it.
pub fn stays_put(c: Char) -> Bool { starts_glyph(c) and settled(c) == c }

pub spec fn is_boundary(key: [Char]) -> Bool { key.is_empty() or starts_glyph(key[0]) }
