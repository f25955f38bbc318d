// Why a key can be matched one letter at a time, whatever order its marks were written in.

part of marks

proof fn taken_past(key: [Char], c: Char, count: Int) {
  decreases count
  require 0 <= count <= key.size and every other in key[..count] { passes(c, other) }
  claim if taken(key[count..], c) is some(rest) {
    taken(key, c) == key[..count] + rest
  } else {
    taken(key, c) is none
  }

  if count > 0 { taken_past(key[1..], c, count - 1) }
}

pub proof fn taken_undoes_put(c: Char, rest: [Char], key: [Char]) {
  decreases key.size
  claim (put(c, rest) == key) == (taken(key, c) == rest)

  if not key.is_empty() and not rest.is_empty() { taken_undoes_put(c, rest[1..], key[1..]) }
}

pub proof fn remainder_is_the_rest(start: [Char], letters: [Char], key: [Char]) {
  decreases start.size
  claim (arranged(start + letters) == key) == (remainder(key, start) == arranged(letters))

  if not start.is_empty() {
    taken_undoes_put(start[0], arranged(start[1..] + letters), key)
    if taken(key, start[0]) is some(rest) { remainder_is_the_rest(start[1..], letters, rest) }
  }
}

// What follows a glyph makes no difference to which of its letters can come first.
pub proof fn taken_from_glyph(glyph: [Char], tail: [Char], c: Char) {
  decreases glyph.size
  require is_boundary(tail) and (not glyph.is_empty() or not starts_glyph(c))
  claim if taken(glyph, c) is some(rest) {
    taken(glyph + tail, c) == rest + tail
  } else {
    taken(glyph + tail, c) is none
  }

  if not glyph.is_empty() and passes(c, glyph[0]) { taken_from_glyph(glyph[1..], tail, c) }
}

proof fn marks_commute(a: Char, b: Char, key: [Char]) {
  decreases key.size
  require passes(a, b)
  claim put(a, put(b, key)) == put(b, put(a, key))

  if not key.is_empty() { marks_commute(a, b, key[1..]) }
}

// A mark can be written earlier, before any that belong after it.
proof fn mark_moves_back(start: [Char], at: Int, c: Char, tail: [Char]) {
  decreases start.size
  require 0 <= at <= start.size and every mark in start[at..] { passes(mark, c) }
  claim arranged(start[..at] + [c] + start[at..] + tail) == arranged(start + [c] + tail)

  if not start.is_empty() {
    mark_moves_back(start[1..], max(at - 1, 0), c, tail)
    if at == 0 { marks_commute(start[0], c, arranged(start[1..] + tail)) }
  }
}

pub proof fn same_start_gives_same_key(a: [Char], b: [Char], tail: [Char]) {
  require is_same_start(a, b)
  claim arranged(a + tail) == arranged(b + tail)

  wrapped = Chars { chars: tail }
  prove arranged(a + wrapped.chars) == arranged(b + wrapped.chars)
}

proof fn inserting_keeps_the_start(start: [Char], at: Int, c: Char, other: [Char]) {
  require is_same_start(start, other)
    and 0 <= at <= start.size
    and every mark in start[at..] { passes(mark, c) }
  claim every tail: Chars {
    arranged(start[..at] + [c] + start[at..] + tail.chars) == arranged(other + [c] + tail.chars)
  } by {
    mark_moves_back(start, at, c, tail.chars)
    same_start_gives_same_key(start, other, [c] + tail.chars)
  }
}

pub proof fn start_stays_put(letters: [Char], size: Int) {
  decreases size
  require 0 <= size <= letters.size and every c in letters[..size] { stays_put(c) }
  claim arranged(letters) == letters[..size] + arranged(letters[size..])

  if size > 0 { start_stays_put(letters[1..], size - 1) }
}

proof fn put_stops_at_boundary(c: Char, start: [Char], tail: [Char]) {
  decreases start.size
  require is_boundary(tail)
  claim put(c, start + tail) == put(c, start) + tail

  if not start.is_empty() { put_stops_at_boundary(c, start[1..], tail) }
}

pub proof fn arranged_in_two(start: [Char], tail: [Char]) {
  decreases start.size
  require is_boundary(arranged(tail))
  claim arranged(start + tail) == arranged(start) + arranged(tail)

  if not start.is_empty() {
    arranged_in_two(start[1..], tail)
    put_stops_at_boundary(start[0], arranged(start[1..]), arranged(tail))
  }
}
