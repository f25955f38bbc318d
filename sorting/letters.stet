// What each character of a street's name adds to the keys that it's matched by. The keys are built
// a character at a time, so that a search can share the work on a name's many spellings.

import unicode
import ./marks { character, characters_with, rank_of }

pub const dot_above: Char = '\u{307}'

// A loose key leaves these out.
pub const separators: List<Char> = [' ', '.', '-', '\u{2010}', '\u{2011}', '\'', '’']

// No character stands for more letters and marks than this.
type Parts = List<Char> where it.size <= 4

// Every character that Unicode takes apart is in one of these, as a test checks. Trying the rest
// would slow the build.
const composed_ranges = [
  (0xc0, 0x30ff),
  (0xac00, 0xd7a3),
  (0xf900, 0xfb4f),
  (0x10500, 0x119ff),
  (0x16100, 0x16dff),
  (0x1d100, 0x1d1ff),
  (0x2f800, 0x2fa1f),
]

// What each character is made of, apart from those that are just themselves in both keys.
pub const unusual: Map<Char, Parts> = list_unusual() else panic("Unicode's tables are as expected")

fn list_unusual() -> Map<Char, Parts>? {
  var found = Map<Char, Parts>()
  for c in separators + "łøđħŧ".char_list() { found[c] = [c] }
  for c in (try characters_with("M")).filter(is_mark) { found[c] = [c] }
  for c in try characters_with("Changes_When_Casefolded") { found[c] = try parts_of(c) }
  for (first, last) in composed_ranges {
    for code in first..=last {
      c = try character(code)
      parts = try parts_of(c)
      if parts != [c] { found[c] = parts }
    }
  }

  // Turkish pairs I with ı and İ with i, and other languages pair I with i, so all four have to
  // match.
  found['ı'] = ['i']
  for c in try characters_with("White_Space") { found[c] = [' '] }
  for c in try characters_with("Default_Ignorable_Code_Point") { found[c] = [] }
  found
}

// Takes a character apart, and folds its case.
fn parts_of(c: Char) -> Parts? {
  var codes = List<Int>(), parts = ""
  unicode.push_nfd_codes(edit codes, c)
  for code in codes {
    part = "{try character(code)}"

    // Folding would make this mark a letter too soon, before others have been sorted past it.
    parts.add(if code == Int(marks.iota_below) { part } else { unicode.fold_full(part) })
  }

  Parts.of(parts.char_list())
}

pub fn is_usual(c: Char) -> Bool {
  c is 'a'..='z' | '0'..='9' or not (unusual.has(c) or is_padding(c))
}

pub fn unusual_characters() -> List<Char> {
  claim every c: Char { is_usual(c) or result.has(c) }

  unusual.keys() + [padding(true), padding(false)]
}

// Whether it's a control character, or the mark that a converter leaves for a lost one.
pub fn is_damaged(c: Char) -> Bool {
  c == '\u{fffd}' or (c is '\0'..='\u{1f}' | '\u{7f}'..='\u{9f}' and not c.is_space())
}

// Whether it's a space, or can't be seen.
pub fn is_invisible(c: Char) -> Bool { c.is_space() or unicode.is_default_ignorable(c) }

// Whether it's no letter or digit, and so may just be a smudge. A few letters can't be seen.
pub fn is_blank(c: Char) -> Bool {
  is_invisible(c) or not (unicode.is_letter(c) or is_numeral(c))
}

// Some scripts' digits aren't decimal, such as Ethiopic ones.
fn is_numeral(c: Char) -> Bool {
  unicode.category(c) is :decimal_number | :letter_number | :other_number
}

fn is_mark(c: Char) -> Bool { unicode.category(c) == :nonspacing_mark or rank_of(c) > 0 }

type Spacing = at_start | in_word | after_space

// What the characters so far mean for the next one, in a street's key.
pub type Context { spacing: Spacing, is_on_i: Bool }

pub const first_context = Context { spacing: :at_start, is_on_i: false }

pub data ExactStep { letters: List<Char>, context: Context }

// Two names have the same key if they only differ in case, in how wide their spaces are, or in
// characters that can't be seen.
pub fn exact_step(context: Context, c: Char) -> ExactStep {
  var step = ExactStep { letters: [], context }
  if is_usual(c) or is_padding(c) {
    step.add(c, true)
  } else {
    for at, part in unusual.get(c) else never { step.add(part, at == 0) }
  }

  step
}

pub fn ExactStep.add(edit self, part: Char, is_first: Bool) {
  // Other accents may come between an i and its dot.
  if not is_mark(part) { @context.is_on_i = part == 'i' and is_first }
  if @context.is_on_i and part == dot_above { return }

  if part == ' ' {
    if @context.spacing == :in_word { @context.spacing = :after_space }
    return
  }

  if @context.spacing == :after_space { @letters.push(' ') }
  @letters.push(part)
  @context.spacing = :in_word
}

pub data LooseStep { letters: List<Char>, is_on_latin: Bool }

pub fn LooseStep.first(self) -> Char? { @letters.first() }

// A loose key also has no spaces, full stops, hyphens or apostrophes, and no accents on its Latin
// letters. In other scripts, a mark often makes another letter or is a vowel.
pub fn loose_step(is_on_latin: Bool, c: Char) -> LooseStep {
  if c == padding(is_on_latin) { return LooseStep { letters: [], is_on_latin } }
  if is_usual(c) { return LooseStep { letters: [c], is_on_latin: is_latin(c) } }

  var step = LooseStep { letters: [], is_on_latin }
  for part in unusual.get(c) else [c] {
    if not is_mark(part) { step.is_on_latin = is_latin(part) }
    if step.is_on_latin and is_accent(part) { continue }
    if not separators.has(part) { step.letters.push(without_stroke(part)) }
  }

  step
}

pub fn is_latin(c: Char) -> Bool { unicode.script(c) == :latin }

pub fn is_accent(c: Char) -> Bool {
  unicode.category(c) == :nonspacing_mark and c != marks.iota_below
}

// Unicode doesn't separate a stroke from its letter, as it does an accent.
table without_stroke(letter: Char) -> Char {
  'ł'  => 'l'
  'ø'  => 'o'
  'đ'  => 'd'
  'ħ'  => 'h'
  'ŧ'  => 't'
  else => letter
}

// This makes any key longer, but leaves a loose key as it was. The proofs on gaps need that, and
// can't read Unicode's tables, so both steps spell out what they'd do with it anyway.
pub fn padding(is_on_latin: Bool) -> Char {
  if is_on_latin { '\u{301}' } else { '.' }
}

fn is_padding(c: Char) -> Bool { c == padding(true) or c == padding(false) }

pub proof fn padding_is_loose(is_on_latin: Bool, context: Context) {
  spec c = padding(is_on_latin)
  claim not is_damaged(c) and not exact_step(context, c).letters.is_empty()
  claim loose_step(is_on_latin, c) == LooseStep { letters: [], is_on_latin }
}
