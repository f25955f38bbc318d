import random { Rng }
import ../tests/helpers { places_of }
import ./letters
import ./regions { Span }

fn streets_of(plan_names: [Text]) -> Streets {
  var by_name = Map<Name, Number>()
  for name in plan_names {
    _ = numbering.number_for(edit by_name, Name.of(name.char_list()))
  }

  Streets(by_name)
}

// An unread street has every number, so it has one more than any other can.
fn Streets.numbers_in(self, set: StreetSet) -> List<Int> {
  List.filled_by(@by_name.size + 2, n => n).filter(n => set.first_in(Span.only(n)) is not none)
}

fn Streets.numbers_spelled(self, street: [Place]) -> List<Int> {
  @numbers_in(@look_up([], street).streets)
}

fn spelled_in_park(street: Str) -> List<Int> {
  streets = streets_of(["Park Way", "Parkway", "Q 1", "Q1", "Elm"])
  streets.numbers_spelled(places_of(street))
}

test spelled_in_park {
  "[pP]ark Way"      => [1]
  "Park[ \u{ad}]Way" => [1, 2]
  "Park[ -]Way"      => [1, 2]
  "Par[kh] Way"      => [0, 1]
  "Park W[aá]y"      => [1, 2]
  "[EÉ]l[mM]"        => [5]
  "El?"              => [0, 5]

  // There's a y with an accent, but no q or 1 with one.
  "Park Wa?"         => [0, 1, 2]
  "? 1"              => [0, 3]
  "Q?"               => [0, 4]
  "Q*1"              => [0, 3, 4]
  "[Q ]?"            => [0, 1, 2, 3, 4, 5, 6]
}

// These fold, sort or vanish in each of the ways that a character can.
const awkward: List<Char> =
  "asSßiİfﬁqéł .\u{ad}αιᾳий\u{301}\u{306}\u{307}\u{323}\u{345}\u{1100}\u{1161}가".char_list()

// A few characters at a time make names that often meet.
fn random_alphabet(edit rng: Rng) -> List<Char> {
  List.filled_by(rng.between(2, 6), _ => rng.choice(awkward) else never)
}

fn random_chars(alphabet: [Char], most: Int, edit rng: Rng) -> List<Char> {
  List.filled_by(rng.between(1, most), _ => rng.choice(alphabet) else never)
}

fn random_streets(alphabet: [Char], edit rng: Rng) -> Streets {
  drawn = List.filled_by(rng.below(40), _ => random_chars(alphabet, 4, edit rng))
  has_aliases = rng.below(2) == 0
  var by_name = Map<Name, Number>()
  for chars in drawn.filter(chars => not names.is_unread(chars)) {
    number = if has_aliases { min(rng.between(1, 4), by_name.size + 1) } else { by_name.size + 1 }
    _ = by_name.get_or_insert(Name.of(chars), number)
  }

  Streets(by_name)
}

fn random_places(alphabet: [Char], most: Int, edit rng: Rng) -> List<Place> {
  List.filled_by(rng.between(1, most), _ => Place.one_of(random_chars(alphabet, 2, edit rng)))
}

// Sorts each spelling as a whole name. Each place has a list of what it may be filled with.
fn Streets.by_listing(self, fillings: [List<List<Char>>]) -> List<Int> {
  var spellings: List<List<Char>> = [[]]
  for place in fillings {
    spellings = spellings.flat_map(start => place.map(more => start + more))
  }

  var sets = Set<List<Int>>()
  for spelling in spellings { sets.add(@numbers_in(@named(spelling))) }
  Set.of(sets.keys().flat_map(set => set)).keys().sorted()
}

fn fillings_of(place: Place, unread: [Char]) -> List<List<Char>> {
  (if place is :one_of(candidates) { candidates[..] } else { unread }).map(c => List.filled(1, c))
}

test "candidates stand for just the streets that their spellings do" (seed: u64) {
  var rng = random.new(seed)
  alphabet = random_alphabet(edit rng)
  streets = random_streets(alphabet, edit rng)
  for _ in 0..20 {
    street = random_places(alphabet, 6, edit rng)
    expect streets.numbers_spelled(street)
      == streets.by_listing(street.map(place => fillings_of(place, [])))
  }
}

// Every character that shares a part with an awkward one, apart from most of the accented letters
// and Korean syllables, and some that share none.
const unread_characters: List<Char> = awkward
  + "z-\u{300}\u{344}".char_list()
  + letters.unusual.keys().filter(c => {
    parts = letters.unusual.get(c) else never
    not parts.is_empty()
      and parts[..parts.size - 1].all(part => awkward.has(part) or part == 'e')
      and (awkward.has(parts[0]) or parts[0] is 'e' | 'l')
      and (parts[0] != '\u{1100}' or c == '가')
  })

test "an unread place stands for just the streets that its characters do" (seed: u64) {
  var rng = random.new(seed)
  alphabet = random_alphabet(edit rng)
  streets = random_streets(alphabet, edit rng)
  for _ in 0..3 {
    var street = random_places(alphabet, 3, edit rng)
    street.insert(rng.below(street.size + 1), :unread)
    expect streets.numbers_spelled(street)
      == streets.by_listing(street.map(place => fillings_of(place, unread_characters)))
  }
}

// An unread place can be invisible, and none of these keys has room for as many as the run has.
test "a gap stands for the same streets as a long run of unread places" (seed: u64) {
  var rng = random.new(seed)
  alphabet = random_alphabet(edit rng)
  streets = random_streets(alphabet, edit rng)
  street = random_places(alphabet, 3, edit rng)
  at = rng.below(street.size + 1)
  with_gap = street[..at] + [Place.gap] + street[at..]
  with_run = street[..at] + List.filled(18, Place.unread) + street[at..]
  expect streets.numbers_spelled(with_gap) == streets.numbers_spelled(with_run)
}

test "a place's outcomes are the sets of streets that its characters leave" (seed: u64) {
  var rng = random.new(seed)
  alphabet = random_alphabet(edit rng)
  streets = random_streets(alphabet, edit rng)
  var street = random_places(alphabet, 3, edit rng)
  for _ in 0..rng.between(1, 2) { street.insert(rng.below(street.size + 1), :unread) }

  doubts = streets.doubts(streets.look_up([], street))
  if can_be_unread(street) {
    expect doubts.is_empty()
    return
  }

  for at, place in street {
    left = fillings_of(place, unread_characters).map(filling => {
      streets.numbers_spelled(street[..at] + [Place.one_of(filling)] + street[at + 1..])
    })

    if doubts.first_where(doubt => doubt.at == at) is some(doubt) {
      expect doubt.outcomes.map(set => streets.numbers_in(set)).sorted()
        == Set.of(left).keys().sorted()
    } else {
      expect Set.of(left).size == 1
    }
  }
}

test "the orders of a letter's marks aren't tried one by one" {
  streets =
    streets_of(List.filled_by(41, n => "α" + "\u{301}".repeat(n) + "\u{323}".repeat(40 - n)))
  expect streets.numbers_spelled(places_of("α" + "[\u{301}\u{323}]".repeat(40)))
    == List.filled_by(41, n => n + 1)
}
