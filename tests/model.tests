// Compares the library with a model that lists every reading, on random plans of a small town.
// The model is written from SPEC.md, and calls none of the library's code.

import random { Rng }
import ../sortplan { Address, Decision, Outcome, Plan }

// No route names the last street.
const street_names: List<Text> = ["Elm", "Oak", "Ash"]

// Routes stay below these, so higher codes and houses are all alike.
const code_limit = 23
const house_limit = 23

// `path` lists the bins from manual review, which is 0, down to this one.
data Bin { path: List<Int>, is_carrier: Bool }

data Town { bins: List<Bin>, rules: List<Rule> }

data Rule {
  codes: (Int, Int),
  street: Int?,
  houses: (Int, Int)?,
  side: Int?,
  priority: Int,
  bin: Int?,  // This is none for addresses that don't exist.
}

// The candidates for two characters of a code, and then for those of a house number, if any.
data Piece { characters: List<List<Int>>, street: Int? }

data Reading { characters: List<Int>, street: Int, house: Int, bin: Int }

fn Rule.covers(self, code: Int, street: Int, house: Int) -> Bool {
  if not @codes.0 <= code <= @codes.1 { return false }
  if @houses is some((low, high)) and not low <= house <= high { return false }
  (@street is none or @street == street) and (@side is none or @side == house % 2)
}

fn name_of(bin: Int) -> Text {
  if bin == 0 { "review" } else { "b{bin}" }
}

fn Rule.line(self) -> Text {
  var line = "route {@codes.0.zero_pad(2)}-{@codes.1.zero_pad(2)}"
  if @street is some(street) { line.add(" street {street_names[street]}") }
  if @houses is some((low, high)) { line.add(" houses {low}-{high}") }
  if @side is some(side) {
    line.add(if side == 1 { " odd" } else { " even" })
  }

  target = @bin.map(name_of) else "nowhere"
  "{line} priority {@priority} to {target}\n"
}

fn do_clash(a: Rule, b: Rule) -> Bool {
  if a.priority != b.priority or a.bin == b.bin { return false }

  for code in a.codes.0..=a.codes.1 {
    for street in 0..street_names.size {
      for house in 0..house_limit + 2 {
        if a.covers(code, street, house) and b.covers(code, street, house) { return true }
      }
    }
  }

  false
}

fn bin_for(rules: [Rule], code: Int, street: Int, house: Int) -> Int? {
  (try rules.filter(rule => rule.covers(code, street, house)).max_by(rule => rule.priority)).bin
}

fn valid_readings(rules: [Rule], piece: Piece) -> List<Reading> {
  var choices: List<List<Int>> = [[]]
  for candidates in piece.characters {
    choices = choices.flat_map(chosen => candidates.map(digit => chosen + [digit]))
  }

  var readings = List<Reading>()
  for characters in choices {
    houses = if characters.size == 2 {
      List.filled_by(house_limit + 2, n => n)
    } else {
      [number_of(characters[2..])]
    }

    for street in 0..street_names.size {
      if piece.street is not none and piece.street != street { continue }

      for house in houses {
        bin = bin_for(rules, number_of(characters[..2]), street, house) else continue
        readings.push(Reading { characters, street, house, bin })
      }
    }
  }

  readings
}

fn number_of(digits: [Int]) -> Int {
  var number = 0
  for digit in digits { number = number * 10 + digit }
  number
}

fn Town.shared_bin(self, readings: [Reading]) -> Int {
  first = readings.first() else return 0
  path = @bins[first.bin].path
  path.last_where(above => readings.all(reading => @bins[reading.bin].path.has(above)))
    else panic("review is above everything")
}

fn do_agree(readings: [Reading]) -> Bool { readings.all(reading => reading.bin == readings[0].bin) }

fn Town.expected_outcome(self, readings: [Reading]) -> Outcome {
  if readings.is_empty() { return :no_valid_reading }

  bin = @shared_bin(readings)
  if bin == 0 {
    return if do_agree(readings) { :marked_for_review } else { :no_common_bin }
  }

  if @bins[bin].is_carrier { :carrier } else { :district }
}

// These may be flat, bushy or one long chain, and a district may be empty.
fn random_bins(edit rng: Rng) -> List<Bin> {
  var bins: List<Bin> = [Bin { path: [0], is_carrier: false }]
  for number in 1..=rng.below(12) {
    districts = bins.filter(bin => not bin.is_carrier)
    at = if rng.below(3) == 0 { districts.size - 1 } else { rng.below(districts.size) }
    bins.push(Bin { path: districts[at].path + [number], is_carrier: rng.below(2) == 0 })
  }

  bins
}

fn random_range(edit rng: Rng, limit: Int) -> (Int, Int) {
  low = rng.below(limit - 1)
  (low, low + 1 + rng.below(limit - 1 - low))
}

fn Town.random_rule(self, edit rng: Rng) -> Rule {
  codes = random_range(edit rng, code_limit)
  Rule {
    codes: if rng.below(4) == 0 { (codes.0, codes.0) } else { codes },
    street: if rng.below(2) == 0 { none } else { rng.below(2) },
    houses: if rng.below(3) == 0 { none } else { random_range(edit rng, house_limit) },
    side: if rng.below(2) == 0 { none } else { rng.below(2) },
    priority: rng.below(4),
    bin: if rng.below(8) == 0 { none } else { rng.below(@bins.size) },
  }
}

fn random_town(edit rng: Rng) -> Town {
  var town = Town { bins: random_bins(edit rng), rules: [] }
  for _ in 0..1 + rng.below(30) {
    rule = town.random_rule(edit rng)
    if not town.rules.any(earlier => do_clash(earlier, rule)) { town.rules.push(rule) }
  }

  town
}

fn random_piece(edit rng: Rng) -> Piece {
  var characters = List<List<Int>>()
  for place in 0..2 + rng.below(3) {
    var candidates = List<Int>()
    for _ in 0..1 + rng.below(3) {
      candidates.push_unique(rng.below(if place % 2 == 0 { 3 } else { 10 }))
    }

    characters.push(candidates)
  }

  Piece { characters, street: if rng.below(4) == 0 { none } else { rng.below(3) } }
}

// Each bin but review has a line, after the one for the format.
fn Town.text(self) -> Text {
  var text = "format 99\n"
  for bin in @bins[1..] {
    [.., parent, number] = bin.path else panic("only review has no parent")
    text.add("{if bin.is_carrier { "carrier" } else { "district" }} {name_of(number)}")
    text.add(if parent == 0 { "\n" } else { " in {name_of(parent)}\n" })
  }

  text + @rules.map(rule => rule.line()).join("")
}

fn decide(plan: Plan, piece: Piece) -> Decision {
  texts = piece.characters.map(candidates => candidates.map(digit => "{digit}").join(""))
  var characters = List<[u8]>()
  for text in texts { characters.push(text.bytes) }

  street = if piece.street is some(known) { street_names[known] } else { "" }
  plan.sort(Address { code: characters[..2], street: street.bytes, house: characters[2..] })
}

test "a plan is refused just when two of its routes clash" (seed: u64) {
  var rng = random.new(seed), town = random_town(edit rng)
  extra = town.random_rule(edit rng)
  town.rules.insert(rng.below(town.rules.size + 1), extra)
  first_clash = town.rules.find_where(rule => town.rules.any(other => do_clash(rule, other)))

  _ = Plan.compile(town.text()) catch refusal {
    first_line = town.bins.size + 1
    other_line = refusal.other_line else panic("{refusal.message}")
    expect refusal.line - first_line == first_clash and refusal.line < other_line
    expect do_clash(town.rules[refusal.line - first_line], town.rules[other_line - first_line])
    return
  }

  expect first_clash is none
}

test "a piece goes where all of its valid readings do" (seed: u64) {
  var rng = random.new(seed)
  town = random_town(edit rng)
  plan = Plan.compile(town.text())
  for _ in 0..10 {
    piece = random_piece(edit rng)
    readings = valid_readings(town.rules, piece)
    decision = decide(plan, piece)
    expect decision.bin == town.shared_bin(readings)
    expect plan.bin_name(decision.bin) == name_of(decision.bin)
    expect decision.outcome == town.expected_outcome(readings)
  }
}

fn Town.levels_left(self, readings: [Reading]) -> Int {
  if do_agree(readings) { return 0 }

  deepest = @bins.map(bin => bin.path.size).max() else panic("review is always there")
  deepest - @bins[@shared_bin(readings)].path.size
}

fn Town.levels_after_reread(self, readings: [Reading], place: Int) -> F64 {
  var levels = List<Int>()
  for digit in 0..10 {
    kept = readings.filter(reading => reading.characters[place] == digit)
    if not kept.is_empty() { levels.push(@levels_left(kept)) }
  }

  F64(levels.sum()) / F64(levels.size)
}

// Whether changing just this character ever changes where a reading goes, or whether it's valid.
fn makes_a_difference(rules: [Rule], piece: Piece, place: Int) -> Bool {
  outcomes = piece.characters[place].map(digit => {
    var resolved = piece
    resolved.characters[place] = [digit]
    valid_readings(rules, resolved).map(reading => {
      var others = reading.characters
      others[place] = 0
      (
        others,
        reading.street,
        reading.bin,
        if piece.characters.size == 2 { reading.house } else { 0 },
      )
    })
  })

  outcomes.any(outcome => outcome != outcomes[0])
}

test "the character to reread is the most helpful, and always makes a difference" (seed: u64) {
  var rng = random.new(seed)
  town = random_town(edit rng)
  plan = Plan.compile(town.text())
  for _ in 0..10 {
    piece = random_piece(edit rng)
    readings = valid_readings(town.rules, piece)
    reread = decide(plan, piece).reread
    expect (reread == :nothing) == do_agree(readings)
    if reread == :nothing { continue }

    prospects =
      List.filled_by(piece.characters.size, place => town.levels_after_reread(readings, place))
    best = prospects.find_min_by(levels => levels) else panic("a code has two characters")
    named: Int? = match reread {
      :code_character(at) => at
      :house_digit(at) => at + 2
      :nothing | :street | :house_number => none
    }

    if prospects[best] < F64(town.levels_left(readings)) { expect named == best }
    if named is some(place) { expect makes_a_difference(town.rules, piece, place) }
    if reread == :street { expect piece.street is none }
    if reread == :house_number { expect piece.characters.size == 2 }
  }
}
