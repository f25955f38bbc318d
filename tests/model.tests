// Compares the library with a model that lists every reading, on random plans of a small town.
// The model is written from SPEC.md, and calls none of the library's code.

import random { Rng }
import ../sortplan { Address, Decision, Outcome, Plan }

// Each bin's name has those of the districts above it as its prefixes. Review is at the top.
const bin_paths: List<Text> = ["", "n", "nh", "s", "na", "nhb", "nhc", "sd", "e"]
const heading = """
  format 99
  district n
  district nh in n
  district s
  carrier na in n
  carrier nhb in nh
  carrier nhc in nh
  carrier sd in s
  carrier e

  """
const first_carrier = 4

// No route names the last street.
const street_names: List<Text> = ["Elm", "Oak", "Ash"]

// Routes stay below these, so higher codes and houses are all alike.
const code_limit = 23
const house_limit = 23

data Rule {
  codes: (Int, Int),
  street: Int?,
  houses: (Int, Int)?,
  side: Int?,
  priority: Int,
  path: Text?,  // This is none for addresses that don't exist.
}

// The candidates for two characters of a code, and then for those of a house number, if any.
data Piece { characters: List<List<Int>>, street: Int? }

data Reading { characters: List<Int>, street: Int, house: Int, path: Text }

fn Rule.covers(self, code: Int, street: Int, house: Int) -> Bool {
  if not @codes.0 <= code <= @codes.1 { return false }
  if @houses is some((low, high)) and not low <= house <= high { return false }
  (@street is none or @street == street) and (@side is none or @side == house % 2)
}

fn Rule.line(self) -> Text {
  var line = "route {@codes.0.zero_pad(2)}-{@codes.1.zero_pad(2)}"
  if @street is some(street) { line.add(" street {street_names[street]}") }
  if @houses is some((low, high)) { line.add(" houses {low}-{high}") }
  if @side is some(side) {
    line.add(if side == 1 { " odd" } else { " even" })
  }

  target = if @path == "" { "review" } else { @path else "nowhere" }
  "{line} priority {@priority} to {target}\n"
}

fn do_clash(a: Rule, b: Rule) -> Bool {
  if a.priority != b.priority or a.path == b.path { return false }

  for code in a.codes.0..=a.codes.1 {
    for street in 0..street_names.size {
      for house in 0..house_limit + 2 {
        if a.covers(code, street, house) and b.covers(code, street, house) { return true }
      }
    }
  }

  false
}

fn path_for(rules: [Rule], code: Int, street: Int, house: Int) -> Text? {
  (try rules.filter(rule => rule.covers(code, street, house)).max_by(rule => rule.priority)).path
}

fn valid_readings(rules: [Rule], piece: Piece) -> List<Reading> {
  var choices: List<List<Int>> = [[]]
  for candidates in piece.characters {
    choices = choices.flat_map(chosen => candidates.map(digit => chosen + [digit]))
  }

  var readings = List<Reading>()
  for characters in choices {
    houses = if characters.size == 2 {
      List.filled_by(house_limit + 2, n => n)
    } else {
      [number_of(characters[2..])]
    }

    for street in 0..street_names.size {
      if piece.street is not none and piece.street != street { continue }

      for house in houses {
        path = path_for(rules, number_of(characters[..2]), street, house) else continue
        readings.push(Reading { characters, street, house, path })
      }
    }
  }

  readings
}

fn number_of(digits: [Int]) -> Int {
  var number = 0
  for digit in digits { number = number * 10 + digit }
  number
}

fn shared_path(readings: [Reading]) -> Text {
  if readings.is_empty() { return "" }

  shared = bin_paths.filter(path => readings.all(reading => reading.path.starts_with(path)))
  shared.max_by(path => path.size) else panic("review is above everything")
}

fn do_agree(readings: [Reading]) -> Bool {
  readings.all(reading => reading.path == readings[0].path)
}

fn expected_outcome(readings: [Reading]) -> Outcome {
  if readings.is_empty() { return :no_valid_reading }

  path = shared_path(readings)
  if path == "" {
    return if do_agree(readings) { :marked_for_review } else { :no_common_bin }
  }

  if bin_paths[first_carrier..].has(path) { :carrier } else { :district }
}

fn random_range(edit rng: Rng, limit: Int) -> (Int, Int) {
  low = rng.below(limit - 1)
  (low, low + 1 + rng.below(limit - 1 - low))
}

fn random_rule(edit rng: Rng) -> Rule {
  codes = random_range(edit rng, code_limit)
  Rule {
    codes: if rng.below(4) == 0 { (codes.0, codes.0) } else { codes },
    street: if rng.below(2) == 0 { none } else { rng.below(2) },
    houses: if rng.below(3) == 0 { none } else { random_range(edit rng, house_limit) },
    side: if rng.below(2) == 0 { none } else { rng.below(2) },
    priority: rng.below(4),
    path: if rng.below(8) == 0 { none } else { bin_paths[rng.below(bin_paths.size)] },
  }
}

fn random_rules(edit rng: Rng) -> List<Rule> {
  var rules = List<Rule>()
  for _ in 0..1 + rng.below(30) {
    rule = random_rule(edit rng)
    if not rules.any(earlier => do_clash(earlier, rule)) { rules.push(rule) }
  }

  rules
}

fn random_piece(edit rng: Rng) -> Piece {
  var characters = List<List<Int>>()
  for place in 0..2 + rng.below(3) {
    var candidates = List<Int>()
    for _ in 0..1 + rng.below(3) {
      candidates.push_unique(rng.below(if place % 2 == 0 { 3 } else { 10 }))
    }

    characters.push(candidates)
  }

  Piece { characters, street: if rng.below(4) == 0 { none } else { rng.below(3) } }
}

fn text_of(rules: [Rule]) -> Text { heading + rules.map(rule => rule.line()).join("") }

fn decide(plan: Plan, piece: Piece) -> Decision {
  texts = piece.characters.map(candidates => candidates.map(digit => "{digit}").join(""))
  var characters = List<[u8]>()
  for text in texts { characters.push(text.bytes) }

  street = if piece.street is some(known) { street_names[known] } else { "" }
  plan.sort(Address { code: characters[..2], street: street.bytes, house: characters[2..] })
}

test "a plan is refused just when two of its routes clash" (seed: u64) {
  var rng = random.new(seed), rules = random_rules(edit rng)
  extra = random_rule(edit rng)
  has_clash = rules.any(rule => do_clash(rule, extra))
  rules.insert(rng.below(rules.size + 1), extra)

  _ = Plan.compile(text_of(rules)) catch refusal {
    first_line = heading.count("\n") + 1
    other_line = refusal.other_line else panic("{refusal.message}")
    expect refusal.line < other_line
    expect do_clash(rules[refusal.line - first_line], rules[other_line - first_line])
    return
  }

  expect not has_clash
}

test "a piece goes where all of its valid readings do" (seed: u64) {
  var rng = random.new(seed)
  rules = random_rules(edit rng)
  plan = Plan.compile(text_of(rules))
  for _ in 0..10 {
    piece = random_piece(edit rng)
    readings = valid_readings(rules, piece)
    decision = decide(plan, piece)
    expect bin_paths[decision.bin] == shared_path(readings)
    expect decision.outcome == expected_outcome(readings)
  }
}

// The deepest carriers are three levels below review.
fn levels_left(readings: [Reading]) -> Int {
  if do_agree(readings) { 0 } else { 3 - shared_path(readings).size }
}

fn levels_after_reread(readings: [Reading], place: Int) -> F64 {
  var levels = List<Int>()
  for digit in 0..10 {
    kept = readings.filter(reading => reading.characters[place] == digit)
    if not kept.is_empty() { levels.push(levels_left(kept)) }
  }

  F64(levels.sum()) / F64(levels.size)
}

// Whether changing just this character ever changes where a reading goes, or whether it's valid.
fn makes_a_difference(rules: [Rule], piece: Piece, place: Int) -> Bool {
  outcomes = piece.characters[place].map(digit => {
    var resolved = piece
    resolved.characters[place] = [digit]
    valid_readings(rules, resolved).map(reading => {
      var others = reading.characters
      others[place] = 0
      (
        others,
        reading.street,
        reading.path,
        if piece.characters.size == 2 { reading.house } else { 0 },
      )
    })
  })

  outcomes.any(outcome => outcome != outcomes[0])
}

test "the character to reread is the most helpful, and always makes a difference" (seed: u64) {
  var rng = random.new(seed)
  rules = random_rules(edit rng)
  plan = Plan.compile(text_of(rules))
  for _ in 0..10 {
    piece = random_piece(edit rng)
    readings = valid_readings(rules, piece)
    reread = decide(plan, piece).reread
    expect (reread == :nothing) == do_agree(readings)
    if reread == :nothing { continue }

    prospects = List.filled_by(piece.characters.size, place => levels_after_reread(readings, place))
    best = prospects.find_min_by(levels => levels) else panic("a code has two characters")
    named: Int? = match reread {
      :code_character(at) => at
      :house_digit(at) => at + 2
      :nothing | :street | :house_number => none
    }

    if prospects[best] < F64(levels_left(readings)) { expect named == best }
    if named is some(place) { expect makes_a_difference(rules, piece, place) }
    if reread == :street { expect piece.street is none }
    if reread == :house_number { expect piece.characters.size == 2 }
  }
}
