// Compares the library with a model that lists every reading, on random plans of a small town.
// The model is written from the rules in README.md and NOTES.md, and calls none of the library's
// code.

import random { Rng }
import ../sortplan { Address, Decision, Outcome, Plan, StreetPlace }
import ../sorting/reread { Reread }

const digits = "0123456789"
const letters = "ABCDEFGHIJKLMNOPQRSTUVWXYZ"

// This stands for all the letters that can end a house number.
const suffix = "A"

// These are never right. Most are next to a digit or a letter in ASCII, or one bit away from one.
const smudges: List<u8> = ['/', ':', '@', '[', '`', '{', ' ', '?', 0, 0x11, 0xb1, 0xc1, 0xff]

// No route names the last street.
const street_names: List<Text> = ["Elm", "Oak Lane", "Oaklane", "Ash"]
const unnamed_street = street_names.size - 1

// A town may give each of these to any of its streets.
const alias_names: List<Text> = ["Oak Ln", "Oak.Lane", "Elm.", "Alm"]

// Only pieces have these.
const other_spellings: List<Text> = ["É'lm.", "Oak-Lane"]

// Routes stay below this, so higher houses all go to the same bin.
const house_limit = 23

// A piece with more readings than this takes too long to list, and is drawn again.
const max_readings = 8000

// `path` lists the bins from manual review, which is 0, down to this one.
data Bin { path: List<Int>, is_carrier: Bool }

data Town { format: Text, bins: List<Bin>, rules: List<Rule>, aliases: List<(Text, Int)> = [] }

data Rule {
  codes: (Text, Text),  // In upper case, so that they sort as text does.
  street: Int?,
  houses: (Int, Int)?,
  side: Int?,
  priority: Int,
  bin: Int?,  // This is none for addresses that don't exist.
}

// What a scanner offers for each character. Whatever is empty wasn't read.
data Piece { code: List<List<u8>>, street: Text?, house: List<List<u8>>, places: List<Place> = [] }

type Place = one_of(Text) | unread | gap

// `characters` has the code's, and then the house number's if that was read.
data Reading { characters: List<u8>, street: Int, house: Int, bin: Int }

fn alphabet_of(symbol: u8) -> Text {
  if symbol == '9' { digits } else if symbol == 'A' { letters } else { digits + letters }
}

fn Rule.covers_code(self, code: [u8]) -> Bool { @codes.0.bytes <= code <= @codes.1.bytes }

fn Rule.covers_house(self, street: Int, house: Int) -> Bool {
  if @houses is some((low, high)) and not low <= house <= high { return false }
  (@street is none or @street == street) and (@side is none or @side == house % 2)
}

fn name_of(bin: Int) -> Text {
  if bin == 0 { "review" } else { "b{bin}" }
}

fn in_any_case(text: Str, edit rng: Rng) -> Text {
  match rng.below(3) {
    0 => text.lower_ascii()
    1 => text.upper_ascii()
    else => text
  }
}

fn spelled_street(street: Str, edit rng: Rng) -> Text {
  name = in_any_case(street, edit rng)
  if rng.below(2) == 0 { name } else { " {name.replace(" ", " \t")} " }
}

// Writes the rule in one of the ways that README.md allows. `names` are those that its street may
// have.
fn Rule.line(self, names: [Text], edit rng: Rng) -> Text {
  var line = "route {in_any_case(@codes.0, edit rng)}"
  if @codes.0 != @codes.1 or rng.below(2) == 0 { line.add("-{in_any_case(@codes.1, edit rng)}") }
  if rng.choice(names) is some(name) { line.add(" street \"{spelled_street(name, edit rng)}\"") }

  if @houses is some((low, high)) {
    line.add(if low == high { " houses {low}" } else { " houses {low}-{high}" })
  }

  if @side is some(side) {
    line.add(if side == 1 { " odd" } else { " even" })
  }

  if @priority > 0 or rng.below(2) == 0 { line.add(" priority {@priority}") }
  target = @bin.map(name_of) else "nowhere"
  ending = rng.choice(["\n", "\r\n", " # odd to review\n"]) else never
  "{line} to {target}{ending}"
}

fn do_clash(a: Rule, b: Rule) -> Bool {
  if a.priority != b.priority or a.bin == b.bin { return false }
  if not a.covers_code(b.codes.0) and not b.covers_code(a.codes.0) { return false }

  for street in 0..street_names.size {
    for house in 0..house_limit + 2 {
      if a.covers_house(street, house) and b.covers_house(street, house) { return true }
    }
  }

  false
}

// Returns what each character may be, with those of the code first.
fn Town.candidates(self, piece: Piece) -> List<List<u8>> {
  if not piece.code.is_empty() and piece.code.size != @format.size { return [[]] }

  code = if piece.code.is_empty() { List.filled(@format.size, List<u8>()) } else { piece.code }
  symbols = @format + "9".repeat(piece.house.size)
  var candidates = List<List<u8>>()
  for at, scanned in code + piece.house {
    can_be_suffix = piece.house.size >= 2 and at == symbols.size - 1
    var offered = scanned.upper_ascii()
    if can_be_suffix and offered.has('O') { offered.push('0') }
    if can_be_suffix and (offered.has('I') or offered.has('L')) { offered.push('1') }

    alphabet = alphabet_of(symbols[at])
    candidates.push(alphabet.bytes.filter(c => offered.is_empty() or offered.has(c)))

    can_be_letter = offered.is_empty() or offered.any(c => c.is_letter())
    if can_be_suffix and can_be_letter { candidates[at].extend(suffix) }
  }

  candidates
}

fn letters_of(name: Str) -> List<u8> {
  name.replace("É", "E").lower_ascii().bytes.filter(c => c.is_letter())
}

fn Town.used_streets(self) -> List<Int> { Set.of(@rules.filter_map(rule => rule.street)).keys() }

fn Town.names_of(self, street: Int) -> List<Text> {
  [street_names[street]] + @aliases.filter(alias => alias.1 == street).map(alias => alias.0)
}

// Returns the streets that a whole name stands for.
fn Town.streets_named(self, name: Str) -> List<Int> {
  if letters_of(name).is_empty() { return List.filled_by(street_names.size, street => street) }

  used = @used_streets()
  plain = name.lower_ascii().words().list().join(" ")
  same = used.filter(street => @names_of(street).any(known => known.lower_ascii() == plain))
  if not same.is_empty() { return same }

  near =
    used.filter(street => @names_of(street).any(known => letters_of(known) == letters_of(name)))
  if near.is_empty() { [unnamed_street] } else { near }
}

// Lists what a place may hold, as far as this town's names can tell. A ^ stands for an accent, and
// an empty text for an invisible character.
fn fillings_of(place: Place) -> List<Text> {
  match place {
    :one_of(candidates) => candidates.chars.map(c => "{c}")
    :unread => "aeklmno".char_list().flat_map(c => ["{c}", "{c}^"]) + ["", " ", ".", "-", "z"]
    :gap => {
      parts = Set.of((street_names + alias_names).flat_map(parts_of)).keys()
      parts.flat_map(part => [part, "{part}-"]) + ["zz"]
    }
  }
}

fn parts_of(name: Str) -> List<Text> {
  var parts: List<Text> = [""]
  for start in 0..name.size {
    for end in start + 1..=name.size { parts.push(name[start..end]) }
  }

  parts
}

fn spellings_of(fillings: [List<Text>]) -> List<Text> {
  var spellings: List<Text> = [""]
  for place in fillings {
    spellings = spellings.flat_map(start => place.map(more => start + more))
  }

  spellings
}

fn Town.streets_spelled(self, fillings: [List<Text>]) -> List<Int> {
  Set.of(spellings_of(fillings).flat_map(name => @streets_named(name))).keys().sorted()
}

// Returns the streets that the piece can be for.
fn Town.streets_of(self, piece: Piece) -> List<Int> {
  if piece.places.is_empty() { return @streets_named(piece.street else "") }
  @streets_spelled(piece.places.map(fillings_of))
}

fn Town.streets_like(self, street: Int) -> List<Int> {
  keys = @names_of(street).map(name => letters_of(name))
  @used_streets().filter(other => @names_of(other).any(name => keys.has(letters_of(name))))
}

// Returns the street that this one's addresses go by, in a code with these rules.
fn routed_street(for_code: [Rule], street: Int, alike: [Int]) -> Int {
  if for_code.any(rule => rule.street == street) { return street }

  [only] = alike.filter(other => for_code.any(rule => rule.street == other)) else return street
  only
}

fn Town.valid_readings(self, piece: Piece) -> List<Reading> {
  streets = @streets_of(piece).map(street => (street, @streets_like(street)))
  var choices: List<List<u8>> = [[]]
  for candidates in @candidates(piece) {
    choices = choices.flat_map(chosen => candidates.map(character => chosen + [character]))
  }

  var readings = List<Reading>()
  for characters in choices {
    for_code = @rules.filter(rule => rule.covers_code(characters[..@format.size]))
    houses = if piece.house.is_empty() {
      List.filled_by(house_limit + 2, n => n)
    } else {
      [number_of(characters[@format.size..].filter(c => c.is_digit()))]
    }

    for (street, alike) in streets {
      routed = routed_street(for_code, street, alike)
      for house in houses {
        bin = bin_for(for_code, routed, house) else continue
        readings.push(Reading { characters, street, house, bin })
      }
    }
  }

  readings
}

fn bin_for(rules: [Rule], street: Int, house: Int) -> Int? {
  var best: read Rule? = none
  for rule in rules {
    if rule.covers_house(street, house) and rule.priority >= (best?.priority else 0) { best = rule }
  }

  (try best).bin
}

fn number_of(characters: [u8]) -> Int {
  var number = 0
  for character in characters { number = number * 10 + Int(character - '0') }
  number
}

fn Town.shared_bin(self, readings: [Reading]) -> Int {
  first = readings.first() else return 0
  path = @bins[first.bin].path
  path.last_where(above => readings.all(reading => @bins[reading.bin].path.has(above)))
    else panic("review is above everything")
}

fn do_agree(readings: [Reading]) -> Bool { readings.all(reading => reading.bin == readings[0].bin) }

fn Town.expected_outcome(self, readings: [Reading]) -> Outcome {
  if readings.is_empty() { return :no_valid_reading }

  bin = @shared_bin(readings)
  if bin == 0 {
    return if do_agree(readings) { :marked_for_review } else { :no_common_bin }
  }

  if @bins[bin].is_carrier { :carrier } else { :district }
}

// These may be flat, bushy or one long chain, and a district may be empty.
fn random_bins(edit rng: Rng) -> List<Bin> {
  var bins: List<Bin> = [Bin { path: [0], is_carrier: false }]
  for number in 1..=rng.below(12) {
    districts = bins.filter(bin => not bin.is_carrier)
    at = if rng.below(3) == 0 { districts.size - 1 } else { rng.below(districts.size) }
    bins.push(Bin { path: districts[at].path + [number], is_carrier: rng.below(2) == 0 })
  }

  bins
}

// Most come from the ends of the digits and the letters, so that routes and pieces often meet.
fn random_character(symbol: u8, edit rng: Rng) -> u8 {
  alphabet = alphabet_of(symbol)
  common = alphabet.bytes.filter(c => "0129ABZ".has(c))
  rng.choice(if rng.below(3) == 0 { alphabet.bytes } else { common[..] }) else never
}

fn Town.random_code(self, edit rng: Rng) -> Text {
  var code = List<u8>()
  for symbol in @format.bytes { code.push(random_character(symbol, edit rng)) }
  code.utf8_lossy()
}

// A single house is drawn only for a route with both sides, so that no route is empty.
fn random_houses(side: Int?, edit rng: Rng) -> (Int, Int) {
  low = rng.below(house_limit - 1)
  (low, rng.between(if side is none { low } else { low + 1 }, house_limit - 1))
}

fn Town.random_rule(self, edit rng: Rng) -> Rule {
  (a, b) = (@random_code(edit rng), @random_code(edit rng))
  side: Int? = if rng.below(2) == 0 { none } else { rng.below(2) }
  Rule {
    codes: if rng.below(4) == 0 { (a, a) } else if a <= b { (a, b) } else { (b, a) },
    street: if rng.below(2) == 0 { none } else { rng.below(unnamed_street) },
    houses: if rng.below(3) == 0 { none } else { random_houses(side, edit rng) },
    side,
    priority: rng.below(4),
    bin: if rng.below(8) == 0 { none } else { rng.below(@bins.size) },
  }
}

fn random_town(edit rng: Rng) -> Town {
  var format = ""
  for _ in 0..rng.between(1, 3) { format.add(rng.choice(["9", "A", "X"]) else never) }

  var town = Town { format, bins: random_bins(edit rng), rules: [] }
  for _ in 0..1 + rng.below(30) {
    rule = town.random_rule(edit rng)
    if not town.rules.any(earlier => do_clash(earlier, rule)) { town.rules.push(rule) }
  }

  if rng.below(3) == 0 { return town }

  for name in alias_names {
    street = rng.choice(town.used_streets()) else break
    if rng.below(2) == 0 { town.aliases.push((name, street)) }
  }

  town
}

fn random_offer(symbol: u8, edit rng: Rng) -> List<u8> {
  var offered = List<u8>()
  if rng.below(6) == 0 { return offered }

  for _ in 0..rng.between(1, 4) {
    character = match rng.below(13) {
      0 => rng.choice(smudges) else never
      1 => random_character('X', edit rng)  // This may not fit the format.
      2 => rng.choice("OIL".bytes) else never
      else => random_character(symbol, edit rng)
    }

    offered.push(if rng.below(3) == 0 { character.lower_ascii() } else { character })
  }

  offered
}

// Smudges a few characters of a name. Some may now be wrong, or blank.
fn random_places(name: Str, edit rng: Rng) -> List<Place> {
  var places = name.chars.map(c => Place.one_of("{c}"))
  for _ in 0..rng.between(1, 3) {
    at = rng.below(places.size)
    :one_of(right) = places[at] else continue
    other = rng.choice("AEOelmz -".char_list()) else never
    places[at] = match rng.below(8) {
      0 if not places.has(:gap) => :gap
      1 | 2 if not places.has(:unread) => :unread
      3 => :one_of("{other}z")
      else => :one_of("{other}{right}")
    }
  }

  places
}

fn Town.random_piece(self, edit rng: Rng) -> Piece {
  loop {
    symbols = match rng.below(24) {
      0..=3 => ""
      4 => @format + "9"
      5 => @format[1..]
      else => @format
    }

    names = street_names + alias_names + other_spellings
    street: Text? = if rng.below(3) == 0 { none } else { rng.choice(names) }
    var piece = Piece { code: [], street, house: [] }
    if rng.below(2) == 0 {
      piece.places = random_places(rng.choice(names + ["E"]) else never, edit rng)
    }

    for symbol in symbols.bytes { piece.code.push(random_offer(symbol, edit rng)) }
    house_size = rng.choice([0, 0, 1, 1, 2, 2, 3]) else never
    for at in 1..=house_size {
      symbol: u8 = if at == house_size and rng.below(3) == 0 { 'X' } else { '9' }
      piece.house.push(random_offer(symbol, edit rng))
    }

    var count = @streets_of(piece).size
    if piece.house.is_empty() { count *= house_limit + 2 }
    for candidates in @candidates(piece) { count *= candidates.size }
    if count <= max_readings { return piece }
  }
}

// The routes are in order, and an alias may be anywhere after the format, once or twice.
fn Town.text(self, edit rng: Rng) -> Text {
  var lines = List<Text>()
  for bin in @bins[1..] {
    [.., parent, number] = bin.path else panic("only review has no parent")
    ending = if parent == 0 { "\n" } else { " in {name_of(parent)}\n" }
    lines.push("{if bin.is_carrier { "carrier" } else { "district" }} {name_of(number)}{ending}")
  }

  for at, rule in @rules {
    // Some route has to use the street's own name, so its last one does.
    names = rule.street.map(street => @names_of(street)) else []
    is_last = @rules[at + 1..].all(later => later.street != rule.street)
    lines.push(rule.line(if is_last { names.first_items(1) } else { names[..] }, edit rng))
  }

  for (name, street) in @aliases {
    for _ in 0..rng.between(1, 2) {
      first = spelled_street(name, edit rng)
      second = spelled_street(street_names[street], edit rng)
      lines.insert(rng.below(lines.size + 1), "alias \"{first}\" for \"{second}\"\n")
    }
  }

  "format {@format}\n" + lines.join("")
}

// Returns the position among the town's rules of the one on this line.
fn rule_on(line: Int, text: Str) -> Int {
  lines = text.lines()
  expect lines[line - 1].starts_with("route")
  lines[..line - 1].count(above => above.starts_with("route"))
}

fn decide(plan: Plan, piece: Piece, edit rng: Rng) -> Decision {
  var code = List<[u8]>(), house = List<[u8]>()
  for offered in piece.code { code.push(offered) }
  for offered in piece.house { house.push(offered) }

  street = if piece.street is some(known) {
    spelled_street(known, edit rng).into_bytes()
  } else {
    unread: List<List<u8>> = [[], [' '], ['-', '_', '.'], ['E', 'l', 'm', 0xff]]
    rng.choice(unread) else never
  }

  var street_places = List<StreetPlace>()
  for place in piece.places {
    street_places.push(match place {
      :one_of(candidates) => :one_of(candidates)
      :unread => :unread
      :gap => :gap
    })
  }

  plan.sort(Address { code, street, house, street_places })
}

test "a plan is refused just when two of its routes clash" (seed: u64) {
  var rng = random.new(seed), town = random_town(edit rng)
  extra = town.random_rule(edit rng)
  town.rules.insert(rng.below(town.rules.size + 1), extra)
  first_clash = town.rules.find_where(rule => town.rules.any(other => do_clash(rule, other)))

  text = town.text(edit rng)
  _ = Plan.compile(text) catch refusal {
    other_line = refusal.other_line else panic("{refusal.message}")
    expect rule_on(refusal.line, text) == first_clash and refusal.line < other_line
    expect do_clash(town.rules[rule_on(refusal.line, text)], town.rules[rule_on(other_line, text)])
    return
  }

  expect first_clash is none
}

test "a piece goes where all of its valid readings do" (seed: u64) {
  var rng = random.new(seed)
  town = random_town(edit rng)
  plan = Plan.compile(town.text(edit rng))
  for _ in 0..10 {
    piece = town.random_piece(edit rng)
    readings = town.valid_readings(piece)
    decision = decide(plan, piece, edit rng)
    expect decision.bin == town.shared_bin(readings)
    expect plan.bin_name(decision.bin) == name_of(decision.bin)
    expect decision.outcome == town.expected_outcome(readings)
  }
}

// Rule 8. The plan is written twice, so its aliases' places and its routes' names differ too.
test "a piece gets the same answer whichever of its street's names it has" (seed: u64) {
  var rng = random.new(seed)
  town = random_town(edit rng)
  plan = Plan.compile(town.text(edit rng))
  rewritten = Plan.compile(town.text(edit rng))
  for (name, street) in town.aliases {
    piece = Piece { ..town.random_piece(edit rng), street: street_names[street], places: [] }
    decision = decide(plan, piece, edit rng)
    expect decide(plan, Piece { ..piece, street: name }, edit rng) == decision
    expect decide(rewritten, Piece { ..piece, street: name }, edit rng) == decision
  }
}

fn Town.levels_left(self, readings: [Reading]) -> Int {
  if do_agree(readings) { return 0 }

  deepest = @bins.map(bin => bin.path.size).max() else panic("review is always there")
  deepest - @bins[@shared_bin(readings)].path.size
}

fn Town.levels_after_reread(self, readings: [Reading], place: Int) -> F64 {
  levels =
    readings.group_by(reading => reading.characters[place]).map((_, kept) => @levels_left(kept))
  F64(levels.sum()) / F64(levels.size)
}

// The same for a place in the street, whose candidates that leave the same streets count as one.
fn Town.levels_after_street(self, piece: Piece, readings: [Reading], at: Int) -> F64 {
  var fillings = piece.places.map(fillings_of), outcomes = Set<List<Int>>()
  for filling in fillings_of(piece.places[at]) {
    fillings[at] = [filling]
    outcomes.add(@streets_spelled(fillings))
  }

  left = outcomes.map(streets => readings.filter(reading => streets.has(reading.street)))
  levels = left.filter(kept => not kept.is_empty()).map(kept => @levels_left(kept))
  F64(levels.sum()) / F64(levels.size)
}

// Lists what can be named for helping by itself, in the order that breaks a tie.
fn Town.prospects(self, piece: Piece, readings: [Reading]) -> List<(Reread, F64)> {
  var prospects = List<(Reread, F64)>()
  for at in 0..@format.size {
    prospects.push((:code_character(at), @levels_after_reread(readings, at)))
  }

  can_be_blank =
    spellings_of(piece.places.map(fillings_of)).any(name => letters_of(name).is_empty())
  if not can_be_blank and not piece.places.has(:gap) {
    for at in 0..piece.places.size {
      prospects.push((:street_character(at), @levels_after_street(piece, readings, at)))
    }
  }

  for at in 0..piece.house.size {
    prospects.push((:house_digit(at), @levels_after_reread(readings, @format.size + at)))
  }

  prospects
}

// Whether changing just this character ever changes where a reading goes, or whether it's valid.
fn Town.makes_a_difference(self, piece: Piece, readings: [Reading], place: Int) -> Bool {
  outcomes = @candidates(piece)[place].map(character => {
    readings.filter(reading => reading.characters[place] == character).map(reading => {
      var others = reading
      others.characters[place] = 0
      if not piece.house.is_empty() { others.house = 0 }
      others
    })
  })

  outcomes.any(outcome => outcome != outcomes[0])
}

// Whether two readings that only differ in their house numbers go to different bins.
fn needs_house_number(readings: [Reading]) -> Bool {
  readings.group_by(each => (each.characters, each.street)).any((_, group) => not do_agree(group))
}

// Whether two readings that only differ in their streets go to different bins.
fn needs_street(readings: [Reading]) -> Bool {
  readings.group_by(each => (each.characters, each.house)).any((_, group) => not do_agree(group))
}

// Whether, for some choice of the characters, the street is either needed or enough by itself.
fn street_makes_a_difference(readings: [Reading]) -> Bool {
  readings.group_by(each => each.characters).any((_, group) => {
    needs_street(group) or (not do_agree(group) and not needs_house_number(group))
  })
}

// Returns the street or the house number, if it would settle the bin and the other wouldn't.
fn only_one_that_settles(readings: [Reading]) -> Reread? {
  by_street = readings.group_by(each => each.street).all((_, group) => do_agree(group))
  by_house = readings.group_by(each => each.house).all((_, group) => do_agree(group))
  if by_street == by_house { none } else if by_street { :street } else { :house_number }
}

fn Town.expect_street_or_house(self, piece: Piece, readings: [Reading], reread: Reread) {
  are_both_unread = @streets_of(piece).size > 1 and piece.house.is_empty()
  if are_both_unread and only_one_that_settles(readings) is some(settling) {
    expect reread == settling
  } else if reread == :street {
    expect @streets_of(piece).size > 1 and street_makes_a_difference(readings)
  } else {
    expect reread == :house_number and piece.house.is_empty() and needs_house_number(readings)
  }
}

test "what's named for rereading is the most helpful, and always makes a difference" (seed: u64) {
  var rng = random.new(seed)
  town = random_town(edit rng)
  plan = Plan.compile(town.text(edit rng))
  for _ in 0..10 {
    piece = town.random_piece(edit rng)
    readings = town.valid_readings(piece)
    reread = decide(plan, piece, edit rng).reread
    expect (reread == :nothing) == do_agree(readings)
    if reread == :nothing { continue }

    (best, levels) = town.prospects(piece, readings).min_by(prospect => prospect.1)
      else panic("a code has a character")
    helps = levels < F64(town.levels_left(readings))
    if helps { expect reread == best }
    if reread is :street_character(_) {
      expect helps
      continue
    }

    named: Int? = match reread {
      :code_character(at) => at
      :house_digit(at) => at + town.format.size
      :nothing | :street | :house_number | :street_character(_) => none
    }

    if named is some(place) {
      expect town.makes_a_difference(piece, readings, place)
      expect readings.any(each => each.characters[place] != readings[0].characters[place])
    } else {
      town.expect_street_or_house(piece, readings, reread)
    }
  }
}

const two_carriers: List<Bin> = [
  Bin { path: [0], is_carrier: false },
  Bin { path: [0, 1], is_carrier: true },
  Bin { path: [0, 2], is_carrier: true },
]

// Random towns seldom leave just this choice, so here's every town of three streets with two
// houses.
test "an unread street or house number is only named if it makes a difference" {
  var rng = random.new(0)
  for choices in 0..3.pow(6) {
    var town = Town { format: "9", bins: two_carriers, rules: [] }
    for at in 0..6 {
      (street, house, bin) = (at / 2, at % 2 + 1, choices / 3.pow(at) % 3)
      is_named = street < 2
      town.rules.push(Rule {
        codes: ("1", "1"),
        street: if is_named { street } else { none },
        houses: (house, house),
        side: none,
        priority: Int(is_named),
        bin: if bin == 0 { none } else { bin },
      })
    }

    piece = Piece { code: [['1']], street: none, house: [] }
    readings = town.valid_readings(piece)
    reread = decide(Plan.compile(town.text(edit rng)), piece, edit rng).reread
    if do_agree(readings) {
      expect reread == :nothing
    } else {
      town.expect_street_or_house(piece, readings, reread)
    }
  }
}

// Here's every town of two codes that have two streets of two houses. The houses are neighbors, or
// only differ in their tens.
test "of an unread street and house number, the one that settles the bin is named" {
  var rng = random.new(0)
  houses = each([1, 2], [10, 20])
  for choices in 0..3.pow(8) {
    var town = Town { format: "9", bins: two_carriers, rules: [] }
    for at in 0..8 {
      (code, house, bin) = ("{at / 4}", houses[at % 2], choices / 3.pow(at) % 3)
      if bin == 0 { continue }

      town.rules.push(Rule {
        codes: (code, code),
        street: at / 2 % 2,
        houses: (house, house),
        side: none,
        priority: 0,
        bin,
      })
    }

    piece = Piece { code: [['0', '1']], street: none, house: [] }
    reread = decide(Plan.compile(town.text(edit rng)), piece, edit rng).reread
    if reread is :street | :house_number {
      town.expect_street_or_house(piece, town.valid_readings(piece), reread)
    }
  }
}
