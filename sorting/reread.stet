// Chooses what a scanner should look at again when an address's readings disagree.

part reread_proofs

import ./bins { Agreement, Bin }
import ./index { Index }
import ./numbering
import ./numerals { Digit, Digits, Number }
import ./regions { Point, Span }
import ./routing { Routing }
import ./scans { Scan }
import ./search { agreement_of, disagree, house_settles, is_tightest, is_valid, street_settles }
import ./street_sets { StreetSet }
import ./streets { StreetDoubt }

// What's worth reading again. Positions count from 0.
pub type Reread =
  // The valid readings all go to one bin, or there are none.
  | nothing
  | code_character(Size)
  | house_digit(Size)
  // These two are only named if they weren't read at all, or the street can be several.
  | street
  | house_number
  // One of the address's `street_places`.
  | street_character(Size)

// A character that has several candidates.
type Doubt = in_code(Size) | in_house(Size)

// How it ends if values are supposed for some characters.
type Supposing = settled_by(Doubt) | still_split(Scan)

// The levels of the hierarchy that would still be undecided, summed over a character's candidates.
data Prospect { reread: Reread, levels: i128, candidates: Int }

// Whether reading this again would make no difference: each valid reading stays valid, and keeps
// its bin, if this part of it is swapped for that of any other.
pub spec fn Reread.is_pointless(self, routing: Routing, scan: Scan) -> Bool {
  every point: Point, bin: Bin, other: Point, other_bin: Bin {
    if is_valid(routing, scan, point, bin) and is_valid(routing, scan, other, other_bin) {
      any swapped: Point {
        @is_swap(scan, point, other, swapped) and is_valid(routing, scan, swapped, bin)
      }
    }
  }
}

// Whether `swapped` is `point`, with this part taken from `other`.
spec fn Reread.is_swap(self, scan: Scan, point: Point, other: Point, swapped: Point) -> Bool {
  match self {
    :nothing => swapped == point
    :code_character(at) => swapped.street == point.street
      and swapped.house == point.house
      and swapped.has_suffix == point.has_suffix
      and is_digit_swap(scan.code_of(point), scan.code_of(other), scan.code_of(swapped), at)
    :house_digit(at) => swapped.code == point.code
      and swapped.street == point.street
      and is_digit_swap(scan.house_of(point), scan.house_of(other), scan.house_of(swapped), at)
    :street | :street_character(_) => swapped == Point { ..point, street: other.street }
    :house_number => swapped == Point { ..point, house: other.house, has_suffix: other.has_suffix }
  }
}

spec fn is_digit_swap(digits: [Digit], other: [Digit], swapped: [Digit], at: Size) -> Bool {
  at < digits.size and at < other.size and swapped == digits.with_item_at(at, other[at])
}

// Whether each of the place's candidates that can be right leaves all the bins that there are now.
pub spec fn keeps_every_bin(routing: Routing, scan: Scan, doubt: StreetDoubt) -> Bool {
  every streets in doubt.outcomes { keeps_bins(routing, scan, Scan { ..scan, streets }) }
}

pub spec fn keeps_bins(routing: Routing, scan: Scan, narrow: Scan) -> Bool {
  every point: Point, bin: Bin, other: Point, other_bin: Bin {
    if is_valid(routing, scan, point, bin) and is_valid(routing, narrow, other, other_bin) {
      any moved: Point { is_valid(routing, narrow, moved, bin) }
    }
  }
}

// Whether the place's candidates only leave streets that the scan has.
pub spec fn is_doubt_of(scan: Scan, doubt: StreetDoubt) -> Bool {
  every streets in doubt.outcomes {
    every street: Number {
      if streets.has(street) { scan.streets.has(street) }
    }
  }
}

// `agreement` is what the scan's readings agree on now.
pub fn advice(
  routing: Routing,
  scan: Scan,
  agreement: Agreement,
  street_doubts: [StreetDoubt],
  is_house_read: Bool,
) -> Reread {
  proved require is_tightest(routing, scan, agreement) and (is_house_read or scan.is_house_unread())
  proved require every doubt in street_doubts { is_doubt_of(scan, doubt) }

  // Rule 5.
  claim (result == :nothing) == (agreement is not :split_under(_))
  claim if result is :code_character(at) { at < scan.code.size }
  claim if result is :house_digit(at) { is_house_read and at < scan.house.size }
  claim if result is :street_character(at) {
    any doubt in street_doubts { doubt.at == at and not keeps_every_bin(routing, scan, doubt) }
  }

  claim if result == :house_number { not is_house_read }
  claim if result != :nothing { not result.is_pointless(routing, scan) }
  claim if result == :house_number { not street_settles(routing, scan) }
  claim if result == :street and not is_house_read {
    street_settles(routing, scan) or not house_settles(routing, scan)
  }

  proof search.split_if_readings_disagree(routing, scan, agreement)
  if agreement is not :split_under(_) { return :nothing }

  in_code = code_doubts(scan)
  in_house = if is_house_read { house_doubts(scan) } else { [] }
  prospects = in_code.map(doubt => prospect_of(routing, scan, doubt))
    + street_doubts.map(doubt => street_prospect(routing, scan, doubt))
    + in_house.map(doubt => prospect_of(routing, scan, doubt))
  if most_helpful(prospects, levels_left(routing, agreement)) is some(best) { return best.reread }

  match suppose(routing, scan, in_code + in_house) {
    :settled_by(doubt) => doubt.reread()
    :still_split(supposed) => {
      proof one_code_or_house(supposed)
      proof pointless_street_or_house(routing, scan, supposed)
      if is_house_read { :street } else { street_or_house(routing, scan, supposed) }
    }
  }
}

fn code_doubts(scan: Scan) -> List<Doubt> {
  claim every doubt in result { doubt is :in_code(_) and doubt.is_in(scan) }
  claim every at, place in scan.code { place.is_certain() or result.has(:in_code(at)) }

  var doubts = List<Doubt>()
  for at, candidates in scan.code {
    if candidates.has_several() { doubts.push(:in_code(at)) }
  }

  doubts
}

fn house_doubts(scan: Scan) -> List<Doubt> {
  claim result.size <= scan.house.size
  claim every doubt in result { doubt is :in_house(_) and doubt.is_in(scan) }
  claim every at, place in scan.house { place.is_certain() or result.has(:in_house(at)) }

  var doubts = List<Doubt>()
  for at, candidates in scan.house {
    if candidates.has_several() { doubts.push(:in_house(at)) }
  }

  doubts
}

// Returns the first of the characters that leave the fewest levels undecided, on average over the
// candidates that can be right. Returns none if no character helps by itself.
fn most_helpful(prospects: [Prospect], levels_now: Size) -> Prospect? {
  proved require every prospect in prospects { prospect.is_possible() }
  claim if result is some(best) {
    prospects.has(best) and best.levels < levels_now * best.candidates
  }

  var best = Prospect { reread: :nothing, levels: levels_now, candidates: 1 }
  for prospect in prospects {
    // The best so far is no worse than rereading nothing, so a pointless character can't beat it.
    invariant best.is_possible() and best.levels <= levels_now * best.candidates

    if prospect.beats(best) {
      proof prospect.beats_the_present(best, levels_now)
      best = prospect
    }
  }

  if best.reread == :nothing { none } else { best }
}

fn prospect_of(routing: Routing, scan: Scan, doubt: Doubt) -> Prospect {
  proved require doubt.is_in(scan)
  claim result.reread == doubt.reread() and result.is_possible()
  claim every now: Agreement {
    if is_tightest(routing, scan, now) and doubt.reread().is_pointless(routing, scan) {
      result.levels == levels_left(routing, now) * result.candidates
    }
  }

  var prospect = Prospect { reread: doubt.reread(), levels: 0, candidates: 0 }
  for digit in doubt.candidates(scan).list() {
    resolved = doubt.resolve(scan, digit)
    agreement = agreement_of(routing, resolved)
    if agreement == :no_reading { continue }

    proof doubt.pointless_keeps_agreement(routing, scan, resolved, digit, agreement)
    prospect.levels += levels_left(routing, agreement)
    prospect.candidates += 1
  }

  prospect
}

fn street_prospect(routing: Routing, scan: Scan, doubt: StreetDoubt) -> Prospect {
  proved require is_doubt_of(scan, doubt)
  claim result.reread == :street_character(doubt.at) and result.is_possible()
  claim if result.reread.is_pointless(routing, scan) { keeps_every_bin(routing, scan, doubt) }
  claim every now: Agreement {
    if is_tightest(routing, scan, now) and keeps_every_bin(routing, scan, doubt) {
      result.levels == levels_left(routing, now) * result.candidates
    }
  }

  proof pointless_street_keeps_bins(routing, scan, doubt)
  var prospect = Prospect { reread: :street_character(doubt.at), levels: 0, candidates: 0 }
  for at in 0..doubt.outcomes.size {
    invariant prospect.candidates <= at and prospect.is_possible()

    streets = doubt.outcomes.key_at(at)
    narrow = Scan { ..copy scan, streets }
    agreement = agreement_of(routing, narrow)
    if agreement == :no_reading { continue }

    proof same_bins_keep_agreement(routing, scan, narrow, agreement)
    prospect.levels += levels_left(routing, agreement)
    prospect.candidates += 1
  }

  prospect
}

fn levels_left(routing: Routing, agreement: Agreement) -> Int {
  proved require routing.hierarchy.knows(agreement)

  if agreement is :split_under(bin) { routing.hierarchy.levels_below(bin) } else { 0 }
}

fn Prospect.beats(self, other: Prospect) -> Bool {
  proved require @is_possible() and other.is_possible()

  @levels * other.candidates < other.levels * @candidates
}

// Finds something that matters when it takes more than one reread to get anywhere. It supposes a
// value for one character after another, for as long as the readings can still disagree. A
// character that makes no difference can't end the disagreement, so it's never the one named.
fn suppose(routing: Routing, scan: Scan, doubts: [Doubt]) -> Supposing {
  proved require disagree(routing, scan) and every doubt in doubts { doubt.is_in(scan) }
  claim if result is :settled_by(doubt) {
    doubts.has(doubt) and not doubt.reread().is_pointless(routing, scan)
  }

  claim if result is :still_split(narrow) {
    disagree(routing, narrow) and is_supposed(narrow, scan, doubts)
  }

  var supposed = scan
  for at, doubt in doubts {
    invariant disagree(routing, supposed) and is_supposed(supposed, scan, doubts[..at])

    digit = splitting_digit(routing, supposed, doubt) else {
      proof doubt.pointless_in_narrower(routing, scan, supposed)
      return :settled_by(doubt)
    }

    supposed = doubt.resolve(supposed, digit)
  }

  :still_split(supposed)
}

// Returns a value of this character that leaves the readings in disagreement.
fn splitting_digit(routing: Routing, scan: Scan, doubt: Doubt) -> Digit? {
  proved require doubt.is_in(scan)
  claim if result is some(digit) {
    doubt.candidates(scan).has(digit) and doubt.disagree_at(routing, scan, digit)
  }

  claim if result is none {
    every digit: Digit { not doubt.disagree_at(routing, scan, digit) }
  } by {
    doubt.readings_use_candidates(scan)
  }

  digits = doubt.candidates(scan).list()
  for at, digit in digits {
    invariant every tried in digits[..at] { not doubt.disagree_at(routing, scan, tried) }

    if is_split(routing, doubt.resolve(scan, digit)) { return digit }
  }

  none
}

// Chooses for a piece with an unread house number, whose readings still disagree when its code is
// supposed. If just one of the two settles the bin for all of the piece's codes, that one is named.
// Otherwise it's the house number only if the supposed code needs that.
fn street_or_house(routing: Routing, scan: Scan, supposed: Scan) -> Reread {
  proved require scan.is_house_unread() and supposed.is_house_unread() and supposed.narrows(scan)
  proved require disagree(routing, supposed)
  claim result is :street | :house_number
  claim if result == :house_number {
    not street_settles(routing, supposed) or house_settles(routing, scan)
  }

  claim if result == :house_number { not street_settles(routing, scan) }
  claim if result == :street {
    street_settles(routing, supposed) or not house_settles(routing, supposed)
  }

  claim if result == :street {
    street_settles(routing, scan) or not house_settles(routing, scan)
  }

  proof supposed.narrower_reads_less(scan)

  // This is the street that was read, or else all of those that the plan doesn't name.
  Span { low, high } = supposed.streets.span
  street = if low == high { low } else { numbering.unnamed_street }
  if is_split(routing, supposed.on(Span.only(street))) { return :house_number }
  if finds_split_house(routing, supposed) { return :street }
  if has_split_street(routing, supposed) { return :house_number }

  // The street settles this code, but it may not settle the others along with it.
  if supposed == scan or has_split_house(routing, scan) { return :street }
  if has_split_street(routing, scan) { :house_number } else { :street }
}

// Looks for a house number whose readings disagree. It only tries the shortest numbers that
// disagree, so it's quick but may miss one.
fn finds_split_house(routing: Routing, scan: Scan) -> Bool {
  proved require scan.is_house_unread()
  claim if result { not house_settles(routing, scan) }

  var short = scan
  for size in 1..=numerals.max_house_size {
    short.house = List.filled(size, numerals.decimal_digits)
    if not is_split(routing, short) { continue }

    :still_split(supposed) = suppose(routing, short, house_doubts(short)) else return false
    proof one_code_or_house(supposed)
    proof supposed.narrower_reads_less(short)
    proof shorter_houses_are_read(short, scan)
    return true
  }

  false
}

// Whether the readings with any one house number disagree.
fn has_split_house(routing: Routing, scan: Scan) -> Bool {
  proved require scan.is_house_unread()
  claim result == not house_settles(routing, scan)

  if finds_split_house(routing, scan) { return true }

  // The last digit goes first, or a street whose sides differ would be tried one house at a time.
  side_first: List<Doubt> = [:in_house(scan.house.size - 1)]
  has_split_choice(
    routing,
    search.index_by_house(routing, scan),
    scan,
    side_first + house_doubts(scan),
  )
}

// Whether some choice of these digits, which fix the house number, leaves a disagreement.
fn has_split_choice(routing: Routing, by_house: Index, scan: Scan, doubts: [Doubt]) -> Bool {
  require doubts.size <= numerals.max_house_size + 1
  decreases doubts.size
  proved require fix_the_house(doubts, scan) and search.serves(routing, by_house, scan)
  claim result == not house_settles(routing, scan)

  agreement = search.agreement_in(routing, by_house, scan)
  proof search.split_if_readings_disagree(routing, scan, agreement)
  if agreement is not :split_under(_) { return false }

  doubt = doubts.first() else {
    proof one_code_or_house(scan)
    return true
  }

  proof doubt.readings_use_candidates(scan)
  digits = doubt.candidates(scan).list()
  for at, digit in digits {
    invariant every tried in digits[..at] { doubt.house_settles_at(routing, scan, tried) }

    if has_split_choice(routing, by_house, doubt.resolve(scan, digit), doubts[1..]) { return true }
  }

  false
}

// Whether the readings on any one street disagree.
fn has_split_street(routing: Routing, scan: Scan) -> Bool {
  decreases scan.streets.span.high - scan.streets.span.low
  claim result == not street_settles(routing, scan)

  if not is_split(routing, scan) { return false }

  Span { low, high } = scan.streets.span
  if low >= high { return true }

  middle = low + (high - low) / 2
  has_split_street(routing, scan.on(Span { low, high: middle }))
    or has_split_street(routing, scan.on(Span { low: middle + 1, high }))
}

fn is_split(routing: Routing, scan: Scan) -> Bool {
  claim result == disagree(routing, scan)

  agreement = agreement_of(routing, scan)
  proof search.split_if_readings_disagree(routing, scan, agreement)
  agreement is :split_under(_)
}

fn Doubt.candidates(self, scan: Scan) -> Digits {
  proved require @is_in(scan)

  match self {
    :in_code(at) => scan.code[at]
    :in_house(at) => scan.house[at]
  }
}

// Returns the scan that rereading this character as `digit` would give.
fn Doubt.resolve(self, scan: Scan, digit: Digit) -> Scan {
  proved require @is_in(scan) and @candidates(scan).has(digit)
  claim result.narrows(scan)
  claim match self {
    :in_code(at) => result.code[at].is_certain() and result.house == scan.house
    :in_house(at) => result.house[at].is_certain()
  }

  claim every point: Point {
    result.reads(point) == (scan.reads(point) and @digit_in(scan, point) == digit)
  } by {
    result.reads_by_place(point)
  }

  var resolved = copy scan
  match self {
    :in_code(at) => resolved.code[at] = Digits.only(digit)
    :in_house(at) => resolved.house[at] = Digits.only(digit)
  }

  resolved
}

fn Doubt.reread(self) -> Reread {
  match self {
    :in_code(at) => :code_character(at)
    :in_house(at) => :house_digit(at)
  }
}
