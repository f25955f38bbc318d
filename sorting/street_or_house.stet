// Chooses between rereading the street and an unread house number, when no character would do.

import ./bins { Bin }
import ./doubts { Doubt, house_doubts, one_code_or_house, suppose }
import ./index { Index }
import ./numbering
import ./numerals { Digit }
import ./regions { Point, Span }
import ./reread { Reread }
import ./routing { Routing }
import ./scans { Scan }
import ./search { disagree, house_settles, is_split, is_valid, street_settles }

// Chooses for a piece with an unread house number, whose readings still disagree when its code is
// supposed. If just one of the two settles the bin for all of the piece's codes, that one is named.
// Otherwise it's the house number only if the supposed code needs that.
pub fn choose(routing: Routing, scan: Scan, supposed: Scan) -> Reread {
  proved require scan.is_house_unread() and supposed.is_house_unread() and supposed.narrows(scan)
  proved require disagree(routing, supposed)
  claim result is :street | :house_number
  claim if result == :house_number {
    not street_settles(routing, supposed) or house_settles(routing, scan)
  }

  claim if result == :house_number { not street_settles(routing, scan) }
  claim if result == :street {
    street_settles(routing, supposed) or not house_settles(routing, supposed)
  }

  claim if result == :street {
    street_settles(routing, scan) or not house_settles(routing, scan)
  }

  proof supposed.narrower_reads_less(scan)

  // If the supposed code's readings disagree on one street, it needs the house number, and if they
  // disagree at one house number, it needs the street. Either may be named if it needs both, so the
  // quick tests come before the search of every street.
  if is_split_on_sample_street(routing, supposed) { return :house_number }
  if is_split_at_sample_house(routing, supposed) { return :street }
  if is_split_on_any_street(routing, supposed) { return :house_number }

  // The street settles this code, but it may not settle the piece's other codes along with it.
  has_other_codes = supposed != scan
  if has_other_codes and only_house_settles(routing, scan) { :house_number } else { :street }
}

fn only_house_settles(routing: Routing, scan: Scan) -> Bool {
  proved require scan.is_house_unread()
  claim result == (house_settles(routing, scan) and not street_settles(routing, scan))

  not is_split_at_any_house(routing, scan) and is_split_on_any_street(routing, scan)
}

// Tries only the street that was read, or else those that the plan doesn't name. So it's quick, but
// may miss a street whose readings disagree.
fn is_split_on_sample_street(routing: Routing, scan: Scan) -> Bool {
  claim if result { not street_settles(routing, scan) }

  Span { low, high } = scan.streets.span
  street = if low == high { low } else { numbering.unnamed_street }
  is_split(routing, scan.on(Span.only(street)))
}

// Tries only one of the shortest house numbers that could disagree. So it's quick, but may miss a
// number whose readings do.
fn is_split_at_sample_house(routing: Routing, scan: Scan) -> Bool {
  proved require scan.is_house_unread()
  claim if result { not house_settles(routing, scan) }

  var short = scan
  for size in 1..=numerals.max_house_size {
    short.house = List.filled(size, numerals.decimal_digits)
    if not is_split(routing, short) { continue }

    :still_split(supposed) = suppose(routing, short, house_doubts(short)) else return false
    proof one_code_or_house(supposed)
    proof supposed.narrower_reads_less(short)
    proof shorter_houses_are_read(short, scan)
    return true
  }

  false
}

// Whether the readings with any one house number disagree.
fn is_split_at_any_house(routing: Routing, scan: Scan) -> Bool {
  proved require scan.is_house_unread()
  claim result == not house_settles(routing, scan)

  if is_split_at_sample_house(routing, scan) { return true }

  // The last digit goes first, or a street whose sides differ would be tried one house at a time.
  side_first: List<Doubt> = [:in_house(scan.house.size - 1)]
  is_split_for_any_choice(
    routing,
    search.index_by_house(routing, scan),
    scan,
    side_first + house_doubts(scan),
  )
}

// Whether some choice of these digits, which fix the house number, leaves a disagreement.
fn is_split_for_any_choice(routing: Routing, by_house: Index, scan: Scan, doubts: [Doubt]) -> Bool {
  require doubts.size <= numerals.max_house_size + 1
  decreases doubts.size
  proved require fix_the_house(doubts, scan) and search.serves(routing, by_house, scan)
  claim result == not house_settles(routing, scan)

  agreement = search.agreement_in(routing, by_house, scan)
  proof search.split_if_readings_disagree(routing, scan, agreement)
  if agreement is not :split_under(_) { return false }

  doubt = doubts.first() else {
    proof one_code_or_house(scan)
    return true
  }

  proof doubt.readings_use_candidates(scan)
  digits = doubt.candidates(scan).list()
  for at, digit in digits {
    invariant every tried in digits[..at] { house_settles_at(routing, scan, doubt, tried) }

    if is_split_for_any_choice(routing, by_house, doubt.resolve(scan, digit), doubts[1..]) {
      return true
    }
  }

  false
}

// Whether the readings on any one street disagree.
fn is_split_on_any_street(routing: Routing, scan: Scan) -> Bool {
  decreases scan.streets.span.high - scan.streets.span.low
  claim result == not street_settles(routing, scan)

  if not is_split(routing, scan) { return false }

  Span { low, high } = scan.streets.span
  if low >= high { return true }

  middle = low + (high - low) / 2
  is_split_on_any_street(routing, scan.on(Span { low, high: middle }))
    or is_split_on_any_street(routing, scan.on(Span { low: middle + 1, high }))
}

proof fn shorter_houses_are_read(short: Scan, scan: Scan) {
  require short.code == scan.code and short.streets == scan.streets and scan.is_house_unread()
  require short.house.size <= numerals.max_house_size
  require every place in short.house { place == numerals.decimal_digits }
  claim every point: Point {
    if short.reads(point) { scan.reads(point) }
  } by {
    numerals.unread_places_have_every_reading(short.house, point.house)
    numerals.unread_places_have_every_reading(scan.house, point.house)
  }
}

// Whether these are digits of the house number, and it has no other doubt and no suffix.
spec fn fix_the_house(doubts: [Doubt], scan: Scan) -> Bool {
  (every doubt in doubts { doubt is :in_house(_) and doubt.is_in(scan) })
    and (every at, place in scan.house { place.is_certain() or doubts.has(:in_house(at)) })
    and not scan.house[scan.house.size - 1].has(numerals.suffix)
}

// Whether the house number settles the bin, among the valid readings that have this digit.
spec fn house_settles_at(routing: Routing, scan: Scan, doubt: Doubt, digit: Digit) -> Bool {
  every a: Point, a_bin: Bin, b: Point, b_bin: Bin {
    if is_valid(routing, scan, a, a_bin)
        and is_valid(routing, scan, b, b_bin)
        and a.house == b.house
        and doubt.digit_in(scan, a) == digit
        and doubt.digit_in(scan, b) == digit {
      a_bin == b_bin
    }
  }
}
