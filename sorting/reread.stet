// Chooses what a scanner should look at again when an address's readings disagree.

import ./bins { Agreement }
import ./numerals { Digits }
import ./regions { Span }
import ./routing { Routing }
import ./scans { Scan }
import ./search { agreement_of }

// What's worth reading again. Positions count from 0.
pub type Reread =
  // The valid readings all go to one bin, or there are none.
  | nothing
  | code_character(Size)
  | house_digit(Size)
  // These two are only named if they weren't read at all.
  | street
  | house_number

// A character that has several candidates.
type Doubt = in_code(Size) | in_house(Size)

// How it ends if values are supposed for some characters.
type Supposing = settled_by(Doubt) | still_split(Scan)

// The levels of the hierarchy that would still be undecided, summed over a character's candidates.
data Prospect { levels: Int, candidates: Int }

// `agreement` is what the scan's readings agree on now.
pub fn advice(routing: Routing, scan: Scan, agreement: Agreement, is_house_read: Bool) -> Reread {
  proved require routing.hierarchy.knows(agreement)

  // Rule 5.
  claim (result == :nothing) == (agreement is not :split_under(_))

  if agreement is not :split_under(_) { return :nothing }

  var doubts = code_doubts(scan)
  if is_house_read { doubts.append(house_doubts(scan)) }
  if most_helpful(routing, scan, agreement, doubts) is some(doubt) { return doubt.reread() }

  match suppose(routing, scan, doubts) {
    :settled_by(doubt) => doubt.reread()
    :still_split(_) if is_house_read => :street
    :still_split(supposed) => street_or_house(routing, supposed)
  }
}

fn code_doubts(scan: Scan) -> List<Doubt> {
  claim every doubt in result { doubt.is_in(scan) }

  var doubts = List<Doubt>()
  for at, candidates in scan.code {
    if candidates.has_several() { doubts.push(:in_code(at)) }
  }

  doubts
}

fn house_doubts(scan: Scan) -> List<Doubt> {
  claim every doubt in result { doubt.is_in(scan) }

  var doubts = List<Doubt>()
  for at, candidates in scan.house {
    if candidates.has_several() { doubts.push(:in_house(at)) }
  }

  doubts
}

// Returns the first of the characters that leave the fewest levels undecided, on average over the
// candidates that can be right. Returns none if no character helps by itself.
fn most_helpful(routing: Routing, scan: Scan, now: Agreement, doubts: [Doubt]) -> Doubt? {
  proved require routing.hierarchy.knows(now) and every doubt in doubts { doubt.is_in(scan) }

  var best: Doubt? = none
  var best_prospect = Prospect { levels: levels_left(routing, now), candidates: 1 }
  for doubt in doubts {
    var prospect = Prospect { levels: 0, candidates: 0 }
    for resolved in doubt.resolutions(scan) {
      agreement = agreement_of(routing, resolved)
      if agreement == :no_reading { continue }

      prospect.levels += levels_left(routing, agreement)
      prospect.candidates += 1
    }

    if prospect.beats(best_prospect) { (best, best_prospect) = (doubt, prospect) }
  }

  best
}

fn levels_left(routing: Routing, agreement: Agreement) -> Int {
  proved require routing.hierarchy.knows(agreement)

  if agreement is :split_under(bin) { routing.hierarchy.levels_below(bin) } else { 0 }
}

fn Prospect.beats(self, other: Prospect) -> Bool {
  i128(@levels) * other.candidates < i128(other.levels) * @candidates
}

// Finds something that matters when it takes more than one reread to get anywhere. It supposes a
// value for one character after another, for as long as the readings can still disagree. A
// character that makes no difference can't end the disagreement, so it's never the one named.
fn suppose(routing: Routing, scan: Scan, doubts: [Doubt]) -> Supposing {
  proved require every doubt in doubts { doubt.is_in(scan) }

  var supposed = scan
  for doubt in doubts {
    resolutions = doubt.resolutions(supposed)
    supposed =
      resolutions.first_where(each => is_split(routing, each)) else return :settled_by(doubt)
  }

  :still_split(supposed)
}

// Chooses for readings that have one code and an unread house number, and still disagree. It names
// the house number only if that's needed, and the street if that's needed or is enough by itself.
fn street_or_house(routing: Routing, scan: Scan) -> Reread {
  // This is the street that was read, or else all of those that the plan doesn't name.
  if is_split(routing, scan.on(Span.only(scan.streets.low))) { return :house_number }
  if finds_split_house(routing, scan) { return :street }
  if has_split_street(routing, scan) { :house_number } else { :street }
}

// Looks for a house number that has different bins on two streets. It only tries the shortest
// numbers that disagree, so it's quick but may miss one.
fn finds_split_house(routing: Routing, scan: Scan) -> Bool {
  var short = scan
  for size in 1..=numerals.max_house_size {
    short.house = List.filled(size, numerals.decimal_digits)
    if is_split(routing, short) {
      return suppose(routing, short, house_doubts(short)) is :still_split(_)
    }
  }

  false
}

// Whether the readings on any one street disagree.
fn has_split_street(routing: Routing, scan: Scan) -> Bool {
  decreases scan.streets.high - scan.streets.low

  if not is_split(routing, scan) { return false }

  Span { low, high } = scan.streets
  if low >= high { return true }

  middle = low + (high - low) / 2
  has_split_street(routing, scan.on(Span { low, high: middle }))
    or has_split_street(routing, scan.on(Span { low: middle + 1, high }))
}

fn is_split(routing: Routing, scan: Scan) -> Bool { agreement_of(routing, scan) is :split_under(_) }

spec fn Doubt.is_in(self, scan: Scan) -> Bool {
  match self {
    :in_code(at) => at < scan.code.size
    :in_house(at) => at < scan.house.size
  }
}

// Returns the scans that rereading this character could give.
fn Doubt.resolutions(self, scan: Scan) -> List<Scan> {
  proved require @is_in(scan)
  claim result.size <= 36
  claim every each in result {
    each.code.size == scan.code.size and each.house.size == scan.house.size
  }

  candidates = match self {
    :in_code(at) => scan.code[at]
    :in_house(at) => scan.house[at]
  }

  candidates.list().map(digit => {
    var resolved = scan
    match self {
      :in_code(at) => resolved.code[at] = Digits.only(digit)
      :in_house(at) => resolved.house[at] = Digits.only(digit)
    }

    resolved
  })
}

fn Doubt.reread(self) -> Reread {
  match self {
    :in_code(at) => :code_character(at)
    :in_house(at) => :house_digit(at)
  }
}
