// The characters of a code or a house number that are in doubt, and what follows if they're known.

part doubts_proofs

import ./bins { Agreement, Bin }
import ./numerals { Digit, Digits }
import ./regions { Point }
import ./reread { Reread }
import ./routing { Routing }
import ./scans { Scan }
import ./search { disagree, is_split, is_tightest, is_valid }

// A character that has several candidates.
pub type Doubt = in_code(Size) | in_house(Size)

// How it ends if values are supposed for some characters.
pub type Supposing = settled_by(Doubt) | still_split(Scan)

pub fn code_doubts(scan: Scan) -> List<Doubt> {
  claim every doubt in result { doubt is :in_code(_) and doubt.is_in(scan) }
  claim every at, place in scan.code { place.is_certain() or result.has(:in_code(at)) }

  var doubts = List<Doubt>()
  for at, candidates in scan.code {
    if candidates.has_several() { doubts.push(:in_code(at)) }
  }

  doubts
}

pub fn house_doubts(scan: Scan) -> List<Doubt> {
  claim result.size <= scan.house.size
  claim every doubt in result { doubt is :in_house(_) and doubt.is_in(scan) }
  claim every at, place in scan.house { place.is_certain() or result.has(:in_house(at)) }

  var doubts = List<Doubt>()
  for at, candidates in scan.house {
    if candidates.has_several() { doubts.push(:in_house(at)) }
  }

  doubts
}

pub fn Doubt.candidates(self, scan: Scan) -> Digits {
  proved require @is_in(scan)

  match self {
    :in_code(at) => scan.code[at]
    :in_house(at) => scan.house[at]
  }
}

// Returns the scan that rereading this character as `digit` would give.
pub fn Doubt.resolve(self, scan: Scan, digit: Digit) -> Scan {
  proved require @is_in(scan) and @candidates(scan).has(digit)
  claim result.narrows(scan)
  claim match self {
    :in_code(at) => result.code[at].is_certain() and result.house == scan.house
    :in_house(at) => result.house[at].is_certain()
  }

  claim every point: Point {
    result.reads(point) == (scan.reads(point) and @digit_in(scan, point) == digit)
  } by {
    result.reads_by_place(point)
  }

  var resolved = copy scan
  match self {
    :in_code(at) => resolved.code[at] = Digits.only(digit)
    :in_house(at) => resolved.house[at] = Digits.only(digit)
  }

  resolved
}

pub fn Doubt.reread(self) -> Reread {
  match self {
    :in_code(at) => :code_character(at)
    :in_house(at) => :house_digit(at)
  }
}

// Finds something that matters when it takes more than one reread to get anywhere. It supposes a
// value for one character after another, for as long as the readings can still disagree. A
// character that makes no difference can't end the disagreement, so it's never the one named.
pub fn suppose(routing: Routing, scan: Scan, doubts: [Doubt]) -> Supposing {
  proved require disagree(routing, scan) and every doubt in doubts { doubt.is_in(scan) }
  claim if result is :settled_by(doubt) {
    doubts.has(doubt) and not doubt.reread().is_pointless(routing, scan)
  }

  claim if result is :still_split(narrow) {
    disagree(routing, narrow) and is_supposed(narrow, scan, doubts)
  }

  var supposed = scan
  for at, doubt in doubts {
    invariant disagree(routing, supposed) and is_supposed(supposed, scan, doubts[..at])

    digit = splitting_digit(routing, supposed, doubt) else {
      proof doubt.pointless_in_narrower(routing, scan, supposed)
      return :settled_by(doubt)
    }

    supposed = doubt.resolve(supposed, digit)
  }

  :still_split(supposed)
}

// Returns a value of this character that leaves the readings in disagreement.
fn splitting_digit(routing: Routing, scan: Scan, doubt: Doubt) -> Digit? {
  proved require doubt.is_in(scan)
  claim if result is some(digit) {
    doubt.candidates(scan).has(digit) and doubt.disagree_at(routing, scan, digit)
  }

  claim if result is none {
    every digit: Digit { not doubt.disagree_at(routing, scan, digit) }
  } by {
    doubt.readings_use_candidates(scan)
  }

  digits = doubt.candidates(scan).list()
  for at, digit in digits {
    invariant every tried in digits[..at] { not doubt.disagree_at(routing, scan, tried) }

    if is_split(routing, doubt.resolve(scan, digit)) { return digit }
  }

  none
}
