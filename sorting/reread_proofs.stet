// Why the thing that's named for rereading always makes a difference.

part of reread

spec fn Doubt.is_in(self, scan: Scan) -> Bool {
  match self {
    :in_code(at) => at < scan.code.size
    :in_house(at) => at < scan.house.size
  }
}

spec fn Doubt.digit_in(self, scan: Scan, point: Point) -> Digit? {
  match self {
    :in_code(at) => scan.code_of(point).get(at)
    :in_house(at) => scan.house_of(point).get(at)
  }
}

// Whether two valid readings that both have this digit go to different bins.
spec fn Doubt.disagree_at(self, routing: Routing, scan: Scan, digit: Digit) -> Bool {
  any a: Point, a_bin: Bin, b: Point, b_bin: Bin {
    is_valid(routing, scan, a, a_bin)
      and is_valid(routing, scan, b, b_bin)
      and a_bin != b_bin
      and @digit_in(scan, a) == digit
      and @digit_in(scan, b) == digit
  }
}

proof fn Doubt.readings_use_candidates(self, scan: Scan) {
  require @is_in(scan)
  claim every point: Point {
    if scan.reads(point) {
      @digit_in(scan, point) is some(digit) and @candidates(scan).has(digit)
    }
  } by {
    scan.reads_by_place(point)
  }
}

// Swapping a character between two readings gives another, with that character.
proof fn Doubt.swap_is_read(
  self,
  scan: Scan,
  narrow: Scan,
  point: Point,
  other: Point,
  swapped: Point,
) {
  require @is_in(scan) and narrow.narrows(scan)
  claim if narrow.reads(point)
      and narrow.reads(other)
      and scan.reads(swapped)
      and @reread().is_swap(scan, point, other, swapped) {
    narrow.reads(swapped) and @digit_in(narrow, swapped) == @digit_in(narrow, other)
  }

  narrow.reads_by_place(point)
  narrow.reads_by_place(other)
  narrow.reads_by_place(swapped)
  scan.reads_by_place(swapped)
}

// If a character is pointless, a bin that some reading has is also reached with any other's digit.
proof fn Doubt.bin_goes_with_any_digit(
  self,
  routing: Routing,
  scan: Scan,
  narrow: Scan,
  point: Point,
  bin: Bin,
  other: Point,
  other_bin: Bin,
) {
  require @is_in(scan) and narrow.narrows(scan) and @reread().is_pointless(routing, scan)
  require is_valid(routing, narrow, point, bin) and is_valid(routing, narrow, other, other_bin)
  claim any swapped: Point {
    is_valid(routing, narrow, swapped, bin)
      and @digit_in(narrow, swapped) == @digit_in(narrow, other)
  }

  narrow.narrower_reads_less(scan)
  prove is_valid(routing, scan, point, bin) and is_valid(routing, scan, other, other_bin)
  prove every swapped: Point {
    if @reread().is_swap(scan, point, other, swapped) and is_valid(routing, scan, swapped, bin) {
      is_valid(routing, narrow, swapped, bin)
        and @digit_in(narrow, swapped) == @digit_in(narrow, other)
    }
  } by {
    @swap_is_read(scan, narrow, point, other, swapped)
  }
}

// If a character is pointless, no value of it ends a disagreement, whatever else has been learned.
proof fn Doubt.pointless_in_narrower(self, routing: Routing, scan: Scan, narrow: Scan) {
  require @is_in(scan) and narrow.narrows(scan) and disagree(routing, narrow)
  claim if @reread().is_pointless(routing, scan) {
    any digit: Digit { @disagree_at(routing, narrow, digit) }
  }

  if @reread().is_pointless(routing, scan) {
    prove every a: Point, a_bin: Bin, b: Point, b_bin: Bin {
      if is_valid(routing, narrow, a, a_bin)
          and is_valid(routing, narrow, b, b_bin)
          and a_bin != b_bin {
        @digit_in(narrow, b) is some(digit) and @disagree_at(routing, narrow, digit)
      }
    } by {
      @bin_goes_with_any_digit(routing, scan, narrow, a, a_bin, b, b_bin)
    }
  }
}

// If a character is pointless, each value that can be right leaves the agreement as it was.
proof fn Doubt.pointless_keeps_agreement(
  self,
  routing: Routing,
  scan: Scan,
  resolved: Scan,
  digit: Digit,
  agreement: Agreement,
) {
  require @is_in(scan) and is_tightest(routing, resolved, agreement) and agreement != :no_reading
  require every point: Point {
    resolved.reads(point) == (scan.reads(point) and @digit_in(scan, point) == digit)
  }

  claim every now: Agreement {
    if is_tightest(routing, scan, now) and @reread().is_pointless(routing, scan) {
      agreement == now
    }
  }

  if @reread().is_pointless(routing, scan) {
    prove every point: Point, bin: Bin, other: Point, other_bin: Bin {
      if is_valid(routing, scan, point, bin) and is_valid(routing, resolved, other, other_bin) {
        any swapped: Point { is_valid(routing, resolved, swapped, bin) }
      }
    } by {
      @bin_goes_with_any_digit(routing, scan, scan, point, bin, other, other_bin)
    }
  }

  same_bins_keep_agreement(routing, scan, resolved, agreement)
}

proof fn same_bins_keep_agreement(
  routing: Routing,
  scan: Scan,
  narrow: Scan,
  agreement: Agreement,
) {
  require is_tightest(routing, narrow, agreement) and agreement != :no_reading
  require every point: Point {
    if narrow.reads(point) { scan.reads(point) }
  }

  claim every now: Agreement {
    if is_tightest(routing, scan, now) and keeps_bins(routing, scan, narrow) { agreement == now }
  } by {
    search.split_if_readings_disagree(routing, narrow, agreement)
    prove every point: Point, bin: Bin {
      if is_valid(routing, scan, point, bin) { routing.hierarchy.fits(:exactly(bin), agreement) }
    }

    search.holds_of_valid_readings(routing, scan, agreement)
    search.holds_of_valid_readings(routing, scan, now)
    search.holds_of_valid_readings(routing, narrow, now)
    prove routing.hierarchy.fits(agreement, now) and routing.hierarchy.fits(now, agreement)
  }
}

proof fn pointless_street_keeps_bins(routing: Routing, scan: Scan, doubt: StreetDoubt) {
  require is_doubt_of(scan, doubt)
  claim if Reread.street_character(doubt.at).is_pointless(routing, scan) {
    keeps_every_bin(routing, scan, doubt)
  }
}

spec fn Prospect.is_possible(self) -> Bool {
  0 <= @candidates <= 1 << 32 and 0 <= @levels <= @candidates * (1 << 56)
}

proof fn Prospect.beats_the_present(self, best: Prospect, levels_now: Int) {
  require @is_possible() and best.is_possible() and @beats(best)
  require best.candidates > 0 and best.levels <= levels_now * best.candidates
  claim @candidates > 0 and @levels < levels_now * @candidates
}

// Whether `narrow` is `scan` with a value chosen for each of these characters.
spec fn is_supposed(narrow: Scan, scan: Scan, doubts: [Doubt]) -> Bool {
  narrow.narrows(scan)
    and (every at, place in narrow.code { place.is_certain() or not doubts.has(:in_code(at)) })
    and (every at, place in narrow.house { place.is_certain() or not doubts.has(:in_house(at)) })
    and (narrow.house == scan.house or any doubt in doubts { doubt is :in_house(_) })
}

spec fn has_one_code(scan: Scan) -> Bool {
  every a: Point, b: Point {
    if scan.reads(a) and scan.reads(b) { a.code == b.code }
  }
}

spec fn has_one_house(scan: Scan) -> Bool {
  every a: Point, b: Point {
    if scan.reads(a) and scan.reads(b) { a.house == b.house }
  }
}

proof fn one_code_or_house(scan: Scan) {
  claim if every place in scan.code { place.is_certain() } { has_one_code(scan) }
  claim if every place in scan.house { place.is_certain() } { has_one_house(scan) }

  if every place in scan.code { place.is_certain() } {
    prove every a: Point, b: Point {
      if scan.reads(a) and scan.reads(b) { a.code == b.code }
    } by {
      numerals.certain_places_have_one_reading(scan.code, numerals.code_radix, a.code, b.code)
    }
  }

  if every place in scan.house { place.is_certain() } {
    prove every a: Point, b: Point {
      if scan.reads(a) and scan.reads(b) { a.house == b.house }
    } by {
      numerals.certain_places_have_one_reading(scan.house, numerals.house_radix, a.house, b.house)
      numerals.certain_places_have_one_reading(
        scan.house[..scan.house.size - 1],
        numerals.house_radix,
        a.house,
        b.house,
      )
    }
  }
}

proof fn shorter_houses_are_read(short: Scan, scan: Scan) {
  require short.code == scan.code and short.streets == scan.streets and scan.is_house_unread()
  require short.house.size <= numerals.max_house_size
  require every place in short.house { place == numerals.decimal_digits }
  claim every point: Point {
    if short.reads(point) { scan.reads(point) }
  } by {
    numerals.unread_places_have_every_reading(short.house, point.house)
    numerals.unread_places_have_every_reading(scan.house, point.house)
  }
}

// Whether these are digits of the house number, and it has no other doubt and no suffix.
spec fn fix_the_house(doubts: [Doubt], scan: Scan) -> Bool {
  (every doubt in doubts { doubt is :in_house(_) and doubt.is_in(scan) })
    and (every at, place in scan.house { place.is_certain() or doubts.has(:in_house(at)) })
    and not scan.house[scan.house.size - 1].has(numerals.suffix)
}

// Whether the house number settles the bin, among the valid readings that have this digit.
spec fn Doubt.house_settles_at(self, routing: Routing, scan: Scan, digit: Digit) -> Bool {
  every a: Point, a_bin: Bin, b: Point, b_bin: Bin {
    if is_valid(routing, scan, a, a_bin)
        and is_valid(routing, scan, b, b_bin)
        and a.house == b.house
        and @digit_in(scan, a) == digit
        and @digit_in(scan, b) == digit {
      a_bin == b_bin
    }
  }
}

proof fn pointless_street_or_house(routing: Routing, scan: Scan, narrow: Scan) {
  require narrow.narrows(scan) and has_one_code(narrow) and disagree(routing, narrow)
  claim if Reread.house_number.is_pointless(routing, scan) {
    street_settles(routing, narrow) and not house_settles(routing, scan)
  }

  claim if Reread.street.is_pointless(routing, scan) {
    house_settles(routing, narrow) and not street_settles(routing, narrow)
  }

  narrow.narrower_reads_less(scan)
  search.sends_to_one_bin(routing)
  search.suffix_keeps_bin(routing)

  // If the street is pointless, two readings that disagree can be moved to one street.
  prove every a: Point, a_bin: Bin, b: Point, b_bin: Bin {
    if Reread.street.is_pointless(routing, scan)
        and is_valid(routing, narrow, a, a_bin)
        and is_valid(routing, narrow, b, b_bin) {
      is_valid(routing, narrow, Point { ..a, street: b.street }, a_bin)
    }
  }
}
