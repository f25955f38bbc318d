// Why a character that makes no difference never ends a disagreement.

part of doubts

pub spec fn Doubt.is_in(self, scan: Scan) -> Bool {
  match self {
    :in_code(at) => at < scan.code.size
    :in_house(at) => at < scan.house.size
  }
}

pub spec fn Doubt.digit_in(self, scan: Scan, point: Point) -> Digit? {
  match self {
    :in_code(at) => scan.code_of(point).get(at)
    :in_house(at) => scan.house_of(point).get(at)
  }
}

// Whether two valid readings that both have this digit go to different bins.
spec fn Doubt.disagree_at(self, routing: Routing, scan: Scan, digit: Digit) -> Bool {
  any a: Point, a_bin: Bin, b: Point, b_bin: Bin {
    is_valid(routing, scan, a, a_bin)
      and is_valid(routing, scan, b, b_bin)
      and a_bin != b_bin
      and @digit_in(scan, a) == digit
      and @digit_in(scan, b) == digit
  }
}

pub proof fn Doubt.readings_use_candidates(self, scan: Scan) {
  require @is_in(scan)
  claim every point: Point {
    if scan.reads(point) {
      @digit_in(scan, point) is some(digit) and @candidates(scan).has(digit)
    }
  } by {
    scan.reads_by_place(point)
  }
}

// Swapping a character between two readings gives another, with that character.
proof fn Doubt.swap_is_read(
  self,
  scan: Scan,
  narrow: Scan,
  point: Point,
  other: Point,
  swapped: Point,
) {
  require @is_in(scan) and narrow.narrows(scan)
  claim if narrow.reads(point)
      and narrow.reads(other)
      and scan.reads(swapped)
      and @reread().is_swap(scan, point, other, swapped) {
    narrow.reads(swapped) and @digit_in(narrow, swapped) == @digit_in(narrow, other)
  }

  narrow.reads_by_place(point)
  narrow.reads_by_place(other)
  narrow.reads_by_place(swapped)
  scan.reads_by_place(swapped)
}

// If a character is pointless, a bin that some reading has is also reached with any other's digit.
proof fn Doubt.bin_goes_with_any_digit(
  self,
  routing: Routing,
  scan: Scan,
  narrow: Scan,
  point: Point,
  bin: Bin,
  other: Point,
  other_bin: Bin,
) {
  require @is_in(scan) and narrow.narrows(scan) and @reread().is_pointless(routing, scan)
  require is_valid(routing, narrow, point, bin) and is_valid(routing, narrow, other, other_bin)
  claim any swapped: Point {
    is_valid(routing, narrow, swapped, bin)
      and @digit_in(narrow, swapped) == @digit_in(narrow, other)
  }

  narrow.narrower_reads_less(scan)
  prove is_valid(routing, scan, point, bin) and is_valid(routing, scan, other, other_bin)
  prove every swapped: Point {
    if @reread().is_swap(scan, point, other, swapped) and is_valid(routing, scan, swapped, bin) {
      is_valid(routing, narrow, swapped, bin)
        and @digit_in(narrow, swapped) == @digit_in(narrow, other)
    }
  } by {
    @swap_is_read(scan, narrow, point, other, swapped)
  }
}

// If a character is pointless, no value of it ends a disagreement, whatever else has been learned.
proof fn Doubt.pointless_in_narrower(self, routing: Routing, scan: Scan, narrow: Scan) {
  require @is_in(scan) and narrow.narrows(scan) and disagree(routing, narrow)
  claim if @reread().is_pointless(routing, scan) {
    any digit: Digit { @disagree_at(routing, narrow, digit) }
  }

  if @reread().is_pointless(routing, scan) {
    prove every a: Point, a_bin: Bin, b: Point, b_bin: Bin {
      if is_valid(routing, narrow, a, a_bin)
          and is_valid(routing, narrow, b, b_bin)
          and a_bin != b_bin {
        @digit_in(narrow, b) is some(digit) and @disagree_at(routing, narrow, digit)
      }
    } by {
      @bin_goes_with_any_digit(routing, scan, narrow, a, a_bin, b, b_bin)
    }
  }
}

// If a character is pointless, each value that can be right leaves the agreement as it was.
pub proof fn Doubt.pointless_keeps_agreement(
  self,
  routing: Routing,
  scan: Scan,
  resolved: Scan,
  digit: Digit,
  agreement: Agreement,
) {
  require @is_in(scan) and is_tightest(routing, resolved, agreement)
  require every point: Point {
    resolved.reads(point) == (scan.reads(point) and @digit_in(scan, point) == digit)
  }

  claim every now: Agreement {
    if is_tightest(routing, scan, now) and @reread().is_pointless(routing, scan) {
      agreement == now or agreement == :no_reading
    }
  }

  if @reread().is_pointless(routing, scan) {
    prove every point: Point, bin: Bin, other: Point, other_bin: Bin {
      if is_valid(routing, scan, point, bin) and is_valid(routing, resolved, other, other_bin) {
        any swapped: Point { is_valid(routing, resolved, swapped, bin) }
      }
    } by {
      @bin_goes_with_any_digit(routing, scan, scan, point, bin, other, other_bin)
    }
  }

  reread.same_bins_keep_agreement(routing, scan, resolved, agreement)
}

// Whether `narrow` is `scan` with a value chosen for each of these characters.
spec fn is_supposed(narrow: Scan, scan: Scan, doubts: [Doubt]) -> Bool {
  narrow.narrows(scan)
    and (every at, place in narrow.code { place.is_certain() or not doubts.has(:in_code(at)) })
    and (every at, place in narrow.house { place.is_certain() or not doubts.has(:in_house(at)) })
    and (narrow.house == scan.house or any doubt in doubts { doubt is :in_house(_) })
}

pub spec fn has_one_code(scan: Scan) -> Bool {
  every a: Point, b: Point {
    if scan.reads(a) and scan.reads(b) { a.code == b.code }
  }
}

spec fn has_one_house(scan: Scan) -> Bool {
  every a: Point, b: Point {
    if scan.reads(a) and scan.reads(b) { a.house == b.house }
  }
}

pub proof fn one_code_or_house(scan: Scan) {
  claim if every place in scan.code { place.is_certain() } { has_one_code(scan) }
  claim if every place in scan.house { place.is_certain() } { has_one_house(scan) }

  if every place in scan.code { place.is_certain() } {
    prove every a: Point, b: Point {
      if scan.reads(a) and scan.reads(b) { a.code == b.code }
    } by {
      numerals.certain_places_have_one_reading(scan.code, numerals.code_radix, a.code, b.code)
    }
  }

  if every place in scan.house { place.is_certain() } {
    prove every a: Point, b: Point {
      if scan.reads(a) and scan.reads(b) { a.house == b.house }
    } by {
      numerals.certain_places_have_one_reading(scan.house, numerals.house_radix, a.house, b.house)
      numerals.certain_places_have_one_reading(
        scan.house[..scan.house.size - 1],
        numerals.house_radix,
        a.house,
        b.house,
      )
    }
  }
}
