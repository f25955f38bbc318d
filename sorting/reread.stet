// What a scanner can be asked to look at again, and when that would make no difference.

import ./bins { Agreement, Bin }
import ./numerals { Digit, Number }
import ./regions { Point }
import ./routing { Routing }
import ./scans { Scan }
import ./search { is_tightest, is_valid }
import ./streets { StreetDoubt }

// What's worth reading again. Positions count from 0.
pub type Reread =
  // The valid readings all go to one bin, or there are none.
  | nothing
  | code_character(Size)
  | house_digit(Size)
  // These two are only named if they weren't read at all, or the street can be several.
  | street
  | house_number
  // One of the address's `street_places`.
  | street_character(Size)

// Whether reading this again would make no difference: each valid reading stays valid, and keeps
// its bin, if this part of it is swapped for that of any other.
pub spec fn Reread.is_pointless(self, routing: Routing, scan: Scan) -> Bool {
  every point: Point, bin: Bin, other: Point, other_bin: Bin {
    if is_valid(routing, scan, point, bin) and is_valid(routing, scan, other, other_bin) {
      any swapped: Point {
        @is_swap(scan, point, other, swapped) and is_valid(routing, scan, swapped, bin)
      }
    }
  }
}

// Whether `swapped` is `point`, with this part taken from `other`.
pub spec fn Reread.is_swap(self, scan: Scan, point: Point, other: Point, swapped: Point) -> Bool {
  match self {
    :nothing => swapped == point
    :code_character(at) => swapped.street == point.street
      and swapped.house == point.house
      and swapped.has_suffix == point.has_suffix
      and is_digit_swap(scan.code_of(point), scan.code_of(other), scan.code_of(swapped), at)
    :house_digit(at) => swapped.code == point.code
      and swapped.street == point.street
      and is_digit_swap(scan.house_of(point), scan.house_of(other), scan.house_of(swapped), at)
    :street | :street_character(_) => swapped == Point { ..point, street: other.street }
    :house_number => swapped == Point { ..point, house: other.house, has_suffix: other.has_suffix }
  }
}

spec fn is_digit_swap(digits: [Digit], other: [Digit], swapped: [Digit], at: Size) -> Bool {
  at < digits.size and at < other.size and swapped == digits.with_item_at(at, other[at])
}

// Whether each of the place's candidates that can be right leaves all the bins that there are now.
pub spec fn keeps_every_bin(routing: Routing, scan: Scan, doubt: StreetDoubt) -> Bool {
  every streets in doubt.outcomes { keeps_bins(routing, scan, Scan { ..scan, streets }) }
}

pub spec fn keeps_bins(routing: Routing, scan: Scan, narrow: Scan) -> Bool {
  every point: Point, bin: Bin, other: Point, other_bin: Bin {
    if is_valid(routing, scan, point, bin) and is_valid(routing, narrow, other, other_bin) {
      any moved: Point { is_valid(routing, narrow, moved, bin) }
    }
  }
}

// Whether the place's candidates only leave streets that the scan has.
pub spec fn is_doubt_of(scan: Scan, doubt: StreetDoubt) -> Bool {
  every streets in doubt.outcomes {
    every street: Number {
      if streets.has(street) { scan.streets.has(street) }
    }
  }
}

pub proof fn same_bins_keep_agreement(
  routing: Routing,
  scan: Scan,
  narrow: Scan,
  agreement: Agreement,
) {
  require is_tightest(routing, narrow, agreement)
  require every point: Point {
    if narrow.reads(point) { scan.reads(point) }
  }

  claim every now: Agreement {
    if agreement != :no_reading
        and is_tightest(routing, scan, now)
        and keeps_bins(routing, scan, narrow) {
      agreement == now
    }
  } by {
    search.split_if_readings_disagree(routing, narrow, agreement)
    prove every point: Point, bin: Bin {
      if is_valid(routing, scan, point, bin) { routing.hierarchy.fits(:exactly(bin), agreement) }
    }

    search.holds_of_valid_readings(routing, scan, agreement)
    search.holds_of_valid_readings(routing, scan, now)
    search.holds_of_valid_readings(routing, narrow, now)
    prove routing.hierarchy.fits(agreement, now) and routing.hierarchy.fits(now, agreement)
  }
}

pub proof fn pointless_street_keeps_bins(routing: Routing, scan: Scan, doubt: StreetDoubt) {
  require is_doubt_of(scan, doubt)
  claim if Reread.street_character(doubt.at).is_pointless(routing, scan) {
    keeps_every_bin(routing, scan, doubt)
  }
}
