// Chooses what a scanner should look at again when an address's readings disagree.

import ./bins { Agreement, Bin }
import ./doubts { code_doubts, has_one_code, house_doubts, one_code_or_house, suppose }
import ./ranking
import ./regions { Point }
import ./reread { Reread, is_doubt_of, keeps_every_bin }
import ./routing { Routing }
import ./scans { Scan }
import ./search { disagree, house_settles, is_tightest, is_valid, street_settles }
import ./street_or_house
import ./streets { StreetDoubt }

// `agreement` is what the scan's readings agree on now.
pub fn what_to_reread(
  routing: Routing,
  scan: Scan,
  agreement: Agreement,
  street_doubts: [StreetDoubt],
  is_house_read: Bool,
) -> Reread {
  proved require is_tightest(routing, scan, agreement) and (is_house_read or scan.is_house_unread())
  proved require every doubt in street_doubts { is_doubt_of(scan, doubt) }

  // Rule 5.
  claim (result == :nothing) == (agreement is not :split_under(_))
  claim if result is :code_character(at) { at < scan.code.size }
  claim if result is :house_digit(at) { is_house_read and at < scan.house.size }
  claim if result is :street_character(at) {
    any doubt in street_doubts { doubt.at == at and not keeps_every_bin(routing, scan, doubt) }
  }

  claim if result == :house_number { not is_house_read }
  claim if result != :nothing { not result.is_pointless(routing, scan) }
  claim if result == :house_number { not street_settles(routing, scan) }
  claim if result == :street and not is_house_read {
    street_settles(routing, scan) or not house_settles(routing, scan)
  }

  proof search.split_if_readings_disagree(routing, scan, agreement)
  if agreement is not :split_under(_) { return :nothing }

  in_code = code_doubts(scan)
  in_house = if is_house_read { house_doubts(scan) } else { [] }
  best = ranking.most_helpful(routing, scan, agreement, in_code, street_doubts, in_house)
  if best is some(character) { return character }

  match suppose(routing, scan, in_code + in_house) {
    :settled_by(doubt) => doubt.reread()
    :still_split(supposed) => {
      proof one_code_or_house(supposed)
      proof pointless_street_or_house(routing, scan, supposed)
      if is_house_read { :street } else { street_or_house.choose(routing, scan, supposed) }
    }
  }
}

proof fn pointless_street_or_house(routing: Routing, scan: Scan, narrow: Scan) {
  require narrow.narrows(scan) and has_one_code(narrow) and disagree(routing, narrow)
  claim if Reread.house_number.is_pointless(routing, scan) {
    street_settles(routing, narrow) and not house_settles(routing, scan)
  }

  claim if Reread.street.is_pointless(routing, scan) {
    house_settles(routing, narrow) and not street_settles(routing, narrow)
  }

  narrow.narrower_reads_less(scan)
  search.sends_to_one_bin(routing)
  search.suffix_keeps_bin(routing)

  // If the street is pointless, two readings that disagree can be moved to one street.
  prove every a: Point, a_bin: Bin, b: Point, b_bin: Bin {
    if Reread.street.is_pointless(routing, scan)
        and is_valid(routing, narrow, a, a_bin)
        and is_valid(routing, narrow, b, b_bin) {
      is_valid(routing, narrow, Point { ..a, street: b.street }, a_bin)
    }
  }
}
