// Ranks the characters that are in doubt by how much rereading each would help by itself.

import ./bins { Agreement }
import ./doubts { Doubt }
import ./reread { Reread, is_doubt_of, keeps_every_bin }
import ./routing { Routing }
import ./scans { Scan }
import ./search { agreement_of, is_tightest }
import ./streets { StreetDoubt }

// The levels of the hierarchy that would still be undecided, summed over a character's candidates.
data Prospect { reread: Reread, levels: i128, candidates: Int }

// Returns the first of the characters that leave the fewest levels undecided, on average over the
// candidates that can be right. Returns none if no character helps by itself.
pub fn most_helpful(
  routing: Routing,
  scan: Scan,
  agreement: Agreement,
  in_code: [Doubt],
  in_street: [StreetDoubt],
  in_house: [Doubt],
) -> Reread? {
  proved require is_tightest(routing, scan, agreement)
  proved require every doubt in in_code + in_house { doubt.is_in(scan) }
  proved require every doubt in in_street { is_doubt_of(scan, doubt) }
  claim if result is some(best) { not best.is_pointless(routing, scan) }
  claim if result is some(best) {
    (any doubt in in_code + in_house { best == doubt.reread() }) or any doubt in in_street {
      best == :street_character(doubt.at) and not keeps_every_bin(routing, scan, doubt)
    }
  }

  prospects = in_code.map(doubt => prospect_of(routing, scan, doubt))
    + in_street.map(doubt => street_prospect(routing, scan, doubt))
    + in_house.map(doubt => prospect_of(routing, scan, doubt))
  best_of(prospects, levels_left(routing, agreement))?.reread
}

fn best_of(prospects: [Prospect], levels_now: Size) -> Prospect? {
  proved require every prospect in prospects { prospect.is_possible() }
  claim if result is some(best) {
    prospects.has(best) and best.levels < levels_now * best.candidates
  }

  var best = Prospect { reread: :nothing, levels: levels_now, candidates: 1 }
  for prospect in prospects {
    // The best so far is no worse than rereading nothing, so a pointless character can't beat it.
    invariant best.is_possible() and best.levels <= levels_now * best.candidates

    if prospect.beats(best) { best = prospect }
  }

  if best.reread == :nothing { none } else { best }
}

fn prospect_of(routing: Routing, scan: Scan, doubt: Doubt) -> Prospect {
  proved require doubt.is_in(scan)
  claim result.reread == doubt.reread() and result.is_possible()
  claim every now: Agreement {
    if is_tightest(routing, scan, now) and doubt.reread().is_pointless(routing, scan) {
      result.levels == levels_left(routing, now) * result.candidates
    }
  }

  var prospect = Prospect { reread: doubt.reread(), levels: 0, candidates: 0 }
  for digit in doubt.candidates(scan).list() {
    resolved = doubt.resolve(scan, digit)
    agreement = agreement_of(routing, resolved)
    proof doubt.pointless_keeps_agreement(routing, scan, resolved, digit, agreement)
    prospect.tally(routing, agreement)
  }

  prospect
}

fn street_prospect(routing: Routing, scan: Scan, doubt: StreetDoubt) -> Prospect {
  proved require is_doubt_of(scan, doubt)
  claim result.reread == :street_character(doubt.at) and result.is_possible()
  claim if result.reread.is_pointless(routing, scan) { keeps_every_bin(routing, scan, doubt) }
  claim every now: Agreement {
    if is_tightest(routing, scan, now) and keeps_every_bin(routing, scan, doubt) {
      result.levels == levels_left(routing, now) * result.candidates
    }
  }

  proof reread.pointless_street_keeps_bins(routing, scan, doubt)
  var prospect = Prospect { reread: :street_character(doubt.at), levels: 0, candidates: 0 }
  for at in 0..doubt.outcomes.size {
    invariant prospect.candidates <= at and prospect.is_possible()

    streets = doubt.outcomes.key_at(at)
    narrow = Scan { ..copy scan, streets }
    agreement = agreement_of(routing, narrow)
    proof reread.same_bins_keep_agreement(routing, scan, narrow, agreement)
    prospect.tally(routing, agreement)
  }

  prospect
}

// Counts a candidate that would leave this agreement, unless it can't be right.
fn Prospect.tally(edit self, routing: Routing, agreement: Agreement) {
  proved require routing.hierarchy.knows(agreement) and @is_possible()

  if agreement == :no_reading { return }
  @levels += levels_left(routing, agreement)
  @candidates += 1
}

fn levels_left(routing: Routing, agreement: Agreement) -> Int {
  proved require routing.hierarchy.knows(agreement)

  if agreement is :split_under(bin) { routing.hierarchy.levels_below(bin) } else { 0 }
}

fn Prospect.beats(self, other: Prospect) -> Bool {
  proved require @is_possible() and other.is_possible()

  @levels * other.candidates < other.levels * @candidates
}

spec fn Prospect.is_possible(self) -> Bool {
  0 <= @candidates <= 1 << 32 and 0 <= @levels <= @candidates * (1 << 56)
}
