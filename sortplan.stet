// Sends each partly legible address to the most precise bin that all of its readings agree on.

// Rule 6. A panic would end the C program, and an endless loop would hang it.
must not panic
must terminate

// README.md calls these claims proved, so none may become a `tested claim` unnoticed.
must be proved

part sortplan_proofs

import ./sorting/advice
import ./sorting/alike
import ./sorting/bins { Agreement, Bin }
import ./sorting/borrowing
import ./sorting/codes_and_houses { Format }
import ./sorting/index { Route }
import ./sorting/marks { Chars }
import ./sorting/names { Name }
import ./sorting/numbering
import ./sorting/numerals { Number }
import ./sorting/places { Place }
import ./sorting/plan_text { Draft, Label }
import ./sorting/readings { Piece }
import ./sorting/regions { Point }
import ./sorting/reread { Reread }
import ./sorting/routing { Clash, Routing }
import ./sorting/scans { Scan }
import ./sorting/search
import ./sorting/street_sets { StreetSet }
import ./sorting/streets { StreetDoubt, Streets }

// The bin for manual review. A plan's own bins are numbered from 1, in the order it declares them.
export const review_bin = bins.review

// A compiled sort plan. Nothing changes one, so several threads may use it at once.
pub type Plan { format: Format, streets: Streets, labels: List<Label>, routing: Routing }
  claim plan_text.are_labels_of(@labels, @routing.hierarchy)

// Why a plan was refused.
pub data Refusal {
  // The line at fault, counting from 1.
  line: Int,
  // If the fault is an overlap, this is the later line that it overlaps.
  other_line: Int?,
  // An explanation for the plan's author.
  message: Text,
}

// What a scanner made of one place in a street's name.
pub type StreetPlace =
  // Any one character, a space included.
  | unread
  // The candidates in UTF-8, such as "öa" for an ö or an a. With none, the place is unread.
  | one_of([u8])
  // Any run of characters, or none, as under a smudge.
  | gap

// What a scanner made of one piece. Whatever is empty wasn't read, and so could be anything.
pub data Address {
  // The candidates for each character of the postal code, such as "17" for a 1 or a 7.
  code: [[u8]],
  // The street's name in UTF-8, if the scanner is sure of it. If it has doubts, use
  // `street_places`.
  street: [u8],
  // The candidates for each character of the house number, including a suffix like the A of 12A.
  house: [[u8]],
  // The street's name place by place, spaces included. If there are any, `street` is ignored.
  street_places: [StreetPlace] = [],
}

// The kind of bin that a piece goes to. The last three are the reasons for manual review.
pub type Outcome =
  // Every valid reading goes to this carrier.
  | carrier
  // This is the lowest district that has every valid reading under it.
  | district
  // No district has every valid reading under it.
  | no_common_bin
  // The plan has none of the readings.
  | no_valid_reading
  // The plan sends every valid reading to manual review.
  | marked_for_review

// Where a piece goes, and what could be read again to send it somewhere more precise.
pub data Decision { bin: Int, outcome: Outcome, reread: Reread }

// Compiles the text of a sort plan. The result doesn't borrow the text.
export fn Plan.compile(text: [u8]) -> Plan fails Refusal {
  // A mistake in the text is refused with its line.
  claim if plan_text.parse(text) fails bad {
    fails Refusal { line, other_line, .. } and line == bad.line and other_line is none
  }

  // The plan has all that was parsed.
  claim if succeeds {
    plan_text.parse(text) returns draft and result.is_made_from(draft)
  }

  // Each address goes where the routes send it, on its own street or on the one that stands in.
  claim if succeeds and plan_text.parse(text) returns draft {
    every point: Point, bin: Bin {
      search.sends(result.routing, point, bin)
        == alike.goes_to(draft.streets, draft.routes, point, bin)
    }
  }

  // Rule 4.
  claim if plan_text.parse(text) returns draft {
    fails == any route in draft.routes { routing.has_clash(route, draft.routes) }
  }

  claim if plan_text.parse(text) returns draft and fails Refusal { line, other_line, .. } {
    is_first_clash(draft.routes, line, other_line)
  }

  draft = plan_text.parse(text) catch bad {
    fail Refusal { line: bad.line, other_line: none, message: bad.message }
  }

  checked = Routing.new(draft.hierarchy, draft.routes) catch clash {
    fail refusal_for(clash, draft)
  }

  named = Streets(draft.streets)
  whole = borrowing.with_borrowed_routes(checked, named, draft.routes)
  Plan { format: draft.format, streets: named, labels: draft.labels, routing: whole }
}

// Chooses the most precise bin that all the valid readings of the address belong under.
export fn Plan.sort(self, address: Address) -> Decision {
  spec name = decoded(address.street)
  spec places = address.places()
  spec piece = Piece { code: address.code, name, places, house: address.house }
  spec has_valid_reading = any point: Point, bin: Bin { @is_valid(piece, point, bin) }

  // Rule 1.
  claim @all_under(piece, result.bin)
  claim if result.outcome == :carrier {
    every point: Point, bin: Bin {
      if @is_valid(piece, point, bin) { bin == result.bin }
    }
  }

  // Rule 2.
  claim every other: Bin {
    if has_valid_reading and @all_under(piece, other) {
      @routing.hierarchy.is_under(result.bin, other)
    }
  }

  // Rule 3.
  claim (result.outcome == :no_valid_reading) == not has_valid_reading
  claim (result.bin == review_bin)
    == (result.outcome is :no_valid_reading | :no_common_bin | :marked_for_review)

  // The bin is one of the plan's, and is of the kind that the outcome says.
  claim 0 <= result.bin < @labels.size
  claim (result.outcome == :carrier) == (@labels[result.bin].kind == :carrier)
  claim (result.outcome == :district) == (@labels[result.bin].kind == :district)
  claim (result.outcome == :no_common_bin)
    == (result.bin == review_bin and result.reread != :nothing)

  // Rule 5.
  claim (result.reread == :nothing) == every point: Point, bin: Bin {
    if @is_valid(piece, point, bin) { bin == result.bin }
  }

  spec scanned = @scan_of(address, @streets.look_up(name, places).streets)
  claim if result.reread != :nothing { not result.reread.is_pointless(@routing, scanned) }
  claim match result.reread {
    :nothing => true
    :code_character(at) => at < scanned.code.size == @format.places.size
    :house_digit(at) => at < scanned.house.size == address.house.size
    :street => any a: Point, b: Point {
      @is_reading(piece, a) and @is_reading(piece, b) and a.street != b.street
    }
    :house_number => address.house.is_empty()
    :street_character(at) => at < places.size == address.street_places.size
      and not places.has(:gap)
      and not readings.has_unread_spelling(places)
      and not @is_place_pointless(piece, at)
  }

  // Of an unread street and house number, one that settles the bin is never passed over for one
  // that doesn't.
  spec is_settled_by_street = search.street_settles(@routing, scanned)
  spec is_settled_by_house = search.house_settles(@routing, scanned)
  claim if result.reread == :house_number { is_settled_by_house or not is_settled_by_street }
  claim if result.reread == :street and address.house.is_empty() {
    is_settled_by_street or not is_settled_by_house
  }

  street_places = address.places()
  lookup = @streets.look_up(decoded(address.street), street_places)
  scan = @scan_of(address, lookup.streets)
  agreement = search.agreement_of(@routing, scan)
  proof @agreement_is_tight(piece, scan, agreement)
  proof @split_is_above_carriers(scan, agreement)
  street_doubts = if agreement is :split_under(_) { @streets.doubts(lookup) } else { [] }
  proof @doubts_are_of_places(piece, scan, street_doubts)
  is_house_read = not address.house.is_empty()
  Decision {
    bin: agreement.bin() else review_bin,
    outcome: @outcome_of(agreement),
    reread: advice.what_to_reread(@routing, scan, agreement, street_doubts, is_house_read),
  }
}

// Rule 8.
pub proof fn Plan.names_sort_the_same(self, address: Address, other_name: [u8]) {
  require address.street_places.is_empty()
  require not readings.is_unread(decoded(address.street))
    and not readings.is_unread(decoded(other_name))
  require @streets.by_name.get(Name.of(decoded(address.street))) is some(street)
    and @streets.by_name.get(Name.of(decoded(other_name))) == street
  claim @sort(Address { ..address, street: other_name }) == @sort(address)
}

// Returns how many bins there are, including manual review.
export fn Plan.bin_count(self) -> Int { @labels.size }

// Returns a bin's name, which lasts as long as the plan does, or none if there's no such bin.
export fn Plan.bin_name(self, bin: Int) -> Str? { (try @labels.get(bin)).name }

fn refusal_for(clash: Clash, draft: Draft) -> Refusal {
  var address = "code {draft.format.code_text(clash.point.code)}"
  if numbering.name_of(draft.streets, clash.point.street) is some(name) {
    address.add(", {name.text()}")
  }

  shared = clash.first.region.meet(clash.second.region)
  if shared.houses != regions.all_numbers or shared.sides != regions.both_sides {
    address.add(", house {clash.point.house}")
  }

  Refusal {
    line: clash.first.line,
    other_line: clash.second.line,
    message: "line {clash.second.line} has the same priority and a different bin for {address}",
  }
}

fn Plan.scan_of(self, address: Address, streets: StreetSet) -> Scan {
  claim result.streets == streets
  claim every point: Point {
    result.reads(point)
      == (readings.can_be_code(address.code, @format.places, point.code)
        and streets.has(point.street)
        and readings.can_be_house(address.house, point.house, point.has_suffix))
  }

  Scan {
    code: @format.code_candidates(address.code),
    streets,
    house: codes_and_houses.house_candidates(address.house),
  }
}

fn Address.places(self) -> List<Place> { @street_places.map(place => place.decode()) }

fn StreetPlace.decode(self) -> Place {
  match self {
    :unread => :unread
    :one_of(text) => {
      candidates = decoded(text)
      if candidates.is_empty() { :unread } else { :one_of(candidates) }
    }
    :gap => :gap
  }
}

// Bytes that aren't UTF-8 become U+FFFD, which makes a name damaged.
fn decoded(text: [u8]) -> List<Char> { text.utf8_lossy().char_list() }

fn Plan.outcome_of(self, agreement: Agreement) -> Outcome {
  proved require @routing.hierarchy.knows(agreement)

  match agreement {
    :no_reading => :no_valid_reading
    :exactly(bins.review) => :marked_for_review
    :split_under(bins.review) => :no_common_bin
    :exactly(bin) if @labels[bin].kind == :carrier => :carrier
    :exactly(_) | :split_under(_) => :district
  }
}
