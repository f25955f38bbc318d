// The plans and calls that the tests share.
//
// A piece is written as the small caller takes it, which is CODE|STREET|HOUSE. In a field, [17] is
// a 1 or a 7, and ? wasn't read. In a street, * is a gap. An empty field wasn't read at all.

import ../sortplan { Address, Decision, Plan, StreetPlace }
import ../sorting/places { Place }
import ../sorting/reread { Reread }

const example_file: [u8] = embed "../examples/town.plan"
pub const example_plan = example_file.utf8_lossy()

// This has 5 lines.
pub const three_carriers = """
  format 99999
  district North
  carrier Ann in North
  carrier Bo in North
  carrier Cy in North

  """

// This has 12 lines. Whatever is taken for another street goes to Ann.
pub const lanes = three_carriers + """
  route 10115 to Ann
  route 10115 street "Mill Lane" houses 1-99 priority 1 to Bo
  route 10115 street "Mill Lane" houses 100-199 priority 1 to Cy
  route 10115 street "Rue Émile" priority 1 to Cy
  route 10115 street "O'Neil Road" priority 1 to Cy
  route 10115 street "Park Way" priority 1 to Bo
  route 10115 street Parkway priority 1 to Cy

  """

// Returns "LINE: MESSAGE", or "accepted".
pub fn refusal_of(text: Str) -> Text {
  _ = Plan.compile(text) catch refusal { return "{refusal.line}: {refusal.message}" }
  "accepted"
}

// The name of a piece's bin, or "invalid" if it has no valid reading, and what to reread.
pub type Answer = (Text, Reread)

pub fn sorted_by(text: Str, piece: Str) -> Answer {
  plan = Plan.compile(text)
  answer_of(plan, decide(plan, piece))
}

pub fn answer_of(plan: Plan, decision: Decision) -> Answer {
  name = plan.bin_name(decision.bin) else panic("the bin is one of the plan's")
  (if decision.outcome == :no_valid_reading { "invalid" } else { name }, decision.reread)
}

// A street with no doubt in it has to get the same decision place by place and as a whole name.
pub fn decide(plan: Plan, piece: Str) -> Decision {
  (_, street, _) = fields_of(piece)
  decision = decide_on(plan, piece, "", street_places_of(street))
  if not street.chars.any(c => c is '[' | '?' | '*') {
    expect decide_on(plan, piece, street) == decision
  }

  decision
}

// Gives the piece a street that the notation can't write, such as a name that isn't UTF-8.
pub fn decide_on(
  plan: Plan,
  piece: Str,
  street: [u8],
  street_places: [StreetPlace] = [],
) -> Decision {
  (code, _, house) = fields_of(piece)
  plan.sort(Address {
    code: split_places(code).map(candidates_of),
    street,
    house: split_places(house).map(candidates_of),
    street_places,
  })
}

pub fn street_places_of(street: Str) -> List<StreetPlace> {
  split_places(street).map(place => match place {
    "?" => StreetPlace.unread
    "*" => StreetPlace.gap
    else => StreetPlace.one_of(candidates_of(place))
  })
}

// The same places, as the modules in sorting/ take them.
pub fn places_of(street: Str) -> List<Place> {
  street_places_of(street).map(place => match place {
    :unread => Place.unread
    :gap => Place.gap
    :one_of(candidates) => Place.one_of(candidates.utf8_lossy().char_list())
  })
}

fn fields_of(piece: Str) -> (Str, Str, Str) {
  [code, street, house] = piece.split('|').list() else panic("a piece has three fields")
  (code, street, house)
}

// Splits a field into its places, with the brackets left on.
fn split_places(field: Str) -> List<Str> {
  var found = List<Str>(), rest = field
  while not rest.is_empty() {
    size = if rest.starts_with("[") {
      (rest.find(']') else never) + 1
    } else {
      rest.first_chars(1).size
    }

    found.push(rest[..size])
    rest = rest[size..]
  }

  found
}

fn candidates_of(place: Str) -> [u8] { place.trim_prefix("?").trim_prefix("[").trim_suffix("]") }
