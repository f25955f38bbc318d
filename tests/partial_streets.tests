// Sorts pieces that are written as the small caller takes them, with streets that are partly read.

import ../sortplan { Address, Plan, StreetPlace }
import ../sorting/reread { Reread }

pub const three_carriers = """
  format 99999
  district North
  carrier Ann in North
  carrier Bo in North
  carrier Cy in North

  """

const town = three_carriers + """
  route 10115 street "Mill Lane" houses 1-99 to Bo
  route 10115 street "Mill Lane" houses 100-199 to Cy
  route 10115 street "Hill Lane" houses 1-49 to Ann
  route 10115 street "Park Way" to Bo
  route 10115 street Parkway to Bo
  route 10115 street "Rue Émile" to Ann
  route 10115 street "Rue Émilie" to Cy
  route 10115 street Königstraße to Cy
  route 10115 street Łódzka to Ann
  route 10116 to Ann
  route 10116 street "Mill Lane" priority 1 to Bo
  """

// Splits a field into its places, with the brackets left on.
fn split_places(field: Str) -> List<Str> {
  var found = List<Str>(), rest = field
  while not rest.is_empty() {
    size = if rest.starts_with("[") {
      (rest.find(']') else never) + 1
    } else {
      rest.first_chars(1).size
    }

    found.push(rest[..size])
    rest = rest[size..]
  }

  found
}

fn candidates_of(place: Str) -> [u8] { place.trim_prefix("?").trim_prefix("[").trim_suffix("]") }

fn street_place(place: Str) -> StreetPlace {
  match place {
    "?" => :unread
    "*" => :gap
    else => :one_of(candidates_of(place))
  }
}

fn answer(text: Str, address: Address) -> (Text, Reread) {
  plan = Plan.compile(text)
  decision = plan.sort(address)
  name = plan.bin_name(decision.bin) else never
  (if decision.outcome == :no_valid_reading { "invalid" } else { name }, decision.reread)
}

pub fn sorted_by(text: Str, piece: Str) -> (Text, Reread) {
  [code, street, house] = piece.split('|').map(split_places) else panic("a piece has three fields")
  answer(text, Address {
    code: code.map(candidates_of),
    street: "",
    house: house.map(candidates_of),
    street_places: street.map(street_place),
  })
}

// The same for a piece whose street is given as a whole name.
pub fn sorted_by_name(text: Str, piece: Str) -> (Text, Reread) {
  [code, street, house] = piece.split('|').list() else panic("a piece has three fields")
  answer(text, Address {
    code: split_places(code).map(candidates_of),
    street,
    house: split_places(house).map(candidates_of),
  })
}

fn sorted_in_town(piece: Str) -> (Text, Reread) { sorted_by(town, piece) }

test sorted_in_town {
  "10115|Mi[l1][l1] Lane|12"  => ("Bo", :nothing)
  "10115|M?LL LAN?|12"        => ("Bo", :nothing)
  "10115|Mill?Lane|12"        => ("Bo", :nothing)
  "10115|Mi*|12"              => ("Bo", :nothing)
  "10115|Mill* Lane|12"       => ("Bo", :nothing)
  "10115|K[öa]nigstra?e|12"   => ("Cy", :nothing)
  "10115|[BD]ill Lane|12"     => ("invalid", :nothing)
  "10115|[MH]ill Lane|60"     => ("Bo", :nothing)
  "10115|Park-Way|1"          => ("Bo", :nothing)
  "10115|LODZKA|1"            => ("Ann", :nothing)
  "10116|Mi[lL]l[ -]Lane|12"  => ("Bo", :nothing)
  "10116|A[s5]h Road|12"      => ("Ann", :nothing)

  "10115|*ill Lane|12"        => ("North", :street)
  "10115|[MH]ill L*|12"       => ("North", :street)
  "10116|Mill L*|12"          => ("North", :street)
  "1011[56]|[MH]ill Lane|120" => ("North", :code_character(4))
  "10115|Mi[l1]l Lane|12?"    => ("North", :house_digit(2))
  "10115|Mi[l1]l Lane|"       => ("North", :house_number)

  "10115|[MH]ill Lane|12"     => ("North", :street_character(0))
  "10115|?ill Lane|12"        => ("North", :street_character(0))
  "10115|R[uv]e Émil?e|12"    => ("North", :street_character(8))
  "10116|Mi[l1]l Lane|12"     => ("North", :street_character(2))
  "1011[56]|[MH]ill Lane|12"  => ("North", :street_character(0))
  "10115|[MH]ill Lane|[01]12" => ("North", :street_character(0))

  // These are unread.
  "10115||12"                 => ("North", :street)
  "10115|???|12"              => ("North", :street)
  "10115|*|12"                => ("North", :street)
}

fn sorted_at_house_12(street: Str, street_places: [StreetPlace]) -> (Text, Reread) {
  code: [[u8]] = ["1", "0", "1", "1", "5"]
  answer(town, Address { code, street, house: ["1", "2"], street_places })
}

test "a candidate that isn't UTF-8 leaves the street unread" {
  rest = split_places("ill Lane").map(street_place)
  expect sorted_at_house_12("", [StreetPlace.one_of(['M', 0xff])] + rest) == ("North", :street)
}

test "a place with no candidates is unread" {
  expect sorted_in_town("10115|M[]ll Lane|12") == ("Bo", :nothing)
}

test "the places are used if a piece has a whole name too" {
  expect sorted_at_house_12("Hill Lane", []) == ("Ann", :nothing)
  expect sorted_at_house_12("Hill Lane", split_places("Mi*").map(street_place)) == ("Bo", :nothing)
}

test "a street's spellings aren't tried one by one" {
  forty = three_carriers + "route 10115 street {"a".repeat(40)} to Ann\n"
  twin = each("", "route 10115 street {"a".repeat(40)}. to Ann")
  street = each("[abcde]".repeat(40), "[aAáà]".repeat(40), "a" + "?".repeat(39), "*a".repeat(40))
  expect sorted_by(forty + twin, "10115|{street}|1") == ("Ann", :nothing)
}

// Rule 6. A panic would end the C program.
test "any places get a bin of the plan" (street_places: [StreetPlace]) {
  plan = Plan.compile(town)
  decision = plan.sort(Address { code: [], street: [], house: [], street_places })
  expect plan.bin_name(decision.bin) is not none
}
