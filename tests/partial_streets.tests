// Sorts pieces whose streets are partly read.

import ../sortplan { Address, Plan, StreetPlace }
import ./helpers { Answer, answer_of, decide_on, sorted_by, street_places_of, three_carriers }

const town = three_carriers + """
  route 10115 street "Mill Lane" houses 1-99 to Bo
  route 10115 street "Mill Lane" houses 100-199 to Cy
  route 10115 street "Hill Lane" houses 1-49 to Ann
  route 10115 street "Park Way" to Bo
  route 10115 street Parkway to Bo
  route 10115 street "Rue Émile" to Ann
  route 10115 street "Rue Émilie" to Cy
  route 10115 street Königstraße to Cy
  route 10115 street Łódzka to Ann
  route 10116 to Ann
  route 10116 street "Mill Lane" priority 1 to Bo
  """

fn sorted_in_town(piece: Str) -> Answer { sorted_by(town, piece) }

test sorted_in_town {
  "10115|Mi[l1][l1] Lane|12"  => ("Bo", :nothing)
  "10115|M?LL LAN?|12"        => ("Bo", :nothing)
  "10115|Mill?Lane|12"        => ("Bo", :nothing)
  "10115|Mi*|12"              => ("Bo", :nothing)
  "10115|Mill* Lane|12"       => ("Bo", :nothing)
  "10115|K[öa]nigstra?e|12"   => ("Cy", :nothing)
  "10115|[BD]ill Lane|12"     => ("invalid", :nothing)
  "10115|[MH]ill Lane|60"     => ("Bo", :nothing)
  "10115|Park-Way|1"          => ("Bo", :nothing)
  "10115|LODZKA|1"            => ("Ann", :nothing)
  "10116|Mi[lL]l[ -]Lane|12"  => ("Bo", :nothing)
  "10116|A[s5]h Road|12"      => ("Ann", :nothing)

  "10115|*ill Lane|12"        => ("North", :street)
  "10115|[MH]ill L*|12"       => ("North", :street)
  "10116|Mill L*|12"          => ("North", :street)
  "1011[56]|[MH]ill Lane|120" => ("North", :code_character(4))
  "10115|Mi[l1]l Lane|12?"    => ("North", :house_digit(2))
  "10115|Mi[l1]l Lane|"       => ("North", :house_number)

  "10115|[MH]ill Lane|12"     => ("North", :street_character(0))
  "10115|?ill Lane|12"        => ("North", :street_character(0))
  "10115|R[uv]e Émil?e|12"    => ("North", :street_character(8))
  "10116|Mi[l1]l Lane|12"     => ("North", :street_character(2))
  "1011[56]|[MH]ill Lane|12"  => ("North", :street_character(0))
  "10115|[MH]ill Lane|[01]12" => ("North", :street_character(0))

  // These are unread.
  "10115||12"                 => ("North", :street)
  "10115|???|12"              => ("North", :street)
  "10115|*|12"                => ("North", :street)
}

fn sorted_at_house_12(street: Str, street_places: [StreetPlace]) -> Answer {
  plan = Plan.compile(town)
  answer_of(plan, decide_on(plan, "10115||12", street, street_places))
}

test "a candidate that isn't UTF-8 leaves the street unread" {
  rest = street_places_of("ill Lane")
  expect sorted_at_house_12("", [StreetPlace.one_of(['M', 0xff])] + rest) == ("North", :street)
}

test "a place with no candidates is unread" {
  expect sorted_in_town("10115|M[]ll Lane|12") == ("Bo", :nothing)
}

test "the places are used if a piece has a whole name too" {
  expect sorted_at_house_12("Hill Lane", []) == ("Ann", :nothing)
  expect sorted_at_house_12("Hill Lane", street_places_of("Mi*")) == ("Bo", :nothing)
}

test "a street's spellings aren't tried one by one" {
  forty = three_carriers + "route 10115 street {"a".repeat(40)} to Ann\n"
  alike = each("", "route 10115 street {"a".repeat(40)}. to Ann")
  street = each("[abcde]".repeat(40), "[aAáà]".repeat(40), "a" + "?".repeat(39), "*a".repeat(40))
  expect sorted_by(forty + alike, "10115|{street}|1") == ("Ann", :nothing)
}

// Rule 6. A panic would end the C program.
test "any places get a bin of the plan" (street_places: [StreetPlace]) {
  plan = Plan.compile(town)
  decision = plan.sort(Address { code: [], street: [], house: [], street_places })
  expect plan.bin_name(decision.bin) is not none
}
