// Sorts pieces by plans whose streets have several names.

import ../sortplan { Plan, Refusal }
import ./helpers { Answer, refusal_of, sorted_by, three_carriers }

// This has 13 lines.
const town = three_carriers + """
  alias "Mill Ln" for "Mill Lane"
  route 10115 to Ann
  route 10115 street "Mill Lane" houses 1-99 priority 1 to Bo
  route 10116 street "Mill Ln" houses 100-199 to Cy
  route 10116 street "Hill Lane" to Ann
  route 10116 street "King Street" to Bo
  alias "Station Road" for "King Street"
  alias "King St" for "King Street"

  """

// The answer has to be the same if an alias is repeated.
fn sorted_in_town(piece: Str) -> Answer {
  found = sorted_by(town, piece)
  expect sorted_by(town + `alias "KING ST" for "king street"`, piece) == found
  found
}

test sorted_in_town {
  "10115|Mill Ln|12"     => ("Bo", :nothing)
  "10115|MILL LN.|12"    => ("Bo", :nothing)
  "10115|Mill Ln|120"    => ("Ann", :nothing)
  "10116|Hill Ln|12"     => ("invalid", :nothing)

  "10116|Mill Lane|120"  => ("Cy", :nothing)
  "10116|Station Road|5" => ("Bo", :nothing)
  "10116|King St|5"      => ("Bo", :nothing)

  "10116|Mi[l1]l L?|120" => ("Cy", :nothing)
  "10116|King S*|5"      => ("Bo", :nothing)
  "10116|*tion Road|5"   => ("Bo", :nothing)

  "10115|Mill L[nm]|12"  => ("North", :street_character(6))
  "1011[56]|Mill Ln|120" => ("North", :code_character(4))
  "10116|[MH]ill L*|120" => ("North", :street)
}

fn refusal_with(added: Str) -> Text { refusal_of(town + added) }

test refusal_with {
  `alias "Oak Rd" for "Oak Road"`        => "14: no route uses the name `oak road`"
  `alias "Mill L" for "Mill Ln"`         => "14: `mill ln` is itself an alias, on line 6"
  `alias "King St" for "Mill Lane"`      => "14: line 13 gives the alias `king st` to another street"
  `alias " " for "Mill Lane"`            => "14: a street's name can't be blank"
  `alias "Mill La" "Mill Lane"`          => "14: expected `for`, but found `Mill Lane`"

  // Both names are checked as a route's street is, and compared exactly.
  `alias Mill for ""`                    => "14: a street's name can't be blank"
  "alias M\u{fffd}ll for \"Mill Lane\""  => "14: the street's name has a lost character or a control character"
  `alias Mill for MillLane`              => "14: no route uses the name `milllane`"
  `alias "King St." for "Mill Lane"`     => "accepted"
  `alias Mill for`                       => "14: expected a street at the end of the line"
  `alias Mill for Mill Lane`             => "14: expected the end of the line, but found `Lane`"

  // The second name can be an alias further down, or on the same line.
  `alias "Mill Lane" for "Hill Lane"`    => "6: `mill lane` is itself an alias, on line 14"
  `alias "Hill Lane" for "HILL LANE"`    => "14: `hill lane` is itself an alias, on line 14"

  // A route that uses the alias doesn't use the second name.
  `alias "Hill Lane" for "Hill Road"`    => "14: no route uses the name `hill road`"

  // A line that can't be read comes first, then an alias at fault, and then an overlap.
  "alias Oak for Elm\nroute 1 to Bo"     => "15: `1` isn't a postal code in the plan's format"
  "route 10115 to Bo\nalias Oak for Elm" => "15: no route uses the name `elm`"
}

test "an alias can't come before the format" {
  expect Plan.compile("alias Oak for Elm\nformat 9\nroute 1 street Elm to review") fails Refusal {
    line: 1,
    ..,
  }
}

test "a name that matches several of one street's names loosely is that street" {
  text = town + `alias MillLane for "Mill Lane"`
  expect sorted_by(text, "10115|Mill-Lane|12") == ("Bo", :nothing)
  expect sorted_by(text, "10115|Mill[ -]Lane|12") == ("Bo", :nothing)
}

test "an alias is told from another street that it matches loosely" {
  text = town + `alias HillLane for "King Street"`
  expect sorted_by(text, "10116|HillLane|5") == ("Bo", :nothing)
  expect sorted_by(text, "10116|Hill Lane|5") == ("Ann", :nothing)
  expect sorted_by(text, "10116|Hill-Lane|5") == ("North", :street)
}

test "an alias holds even in a code that has a real street of that name" {
  text = three_carriers + """
    route 10115 street "King Street" to Bo
    route 10116 street "Station Road" to Cy
    alias "Station Road" for "King Street"
    """
  expect sorted_by(text, "10116|King Street|1") == ("Cy", :nothing)
  expect sorted_by(text, "10115|Station Road|1") == ("Bo", :nothing)
  expect sorted_by(text, "1011[56]|Station Road|1") == ("North", :code_character(4))
}

test "routes overlap whichever of a street's names they use" {
  name = each(`"Mill Lane"`, `"Mill Ln"`)
  expect refusal_with("route 10116 street {name} houses 150 to Bo")
    == "9: line 14 has the same priority and a different bin for code 10116, mill lane, house 150"
}

test "an alias makes routes above it overlap" {
  expect refusal_with(`alias "Hill Lane" for "King Street"`)
    == "10: line 11 has the same priority and a different bin for code 10116, king street"
}

// The first place settles the bin with one candidate of two. So does the second if a and b leave
// the same streets, and otherwise with two of three.
test "candidates are one if they leave the same streets, by any name and valid or not" {
  text = three_carriers + """
    route 10115 street ya to Ann
    route 10115 street yc to Bo
    alias xb for ya
    alias xc for ya

    """
  piece = "10115|[xy][abc]|1"
  expect sorted_by(text, piece) == ("North", :street_character(0))
  expect sorted_by(text + "route 10116 street yb to Cy", piece) == ("North", :street_character(1))
}
