// Sorts pieces by plans that spell a street differently in different codes.

import ../sortplan { Plan, Refusal }
import ../sorting/reread { Reread }
import ./partial_streets { sorted_by, sorted_by_name, three_carriers }

// This has 14 lines. Whatever is taken for another street goes to Ann.
pub const town = three_carriers + """
  route 10115-10117 to Ann
  route 10115 street "St. John's Road" houses 1-99 priority 1 to Bo
  route 10116 street "St Johns Road" priority 1 to Cy
  route 10115 street "Mill Ln." priority 1 to Bo
  route 10116 street "Mill Lane" priority 1 to Bo
  alias "Mill Ln" for "Mill Lane"
  route 10115-10116 street "Park Way" priority 1 to Bo
  route 10115 street Parkway priority 1 to Cy
  route 10117 street Park-Way priority 1 to Cy

  """

// The answer has to be the same if a street with no doubt in it is given as a whole name.
pub fn sorted_with(added: Str, piece: Str) -> (Text, Reread) {
  found = sorted_by(town + added, piece)
  is_whole = not (piece.split('|').get(1) else never).chars.any(c => c is '[' | '?' | '*')
  if is_whole { expect sorted_by_name(town + added, piece) == found }
  found
}

fn sorted_in_town(piece: Str) -> (Text, Reread) { sorted_with("", piece) }

test sorted_in_town {
  "10115|ST JOHNS ROAD|1"    => ("Bo", :nothing)
  "10115|StJohnsRoad|1"      => ("Bo", :nothing)
  "10115|St[ -]Johns Road|1" => ("Bo", :nothing)
  "10116|St. John's Road|1"  => ("Cy", :nothing)
  "10115|St Johns Road|120"  => ("Ann", :nothing)
  "10117|St Johns Road|1"    => ("Ann", :nothing)
  "1011[56]|St Johns Road|1" => ("North", :code_character(4))

  // An alias makes these two streets alike.
  "10115|Mill Ln|1"          => ("Bo", :nothing)
  "10115|Mill Lane|1"        => ("Bo", :nothing)
  "1011[56]|Mill Ln.|1"      => ("Bo", :nothing)

  "10115|Park Way|1"         => ("Bo", :nothing)
  "10116|Parkway|1"          => ("Bo", :nothing)
  "10115|Parkway|1"          => ("Cy", :nothing)
  "10117|Parkway|1"          => ("Cy", :nothing)

  // Two of this code's streets are alike.
  "10115|Park-Way|1"         => ("Ann", :nothing)
}

test "a route names its street whatever its houses, priority or bin" {
  own = `route 10115 street "St Johns Road" houses 500 priority 7 to nowhere`
  expect sorted_with(own, "10115|St Johns Road|1") == ("Ann", :nothing)

  second = "route 10114-10115 street StJohnsRoad houses 500 to Ann"
  expect sorted_with(second, "10115|St Johns Road|1") == ("Ann", :nothing)

  only = "route 10117 street StJohnsRoad houses 1 priority 1 to nowhere"
  expect sorted_with(only, "10117|St Johns Road|1") == ("invalid", :nothing)
}

test "two streets aren't alike just because a third is alike to both" {
  third = "route 10117 street MillLane priority 1 to Cy"
  expect sorted_with(third, "10117|Mill Ln|1") == ("Cy", :nothing)
  expect sorted_with(third, "10117|Mill Ln.|1") == ("Ann", :nothing)
  expect sorted_with(third, "10115|MillLane|1") == ("Ann", :nothing)
}

test "an overlap is judged by the streets that the routes name" {
  expect Plan.compile(town + "route 10117 priority 1 to Ann") fails Refusal {
    line: 14,
    other_line: 15,
    message: "line 15 has the same priority and a different bin for code 10117, park-way",
  }
}
