// Sorts pieces by plans that write a street's name differently in different codes.

import ../sortplan { Plan, Refusal }
import ./helpers { Answer, sorted_by, three_carriers }

// This has 14 lines. Whatever is taken for another street goes to Ann.
const town = three_carriers + """
  route 10115-10117 to Ann
  route 10115 street "St. John's Road" houses 1-99 priority 1 to Bo
  route 10116 street "St Johns Road" priority 1 to Cy
  route 10115 street "Mill Ln." priority 1 to Bo
  route 10116 street "Mill Lane" priority 1 to Bo
  alias "Mill Ln" for "Mill Lane"
  route 10115-10116 street "Park Way" priority 1 to Bo
  route 10115 street Parkway priority 1 to Cy
  route 10117 street Park-Way priority 1 to Cy

  """

fn sorted_in_town(piece: Str) -> Answer { sorted_by(town, piece) }

test sorted_in_town {
  "10115|ST JOHNS ROAD|1"    => ("Bo", :nothing)
  "10115|StJohnsRoad|1"      => ("Bo", :nothing)
  "10115|St[ -]Johns Road|1" => ("Bo", :nothing)
  "10116|St. John's Road|1"  => ("Cy", :nothing)
  "10115|St Johns Road|120"  => ("Ann", :nothing)
  "10117|St Johns Road|1"    => ("Ann", :nothing)
  "1011[56]|St Johns Road|1" => ("North", :code_character(4))

  // An alias makes these two streets alike.
  "10115|Mill Ln|1"          => ("Bo", :nothing)
  "10115|Mill Lane|1"        => ("Bo", :nothing)
  "1011[56]|Mill Ln.|1"      => ("Bo", :nothing)

  "10115|Park Way|1"         => ("Bo", :nothing)
  "10116|Parkway|1"          => ("Bo", :nothing)
  "10115|Parkway|1"          => ("Cy", :nothing)
  "10117|Parkway|1"          => ("Cy", :nothing)

  // Two of this code's streets are alike.
  "10115|Park-Way|1"         => ("Ann", :nothing)
}

test "a range's street stands in for another, except in the code that names that one" {
  text = three_carriers + """
    route 10115-10117 street "Park Way" to Bo
    route 10116 street Parkway to Cy
    """
  expect sorted_by(text, each("1011[57]|Parkway|1", "1011?|Park Way|1")) == ("Bo", :nothing)
  expect sorted_by(text, "10116|Parkway|1") == ("Cy", :nothing)
  expect sorted_by(text, "1011?|Parkway|1") == ("North", :code_character(4))
}

test "a route names its street whatever its houses, priority or bin" {
  own = `route 10115 street "St Johns Road" houses 500 priority 7 to nowhere`
  expect sorted_by(town + own, "10115|St Johns Road|1") == ("Ann", :nothing)

  second = "route 10114-10115 street StJohnsRoad houses 500 to Ann"
  expect sorted_by(town + second, "10115|St Johns Road|1") == ("Ann", :nothing)

  only = "route 10117 street StJohnsRoad houses 1 priority 1 to nowhere"
  expect sorted_by(town + only, "10117|St Johns Road|1") == ("invalid", :nothing)
}

test "two streets aren't alike just because a third is alike to both" {
  third = "route 10117 street MillLane priority 1 to Cy"
  expect sorted_by(town + third, "10117|Mill Ln|1") == ("Cy", :nothing)
  expect sorted_by(town + third, "10117|Mill Ln.|1") == ("Ann", :nothing)
  expect sorted_by(town + third, "10115|MillLane|1") == ("Ann", :nothing)
}

test "an overlap is judged by the streets that the routes name" {
  expect Plan.compile(town + "route 10117 priority 1 to Ann") fails Refusal {
    line: 14,
    other_line: 15,
    message: "line 15 has the same priority and a different bin for code 10117, park-way",
  }
}
