// Sorts pieces whose street is a smudge that was read as punctuation.

import ../sortplan { Plan, Refusal }
import ./helpers { Answer, lanes, sorted_by }

fn sorted_on(street: Str) -> Answer { sorted_by(lanes, "10115|{street}|1") }

test sorted_on {
  "---"  => ("North", :street)
  "_"    => ("North", :street)
  "?."   => ("North", :street)
  "[l/]" => ("North", :street)
  "5."   => ("Ann", :nothing)
  "路"   => ("Ann", :nothing)
}

test "a plan can't have a street with no letter or digit" {
  line = each(`route 10115 street "---" priority 1 to Bo`, `alias "..." for "Mill Lane"`)
  expect Plan.compile(lanes + line) fails Refusal {
    line: 13,
    message: "a street's name can't be blank",
    ..,
  }
}
