// Sorts pieces whose street is a smudge that was read as punctuation.

import ../sortplan { Plan, Refusal }
import ../sorting/reread { Reread }
import ./alike_streets { sorted_with, town }

fn sorted_on(street: Str) -> (Text, Reread) { sorted_with("", "10115|{street}|1") }

test sorted_on {
  "---"  => ("North", :street)
  "_"    => ("North", :street)
  "?."   => ("North", :street)
  "[l/]" => ("North", :street)
  "5."   => ("Ann", :nothing)
  "路"   => ("Ann", :nothing)
}

test "a plan can't have a street with no letter or digit" {
  line = each(`route 10115 street "---" priority 1 to Bo`, `alias "..." for "Mill Lane"`)
  expect Plan.compile(town + line) fails Refusal {
    line: 15,
    message: "a street's name can't be blank",
    ..,
  }
}
