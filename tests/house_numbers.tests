// Sorts pieces whose house number is long, or may end in a letter.

import ./helpers { Answer, example_plan, lanes, sorted_by }

fn sorted_on_mill_lane(text: Str, house: Str) -> Answer {
  sorted_by(text, "10115|Mill Lane|{house}")
}

test sorted_on_mill_lane {
  lanes, "12A"          => ("Bo", :nothing)
  lanes, "12[ab]"       => ("Bo", :nothing)
  lanes, "1[8B]"        => ("Bo", :nothing)
  lanes, "12[34]"       => ("Cy", :nothing)
  lanes, "12[4A]"       => ("North", :house_digit(2))
  lanes, "12?"          => ("North", :house_digit(2))
  lanes, "[12]2[4A]"    => ("North", :house_digit(2))

  // A last O, I or L may be a digit that was read as a letter.
  example_plan, "1O"    => ("Hills", :house_digit(1))
  example_plan, "1o"    => ("Hills", :house_digit(1))
  example_plan, "2l"    => ("Hills", :house_digit(1))
  example_plan, "2I"    => ("Hills", :house_digit(1))
  example_plan, "2O"    => ("Cy", :nothing)
  example_plan, "1l"    => ("Bo", :nothing)
  example_plan, "1B"    => ("Bo", :nothing)

  // There's no house 40 or 171, so these letters can only be suffixes.
  example_plan, "4O"    => ("Cy", :nothing)
  example_plan, "17l"   => ("Ann", :nothing)

  // A letter can't be a suffix here, so it isn't a digit either.
  example_plan, "O"     => ("invalid", :nothing)
  example_plan, "l2"    => ("invalid", :nothing)

  // A space or a hyphen is never part of a house number.
  example_plan, "2[3 ]" => ("Bo", :nothing)
  example_plan, "12 A"  => ("invalid", :nothing)
  example_plan, "12-14" => ("invalid", :nothing)
}

test "a letter is a suffix only at the end of a longer house number" {
  expect sorted_on_mill_lane(lanes, each("A", "1A2")) == ("invalid", :nothing)
  expect sorted_by(lanes, "10115|Ash|12A") == ("Ann", :nothing)
}

test "a letter in a code is never a digit" {
  expect sorted_by(example_plan, each("1010O||1", "1010l||1")) == ("invalid", :nothing)
}

test "a house number has up to 18 digits" {
  longest = "10100||" + "9".repeat(18)
  expect sorted_by(example_plan, longest + each("", "A", "?")) == ("Ann", :nothing)
  expect sorted_by(example_plan, longest + each("9", "9A")) == ("invalid", :nothing)
}
