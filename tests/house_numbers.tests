// Sorts pieces whose house number may end in a digit that was read as a letter.

import ./helpers { Answer, example_plan, sorted_by }

fn sorted_on_mill_lane(house: Str) -> Answer { sorted_by(example_plan, "10115|Mill Lane|{house}") }

test sorted_on_mill_lane {
  "1O" => ("Hills", :house_digit(1))
  "1o" => ("Hills", :house_digit(1))
  "2l" => ("Hills", :house_digit(1))
  "2I" => ("Hills", :house_digit(1))
  "2O" => ("Cy", :nothing)
  "1l" => ("Bo", :nothing)
  "1B" => ("Bo", :nothing)

  // A letter can't be a suffix here, so it isn't a digit either.
  "O"  => ("invalid", :nothing)
  "l2" => ("invalid", :nothing)
}

test "a letter in a code is never a digit" {
  piece = each("1010O||1", "1010l||1")
  expect sorted_by(example_plan, piece) == ("invalid", :nothing)
}
