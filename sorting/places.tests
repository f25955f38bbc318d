import ../tests/helpers { places_of }
import ./marks

test "a street is unread if a spelling is blank or damaged" {
  expect can_be_unread(places_of(each("???", "*", "[a ]?[b\u{ad}]", "El[m\u{fffd}]", "El[m\u{7}]")))
  expect can_be_unread(places_of(each("*.", "[a/][-b]")))
  expect not can_be_unread(places_of(each("??a", "*5.", "[a ][bc]", "El[m\t]")))
}

test "an unread place has every character that isn't damaged" {
  for code in 0..0x3400 {
    c = marks.character(code) else never
    for is_on_latin in [false, true] {
      step = loose_step(is_on_latin, c)
      expect Place.unread.steps(is_on_latin, step.first(), _ => true).has(step)
        != letters.is_damaged(c)
      expect Place.unread.characters(is_on_latin, step).has(c) != letters.is_damaged(c)
    }
  }
}
