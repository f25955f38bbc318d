import ./marks

// Reads the small caller's notation.
pub fn places_of(street: Str) -> List<Place> {
  var found = List<Place>(), open: List<Char>? = none
  for c in street.chars {
    if edit open is some(candidates) {
      if c != ']' {
        candidates.push(c)
        continue
      }

      found.push(:one_of(candidates))
      open = none
    } else if c == '[' {
      open = []
    } else {
      found.push(if c == '?' { :unread } else if c == '*' { :gap } else { :one_of([c]) })
    }
  }

  found
}

test "a street is unread if a spelling is blank or damaged" {
  expect can_be_unread(places_of(each("???", "*", "[a ]?[b\u{ad}]", "El[m\u{fffd}]", "El[m\u{7}]")))
  expect can_be_unread(places_of(each("*.", "[a/][-b]")))
  expect not can_be_unread(places_of(each("??a", "*5.", "[a ][bc]", "El[m\t]")))
}

test "an unread place has every character that isn't damaged" {
  for code in 0..0x3400 {
    c = marks.character(code) else never
    for is_on_latin in [false, true] {
      step = loose_step(is_on_latin, c)
      expect Place.unread.steps(is_on_latin, step.first(), _ => true).has(step)
        != letters.is_damaged(c)
      expect Place.unread.characters(is_on_latin, step).has(c) != letters.is_damaged(c)
    }
  }
}
