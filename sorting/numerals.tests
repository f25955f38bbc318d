fn set_of(digits: [Digit]) -> Digits {
  var set = no_digits
  for digit in digits { set = set.union(Digits.only(digit)) }
  set
}

test "the named sets hold the digits that they say" {
  expect decimal_digits.list() == [0, 1, 2, 3, 4, 5, 6, 7, 8, 9]
  expect even_digits.list() == [0, 2, 4, 6, 8] and odd_digits.list() == [1, 3, 5, 7, 9]
  expect letters.list().size == 26 and letters.union(decimal_digits) == all_digits
}

test "a search carries into earlier places" {
  places = [set_of([1, 7]), set_of([0]), set_of([3, 8])]
  expect first_reading(places, 10, 0, 999) == 103
  expect first_reading(places, 10, 104, 999) == 108
  expect first_reading(places, 10, 109, 999) == 703
  expect first_reading(places, 10, 109, 999, even_digits) == 708
  expect first_reading(places, 10, 109, 702) is none
  expect first_reading(places, 10, 709, 5000) is none
}

test "a place with no candidate leaves no reading" {
  expect first_reading([no_digits, decimal_digits], 10, 0, 99) is none
  expect first_reading([letters], 10, 0, 99) is none
}

test "the longest numerals fit" {
  last_code = 36.pow(max_code_size) - 1
  last_house = 10.pow(max_house_size) - 1
  expect first_reading([all_digits; max_code_size], 36, last_code, max_number) == last_code
  expect first_reading([all_digits; max_code_size], 36, last_code + 1, max_number) is none
  expect first_reading([decimal_digits; max_house_size], 10, last_house, max_number) == last_house
}

type Small = Int where 0 <= it <= 120

test "a search agrees with a list of all the readings" (
  tens: u16,
  ones: u16,
  low: Small,
  high: Small,
) {
  places = [Digits { bits: tens }, Digits { bits: ones }]
  var readings = List<Int>()
  for number in 0..100 {
    if places[0].has(number / 10) and places[1].has(number % 10) { readings.push(number) }
  }

  expect first_reading(places, 10, low, high) == readings.filter(n => low <= n <= high).min()
}
