test "the first street in a span is found" (streets: List<u8>, low: u8, high: u8) {
  set = StreetSet.of(streets.map(street => Number(street)))
  first = streets.filter(street => low <= street <= high).min().map(street => Number(street))
  expect set.first_in(Span { low, high }) == first
  expect set.within(Span { low, high }).first_in(regions.all_numbers) == first
}

test "order and repeats don't make another set" {
  expect StreetSet.of([7, 2, 7]) == StreetSet.of([2, 7])
  expect StreetSet.of([2, 5, 7]) != StreetSet.of([2, 7])
}
