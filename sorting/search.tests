import ./bins { Bin, Hierarchy }
import ./numerals { Digit, Digits }
import ./street_sets { StreetSet }

const district = 1
const ann = 2
const bo = 3
const elsewhere = 4

fn route_for(
  low: u8,
  high: u8,
  bin: Bin?,
  sides: Span = regions.both_sides,
  priority: u8 = 0,
) -> Route {
  region = Region {
    codes: Span.only(7),
    streets: regions.all_numbers,
    houses: Span { low, high },
    sides,
  }

  Route { region, priority, bin, line: 0 }
}

// Searches for a two-digit house number with these candidates.
fn search_for(routes: [Route], tens: [Digit], ones: [Digit]) -> Agreement {
  var hierarchy = Hierarchy.new()
  for parent in [bins.review, district, district, bins.review] { _ = hierarchy.add(parent) }

  var house: List<Digits> = [numerals.no_digits, numerals.no_digits]
  for digit in tens { house[0] = house[0].union(Digits.only(digit)) }
  for digit in ones { house[1] = house[1].union(Digits.only(digit)) }

  scan = Scan { code: [Digits.only(7)], streets: StreetSet.only(1), house }
  agreement_of(Routing.new(hierarchy, routes), scan)
}

test "only the last digit decides the side of the street" {
  sides = [route_for(1, 99, ann, regions.odd_side), route_for(1, 99, bo, regions.even_side)]
  expect search_for(sides, [1, 4, 7], [3, 5]) == :exactly(ann)
  expect search_for(sides, [1], [3, 8]) == :split_under(district)
}

test "a range that lies between two readings doesn't count" {
  routes = [route_for(1, 19, ann), route_for(20, 69, elsewhere), route_for(70, 99, ann)]
  expect search_for(routes, [1, 7], [5]) == :exactly(ann)
  expect search_for(routes, [1, 2], [5]) == :split_under(bins.review)
}

test "a route doesn't count if exceptions take all of its readings" {
  routes = [
    route_for(1, 99, elsewhere),
    route_for(15, 15, ann, priority: 1),
    route_for(70, 79, bo, regions.odd_side, priority: 1),
  ]
  expect search_for(routes, [1, 7], [5]) == :split_under(district)
  expect search_for(routes, [7], [5, 6]) == :split_under(bins.review)
}

test "readings that don't exist are left out" {
  routes = [route_for(1, 49, ann), route_for(50, 89, bo), route_for(70, 79, none, priority: 1)]
  expect search_for(routes, [1, 7, 9], [5]) == :exactly(ann)
  expect search_for(routes, [7, 9], [5]) == :no_reading
}
