import ./regions { Region }

fn two_bins() -> Hierarchy {
  var hierarchy = Hierarchy.new()
  for _ in 0..2 { _ = hierarchy.add(bins.review) }
  hierarchy
}

fn street_route(
  low: u8,
  high: u8,
  bin: Bin?,
  sides: Span = regions.both_sides,
  priority: u8 = 0,
) -> Route {
  region = Region { codes: Span.only(7), streets: Span.only(1), houses: Span { low, high }, sides }
  Route { region, priority, bin, line: 0 }
}

fn clashing_house(routes: [Route]) -> Int? {
  _ = Routing.new(two_bins(), routes) catch clash { return clash.point.house }
  none
}

test "an overlap of equal priority with different bins is refused" {
  expect clashing_house([street_route(1, 10, 1), street_route(10, 20, 2)]) == 10
  expect clashing_house([street_route(1, 10, 1), street_route(5, 5, none)]) == 5
  expect clashing_house([street_route(1, 9, 1), street_route(1, 9, 2, regions.even_side)]) == 2
}

test "it's refused even where an exception hides it" {
  hidden = [street_route(1, 10, 1), street_route(10, 20, 2), street_route(1, 20, 1, priority: 1)]
  expect clashing_house(hidden) == 10
}

test "other routes can stand together" {
  expect clashing_house([]) is none
  expect clashing_house([street_route(1, 10, 1), street_route(11, 20, 2)]) is none
  expect clashing_house([street_route(1, 10, 1), street_route(5, 20, 1)]) is none
  expect clashing_house([street_route(1, 10, 1), street_route(5, 20, 2, priority: 1)]) is none
  expect clashing_house([
    street_route(1, 10, 1, regions.odd_side),
    street_route(1, 10, 2, regions.even_side),
  ]) is none
}
