type Few = Int where 0 <= it <= 3

fn flat_hierarchy() -> Hierarchy {
  var hierarchy = Hierarchy.new()
  for _ in 0..3 { _ = hierarchy.add(bins.review) }
  hierarchy
}

fn region_at(code: Number, street: Number) -> Region {
  Region {
    codes: Span.only(code),
    streets: Span.only(street),
    houses: regions.all_numbers,
    sides: regions.both_sides,
  }
}

test "each of a thousand routes is found" {
  routes = List.filled_by(1000, line => {
    Route { region: region_at(line % 37, line / 37), priority: 0, bin: 1, line }
  })

  tree = Index.build(routes, flat_hierarchy())
  for route in routes {
    expect tree.find_rival(route.region, Span.only(0), :other_than(2)) == route
    expect tree.find_rival(route.region, Span.only(0), :other_than(1)) is none
    expect tree.find_rival(route.region, Span.only(0), :anywhere) == route
    expect tree.find_rival(route.region, Span.only(1), :anywhere) is none
  }
}

test "a rival is found whenever a plain search finds one" (
  rows: List<(Few, Few, Few, Few?)>,
  code: Few,
  street: Few,
  priority: Few,
  bin: Few?,
) {
  routes =
    rows.map(row => Route { region: region_at(row.0, row.1), priority: row.2, bin: row.3, line: 0 })
  tree = Index.build(routes, flat_hierarchy())
  found = tree.find_rival(region_at(code, street), Span.only(priority), :other_than(bin))
  expect (found is not none)
    == rows.any(row => (row.0, row.1, row.2) == (code, street, priority) and row.3 != bin)
}
