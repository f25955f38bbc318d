fn houses(low: Number, high: Number, sides: Span) -> Region {
  Region { codes: Span.only(7), streets: all_numbers, houses: Span { low, high }, sides }
}

test "the two sides of a street share no address" {
  expect houses(1, 99, odd_side).meet(houses(2, 100, even_side)).first() is none
}

test "ranges that only meet at a house on the wrong side share no address" {
  expect houses(1, 9, both_sides).meet(houses(9, 20, even_side)).first() is none
  expect houses(1, 10, both_sides).meet(houses(9, 20, even_side)).first()?.house == 10
}

test "the pieces around a hole don't overlap" {
  hole = Region { ..houses(4, 8, even_side), streets: Span.only(1) }
  pieces = Region { ..houses(0, 12, both_sides), codes: Span { low: 6, high: 8 } }.without(hole)
  for code in 6..=8 {
    for street in 0..=2 {
      for house in 0..=12 {
        point = Point { code, street, house }
        expect pieces.count(piece => piece.has(point)) == if hole.has(point) { 0 } else { 1 }
      }
    }
  }
}
