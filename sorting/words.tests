test "quotes join words, and a comment ends the line" {
  expect Words.new("  street \"Pier #4\"\tto O'Neil # it's \"new").words
    == ["street", "Pier #4", "to", "O'Neil"]
  expect Words.new("to \"Ann\"# old").words == ["to", "Ann"]
  expect Words.new(" # nothing").is_done()
  expect Words.new("street \"Mill Lane") fails Mistake { message: "a quote isn't closed" }
  expect Words.new("to O'Neil# it's") fails Mistake {
    message: "a # touches `O'Neil`, so put the name in quotes or a space before the comment",
  }
}

test "words are taken in order" {
  var words = Words.new("odd to ann")
  expect not words.accept("even") and words.accept("odd")
  expect words.demand_end() fails Mistake {
    message: "expected the end of the line, but found `to`",
  }

  words.demand("to")
  expect words.next("a bin") == "ann"
  expect words.next("a bin") fails Mistake { message: "expected a bin at the end of the line" }
}
