test "names are numbered as they're met, and an alias can be given another's number" {
  (elm, oak) = (Name.of("Elm".char_list()), Name.of("Oak".char_list()))
  var streets = Map<Name, Number>()
  expect [elm, oak, elm].map(name => number_for(edit streets, name)) == [1, 2, 1]
  expect name_of(streets, 2) == oak and name_of(streets, each(unnamed_street, 3)) is none

  streets[oak] = 1
  expect current_number(streets, each(1, 2)) == 1
}
