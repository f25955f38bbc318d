// Compiles plans whose quotes a word processor has curled.

import ./helpers { lanes, refusal_of, sorted_by }

test "a curly quote around a name is refused" {
  (line, word) = each(
    ("route 10115 street “Broadway” priority 1 to Bo", "“Broadway”"),
    ("route 10115 street “Broad Way” priority 1 to Bo", "“Broad"),
    (`alias „Mühlweg“ for "Mill Lane"`, "„Mühlweg“"),
    ("carrier “Dee” in North", "“Dee”"),
    ("carrier “Walk#1” in North", "“Walk"),
  )
  expect refusal_of(lanes + line)
    == "13: `{word}` has a curly quote, so use straight quotes (\") instead"
}

test "curly quotes may stand in quotes and comments, and an apostrophe anywhere" {
  added = """
    route 10115 street O’Neil priority 1 to Cy # the “new” road
    route 10115 street "The “Old” Road" priority 1 to Bo
    """
  expect sorted_by(lanes + added, "10115|O'Neil|1") == ("Cy", :nothing)
  expect sorted_by(lanes + added, "10115|The “Old” Road|1") == ("Bo", :nothing)
}
