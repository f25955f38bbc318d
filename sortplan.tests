test "bins are numbered in the order of the plan" {
  plan = Plan.compile("format 9\ndistrict north\ncarrier ann in north")
  expect plan.bin_count() == 3
  expect [review_bin, 1, 2].map(bin => plan.bin_name(bin)) == ["review", "north", "ann"]
  expect plan.bin_name(each(-1, 3)) is none
}

test "a mistake is refused with its line" {
  expect Plan.compile("format 9\nroute 1 to ann") fails Refusal { line: 2, other_line: none, .. }
}

fn overlap_of(first: Str, second: Str) -> Text {
  text = "format A99\ncarrier ann\ncarrier bo\nroute {first} to ann\nroute {second} to bo"
  _ = Plan.compile(text) catch refusal {
    expect refusal.line == 4 and refusal.other_line == 5
    return refusal.message.trim_prefix("line 5 has the same priority and a different bin for ")
  }

  "accepted"
}

test overlap_of {
  "K00-K20", "K20-L00"                        => "code K20"
  "K00-K19", "K20-L00"                        => "accepted"
  "K00-K20", "K07 street Elm houses 1-9 even" => "code K07, elm, house 2"
  "K07 street Elm", "K07 street Oak"          => "accepted"
  "K07 street Elm", "K07 priority 1"          => "accepted"
}
