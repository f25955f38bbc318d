import unicode
import ./tests/helpers {
  Answer, answer_of, decide, decide_on, example_plan, lanes, sorted_by, three_carriers,
}

test "bins are numbered in the order of the plan" {
  plan = Plan.compile("format 9\ndistrict north\ncarrier ann in north")
  expect plan.bin_count() == 3
  expect [review_bin, 1, 2].map(bin => plan.bin_name(bin)) == ["review", "north", "ann"]
  expect plan.bin_name(each(-1, 3)) is none
}

test "a mistake is refused with its line" {
  expect Plan.compile("format 9\nroute 1 to ann") fails Refusal { line: 2, other_line: none, .. }
}

test "a # in a name doesn't cut the line short" {
  line = each("carrier Walk#1 in North", "route 10115 to Ann#old")
  expect Plan.compile(three_carriers + line) fails Refusal { line: 6, other_line: none, .. }
}

test "a # after a space begins a comment, even if that hides a district" {
  text = three_carriers + """
    carrier Walk #1 in North
    route 10115 odd to Walk
    route 10115 even to Ann
    """
  expect sorted_by(text, "10115||1") == ("Walk", :nothing)
  expect decide(Plan.compile(text), "10115||[12]")
    == Decision { bin: review_bin, outcome: :no_common_bin, reread: :house_digit(0) }
}

test "a name in quotes may have a #" {
  walks = three_carriers + """
    carrier "Walk#1" in North # new
    route 10115 odd to Ann
    route 10115 even to "Walk#1"
    """
  expect sorted_by(walks, "10115||2") == ("Walk#1", :nothing)
  expect sorted_by(walks, "10115||[12]") == ("North", :house_digit(0))
}

fn overlap_of(first: Str, second: Str) -> Text {
  text = "format A99\ncarrier ann\ncarrier bo\nroute {first} to ann\nroute {second} to bo"
  _ = Plan.compile(text) catch refusal {
    expect refusal.line == 4 and refusal.other_line == 5
    return refusal.message.trim_prefix("line 5 has the same priority and a different bin for ")
  }

  "accepted"
}

test overlap_of {
  "K00-K20", "K20-L00"                        => "code K20"
  "K00-K19", "K20-L00"                        => "accepted"
  "K00-K20", "K07 street Elm houses 1-9 even" => "code K07, elm, house 2"
  "K07 street Elm", "K07 street Oak"          => "accepted"
  "K07 street Elm", "K07 priority 1"          => "accepted"
}

const town = """
  format 99999
  district north
  district hills in north
  district south
  carrier ann in north
  carrier bo in hills
  carrier cy in hills
  carrier dee in south

  route 10100-10109 to ann
  route 10110-10119 to hills
  route 10115 street "Mill Lane" houses 1-99 odd priority 1 to bo
  route 10115 street "Mill Lane" houses 2-98 even priority 1 to cy
  route 10115 street "Mill Lane" houses 17 priority 2 to ann
  route 10115 street "Mill Lane" houses 40-49 priority 2 to nowhere
  route 10200-10299 to dee
  route 10250 priority 1 to review
  """

fn sorted_in_town(piece: Str) -> Text {
  plan = Plan.compile(town)
  decision = decide(plan, piece)
  "{plan.bin_name(decision.bin) else "no bin"}: {decision.outcome.name}"
}

test sorted_in_town {
  "10115|Mill Lane|23"    => "bo: carrier"
  "10115|mill  LANE|024"  => "cy: carrier"
  "10115|Mill Lane|17"    => "ann: carrier"
  "10115|Mill Lane|101"   => "hills: district"
  "10115|Oak Road|23"     => "hills: district"
  "10250||"               => "review: marked_for_review"

  // Some doubts make no difference.
  "10115|Mill Lane|?3"    => "bo: carrier"
  "1010?||"               => "ann: carrier"

  // Others widen the bin.
  "10115|Mill Lane|2[38]" => "hills: district"
  "10115|Mill Lane|1[17]" => "north: district"
  "10115|Mill Lane|"      => "north: district"
  "10115||23"             => "hills: district"
  "10[12]00||"            => "review: no_common_bin"
  "102?0||"               => "review: no_common_bin"
  "|Mill Lane|23"         => "review: no_common_bin"

  // Readings that can't be right are left out.
  "[17][0O][1I]0[5S]||"   => "ann: carrier"
  "10115|Mill Lane|[24]3" => "bo: carrier"
  "10115|Mill Lane|4?"    => "cy: carrier"
  "10115|Mill Lane|4[05]" => "review: no_valid_reading"
  "1010O||"               => "review: no_valid_reading"
  "10100||1*"             => "review: no_valid_reading"
  "9????||"               => "review: no_valid_reading"
  "1010||"                => "review: no_valid_reading"
  "010100||"              => "review: no_valid_reading"
}

test "a code has to fit the format, with no space or hyphen" {
  text = three_carriers.replace("99999", "A9A9A9") + """
    route K0A0A0-K1Z9Z9 to Ann
    route K2A0A0-K9Z9Z9 to Bo
    """
  expect sorted_by(text, "k[1I]a[0O]b1||") == ("Ann", :nothing)
  expect sorted_by(text, "K[17]A0B1||") == ("North", :code_character(1))
  expect sorted_by(text, "K1A 0B1||") == ("invalid", :nothing)
  expect sorted_by(example_plan, "10115-1234|Mill Lane|23") == ("invalid", :nothing)
}

test "a no-break space doesn't make another street" {
  expect sorted_in_town("10115|Mill\u{a0}Lane|17") == "ann: carrier"

  pasted = Plan.compile(town.replace("Mill Lane", "Mill\u{a0}Lane"))
  expect pasted.bin_name(decide(pasted, "10115|Mill Lane|17").bin) == "ann"
}

test "an invisible character doesn't make another street" {
  expect sorted_in_town("10115|\u{feff}Mill Lane|17") == "ann: carrier"
  expect sorted_in_town("10115|\u{200b}|17") == "north: district"

  pasted = Plan.compile(town.replace("Mill Lane", "Mill La\u{ad}ne"))
  expect pasted.bin_name(decide(pasted, "10115|Mill Lane|17").bin) == "ann"
}

test "a Turkish street is the same in capitals" {
  plan = Plan.compile(town.replace("Mill Lane", "Işık Caddesi"))
  expect plan.bin_name(decide(plan, "10115|IŞIK CADDESİ|17").bin) == "ann"
}

fn sorted_in_lanes(piece: Str) -> Answer { sorted_by(lanes, piece) }

test sorted_in_lanes {
  "10115|MillLane|12"    => ("Bo", :nothing)
  "10115|Mill-Lane.|12"  => ("Bo", :nothing)
  "10115|RUE EMILE|12"   => ("Cy", :nothing)
  "10115|O’Neil Road|12" => ("Cy", :nothing)
  "10115|ONEIL ROAD|12"  => ("Cy", :nothing)
  "10115|Mill Ln|12"     => ("Ann", :nothing)
  "10115|PARK WAY|1"     => ("Bo", :nothing)
  "10115|parkway|1"      => ("Cy", :nothing)
  "10115|Park-Way|1"     => ("North", :street)
}

test "a name that matches several streets loosely stands for just those" {
  same_carrier = lanes.replace("Parkway priority 1 to Cy", "Parkway priority 1 to Bo")
  expect sorted_by(same_carrier, each("10115|Park-Way|1", "10115|Park-Way|")) == ("Bo", :nothing)
}

test "a loose match joins numbers, but other ways to write a name need an alias" {
  text = three_carriers + """
    route 10115 to Ann
    route 10115 street Αθηνάς priority 1 to Bo
    route 10115 street Mühlweg priority 1 to Bo
    route 10115 street "Road 1-2" priority 1 to Cy

    """
  expect sorted_by(text, "10115|Road 12|1") == ("Cy", :nothing)
  expect sorted_by(text + "alias ΑΘΗΝΑΣ for Αθηνάς", "10115|ΑΘΗΝΑΣ|1") == ("Bo", :nothing)

  street = each("ΑΘΗΝΑΣ", "MUEHLWEG", "Mühlweg,")
  expect sorted_by(text, "10115|{street}|1") == ("Ann", :nothing)
}

// Whether a piece with one name goes to the street that a plan names by the other.
fn finds_street(on_piece: Str, in_plan: Str) -> Bool {
  plan = Plan.compile("format 9\ncarrier Bo\nroute 1 street \"{in_plan}\" to Bo")
  decide_on(plan, "1||1", on_piece).outcome == :carrier
}

test "only spaces, full stops, hyphens and apostrophes can be added to a name or left out" {
  for c in " \u{a0}.-\u{2010}\u{2011}'’!#$%&()*+,/:;<=>?@[\\]^_`|~07ez".chars {
    is_optional = c.is_space() or c is '.' | '-' | '\u{2010}' | '\u{2011}' | '\'' | '’'
    for name in ["{c}Elm", "E{c}lm", "El{c}{c}m", "Elm{c}"] {
      expect finds_street(name, "Elm") == is_optional and finds_street("Elm", name) == is_optional
    }
  }
}

test "an accent can be left off any Latin letter, and off no other" {
  for code in 0..=0x30ff {
    letter = Char.of(u32(code)) else continue
    [base, _, ..] = unicode.nfd("{letter}").char_list() else continue
    if not unicode.is_letter(letter) { continue }

    // The Latin letters on each side mustn't lend it their rule.
    (accented, plain) = ("a{letter}b", "a{base}b")
    is_latin = unicode.script(letter) == :latin
    expect finds_street(accented, plain) == is_latin and finds_street(plain, accented) == is_latin
  }
}

test "five letters with a stroke match plain ones, and no others do" {
  expect finds_street("LODZKA", "Łódzka") and finds_street("Møllevej", "MOLLEVEJ")
  expect finds_street("łøđħŧ ŁØĐĦŦ ǿ", "lodht lodht o")

  (stroked, plain) = each(("ƀ", "b"), ("ð", "d"), ("ǥ", "g"), ("ɨ", "i"), ("ƚ", "l"), ("ƶ", "z"))
  expect not finds_street(stroked, plain)
}

test "a street that isn't UTF-8 counts as unread" {
  plan = Plan.compile(town)
  decision = decide_on(plan, "10115||17", [0xff])
  expect answer_of(plan, decision) == ("north", :street) and decision.outcome == :district
}

test "a damaged name isn't taken for another street" {
  expect sorted_in_town("10115|M\u{fffd}ll Lane|17") == "north: district"
  expect sorted_in_town("10115|Mill Lane\u{0}|17") == "north: district"
  expect Plan.compile(town.replace("Mill", "M\u{fffd}ll")) fails Refusal { line: 12, .. }
}

// Returns the name with one byte replaced, as it's passed on with or without a repair.
fn damaged(name: Str, at: Int, byte: u8, is_repaired: Bool) -> List<u8> {
  var bytes = copy name.bytes
  bytes[at] = byte
  if is_repaired { bytes.utf8_lossy().into_bytes() } else { bytes }
}

test "no byte that can't be in a name hides its street's exception" {
  plan = Plan.compile(town)
  for code in 0..256 {
    byte = u8(code)
    if byte is ' '..='~' | '\t'..='\r' { continue }

    for is_repaired in [false, true] {
      name = damaged("Mill Lane", code % 9, byte, is_repaired)
      expect answer_of(plan, decide_on(plan, "10115||17", name)) == ("north", :street)

      text = concat(["format 9\nroute 1 street \"", name, "\" to review"])
      expect Plan.compile(text) fails Refusal { line: 2, .. }
    }
  }
}

test "a plan with no routes sends everything to review" {
  expect decide(Plan.compile("format 9"), "||").outcome == :no_valid_reading
}

fn reread_in_town(piece: Str) -> Reread { decide(Plan.compile(town), piece).reread }

test reread_in_town {
  "10115|Mill Lane|?3"          => :nothing
  "9????||"                     => :nothing
  "[17]0115|Mill Lane|[23][38]" => :house_digit(1)
  "10115|Mill Lane|[17]7"       => :house_digit(0)
  "10[12]0?||"                  => :code_character(2)
  "10115|Mill Lane|"            => :house_number
  "10115||23"                   => :street
  "10115||"                     => :street

  // The district comes before the side of the street.
  "10[12]15|Mill Lane|2[38]"    => :code_character(2)
}

test "when two characters only help together, one of them is named" {
  plan = Plan.compile("""
    format 99
    carrier ann
    carrier bo
    route 10-19 odd to ann
    route 10-19 even to bo
    route 20-29 odd to bo
    route 20-29 even to ann
    """)
  expect decide(plan, "[12]?||?[38]?").reread == :house_digit(2)
  expect decide(plan, "[12]?||?[38]").reread == :house_digit(1)
}

fn reread_with_only_a_code(routes: [Str]) -> Reread {
  lines = routes.map(route => "route 10 {route}\n").join("")
  decide(Plan.compile("format 99\ncarrier Ann\ncarrier Bo\n{lines}"), "10||").reread
}

test "the street isn't named if only the house number can settle it" {
  elm = ["street Elm odd to Ann", "street Elm even to Bo"]
  oak = ["street Oak odd to Ann", "street Oak even to Bo"]
  expect reread_with_only_a_code(elm) == :house_number
  expect reread_with_only_a_code([elm[0], elm[1], oak[0], oak[1]]) == :house_number
  expect reread_with_only_a_code(["odd to Ann", "street Elm even to Bo"]) == :house_number
}

test "the street is named if it's needed, or is enough by itself" {
  expect reread_with_only_a_code(["street Elm to Ann", "street Oak to Bo"]) == :street
  expect reread_with_only_a_code(["street Elm odd to Ann", "street Oak even to Bo"]) == :street
}

test "the street and the house number are judged over every code that the piece can have" {
  crossed = three_carriers + """
    route 10115 street Elm houses 1-9 to Ann
    route 10115 street Oak houses 10-19 to Bo
    route 10116 street Elm houses 10-19 to Bo
    route 10116 street Oak houses 1-9 to Ann
    """
  expect sorted_by(crossed, "1011[56]||") == ("North", :house_number)
  expect sorted_by(crossed, "10115||") == ("North", :street)
}

// Rule 6. A panic would end the C program.
test "any scan gets a bin of the plan" (code: [[u8]], street: [u8], house: [[u8]]) {
  plan = Plan.compile(town)
  expect plan.bin_name(plan.sort(Address { code, street, house }).bin) is not none

  // Random codes are seldom valid, so this gets further.
  expect plan.bin_name(plan.sort(Address { code: [], street, house }).bin) is not none
}

test "a damaged plan is compiled, or refused at one of its lines" (changes: List<(u16, u8)>) {
  var text = copy town.bytes
  for (at, byte) in changes { text[Int(at) % text.size] = byte }

  plan = Plan.compile(text) catch refusal {
    expect 1 <= refusal.line <= text.split('\n').count()
    return
  }

  expect plan.bin_name(decide(plan, "||").bin) is not none
}

test "the largest code, house number and priority are handled" {
  largest = "9".repeat(18)
  plan = Plan.compile("""
    format XXXXXXXXXXXX
    district all
    carrier ann in all
    carrier bo in all
    route 000000000000-ZZZZZZZZZZZZ to ann
    route ZZZZZZZZZZZZ houses {largest} priority {largest} to bo
    """)
  expect decide(plan, "ZZZZZZZZZZZZ||{largest}").bin == 3
  expect decide(plan, "ZZZZZZZZZZZZ||" + "?".repeat(17)).bin == 2
  expect decide(plan, "||") == Decision { bin: 1, outcome: :district, reread: :code_character(0) }
}
