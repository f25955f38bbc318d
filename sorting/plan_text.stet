// Reads the text of a sort plan. README.md describes it.

import ./aliases { Alias }
import ./bins { Bin, Hierarchy }
import ./codes_and_houses { Format }
import ./index { Route }
import ./letters
import ./names { Name }
import ./numbering { own_number }
import ./numerals { Number }
import ./regions { Region, Span }
import ./words { Mistake, Words }

pub type BinKind = manual_review | district | carrier
pub data Label { name: Text, kind: BinKind }

// A plan whose lines each make sense, but whose routes may still clash.
pub type Draft {
  pub readonly format: Format,
  pub readonly hierarchy: Hierarchy,
  pub readonly labels: List<Label>,  // One for each bin.
  bins_by_name: Map<Text, Bin>,
  pub readonly streets: Map<Name, Number>,
  pub readonly aliases: List<Alias>,
  pub readonly routes: List<Route>,
}
  claim are_labels_of(@labels, @hierarchy)
  claim every name, bin in @bins_by_name { bin < @labels.size and @labels[bin].name == name }
  claim every at, street in @streets.entry_list() {
    street.value == own_number(at) or aliases.is_alias(street.key, @aliases)
  }

  claim every route in @routes { route.is_for(@hierarchy) }

pub data BadLine { line: Int, message: Text }

// Whether each bin has a label, only the first is manual review, and nothing is under a carrier.
pub spec fn are_labels_of(labels: [Label], hierarchy: Hierarchy) -> Bool {
  labels.size == hierarchy.parents.size
    and (every bin, label in labels { (label.kind == :manual_review) == (bin == bins.review) })
    and every parent in hierarchy.parents {
      parent < labels.size and labels[parent].kind != :carrier
    }
}

pub spec fn is_in_order(routes: [Route]) -> Bool {
  every later in 0..routes.size {
    every earlier in 0..later { routes[earlier].line < routes[later].line }
  }
}

pub fn parse(text: [u8]) -> Draft fails BadLine {
  claim if succeeds { is_in_order(result.routes) }
  claim if succeeds {
    every route in result.routes { route.has_one_street_or_all() }
  }

  claim if parse_lines(text) fails bad { fails BadLine { line, .. } and line == bad.line }
  claim if parse_lines(text) returns written {
    fails == aliases.has_fault(written.aliases, written.streets)
  }

  claim if parse_lines(text) returns written and fails BadLine { line, .. } {
    aliases.is_first_fault(written.aliases, line, written.streets)
  }

  claim if succeeds {
    parse_lines(text) returns written and result.is_joined_from(written)
  }

  var draft = parse_lines(text)

  // An alias may come before or after the routes that use either of its names.
  aliases.check(draft.aliases, draft.streets) catch bad {
    fail BadLine { line: bad.line, message: bad.message }
  }

  aliases.join(draft.aliases, edit draft.streets, edit draft.routes)
  draft
}

// Whether this is `written`, with each alias and its street made one.
spec fn Draft.is_joined_from(self, written: Draft) -> Bool {
  @format == written.format
    and @hierarchy == written.hierarchy
    and @labels == written.labels
    and @aliases == written.aliases
    and aliases.are_joined(@aliases, written.streets, @streets)
    and @routes.size == written.routes.size
    and every at, route in @routes {
      aliases.is_moved(written.routes[at], written.streets, route, @streets)
    }
}

// In the result, each name that a route uses is still a street of its own.
fn parse_lines(text: [u8]) -> Draft fails BadLine {
  claim if succeeds { is_in_order(result.routes) }
  claim if succeeds { aliases.are_as_written(result.streets, result.routes) }

  var draft: Draft? = none, line = 0
  for bytes in (text.strip_prefix("\u{feff}") else text).split('\n') {
    invariant if draft is some(begun) {
      is_in_order(begun.routes) and every route in begun.routes { route.line <= line }
    }

    line += 1
    {
      var input = Words.new(bytes.utf8() else fail Mistake { message: "the line isn't UTF-8" })
      if input.is_done() { continue }

      if edit draft is some(begun) {
        begun.add(edit input, line)
      } else {
        draft = Draft.begin(edit input)
      }

      input.demand_end()
    } catch mistake {
      fail BadLine { line, message: mistake.message }
    }
  }

  draft else fail BadLine { line: 1, message: "the plan is empty" }
}

fn Draft.begin(edit input: Words) -> Draft fails Mistake {
  input.demand("format")
  format = Format.parse(input.next("a format")) else fail Mistake {
    message: "a format has 1 to {numerals.max_code_size} places, and each is 9, A or X",
  }

  Draft {
    format,
    hierarchy: Hierarchy.new(),
    labels: [Label { name: "review", kind: :manual_review }],
    bins_by_name: Map.of_pairs([("review", bins.review)]),
    streets: Map(),
    aliases: [],
    routes: [],
  }
}

fn Draft.add(edit self, edit input: Words, line: Int) fails Mistake {
  claim @routes == old @routes
    or (@routes.last() is some(route) and route.line == line and @routes == old @routes + [route])
  claim if aliases.are_as_written(old @streets, old @routes) {
    aliases.are_as_written(@streets, @routes)
  }

  match input.next("a statement") {
    "district" => @add_bin(edit input, :district)
    "carrier" => @add_bin(edit input, :carrier)
    "route" => @add_route(edit input, line)
    "alias" => @add_alias(edit input, line)
    other => fail Mistake {
      message: "expected `district`, `carrier`, `route` or `alias`, but found `{other}`",
    }
  }
}

fn Draft.add_bin(edit self, edit input: Words, kind: BinKind) fails Mistake {
  proved require kind != :manual_review

  name = input.next("a name")
  if name.is_blank() { fail Mistake { message: "a bin's name can't be blank" } }
  if name == "nowhere" or @bins_by_name.has(name) {
    fail Mistake { message: "the name `{name}` is taken" }
  }

  var parent: Bin = bins.review
  if input.accept("in") {
    parent = @bin_named(input.next("a district"))
    label = @labels[parent]
    if label.kind != :district { fail Mistake { message: "`{label.name}` isn't a district" } }
  }

  @bins_by_name[name] = @hierarchy.add(parent)
  @labels.push(Label { name, kind })
}

fn Draft.add_route(edit self, edit input: Words, line: Int) fails Mistake {
  codes = parse_range(
    input.next("a postal code"),
    "a postal code in the plan's format",
    word => @format.parse_code(word),
  )
  streets = if input.accept("street") {
    Span.only(numbering.number_for(edit @streets, parse_street(input.next("a street"))))
  } else {
    regions.all_numbers
  }

  houses = if input.accept("houses") {
    parse_range(input.next("a house number"), "a house number", parse_number)
  } else {
    regions.all_numbers
  }

  sides = if input.accept("odd") {
    regions.odd_side
  } else if input.accept("even") {
    regions.even_side
  } else {
    regions.both_sides
  }

  priority = if input.accept("priority") { parse_priority(input.next("a priority")) } else { 0 }
  input.demand("to")
  bin = if input.accept("nowhere") { none } else { @bin_named(input.next("a bin")) }

  // Such a route is a slip, which would leave the house that it meant to some other bin.
  region = Region { codes, streets, houses, sides }
  if region.first() is none {
    fail Mistake { message: "that house isn't on that side of the street" }
  }

  @routes.push(Route { region, priority, bin, line })
}

fn Draft.add_alias(edit self, edit input: Words, line: Int) fails Mistake {
  name = parse_street(input.next("an alias"))
  input.demand("for")
  street = parse_street(input.next("a street"))
  @aliases.push(Alias { name, street, line })
}

fn Draft.bin_named(self, name: Str) -> Bin fails Mistake {
  @bins_by_name.get(name) else fail Mistake { message: "no bin named `{name}` is declared above" }
}

fn parse_street(name: Str) -> Name fails Mistake {
  // No piece could match such a name, so its routes would be missed.
  chars = name.char_list()
  if chars.any(letters.is_damaged) {
    fail Mistake { message: "the street's name has a lost character or a control character" }
  }

  if chars.all(letters.is_blank) { fail Mistake { message: "a street's name can't be blank" } }
  Name.of(chars)
}

// Reads LOW-HIGH, or one number by itself.
fn parse_range(word: Str, wanted: Str, parse_end: fn(Str) -> Number?) -> Span fails Mistake {
  (first, rest) = word.cut('-')
  last = rest else first
  low = parse_end(first) else fail Mistake { message: "`{first}` isn't {wanted}" }
  high = parse_end(last) else fail Mistake { message: "`{last}` isn't {wanted}" }
  if low > high { fail Mistake { message: "the range `{word}` runs backward" } }
  Span { low, high }
}

fn parse_priority(word: Str) -> Number fails Mistake {
  parse_number(word) else fail Mistake { message: "`{word}` isn't a priority" }
}

fn parse_number(word: Str) -> Number? {
  if word.size > numerals.max_house_size { return none }
  Number.of(try word.to_u64())
}
