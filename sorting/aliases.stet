// Checks a plan's aliases, and makes each one street with the name that it's for.

import ./index { Route }
import ./names { Name }
import ./numbering { own_number }
import ./numerals { Number }
import ./regions { Region, Span }

// `name` is another name for `street`.
pub data Alias { name: Name, street: Name, line: Int }

pub data BadAlias { line: Int, message: Text }

// Whether the plan has to be refused for the alias at `at`.
pub spec fn is_at_fault(aliases: [Alias], at: Int, used: Map<Name, Number>) -> Bool {
  aliases.get(at) is some(alias)
    and (not used.has(alias.street)
      or is_alias(alias.street, aliases)
      or any earlier in aliases[..at] {
        earlier.name == alias.name and earlier.street != alias.street
      })
}

pub spec fn is_alias(name: Name, aliases: [Alias]) -> Bool {
  any alias in aliases { alias.name == name }
}

pub spec fn has_fault(aliases: [Alias], used: Map<Name, Number>) -> Bool {
  any at in 0..aliases.size { is_at_fault(aliases, at, used) }
}

pub spec fn is_first_fault(aliases: [Alias], line: Int, used: Map<Name, Number>) -> Bool {
  any at, alias in aliases {
    alias.line == line
      and is_at_fault(aliases, at, used)
      and every earlier in 0..at { not is_at_fault(aliases, earlier, used) }
  }
}

// Refuses the first alias that's at fault. `used` has the names that routes use.
pub fn check(aliases: [Alias], used: Map<Name, Number>) fails BadAlias {
  claim fails == has_fault(aliases, used)
  claim if fails BadAlias { line, .. } { is_first_fault(aliases, line, used) }

  var firsts = Map<Name, Size>()
  for at, alias in aliases {
    invariant every name, first in firsts { first < at and aliases[first].name == name }
    invariant every done in 0..at {
      firsts.get(aliases[done].name) is some(first) and first <= done
    }

    _ = firsts.get_or_insert(alias.name, at)
  }

  for done, Alias { name, street, line } in aliases {
    invariant every earlier in 0..done { not is_at_fault(aliases, earlier, used) }

    if firsts.get(street) is some(at) {
      message = "`{street.text()}` is itself an alias, on line {aliases[at].line}"
      fail BadAlias { line, message }
    }

    if not used.has(street) {
      fail BadAlias { line, message: "no route uses the name `{street.text()}`" }
    }

    first = aliases[firsts[name]]
    if first.street != street {
      message = "line {first.line} gives the alias `{name.text()}` to another street"
      fail BadAlias { line, message }
    }
  }
}

// Whether each name has its own number, and each route has one of those or every street.
pub spec fn are_as_written(streets: Map<Name, Number>, routes: [Route]) -> Bool {
  (every at, street in streets.entry_list() { street.value == own_number(at) })
    and every route in routes {
      span = route.region.streets
      span == regions.all_numbers
        or (span.low == span.high and own_number(0) <= span.low < own_number(streets.size))
    }
}

// Whether each alias has its street's number, and any other name has what it had in `used`.
pub spec fn are_joined(
  aliases: [Alias],
  used: Map<Name, Number>,
  streets: Map<Name, Number>,
) -> Bool {
  (every alias in aliases {
    used.has(alias.street) and streets.get(alias.name) == used.get(alias.street)
  })
    and every name: Name {
      is_alias(name, aliases) or streets.get(name) == used.get(name)
    }
}

// Whether `route` is `written`, but on the street that its name has in `streets`.
pub spec fn is_moved(
  written: Route,
  used: Map<Name, Number>,
  route: Route,
  streets: Map<Name, Number>,
) -> Bool {
  if written.region.streets == regions.all_numbers { return route == written }

  any name, number in used {
    written.region.streets == Span.only(number)
      and streets.get(name) is some(street)
      and route
        == Route { ..written, region: Region { ..written.region, streets: Span.only(street) } }
  }
}

// Gives each alias its street's number, and moves the routes that use it to that street.
pub fn join(aliases: [Alias], edit streets: Map<Name, Number>, edit routes: List<Route>) {
  proved require are_as_written(streets, routes) and not has_fault(aliases, streets)
  claim are_joined(aliases, old streets, streets)
  claim every at, street in streets.entry_list() {
    street.value == own_number(at) or is_alias(street.key, aliases)
  }

  claim routes.size == (old routes).size
  claim every at, route in routes { is_moved((old routes)[at], old streets, route, streets) }

  for at, alias in aliases {
    invariant are_joined(aliases[..at], old streets, streets)
    invariant (old streets).keys().is_prefix_of(streets.keys())

    streets[alias.name] = streets[alias.street]
  }

  for edit route in routes {
    if route.region.streets != regions.all_numbers {
      route.region.streets = Span.only(numbering.current_number(streets, route.region.streets.low))
    }
  }
}
