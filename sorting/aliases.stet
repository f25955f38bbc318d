// Checks a plan's aliases, and makes each one street with the name that it's for.

import ./index { Route }
import ./names { Name }
import ./numerals { Number }
import ./regions { Span }

// `name` is another name for `street`.
pub data Alias { name: Name, street: Name, line: Int }

pub data BadAlias { line: Int, message: Text }

// Refuses the first alias that's at fault. `used` has the names that routes use.
pub fn check(aliases: [Alias], used: Map<Name, Number>) fails BadAlias {
  var firsts = Map<Name, Size>()
  for at, alias in aliases { _ = firsts.get_or_insert(alias.name, at) }

  for Alias { name, street, line } in aliases {
    if firsts.get(street) is some(at) {
      message = "`{street.text()}` is itself an alias, on line {aliases[at].line}"
      fail BadAlias { line, message }
    }

    if not used.has(street) {
      fail BadAlias { line, message: "no route uses the name `{street.text()}`" }
    }

    first = aliases[firsts[name]]
    if first.street != street {
      message = "line {first.line} gives the alias `{name.text()}` to another street"
      fail BadAlias { line, message }
    }
  }
}

// Gives each alias its street's number, and moves the routes that use it to that street. Until
// then, a name's number is its position, counting from 1.
pub fn join(aliases: [Alias], edit streets: Map<Name, Number>, edit routes: List<Route>) {
  for alias in aliases { streets[alias.name] = streets[alias.street] }

  for edit route in routes {
    if route.region.streets != regions.all_numbers {
      route.region.streets = Span.only(streets.value_at(route.region.streets.low - 1))
    }
  }
}
