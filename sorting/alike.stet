// Where a street's addresses go in a code whose routes only name a street that's alike.

import ./bins { Bin }
import ./index { Route }
import ./names { Name }
import ./numerals { Number }
import ./regions { Point, Span }

// Whether a name of one street matches a name of the other loosely.
pub spec fn are_alike(streets: Map<Name, Number>, a: Number, b: Number) -> Bool {
  any name, number in streets {
    number == a
      and any other, its_number in streets { its_number == b and other.loose_key == name.loose_key }
  }
}

pub spec fn is_named(routes: [Route], code: Number, street: Number) -> Bool {
  any route in routes {
    route.region.streets == Span.only(street) and route.region.codes.has(code)
  }
}

// Whether the code's routes don't name `street`, and `other` is the only alike one that they do.
pub spec fn stands_in(
  streets: Map<Name, Number>,
  routes: [Route],
  code: Number,
  street: Number,
  other: Number,
) -> Bool {
  not is_named(routes, code, street)
    and are_alike(streets, street, other)
    and is_named(routes, code, other)
    and every third: Number {
      if are_alike(streets, street, third) and is_named(routes, code, third) { third == other }
    }
}

// Whether one of the routes sends the address to `bin`, and none of higher priority covers it.
pub spec fn is_sent(routes: [Route], point: Point, bin: Bin) -> Bool {
  any route in routes {
    route.bin == bin and route.region.has(point) and every other in routes {
      other.priority <= route.priority or not other.region.has(point)
    }
  }
}

// Whether a plan with these streets and routes sends the address to `bin`.
pub spec fn goes_to(streets: Map<Name, Number>, routes: [Route], point: Point, bin: Bin) -> Bool {
  if any street: Number { stands_in(streets, routes, point.code, point.street, street) } {
    return any street: Number {
      stands_in(streets, routes, point.code, point.street, street)
        and is_sent(routes, Point { ..point, street }, bin)
    }
  }

  is_sent(routes, point, bin)
}
