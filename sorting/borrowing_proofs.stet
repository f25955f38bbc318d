// Why the borrowed routes send each address where the plan says, and never clash.

part of borrowing

spec fn covers(routes: [Route], point: Point, priority: Number, bin: Bin?) -> Bool {
  any route in routes {
    route.region.has(point) and route.priority == priority and route.bin == bin
  }
}

// Whether a route that names `street` would cover the address if it were on that street.
spec fn lends(routes: [Route], street: Number, point: Point, priority: Number, bin: Bin?) -> Bool {
  any route in routes {
    route.region.streets == Span.only(street)
      and route.region.has(Point { ..point, street })
      and route.priority == priority
      and route.bin == bin
  }
}

spec fn is_lent(
  streets: Map<Name, Number>,
  routes: [Route],
  point: Point,
  priority: Number,
  bin: Bin?,
) -> Bool {
  any street: Number {
    stands_in(streets, routes, point.code, point.street, street)
      and lends(routes, street, point, priority, bin)
  }
}

// Whether `borrowed` gives each address just the routes of the street that stands in for its own.
spec fn are_borrowed(streets: Map<Name, Number>, routes: [Route], borrowed: [Route]) -> Bool {
  every point: Point, priority: Number, bin: Bin? {
    covers(borrowed, point, priority, bin) == is_lent(streets, routes, point, priority, bin)
  }
}

// Whether a route for some other street than the address's own lends it this priority and bin.
spec fn other_lends(routes: [Route], point: Point, priority: Number, bin: Bin?) -> Bool {
  any street: Number {
    street != point.street and lends(routes, street, point, priority, bin)
  }
}

spec fn names_one_of(streets: Set<Number>, route: Route) -> Bool {
  span = route.region.streets
  span.low == span.high and streets.has(span.low)
}

spec fn have_bins_of(routes: [Route], copies: [Route]) -> Bool {
  every each in copies {
    any route in routes { route.bin == each.bin }
  }
}

spec fn is_copy(members: [Number], route: Route, found: Route) -> Bool {
  any member in members {
    route.region.streets != Span.only(member) and found == moved(route, member)
  }
}

proof fn copies_cover_what_is_lent(members: [Number], routes: [Route]) {
  require every route in routes { route.region.streets.low == route.region.streets.high }
  claim every point: Point, priority: Number, bin: Bin? {
    (members.has(point.street) and other_lends(routes, point, priority, bin))
      == any route: Route, found: Route {
        routes.has(route)
          and is_copy(members, route, found)
          and found.region.has(point)
          and found.priority == priority
          and found.bin == bin
      }
  } by {
    prove every route in routes {
      if members.has(point.street) and route.region.streets.low != point.street {
        is_copy(members, route, moved(route, point.street))
      }
    }
  }
}

spec fn is_part(spans: [Span], route: Route, part: Route) -> Bool {
  any span in spans { part == cut(route, span) }
}

spec fn has_parts(spans: [Span], route: Route, parts: [Route]) -> Bool {
  every span in spans {
    span.meet(route.region.codes).is_empty() or parts.has(cut(route, span))
  }
}

spec fn has_code(spans: [Span], code: Number) -> Bool {
  any span in spans { span.has(code) }
}

spec fn are_in_order(spans: [Span]) -> Bool {
  every later in 0..spans.size {
    spans[later].low <= spans[later].high
      and every earlier in 0..later { spans[earlier].high < spans[later].low }
  }
}

spec fn are_uncontested_parts(routes: [Route], parts: [Route]) -> Bool {
  every street: Number, point: Point, priority: Number, bin: Bin? {
    lends(parts, street, point, priority, bin)
      == (lends(routes, street, point, priority, bin) and not is_contested(routes, point.code))
  }
}

spec fn Family.is_in(self, streets: Map<Name, Number>) -> Bool {
  every member in @members {
    @alike.has(member) and every other: Number {
      other == member or @alike.has(other) == are_alike(streets, member, other)
    }
  }
}

spec fn Family.is_from(self, sets: [Set<Number>]) -> Bool {
  every member in @members {
    @alike.has(member) and every other: Number {
      @alike.has(other) == any set in sets { set.has(member) and set.has(other) }
    }
  }
}

// An alike street stands in for a member just where none of the family's others is named.
proof fn Family.lends_where_uncontested(
  self,
  streets: Map<Name, Number>,
  routes: [Route],
  theirs: [Route],
  parts: [Route],
) {
  require @is_in(streets) and are_uncontested_parts(theirs, parts)
  require every route: Route {
    theirs.has(route) == (routes.has(route) and names_one_of(@alike, route))
  }

  claim every point: Point, priority: Number, bin: Bin? {
    if @members.has(point.street) {
      other_lends(parts, point, priority, bin) == is_lent(streets, routes, point, priority, bin)
    }
  } by {
    prove every street: Number {
      lends(theirs, street, point, priority, bin)
        == (@alike.has(street) and lends(routes, street, point, priority, bin))
    }

    prove every street: Number {
      if street != point.street and @alike.has(street) and is_named(routes, point.code, street) {
        stands_in(streets, routes, point.code, point.street, street)
          == not is_contested(theirs, point.code)
      }
    }
  }
}

// Whether the written and the borrowed routes do for `point` what the written ones do for `other`.
spec fn is_routed_as(routes: [Route], borrowed: [Route], point: Point, other: Point) -> Bool {
  every priority: Number, bin: Bin? {
    (covers(routes, point, priority, bin) or covers(borrowed, point, priority, bin))
      == covers(routes, other, priority, bin)
  }
}

proof fn stand_in_is_followed(
  streets: Map<Name, Number>,
  routes: [Route],
  borrowed: [Route],
  point: Point,
) {
  require (every route in routes { route.has_one_street_or_all() })
    and are_borrowed(streets, routes, borrowed)
  claim every street: Number {
    if stands_in(streets, routes, point.code, point.street, street) {
      is_routed_as(routes, borrowed, point, Point { ..point, street })
    }
  }

  claim is_routed_as(routes, borrowed, point, point)
    or any street: Number { stands_in(streets, routes, point.code, point.street, street) }
}

proof fn adds_no_clash(streets: Map<Name, Number>, routes: [Route], borrowed: [Route]) {
  require (every route in routes { route.has_one_street_or_all() })
    and are_borrowed(streets, routes, borrowed)
  require every route in routes { not routing.has_clash(route, routes) }
  claim every a: Route, b: Route, point: Point {
    if (routes.has(a) or borrowed.has(a)) and (routes.has(b) or borrowed.has(b)) {
      not routing.clash_at(a, b, point)
    }
  } by {
    stand_in_is_followed(streets, routes, borrowed, point)
    if routing.clash_at(a, b, point) {
      prove covers(routes, point, a.priority, a.bin) or covers(borrowed, point, a.priority, a.bin)
      prove covers(routes, point, a.priority, b.bin) or covers(borrowed, point, a.priority, b.bin)
    }
  }
}

proof fn same_routes_send_alike(
  whole: Routing,
  routes: [Route],
  borrowed: [Route],
  point: Point,
  other: Point,
  bin: Bin,
) {
  require every route: Route {
    whole.tree.holds(route) == (routes.has(route) or borrowed.has(route))
  }

  require is_routed_as(routes, borrowed, point, other)
  claim search.sends(whole, point, bin) == is_sent(routes, other, bin)

  prove every route: Route {
    if whole.tree.holds(route) and route.region.has(point) {
      covers(routes, other, route.priority, route.bin)
    }
  }

  prove every route in routes {
    if route.region.has(other) {
      covers(routes, point, route.priority, route.bin)
        or covers(borrowed, point, route.priority, route.bin)
    }
  }
}

proof fn follows_the_plan(
  whole: Routing,
  streets: Map<Name, Number>,
  routes: [Route],
  borrowed: [Route],
) {
  require (every route in routes { route.has_one_street_or_all() })
    and are_borrowed(streets, routes, borrowed)
  require every route: Route {
    whole.tree.holds(route) == (routes.has(route) or borrowed.has(route))
  }

  claim every point: Point, bin: Bin {
    search.sends(whole, point, bin) == goes_to(streets, routes, point, bin)
  } by {
    stand_in_is_followed(streets, routes, borrowed, point)
    prove every other: Point {
      if is_routed_as(routes, borrowed, point, other) {
        search.sends(whole, point, bin) == is_sent(routes, other, bin)
      }
    } by {
      same_routes_send_alike(whole, routes, borrowed, point, other, bin)
    }
  }
}
