// Gives each street a copy of an alike street's routes, in the codes where that one stands in for
// it. A search then needs to know nothing about alike streets.

part borrowing_proofs

import ./alike { are_alike, goes_to, is_named, is_sent, stands_in }
import ./bins { Bin }
import ./index { Route }
import ./names { Name }
import ./numerals { Number }
import ./regions { Point, Region, Span }
import ./routing { Routing }
import ./search
import ./streets { Streets }

// Streets that are all alike to just the same ones. `alike` has those, and the members too.
data Family { members: List<Number>, alike: Set<Number> }

// The routes that name each street.
type ByStreet = Map<Number, List<Route>>

// `written` has just these routes.
pub fn with_borrowed_routes(take written: Routing, streets: Streets, routes: [Route]) -> Routing {
  proved require written.tree.route_count() == routes.size
  proved require every route: Route { written.tree.holds(route) == routes.has(route) }
  proved require every route in routes {
    route.is_for(written.hierarchy) and route.has_one_street_or_all()
  }

  claim result.hierarchy == old written.hierarchy
    and every route in routes { result.tree.holds(route) }
  claim every point: Point, bin: Bin {
    search.sends(result, point, bin) == goes_to(streets.by_name, routes, point, bin)
  }

  borrowed = borrowed_routes(streets, routes)
  proof adds_no_clash(streets.by_name, routes, borrowed)
  spec added = borrowed
  whole = written.with_routes(borrowed)
  proof follows_the_plan(whole, streets.by_name, routes, added)
  whole
}

fn borrowed_routes(streets: Streets, routes: [Route]) -> List<Route> {
  claim are_borrowed(streets.by_name, routes, result) and have_bins_of(routes, result)

  sets = streets.alike_sets()
  families = families_of(sets)
  prove every a: Number, b: Number {
    if a != b and are_alike(streets.by_name, a, b) {
      any family in families { family.members.has(a) }
    }
  }

  var lenders = Set<Number>()
  for family in families { lenders.add_all(family.alike) }

  by_street = routes_naming(lenders, routes)
  var borrowed = List<Route>()
  for at, family in families {
    invariant every point: Point, priority: Number, bin: Bin? {
      covers(borrowed, point, priority, bin)
        == (is_lent(streets.by_name, routes, point, priority, bin)
          and any done in families[..at] { done.members.has(point.street) })
    }

    invariant have_bins_of(routes, borrowed)

    // So `by_street` has all of this family's routes.
    prove every street in family.alike { lenders.has(street) }
    theirs = family.routes_in(by_street)
    parts = uncontested_parts(theirs)
    proof family.lends_where_uncontested(streets.by_name, routes, theirs, parts)
    family.share(parts, edit borrowed)
  }

  borrowed
}

// Puts streets in one family if they're in just the same sets.
fn families_of(sets: [Set<Number>]) -> List<Family> {
  claim every family in result { family.is_from(sets) }
  claim every set in sets {
    every street in set {
      any family in result { family.members.has(street) }
    }
  }

  sets_of = positions_by_street(sets)
  var by_sets = Map<List<Size>, List<Number>>()
  for at in 0..sets_of.size {
    invariant every positions, members in by_sets {
      not members.is_empty() and every member in members { sets_of.get(member) == positions }
    }

    invariant every done in sets_of.entry_list()[..at] {
      by_sets.get(done.value) is some(members) and members.has(done.key)
    }

    by_sets.get_or_insert(sets_of.value_at(at), []).push(sets_of.key_at(at))
  }

  prove every street, positions in sets_of {
    by_sets.get(positions) is some(members) and members.has(street)
  }

  var families = List<Family>()
  for at in 0..by_sets.size {
    invariant families.size == at
      and every done in 0..at { families[done].members == by_sets.entry_list()[done].value }
    invariant every family in families { family.is_from(sets) }

    members = by_sets.value_at(at)
    prove sets_of.get(members[0]) == by_sets.key_at(at)
    family = Family { members, alike: union_of(sets, by_sets.key_at(at)) }
    prove family.is_from(sets)
    families.push(family)
  }

  families
}

fn union_of(sets: [Set<Number>], positions: [Size]) -> Set<Number> {
  proved require every at in positions { at < sets.size }
  claim every street: Number {
    result.has(street) == any at in positions { sets[at].has(street) }
  }

  var union = Set<Number>()
  for at in positions { union.add_all(sets[at]) }
  union
}

// Returns the positions of the sets that each street is in.
fn positions_by_street(sets: [Set<Number>]) -> Map<Number, List<Size>> {
  claim every street, positions in result {
    not positions.is_empty() and every at in positions { at < sets.size and sets[at].has(street) }
  }

  claim every at, set in sets {
    every street in set { result.get(street) is some(positions) and positions.has(at) }
  }

  var found = Map<Number, List<Size>>()
  for at, set in sets {
    for street in set { found.get_or_insert(street, []).push(at) }
  }

  found
}

fn routes_naming(streets: Set<Number>, routes: [Route]) -> ByStreet {
  claim every street: Number, route: Route {
    (result.get(street) is some(own) and own.has(route))
      == (streets.has(street) and routes.has(route) and route.region.streets == Span.only(street))
  }

  var found = ByStreet()
  for route in routes {
    Span { low, high } = route.region.streets
    if low == high and streets.has(low) { found.get_or_insert(low, []).push(route) }
  }

  found
}

// Returns the routes that name one of the alike streets.
fn Family.routes_in(self, by_street: ByStreet) -> List<Route> {
  claim every route: Route {
    result.has(route)
      == any street in @alike { by_street.get(street) is some(own) and own.has(route) }
  }

  var found = List<Route>()
  for street in @alike {
    if by_street.get(street) is some(own) { found.extend(own) }
  }

  found
}

// Gives each member a copy of the routes that aren't its own.
fn Family.share(self, routes: [Route], edit borrowed: List<Route>) {
  proved require every route in routes { names_one_of(@alike, route) }
  claim have_bins_of(old borrowed + routes, borrowed)
  claim every point: Point, priority: Number, bin: Bin? {
    covers(borrowed, point, priority, bin)
      == (covers(old borrowed, point, priority, bin)
        or (@members.has(point.street) and other_lends(routes, point, priority, bin)))
  }

  for at, route in routes {
    invariant every found: Route {
      borrowed.has(found)
        == ((old borrowed).has(found)
          or any done in routes[..at] { is_copy(@members, done, found) })
    }

    spec before = borrowed
    for n, member in @members {
      invariant every found: Route {
        borrowed.has(found) == (before.has(found) or is_copy(@members[..n], route, found))
      }

      if route.region.streets != Span.only(member) { borrowed.push(moved(route, member)) }
    }
  }

  proof copies_cover_what_is_lent(@members, routes)
}

fn moved(route: Route, street: Number) -> Route {
  Route { ..route, region: Region { ..route.region, streets: Span.only(street) } }
}

// Whether routes for different streets have this code.
spec fn is_contested(routes: [Route], code: Number) -> Bool {
  any a: Route, b: Route {
    routes.has(a)
      and routes.has(b)
      and a.region.codes.has(code)
      and b.region.codes.has(code)
      and a.region.streets != b.region.streets
  }
}

// Cuts the contested codes out of the routes.
fn uncontested_parts(routes: [Route]) -> List<Route> {
  claim are_uncontested_parts(routes, result)
  claim every part in result {
    any route in routes {
      part.bin == route.bin and part.region.streets == route.region.streets
    }
  }

  spans = uncontested_codes(routes.sorted_by(route => route.region.codes.low))
  prove every code: Number { has_code(spans, code) == not is_contested(routes, code) }
  var parts = List<Route>()
  for at, route in routes {
    invariant every part in parts {
      any done in routes { is_part(spans, done, part) }
    }

    invariant every done in routes[..at] { has_parts(spans, done, parts) }

    parts.append(parts_in(spans, route))
  }

  parts
}

fn parts_in(spans: [Span], route: Route) -> List<Route> {
  proved require are_in_order(spans)
  claim has_parts(spans, route, result) and every part in result { is_part(spans, route, part) }

  codes = route.region.codes
  later = spans[spans.partition_point(span => span.high < codes.low)..]
  later[..later.partition_point(span => span.low <= codes.high)].map(span => cut(route, span))
}

fn cut(route: Route, codes: Span) -> Route {
  Route { ..route, region: Region { ..route.region, codes: codes.meet(route.region.codes) } }
}

fn uncontested_codes(routes: [Route]) -> List<Span> {
  proved require every later in 0..routes.size {
    every earlier in 0..later {
      routes[earlier].region.codes.low <= routes[later].region.codes.low
    }
  }

  claim are_in_order(result)
  claim every code: Number { has_code(result, code) == not is_contested(routes, code) }

  // Each route is only compared with the earlier one that reaches furthest. If those two have one
  // street, any code that the route shares with another street is already known to be contested.
  var spans = List<Span>(), from = 0, furthest = regions.nowhere
  for at, Route { region, .. } in routes {
    invariant are_in_order(spans) and every span in spans {
      span.high < from and at > 0 and span.high < routes[at - 1].region.codes.low
    }

    invariant if at == 0 {
      furthest == regions.nowhere
    } else {
      any done in routes[..at] { done.region == furthest }
    }

    invariant every done in routes[..at] { done.region.codes.high <= furthest.codes.high }
    invariant every code: Number {
      (has_code(spans, code) or code >= from) == not is_contested(routes[..at], code)
    }

    shared = region.codes.meet(furthest.codes)
    if region.streets != furthest.streets and not shared.is_empty() {
      if from < shared.low { spans.push(Span { low: from, high: shared.low - 1 }) }
      from = max(from, shared.high + 1)
    }

    if region.codes.high >= furthest.codes.high { furthest = region }
  }

  if from <= numerals.max_number { spans.push(Span { low: from, high: numerals.max_number }) }
  spans
}
