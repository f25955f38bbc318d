// A set of routes that never contradict each other, and the bin that it gives each address.

import ./bins { Bin, Hierarchy }
import ./index { Index, Route }
import ./regions { Point, Span }

pub type Routing { pub readonly hierarchy: Hierarchy, pub readonly tree: Index }
  claim @tree.is_sound(@hierarchy)

  // Rule 4.
  claim every a: Route, b: Route, point: Point {
    if @tree.holds(a) and @tree.holds(b) { not clash_at(a, b, point) }
  }

// Two routes that clash, and an address at which they do.
pub data Clash { first: Route, second: Route, point: Point }

pub spec fn clash_at(a: Route, b: Route, point: Point) -> Bool {
  a.priority == b.priority and a.bin != b.bin and a.region.has(point) and b.region.has(point)
}

pub spec fn has_clash(route: Route, routes: [Route]) -> Bool {
  any other: Route, point: Point { routes.has(other) and clash_at(route, other, point) }
}

pub fn Routing.new(hierarchy: Hierarchy, routes: [Route]) -> Routing fails Clash {
  proved require every route in routes { route.is_for(hierarchy) }
  claim if succeeds {
    result.hierarchy == hierarchy
      and result.tree.route_count() == routes.size
      and every route: Route { result.tree.holds(route) == routes.has(route) }
  }

  // Rule 4: a refusal always shows a real clash, of the first route that has one.
  claim fails == any route in routes { has_clash(route, routes) }
  claim if fails Clash { first, .. } {
    first == routes.first_where(route => has_clash(route, routes))
  }

  claim if fails Clash { first, second, point } {
    routes.has(first) and routes.has(second) and clash_at(first, second, point)
  }

  tree = Index.build(routes, hierarchy)
  for at, first in routes {
    invariant every route in routes[..at] { not has_clash(route, routes) }

    second =
      tree.find_rival(first.region, Span.only(first.priority), :other_than(first.bin)) else continue
    point = second.region.meet(first.region).first() else panic("a rival overlaps its region")
    fail Clash { first, second, point }
  }

  Routing { hierarchy, tree }
}

// Adds routes that are known to contradict neither these nor each other.
pub fn Routing.with_routes(take self, take routes: List<Route>) -> Routing {
  proved require routes.is_empty() or 0 < @tree.route_count() <= Size.max_items()
  proved require every route in routes { route.is_for(@hierarchy) }
  proved require every a: Route, b: Route, point: Point {
    if (@tree.holds(a) or routes.has(a)) and routes.has(b) { not clash_at(a, b, point) }
  }

  claim result.hierarchy == old @hierarchy
  claim every route: Route {
    result.tree.holds(route) == ((old @tree).holds(route) or (old routes).has(route))
  }

  if routes.is_empty() { return self }

  Routing { hierarchy, tree } = take self
  Routing { tree: tree.merged(Index.build(routes, hierarchy), hierarchy), hierarchy }
}
