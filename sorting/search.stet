// Finds what all the valid readings of an address agree on.

import ./bins { Agreement, Bin, Hierarchy }
import ./index { Index, Route }
import ./numerals { Number }
import ./regions { Point, Region, Span }
import ./routing { Routing }
import ./scans { Scan }

// Whether a route of higher priority than this covers the address.
pub spec fn is_overridden(routing: Routing, priority: Number, point: Point) -> Bool {
  any route: Route {
    routing.tree.holds(route) and route.priority > priority and route.region.has(point)
  }
}

pub spec fn decides(routing: Routing, route: Route, point: Point) -> Bool {
  route.region.has(point) and not is_overridden(routing, route.priority, point)
}

pub spec fn sends(routing: Routing, point: Point, bin: Bin) -> Bool {
  any route: Route {
    routing.tree.holds(route) and route.bin == bin and decides(routing, route, point)
  }
}

// Rule 4 leaves no doubt about where an address goes.
pub proof fn sends_to_one_bin(routing: Routing) {
  claim every point: Point, a: Bin, b: Bin {
    if sends(routing, point, a) and sends(routing, point, b) { a == b }
  }
}

// 12A goes wherever 12 goes.
pub proof fn suffix_keeps_bin(routing: Routing) {
  claim every a: Point, b: Point, bin: Bin {
    if a.code == b.code and a.street == b.street and a.house == b.house and sends(routing, a, bin) {
      sends(routing, b, bin)
    }
  }
}

pub spec fn is_valid(routing: Routing, scan: Scan, point: Point, bin: Bin) -> Bool {
  scan.reads(point) and sends(routing, point, bin)
}

pub spec fn disagree(routing: Routing, scan: Scan) -> Bool {
  any a: Point, a_bin: Bin, b: Point, b_bin: Bin {
    is_valid(routing, scan, a, a_bin) and is_valid(routing, scan, b, b_bin) and a_bin != b_bin
  }
}

// Whether the valid readings on any one street all go to one bin.
pub spec fn street_settles(routing: Routing, scan: Scan) -> Bool {
  every a: Point, a_bin: Bin, b: Point, b_bin: Bin {
    if is_valid(routing, scan, a, a_bin)
        and is_valid(routing, scan, b, b_bin)
        and a.street == b.street {
      a_bin == b_bin
    }
  }
}

// Whether the valid readings with any one house number all go to one bin.
pub spec fn house_settles(routing: Routing, scan: Scan) -> Bool {
  every a: Point, a_bin: Bin, b: Point, b_bin: Bin {
    if is_valid(routing, scan, a, a_bin)
        and is_valid(routing, scan, b, b_bin)
        and a.house == b.house {
      a_bin == b_bin
    }
  }
}

// Whether `agreement` is true of each reading that one of `part`'s routes sends to a bin.
pub spec fn holds_in(routing: Routing, part: Index, scan: Scan, agreement: Agreement) -> Bool {
  every route: Route, point: Point {
    if part.holds(route)
        and scan.reads(point)
        and decides(routing, route, point)
        and route.bin is some(bin) {
      routing.hierarchy.fits(:exactly(bin), agreement)
    }
  }
}

// Whether `agreement` is true of all the valid readings, and nothing more precise is.
pub spec fn is_tightest(routing: Routing, scan: Scan, agreement: Agreement) -> Bool {
  routing.hierarchy.knows(agreement)
    and holds_in(routing, routing.tree, scan, agreement)
    and every other: Agreement {
      if holds_in(routing, routing.tree, scan, other) { routing.hierarchy.fits(agreement, other) }
    }
}

pub fn agreement_of(routing: Routing, scan: Scan) -> Agreement {
  // Rules 1, 2 and 3.
  claim is_tightest(routing, scan, result)

  widen(routing, routing.tree, scan, :no_reading)
}

pub fn is_split(routing: Routing, scan: Scan) -> Bool {
  claim result == disagree(routing, scan)

  agreement = agreement_of(routing, scan)
  proof split_if_readings_disagree(routing, scan, agreement)
  agreement is :split_under(_)
}

// Whether `part` has only the plan's routes, and has all of those that cover one of the readings.
pub spec fn serves(routing: Routing, part: Index, scan: Scan) -> Bool {
  part.is_sound(routing.hierarchy)
    and (every route: Route {
      if part.holds(route) { routing.tree.holds(route) }
    })
    and every route: Route, point: Point {
      if routing.tree.holds(route) and scan.reads(point) and route.region.has(point) {
        part.holds(route)
      }
    }
}

pub fn agreement_in(routing: Routing, part: Index, scan: Scan) -> Agreement {
  proved require serves(routing, part, scan)
  claim is_tightest(routing, scan, result)

  widen(routing, part, scan, :no_reading)
}

// Returns an index for searches that know the house number, which the plan's own is no help with.
pub fn index_by_house(routing: Routing, scan: Scan) -> Index {
  claim serves(routing, result, scan)

  var routes = List<Route>()
  add_routes_for(scan, routing.tree, edit routes)
  Index.build(routes, routing.hierarchy, :by_house)
}

fn add_routes_for(scan: Scan, part: Index, edit routes: List<Route>) {
  decreases part.route_count()
  claim every route in routes { (old routes).has(route) or part.holds(route) }
  claim every route in old routes { routes.has(route) }
  claim every hierarchy: Hierarchy, route: Route, point: Point {
    if part.is_sound(hierarchy)
        and part.holds(route)
        and scan.reads(point)
        and route.region.has(point) {
      routes.has(route)
    }
  }

  if scan.reading_in(part.summary().region) is none { return }

  match part {
    :one(route) => routes.push(route)
    :group(group) => for inner in group.parts { add_routes_for(scan, inner, edit routes) }
  }
}

// Restates an agreement in terms of valid readings.
pub proof fn holds_of_valid_readings(routing: Routing, scan: Scan, agreement: Agreement) {
  claim holds_in(routing, routing.tree, scan, agreement) == every point: Point, bin: Bin {
    if is_valid(routing, scan, point, bin) { routing.hierarchy.fits(:exactly(bin), agreement) }
  }
}

pub proof fn split_if_readings_disagree(routing: Routing, scan: Scan, agreement: Agreement) {
  require is_tightest(routing, scan, agreement)
  claim (agreement == :no_reading)
    == not any point: Point, bin: Bin { is_valid(routing, scan, point, bin) }
  claim (agreement is :split_under(_)) == disagree(routing, scan)

  holds_of_valid_readings(routing, scan, :no_reading)
  prove every point: Point, bin: Bin {
    if is_valid(routing, scan, point, bin) and agreement is :split_under(_) {
      disagree(routing, scan)
    }
  } by {
    holds_of_valid_readings(routing, scan, :exactly(bin))
  }
}

// Widens `so_far` by just enough to take in the readings that `part`'s routes decide.
fn widen(routing: Routing, part: Index, scan: Scan, so_far: Agreement) -> Agreement {
  decreases part.route_count()
  proved require part.is_sound(routing.hierarchy) and routing.hierarchy.knows(so_far)
  claim routing.hierarchy.knows(result)
  claim routing.hierarchy.fits(so_far, result) and holds_in(routing, part, scan, result)
  claim every other: Agreement {
    if routing.hierarchy.fits(so_far, other) and holds_in(routing, part, scan, other) {
      routing.hierarchy.fits(result, other)
    }
  }

  // A group is skipped whole if its bins can't widen the answer, or if exceptions take all of its
  // readings. That's what keeps a barely legible address from visiting every route.
  summary = part.summary()
  widest = routing.hierarchy.join(so_far, summary.bins)
  if widest == so_far { return so_far }
  if exposed_reading(routing, scan, summary.region, summary.priorities.high) is none {
    return so_far
  }

  :group(group) = part else return widest
  var agreement = so_far
  for inner in group.parts { agreement = widen(routing, inner, scan, agreement) }
  agreement
}

// Looks for a reading in the region that no route of higher priority covers. Each such exception
// that's met on the way is cut out of what's left to search.
fn exposed_reading(routing: Routing, scan: Scan, whole: Region, priority: Number) -> Point? {
  claim if result is some(point) { is_exposed(routing, scan, whole, priority, point) }
  claim if result is none {
    every point: Point { not is_exposed(routing, scan, whole, priority, point) }
  }

  if scan.reading_in(whole) is none { return none }  // Most calls end here, and allocate nothing.

  higher = regions.all_numbers.above(Span.only(priority))
  var unsearched: List<Region> = [whole]
  while unsearched.pop() is some(region) {
    decreases unsearched.sum(each => work_for(each.girth()))
    invariant every point: Point {
      if unsearched.any(each => each.has(point)) { whole.has(point) }
    }

    invariant every point: Point {
      if is_exposed(routing, scan, whole, priority, point) {
        unsearched.any(each => each.has(point))
      }
    }

    point = scan.reading_in(region) else continue
    exception = routing.tree.find_rival(Region.only(point), higher, :anywhere) else return point
    pieces = region.without(exception.region)
    proof pieces_take_less_work(region, pieces)
    unsearched.extend(pieces)
  }

  none
}

spec fn is_exposed(
  routing: Routing,
  scan: Scan,
  region: Region,
  priority: Number,
  point: Point,
) -> Bool {
  scan.reads(point) and region.has(point) and not is_overridden(routing, priority, point)
}

// A limit on the passes that a region of this girth can take, given that each makes eight pieces.
spec fn work_for(girth: Int) -> Int {
  decreases girth
  claim result >= 1

  if girth <= 0 { 1 } else { 1 + 8 * work_for(girth - 1) }
}

proof fn work_grows(small: Int, large: Int) {
  decreases large
  claim if small <= large { work_for(small) <= work_for(large) }

  if small < large and large > 0 { work_grows(small, large - 1) }
}

proof fn pieces_take_less_work(region: Region, pieces: [Region]) {
  require pieces.size == 8 and every piece in pieces { piece.girth() < region.girth() }
  claim pieces.sum(each => work_for(each.girth())) < work_for(region.girth())

  prove pieces[0].girth() < region.girth()
  prove every piece in pieces { work_for(piece.girth()) <= work_for(region.girth() - 1) } by {
    work_grows(piece.girth(), region.girth() - 1)
  }
}
