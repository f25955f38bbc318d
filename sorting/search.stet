// Finds what all the valid readings of an address agree on.

import ./bins { Agreement }
import ./index { Index, Route }
import ./numerals { Number }
import ./regions { Point, Region, Span }
import ./routing { Routing }
import ./scans { Scan }

// Whether a route of higher priority than this covers the address.
pub spec fn is_overridden(routing: Routing, priority: Number, point: Point) -> Bool {
  any route: Route {
    routing.tree.holds(route) and route.priority > priority and route.region.has(point)
  }
}

pub spec fn decides(routing: Routing, route: Route, point: Point) -> Bool {
  route.region.has(point) and not is_overridden(routing, route.priority, point)
}

// Whether `agreement` is true of each reading that one of `part`'s routes sends to a bin.
pub spec fn holds_in(routing: Routing, part: Index, scan: Scan, agreement: Agreement) -> Bool {
  every route: Route, point: Point {
    if part.holds(route)
        and scan.reads(point)
        and decides(routing, route, point)
        and route.bin is some(bin) {
      routing.hierarchy.fits(:exactly(bin), agreement)
    }
  }
}

pub fn agreement_of(routing: Routing, scan: Scan) -> Agreement {
  claim routing.hierarchy.knows(result)

  // Rule 1.
  claim holds_in(routing, routing.tree, scan, result)

  // Rules 2 and 3: nothing that's true of all the valid readings is more precise.
  claim every other: Agreement {
    if holds_in(routing, routing.tree, scan, other) { routing.hierarchy.fits(result, other) }
  }

  widen(routing, routing.tree, scan, :no_reading)
}

// Widens `so_far` by just enough to take in the readings that `part`'s routes decide.
fn widen(routing: Routing, part: Index, scan: Scan, so_far: Agreement) -> Agreement {
  decreases part.route_count()
  proved require part.is_sound(routing.hierarchy) and routing.hierarchy.knows(so_far)
  claim routing.hierarchy.knows(result)
  claim routing.hierarchy.fits(so_far, result) and holds_in(routing, part, scan, result)
  claim every other: Agreement {
    if routing.hierarchy.fits(so_far, other) and holds_in(routing, part, scan, other) {
      routing.hierarchy.fits(result, other)
    }
  }

  // A group is skipped whole if its bins can't widen the answer, or if exceptions take all of its
  // readings. That's what keeps a barely legible address from visiting every route.
  summary = part.summary()
  widest = routing.hierarchy.join(so_far, summary.bins)
  if widest == so_far { return so_far }
  if exposed_reading(routing, scan, summary.region, summary.priorities.high) is none {
    return so_far
  }

  :group(group) = part else return widest
  var agreement = so_far
  for inner in group.parts { agreement = widen(routing, inner, scan, agreement) }
  agreement
}

// Looks for a reading in the region that no route of higher priority covers. Each such exception
// that's met on the way is cut out of what's left to search.
fn exposed_reading(routing: Routing, scan: Scan, whole: Region, priority: Number) -> Point? {
  claim if result is some(point) { is_exposed(routing, scan, whole, priority, point) }
  claim if result is none {
    every point: Point { not is_exposed(routing, scan, whole, priority, point) }
  }

  if scan.reading_in(whole) is none { return none }  // Most calls end here, and allocate nothing.

  higher = regions.all_numbers.above(Span.only(priority))
  var unsearched: List<Region> = [whole]
  while unsearched.pop() is some(region) {
    decreases unsearched.sum(each => work_for(each.girth()))
    invariant every point: Point {
      if unsearched.any(each => each.has(point)) { whole.has(point) }
    }

    invariant every point: Point {
      if is_exposed(routing, scan, whole, priority, point) {
        unsearched.any(each => each.has(point))
      }
    }

    point = scan.reading_in(region) else continue
    exception = routing.tree.find_rival(Region.only(point), higher, :anywhere) else return point
    pieces = region.without(exception.region)
    proof pieces_take_less_work(region, pieces)
    unsearched.extend(pieces)
  }

  none
}

spec fn is_exposed(
  routing: Routing,
  scan: Scan,
  region: Region,
  priority: Number,
  point: Point,
) -> Bool {
  scan.reads(point) and region.has(point) and not is_overridden(routing, priority, point)
}

// A limit on the passes that a region of this girth can take, given that each makes eight pieces.
spec fn work_for(girth: Int) -> Int {
  decreases girth
  claim result >= 1

  if girth <= 0 { 1 } else { 1 + 8 * work_for(girth - 1) }
}

proof fn work_grows(small: Int, large: Int) {
  decreases large
  claim if small <= large { work_for(small) <= work_for(large) }

  if small < large and large > 0 { work_grows(small, large - 1) }
}

proof fn pieces_take_less_work(region: Region, pieces: [Region]) {
  require pieces.size == 8 and every piece in pieces { piece.girth() < region.girth() }
  claim pieces.sum(each => work_for(each.girth())) < work_for(region.girth())

  prove pieces[0].girth() < region.girth()
  prove every piece in pieces { work_for(piece.girth()) <= work_for(region.girth() - 1) } by {
    work_grows(piece.girth(), region.girth() - 1)
  }
}
