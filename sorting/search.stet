// Finds what all the valid readings of an address agree on.

import ./bins { Agreement, Bin }
import ./index { Index, Route }
import ./numerals
import ./regions { Point, Region, Span }
import ./routing { Routing }
import ./scans { Scan }

// Whether the route covers the address, and outranks every route that would send it elsewhere.
pub spec fn decides(routing: Routing, route: Route, point: Point) -> Bool {
  route.region.has(point) and every other: Route {
    if routing.tree.holds(other) and other.region.has(point) and other.bin != route.bin {
      other.priority < route.priority
    }
  }
}

// Whether `agreement` is true of each reading that one of `part`'s routes sends to a bin.
pub spec fn holds_in(routing: Routing, part: Index, scan: Scan, agreement: Agreement) -> Bool {
  every route: Route, point: Point {
    if part.holds(route)
        and scan.reads(point)
        and decides(routing, route, point)
        and route.bin is some(bin) {
      routing.hierarchy.fits(:exactly(bin), agreement)
    }
  }
}

pub fn agreement_of(routing: Routing, scan: Scan) -> Agreement {
  // Rule 1.
  claim holds_in(routing, routing.tree, scan, result)

  // Rules 2 and 3: nothing that's true of all the valid readings is more precise.
  claim every other: Agreement {
    if holds_in(routing, routing.tree, scan, other) { routing.hierarchy.fits(result, other) }
  }

  widen(routing, routing.tree, scan, :no_reading)
}

// Widens `so_far` by just enough to take in the readings that `part`'s routes decide.
fn widen(routing: Routing, part: Index, scan: Scan, so_far: Agreement) -> Agreement {
  proved require part.is_sound(routing.hierarchy)
  claim routing.hierarchy.fits(so_far, result) and holds_in(routing, part, scan, result)
  claim every other: Agreement {
    if routing.hierarchy.fits(so_far, other) and holds_in(routing, part, scan, other) {
      routing.hierarchy.fits(result, other)
    }
  }

  // The second test is what keeps a barely legible address from visiting every route.
  summary = part.summary()
  if scan.reading_in(summary.region) is none { return so_far }
  widest = routing.hierarchy.join(so_far, summary.bins)
  if widest == so_far { return so_far }

  match part {
    :one(route) => if reading_decided_by(routing, route, scan) is none { so_far } else { widest }
    :group(_, parts) => {
      var agreement = so_far
      for inner in parts { agreement = widen(routing, inner, scan, agreement) }
      agreement
    }
  }
}

// Looks for a reading that no exception takes away from the route. Each exception that's met on
// the way is cut out of what's left to search.
fn reading_decided_by(routing: Routing, route: Route, scan: Scan) -> Point? {
  claim if result is some(point) { scan.reads(point) and decides(routing, route, point) }
  claim if result is none {
    every point: Point { not (scan.reads(point) and decides(routing, route, point)) }
  }

  priorities = Span { low: route.priority, high: numerals.max_number }
  var unsearched: List<Region> = [route.region]
  while unsearched.pop() is some(region) {
    invariant every point: Point {
      if unsearched.any(each => each.has(point)) { route.region.has(point) }
    }

    invariant every point: Point {
      if scan.reads(point) and decides(routing, route, point) {
        unsearched.any(each => each.has(point))
      }
    }

    point = scan.reading_in(region) else continue
    exception = routing.tree.find_rival(Region.only(point), priorities, route.bin) else return point
    unsearched.extend(region.without(exception.region))
  }

  none
}
