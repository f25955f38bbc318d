// A tree over a plan's routes, which lets a search skip the groups that can't matter to it.
//
// It holds the routes that the plan has, and the copies that borrowing.stet makes for alike
// streets, which are cut to the codes where one stands in. Routes may overlap. Cutting them into
// pieces that don't would make a lookup simpler, but n streets that cross m exceptions would then
// take n * m.

import ./bins { Agreement, Bin, Hierarchy }
import ./numerals { Number }
import ./regions { Region, Span }

// Sends a region's addresses to a bin, or says that they don't exist if the bin is none.
pub data Route { region: Region, priority: Number, bin: Bin?, line: Int }

// What's true of every route in a group. `has_nowhere` says that some route leads to `nowhere`.
pub data Summary { region: Region, priorities: Span, bins: Agreement, has_nowhere: Bool }

pub type Index = one(Route) | group(Group)

// No part has more than half of the routes, so a search can't recurse deeply.
pub data Group { summary: Summary, route_count: Size, parts: List<Index> }
  where parts.all(part => 0 < 2 * part.route_count() <= route_count)

// Where a route has to lead for a search to want it.
pub type Leading = anywhere | other_than(Bin?)

// What one level of the tree sorts its routes by.
pub type Order = by_code | by_street | by_house

const group_size = 8

const empty_summary = Summary {
  region: regions.nowhere,
  priorities: regions.no_numbers,
  bins: :no_reading,
  has_nowhere: false,
}

pub spec fn Route.is_for(self, hierarchy: Hierarchy) -> Bool {
  if @bin is some(bin) { bin < hierarchy.parents.size } else { true }
}

pub spec fn Route.has_one_street_or_all(self) -> Bool {
  @region.streets.low == @region.streets.high or @region.streets == regions.all_numbers
}

pub spec fn Index.holds(self, route: Route) -> Bool {
  match self {
    :one(only) => only == route
    :group(group) => any part in group.parts { part.holds(route) }
  }
}

pub spec fn Summary.describes(self, route: Route, hierarchy: Hierarchy) -> Bool {
  @region.contains(route.region)
    and @priorities.has(route.priority)
    and if route.bin is some(bin) { hierarchy.fits(:exactly(bin), @bins) } else { @has_nowhere }
}

// Whether every summary in the tree is true.
pub spec fn Index.is_sound(self, hierarchy: Hierarchy) -> Bool {
  if not hierarchy.knows(@summary().bins) { return false }

  :group(group) = self else return true
  (every route: Route {
    if @holds(route) { group.summary.describes(route, hierarchy) }
  }) and every part in group.parts { part.is_sound(hierarchy) }
}

pub fn Index.build(
  take routes: List<Route>,
  hierarchy: Hierarchy,
  order: Order = :by_code,
) -> Index {
  decreases routes.size
  proved require every route in routes { route.is_for(hierarchy) }
  claim result.is_sound(hierarchy) and result.route_count() == routes.size
  claim every route: Route { result.holds(route) == routes.has(route) }

  if routes.size == 1 { return :one(routes[0]) }

  sorted = match order {
    :by_code => routes.sorted_by(code_order)
    :by_street => routes.sorted_by(street_order)
    :by_house => routes.sorted_by(house_order)
  }

  part_size = sorted.size.ceil_div(group_size)

  var parts = List<Index>(), summary = empty_summary, done = 0
  while done < sorted.size {
    invariant parts.all(part => 0 < part.route_count() <= part_size)
    invariant every route: Route {
      parts.any(each => each.holds(route)) == sorted[..done].has(route)
    }

    end = min(done + part_size, sorted.size)
    part = Index.build(copy sorted[done..end], hierarchy, order.next())
    summary = summary.merge(part.summary(), hierarchy)
    parts.push(part)
    done = end
  }

  :group(Group { summary, route_count: sorted.size, parts })
}

// Makes one tree of two, without sorting their routes again.
pub fn Index.merged(take self, take other: Index, hierarchy: Hierarchy) -> Index {
  proved require @is_sound(hierarchy) and other.is_sound(hierarchy)
  proved require 0 < @route_count() <= Size.max_items()
  proved require 0 < other.route_count() <= Size.max_items()
  claim result.is_sound(hierarchy)
  claim every route: Route {
    result.holds(route) == ((old self).holds(route) or (old other).holds(route))
  }

  :group(Group {
    summary: @summary().merge(other.summary(), hierarchy),
    route_count: @route_count() + other.route_count(),
    parts: @into_parts() + other.into_parts(),
  })
}

fn Index.into_parts(take self) -> List<Index> {
  claim every part in result {
    part.route_count() == 1 or 0 < 2 * part.route_count() <= (old self).route_count()
  }

  match take self {
    :one(route) => [:one(route)]
    :group(group) => group.parts
  }
}

// Codes and streets take turns, so that a search is quick if it knows either.
table Order.next(self) -> Order {
  :by_code   => :by_street
  :by_street => :by_code
  :by_house  => :by_house
}

fn code_order(route: Route) -> (Int, Int, Int, Int) {
  region = route.region
  (region.codes.low, region.codes.high, region.streets.high, region.houses.low)
}

fn street_order(route: Route) -> (Int, Int, Int, Int, Int) {
  region = route.region
  (region.streets.high, region.sides.low, region.codes.low, region.codes.high, region.houses.low)
}

fn house_order(route: Route) -> (Int, Int, Int, Int) {
  region = route.region
  (region.sides.low, region.sides.high, region.houses.low, region.houses.high)
}

pub fn Index.summary(self) -> Summary {
  match self {
    :one(route) => summary_of(route)
    :group(group) => group.summary
  }
}

pub fn Index.route_count(self) -> Size {
  match self {
    :one(_) => 1
    :group(group) => group.route_count
  }
}

fn summary_of(route: Route) -> Summary {
  Summary {
    region: route.region,
    priorities: Span.only(route.priority),
    bins: if route.bin is some(bin) { :exactly(bin) } else { :no_reading },
    has_nowhere: route.bin is none,
  }
}

fn Summary.merge(self, other: Summary, hierarchy: Hierarchy) -> Summary {
  proved require hierarchy.knows(@bins) and hierarchy.knows(other.bins)
  claim hierarchy.knows(result.bins)
  claim every route: Route {
    if @describes(route, hierarchy) or other.describes(route, hierarchy) {
      result.describes(route, hierarchy)
    }
  }

  Summary {
    region: @region.hull(other.region),
    priorities: @priorities.hull(other.priorities),
    bins: hierarchy.join(@bins, other.bins),
    has_nowhere: @has_nowhere or other.has_nowhere,
  }
}

fn Summary.only_leads_to(self, bin: Bin?) -> Bool {
  if bin is some(only) {
    @bins == :exactly(only) and not @has_nowhere
  } else {
    @bins == :no_reading
  }
}

// Whether the route covers part of `region`, has one of these priorities and leads where it should.
pub spec fn Route.is_rival(self, region: Region, priorities: Span, leading: Leading) -> Bool {
  priorities.has(@priority) and leading != :other_than(@bin) and @region.overlaps(region)
}

pub fn Index.find_rival(self, region: Region, priorities: Span, leading: Leading) -> Route? {
  decreases @route_count()
  claim if result is some(rival) {
    @holds(rival) and rival.is_rival(region, priorities, leading)
  }

  claim every hierarchy: Hierarchy {
    if result is none and @is_sound(hierarchy) {
      every route: Route {
        if @holds(route) { not route.is_rival(region, priorities, leading) }
      }
    }
  }

  match self {
    :one(route) => {
      if priorities.has(route.priority)
          and leading != :other_than(route.bin)
          and route.region.overlaps(region) {
        return route
      }
    }
    :group(Group { summary, parts, .. }) => {
      if not summary.region.overlaps(region)
          or summary.priorities.meet(priorities).is_empty()
          or (leading is :other_than(bin) and summary.only_leads_to(bin)) {
        return none
      }

      for part in parts {
        if part.find_rival(region, priorities, leading) is some(rival) { return rival }
      }
    }
  }

  none
}
