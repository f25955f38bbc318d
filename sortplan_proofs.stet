// The terms that sortplan.stet's claims use, and why `Plan.sort` meets them.

part of sortplan

spec fn Plan.is_made_from(self, draft: Draft) -> Bool {
  @format == draft.format
    and @streets.by_name == draft.streets
    and @labels == draft.labels
    and @routing.hierarchy == draft.hierarchy
    and every route in draft.routes { @routing.tree.holds(route) }
}

// Whether the routes on these lines clash, and none above `line` does.
spec fn is_first_clash(routes: [Route], line: Int, other_line: Int?) -> Bool {
  (any first: Route, second: Route, point: Point {
    routes.has(first)
      and routes.has(second)
      and first.line == line
      and second.line == other_line
      and routing.clash_at(first, second, point)
  }) and every route in routes { route.line >= line or not routing.has_clash(route, routes) }
}

// Whether `point` is one of the addresses that the scanner's candidates allow.
spec fn Plan.is_reading(self, piece: Piece, point: Point) -> Bool {
  readings.can_be_code(piece.code, @format.places, point.code)
    and readings.can_be_street(piece, @streets.by_name, point.street)
    and readings.can_be_house(piece.house, point.house, point.has_suffix)
}

// Whether `point` is one of the readings, and the plan sends it to `bin`.
spec fn Plan.is_valid(self, piece: Piece, point: Point, bin: Bin) -> Bool {
  @is_reading(piece, point) and search.sends(@routing, point, bin)
}

spec fn Plan.all_under(self, piece: Piece, ancestor: Int) -> Bool {
  every point: Point, bin: Bin {
    if @is_valid(piece, point, bin) { @routing.hierarchy.is_under(bin, ancestor) }
  }
}

// Whether `point` is a valid reading in which the street's places are filled in this way.
spec fn Plan.is_valid_as(self, piece: Piece, spelling: [Char], point: Point, bin: Bin) -> Bool {
  @is_valid(piece, point, bin)
    and readings.spells(piece.places, spelling)
    and readings.means(spelling, @streets.by_name, point.street)
}

// Whether reading this place again would make no difference: if its character is swapped between
// any two valid readings, the new spelling still stands for a street that has the same bin.
spec fn Plan.is_place_pointless(self, piece: Piece, at: Size) -> Bool {
  every a: Chars, point: Point, bin: Bin, b: Chars, other: Point, other_bin: Bin {
    if @is_valid_as(piece, a.chars, point, bin)
        and @is_valid_as(piece, b.chars, other, other_bin)
        and at < a.chars.size
        and at < b.chars.size {
      any street: Number {
        @is_valid_as(piece, a.chars.with_item_at(at, b.chars[at]), Point { ..point, street }, bin)
      }
    }
  }
}

// Restates what's claimed of a street's doubts, in terms of spellings.
proof fn Plan.doubts_are_of_places(self, piece: Piece, scan: Scan, doubts: [StreetDoubt]) {
  require every point: Point { scan.reads(point) == @is_reading(piece, point) }
  require doubts.is_empty() or not piece.places.has(:gap)
  require every street: Number {
    scan.streets.has(street) == readings.can_be_street(piece, @streets.by_name, street)
  }

  require every doubt in doubts {
    doubt.at < piece.places.size
      and every set in doubt.outcomes { @streets.is_outcome(piece.places, doubt.at, set) }
  }

  claim every doubt in doubts { reread.is_doubt_of(scan, doubt) }
  claim every doubt in doubts {
    if @is_place_pointless(piece, doubt.at) { reread.keeps_every_bin(@routing, scan, doubt) }
  } by {
    prove every set: StreetSet, c: Char {
      if @streets.is_left_by(piece.places, doubt.at, c, set) {
        reread.keeps_bins(@routing, scan, Scan { ..scan, streets: set })
      }
    } by {
      @pointless_place_keeps_bins(piece, scan, doubt.at, c, set)
    }
  }
}

proof fn Plan.pointless_place_keeps_bins(
  self,
  piece: Piece,
  scan: Scan,
  at: Size,
  c: Char,
  set: StreetSet,
) {
  require every point: Point { scan.reads(point) == @is_reading(piece, point) }
  require every street: Number {
    scan.streets.has(street) == readings.can_be_street(piece, @streets.by_name, street)
  }

  require at < piece.places.size and not piece.places.has(:gap)
  require @is_place_pointless(piece, at) and @streets.is_left_by(piece.places, at, c, set)

  spec narrow = Scan { ..scan, streets: set }
  claim reread.keeps_bins(@routing, scan, narrow)

  prove every a: Chars, point: Point, bin: Bin, b: Chars, other: Point, other_bin: Bin {
    if @is_valid_as(piece, a.chars, point, bin)
        and @is_valid_as(piece, b.chars, other, other_bin)
        and b.chars.get(at) == c {
      any moved: Point { search.is_valid(@routing, narrow, moved, bin) }
    }
  } by {
    places.spells_by_place(piece.places, a.chars)
    swapped = Chars { chars: a.chars.with_item_at(at, b.chars[at]) }
    prove every street: Number {
      if @is_valid_as(piece, swapped.chars, Point { ..point, street }, bin) {
        search.is_valid(@routing, narrow, Point { ..point, street }, bin)
      }
    }
  }

  prove every point: Point, bin: Bin {
    if search.is_valid(@routing, scan, point, bin) {
      any a: Chars { @is_valid_as(piece, a.chars, point, bin) }
    }
  }

  prove every other: Point, bin: Bin {
    if search.is_valid(@routing, narrow, other, bin) {
      any b: Chars {
        @is_valid_as(piece, b.chars, other, bin) and b.chars.get(at) == c
      }
    }
  }
}

// Restates what the search claims, in terms of valid readings.
proof fn Plan.agreement_is_tight(self, piece: Piece, scan: Scan, agreement: Agreement) {
  require every point: Point { scan.reads(point) == @is_reading(piece, point) }
  require search.is_tightest(@routing, scan, agreement)
  claim agreement == :no_reading or any point: Point, bin: Bin { @is_valid(piece, point, bin) }
  claim every only: Bin {
    @routing.hierarchy.fits(agreement, :exactly(only))
      or any point: Point, bin: Bin { @is_valid(piece, point, bin) and bin != only }
  }

  claim every other: Bin {
    if @all_under(piece, other) { @routing.hierarchy.fits(agreement, :split_under(other)) }
  }

  prove every only: Bin {
    search.holds_in(@routing, @routing.tree, scan, :exactly(only))
      or any point: Point, bin: Bin { @is_valid(piece, point, bin) and bin != only }
  }
}

proof fn Plan.split_is_above_carriers(self, scan: Scan, agreement: Agreement) {
  require search.is_tightest(@routing, scan, agreement)
  claim if agreement is :split_under(above) {
    above < @labels.size and @labels[above].kind != :carrier
  }

  if agreement is :split_under(above) {
    prove not search.holds_in(@routing, @routing.tree, scan, :exactly(above))
    prove every bin: Bin {
      if @routing.hierarchy.is_under(bin, above) and bin != above {
        above < @labels.size and @labels[above].kind != :carrier
      }
    } by {
      @routing.hierarchy.only_parents_have_bins_under(bin, above)
    }
  }
}
