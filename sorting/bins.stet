// The hierarchy of bins, and the most precise bin that several destinations have in common.

// A bin's position in its hierarchy.
pub type Bin = Size

// Manual review can take any piece, so it's the top of every hierarchy.
pub const review = 0

// A bin always comes after its parent, so there are no cycles.
pub type Hierarchy { pub readonly parents: List<Bin>, depths: List<Size>, deepest: Size }
  claim @parents.size > 0 and @depths.size == @parents.size
  claim every bin in 1..@parents.size { @parents[bin] < bin }
  claim @deepest < @parents.size and every depth in @depths { depth <= @deepest }

// What some readings of an address have in common.
pub type Agreement =
  | no_reading
  | exactly(Bin)      // All of them go to this bin.
  | split_under(Bin)  // They go to several bins, and this is the lowest that has them all under it.

pub fn Hierarchy.new() -> Hierarchy { Hierarchy { parents: [review], depths: [0], deepest: 0 } }

pub fn Hierarchy.add(edit self, parent: Bin) -> Bin {
  require parent < @parents.size
  claim @parents == old @parents + [parent] and result == @parents.size - 1

  depth = @depths[parent] + 1
  @parents.push(parent)
  @depths.push(depth)
  @deepest = max(@deepest, depth)
  @parents.size - 1
}

// Whether `bin` is `ancestor` itself, or is somewhere below it.
pub spec fn Hierarchy.is_under(self, bin: Int, ancestor: Int) -> Bool {
  decreases bin
  claim if result { ancestor <= bin }

  bin == ancestor or (0 < bin < @parents.size and @is_under(@parents[bin], ancestor))
}

// Whether the agreement's bin, if it has one, is in this hierarchy.
pub spec fn Hierarchy.knows(self, agreement: Agreement) -> Bool {
  match agreement {
    :no_reading => true
    :exactly(bin) => bin < @parents.size
    :split_under(bin) => bin < @parents.size
  }
}

// Whether `narrow` is at least as precise as `broad`, and doesn't contradict it.
pub spec fn Hierarchy.fits(self, narrow: Agreement, broad: Agreement) -> Bool {
  match narrow {
    :no_reading => true
    :exactly(bin) => broad == narrow or (broad is :split_under(above) and @is_under(bin, above))
    :split_under(bin) => broad is :split_under(above) and @is_under(bin, above)
  }
}

proof fn Hierarchy.under_is_transitive(self, low: Int, middle: Int, high: Int) {
  about @is_under(low, middle), @is_under(middle, high)
  claim if @is_under(low, middle) and @is_under(middle, high) { @is_under(low, high) }
}

pub proof fn Hierarchy.only_parents_have_bins_under(self, bin: Int, ancestor: Int) {
  decreases bin
  claim if @is_under(bin, ancestor) {
    bin == ancestor or any parent in @parents { parent == ancestor }
  }

  if 0 < bin < @parents.size { @only_parents_have_bins_under(@parents[bin], ancestor) }
}

// Returns the lowest bin that has both `a` and `b` under it.
pub fn Hierarchy.common_bin(self, a: Bin, b: Bin) -> Bin {
  proved require a < @parents.size and b < @parents.size
  claim result <= min(a, b)
  claim every other: Bin {
    @is_under(result, other) == (@is_under(a, other) and @is_under(b, other))
  }

  var left = a, right = b
  while left != right {
    decreases left + right
    invariant every other: Bin {
      (@is_under(left, other) and @is_under(right, other))
        == (@is_under(a, other) and @is_under(b, other))
    }

    if left > right { left = @parents[left] } else { right = @parents[right] }
  }

  left
}

// Returns what two groups of readings have in common.
pub fn Hierarchy.join(self, a: Agreement, b: Agreement) -> Agreement {
  proved require @knows(a) and @knows(b)
  claim @knows(result)
  claim @fits(a, result) and @fits(b, result)
  claim every other: Agreement {
    @fits(result, other) == (@fits(a, other) and @fits(b, other))
  }

  left = a.bin() else return b
  right = b.bin() else return a
  if a == b { a } else { :split_under(@common_bin(left, right)) }
}

// Returns how many levels of the hierarchy are lower than the one that `bin` is on.
pub fn Hierarchy.levels_below(self, bin: Bin) -> Size {
  proved require bin < @parents.size
  claim result < @parents.size

  @deepest - @depths[bin]
}

pub fn Agreement.bin(self) -> Bin? {
  match self {
    :no_reading => none
    :exactly(bin) | :split_under(bin) => bin
  }
}
