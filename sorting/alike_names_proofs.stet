// Why following the names' keys finds just those that some spelling stands for.

part of alike_names

// Whether ending with these characters makes a spelling that stands for this street.
spec fn Progress.finds_by(self, chars: [Char], street: Number) -> Bool {
  arranged(loose_letters(@is_on_latin, chars)) == @loose_rest
    and picks(arranged(exact_letters(@context, chars)), @alike, street)
}

spec fn Progress.finds(self, places: [Place], street: Number) -> Bool {
  any ending: Chars {
    spells(places, ending.chars) and @finds_by(ending.chars, street)
  }
}

spec fn any_finds(reached: [Progress], places: [Place], street: Number) -> Bool {
  any progress in reached { progress.finds(places, street) }
}

spec fn is_left_of(name: AlikeName, letters: [Char], shorter: AlikeName) -> Bool {
  shorter.street == name.street and remainder(name.rest, letters) == shorter.rest
}

spec fn are_left(alike: [AlikeName], letters: [Char], left: [AlikeName]) -> Bool {
  (every shorter in left {
    any name in alike { is_left_of(name, letters, shorter) }
  })
    and every name in alike {
      remainder(name.rest, letters) is none
        or any shorter in left { is_left_of(name, letters, shorter) }
    }
}

spec fn Progress.is_loosely_next(self, c: Char, next: Progress) -> Bool {
  step = loose_step(@is_on_latin, c)
  remainder(@loose_rest, step.letters) == next.loose_rest and next.is_on_latin == step.is_on_latin
}

spec fn Progress.is_next(self, c: Char, next: Progress) -> Bool {
  step = exact_step(@context, c)
  @is_loosely_next(c, next)
    and next.context == step.context
    and are_left(@alike, step.letters, next.alike)
}

spec fn Progress.can_reach(self, place: Place, next: Progress) -> Bool {
  any c: Char { can_hold(place, c) and @is_next(c, next) }
}

spec fn Progress.covers(self, c: Char, next: Progress) -> Bool {
  @is_next(c, next) or (@is_loosely_next(c, next) and next.alike.is_empty())
}

// Whether `found` has all that this character can lead to.
spec fn Progress.is_covered(self, c: Char, found: [Progress]) -> Bool {
  remainder(@loose_rest, loose_step(@is_on_latin, c).letters) is none
    or any next in found { @covers(c, next) }
}

proof fn left_names_pick_the_same(
  alike: [AlikeName],
  start: [Char],
  left: [AlikeName],
  letters: [Char],
  street: Number,
) {
  require are_left(alike, start, left)
  claim picks(arranged(start + letters), alike, street) == picks(arranged(letters), left, street)

  prove every name in alike {
    (arranged(start + letters) == name.rest) == (remainder(name.rest, start) == arranged(letters))
  } by {
    marks.remainder_is_the_rest(start, letters, name.rest)
  }
}

proof fn Progress.next_finds_by(self, c: Char, next: Progress, chars: [Char], street: Number) {
  require not chars.is_empty() and chars[0] == c
  claim if @is_next(c, next) {
    @finds_by(chars, street) == next.finds_by(chars[1..], street)
  }

  claim if @covers(c, next) and @finds_by(chars, street) { next.finds_by(chars[1..], street) }
  claim if @finds_by(chars, street) {
    remainder(@loose_rest, loose_step(@is_on_latin, c).letters) is not none
  }

  loose = loose_step(@is_on_latin, c)
  marks.remainder_is_the_rest(
    loose.letters,
    loose_letters(loose.is_on_latin, chars[1..]),
    @loose_rest,
  )
  exact = exact_step(@context, c)
  if @is_next(c, next) {
    left_names_pick_the_same(
      @alike,
      exact.letters,
      next.alike,
      exact_letters(exact.context, chars[1..]),
      street,
    )
  }
}

proof fn next_finds_the_same(reached: [Progress], places: [Place], next: [Progress]) {
  require not places.is_empty() and places[0] != :gap
  require every later in next {
    any progress in reached { progress.can_reach(places[0], later) }
  }

  require every progress in reached {
    every c: Char {
      if can_hold(places[0], c) { progress.is_covered(c, next) }
    }
  }

  claim every street: Number {
    any_finds(next, places[1..], street) == any_finds(reached, places, street)
  } by {
    prove every progress: Progress, c: Char, later: Progress, ending: Chars {
      if can_hold(places[0], c)
          and progress.is_next(c, later)
          and spells(places[1..], ending.chars)
          and later.finds_by(ending.chars, street) {
        progress.finds(places, street)
      }
    } by {
      progress.next_finds_by(c, later, [c] + ending.chars, street)
    }

    prove every progress: Progress, ending: Chars {
      if reached.has(progress)
          and spells(places, ending.chars)
          and progress.finds_by(ending.chars, street) {
        any_finds(next, places[1..], street)
      }
    } by {
      c = ending.chars[0]
      progress.next_finds_by(c, progress, ending.chars, street)
      prove every later in next {
        if progress.covers(c, later) { later.finds(places[1..], street) }
      } by {
        progress.next_finds_by(c, later, ending.chars, street)
      }
    }
  }
}

proof fn finds_at_the_end() {
  claim every progress: Progress, street: Number {
    progress.finds([], street)
      == (progress.loose_rest.is_empty() and picks([], progress.alike, street))
  }
}
