// Tells apart the names of alike streets, such as Park Way and Parkway, which have one loose key. A
// spelling that's the same as one of them stands for just that one, and any other match stands for
// them all.

part alike_names_proofs

import ./letters { Context, LooseStep, exact_step, loose_step }
import ./marks { Chars, arranged, remainder }
import ./names { exact_letters, key_of, loose_key_of, loose_letters }
import ./numerals { Number }
import ./places { Place }
import ./readings { can_hold, spells }

// The street that a name is for, and what a spelling still has to give of the name's key.
pub data AlikeName { street: Number, rest: List<Char> }

// What the start of a spelling has left to match. `alike` has those that it can still be the same
// as.
data Progress {
  loose_rest: List<Char>,
  is_on_latin: Bool,
  alike: List<AlikeName>,
  context: Context,
}

// Whether a name with this key, and with these names' loose key, stands for this street.
pub spec fn picks(key: [Char], alike: [AlikeName], street: Number) -> Bool {
  (any name in alike { name.rest == key and name.street == street })
    or every name in alike { name.rest != key }
}

// Returns those of the names' streets that some spelling stands for.
pub fn meant_by(places: [Place], loose_key: [Char], alike: [AlikeName]) -> List<Number> {
  proved require not places.has(:gap)
  claim every street: Number {
    result.has(street)
      == ((any name in alike { name.street == street }) and any spelling: Chars {
        spells(places, spelling.chars)
          and loose_key_of(spelling.chars) == loose_key
          and picks(key_of(spelling.chars), alike, street)
      })
  }

  start = Progress {
    loose_rest: loose_key,
    is_on_latin: false,
    alike,
    context: letters.first_context,
  }

  var reached: List<Progress> = [copy start]
  for at, place in places {
    invariant every street: Number {
      any_finds(reached, places[at..], street) == start.finds(places, street)
    }

    next = Set.of(reached.flat_map(progress => progress.after_place(place))).into_list()
    proof next_finds_the_same(reached, places[at..], next)
    reached = next
  }

  proof finds_at_the_end()
  streets = alike.map(name => name.street)
  streets.filter(street => reached.any(progress => progress.ends_as(street)))
}

fn Progress.ends_as(self, street: Number) -> Bool {
  claim result == (@loose_rest.is_empty() and picks([], @alike, street))

  @loose_rest.is_empty()
    and (@alike.any(name => name.rest.is_empty() and name.street == street)
      or @alike.all(name => not name.rest.is_empty()))
}

fn Progress.after_place(self, place: Place) -> List<Progress> {
  claim every next in result { @can_reach(place, next) }
  claim every c: Char {
    if can_hold(place, c) { @is_covered(c, result) }
  }

  firsts = marks.first_letters(@loose_rest)
  steps = place.steps(@is_on_latin, none, _ => true)
    + firsts.flat_map(letter => place.steps(@is_on_latin, letter, _ => true))
  prove every c: Char {
    if can_hold(place, c)
        and remainder(@loose_rest, loose_step(@is_on_latin, c).letters) is not none {
      steps.has(loose_step(@is_on_latin, c))
    }
  } by {
    step = loose_step(@is_on_latin, c)
    prove place.can_take(@is_on_latin, step)
    if step.first() is some(letter) { prove firsts.has(letter) }
  }

  var found = List<Progress>()
  for at, step in steps {
    invariant every next in found { @can_reach(place, next) }
    invariant every c: Char {
      if can_hold(place, c) and steps[..at].has(loose_step(@is_on_latin, c)) {
        @is_covered(c, found)
      }
    }

    found.append(@after_step(place, step))
  }

  found
}

fn Progress.after_step(self, place: Place, step: LooseStep) -> List<Progress> {
  claim every next in result { @can_reach(place, next) }
  claim every c: Char {
    if can_hold(place, c) and loose_step(@is_on_latin, c) == step { @is_covered(c, result) }
  }

  loose_rest = marks.without_start(@loose_rest, step.letters) else return []
  characters = place.characters(@is_on_latin, step)
  var found = List<Progress>()
  for at, c in characters {
    invariant every done in characters[..at] {
      any next in found { @is_next(done, next) }
    }

    exact = exact_step(@context, c)
    alike = names_after(@alike, exact.letters)
    next = Progress { loose_rest, is_on_latin: step.is_on_latin, alike, context: exact.context }

    // If this spelling matches at all it stands for every name, so the others would add nothing.
    if alike.is_empty() { return [next] }
    found.push(next)
  }

  found
}

fn names_after(alike: [AlikeName], letters: [Char]) -> List<AlikeName> {
  claim are_left(alike, letters, result)

  var left = List<AlikeName>()
  for name in alike {
    rest = marks.without_start(name.rest, letters) else continue
    left.push(AlikeName { street: name.street, rest })
  }

  left
}
