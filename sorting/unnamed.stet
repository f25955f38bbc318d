// Finds whether a partly read name can be a street that the plan doesn't name.

import ./letters { loose_step }
import ./lexicon { LooseKeys }
import ./marks { Chars, arranged }
import ./names { LooseDraft }
import ./places { Place, count_is_enough, spells_in_turn }
import ./readings { can_hold, spells }

pub spec fn is_missing(known: LooseKeys, draft: LooseDraft, ending: [Char]) -> Bool {
  every key in known { key != arranged(draft.then(ending)) }
}

pub spec fn could_miss(places: [Place], known: LooseKeys, draft: LooseDraft) -> Bool {
  any ending: Chars {
    spells(places, ending.chars) and is_missing(known, draft, ending.chars)
  }
}

spec fn any_could_miss(places: [Place], known: LooseKeys, drafts: Set<LooseDraft>) -> Bool {
  any draft in drafts { could_miss(places, known, draft) }
}

// Whether some spelling has none of the plan's loose keys.
pub fn can_miss(places: [Place], known: LooseKeys) -> Bool {
  proved require not places.has(:gap)
  claim result == could_miss(places, known, LooseDraft {})

  samples = places.map(place => place.sample())
  var drafts = Set.of([LooseDraft {}])
  for at in 0..places.size {
    invariant any_could_miss(places[at..], known, drafts)
      == could_miss(places, known, LooseDraft {})

    proof spells_in_turn(places[at + 1..], samples[at + 1..])
    drafts = after_first_place(places[at..], known, drafts, samples[at + 1..]) else return true
  }

  prove every draft in drafts { could_miss([], known, draft) == is_missing(known, draft, []) }

  drafts.any(draft => misses(draft, [], known))
}

// Returns the drafts that are one place longer, or none if it happens on a spelling that misses.
// `ending` is a spelling of the other places.
fn after_first_place(
  places: [Place],
  known: LooseKeys,
  drafts: Set<LooseDraft>,
  ending: [Char],
) -> Set<LooseDraft>? {
  proved require not places.is_empty() and places[0] != :gap and spells(places[1..], ending)
  claim any_could_miss(places, known, drafts)
    == if result is some(next) { any_could_miss(places[1..], known, next) } else { true }

  place = places[0]
  var next = Set<LooseDraft>()
  for n in 0..place.count() {
    c = place.nth(n) else continue
    for at in 0..drafts.size {
      invariant every longer in next { is_made_from(drafts, place, longer) }
      invariant every tried in 0..n {
        if place.nth(tried) is some(other) { has_each(drafts.keys(), other, next) }
      }

      invariant has_each(drafts.keys()[..at], c, next)

      longer = followed_by(drafts.key_at(at), c)

      // Drafts that differ give different keys, and the plan only has so many. So trying one
      // spelling of each new draft ends the search before there are many more than that.
      if next.add(longer) and next.size > drafts.size and misses(longer, ending, known) {
        proof longer_misses(places, known, drafts.keys()[at], c, longer, ending)
        return none
      }
    }
  }

  // The loop has tried every character that the place can hold.
  proof count_is_enough(place)
  proof next_misses_the_same(places, known, drafts, next)
  next
}

fn followed_by(draft: LooseDraft, c: Char) -> LooseDraft {
  claim is_longer(draft, c, result)

  step = loose_step(draft.is_on_latin, c)
  var longer = LooseDraft { letters: copy draft.letters, is_on_latin: step.is_on_latin }
  marks.extend_in_order(edit longer.letters, step.letters)
  longer
}

fn misses(draft: LooseDraft, ending: [Char], known: LooseKeys) -> Bool {
  claim result == is_missing(known, draft, ending)

  var whole = copy draft
  whole.add(ending)
  not known.has(marks.arrange(whole.letters))
}

spec fn is_longer(draft: LooseDraft, c: Char, longer: LooseDraft) -> Bool {
  step = loose_step(draft.is_on_latin, c)
  marks.is_same_start(longer.letters, draft.letters + step.letters)
    and longer.is_on_latin == step.is_on_latin
}

spec fn is_made_from(drafts: Set<LooseDraft>, place: Place, longer: LooseDraft) -> Bool {
  any draft: LooseDraft, c: Char {
    drafts.has(draft) and can_hold(place, c) and is_longer(draft, c, longer)
  }
}

spec fn has_each(drafts: [LooseDraft], c: Char, next: Set<LooseDraft>) -> Bool {
  every draft in drafts {
    any longer in next { is_longer(draft, c, longer) }
  }
}

proof fn longer_gives_the_same(draft: LooseDraft, longer: LooseDraft, chars: [Char]) {
  require not chars.is_empty() and is_longer(draft, chars[0], longer)
  claim arranged(draft.then(chars)) == arranged(longer.then(chars[1..]))

  step = loose_step(draft.is_on_latin, chars[0])
  tail = names.loose_letters(step.is_on_latin, chars[1..])
  marks.same_start_gives_same_key(longer.letters, draft.letters + step.letters, tail)
}

proof fn longer_misses(
  places: [Place],
  known: LooseKeys,
  draft: LooseDraft,
  c: Char,
  longer: LooseDraft,
  ending: [Char],
) {
  require not places.is_empty()
    and places[0] != :gap
    and can_hold(places[0], c)
    and is_longer(draft, c, longer)
  require spells(places[1..], ending) and is_missing(known, longer, ending)
  claim could_miss(places, known, draft)

  longer_gives_the_same(draft, longer, [c] + ending)
}

proof fn next_misses_the_same(
  places: [Place],
  known: LooseKeys,
  drafts: Set<LooseDraft>,
  next: Set<LooseDraft>,
) {
  require not places.is_empty() and places[0] != :gap
  require every longer in next { is_made_from(drafts, places[0], longer) }
  require every c: Char {
    if can_hold(places[0], c) { has_each(drafts.keys(), c, next) }
  }

  claim any_could_miss(places, known, drafts) == any_could_miss(places[1..], known, next)

  prove every draft: LooseDraft, c: Char, longer: LooseDraft, ending: Chars {
    if can_hold(places[0], c)
        and is_longer(draft, c, longer)
        and spells(places[1..], ending.chars)
        and is_missing(known, longer, ending.chars) {
      could_miss(places, known, draft)
    }
  } by {
    longer_misses(places, known, draft, c, longer, ending.chars)
  }

  prove every draft: LooseDraft, ending: Chars {
    if drafts.has(draft)
        and spells(places, ending.chars)
        and is_missing(known, draft, ending.chars) {
      any_could_miss(places[1..], known, next)
    }
  } by {
    c = ending.chars[0]
    prove every longer in next {
      if is_longer(draft, c, longer) { could_miss(places[1..], known, longer) }
    } by {
      longer_gives_the_same(draft, longer, ending.chars)
    }
  }
}
