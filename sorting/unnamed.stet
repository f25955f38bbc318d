// Finds whether a partly read name can be a street that the plan doesn't name.

import ./marks
import ./names { LooseDraft }
import ./places { Place }

// Whether some spelling has none of these loose keys. The places have no gap.
pub fn can_miss(places: [Place], known: Map<List<Char>, List<Size>>) -> Bool {
  samples = places.map(place => place.sample())
  var drafts = Set.of([LooseDraft {}])
  for at, place in places {
    var next = Set<LooseDraft>()
    for draft in drafts {
      for n in 0..place.count() {
        var longer = copy draft
        longer.add([place.nth(n) else continue])

        // Drafts that differ give different keys, and the plan only has so many. So trying one
        // spelling of each new draft ends the search before there are many more than that.
        is_new = next.add(longer)
        if is_new and next.size > drafts.size and misses(longer, samples[at + 1..], known) {
          return true
        }
      }
    }

    drafts = next
  }

  drafts.any(draft => misses(draft, [], known))
}

fn misses(take draft: LooseDraft, ending: [Char], known: Map<List<Char>, List<Size>>) -> Bool {
  draft.add(ending)
  not known.has(marks.arrange(draft.letters))
}
