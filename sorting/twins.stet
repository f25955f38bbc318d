// Tells apart streets that have one loose key, such as Park Way and Parkway. A spelling that's the
// same name as one of them stands for just that one, and any other match stands for them all.

import ./letters { Context, LooseStep, exact_step }
import ./marks
import ./places { Place }

// One of the streets, and what a spelling still has to give of its key.
pub data Twin { position: Size, rest: List<Char> }

// What the start of a spelling has left to match. `twins` has those that it can still be the same
// as.
data Progress { loose_rest: List<Char>, is_on_latin: Bool, twins: List<Twin>, context: Context }

// Returns the positions of the twins that some spelling stands for. The places have no gap.
pub fn meant_by(places: [Place], loose_key: [Char], twins: [Twin]) -> List<Size> {
  start = Progress {
    loose_rest: loose_key,
    is_on_latin: false,
    twins,
    context: letters.first_context,
  }

  var reached = Set.of([start])
  for place in places {
    var next = Set<Progress>()
    for progress in reached { next.extend(progress.after_place(place)) }
    reached = next
  }

  var found = List<Size>()
  for progress in reached {
    if not progress.loose_rest.is_empty() { continue }

    same = progress.twins.filter(twin => twin.rest.is_empty())
    if same.is_empty() { return twins.map(twin => twin.position) }
    found.extend(same.map(twin => twin.position))
  }

  found
}

fn Progress.after_place(self, place: Place) -> List<Progress> {
  var steps = place.steps(@is_on_latin, none, _ => true)
  for letter in marks.first_letters(@loose_rest) {
    steps.append(place.steps(@is_on_latin, letter, _ => true))
  }

  steps.flat_map(step => @after_step(place, step))
}

fn Progress.after_step(self, place: Place, step: LooseStep) -> List<Progress> {
  loose_rest = marks.without_start(@loose_rest, step.letters) else return []
  var found = List<Progress>()
  for c in place.characters(@is_on_latin, step) {
    exact = exact_step(@context, c)
    twins = @twins.filter_map(twin => {
      Twin { position: twin.position, rest: try marks.without_start(twin.rest, exact.letters) }
    })

    next = Progress { loose_rest, is_on_latin: step.is_on_latin, twins, context: exact.context }

    // If this spelling matches at all it stands for every twin, so the others would add nothing.
    if twins.is_empty() { return [next] }
    found.push(next)
  }

  found
}
