// A street's name that was read place by place, and the characters that each place may be.

import ./letters { LooseStep, loose_step, unusual }
import ./marks

pub type Candidates = List<Char> where not it.is_empty()

pub type Place =
  | one_of(Candidates)
  | unread  // Any one character that isn't damaged.
  | gap     // Any run of those, or none.

// Whether some spelling is blank or damaged.
pub fn can_be_unread(places: [Place]) -> Bool {
  places.all(place => place is not :one_of(candidates) or candidates.any(letters.is_blank))
    or places.any(place => place is :one_of(candidates) and candidates.any(letters.is_damaged))
}

// Returns one of the place's characters.
pub fn Place.sample(self) -> Char {
  if self is :one_of(candidates) { candidates[0] } else { '0' }
}

// Each of the place's characters is `nth(n)` for some n below this.
pub fn Place.count(self) -> Int {
  if self is :one_of(candidates) { candidates.size } else { 0x110000 }
}

pub fn Place.nth(self, n: Int) -> Char? {
  if self is :one_of(candidates) { return candidates.get(n) }

  c = try marks.character(n)
  if letters.is_damaged(c) { none } else { c }
}

// Returns the wanted steps that this place's characters can take which begin with the letter
// `first`, or which add no letter if that's none.
pub fn Place.steps(
  self,
  is_on_latin: Bool,
  first: Char?,
  is_wanted: pure fn(LooseStep) -> Bool,
) -> List<LooseStep> {
  var found = List<LooseStep>()
  if self is :one_of(candidates) {
    for c in candidates {
      step = loose_step(is_on_latin, c)
      if step.first() == first and is_wanted(step) { found.push(step) }
    }

    return found
  }

  if steps_by_start.get((is_on_latin, first)) is some(listed) {
    for step, _ in listed {
      if is_wanted(step) { found.push(step) }
    }
  }

  if first is some(c) and is_usual(c) {
    step = loose_step(is_on_latin, c)
    if is_wanted(step) { found.push(step) }
  }

  found
}

// Returns this place's characters that take this step.
pub fn Place.characters(self, is_on_latin: Bool, step: LooseStep) -> List<Char> {
  if self is :one_of(candidates) {
    return candidates.filter(c => loose_step(is_on_latin, c) == step)
  }

  var found = List<Char>()
  if step.first() is some(c) and is_usual(c) and loose_step(is_on_latin, c) == step {
    found.push(c)
  }

  if steps_by_start.get((is_on_latin, step.first())) is some(steps)
      and steps.get(step) is some(listed) {
    found.extend(listed)
  }

  found
}

fn is_usual(c: Char) -> Bool { letters.is_usual(c) and not letters.is_damaged(c) }

// An unread place has a million candidates, so the unusual ones are looked up by how they begin.
const steps_by_start = list_steps()

fn list_steps() -> Map<(Bool, Char?), Map<LooseStep, List<Char>>> {
  var found = Map<(Bool, Char?), Map<LooseStep, List<Char>>>()
  for c, _ in unusual {
    if letters.is_damaged(c) { continue }

    for is_on_latin in [false, true] {
      step = loose_step(is_on_latin, c)
      found.get_or_insert((is_on_latin, step.first()), Map()).get_or_insert(step, []).push(c)
    }
  }

  found
}
