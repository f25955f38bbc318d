// A street's name that was read place by place, and the characters that each place may be.

part places_proofs

import ./letters { LooseStep, loose_step }
import ./marks { Chars }
import ./readings { can_hold, spells }

pub type Candidates = List<Char> where not it.is_empty()

pub type Place =
  | one_of(Candidates)
  | unread  // Any one character that isn't damaged.
  | gap     // Any run of those, or none.

// Whether some spelling is blank or damaged.
pub fn can_be_unread(places: [Place]) -> Bool {
  claim result == readings.has_unread_spelling(places)

  proof blank_spelling(places)
  proof damaged_spelling(places)
  places.all(place => place is not :one_of(candidates) or candidates.any(letters.is_blank))
    or places.any(place => place is :one_of(candidates) and candidates.any(letters.is_damaged))
}

// Returns one of the place's characters.
pub fn Place.sample(self) -> Char {
  claim can_hold(self, result)

  if self is :one_of(candidates) { candidates[0] } else { '0' }
}

// Each of the place's characters is `nth(n)` for some n below this.
pub fn Place.count(self) -> Int {
  if self is :one_of(candidates) { candidates.size } else { 0x110000 }
}

pub fn Place.nth(self, n: Int) -> Char? {
  claim if result is some(c) { can_hold(self, c) }

  if self is :one_of(candidates) { return candidates.get(n) }

  c = try marks.character(n)
  if letters.is_damaged(c) { none } else { c }
}

pub spec fn Place.can_take(self, is_on_latin: Bool, step: LooseStep) -> Bool {
  any c: Char { can_hold(self, c) and loose_step(is_on_latin, c) == step }
}

// Returns the wanted steps that this place's characters can take which begin with the letter
// `first`, or which add no letter if that's none.
pub fn Place.steps(
  self,
  is_on_latin: Bool,
  first: Char?,
  is_wanted: pure fn(LooseStep) -> Bool,
) -> List<LooseStep> {
  claim every step: LooseStep {
    result.has(step) == (@can_take(is_on_latin, step) and step.first() == first and is_wanted(step))
  }

  if self is :one_of(candidates) {
    steps = candidates.map(c => loose_step(is_on_latin, c))
    return steps.filter(step => step.first() == first and is_wanted(step))
  }

  var found = List<LooseStep>()
  if unusual_steps.by_start.get((is_on_latin, first)) is some(listed) {
    for at in 0..listed.size {
      invariant every step: LooseStep {
        found.has(step) == (listed.keys()[..at].has(step) and is_wanted(step))
      }

      step = listed.key_at(at)
      if is_wanted(step) { found.push(step) }
    }
  }

  prove every step: LooseStep {
    found.has(step)
      == (is_unusual_step(is_on_latin, step) and step.first() == first and is_wanted(step))
  }

  proof unread_steps(self, is_on_latin)
  if first is some(c) and is_usual(c) {
    step = loose_step(is_on_latin, c)
    if is_wanted(step) { found.push(step) }
  }

  found
}

// Returns this place's characters that take this step.
pub fn Place.characters(self, is_on_latin: Bool, step: LooseStep) -> List<Char> {
  claim every c: Char {
    result.has(c) == (can_hold(self, c) and loose_step(is_on_latin, c) == step)
  }

  if self is :one_of(candidates) {
    return candidates.filter(c => loose_step(is_on_latin, c) == step)
  }

  var found = List<Char>()
  if step.first() is some(c) and is_usual(c) and loose_step(is_on_latin, c) == step {
    found.push(c)
  }

  if unusual_steps.by_start.get((is_on_latin, step.first())) is some(steps)
      and steps.get(step) is some(listed) {
    found.extend(listed)
  }

  found
}

fn is_usual(c: Char) -> Bool { letters.is_usual(c) and not letters.is_damaged(c) }

// An unread place has a million candidates, so the unusual ones are looked up by how they begin.
const unusual_steps = StepIndex.new()

// The keys say whether the step is taken on a Latin letter, and what its first letter is.
type StepsByStart = Map<(Bool, Char?), Map<LooseStep, List<Char>>>

type StepIndex { by_start: StepsByStart }
  claim is_true(@by_start)
  claim every c: Char {
    letters.is_usual(c) or (is_listed(@by_start, false, c) and is_listed(@by_start, true, c))
  }

spec fn is_true(by_start: StepsByStart) -> Bool {
  every start, steps in by_start {
    every step, listed in steps {
      step.first() == start.1
        and not listed.is_empty()
        and every c in listed { not letters.is_damaged(c) and loose_step(start.0, c) == step }
    }
  }
}

spec fn is_listed(by_start: StepsByStart, is_on_latin: Bool, c: Char) -> Bool {
  step = loose_step(is_on_latin, c)
  letters.is_damaged(c)
    or (by_start.get((is_on_latin, step.first())) is some(steps)
      and steps.get(step) is some(listed)
      and listed.has(c))
}

fn StepIndex.new() -> StepIndex {
  var by_start = StepsByStart()
  all = letters.unusual_characters()
  for at, c in all {
    invariant every done in all[..at] {
      is_listed(by_start, false, done) and is_listed(by_start, true, done)
    }

    add_step(edit by_start, false, c)
    add_step(edit by_start, true, c)
  }

  StepIndex { by_start }
}

fn add_step(edit by_start: StepsByStart, is_on_latin: Bool, c: Char) {
  proved require is_true(by_start)
  claim is_true(by_start) and is_listed(by_start, is_on_latin, c)
  claim every flag: Bool, other: Char {
    if is_listed(old by_start, flag, other) { is_listed(by_start, flag, other) }
  }

  if letters.is_damaged(c) { return }

  step = loose_step(is_on_latin, c)
  by_start.get_or_insert((is_on_latin, step.first()), Map()).get_or_insert(step, []).push(c)
}
