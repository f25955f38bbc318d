// Finds which of a plan's streets a piece names.

part streets_proofs

import ./alike { are_alike }
import ./alike_names { AlikeName }
import ./letters { Context, exact_step, first_context, loose_step }
import ./lexicon { ByCandidate, KeyId, Lexicon, LooseKeys, can_have, can_have_with, leaves }
import ./marks { Chars }
import ./names { LooseDraft, Name, exact_letters, key_of, loose_key_of, loose_letters }
import ./numbering { unnamed_street }
import ./numerals { Number }
import ./places { Place, can_be_unread, spells_by_place }
import ./readings { can_hold, can_mean, is_unread, means, spells }
import ./samples
import ./street_sets { StreetSet }
import ./unnamed

// A name's position in `by_name`. Several names can be one street's.
type NameId = distinct Int

pub type Streets {
  pub readonly by_name: Map<Name, Number>,
  lexicon: Lexicon,
  groups: List<List<NameId>>,  // For each of the lexicon's keys, the names that have it.
}
  claim is_grouped(@by_name, @lexicon.keys, @groups, @by_name.size)

// Whether the groups have just the first `count` names, each under its loose key.
spec fn is_grouped(
  by_name: Map<Name, Number>,
  keys: LooseKeys,
  groups: [List<NameId>],
  count: Int,
) -> Bool {
  count <= by_name.size
    and groups.size == keys.size
    and (every n, group in groups {
      not group.is_empty() and every name in group {
        0 <= Int(name) < count and by_name.entry_list()[Int(name)].key.loose_key == keys.keys()[n]
      }
    })
    and every at in 0..count {
      keys.position(by_name.entry_list()[at].key.loose_key) is some(n) and groups[n].has(NameId(at))
    }
}

pub fn Streets.new(take by_name: Map<Name, Number>) -> Streets {
  claim result.by_name == old by_name

  var keys = LooseKeys(), groups = List<List<NameId>>()
  for at in 0..by_name.size {
    invariant is_grouped(by_name, keys, groups, at)

    key = by_name.key_at(at).loose_key
    if keys.add(key) {
      groups.push([NameId(at)])
    } else {
      groups[keys.position(key) else never].push(NameId(at))
    }
  }

  Streets { by_name, lexicon: Lexicon(keys), groups }
}

fn Streets.group(self, key: KeyId) -> [NameId] {
  proved require @lexicon.has(key)

  @groups[Int(key)]
}

spec fn Streets.has(self, name: NameId) -> Bool { 0 <= Int(name) < @by_name.size }

fn Streets.street_of(self, name: NameId) -> Number {
  proved require @has(name)

  @by_name.value_at(Int(name))
}

fn Streets.exact_key(self, name: NameId) -> [Char] {
  proved require @has(name)

  @by_name.key_at(Int(name)).key
}

// Returns the streets of each loose key that several have.
pub fn Streets.alike_sets(self) -> List<Set<Number>> {
  claim every a: Number, b: Number {
    a == b or are_alike(@by_name, a, b) == any set in result { set.has(a) and set.has(b) }
  }

  var sets = List<Set<Number>>()
  keys = @lexicon.ids()
  for done, key in keys {
    invariant every a: Number, b: Number {
      a == b
        or (any earlier in keys[..done] { @is_in_group(earlier, a) and @is_in_group(earlier, b) })
          == any set in sets { set.has(a) and set.has(b) }
    }

    group = @group(key)
    if @is_one_street(group) { continue }

    set = Set.of(group.map(name => @street_of(name)))
    prove every street: Number { set.has(street) == @is_in_group(key, street) }
    sets.push(set)
  }

  proof @alike_streets_share_a_group()
  sets
}

// What was found for a piece's street. `doubts` takes this so that it needn't search the plan
// again.
pub type Lookup {
  pub readonly streets: StreetSet,
  pub readonly places: [Place],
  // This is none for a whole name, or a street that counts as unread.
  matches: List<KeyId>? = none,
}

pub spec fn Lookup.is_in(self, streets: Streets) -> Bool {
  if @matches is some(matches) { streets.are_matches(@places, matches) } else { true }
}

// Whether the street counts as read, and these are just the loose keys that some spelling has.
spec fn Streets.are_matches(self, places: [Place], matches: [KeyId]) -> Bool {
  not readings.has_unread_spelling(places) and every key: KeyId {
    matches.has(key) == (@lexicon.has(key) and can_have(places, @lexicon.key(key)))
  }
}

// Finds the streets that a piece can be for. If it has any places, its whole name is ignored.
pub fn Streets.look_up(self, name: [Char], places: [Place]) -> Lookup {
  claim result.places == places and result.is_in(self)
  claim every street: Number {
    result.streets.has(street)
      == if places.is_empty() {
        means(name, @by_name, street)
      } else {
        can_mean(places, @by_name, street)
      }
  }

  if places.is_empty() { return Lookup { streets: @named(name), places } }
  if can_be_unread(places) { return Lookup { streets: StreetSet.all(), places } }

  matches = @lexicon.matches(places, @lexicon.ids())
  Lookup { streets: @spelled(places, matches), places, matches }
}

// Returns the streets that a name which was read in full stands for.
fn Streets.named(self, spelling: [Char]) -> StreetSet {
  claim every street: Number {
    result.has(street) == readings.means(spelling, @by_name, street)
  }

  if names.is_unread(spelling) { return StreetSet.all() }

  name = Name.of(spelling)
  if @by_name.get(name) is some(street) { return StreetSet.only(street) }

  key = @lexicon.find(name.loose_key) else return StreetSet.only(unnamed_street)
  StreetSet.of(@group(key).map(id => @street_of(id)))
}

// Returns the streets that any of the spellings stands for.
fn Streets.spelled(self, places: [Place], matches: [KeyId]) -> StreetSet {
  proved require @are_matches(places, matches)

  // Rule 7.
  claim every street: Number { result.has(street) == can_mean(places, @by_name, street) }

  // A gap can make a name longer than any of the plan's, with or without changing its loose key.
  has_gap = places.has(:gap)
  proof if has_gap { gap_can_miss(places, @lexicon.keys) }
  var found = List<Number>()
  if has_gap or unnamed.can_miss(places, @lexicon.keys) { found.push(unnamed_street) }

  spec unnamed_only = found
  for done, key in matches {
    invariant every street: Number {
      found.has(street)
        == (unnamed_only.has(street)
          or any earlier in matches[..done] { @can_mean_in(places, earlier, street) })
    }

    @add_meant(places, has_gap, key, edit found)
  }

  proof @meanings_by_group(places, matches)
  StreetSet.of(found)
}

// Adds the streets with one loose key that some spelling stands for.
fn Streets.add_meant(self, places: [Place], has_gap: Bool, key: KeyId, edit found: List<Number>) {
  proved require @lexicon.has(key) and can_have(places, @lexicon.key(key))
  proved require has_gap == places.has(:gap)
  claim every street: Number {
    found.has(street) == ((old found).has(street) or @can_mean_in(places, key, street))
  }

  group = @group(key)
  if has_gap or @is_one_street(group) {
    proof @whole_group_is_meant(places, key)
    for name in group { found.push(@street_of(name)) }
  } else {
    alike = group.map(name => AlikeName { street: @street_of(name), rest: @exact_key(name) })
    proof @names_are_the_group(key, alike)
    found.append(alike_names.meant_by(places, @lexicon.key(key), alike))
  }
}

// Whether these names are all one street's, so that there's no need to tell them apart.
fn Streets.is_one_street(self, group: [NameId]) -> Bool {
  proved require every name in group { @has(name) }

  group.all(name => @street_of(name) == @street_of(group[0]))
}

// A place in a street, and each of the sets of streets that its candidates would leave.
pub data StreetDoubt { at: Size, outcomes: Set<StreetSet> }

// Whether the set has just the streets that the spellings with some one character there stand for.
pub spec fn Streets.is_outcome(self, places: [Place], at: Int, set: StreetSet) -> Bool {
  any c: Char { @is_left_by(places, at, c, set) }
}

pub spec fn Streets.is_left_by(self, places: [Place], at: Int, c: Char, set: StreetSet) -> Bool {
  every street: Number {
    set.has(street) == any spelling: Chars {
      spells(places, spelling.chars)
        and spelling.chars.get(at) == c
        and means(spelling.chars, @by_name, street)
    }
  }
}

// Returns the places that could be named for rereading, in order.
pub fn Streets.doubts(self, lookup: Lookup) -> List<StreetDoubt> {
  proved require lookup.is_in(self)
  claim result.is_empty()
    or not (lookup.places.has(:gap) or readings.has_unread_spelling(lookup.places))
  claim every doubt in result {
    doubt.at < lookup.places.size
      and every set in doubt.outcomes { @is_outcome(lookup.places, doubt.at, set) }
  }

  places = lookup.places
  matches = lookup.matches else return []
  if places.has(:gap) { return [] }

  unread = if places.has(:unread) { @samples_for(matches) } else { [] }
  var doubts = List<StreetDoubt>()
  for at, place in places {
    candidates = if place is :one_of(listed) { listed[..] } else { unread[..] }
    if candidates.size < 2 { continue }

    by_candidate = @lexicon.matches_by_candidate(places, at, candidates, matches)
    var outcomes = Set<StreetSet>()
    for c in candidates {
      invariant every set in outcomes { @is_outcome(places, at, set) }

      outcomes.put(@left_by(places, proof_only(matches), at, c, by_candidate))
    }

    doubts.push(StreetDoubt { at, outcomes })
  }

  doubts
}

// Returns the streets that would be left if the place at `at` were reread as `c`.
fn Streets.left_by(
  self,
  places: [Place],
  matches: ProofOnly<[KeyId]>,
  at: Size,
  c: Char,
  by_candidate: ByCandidate,
) -> StreetSet {
  proved require @are_matches(places, matches)
  proved require not places.has(:gap) and at < places.size and can_hold(places[at], c)
  proved require every key: KeyId {
    leaves(by_candidate, c, key)
      == (matches.has(key) and can_have_with(places, at, c, @lexicon.key(key)))
  }

  claim @is_left_by(places, at, c, result)

  var resolved = copy places
  resolved[at] = :one_of([c])
  proof resolved_spells_less(places, at, c, resolved)
  @spelled(resolved, by_candidate.get(c) else [])
}

fn Streets.samples_for(self, matches: [KeyId]) -> List<Char> {
  proved require every key in matches { @lexicon.has(key) }
  claim every c in result { not letters.is_damaged(c) }

  var loose = Set<Char>(), exact = Set<Char>()
  for key in matches {
    loose.extend(@lexicon.key(key))
    group = @group(key)
    if not @is_one_street(group) {
      for name in group { exact.extend(@exact_key(name)) }
    }
  }

  samples.for_unread_place(loose, exact)
}
