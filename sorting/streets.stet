// Finds which of a plan's streets a piece names.

import ./lexicon { Lexicon }
import ./names { Name }
import ./numerals { Number }
import ./places { Place, can_be_unread }
import ./readings
import ./samples
import ./street_sets { StreetSet, unnamed_street }
import ./twins { Twin }
import ./unnamed

pub type Streets {
  pub readonly by_name: Map<Name, Number>,
  by_loose_key: Map<List<Char>, List<Size>>,  // Positions in `by_name`.
  lexicon: Lexicon,                           // The same loose keys, in the same order.
}
  claim is_grouped(@by_name, @by_loose_key, @by_name.size)

// Whether the groups have just the first `count` streets, each under its loose key.
spec fn is_grouped(
  streets: Map<Name, Number>,
  groups: Map<List<Char>, List<Size>>,
  count: Int,
) -> Bool {
  count <= streets.size
    and (every loose_key, group in groups {
      not group.is_empty() and every at in group {
        at < count and streets.entry_list()[at].key.loose_key == loose_key
      }
    })
    and every at in 0..count {
      groups.get(streets.entry_list()[at].key.loose_key) is some(group) and group.has(at)
    }
}

pub fn Streets.new(take by_name: Map<Name, Number>) -> Streets {
  claim result.by_name == old by_name

  var by_loose_key = Map<List<Char>, List<Size>>()
  for at in 0..by_name.size {
    invariant is_grouped(by_name, by_loose_key, at)

    by_loose_key.get_or_insert(by_name.key_at(at).loose_key, []).push(at)
  }

  var lexicon = Lexicon.new()
  for loose_key, _ in by_loose_key { lexicon.add(loose_key) }
  Streets { by_name, by_loose_key, lexicon }
}

// Returns the streets that a name which was read in full stands for.
pub fn Streets.named(self, spelling: [Char]) -> StreetSet {
  claim every street: Number {
    result.has(street) == readings.means(spelling, @by_name, street)
  }

  if names.is_unread(spelling) { return StreetSet.all() }

  name = Name.of(spelling)
  if @by_name.get(name) is some(street) { return StreetSet.only(street) }

  near = @by_loose_key.get(name.loose_key) else return StreetSet.only(unnamed_street)
  StreetSet.of(near.map(at => @by_name.value_at(at)))
}

// Returns the positions of the plan's loose keys that some spelling has, unless the street is
// unread.
pub fn Streets.near(self, places: [Place]) -> List<Size> {
  if can_be_unread(places) { return [] }

  @lexicon.matches(places, List.filled_by(@by_loose_key.size, at => at))
}

// Returns the streets that any of the spellings stands for.
pub fn Streets.spelled(self, places: [Place], near: [Size]) -> StreetSet {
  if can_be_unread(places) { return StreetSet.all() }

  // A gap can make a name longer than any of the plan's, with or without changing its loose key.
  has_gap = places.has(:gap)
  var found = List<Number>()
  if has_gap or unnamed.can_miss(places, @by_loose_key) { found.push(unnamed_street) }

  for position in near {
    group = @by_loose_key.value_at(position)
    if has_gap or group.size == 1 {
      for at in group { found.push(@by_name.value_at(at)) }
    } else {
      all = group.map(at => Twin { position: at, rest: @by_name.key_at(at).key })
      for at in twins.meant_by(places, @by_loose_key.key_at(position), all) {
        found.push(@by_name.value_at(at))
      }
    }
  }

  StreetSet.of(found)
}

// A place in a street, and each of the sets of streets that its candidates would leave.
pub data StreetDoubt { at: Size, outcomes: List<StreetSet> }

// Returns the places that could be named for rereading, in order.
pub fn Streets.doubts(self, places: [Place], near: [Size]) -> List<StreetDoubt> {
  if places.has(:gap) or can_be_unread(places) { return [] }

  unread = if places.has(:unread) { @samples_for(near) } else { [] }
  var doubts = List<StreetDoubt>()
  for at, place in places {
    candidates = if place is :one_of(listed) { listed[..] } else { unread[..] }
    if candidates.size < 2 { continue }

    var outcomes = List<StreetSet>()
    for c in candidates {
      var resolved = copy places
      resolved[at] = :one_of([c])
      outcomes.push_unique(@spelled(resolved, @lexicon.matches(resolved, near)))
    }

    doubts.push(StreetDoubt { at, outcomes })
  }

  doubts
}

fn Streets.samples_for(self, near: [Size]) -> List<Char> {
  var loose = Set<Char>(), exact = Set<Char>()
  for position in near {
    loose.extend(@by_loose_key.key_at(position))
    group = @by_loose_key.value_at(position)
    if group.size > 1 {
      for at in group { exact.extend(@by_name.key_at(at).key) }
    }
  }

  samples.for_unread_place(loose, exact)
}
