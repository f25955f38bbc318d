// Why the streets of a partly read name are just those that its spellings stand for.

part of streets

spec fn Streets.is_in_group(self, key: KeyId, street: Number) -> Bool {
  @lexicon.has(key) and any name in @group(key) { @street_of(name) == street }
}

proof fn Streets.alike_streets_share_a_group(self) {
  claim every a: Number, b: Number {
    are_alike(@by_name, a, b) == any key: KeyId { @is_in_group(key, a) and @is_in_group(key, b) }
  }
}

spec fn Streets.has_exact_key(self, name: NameId, exact: [Char]) -> Bool {
  @has(name) and @exact_key(name) == exact
}

// Whether a spelling with this exact key, and the group's loose key, stands for this name's street.
spec fn Streets.picks(self, group: [NameId], exact: [Char], name: NameId) -> Bool {
  @has_exact_key(name, exact) or every other in group { not @has_exact_key(other, exact) }
}

spec fn Streets.means_in(self, chars: [Char], key: KeyId, street: Number) -> Bool {
  @lexicon.has(key) and loose_key_of(chars) == @lexicon.key(key) and any name in @group(key) {
    @street_of(name) == street and @picks(@group(key), key_of(chars), name)
  }
}

spec fn Streets.can_mean_in(self, places: [Place], key: KeyId, street: Number) -> Bool {
  any spelling: Chars {
    spells(places, spelling.chars) and @means_in(spelling.chars, key, street)
  }
}

proof fn Streets.meaning_in_group(self, chars: [Char], key: KeyId, street: Number) {
  require not is_unread(chars) and @lexicon.has(key)
  require loose_key_of(chars) == @lexicon.key(key)
  claim means(chars, @by_name, street) == @means_in(chars, key, street)

  group = @group(key)
  prove every at, entry in @by_name.entry_list() {
    readings.matches_loosely(entry.key, chars) == group.has(NameId(at))
  }

  prove every at, entry in @by_name.entry_list() {
    readings.is_same(entry.key, chars)
      == (group.has(NameId(at)) and @has_exact_key(NameId(at), key_of(chars)))
  }

  prove readings.matches_loosely(@by_name.entry_list()[Int(group[0])].key, chars)
}

proof fn Streets.meaning_by_group(self, chars: [Char], street: Number) {
  require not is_unread(chars)
  claim means(chars, @by_name, street)
    == if unnamed.is_missing(@lexicon.keys, LooseDraft {}, chars) {
      street == unnamed_street
    } else {
      any key: KeyId { @means_in(chars, key, street) }
    }

  prove every key: KeyId {
    if @lexicon.has(key) and @lexicon.key(key) == loose_key_of(chars) {
      means(chars, @by_name, street) == @means_in(chars, key, street)
    }
  } by {
    @meaning_in_group(chars, key, street)
  }
}

proof fn Streets.meanings_by_group(self, places: [Place], matches: [KeyId]) {
  require @are_matches(places, matches)
  claim every street: Number {
    can_mean(places, @by_name, street)
      == ((street == unnamed_street and unnamed.could_miss(places, @lexicon.keys, LooseDraft {}))
        or any key in matches { @can_mean_in(places, key, street) })
  } by {
    prove every spelling: Chars {
      if spells(places, spelling.chars) {
        means(spelling.chars, @by_name, street)
          == ((street == unnamed_street
              and unnamed.is_missing(@lexicon.keys, LooseDraft {}, spelling.chars))
            or any key in matches { @means_in(spelling.chars, key, street) })
      }
    } by {
      @meaning_by_group(spelling.chars, street)
    }
  }
}

proof fn Streets.names_are_the_group(self, key: KeyId, alike: [AlikeName]) {
  require @lexicon.has(key)

  spec group = @group(key)

  require alike.size == group.size
  require every n, name in alike {
    name.street == @street_of(group[n]) and @has_exact_key(group[n], name.rest)
  }

  claim every spelling: Chars, street: Number {
    (any name in group {
      @street_of(name) == street and @picks(group, key_of(spelling.chars), name)
    })
      == ((any name in alike { name.street == street })
        and alike_names.picks(key_of(spelling.chars), alike, street))
  }
}

proof fn Streets.whole_group_is_meant(self, places: [Place], key: KeyId) {
  require @lexicon.has(key) and can_have(places, @lexicon.key(key))

  spec group = @group(key)

  require places.has(:gap) or every name in group { @street_of(name) == @street_of(group[0]) }

  claim every street: Number {
    @can_mean_in(places, key, street) == any name in group { @street_of(name) == street }
  }

  prove every spelling: Chars, name: NameId, street: Number {
    if spells(places, spelling.chars)
        and loose_key_of(spelling.chars) == @lexicon.key(key)
        and group.has(name)
        and @street_of(name) == street {
      @can_mean_in(places, key, street)
    }
  } by {
    if places.has(:gap) {
      // A gap can pad the spelling without changing its loose key.
      padded = Chars { chars: lengthened(places, spelling.chars, false) }
      lengthening_keeps_loose_key(places, spelling.chars, false, first_context)

      // It's then the same as none of the group's names, and so stands for them all.
      prove every other in group { not @has_exact_key(other, key_of(padded.chars)) }
    }
  }
}

// No key has this many letters.
spec fn too_many() -> Int { Size.max_items() + 1 }

spec fn run_before(c: Char, count: Int, chars: [Char]) -> [Char] {
  decreases count

  if count <= 0 { chars } else { [c] + run_before(c, count - 1, chars) }
}

// Pads a spelling in its first gap.
spec fn lengthened(places: [Place], chars: [Char], is_on_latin: Bool) -> [Char] {
  decreases places.size

  if places.is_empty() { return chars }
  if places[0] == :gap {
    return run_before(letters.padding(is_on_latin), too_many(), chars)
  }

  if chars.is_empty() { return chars }
  [chars[0]] + lengthened(places[1..], chars[1..], loose_step(is_on_latin, chars[0]).is_on_latin)
}

proof fn padding_keeps_loose_key(
  places: [Place],
  chars: [Char],
  is_on_latin: Bool,
  context: Context,
  count: Int,
) {
  decreases count
  require not places.is_empty() and places[0] == :gap and spells(places, chars)

  spec padded = run_before(letters.padding(is_on_latin), count, chars)
  claim spells(places, padded) and exact_letters(context, padded).size >= count
  claim loose_letters(is_on_latin, padded) == loose_letters(is_on_latin, chars)

  if count > 0 {
    c = letters.padding(is_on_latin)

    // Each one lengthens the key, and leaves the loose key as it was.
    letters.padding_is_loose(is_on_latin, context)
    padding_keeps_loose_key(places, chars, is_on_latin, exact_step(context, c).context, count - 1)
  }
}

proof fn lengthening_keeps_loose_key(
  places: [Place],
  chars: [Char],
  is_on_latin: Bool,
  context: Context,
) {
  decreases places.size
  require places.has(:gap) and spells(places, chars)

  spec padded = lengthened(places, chars, is_on_latin)
  claim spells(places, padded) and exact_letters(context, padded).size >= too_many()
  claim loose_letters(is_on_latin, padded) == loose_letters(is_on_latin, chars)

  if places[0] == :gap {
    padding_keeps_loose_key(places, chars, is_on_latin, context, too_many())
  } else {
    later = loose_step(is_on_latin, chars[0]).is_on_latin
    lengthening_keeps_loose_key(
      places[1..],
      chars[1..],
      later,
      exact_step(context, chars[0]).context,
    )
  }
}

// A spelling with a long run of letters in each gap.
spec fn with_long_gaps(places: [Place]) -> [Char] {
  decreases places.size

  if places.is_empty() { return [] }
  if places[0] == :gap {
    run_before('0', too_many(), with_long_gaps(places[1..]))
  } else {
    [places[0].sample()] + with_long_gaps(places[1..])
  }
}

proof fn run_gives_letters(places: [Place], chars: [Char], is_on_latin: Bool, count: Int) {
  decreases count
  require not places.is_empty() and places[0] == :gap and spells(places[1..], chars)

  spec padded = run_before('0', count, chars)
  claim spells(places, padded) and loose_letters(is_on_latin, padded).size >= count

  if count > 0 {
    run_gives_letters(places, chars, loose_step(is_on_latin, '0').is_on_latin, count - 1)
  }
}

proof fn long_gaps_give_too_many(places: [Place], is_on_latin: Bool) {
  decreases places.size
  claim spells(places, with_long_gaps(places))
  claim if places.has(:gap) {
    loose_letters(is_on_latin, with_long_gaps(places)).size >= too_many()
  }

  if not places.is_empty() {
    long_gaps_give_too_many(places[1..], loose_step(is_on_latin, places[0].sample()).is_on_latin)
    if places[0] == :gap {
      run_gives_letters(places, with_long_gaps(places[1..]), is_on_latin, too_many())
    }
  }
}

proof fn gap_can_miss(places: [Place], known: LooseKeys) {
  require places.has(:gap)
  claim unnamed.could_miss(places, known, LooseDraft {})

  long_gaps_give_too_many(places, false)
}

proof fn resolved_spells_less(places: [Place], at: Size, c: Char, resolved: [Place]) {
  require not places.has(:gap) and at < places.size and can_hold(places[at], c)
  require resolved == places.with_item_at(at, :one_of([c]))
  claim every spelling: Chars {
    spells(resolved, spelling.chars)
      == (spells(places, spelling.chars) and spelling.chars.get(at) == c)
  } by {
    spells_by_place(resolved, spelling.chars)
  }
}
