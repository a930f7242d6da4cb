// Says what it is for the chosen names to be unambiguous, short, ranked and few, and proves that
// from what's known of their ranks.

part of naming

// No two of a scope's variables have the same name, and none is named like something that it keeps.
pub spec fn is_unambiguous(chosen: [Text], layout: Layout) -> Bool {
  every one: Text {
    if layout.ids.get(one) is some(id) {
      id < chosen.size and not layout.kept.has(chosen[id]) and every other: Text {
        if layout.ids.get(other) is some(other_id) and chosen.get(other_id) == chosen[id] {
          other_id == id
        }
      }
    }
  }
}

// Each allowed name that's shorter than a variable's is in use in some scope that needs the
// variable.
pub spec fn are_shortest(
  chosen: [Text],
  layouts: [Layout],
  alphabet: Alphabet,
  reserved: [Text],
) -> Bool {
  every id, name in chosen {
    every shorter: Text {
      if alphabet.has_shorter(shorter, name, reserved) { is_blocked(chosen, layouts, id, shorter) }
    }
  }
}

pub spec fn is_blocked(chosen: [Text], layouts: [Layout], id: Int, name: Text) -> Bool {
  opaque
  any layout in layouts {
    layout.has_id(id) and (layout.kept.has(name) or gives(chosen, layout, name))
  }
}

// Whether one of a scope's variables is given this name.
pub spec fn gives(chosen: [Text], layout: Layout, name: Text) -> Bool {
  any id in 0..chosen.size { layout.has_id(id) and chosen[id] == name }
}

// A name is longer than a less busy one only if one of the two is kept beside the other.
pub spec fn are_ranked(
  chosen: [Text],
  layouts: [Layout],
  extents: [Extent],
  alphabet: Alphabet,
  reserved: [Text],
) -> Bool {
  every long in chosen {
    every short: Text {
      if alphabet.has_shorter(short, long, reserved)
          and total_named(chosen, extents, short, chosen.size)
            < total_named(chosen, extents, long, chosen.size) {
        is_kept_beside(chosen, layouts, short, long) or is_kept_beside(chosen, layouts, long, short)
      }
    }
  }
}

// How often a name is written, for the variables with ids below an end.
pub spec fn total_named(chosen: [Text], extents: [Extent], name: Text, end: Int) -> Int {
  claim result >= 0 and (result == 0 or chosen.has(name))
  decreases max(end, 0)

  if not (0 < end <= chosen.size and end <= extents.size) { return 0 }
  total_named(chosen, extents, name, end - 1)
    + if chosen[end - 1] == name { extents[end - 1].count } else { 0 }
}

pub spec fn is_kept_beside(chosen: [Text], layouts: [Layout], kept: Text, given: Text) -> Bool {
  opaque
  any layout in layouts { layout.kept.has(kept) and gives(chosen, layout, given) }
}

// Of the chosen names that no scope keeps, there are no more than some one scope has variables.
pub spec fn are_few(chosen: [Text], layouts: [Layout]) -> Bool {
  every some_names: List<Text> {
    if some_names.all_distinct(name => name)
        and every name in some_names { chosen.has(name) and not is_kept(layouts, name) } {
      some_names.is_empty() or any layout in layouts { some_names.size <= layout.ids.size }
    }
  }
}

pub spec fn is_kept(layouts: [Layout], name: Text) -> Bool {
  any layout in layouts { layout.kept.has(name) }
}

spec fn is_keeper(keepers: Map<Text, List<Size>>, name: Text, scope: Size) -> Bool {
  keepers.get(name) is some(scopes) and scopes.has(scope)
}

spec fn are_keepers(keepers: Map<Text, List<Size>>, layouts: [Layout]) -> Bool {
  every name: Text {
    every scope: Size {
      is_keeper(keepers, name, scope) == (scope < layouts.size and layouts[scope].kept.has(name))
    }
  }
    and every name: Text {
      if keepers.has(name) {
        any layout in layouts { layout.kept.has(name) }
      }
    }
}

// These are the ranks of the names that no scope keeps, in order.
spec fn are_unkept(ranks: [Size], names: [Text], keepers: Map<Text, List<Size>>) -> Bool {
  are_below(ranks, names.size)
    and ranks.all_distinct(rank => rank)
    and every rank, name in names { ranks.has(rank) == not keepers.has(name) }
}

// The names are allowed, distinct and shortest first, and any that's left out is no shorter.
spec fn are_first_names(names: [Text], alphabet: Alphabet, reserved: [Text]) -> Bool {
  names.all_distinct(name => name)
    and are_shortest_first(names)
    and (every name in names { alphabet.can_spell(name) and not reserved.has(name) })
    and every other: Text {
      if alphabet.can_spell(other) and not reserved.has(other) and not names.has(other) {
        every name in names { name.char_count() <= other.char_count() }
      }
    }
}

// They're the allowed names before a position, in order.
spec fn are_names_before(
  names: [Text],
  alphabet: Alphabet,
  reserved: [Text],
  position: Int,
) -> Bool {
  (every name in names {
    alphabet.can_spell(name) and not reserved.has(name) and alphabet.position_of(name) < position
  })
    and (every j in 0..names.size {
      every i in 0..j {
        alphabet.position_of(names[i]) < alphabet.position_of(names[j])
      }
    })
    and every name: Text {
      if alphabet.can_spell(name)
          and not reserved.has(name)
          and alphabet.position_of(name) < position {
        names.has(name)
      }
    }
}

proof fn names_are_first(names: [Text], alphabet: Alphabet, reserved: [Text], position: Int) {
  require are_names_before(names, alphabet, reserved, position)
  claim are_first_names(names, alphabet, reserved)

  // A name is no longer than any with a later position.
  prove every j in 0..names.size {
    every i in 0..j { names[i].char_count() <= names[j].char_count() }
  } by {
    names_are_ordered(alphabet, names[j], names[i])
  }

  // Any that's left out has a later position than them all.
  prove every other: Text {
    every i in 0..names.size {
      if alphabet.can_spell(other) and alphabet.position_of(other) >= position {
        names[i].char_count() <= other.char_count()
      }
    }
  } by {
    names_are_ordered(alphabet, other, names[i])
  }
}

// No other name has this one's position.
proof fn position_is_unique(alphabet: Alphabet, name: Text) {
  require alphabet.can_spell(name)
  claim every other: Text {
    if alphabet.can_spell(other) and alphabet.position_of(other) == alphabet.position_of(name) {
      other == name
    }
  } by {
    names_are_ordered(alphabet, other, name)
  }
}

// Each word can hold up the listing only once.
proof fn passing_makes_progress(words: [Text], alphabet: Alphabet, position: Int) {
  claim words.count(word => alphabet.position_of(word) >= position + 1)
      + Int(any word in words { alphabet.position_of(word) == position })
    <= words.count(word => alphabet.position_of(word) >= position)
}

// The board has just the names that each scope keeps.
spec fn marks_kept(kept: Board, names: [Text], layouts: [Layout]) -> Bool {
  every scope: Size {
    every rank: Size {
      kept.holds(scope, rank)
        == (scope < layouts.size and rank < names.size and layouts[scope].kept.has(names[rank]))
    }
  }
}

spec fn names_ranks(chosen: [Text], ranks: [Size], names: [Text]) -> Bool {
  chosen.size == ranks.size
    and every id, rank in ranks { rank < names.size and chosen[id] == names[rank] }
}

proof fn packed_is_shortest(
  chosen: [Text],
  ranks: [Size],
  names: [Text],
  layouts: [Layout],
  extents: [Extent],
  kept: Board,
  alphabet: Alphabet,
  reserved: [Text],
) {
  require names_ranks(chosen, ranks, names), are_first_names(names, alphabet, reserved)
  require are_extents_of(extents, layouts),
    marks_kept(kept, names, layouts),
    is_packed(ranks, extents, kept)
  claim are_shortest(chosen, layouts, alphabet, reserved)

  prove every id, rank in ranks {
    every lower in 0..rank { is_blocked(chosen, layouts, id, names[lower]) }
  }
}

proof fn stuck_is_ranked(
  chosen: [Text],
  ranks: [Size],
  names: [Text],
  layouts: [Layout],
  extents: [Extent],
  kept: Board,
  alphabet: Alphabet,
  reserved: [Text],
) {
  require names_ranks(chosen, ranks, names), are_first_names(names, alphabet, reserved)
  require are_extents_of(extents, layouts), marks_kept(kept, names, layouts)
  require ranks.size == extents.size, is_ranked(ranks, extents, names, kept)
  claim are_ranked(chosen, layouts, extents, alphabet, reserved)

  prove every rank in 0..names.size {
    total_named(chosen, extents, names[rank], chosen.size) == total_at(ranks, extents, rank)
  }

  prove every from: Size {
    every to: Size {
      if from < names.size and to < names.size and not can_move(ranks, extents, kept, from, to) {
        is_kept_beside(chosen, layouts, names[to], names[from])
      }
    }
  } by {
    // Only a kept name can stop a group from moving.
    blocked_is_kept_beside(chosen, ranks, names, layouts, extents, kept, from, to)
  }
}

proof fn blocked_is_kept_beside(
  chosen: [Text],
  ranks: [Size],
  names: [Text],
  layouts: [Layout],
  extents: [Extent],
  kept: Board,
  from: Size,
  to: Size,
) {
  require names_ranks(chosen, ranks, names),
    ranks.size == extents.size,
    from < names.size,
    to < names.size
  require are_extents_of(extents, layouts), marks_kept(kept, names, layouts)
  claim can_move(ranks, extents, kept, from, to)
    or is_kept_beside(chosen, layouts, names[to], names[from])
}

proof fn listed_are_few(
  chosen: [Text],
  names: [Text],
  unkept: [Size],
  keepers: Map<Text, List<Size>>,
  layouts: [Layout],
) {
  require are_keepers(keepers, layouts), are_unkept(unkept, names, keepers)
  require every name in chosen { names.has(name) }
  require unkept.is_empty() or any layout in layouts { layout.ids.size == unkept.size }
  claim are_few(chosen, layouts)

  spec pool = unkept.map(rank => names[rank])
  prove every name in chosen { is_kept(layouts, name) or pool.has(name) }
  prove every some_names: List<Text> {
    if some_names.all_distinct(name => name) and every name in some_names { pool.has(name) } {
      some_names.size <= pool.size
    }
  } by {
    pigeonhole(some_names, name => name, pool)
  }
}

proof fn unkept_are_safe(
  proposed: [Size],
  slots: [Size],
  unkept: [Size],
  names: [Text],
  keepers: Map<Text, List<Size>>,
  layouts: [Layout],
  extents: [Extent],
  kept: Board,
) {
  require are_keepers(keepers, layouts),
    are_unkept(unkept, names, keepers),
    marks_kept(kept, names, layouts)
  require are_extents_of(extents, layouts), slots.size == extents.size, proposed.size == slots.size
  require every layout in layouts { separates(slots, layout) }
  require every id, slot in slots { slot < unkept.size and proposed[id] == unkept[slot] }
  claim is_safe(proposed, extents, kept)
}
