// Chooses a name for each variable.

import ./alphabet { Alphabet }
import ./board { Board }
import ./layout { Extent, Layout, are_extents_of }
import ./placement { place }
import ./ranking { promote_busier, rank_slots }

// Returns the new name of each variable, by its id.
//
// Placing the variables leaves none with a longer name than it needs, but can leave a busy name
// behind an idle one. Exchanging those can free a shorter name for some variable, so the two take
// turns until there's nothing to exchange. That ends, since each round makes the output shorter.
pub fn choose_names(
  layouts: [Layout],
  extents: [Extent],
  alphabet: Alphabet,
  reserved: [Text],
) -> List<Text> {
  proved require are_extents_of(extents, layouts)
  claim every layout in layouts { is_unambiguous(result, layout) }
  claim every name in result { alphabet.can_spell(name) and not reserved.has(name) }

  keepers = scopes_by_kept_name(layouts)
  most_crowded = layouts.map(layout => layout.ids.size).max() else 0
  names = list_names(alphabet, reserved, keepers, most_crowded)
  kept = mark_kept(names, keepers, layouts.size)

  var proposed = rank_slots(layouts, extents)
  loop {
    ranks = place(proposed, extents, copy kept)
    proposed =
      promote_busier(ranks, extents, names, copy kept) else return ranks.map(rank => names[rank])
  }
}

fn scopes_by_kept_name(layouts: [Layout]) -> Map<Text, List<Size>> {
  claim are_keepers(result, layouts)

  var keepers = Map<Text, List<Size>>()
  for at, layout in layouts {
    for name in layout.kept {
      invariant every other: Text {
        every scope: Size {
          is_keeper(keepers, other, scope)
            == (scope <= at
              and layouts[scope].kept.has(other)
              and (scope < at or not _rest.has(other)))
        }
      }

      keepers.get_or_insert(name, []).push(at)
    }
  }

  keepers
}

// Lists the alphabet's names that aren't reserved, shortest first, until there's one for each slot
// that no scope keeps. No variable has to look further than its slot's.
fn list_names(
  alphabet: Alphabet,
  reserved: [Text],
  keepers: Map<Text, List<Size>>,
  slot_count: Size,
) -> List<Text> {
  claim are_distinct(result)
  claim every name in result { alphabet.can_spell(name) and not reserved.has(name) }

  var names = List<Text>(), unavailable = Set.of(reserved), position: Size = 0, unkept = 0
  while unkept < slot_count {
    invariant every word in reserved { unavailable.has(word) }
    invariant every listed in names { unavailable.has(listed) and not reserved.has(listed) }
    invariant every listed in names { alphabet.can_spell(listed) }

    name = alphabet.name_at(position)
    position += 1
    if not unavailable.add(name) { continue }
    if not keepers.has(name) { unkept += 1 }
    names.push(name)
  }

  names
}

fn mark_kept(names: [Text], keepers: Map<Text, List<Size>>, scope_count: Size) -> Board {
  proved require every name: Text {
    every scope: Size {
      if is_keeper(keepers, name, scope) { scope < scope_count }
    }
  }

  claim result.scope_count() == scope_count
  claim every scope: Size {
    every rank: Size {
      result.holds(scope, rank) == (rank < names.size and is_keeper(keepers, names[rank], scope))
    }
  }

  var board = Board(scope_count)
  for rank, name in names {
    invariant board.scope_count() == scope_count
    invariant every scope: Size {
      every done: Size {
        board.holds(scope, done) == (done < rank and is_keeper(keepers, names[done], scope))
      }
    }

    scopes = keepers.get(name) else continue
    board.add_to_all(scopes, rank)
  }

  board
}

spec fn is_keeper(keepers: Map<Text, List<Size>>, name: Text, scope: Size) -> Bool {
  keepers.get(name) is some(scopes) and scopes.has(scope)
}

spec fn are_keepers(keepers: Map<Text, List<Size>>, layouts: [Layout]) -> Bool {
  every name: Text {
    every scope: Size {
      is_keeper(keepers, name, scope) == (scope < layouts.size and layouts[scope].kept.has(name))
    }
  }
}

spec fn are_distinct(names: [Text]) -> Bool {
  every one in 0..names.size {
    every other in 0..names.size {
      if names[one] == names[other] { one == other }
    }
  }
}

// No two of a scope's variables have the same name, and none is named like something that it keeps.
pub spec fn is_unambiguous(chosen: [Text], layout: Layout) -> Bool {
  every one: Text {
    if layout.ids.get(one) is some(id) {
      id < chosen.size and not layout.kept.has(chosen[id]) and every other: Text {
        if layout.ids.get(other) is some(other_id) and chosen.get(other_id) == chosen[id] {
          other_id == id
        }
      }
    }
  }
}
