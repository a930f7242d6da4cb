// Chooses a name for each variable.

import ./alphabet { Alphabet }
import ./board { Board }
import ./layout { Extent, Layout, is_listed }
import ./ranking { promote_busier, rank_slots }

// Returns the new name of each variable, by its id.
//
// Placing the variables leaves none with a longer name than it needs, but can leave a busy name
// behind an idle one. Exchanging those can free a shorter name for some variable, so the two take
// turns until there's nothing to exchange. That ends, since each round makes the output shorter.
pub fn choose_names(
  layouts: [Layout],
  extents: [Extent],
  alphabet: Alphabet,
  reserved: [Text],
) -> List<Text> {
  proved require every at, layout in layouts { is_listed(extents, at, layout) }
  claim every layout in layouts { is_unambiguous(result, layout) }
  claim every name in result { alphabet.can_spell(name) and not reserved.has(name) }

  keepers = scopes_by_kept_name(layouts)
  most_crowded = layouts.map(layout => layout.ids.size).max() else 0
  names = list_names(alphabet, reserved, keepers, most_crowded)
  kept = mark_kept(names, keepers, layouts.size)

  var proposed = rank_slots(layouts, extents)
  loop {
    ranks = place(proposed, extents, copy kept)
    proposed =
      promote_busier(ranks, extents, names, copy kept) else return ranks.map(rank => names[rank])
  }
}

fn scopes_by_kept_name(layouts: [Layout]) -> Map<Text, List<Size>> {
  claim every at, layout in layouts {
    every name: Text {
      if layout.kept.has(name) { result.get(name) is some(scopes) and scopes.has(at) }
    }
  }

  var keepers = Map<Text, List<Size>>()
  for at, layout in layouts {
    for name in layout.kept { keepers.get_or_insert(name, []).push(at) }
  }

  keepers
}

// Lists the alphabet's names that aren't reserved, shortest first, until there's one for each slot
// that no scope keeps. No variable has to look further than its slot's.
fn list_names(
  alphabet: Alphabet,
  reserved: [Text],
  keepers: Map<Text, List<Size>>,
  slot_count: Size,
) -> List<Text> {
  claim are_distinct(result)
  claim every name in result { alphabet.can_spell(name) and not reserved.has(name) }

  var names = List<Text>(), unavailable = Set.of(reserved), position: Size = 0, unkept = 0
  while unkept < slot_count {
    invariant every word in reserved { unavailable.has(word) }
    invariant every listed in names { unavailable.has(listed) and not reserved.has(listed) }
    invariant every listed in names { alphabet.can_spell(listed) }

    name = alphabet.name_at(position)
    position += 1
    if not unavailable.add(name) { continue }
    if not keepers.has(name) { unkept += 1 }
    names.push(name)
  }

  names
}

fn mark_kept(names: [Text], keepers: Map<Text, List<Size>>, scope_count: Size) -> Board {
  claim every rank, name in names {
    if keepers.get(name) is some(scopes) {
      every scope in scopes { result.holds(scope, rank) }
    }
  }

  var board = Board(scope_count)
  for rank, name in names {
    for scope in keepers.get(name) else [] { board.add(scope, rank) }
  }

  board
}

// Gives each variable the first rank that's free in all of its scopes. They choose in the order of
// their proposed ranks, so if those are safe, none ends up with a later one.
fn place(proposed: [Size], extents: [Extent], take board: Board) -> List<Size> {
  claim result.size == extents.size
  claim every id in 0..extents.size {
    every scope in extents[id].scopes { not (old board).holds(scope, result[id]) }
  }

  claim every one in 0..extents.size {
    every other in 0..extents.size { are_apart(result, extents, one, other) }
  }

  var order: List<Size> = List.filled_by(extents.size, id => id)
  order.sort_by_int(id => proposed[id])

  var ranks = List.filled(extents.size, Size(0))
  for at, id in order {
    invariant ranks.size == extents.size and board.grew_from(old board)
    invariant every done in order[..at] {
      done < extents.size and every scope in extents[done].scopes {
        board.holds(scope, ranks[done]) and not (old board).holds(scope, ranks[done])
      }
    }

    invariant every one in order[..at] {
      every other in order[..at] { are_apart(ranks, extents, one, other) }
    }

    ranks[id] = board.take_first_free(extents[id].scopes)
  }

  ranks
}

spec fn are_distinct(names: [Text]) -> Bool {
  every one in 0..names.size {
    every other in 0..names.size {
      if names[one] == names[other] { one == other }
    }
  }
}

// Two variables have different ranks if any scope needs them both.
spec fn are_apart(ranks: [Size], extents: [Extent], one: Size, other: Size) -> Bool {
  require one < ranks.size, other < ranks.size, ranks.size == extents.size

  one == other
    or ranks[one] != ranks[other]
    or every scope in extents[one].scopes { not extents[other].scopes.has(scope) }
}

// No two of a scope's variables have the same name, and none is named like something that it keeps.
pub spec fn is_unambiguous(chosen: [Text], layout: Layout) -> Bool {
  every one: Text {
    if layout.ids.get(one) is some(id) {
      id < chosen.size and not layout.kept.has(chosen[id]) and every other: Text {
        if layout.ids.get(other) is some(other_id) and chosen.get(other_id) == chosen[id] {
          other_id == id
        }
      }
    }
  }
}
