// Chooses a name for each variable.

part proofs/naming

import ./alphabet { Alphabet, names_are_ordered }
import ./board { Board }
import ./exchanging {
  are_shortest_first, can_move, is_ranked, is_stuck, lower_is_lighter, promote_busier, weight,
}
import ./grouping { are_below, total_at }
import ./layout { Extent, Layout, are_extents_of, are_nested, are_numbered, most_variables }
import ./placement { is_packed, is_safe, overlap, place }
import ./proposing { rank_slots, separates }

// Returns the new name of each variable, by its id.
//
// Placing the variables leaves none with a longer name than it needs, but can leave a busy name
// behind an idle one. Exchanging those can free a shorter name for some variable, so the two take
// turns until there's nothing to exchange. That ends, since each round lowers the ranks' weight.
pub fn choose_names(
  layouts: [Layout],
  extents: [Extent],
  alphabet: Alphabet,
  reserved: [Text],
) -> List<Text> {
  proved require are_numbered(layouts) and are_nested(layouts) and are_extents_of(extents, layouts)
  claim result.size == extents.size
  claim every layout in layouts { is_unambiguous(result, layout) }
  claim every name in result { alphabet.can_spell(name) and not reserved.has(name) }
  claim are_shortest(result, layouts, alphabet, reserved)
  claim are_ranked(result, layouts, extents, alphabet, reserved)
  claim are_few(result, layouts)

  keepers = scopes_by_kept_name(layouts)
  (names, unkept) = list_names(alphabet, reserved, keepers, most_variables(layouts))
  kept = mark_kept(names, keepers, layouts.size)

  // No scope keeps any of these names, so the first proposal is safe.
  slots = rank_slots(layouts, extents)
  var proposed = slots.map(slot => unkept[slot])
  proof unkept_are_safe(proposed, slots, unkept, names, keepers, layouts, extents, kept)
  loop {
    // Placing from a safe proposal raises no rank, and an exchange is safe and lowers the weight.
    invariant is_safe(proposed, extents, kept) and are_below(proposed, names.size)
    decreases weight(proposed, extents)

    ranks = place(proposed, extents, copy kept)
    proof lower_is_lighter(ranks, proposed, extents)
    proposed = promote_busier(ranks, extents, names, keepers, copy kept) else {
      chosen = ranks.map(rank => names[rank])
      proof packed_is_shortest(chosen, ranks, names, layouts, extents, kept, alphabet, reserved)
      proof stuck_is_ranked(chosen, ranks, names, layouts, extents, kept, alphabet, reserved)
      proof listed_are_few(chosen, names, unkept, keepers, layouts)
      return chosen
    }
  }
}

fn scopes_by_kept_name(layouts: [Layout]) -> Map<Text, List<Size>> {
  claim are_keepers(result, layouts)

  var keepers = Map<Text, List<Size>>()
  for at, layout in layouts {
    for name in layout.kept {
      invariant every other: Text {
        every scope: Size {
          is_keeper(keepers, other, scope)
            == (scope <= at
              and layouts[scope].kept.has(other)
              and (scope < at or not _rest.has(other)))
        }
      }

      keepers.get_or_insert(name, []).push(at)
    }
  }

  keepers
}

// Lists the alphabet's names that aren't reserved, shortest first, until there's one for each slot
// that no scope keeps. It also returns the ranks of those. No variable has to look any further.
fn list_names(
  alphabet: Alphabet,
  reserved: [Text],
  keepers: Map<Text, List<Size>>,
  slot_count: Size,
) -> (List<Text>, List<Size>) {
  claim are_first_names(result.0, alphabet, reserved)
  claim result.1.size == slot_count and are_unkept(result.1, result.0, keepers)

  words = Set.of(reserved)
  spec in_the_way = reserved + keepers.keys()
  var names = List<Text>(), unkept = List<Size>(), position: Size = 0
  while unkept.size < slot_count {
    // No allowed name has been passed over.
    invariant are_names_before(names, alphabet, reserved, position)
    decreases (
      slot_count - unkept.size,
      in_the_way.count(word => alphabet.position_of(word) >= position),
    )

    name = alphabet.name_at(position)
    proof position_is_unique(alphabet, name)
    proof passing_makes_progress(in_the_way, alphabet, position)
    position += 1
    if words.has(name) { continue }
    if not keepers.has(name) { unkept.push(names.size) }
    names.push(name)
  }

  proof names_are_first(names, alphabet, reserved, position)
  (names, unkept)
}

fn mark_kept(names: [Text], keepers: Map<Text, List<Size>>, scope_count: Size) -> Board {
  proved require every name: Text {
    every scope: Size {
      if is_keeper(keepers, name, scope) { scope < scope_count }
    }
  }

  claim result.scope_count() == scope_count
  claim every scope: Size {
    every rank: Size {
      result.holds(scope, rank) == (rank < names.size and is_keeper(keepers, names[rank], scope))
    }
  }

  var board = Board(scope_count)
  for rank, name in names {
    scopes = keepers.get(name) else continue
    board.add_to_all(scopes, rank)
  }

  board
}
