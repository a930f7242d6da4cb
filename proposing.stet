// Proposes a first rank for each variable, so that the names that are written most are the
// shortest. A proposal only decides who chooses first, so no mistake here can change what a name
// means.

part proofs/proposing

import ./grouping { are_below, busiest_groups, ranks_by_id }
import ./layout { Extent, Layout, are_nested, are_numbered, id_count, most_variables }

// Makes a first proposal, which ignores kept names: the busiest slot gets the first rank.
pub fn rank_slots(layouts: [Layout], extents: [Extent]) -> List<Size> {
  proved require are_numbered(layouts) and are_nested(layouts) and extents.size == id_count(layouts)
  claim are_slots_of(result, layouts)

  slots = find_slots(layouts)
  var groups = busiest_groups(slots, extents)
  spec by_slot = groups
  for rank in 0..groups.size {
    invariant groups.size == by_slot.size and every at, group in groups {
      group.ids == by_slot[at].ids and (at >= rank or group.rank == at)
    }

    groups[rank].rank = rank
  }

  ranks = ranks_by_id(groups, extents.size)
  prove every id, slot in slots {
    by_slot.find_where(group => group.rank == slot) is some(at) and groups[at].ids.has(id)
  }

  prove every id, rank in ranks { rank < groups.size and by_slot[rank].rank == slots[id] }
  ranks
}

// Returns each variable's slot, which it shares only with unrelated ones. Going from the outside
// in, and always taking the lowest free slot, uses no more slots than the most crowded scope needs.
fn find_slots(layouts: [Layout]) -> List<Size> {
  proved require are_numbered(layouts) and are_nested(layouts)
  claim are_slots_of(result, layouts)

  var slots = List<Size>(), last_taken_in = List<Size?>()
  for at, layout in layouts {
    invariant slots.size == id_count(layouts[..at]) and are_below(slots, last_taken_in.size)
    invariant last_taken_in.size <= most_variables(layouts)
    invariant every last in last_taken_in { last is not some(scope) or scope < at }
    invariant every i in 0..at { separates(slots, layouts[i]) }

    last_taken_in.grow_to(layout.ids.size, none)
    spec slot_count = last_taken_in.size
    prove last_taken_in.count(last => last == at) == 0
    for _, id in layout.ids {
      invariant last_taken_in.size == slot_count
      invariant every last in last_taken_in { last is not some(scope) or scope <= at }
      invariant every name: Text {
        if layout.ids.get(name) is some(done) and done < layout.first_id and not _rest.has(name) {
          last_taken_in[slots[done]] == at
        }
      }

      invariant last_taken_in.count(last => last == at)
          + _rest.entry_list().count(entry => entry.value < layout.first_id)
        <= layout.ids.size - (layout.end_id - layout.first_id)

      if id < layout.first_id { last_taken_in[slots[id]] = at }
    }

    var slot: Size = 0
    for id in layout.first_id..layout.end_id {
      invariant slots.size == id
        and last_taken_in.size == slot_count
        and are_below(slots, slot_count)
      invariant every last in last_taken_in { last is not some(scope) or scope <= at }
      invariant every i in 0..=at { separates(slots, layouts[i]) }
      invariant every name: Text {
        if layout.ids.get(name) is some(done) and done < id { last_taken_in[slots[done]] == at }
      }

      invariant last_taken_in.count(last => last == at) <= layout.ids.size - (layout.end_id - id)
      invariant slot <= slot_count and every lower in 0..slot { last_taken_in[lower] == at }

      while last_taken_in[slot] == at {
        invariant slot < slot_count and every lower in 0..slot { last_taken_in[lower] == at }

        slot += 1
      }

      slots.push(slot)
      last_taken_in[slot] = at
    }
  }

  slots
}
