// Gathers the variables that share a rank, so that the rank can be weighed and changed for them
// all.

part proofs/grouping

import ./layout { Extent }
import ./needs { Count }
import ./totals { add_to }

// The variables that share a rank, and how often they're written in all.
pub data Group { rank: Size, ids: List<Size> = [], total: Count = 0 }

// Returns a group for every rank up to the last that's in use. Equally busy ones stay in order of
// rank, or they'd exchange names forever.
pub fn busiest_groups(ranks: [Size], extents: [Extent]) -> List<Group> {
  proved require ranks.size == extents.size
  claim are_groups_of(result, ranks, extents) and are_busiest_first(result)
  claim every rank in 0..result.size {
    any group in result { group.rank == rank }
  }

  claim result.is_empty() or ranks.has(result.size - 1)

  var groups = List<Group>()
  for id, rank in ranks {
    invariant are_below(ranks[..id], groups.size)
      and (groups.is_empty() or ranks.has(groups.size - 1))

    while groups.size <= rank {
      invariant every at, group in groups { group.rank == at and group.is_of(ranks[..id], extents) }

      groups.push(Group { rank: groups.size })
    }

    groups[rank].ids.push(id)
    add_to(edit groups[rank].total, extents[id].count)
  }

  groups.sort_by_int(group => -group.total)
  groups
}

pub fn ranks_by_id(groups: [Group], variable_count: Size) -> List<Size> {
  proved require every group in groups { are_below(group.ids, variable_count) }
  claim result.size == variable_count
  claim every id, rank in result {
    if any group in groups { group.ids.has(id) } {
      any group in groups { group.ids.has(id) and group.rank == rank }
    }
  }

  var ranks = List.filled(variable_count, Size(0))
  for group in groups {
    for id in group.ids { ranks[id] = group.rank }
  }

  ranks
}
