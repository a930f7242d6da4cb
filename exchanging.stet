// Lets busy names change places with shorter ones that are less busy. The new ranks are only the
// next proposal, so no mistake here can change what a name means.

part proofs/exchanging

import ./board { Board }
import ./grouping { Group, are_below, are_groups_of, busiest_groups, ranks_by_id, total_at }
import ./layout { Extent }
import ./obstacles { Obstacles, fits }
import ./placement { is_safe, lies_on }

// Lets each group, busiest first, exchange its name for the first shorter one of a less busy group,
// if no kept name is in the way of either. Returns the new ranks, or none if no group could.
pub fn promote_busier(
  ranks: [Size],
  extents: [Extent],
  names: [Text],
  keepers: Map<Text, List<Size>>,
  take kept: Board,
) -> List<Size>? {
  proved require lies_on(extents, kept) and is_safe(ranks, extents, kept)
  proved require are_shortest_first(names) and are_below(ranks, names.size)
  proved require are_marked(keepers, names, kept)
  claim if result is some(promoted) {
    is_safe(promoted, extents, old kept)
      and are_below(promoted, names.size)
      and weight(promoted, extents) < weight(ranks, extents)
  } else {
    is_ranked(ranks, extents, names, old kept)
  }

  lengths = names.map(name => name.char_count())
  var groups = busiest_groups(ranks, extents), holders = find_holders(groups)
  spec at_first = groups
  spec var current = ranks
  var obstacles = Obstacles.new(kept, groups, extents), has_changed = false
  for busy in 0..groups.size {
    invariant are_groups_of(groups, current, extents) and are_holders(holders, groups)
    invariant is_safe(current, extents, old kept)
    invariant identical(obstacles.kept, old kept)
    invariant every rank: Size {
      obstacles.is_settled(rank) == (rank < holders.size and holders[rank] < busy)
    }

    invariant if has_changed {
      weight(current, extents) < weight(ranks, extents)
    } else {
      current == ranks and identical(groups, at_first)
    }

    invariant has_changed or obstacles.has_shadows_of(at_first, extents)
    invariant has_changed or every done in 0..busy {
      is_stuck(ranks, extents, names, old kept, at_first[done].rank)
    }

    long = groups[busy].rank
    kept_in: [Size] = keepers.get(names[long]) else []
    spec before = obstacles
    found = find_exchange(groups[busy], groups, holders, extents, lengths, kept_in, edit obstacles)
    if found is some(short) {
      idle = holders[short]
      prove can_move(current, extents, old kept, short, long)
        and can_move(current, extents, old kept, long, short)
      proof exchange_is_lighter(current, extents, short, long)
      spec current = exchanged(current, short, long)
      groups[busy].rank = short
      groups[idle].rank = long
      holders.swap(short, long)
      obstacles.cast_shadow(groups[idle], extents)
      has_changed = true
    } else if not has_changed {
      proof group_is_stuck(groups, holders, current, extents, names, kept_in, before, busy)
    }

    obstacles.settle(groups[busy].rank)
  }

  if not has_changed { return none }
  promoted = ranks_by_id(groups, extents.size)
  prove every id, rank in current { groups[holders[rank]].ids.has(id) and promoted[id] == rank }
  promoted
}

// Returns the first rank with a shorter name that isn't skipped, and whose group can change places
// with this one. `kept_in` has the scopes that keep this one's name.
fn find_exchange(
  group: Group,
  groups: [Group],
  holders: [Size],
  extents: [Extent],
  lengths: [Int],
  kept_in: [Size],
  edit obstacles: Obstacles,
) -> Size? {
  proved require lies_on(extents, obstacles.kept)
    and are_below(kept_in, obstacles.kept.scope_count())
  proved require are_holders(holders, groups) and group.rank < holders.size <= lengths.size
  proved require are_below(group.ids, extents.size)
  proved require every other in groups { are_below(other.ids, extents.size) }
  proved require every j in 0..lengths.size {
    every i in 0..j { lengths[i] <= lengths[j] }
  }

  claim obstacles.is_same_as(old obstacles)
  claim if result is some(short) {
    short < group.rank
      and may_exchange(group, groups[holders[short]], extents, kept_in, old obstacles)
  } else {
    every short in 0..group.rank {
      lengths[short] == lengths[group.rank]
        or not may_exchange(group, groups[holders[short]], extents, kept_in, old obstacles)
    }
  }

  search = obstacles.search_for(group, extents, kept_in)
  var short = obstacles.first_open(search)
  while short < group.rank and lengths[short] < lengths[group.rank] {
    invariant obstacles.is_same_as(old obstacles) and not (old obstacles).stops(search, short)
    invariant every passed in 0..min(short, group.rank) {
      not may_exchange(group, groups[holders[passed]], extents, kept_in, old obstacles)
    }

    decreases max(group.rank - short, 0)

    if obstacles.has_room(groups[holders[short]], group.rank, extents) { return short }
    short = obstacles.first_open(search, from: short + 1)
  }

  none
}

// Returns the position of the group that has each rank.
fn find_holders(groups: [Group]) -> List<Size> {
  proved require groups.all_distinct(group => group.rank)
    and every group in groups { group.rank < groups.size }
  proved require every rank in 0..groups.size {
    any group in groups { group.rank == rank }
  }

  claim are_holders(result, groups)

  var holders = List.filled(groups.size, Size(0))
  for at, group in groups { holders[group.rank] = at }

  holders
}
