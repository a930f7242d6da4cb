// Lets busy names change places with shorter ones that are less busy. The new ranks are only the
// next proposal, so no mistake here can change what a name means.

part proofs/exchanging

import ./board { Board }
import ./grouping { Group, are_below, are_groups_of, busiest_groups, ranks_by_id, total_at }
import ./layout { Extent }
import ./placement { is_safe, lies_on }

// Lets each group, busiest first, exchange its name for the first shorter one of a less busy group,
// if no kept name is in the way of either. Returns the new ranks, or none if no group could.
pub fn promote_busier(
  ranks: [Size],
  extents: [Extent],
  names: [Text],
  keepers: Map<Text, List<Size>>,
  take kept: Board,
) -> List<Size>? {
  proved require lies_on(extents, kept) and is_safe(ranks, extents, kept)
  proved require are_shortest_first(names) and are_below(ranks, names.size)
  proved require are_marked(keepers, names, kept)
  claim if result is some(promoted) {
    is_safe(promoted, extents, old kept)
      and are_below(promoted, names.size)
      and weight(promoted, extents) < weight(ranks, extents)
  } else {
    is_ranked(ranks, extents, names, old kept)
  }

  lengths = names.map(name => name.char_count())
  var groups = busiest_groups(ranks, extents), holders = find_holders(groups)
  spec at_first = groups
  spec var current = ranks

  // An extra scope has the ranks of the groups that have had their turn, so searches skip those.
  settled = kept.add_scope()
  first_shadow = settled + 1
  add_shadows(edit kept, groups, extents, first_shadow)
  var has_changed = false
  for busy in 0..groups.size {
    invariant are_groups_of(groups, current, extents) and are_holders(holders, groups)
    invariant is_safe(current, extents, old kept)
    invariant kept.scope_count() == 2 * first_shadow and blocks_alike(extents, kept, old kept)
    invariant every rank: Size {
      kept.holds(settled, rank) == (rank < holders.size and holders[rank] < busy)
    }

    invariant if has_changed {
      weight(current, extents) < weight(ranks, extents)
    } else {
      current == ranks and identical(groups, at_first)
    }

    invariant has_changed or are_shadows(kept, first_shadow, at_first, extents)
    invariant has_changed or every done in 0..busy {
      is_stuck(ranks, extents, names, old kept, at_first[done].rank)
    }

    long = groups[busy].rank
    skipped = [settled] + shadows_of_keepers(keepers, names[long], first_shadow)
    spec board = kept
    found = find_exchange(groups[busy], groups, holders, extents, lengths, skipped, edit kept)
    if found is some(short) {
      idle = holders[short]
      prove can_move(current, extents, old kept, short, long)
        and can_move(current, extents, old kept, long, short)
      proof exchange_is_lighter(current, extents, short, long)
      spec current = exchanged(current, short, long)
      groups[busy].rank = short
      groups[idle].rank = long
      holders.swap(short, long)
      cast_shadow(groups[idle], extents, first_shadow, edit kept)
      has_changed = true
    } else if not has_changed {
      proof group_is_stuck(
        groups,
        holders,
        current,
        extents,
        names,
        skipped,
        settled,
        board,
        old kept,
        busy,
      )
    }

    kept.add(settled, groups[busy].rank)
  }

  if not has_changed { return none }
  promoted = ranks_by_id(groups, extents.size)
  prove every id, rank in current { groups[holders[rank]].ids.has(id) and promoted[id] == rank }
  promoted
}

// Gives each scope a shadow, which has the ranks of its variables. None of those can be exchanged
// for a name that the scope keeps, so a search skips them all at once.
//
// A group that moves leaves its old rank in the shadows, which can hide an exchange. The next round
// finds that, since a round in which anything moved is never the last.
fn add_shadows(edit kept: Board, groups: [Group], extents: [Extent], first_shadow: Size) {
  proved require kept.scope_count() == first_shadow and lies_below(extents, first_shadow)
  proved require every group in groups { are_below(group.ids, extents.size) }
  claim kept.scope_count() == 2 * first_shadow and is_same_below(kept, old kept, first_shadow)
  claim are_shadows(kept, first_shadow, groups, extents)

  for added in 0..first_shadow {
    invariant kept.scope_count() == first_shadow + added and kept.holds_same_as(old kept)

    _ = kept.add_scope()
  }

  for group in groups { cast_shadow(group, extents, first_shadow, edit kept) }
}

fn cast_shadow(group: Group, extents: [Extent], first_shadow: Size, edit kept: Board) {
  proved require kept.scope_count() == 2 * first_shadow and lies_below(extents, first_shadow)
  proved require are_below(group.ids, extents.size)
  claim has_cast(group, kept, old kept, first_shadow, extents)

  for id in group.ids {
    invariant has_cast(group, kept, old kept, first_shadow, extents)

    for scope in extents[id].scopes {
      // No search asks about a scope that keeps nothing.
      if not kept.is_unused(scope) { kept.add(first_shadow + scope, group.rank) }
    }
  }
}

fn shadows_of_keepers(keepers: Map<Text, List<Size>>, name: Str, first_shadow: Size) -> List<Size> {
  proved require first_shadow <= Size.largest() / 2
  proved require if keepers.get(name) is some(scopes) { are_below(scopes, first_shadow) }
  claim every shadow in result {
    first_shadow <= shadow < 2 * first_shadow
      and keepers.get(name) is some(scopes)
      and scopes.has(shadow - first_shadow)
  }

  scopes = keepers.get(name) else return []
  scopes.map(scope => Size(first_shadow + scope))
}

// Returns the first rank with a shorter name that none of the skipped scopes has, and whose group
// can change places with this one.
fn find_exchange(
  group: Group,
  groups: [Group],
  holders: [Size],
  extents: [Extent],
  lengths: [Int],
  skipped: [Size],
  edit kept: Board,
) -> Size? {
  proved require lies_on(extents, kept) and are_below(skipped, kept.scope_count())
  proved require are_holders(holders, groups) and group.rank < holders.size <= lengths.size
  proved require are_below(group.ids, extents.size)
  proved require every other in groups { are_below(other.ids, extents.size) }
  proved require every j in 0..lengths.size {
    every i in 0..j { lengths[i] <= lengths[j] }
  }

  claim kept.holds_same_as(old kept) and kept.scope_count() == (old kept).scope_count()
  claim if result is some(short) {
    short < group.rank and may_exchange(group, groups[holders[short]], extents, skipped, old kept)
  } else {
    every short in 0..group.rank {
      lengths[short] == lengths[group.rank]
        or not may_exchange(group, groups[holders[short]], extents, skipped, old kept)
    }
  }

  var scopes = copy skipped
  for id in group.ids { scopes.extend(extents[id].scopes) }

  prove every rank: Size {
    kept.blocks(scopes, rank)
      == (kept.blocks(skipped, rank) or not fits(group, rank, extents, kept))
  }

  var short = kept.first_free(scopes)
  while short < group.rank and lengths[short] < lengths[group.rank] {
    invariant kept.holds_same_as(old kept) and kept.scope_count() == (old kept).scope_count()
    invariant not (old kept).blocks(scopes, short)
    invariant every passed in 0..min(short, group.rank) {
      not may_exchange(group, groups[holders[passed]], extents, skipped, old kept)
    }

    decreases max(group.rank - short, 0)

    if can_take(groups[holders[short]], group.rank, extents, kept) { return short }
    short = kept.first_free(scopes, from: short + 1)
  }

  none
}

fn can_take(group: Group, rank: Size, extents: [Extent], kept: Board) -> Bool {
  proved require lies_on(extents, kept) and are_below(group.ids, extents.size)
  claim result == fits(group, rank, extents, kept)

  group.ids.all(id => extents[id].scopes.all(scope => not kept.has(scope, rank)))
}

// Returns the position of the group that has each rank.
fn find_holders(groups: [Group]) -> List<Size> {
  proved require groups.all_distinct(group => group.rank)
    and every group in groups { group.rank < groups.size }
  proved require every rank in 0..groups.size {
    any group in groups { group.rank == rank }
  }

  claim are_holders(result, groups)

  var holders = List.filled(groups.size, Size(0))
  for at, group in groups { holders[group.rank] = at }

  holders
}
