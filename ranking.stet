// Proposes a rank for each variable, so that the names that are written most are the shortest. A
// proposal only decides who chooses first, so no mistake here can change what a name means.

part proofs/ranking

import ./board { Board }
import ./layout { Extent, Layout, are_nested, are_numbered, id_count, most_variables }
import ./needs { Count, add_count }
import ./placement { is_safe, lies_on }

// The variables that share a rank, and how often they're written in all.
data Group { rank: Size, ids: List<Size> = [], total: Count = 0 }

// Makes a first proposal, which ignores kept names: the busiest slot gets the first rank.
pub fn rank_slots(layouts: [Layout], extents: [Extent]) -> List<Size> {
  proved require are_numbered(layouts) and are_nested(layouts) and extents.size == id_count(layouts)
  claim are_slots_of(result, layouts)

  slots = find_slots(layouts)
  var groups = busiest_groups(slots, extents)
  spec by_slot = groups
  for rank in 0..groups.size {
    invariant groups.size == by_slot.size and every at, group in groups {
      group.ids == by_slot[at].ids and (at >= rank or group.rank == at)
    }

    groups[rank].rank = rank
  }

  ranks = ranks_by_id(groups, extents.size)
  prove every id, slot in slots {
    by_slot.find_where(group => group.rank == slot) is some(at) and groups[at].ids.has(id)
  }

  prove every id, rank in ranks { rank < groups.size and by_slot[rank].rank == slots[id] }
  ranks
}

// Returns each variable's slot, which it shares only with unrelated ones. Going from the outside
// in, and always taking the lowest free slot, uses no more slots than the most crowded scope needs.
fn find_slots(layouts: [Layout]) -> List<Size> {
  proved require are_numbered(layouts) and are_nested(layouts)
  claim are_slots_of(result, layouts)

  var slots = List<Size>(), last_taken_in = List<Size?>()
  for at, layout in layouts {
    invariant slots.size == id_count(layouts[..at]) and are_below(slots, last_taken_in.size)
    invariant last_taken_in.size <= most_variables(layouts)
    invariant every last in last_taken_in { last is not some(scope) or scope < at }
    invariant every i in 0..at { separates(slots, layouts[i]) }

    last_taken_in.grow_to(layout.ids.size, none)
    spec slot_count = last_taken_in.size
    prove last_taken_in.count(last => last == at) == 0
    for _, id in layout.ids {
      invariant last_taken_in.size == slot_count
      invariant every last in last_taken_in { last is not some(scope) or scope <= at }
      invariant every name: Text {
        if layout.ids.get(name) is some(done) and done < layout.first_id and not _rest.has(name) {
          last_taken_in[slots[done]] == at
        }
      }

      invariant last_taken_in.count(last => last == at)
          + _rest.entry_list().count(entry => entry.value < layout.first_id)
        <= layout.ids.size - (layout.end_id - layout.first_id)

      if id < layout.first_id { last_taken_in[slots[id]] = at }
    }

    var slot: Size = 0
    for id in layout.first_id..layout.end_id {
      invariant slots.size == id
        and last_taken_in.size == slot_count
        and are_below(slots, slot_count)
      invariant every last in last_taken_in { last is not some(scope) or scope <= at }
      invariant every i in 0..=at { separates(slots, layouts[i]) }
      invariant every name: Text {
        if layout.ids.get(name) is some(done) and done < id { last_taken_in[slots[done]] == at }
      }

      invariant last_taken_in.count(last => last == at) <= layout.ids.size - (layout.end_id - id)
      invariant slot <= slot_count and every lower in 0..slot { last_taken_in[lower] == at }

      while last_taken_in[slot] == at {
        invariant slot < slot_count and every lower in 0..slot { last_taken_in[lower] == at }

        slot += 1
      }

      slots.push(slot)
      last_taken_in[slot] = at
    }
  }

  slots
}

// Lets each group, busiest first, exchange its name for the first shorter one of a less busy group,
// if no kept name is in the way of either. Returns the new ranks, or none if no group could.
pub fn promote_busier(
  ranks: [Size],
  extents: [Extent],
  names: [Text],
  keepers: Map<Text, List<Size>>,
  take kept: Board,
) -> List<Size>? {
  proved require lies_on(extents, kept) and is_safe(ranks, extents, kept)
  proved require are_shortest_first(names) and are_below(ranks, names.size)
  proved require are_marked(keepers, names, kept)
  claim if result is some(promoted) {
    is_safe(promoted, extents, old kept)
      and are_below(promoted, names.size)
      and weight(promoted, extents) < weight(ranks, extents)
  } else {
    is_ranked(ranks, extents, names, old kept)
  }

  lengths = names.map(name => name.char_count())
  var groups = busiest_groups(ranks, extents), holders = find_holders(groups)
  spec at_first = groups
  spec var current = ranks

  // An extra scope has the ranks of the groups that have had their turn, so searches skip those.
  settled = kept.add_scope()
  first_shadow = settled + 1
  add_shadows(edit kept, groups, extents, first_shadow)
  var has_changed = false
  for busy in 0..groups.size {
    invariant are_groups_of(groups, current, extents) and are_holders(holders, groups)
    invariant is_safe(current, extents, old kept)
    invariant kept.scope_count() == 2 * first_shadow and blocks_alike(extents, kept, old kept)
    invariant every rank: Size {
      kept.holds(settled, rank) == (rank < holders.size and holders[rank] < busy)
    }

    invariant if has_changed {
      weight(current, extents) < weight(ranks, extents)
    } else {
      current == ranks and identical(groups, at_first)
    }

    invariant has_changed or are_shadows(kept, first_shadow, at_first, extents)
    invariant has_changed or every done in 0..busy {
      is_stuck(ranks, extents, names, old kept, at_first[done].rank)
    }

    long = groups[busy].rank
    skipped = [settled] + shadows_of_keepers(keepers, names[long], first_shadow)
    spec board = kept
    found = groups[busy].find_exchange(groups, holders, extents, lengths, skipped, edit kept)
    if found is some(short) {
      idle = holders[short]
      prove can_move(current, extents, old kept, short, long)
        and can_move(current, extents, old kept, long, short)
      proof exchange_is_lighter(current, extents, short, long)
      spec current = exchanged(current, short, long)
      groups[busy].rank = short
      groups[idle].rank = long
      holders.swap(short, long)
      groups[idle].cast_shadow(extents, first_shadow, edit kept)
      has_changed = true
    } else if not has_changed {
      proof group_is_stuck(
        groups,
        holders,
        current,
        extents,
        names,
        skipped,
        settled,
        board,
        old kept,
        busy,
      )
    }

    kept.add(settled, groups[busy].rank)
  }

  if not has_changed { return none }
  promoted = ranks_by_id(groups, extents.size)
  prove every id, rank in current { groups[holders[rank]].ids.has(id) and promoted[id] == rank }
  promoted
}

// Gives each scope a shadow, which has the ranks of its variables. None of those can be exchanged
// for a name that the scope keeps, so a search skips them all at once.
//
// A group that moves leaves its old rank in the shadows, which can hide an exchange. The next round
// finds that, since a round in which anything moved is never the last.
fn add_shadows(edit kept: Board, groups: [Group], extents: [Extent], first_shadow: Size) {
  proved require kept.scope_count() == first_shadow and lies_below(extents, first_shadow)
  proved require every group in groups { are_below(group.ids, extents.size) }
  claim kept.scope_count() == 2 * first_shadow and is_same_below(kept, old kept, first_shadow)
  claim are_shadows(kept, first_shadow, groups, extents)

  for added in 0..first_shadow {
    invariant kept.scope_count() == first_shadow + added and kept.holds_same_as(old kept)

    _ = kept.add_scope()
  }

  for group in groups { group.cast_shadow(extents, first_shadow, edit kept) }
}

fn Group.cast_shadow(self, extents: [Extent], first_shadow: Size, edit kept: Board) {
  proved require kept.scope_count() == 2 * first_shadow and lies_below(extents, first_shadow)
  proved require are_below(@ids, extents.size)
  claim @has_cast(kept, old kept, first_shadow, extents)

  for id in @ids {
    invariant @has_cast(kept, old kept, first_shadow, extents)

    for scope in extents[id].scopes {
      // No search asks about a scope that keeps nothing.
      if not kept.is_unused(scope) { kept.add(first_shadow + scope, @rank) }
    }
  }
}

fn shadows_of_keepers(keepers: Map<Text, List<Size>>, name: Str, first_shadow: Size) -> List<Size> {
  proved require first_shadow <= Size.largest() / 2
  proved require if keepers.get(name) is some(scopes) { are_below(scopes, first_shadow) }
  claim every shadow in result {
    first_shadow <= shadow < 2 * first_shadow
      and keepers.get(name) is some(scopes)
      and scopes.has(shadow - first_shadow)
  }

  scopes = keepers.get(name) else return []
  scopes.map(scope => Size(first_shadow + scope))
}

// Returns the first rank with a shorter name that none of the skipped scopes has, and whose group
// can change places with this one.
fn Group.find_exchange(
  self,
  groups: [Group],
  holders: [Size],
  extents: [Extent],
  lengths: [Int],
  skipped: [Size],
  edit kept: Board,
) -> Size? {
  proved require lies_on(extents, kept) and are_below(skipped, kept.scope_count())
  proved require are_holders(holders, groups) and @rank < holders.size <= lengths.size
  proved require are_below(@ids, extents.size)
  proved require every group in groups { are_below(group.ids, extents.size) }
  proved require every j in 0..lengths.size {
    every i in 0..j { lengths[i] <= lengths[j] }
  }

  claim kept.holds_same_as(old kept) and kept.scope_count() == (old kept).scope_count()
  claim if result is some(short) {
    short < @rank and @may_exchange(groups[holders[short]], extents, skipped, old kept)
  } else {
    every short in 0..@rank {
      lengths[short] == lengths[@rank]
        or not @may_exchange(groups[holders[short]], extents, skipped, old kept)
    }
  }

  var scopes = copy skipped
  for id in @ids { scopes.extend(extents[id].scopes) }

  prove every rank: Size {
    kept.blocks(scopes, rank) == (kept.blocks(skipped, rank) or not @fits(rank, extents, kept))
  }

  var short = kept.first_free(scopes)
  while short < @rank and lengths[short] < lengths[@rank] {
    invariant kept.holds_same_as(old kept) and kept.scope_count() == (old kept).scope_count()
    invariant not (old kept).blocks(scopes, short)
    invariant every passed in 0..min(short, @rank) {
      not @may_exchange(groups[holders[passed]], extents, skipped, old kept)
    }

    decreases max(@rank - short, 0)

    if groups[holders[short]].can_take(@rank, extents, kept) { return short }
    short = kept.first_free(scopes, from: short + 1)
  }

  none
}

fn Group.can_take(self, rank: Size, extents: [Extent], kept: Board) -> Bool {
  proved require lies_on(extents, kept) and are_below(@ids, extents.size)
  claim result == @fits(rank, extents, kept)

  @ids.all(id => extents[id].scopes.all(scope => not kept.has(scope, rank)))
}

// Returns a group for every rank up to the last that's in use. Equally busy ones stay in order of
// rank, or they'd exchange names forever.
fn busiest_groups(ranks: [Size], extents: [Extent]) -> List<Group> {
  proved require ranks.size == extents.size
  claim are_groups_of(result, ranks, extents) and are_busiest_first(result)
  claim every rank in 0..result.size {
    any group in result { group.rank == rank }
  }

  claim result.is_empty() or ranks.has(result.size - 1)

  var groups = List<Group>()
  for id, rank in ranks {
    invariant are_below(ranks[..id], groups.size)
      and (groups.is_empty() or ranks.has(groups.size - 1))

    while groups.size <= rank {
      invariant every at, group in groups { group.rank == at and group.is_of(ranks[..id], extents) }

      groups.push(Group { rank: groups.size })
    }

    groups[rank].ids.push(id)
    add_count(edit groups[rank].total, extents[id].count)
  }

  groups.sort_by_int(group => -group.total)
  groups
}

// Returns the position of the group that has each rank.
fn find_holders(groups: [Group]) -> List<Size> {
  proved require groups.all_distinct(group => group.rank)
    and every group in groups { group.rank < groups.size }
  proved require every rank in 0..groups.size {
    any group in groups { group.rank == rank }
  }

  claim are_holders(result, groups)

  var holders = List.filled(groups.size, Size(0))
  for at, group in groups { holders[group.rank] = at }

  holders
}

fn ranks_by_id(groups: [Group], variable_count: Size) -> List<Size> {
  proved require every group in groups { are_below(group.ids, variable_count) }
  claim result.size == variable_count
  claim every id, rank in result {
    if any group in groups { group.ids.has(id) } {
      any group in groups { group.ids.has(id) and group.rank == rank }
    }
  }

  var ranks = List.filled(variable_count, Size(0))
  for group in groups {
    for id in group.ids { ranks[id] = group.rank }
  }

  ranks
}

// How often the variables of one rank are written in all.
pub spec fn total_at(ranks: [Size], extents: [Extent], rank: Int) -> Int {
  require ranks.size <= extents.size

  last = ranks.last() else return 0
  total_at(ranks[..ranks.size - 1], extents, rank)
    + if last == rank { extents[ranks.size - 1].count } else { 0 }
}

// Adds up the rank of every name that's written. Each round lowers this, so the rounds end.
pub spec fn weight(ranks: [Size], extents: [Extent]) -> Int {
  require ranks.size <= extents.size

  claim result >= 0

  last = ranks.last() else return 0
  weight(ranks[..ranks.size - 1], extents) + last * extents[ranks.size - 1].count
}

// No group could exchange its name for the shorter one of a less busy group.
pub spec fn is_ranked(ranks: [Size], extents: [Extent], names: [Text], kept: Board) -> Bool {
  require ranks.size == extents.size, are_below(ranks, names.size)

  every long in ranks { is_stuck(ranks, extents, names, kept, long) }
}

pub spec fn is_stuck(
  ranks: [Size],
  extents: [Extent],
  names: [Text],
  kept: Board,
  long: Size,
) -> Bool {
  require ranks.size == extents.size, long < names.size

  every short in 0..long {
    if names[short].char_count() < names[long].char_count()
        and total_at(ranks, extents, short) < total_at(ranks, extents, long) {
      not (can_move(ranks, extents, kept, short, long)
        and can_move(ranks, extents, kept, long, short))
    }
  }
}

// No kept name stops the variables of one rank from taking another.
pub spec fn can_move(ranks: [Size], extents: [Extent], kept: Board, from: Size, to: Size) -> Bool {
  require ranks.size == extents.size

  every id, rank in ranks {
    if rank == from { not kept.blocks(extents[id].scopes, to) }
  }
}

// The board has each name in every scope that's listed as keeping it.
pub spec fn are_marked(keepers: Map<Text, List<Size>>, names: [Text], kept: Board) -> Bool {
  every rank, name in names {
    if keepers.get(name) is some(scopes) {
      every scope in scopes { kept.holds(scope, rank) }
    }
  }
}

pub spec fn are_shortest_first(names: [Text]) -> Bool {
  every j in 0..names.size {
    every i in 0..j { names[i].char_count() <= names[j].char_count() }
  }
}

pub spec fn are_below(numbers: [Size], limit: Int) -> Bool {
  every number in numbers { number < limit }
}

// Each variable has a slot that no other in its scopes has, and there are no more slots than the
// most crowded scope needs.
pub spec fn are_slots_of(slots: [Size], layouts: [Layout]) -> Bool {
  slots.size == id_count(layouts)
    and are_below(slots, most_variables(layouts))
    and every layout in layouts { separates(slots, layout) }
}

// Those of a scope's variables that have slots so far have different ones.
pub spec fn separates(slots: [Size], layout: Layout) -> Bool {
  every one in 0..slots.size {
    every other in 0..slots.size {
      if layout.has_id(one) and layout.has_id(other) and slots[one] == slots[other] { one == other }
    }
  }
}
