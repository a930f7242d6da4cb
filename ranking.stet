// Proposes a rank for each variable, so that the names that are written most are the shortest. A
// proposal only decides who chooses first, so no mistake here can change what a name means.

import ./board { Board }
import ./layout { Extent, Layout }
import ./placement { lies_on }

// The variables that share a rank, and how often they're written in all.
data Group { rank: Size, ids: List<Size> = [], total: Int = 0 }

// Makes a first proposal, which ignores kept names: the busiest slot gets the first rank.
pub fn rank_slots(layouts: [Layout], extents: [Extent]) -> List<Size> {
  claim result.size == extents.size

  var groups = busiest_groups(find_slots(layouts), extents)
  for rank in 0..groups.size { groups[rank].rank = rank }
  ranks_by_id(groups, extents.size)
}

// Returns each variable's slot, which it shares only with unrelated ones. Going from the outside
// in, and always taking the lowest free slot, uses no more slots than the most crowded scope needs.
fn find_slots(layouts: [Layout]) -> List<Size> {
  var slots = List<Size>(), last_taken_in = List<Size?>()
  for at, layout in layouts {
    last_taken_in.grow_to(layout.ids.size, none)

    // A layout lists the variables from outside before its own.
    var slot: Size = 0
    for _, id in layout.ids {
      if id == slots.size {
        while last_taken_in[slot] == at { slot += 1 }
        slots.push(slot)
      }

      last_taken_in[slots[id]] = at
    }
  }

  slots
}

// Lets each group, busiest first, exchange its name for the first shorter one of a less busy group,
// if no kept name is in the way of either. Returns the new ranks, or none if no group could.
pub fn promote_busier(
  ranks: [Size],
  extents: [Extent],
  names: [Text],
  take kept: Board,
) -> List<Size>? {
  proved require lies_on(extents, kept)
  claim if result is some(promoted) { promoted.size == extents.size }

  lengths = names.map(name => name.char_count())
  var groups = busiest_groups(ranks, extents), holders = List.filled(groups.size, Size(0))
  for at, group in groups { holders[group.rank] = at }

  // An extra scope has the ranks of the groups that have had their turn, so searches skip those.
  settled = kept.add_scope()
  var has_changed = false
  for busy in 0..groups.size {
    invariant lies_on(extents, kept) and settled < kept.scope_count()

    long = groups[busy].rank
    var scopes: List<Size> = [settled]
    for id in groups[busy].ids { scopes.extend(extents[id].scopes) }

    var short = kept.first_free(scopes)
    while lengths[short] < lengths[long] {
      idle = holders[short]
      if groups[idle].can_take(long, extents, kept) {
        groups[busy].rank = short
        groups[idle].rank = long
        holders.swap(short, long)
        has_changed = true
        break
      }

      short = kept.first_free(scopes, from: short + 1)
    }

    kept.add(settled, groups[busy].rank)
  }

  if has_changed { ranks_by_id(groups, extents.size) } else { none }
}

fn Group.can_take(self, rank: Size, extents: [Extent], kept: Board) -> Bool {
  proved require lies_on(extents, kept)

  @ids.all(id => extents[id].scopes.all(scope => not kept.has(scope, rank)))
}

// Returns a group for every rank up to the last that's in use. Equally busy ones stay in order of
// rank, or they'd exchange names forever.
fn busiest_groups(ranks: [Size], extents: [Extent]) -> List<Group> {
  var groups = List<Group>()
  for id, rank in ranks {
    while groups.size <= rank { groups.push(Group { rank: groups.size }) }
    groups[rank].ids.push(id)
    groups[rank].total += extents[id].count
  }

  groups.sort_by_int(group => -group.total)
  groups
}

fn ranks_by_id(groups: [Group], variable_count: Size) -> List<Size> {
  var ranks = List.filled(variable_count, Size(0))
  for group in groups {
    for id in group.ids { ranks[id] = group.rank }
  }

  ranks
}
