// Says when there's nothing left to exchange, and proves that an exchange is safe and makes
// progress.

part of exchanging

// Adds up the rank of every name that's written. Each round lowers this, so the rounds end.
pub spec fn weight(ranks: [Size], extents: [Extent]) -> Int {
  require ranks.size <= extents.size

  claim result >= 0

  last = ranks.last() else return 0
  weight(ranks[..ranks.size - 1], extents) + last * extents[ranks.size - 1].count
}

// No group could exchange its name for the shorter one of a less busy group.
pub spec fn is_ranked(ranks: [Size], extents: [Extent], names: [Text], kept: Board) -> Bool {
  require ranks.size == extents.size, are_below(ranks, names.size)

  every long in ranks { is_stuck(ranks, extents, names, kept, long) }
}

pub spec fn is_stuck(
  ranks: [Size],
  extents: [Extent],
  names: [Text],
  kept: Board,
  long: Size,
) -> Bool {
  require ranks.size == extents.size, long < names.size

  every short in 0..long {
    if names[short].char_count() < names[long].char_count()
        and total_at(ranks, extents, short) < total_at(ranks, extents, long) {
      not (can_move(ranks, extents, kept, short, long)
        and can_move(ranks, extents, kept, long, short))
    }
  }
}

// No kept name stops the variables of one rank from taking another.
pub spec fn can_move(ranks: [Size], extents: [Extent], kept: Board, from: Size, to: Size) -> Bool {
  require ranks.size == extents.size

  every id, rank in ranks {
    if rank == from { not kept.blocks(extents[id].scopes, to) }
  }
}

// The board has each name in every scope that's listed as keeping it.
pub spec fn are_marked(keepers: Map<Text, List<Size>>, names: [Text], kept: Board) -> Bool {
  every rank, name in names {
    if keepers.get(name) is some(scopes) {
      every scope in scopes { kept.holds(scope, rank) }
    }
  }
}

pub spec fn are_shortest_first(names: [Text]) -> Bool {
  every j in 0..names.size {
    every i in 0..j { names[i].char_count() <= names[j].char_count() }
  }
}

spec fn are_holders(holders: [Size], groups: [Group]) -> Bool {
  holders.size == groups.size
    and (every rank, at in holders { at < groups.size and groups[at].rank == rank })
    and every at, group in groups { holders.get(group.rank) == at }
}

spec fn may_exchange(
  group: Group,
  other: Group,
  extents: [Extent],
  kept_in: [Size],
  obstacles: Obstacles,
) -> Bool {
  not obstacles.skips(kept_in, other.rank)
    and fits(group, other.rank, extents, obstacles.kept)
    and fits(other, group.rank, extents, obstacles.kept)
}

spec fn swapped(rank: Size, one: Size, other: Size) -> Size {
  if rank == one { other } else if rank == other { one } else { rank }
}

spec fn exchanged(ranks: [Size], one: Size, other: Size) -> [Size] {
  ranks.map(rank => swapped(rank, one, other))
}

proof fn exchange_is_lighter(ranks: [Size], extents: [Extent], short: Size, long: Size) {
  require ranks.size <= extents.size, short < long

  spec after = exchanged(ranks, short, long)
  claim every rank: Size {
    total_at(after, extents, swapped(rank, short, long)) == total_at(ranks, extents, rank)
  }

  claim weight(after, extents)
    == weight(ranks, extents)
      - (long - short) * (total_at(ranks, extents, long) - total_at(ranks, extents, short))

  decreases ranks.size

  if ranks.size > 0 {
    exchange_is_lighter(ranks[..ranks.size - 1], extents, short, long)
    prove after[..ranks.size - 1] == exchanged(ranks[..ranks.size - 1], short, long)
  }
}

// The shadows hide no exchange that the kept names allow.
proof fn exchange_is_not_hidden(
  groups: [Group],
  extents: [Extent],
  kept_in: [Size],
  obstacles: Obstacles,
  busy: Size,
  idle: Size,
) {
  require busy < groups.size, idle < groups.size, groups.all_distinct(group => group.rank)
  require obstacles.has_shadows_of(groups, extents)
  require every scope in kept_in { obstacles.kept.holds(scope, groups[busy].rank) }
  claim if not obstacles.is_settled(groups[idle].rank)
      and fits(groups[busy], groups[idle].rank, extents, obstacles.kept)
      and fits(groups[idle], groups[busy].rank, extents, obstacles.kept) {
    may_exchange(groups[busy], groups[idle], extents, kept_in, obstacles)
  }
}

// A group that can't exchange with any that comes after it can't with any that's less busy.
proof fn group_is_stuck(
  groups: [Group],
  holders: [Size],
  ranks: [Size],
  extents: [Extent],
  names: [Text],
  kept_in: [Size],
  obstacles: Obstacles,
  busy: Size,
) {
  require are_groups_of(groups, ranks, extents),
    are_holders(holders, groups),
    busy < groups.size <= names.size
  require every earlier in 0..busy { groups[earlier].total >= groups[busy].total }

  spec long = groups[busy].rank

  require obstacles.has_shadows_of(groups, extents)
  require every scope in kept_in { obstacles.kept.holds(scope, long) }
  require every short in 0..long { obstacles.is_settled(short) == (holders[short] < busy) }
  require every short in 0..long {
    names[short].char_count() == names[long].char_count()
      or not may_exchange(groups[busy], groups[holders[short]], extents, kept_in, obstacles)
  }

  claim is_stuck(ranks, extents, names, obstacles.kept, long)

  // So what the search skipped was either settled, or ruled out by a kept name.
  prove every short in 0..long {
    names[short].char_count() == names[long].char_count()
      or holders[short] < busy
      or not (fits(groups[busy], short, extents, obstacles.kept)
        and fits(groups[holders[short]], long, extents, obstacles.kept))
  } by {
    exchange_is_not_hidden(groups, extents, kept_in, obstacles, busy, holders[short])
  }
}

pub proof fn lower_is_lighter(lower: [Size], ranks: [Size], extents: [Extent]) {
  require lower.size == ranks.size,
    ranks.size <= extents.size,
    every id, rank in ranks { lower[id] <= rank }
  claim weight(lower, extents) <= weight(ranks, extents)
  decreases ranks.size

  if ranks.size > 0 {
    spec last = ranks.size - 1
    lower_is_lighter(lower[..last], ranks[..last], extents)
  }
}
