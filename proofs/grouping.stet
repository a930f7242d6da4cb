// Says what groups stand for.

part of grouping

pub spec fn are_below(numbers: [Size], limit: Int) -> Bool {
  every number in numbers { number < limit }
}

// How often the variables of one rank are written in all.
pub spec fn total_at(ranks: [Size], extents: [Extent], rank: Int) -> Int {
  require ranks.size <= extents.size

  last = ranks.last() else return 0
  total_at(ranks[..ranks.size - 1], extents, rank)
    + if last == rank { extents[ranks.size - 1].count } else { 0 }
}

// It has just the variables with its rank, and knows their total.
pub spec fn Group.is_of(self, ranks: [Size], extents: [Extent]) -> Bool {
  require ranks.size <= extents.size

  @total == total_at(ranks, extents, @rank)
    and every id: Size { @ids.has(id) == (ranks.get(id) == @rank) }
}

// Whether a scope needs one of the group's variables.
pub spec fn Group.is_in(self, scope: Size, extents: [Extent]) -> Bool {
  any id in @ids { id < extents.size and extents[id].scopes.has(scope) }
}

pub spec fn are_groups_of(groups: [Group], ranks: [Size], extents: [Extent]) -> Bool {
  ranks.size == extents.size
    and are_below(ranks, groups.size)
    and groups.all_distinct(group => group.rank)
    and every group in groups { group.rank < groups.size and group.is_of(ranks, extents) }
}

pub spec fn are_busiest_first(groups: [Group]) -> Bool {
  every j in 0..groups.size {
    every i in 0..j {
      groups[i].total > groups[j].total
        or (groups[i].total == groups[j].total and groups[i].rank < groups[j].rank)
    }
  }
}
