// Says what makes a list of ranks safe, and proves that a variable's proposed rank is still free
// when its turn comes.

part of placement

// The board has every scope that these extents name.
pub spec fn lies_on(extents: [Extent], board: Board) -> Bool {
  every extent in extents {
    every scope in extent.scopes { scope < board.scope_count() }
  }
}

// No variable shares its rank with another, or with a kept name, in any scope that needs it.
pub spec fn is_safe(ranks: [Size], extents: [Extent], kept: Board) -> Bool {
  ranks.size == extents.size and every id, rank in ranks {
    not kept.blocks(extents[id].scopes, rank)
      and every other in 0..ranks.size { are_apart(ranks, extents, id, other) }
  }
}

// Every rank below a variable's is kept, or is another variable's, in some scope that needs it.
pub spec fn is_packed(ranks: [Size], extents: [Extent], kept: Board) -> Bool {
  ranks.size == extents.size and every id, rank in ranks {
    every lower: Size {
      if lower < rank {
        kept.blocks(extents[id].scopes, lower) or any other in 0..ranks.size {
          ranks[other] == lower and overlap(extents[id], extents[other])
        }
      }
    }
  }
}

// Two variables have different ranks if any scope needs them both.
pub spec fn are_apart(ranks: [Size], extents: [Extent], one: Size, other: Size) -> Bool {
  require one < ranks.size, other < ranks.size, ranks.size == extents.size

  one == other or ranks[one] != ranks[other] or not overlap(extents[one], extents[other])
}

pub spec fn overlap(one: Extent, other: Extent) -> Bool {
  any scope in one.scopes { other.scopes.has(scope) }
}

// None of the variables that chose earlier has taken this one's proposed rank in any of its scopes.
proof fn proposal_is_free(
  proposed: [Size],
  extents: [Extent],
  kept: Board,
  order: [Size],
  ranks: [Size],
  at: Int,
) {
  require proposed.size == extents.size, ranks.size == extents.size, 0 <= at < order.size
  require every id in order { id < extents.size }
  require every i in 0..at {
    order[i] != order[at] and proposed[order[i]] <= proposed[order[at]]
  }

  claim every i in 0..at {
    if is_safe(proposed, extents, kept)
        and ranks[order[i]] <= proposed[order[i]]
        and overlap(extents[order[i]], extents[order[at]]) {
      ranks[order[i]] < proposed[order[at]]
    }
  }
}
