// Gives each variable the first rank that's free, and says what makes a list of ranks safe.

import ./board { Board }
import ./layout { Extent }

// Gives each variable the first rank that's free in all of its scopes. They choose in the order of
// their proposed ranks, so if those are safe, none ends up with a later one.
pub fn place(proposed: [Size], extents: [Extent], take board: Board) -> List<Size> {
  proved require proposed.size == extents.size and lies_on(extents, board)
  claim is_safe(result, extents, old board) and is_packed(result, extents, old board)
  claim if is_safe(proposed, extents, old board) {
    every id, rank in result { rank <= proposed[id] }
  }

  var order: List<Size> = List.filled_by(extents.size, id => id)
  order.sort_by_int(id => proposed[id])
  prove order.all_distinct(id => id) and every id in 0..extents.size { order.has(id) }

  var ranks = List.filled(extents.size, Size(0))
  for at, id in order {
    invariant ranks.size == extents.size and board.scope_count() == (old board).scope_count()
    invariant every scope: Size {
      every rank: Size {
        board.holds(scope, rank)
          == ((old board).holds(scope, rank) or any i in 0..at {
            ranks[order[i]] == rank and extents[order[i]].scopes.has(scope)
          })
      }
    }

    invariant every i in 0..at {
      (every lower: Size {
        if lower < ranks[order[i]] { board.blocks(extents[order[i]].scopes, lower) }
      }) and not (old board).blocks(extents[order[i]].scopes, ranks[order[i]])
    }

    invariant every i in 0..at {
      every j in 0..at { are_apart(ranks, extents, order[i], order[j]) }
    }

    // Those that chose earlier took nothing above their own proposals, which differ from this
    // one's.
    invariant if is_safe(proposed, extents, old board) {
      every i in 0..at { ranks[order[i]] <= proposed[order[i]] }
    }

    // So its own proposal is still free, and the first free rank is no later.
    proof proposal_is_free(proposed, extents, old board, order, ranks, at)
    prove if is_safe(proposed, extents, old board) {
      not board.blocks(extents[id].scopes, proposed[id])
    }

    ranks[id] = board.take_first_free(extents[id].scopes)
  }

  ranks
}

// The board has every scope that these extents name.
pub spec fn lies_on(extents: [Extent], board: Board) -> Bool {
  every extent in extents {
    every scope in extent.scopes { scope < board.scope_count() }
  }
}

// No variable shares its rank with another, or with a kept name, in any scope that needs it.
pub spec fn is_safe(ranks: [Size], extents: [Extent], kept: Board) -> Bool {
  ranks.size == extents.size and every id, rank in ranks {
    not kept.blocks(extents[id].scopes, rank)
      and every other in 0..ranks.size { are_apart(ranks, extents, id, other) }
  }
}

// Every rank below a variable's is kept, or is another variable's, in some scope that needs it.
pub spec fn is_packed(ranks: [Size], extents: [Extent], kept: Board) -> Bool {
  ranks.size == extents.size and every id, rank in ranks {
    every lower: Size {
      if lower < rank {
        kept.blocks(extents[id].scopes, lower) or any other in 0..ranks.size {
          ranks[other] == lower and overlap(extents[id], extents[other])
        }
      }
    }
  }
}

// Two variables have different ranks if any scope needs them both.
pub spec fn are_apart(ranks: [Size], extents: [Extent], one: Size, other: Size) -> Bool {
  require one < ranks.size, other < ranks.size, ranks.size == extents.size

  one == other or ranks[one] != ranks[other] or not overlap(extents[one], extents[other])
}

pub spec fn overlap(one: Extent, other: Extent) -> Bool {
  any scope in one.scopes { other.scopes.has(scope) }
}

// None of the variables that chose earlier has taken this one's proposed rank in any of its scopes.
proof fn proposal_is_free(
  proposed: [Size],
  extents: [Extent],
  kept: Board,
  order: [Size],
  ranks: [Size],
  at: Int,
) {
  require proposed.size == extents.size, ranks.size == extents.size, 0 <= at < order.size
  require every id in order { id < extents.size }
  require every i in 0..at {
    order[i] != order[at] and proposed[order[i]] <= proposed[order[at]]
  }

  claim every i in 0..at {
    if is_safe(proposed, extents, kept)
        and ranks[order[i]] <= proposed[order[i]]
        and overlap(extents[order[i]], extents[order[at]]) {
      ranks[order[i]] < proposed[order[at]]
    }
  }
}
