// Gives each variable the first rank that's free.

part proofs/placement

import ./board { Board }
import ./layout { Extent }

// Gives each variable the first rank that's free in all of its scopes. They choose in the order of
// their proposed ranks, so if those are safe, none ends up with a later one.
pub fn place(proposed: [Size], extents: [Extent], take board: Board) -> List<Size> {
  proved require proposed.size == extents.size and lies_on(extents, board)
  claim is_safe(result, extents, old board) and is_packed(result, extents, old board)
  claim if is_safe(proposed, extents, old board) {
    every id, rank in result { rank <= proposed[id] }
  }

  var order: List<Size> = List.filled_by(extents.size, id => id)
  order.sort_by_int(id => proposed[id])
  prove order.all_distinct(id => id) and every id in 0..extents.size { order.has(id) }

  var ranks = List.filled(extents.size, Size(0))
  for at, id in order {
    invariant every scope: Size {
      every rank: Size {
        board.holds(scope, rank)
          == ((old board).holds(scope, rank) or any i in 0..at {
            ranks[order[i]] == rank and extents[order[i]].scopes.has(scope)
          })
      }
    }

    invariant every i in 0..at {
      (every lower: Size {
        if lower < ranks[order[i]] { board.blocks(extents[order[i]].scopes, lower) }
      }) and not (old board).blocks(extents[order[i]].scopes, ranks[order[i]])
    }

    invariant every i in 0..at {
      every j in 0..at { are_apart(ranks, extents, order[i], order[j]) }
    }

    // Those that chose earlier took nothing above their own proposals, which differ from this
    // one's.
    invariant if is_safe(proposed, extents, old board) {
      every i in 0..at { ranks[order[i]] <= proposed[order[i]] }
    }

    // So its own proposal is still free, and the first free rank is no later.
    proof proposal_is_free(proposed, extents, old board, order, ranks, at)
    prove if is_safe(proposed, extents, old board) {
      not board.blocks(extents[id].scopes, proposed[id])
    }

    ranks[id] = board.take_first_free(extents[id].scopes)
  }

  ranks
}
