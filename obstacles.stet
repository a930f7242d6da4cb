// Tracks the ranks that a group needn't try, during one round of exchanges. There are three kinds:
//
// - A rank is *kept* in a scope that keeps its name. No variable there can have it.
// - A rank is *settled* once the group that has it has had its turn.
// - A scope's *shadow* has the ranks of its variables. None of those can be exchanged for a name
//   that the scope keeps.
//
// One search has to skip all three at once, so they're on one board, each in lanes of its own.
// Nothing outside this module knows where those are.

part proofs/obstacles

import ./board { Board }
import ./grouping { Group, are_below }
import ./layout { Extent }
import ./placement { lies_on }

pub type Obstacles {
  // The board of kept ranks that it was made from.
  pub readonly kept: ProofOnly<Board>,
  scope_count: Size,
  // It has a lane of kept ranks for each scope, then one of settled ranks, and then the shadows.
  board: Board,
}
  claim @is_sound()

// The lanes that one group's search has to look at.
pub type Search { lanes: List<Size> }

fn Obstacles.settled_lane(self) -> Size { @scope_count }

fn Obstacles.shadow_lane(self, scope: Size) -> Size {
  proved require scope < @scope_count

  @scope_count + 1 + scope
}

// Starts with nothing settled, and with each group's rank in the shadows.
pub fn Obstacles.new(take kept: Board, groups: [Group], extents: [Extent]) -> Obstacles {
  proved require lies_on(extents, kept)
  proved require every group in groups { are_below(group.ids, extents.size) }
  claim identical(result.kept, old kept) and result.has_shadows_of(groups, extents)
  claim every rank: Size { not result.is_settled(rank) }

  spec at_first = kept
  scope_count = kept.add_scope()
  for added in 0..scope_count {
    invariant kept.scope_count() == scope_count + 1 + added and kept.holds_same_as(at_first)

    _ = kept.add_scope()
  }

  var obstacles = Obstacles { kept: proof_only(at_first), scope_count, board: kept }
  for group in groups { obstacles.cast_shadow(group, extents) }

  obstacles
}

pub fn Obstacles.settle(edit self, rank: Size) {
  claim identical(@kept, old @kept)
  claim every other: Size {
    @is_settled(other) == (other == rank or (old self).is_settled(other))
  }

  claim every scope: Size {
    every other: Size { @shades(scope, other) == (old self).shades(scope, other) }
  }

  @board.add(@settled_lane(), rank)
}

// Adds a group's rank to the shadows of the scopes that it's in.
//
// A group that moves leaves its old rank there, which can hide an exchange. The next round finds
// that, since a round in which anything moved is never the last.
pub fn Obstacles.cast_shadow(edit self, group: Group, extents: [Extent]) {
  proved require lies_on(extents, @kept) and are_below(group.ids, extents.size)
  claim @has_cast(old self, group, extents)

  for id in group.ids {
    invariant @is_sound() and @has_cast(old self, group, extents)

    for scope in extents[id].scopes {
      // No search asks about a scope that keeps nothing.
      if not @board.is_unused(scope) { @board.add(@shadow_lane(scope), group.rank) }
    }
  }
}

// Whether no scope that a group is in keeps this rank.
pub fn Obstacles.has_room(self, group: Group, rank: Size, extents: [Extent]) -> Bool {
  proved require lies_on(extents, @kept) and are_below(group.ids, extents.size)
  claim result == fits(group, rank, extents, @kept)

  group.ids.all(id => extents[id].scopes.all(scope => not @board.has(scope, rank)))
}

// Prepares to search for a rank that a group has room for. It skips the settled ranks, and the
// shadows of the keepers, which are the scopes that keep the group's present name.
pub fn Obstacles.search_for(self, group: Group, extents: [Extent], keepers: [Size]) -> Search {
  proved require lies_on(extents, @kept) and are_below(group.ids, extents.size)
  proved require are_below(keepers, @kept.scope_count())
  claim @can_run(result)
  claim every rank: Size {
    @stops(result, rank) == (@skips(keepers, rank) or not fits(group, rank, extents, @kept))
  }

  var lanes = [@settled_lane()] + keepers.map(scope => @shadow_lane(scope))
  for id in group.ids { lanes.extend(extents[id].scopes) }
  Search { lanes }
}

// Returns the first rank, from this one on, that has no obstacle in a search's lanes.
pub fn Obstacles.first_open(edit self, search: Search, from: Size = 0) -> Size {
  proved require @can_run(search)
  claim @is_same_as(old self)
  claim result >= from and not (old self).stops(search, result)
  claim every passed: Size {
    if from <= passed < result { (old self).stops(search, passed) }
  }

  @board.first_free(search.lanes, from)
}
