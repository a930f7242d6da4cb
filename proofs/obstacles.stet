// Says what each lane of the board stands for.

part of obstacles

pub spec fn Obstacles.is_settled(self, rank: Size) -> Bool { @board.holds(@settled_lane(), rank) }

// Whether a scope's shadow has a rank.
pub spec fn Obstacles.shades(self, scope: Size, rank: Size) -> Bool {
  scope < @scope_count and @board.holds(@shadow_lane(scope), rank)
}

// Whether a rank is settled, or is in the shadow of one of these scopes.
pub spec fn Obstacles.skips(self, keepers: [Size], rank: Size) -> Bool {
  @is_settled(rank) or any scope in keepers { @shades(scope, rank) }
}

// No scope that a group is in keeps this rank.
pub spec fn fits(group: Group, rank: Size, extents: [Extent], kept: Board) -> Bool {
  every id in group.ids {
    id < extents.size and not kept.blocks(extents[id].scopes, rank)
  }
}

// A scope's shadow has only the ranks of groups that are in that scope.
pub spec fn Obstacles.has_shadows_of(self, groups: [Group], extents: [Extent]) -> Bool {
  every scope: Size {
    every rank: Size {
      if @shades(scope, rank) {
        any group in groups { group.rank == rank and group.is_in(scope, extents) }
      }
    }
  }
}

// All that's new is the group's rank, in the shadows of scopes that it's in.
pub spec fn Obstacles.has_cast(self, before: Obstacles, group: Group, extents: [Extent]) -> Bool {
  identical(@kept, before.kept)
    and (every rank: Size { @is_settled(rank) == before.is_settled(rank) })
    and every scope: Size {
      every rank: Size {
        if @shades(scope, rank) and not before.shades(scope, rank) {
          rank == group.rank and group.is_in(scope, extents)
        }
      }
    }
}

pub spec fn Obstacles.is_same_as(self, before: Obstacles) -> Bool {
  identical(@kept, before.kept) and @board.holds_same_as(before.board)
}

pub spec fn Obstacles.can_run(self, search: Search) -> Bool {
  are_below(search.lanes, @board.scope_count())
}

// Whether a search passes over a rank.
pub spec fn Obstacles.stops(self, search: Search, rank: Size) -> Bool {
  @board.blocks(search.lanes, rank)
}

// The board has every lane, and the first ones still have just the kept ranks.
spec fn Obstacles.is_sound(self) -> Bool {
  @scope_count == @kept.scope_count()
    and @board.scope_count() == 2 * @scope_count + 1
    and every scope: Size {
      every rank: Size {
        if scope < @scope_count { @board.holds(scope, rank) == @kept.holds(scope, rank) }
      }
    }
}
