// Says which ranks a board holds, and what its floors, runs and caches stand for.

part of board

pub spec fn Board.scope_count(self) -> Int { @scopes.size }

pub spec fn Board.holds(self, scope: Size, rank: Size) -> Bool {
  scope < @scopes.size and @scopes[scope].holds(rank)
}

// Whether a rank is taken in one or another of these scopes.
pub spec fn Board.blocks(self, scopes: [Size], rank: Size) -> Bool {
  any scope in scopes { @holds(scope, rank) }
}

pub spec fn Board.is_first_free(self, scopes: [Size], from: Size, rank: Size) -> Bool {
  rank >= from and not @blocks(scopes, rank) and every earlier: Size {
    if from <= earlier < rank { @blocks(scopes, earlier) }
  }
}

pub spec fn Board.holds_same_as(self, before: Board) -> Bool {
  every scope: Size {
    every rank: Size { @holds(scope, rank) == before.holds(scope, rank) }
  }
}

// One rank has been taken in these scopes, and nothing else has changed.
pub spec fn Board.has_added(self, before: Board, scopes: [Size], added: Size) -> Bool {
  @scope_count() == before.scope_count() and every scope: Size {
    every rank: Size {
      @holds(scope, rank) == (before.holds(scope, rank) or (rank == added and scopes.has(scope)))
    }
  }
}

spec fn Taken.holds(self, rank: Size) -> Bool { rank < @floor or @others.has(rank) }

spec fn Taken.is_below(self, limit: Int) -> Bool {
  every rank: Size {
    if @holds(rank) { rank < limit }
  }
}

spec fn is_taken(all: [Taken], scopes: [Size], rank: Size) -> Bool {
  any scope in scopes { scope < all.size and all[scope].holds(rank) }
}

spec fn are_taken(all: [Taken], scopes: [Size], from: Int, to: Int) -> Bool {
  every rank: Size {
    if from <= rank < to { is_taken(all, scopes, rank) }
  }
}

// Of the ranks on the page with this number, it has just those in the indexes of these scopes.
spec fn is_page_of(page: Page, all: [Taken], scopes: [Size], number: Size) -> Bool {
  every rank: Size {
    if rank / page_size == number {
      page.has(rank % page_size) == any scope in scopes {
        scope < all.size and all[scope].index is some(index) and index.has(rank)
      }
    }
  }
}

spec fn Stretches.covers(self, rank: Int) -> Bool {
  any span in @spans { span.from <= rank < span.to }
}

// All that these stretches pass over is taken in one of the scopes.
spec fn is_true_of(stretches: Stretches, all: [Taken], scopes: [Size]) -> Bool {
  every rank: Size {
    if stretches.covers(rank) { is_taken(all, scopes, rank) }
  }
}

spec fn Board.has_seen(self, rank: Size) -> Bool { @seen_in.get(rank) == @searches }

// The current search has seen all of a scope's ranks above its floor.
spec fn Board.has_read(self, scope: Size) -> Bool {
  scope < @scopes.size and every rank: Size {
    if rank >= @scopes[scope].floor and @scopes[scope].holds(rank) { @has_seen(rank) }
  }
}

// The current search has forgotten nothing, and all that's new to it is taken in these scopes.
spec fn Board.has_seen_more(self, before: Board, scopes: [Size]) -> Bool {
  every rank: Size {
    if before.has_seen(rank) {
      @has_seen(rank)
    } else {
      not @has_seen(rank) or is_taken(before.scopes, scopes, rank)
    }
  }
}
