// Says what a board's floors, runs and caches stand for.

part of board

spec fn Taken.holds(self, rank: Size) -> Bool {
  rank < @floor or match @others {
    :roomy(ranks) => ranks.has(rank)
    :crowded(runs) => runs.ends.has(rank)
  }
}

spec fn Taken.is_below(self, limit: Int) -> Bool {
  every rank: Size {
    if @holds(rank) { rank < limit }
  }
}

spec fn Taken.has_run_at(self, rank: Size) -> Bool {
  @others is :crowded(runs) and runs.ends.has(rank)
}

spec fn is_taken(all: [Taken], scopes: [Size], rank: Size) -> Bool {
  any scope in scopes { scope < all.size and all[scope].holds(rank) }
}

spec fn are_taken(all: [Taken], scopes: [Size], from: Int, to: Int) -> Bool {
  every rank: Size {
    if from <= rank < to { is_taken(all, scopes, rank) }
  }
}

// Whether some run passes over a rank.
spec fn Runs.covers(self, rank: Int) -> Bool {
  any start: Size { @ends.get(start) is some(end) and start <= rank < end }
}

spec fn Runs.has_no_gaps(self) -> Bool {
  every rank: Size {
    if @covers(rank) { @ends.has(rank) }
  }
}

spec fn Stretches.covers(self, rank: Int) -> Bool {
  any span in @spans { span.from <= rank < span.to }
}

// All that these stretches pass over is taken in one of the scopes.
spec fn is_true_of(stretches: Stretches, all: [Taken], scopes: [Size]) -> Bool {
  every rank: Size {
    if stretches.covers(rank) { is_taken(all, scopes, rank) }
  }
}

// Where following the runs from a rank leads.
spec fn Runs.end_of(self, rank: Size) -> Size {
  claim result >= rank
  decreases Size.largest() - rank

  if @ends.get(rank) is some(end) and end > rank { @end_of(end) } else { rank }
}

// The runs start where they did, and pass over nothing new.
spec fn Runs.is_joined_from(self, before: Runs) -> Bool {
  (every rank: Size { @ends.has(rank) == before.ends.has(rank) }) and every rank: Size {
    if @covers(rank) { before.covers(rank) }
  }
}

spec fn Board.has_seen(self, rank: Size) -> Bool { @seen_in.get(rank) == @searches }

// The current search has seen all of a scope's ranks above its floor.
spec fn Board.has_read(self, scope: Size) -> Bool {
  scope < @scopes.size and every rank: Size {
    if rank >= @scopes[scope].floor and @scopes[scope].holds(rank) { @has_seen(rank) }
  }
}

// The current search has forgotten nothing, and all that's new to it is taken in these scopes.
spec fn Board.has_seen_more(self, before: Board, scopes: [Size]) -> Bool {
  every rank: Size {
    if before.has_seen(rank) {
      @has_seen(rank)
    } else {
      not @has_seen(rank) or is_taken(before.scopes, scopes, rank)
    }
  }
}

// They differ only in how their runs are joined.
spec fn are_alike(scopes: [Taken], before: [Taken]) -> Bool {
  scopes.size == before.size and every at, taken in scopes {
    taken.floor == before[at].floor
      and (if before[at].others is :crowded(_) {
        taken.others is :crowded(_)
          and every rank: Size { taken.has_run_at(rank) == before[at].has_run_at(rank) }
      } else {
        identical(taken.others, before[at].others)
      })
  }
}
