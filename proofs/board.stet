// Says what a board's floors, runs and caches stand for.

part of board

spec fn Taken.holds(self, rank: Size) -> Bool {
  rank < @floor or match @others {
    :roomy(ranks) => ranks.has(rank)
    :crowded(runs) => runs.ends.has(rank)
  }
}

spec fn Taken.is_below(self, limit: Int) -> Bool {
  every rank: Size {
    if @holds(rank) { rank < limit }
  }
}

spec fn Taken.has_run_at(self, rank: Size) -> Bool {
  @others is :crowded(runs) and runs.ends.has(rank)
}

spec fn is_taken(all: [Taken], scopes: [Size], rank: Size) -> Bool {
  any scope in scopes { scope < all.size and all[scope].holds(rank) }
}

spec fn are_taken(all: [Taken], scopes: [Size], from: Int, to: Int) -> Bool {
  every rank: Size {
    if from <= rank < to { is_taken(all, scopes, rank) }
  }
}

// Whether some run passes over a rank.
spec fn Runs.covers(self, rank: Int) -> Bool {
  any start: Size { @ends.get(start) is some(end) and start <= rank < end }
}

spec fn Runs.has_no_gaps(self) -> Bool {
  every rank: Size {
    if @covers(rank) { @ends.has(rank) }
  }
}

// All that these runs pass over is taken in one of the scopes.
spec fn is_true_of(runs: Runs, all: [Taken], scopes: [Size]) -> Bool {
  every rank: Size {
    if runs.covers(rank) { is_taken(all, scopes, rank) }
  }
}

// Where following the runs from a rank leads.
spec fn Runs.end_of(self, rank: Size) -> Size {
  claim result >= rank
  decreases Size.largest() - rank

  if @ends.get(rank) is some(end) and end > rank { @end_of(end) } else { rank }
}

// The runs start where they did, and pass over nothing new.
spec fn Runs.is_joined_from(self, before: Runs) -> Bool {
  (every rank: Size { @ends.has(rank) == before.ends.has(rank) }) and every rank: Size {
    if @covers(rank) { before.covers(rank) }
  }
}

// The current search has passed the scope's floor, and has either seen its other ranks or listed it
// as crowded.
spec fn Board.is_read(self, scope: Size, rank: Size, crowded: [Size]) -> Bool {
  scope < @scopes.size and @scopes[scope].floor <= rank and match @scopes[scope].others {
    :roomy(ranks) => every taken in ranks { @seen_in.get(taken) == @searches }
    :crowded(_) => crowded.has(scope)
  }
}

// They differ only in how their runs are joined.
spec fn are_alike(scopes: [Taken], before: [Taken]) -> Bool {
  scopes.size == before.size and every at, taken in scopes {
    taken.floor == before[at].floor
      and (if before[at].others is :crowded(_) {
        taken.others is :crowded(_)
          and every rank: Size { taken.has_run_at(rank) == before[at].has_run_at(rank) }
      } else {
        identical(taken.others, before[at].others)
      })
  }
}
