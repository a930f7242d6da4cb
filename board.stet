// Tracks which names are taken in each scope, and finds the first that's free in several at once.
// A name is known here by its rank: its position in a list of names, shortest first.

// A scope that lists more ranks than this is crowded, so a search jumps over them without reading
// them all.
const roomy_limit = 64

pub type Board {
  scopes: List<Taken>,
  // The ranks that earlier searches found taken in one or another of some crowded scopes. Without
  // this, scopes that take turns holding the names would be searched again for every variable.
  known: Map<List<Size>, Runs> = Map(),
  // For each rank, the latest search that found it in a roomy scope.
  seen_in: List<Int> = [],
  searches: Int = 0,
}

// Every rank below the floor is taken. Most scopes fill up from there, and so have few others.
type Taken { floor: Size = 0, others: Ranks = :roomy([]) }
type Ranks = roomy(List<Size>) | crowded(Runs)

// Maps a taken rank to a later rank, where all of those in between are taken too.
type Runs { ends: Map<Size, Size> = Map() }
  claim every rank, end in @ends { rank < end }

pub fn Board.new(scope_count: Size) -> Board {
  Board { scopes: List.filled(scope_count, Taken {}) }
}

// Adds an empty scope, and returns its position.
pub fn Board.add_scope(edit self) -> Size {
  @scopes.push(Taken {})
  @scopes.size - 1
}

pub fn Board.has(self, scope: Size, rank: Size) -> Bool { @scopes[scope].has(rank) }

pub fn Board.add(edit self, scope: Size, rank: Size) {
  claim @holds(scope, rank) and @grew_from(old self)

  @seen_in.grow_to(rank + 1, 0)
  @scopes[scope].add(rank)
}

// Takes the first rank that's free in all of these scopes, and returns it.
pub fn Board.take_first_free(edit self, scopes: [Size]) -> Size {
  claim every scope in scopes {
    not (old self).holds(scope, result) and @holds(scope, result)
  }

  claim @grew_from(old self)

  rank = @first_free(scopes)
  for scope in scopes { @add(scope, rank) }
  rank
}

// Returns the first rank, from this one on, that isn't taken in any of these scopes.
pub fn Board.first_free(edit self, scopes: [Size], from: Size = 0) -> Size {
  claim every scope in scopes { not (old self).holds(scope, result) }
  claim @grew_from(old self)

  @searches += 1
  var rank = from, crowded = List<Size>()
  for at, scope in scopes {
    invariant identical(@scopes, old @scopes)
    invariant every done in scopes[..at] { @is_read(done, rank, crowded) }

    rank = max(rank, @scopes[scope].floor)
    match @scopes[scope].others {
      :roomy(ranks) => for taken in ranks { @seen_in[taken] = @searches }
      :crowded(_) => crowded.push(scope)
    }
  }

  loop {
    invariant @grew_from(old self)
    invariant every scope in scopes { @is_read(scope, rank, crowded) }

    if not crowded.is_empty() { rank = @skip_crowded(crowded, rank) }
    if @seen_in.get(rank) != @searches { return rank }
    rank += 1
  }
}

fn Board.skip_crowded(edit self, crowded: [Size], from: Size) -> Size {
  claim result >= from and are_alike(@scopes, old @scopes)
  claim identical(@seen_in, old @seen_in) and @searches == old @searches
  claim every scope in crowded {
    scope < @scopes.size and not @scopes[scope].has_run_at(result)
  }

  edit known = @known.get_or_insert(crowded, Runs {})
  var rank = from
  loop {
    invariant rank >= from and are_alike(@scopes, old @scopes)

    start = known.skip(rank)
    rank = start
    for at, scope in crowded {
      invariant rank >= start and are_alike(@scopes, old @scopes)
      invariant if rank == start {
        every done in crowded[..at] { done < @scopes.size and not @scopes[done].has_run_at(rank) }
      }

      if edit @scopes[scope].others is :crowded(runs) { rank = runs.skip(rank) }
    }

    if rank == start { break }
  }

  if rank > from { known.ends[from] = rank }
  rank
}

fn Taken.has(self, rank: Size) -> Bool {
  rank < @floor or match @others {
    :roomy(ranks) => ranks.has(rank)
    :crowded(runs) => runs.ends.has(rank)
  }
}

fn Taken.add(edit self, rank: Size) {
  claim @has(rank) and every other: Size {
    if (old self).has(other) { @has(other) }
  }

  if rank == @floor {
    @floor += 1
    while @has(@floor) { @floor += 1 }
    return
  }

  match edit @others {
    :crowded(runs) => runs.ends[rank] = rank + 1
    :roomy(ranks) => {
      ranks.push(rank)
      if ranks.size > roomy_limit {
        @others = :crowded(Runs { ends: Map.of(ranks, each => (each, Size(each + 1))) })
      }
    }
  }
}

// Returns the first rank, from this one on, that isn't taken. It joins the runs that it passes.
fn Runs.skip(edit self, from: Size) -> Size {
  claim result >= from and not @ends.has(result)
  claim every rank: Size { @ends.has(rank) == (old @ends).has(rank) }

  var free = from
  while @ends.get(free) is some(end) { free = end }

  var rank = from
  while rank < free { rank = replace(edit @ends[rank], free) }
  free
}

pub spec fn Board.holds(self, scope: Size, rank: Size) -> Bool {
  scope < @scopes.size and @scopes[scope].has(rank)
}

// Nothing that was taken has become free.
pub spec fn Board.grew_from(self, before: Board) -> Bool {
  every scope: Size {
    every rank: Size {
      if before.holds(scope, rank) { @holds(scope, rank) }
    }
  }
}

// The current search has passed the scope's floor, and has either seen its other ranks or listed it
// as crowded.
spec fn Board.is_read(self, scope: Size, rank: Size, crowded: [Size]) -> Bool {
  scope < @scopes.size and @scopes[scope].floor <= rank and match @scopes[scope].others {
    :roomy(ranks) => every taken in ranks { @seen_in.get(taken) == @searches }
    :crowded(_) => crowded.has(scope)
  }
}

spec fn Taken.has_run_at(self, rank: Size) -> Bool {
  @others is :crowded(runs) and runs.ends.has(rank)
}

// They differ only in how their runs are joined.
spec fn are_alike(scopes: [Taken], before: [Taken]) -> Bool {
  scopes.size == before.size and every at, taken in scopes {
    taken.floor == before[at].floor
      and (if before[at].others is :crowded(_) {
        taken.others is :crowded(_)
          and every rank: Size { taken.has_run_at(rank) == before[at].has_run_at(rank) }
      } else {
        identical(taken.others, before[at].others)
      })
  }
}
