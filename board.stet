// Tracks which names are taken in each scope, and finds the first that's free in several at once.
// A name is known here by its rank: its position in a list of names, shortest first.

// A scope that lists more ranks than this is crowded, so a search jumps over them without reading
// them all.
const roomy_limit = 64

pub type Board {
  scopes: List<Taken>,
  // The ranks that earlier searches found taken in one or another of some crowded scopes. Without
  // this, scopes that take turns holding the names would be searched again for every variable.
  known: Map<List<Size>, Runs> = Map(),
  // For each rank, the latest search that found it in a roomy scope.
  seen_in: List<Int> = [],
  searches: Int = 0,
}

// Every rank below the floor is taken. Most scopes fill up from there, and so have few others.
type Taken { floor: Size = 0, others: Ranks = :roomy([]) }
type Ranks = roomy(List<Size>) | crowded(Runs)

// Maps a taken rank to a later rank, where all of those in between are taken too.
type Runs { ends: Map<Size, Size> = Map() }

pub fn Board.new(scope_count: Size) -> Board {
  Board { scopes: List.filled(scope_count, Taken {}) }
}

// Adds an empty scope, and returns its position.
pub fn Board.add_scope(edit self) -> Size {
  @scopes.push(Taken {})
  @scopes.size - 1
}

pub fn Board.has(self, scope: Size, rank: Size) -> Bool { @scopes[scope].has(rank) }

pub fn Board.add(edit self, scope: Size, rank: Size) {
  @seen_in.grow_to(rank + 1, 0)
  @scopes[scope].add(rank)
}

// Returns the first rank, from this one on, that isn't taken in any of these scopes.
pub fn Board.first_free(edit self, scopes: [Size], from: Size = 0) -> Size {
  @searches += 1
  var rank = from, crowded = List<Size>()
  for scope in scopes {
    rank = max(rank, @scopes[scope].floor)
    match @scopes[scope].others {
      :roomy(ranks) => for taken in ranks { @seen_in[taken] = @searches }
      :crowded(_) => crowded.push(scope)
    }
  }

  loop {
    if not crowded.is_empty() { rank = @skip_crowded(crowded, rank) }
    if @seen_in.get(rank) != @searches { return rank }
    rank += 1
  }
}

fn Board.skip_crowded(edit self, crowded: [Size], from: Size) -> Size {
  edit known = @known.get_or_insert(crowded, Runs {})
  var rank = from
  loop {
    start = known.skip(rank)
    rank = start
    for scope in crowded {
      if edit @scopes[scope].others is :crowded(runs) { rank = runs.skip(rank) }
    }

    if rank == start { break }
  }

  if rank > from { known.ends[from] = rank }
  rank
}

fn Taken.has(self, rank: Size) -> Bool {
  rank < @floor or match @others {
    :roomy(ranks) => ranks.has(rank)
    :crowded(runs) => runs.ends.has(rank)
  }
}

fn Taken.add(edit self, rank: Size) {
  if rank == @floor {
    @floor += 1
    while @has(@floor) { @floor += 1 }
    return
  }

  match edit @others {
    :crowded(runs) => runs.ends[rank] = rank + 1
    :roomy(ranks) => {
      ranks.push(rank)
      if ranks.size > roomy_limit {
        @others = :crowded(Runs { ends: Map.of(ranks, each => (each, Size(each + 1))) })
      }
    }
  }
}

// Returns the first rank, from this one on, that isn't taken. It joins the runs that it passes.
fn Runs.skip(edit self, from: Size) -> Size {
  var free = from
  while @ends.get(free) is some(end) { free = end }

  var rank = from
  while rank != free { rank = replace(edit @ends[rank], free) }
  free
}
