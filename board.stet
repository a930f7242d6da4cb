// Tracks which names are taken in each scope, and finds the first that's free in several at once.
// A name is known here by its rank: its position in a list of names, shortest first.

part proofs/board

import ./page { Page, page_size }

// A scope that lists more ranks than this is crowded, so a search can jump over them without
// reading them all.
const roomy_limit = 64

// About this many ranks can be read in the time that it takes to jump over one page of them.
const reads_per_jump = 16

pub type Board {
  scopes: List<Taken>,
  // The ranks that earlier searches found taken in one or another of some crowded scopes. Without
  // this, scopes that take turns holding the names would be searched again for every variable.
  known: Map<List<Size>, Stretches> = Map(),
  // For each rank, the latest search that found it in a scope that it read.
  seen_in: List<Int> = [],
  searches: Int = 0,
}
  claim @searches >= 0 and every search in @seen_in { search <= @searches }
  claim every taken in @scopes { taken.is_below(@seen_in.size) }
  claim every crowded, stretches in @known { is_true_of(stretches, @scopes, crowded) }

// Every rank below the floor is taken. Most scopes fill up from there, and so have few others.
type Taken { floor: Size = 0, others: List<Size> = [], index: Box<Index>? = none }
  claim if @index is some(index) {
    every rank: Size { index.has(rank) == @others.has(rank) }
  }

// A crowded scope's other ranks again, in a form that's quick to search.
type Index {
  // Each page that has any of them, by its number.
  pages: Map<Size, Page> = Map(),
  // The pages that are full, so that a long run of those is one jump.
  full: Stretches = Stretches {},
}
  claim every rank: Size {
    if @full.covers(rank) { @has(rank) }
  }

// Stretches of taken ranks, in order.
type Stretches { spans: List<Span> = [] }

data Span { from: Size, to: Size }

pub fn Board.new(scope_count: Size) -> Board {
  claim result.scope_count() == scope_count
  claim every scope: Size {
    every rank: Size { not result.holds(scope, rank) }
  }

  Board { scopes: List.filled(scope_count, Taken {}) }
}

// Adds an empty scope, and returns its position.
pub fn Board.add_scope(edit self) -> Size {
  claim result == (old self).scope_count() and @scope_count() == result + 1
  claim @holds_same_as(old self)

  @scopes.push(Taken {})
  @scopes.size - 1
}

pub fn Board.has(self, scope: Size, rank: Size) -> Bool {
  proved require scope < @scope_count()
  claim result == @holds(scope, rank)

  @scopes[scope].has(rank)
}

pub fn Board.is_unused(self, scope: Size) -> Bool {
  proved require scope < @scope_count()

  @scopes[scope].floor == 0 and @scopes[scope].others.is_empty()
}

pub fn Board.add(edit self, scope: Size, rank: Size) {
  proved require scope < @scope_count()
  claim @has_added(old self, [scope], rank)

  @seen_in.grow_to(rank + 1, 0)
  @scopes[scope].add(rank)
}

pub fn Board.add_to_all(edit self, scopes: [Size], rank: Size) {
  proved require every scope in scopes { scope < @scope_count() }
  claim @has_added(old self, scopes, rank)

  for scope in scopes { @add(scope, rank) }
}

// Takes the first rank that's free in all of these scopes, and returns it.
pub fn Board.take_first_free(edit self, scopes: [Size]) -> Size {
  proved require every scope in scopes { scope < @scope_count() }
  claim (old self).is_first_free(scopes, 0, result) and @has_added(old self, scopes, result)

  rank = @first_free(scopes)
  @add_to_all(scopes, rank)
  rank
}

// Returns the first rank, from this one on, that isn't taken in any of these scopes.
//
// It reads the small scopes and jumps through the large ones. The longer it goes on, the more
// count as small, so no scope costs much more than reading it would. That also leaves just the
// largest, which other searches are likely to have been through.
pub fn Board.first_free(edit self, scopes: [Size], from: Size = 0) -> Size {
  proved require every scope in scopes { scope < @scope_count() }
  claim (old self).is_first_free(scopes, from, result)
  claim @holds_same_as(old self) and @scope_count() == (old self).scope_count()

  @searches += 1
  var rank = from
  for scope in scopes {
    invariant rank >= from and are_taken(@scopes, scopes, from, rank)

    rank = max(rank, @scopes[scope].floor)
  }

  var limit = roomy_limit, effort = 0, crowded = @read_small(scopes, limit)
  loop {
    invariant every listed in crowded { scopes.has(listed) and @scopes[listed].index is not none }

    // No rank that one of the scopes has taken can be missed, and no other is passed over.
    invariant every scope in scopes { @scopes[scope].floor <= rank }
    invariant every scope in scopes { crowded.has(scope) or @has_read(scope) }
    invariant every seen: Size {
      if @has_seen(seen) { is_taken(old @scopes, scopes, seen) }
    }

    invariant rank >= from and are_taken(old @scopes, scopes, from, rank)

    // Each step passes a rank, so the effort can't overflow.
    invariant effort <= rank * reads_per_jump
    decreases Size.largest() - rank

    start = rank
    if not crowded.is_empty() { rank = @jump(crowded, rank) }
    if rank == start {
      if @seen_in.get(rank) != @searches { return rank }
      rank += 1
    }

    effort += reads_per_jump
    if effort / 2 >= limit {
      limit = effort
      crowded = @read_small(crowded, limit)
    }
  }
}

// Marks the ranks of each scope that's roomy or lists no more than a limit, and returns the others.
fn Board.read_small(edit self, scopes: [Size], limit: Int) -> List<Size> {
  proved require every scope in scopes { scope < @scopes.size }
  claim identical(@scopes, old @scopes)
  claim @seen_in.size == old @seen_in.size and @searches == old @searches
  claim every listed in result { scopes.has(listed) and @scopes[listed].index is not none }
  claim every scope in scopes { result.has(scope) or @has_read(scope) }
  claim @has_seen_more(old self, scopes)

  var crowded = List<Size>()
  for scope in scopes {
    if @scopes[scope].index is not none and @scopes[scope].others.size > limit {
      crowded.push(scope)
    } else {
      @read_scope(scope)
    }
  }

  crowded
}

fn Board.read_scope(edit self, scope: Size) {
  proved require scope < @scopes.size
  claim identical(@scopes, old @scopes)
  claim @seen_in.size == old @seen_in.size and @searches == old @searches
  claim @has_read(scope) and @has_seen_more(old self, [scope])

  for taken in @scopes[scope].others { @seen_in[taken] = @searches }
}

// Jumps over some ranks that are taken in these scopes. It stays put only if none has this one.
fn Board.jump(edit self, crowded: [Size], from: Size) -> Size {
  proved require every scope in crowded { scope < @scopes.size }
  claim identical(@scopes, old @scopes)
  claim identical(@seen_in, old @seen_in) and @searches == old @searches
  claim result >= from and are_taken(@scopes, crowded, from, result)
  claim every scope in crowded {
    if @scopes[scope].index is some(index) { not index.has(result) or result > from }
  }

  edit known = @known.get_or_insert(crowded, Stretches {})
  var start = known.skip(from)
  for scope in crowded {
    invariant start >= from and are_taken(@scopes, crowded, from, start)

    if @scopes[scope].index is some(index) { start = index.full.skip(start) }
  }

  taken = merge_pages(@scopes, crowded, start / page_size)
  rank = start / page_size * page_size + taken.first_free(start % page_size)
  if rank > from { known.add(from, rank) }
  rank
}

// Returns one page of the ranks that any of these scopes has in its index.
fn merge_pages(all: [Taken], crowded: [Size], number: Size) -> Page {
  proved require every scope in crowded { scope < all.size }
  claim is_page_of(result, all, crowded, number)

  var merged = Page()
  for scope in crowded {
    if all[scope].index is some(index) and index.pages.get(number) is some(page) {
      merged.add_all(page)
    }
  }

  merged
}

// Returns the end of the stretch that a rank is in, or the same rank if it's in none.
fn Stretches.skip(self, from: Size) -> Size {
  claim result >= from and every rank in from..result { @covers(rank) }

  after = @spans.partition_point(span => span.from <= from)
  if after == 0 { from } else { max(from, @spans[after - 1].to) }
}

// Adds a stretch, and joins it to any that it touches.
fn Stretches.add(edit self, from: Size, to: Size) {
  claim every rank: Size {
    if @covers(rank) { from <= rank < to or (old self).covers(rank) }
  }

  first = @spans.partition_point(span => span.to < from)
  var joined = Span { from, to }, end = first
  while @spans.get(end) is some(span) and span.from <= to and from <= span.to {
    invariant first <= end <= @spans.size and joined.from <= from and to <= joined.to

    // Each span that's joined touches the new one, so no gap is covered.
    invariant every rank in joined.from..joined.to { from <= rank < to or @covers(rank) }
    decreases @spans.size - end

    joined = Span { from: min(joined.from, span.from), to: max(joined.to, span.to) }
    end += 1
  }

  if first == end {
    @spans.insert(first, joined)
  } else {
    @spans[first] = joined
    @spans.remove_range(first + 1, end)
  }
}

fn Taken.has(self, rank: Size) -> Bool {
  claim result == @holds(rank)

  rank < @floor or if @index is some(index) { index.has(rank) } else { @others.has(rank) }
}

fn Taken.add(edit self, rank: Size) {
  proved require rank < Size.largest() and @is_below(Size.largest())
  claim every other: Size { @holds(other) == (other == rank or (old self).holds(other)) }

  if rank == @floor {
    @floor += 1
    while @has(@floor) {
      decreases Size.largest() - @floor

      @floor += 1
    }

    return
  }

  if edit @index is some(index) {
    if index.has(rank) { return }
    index.add(rank)
  }

  @others.push(rank)
  if @index is none and @others.size > roomy_limit {
    var index = Index {}
    for other in @others { index.add(other) }
    @index = Box.of(index)
  }
}

fn Index.has(self, rank: Size) -> Bool {
  @pages.get(rank / page_size) is some(page) and page.has(rank % page_size)
}

fn Index.add(edit self, rank: Size) {
  proved require rank < Size.largest()
  claim every other: Size { @has(other) == (other == rank or (old self).has(other)) }

  number = rank / page_size
  edit page = @pages.get_or_insert(number, Page())
  page.add(rank % page_size)
  if page.first_free(0) == page_size { @full.add(number * page_size, (number + 1) * page_size) }
}
