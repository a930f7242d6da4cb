import random

test "a rank is free if none of the given scopes has taken it" {
  var board = Board(3)
  board.add(0, 0)
  board.add(1, 1)
  board.add(1, 3)
  expect board.first_free([0]) == 1 and board.first_free([1, 2]) == 0
  expect board.first_free([0, 1]) == 2 and board.first_free([0, 1], from: 3) == 4
  expect board.first_free([]) == 0
}

test "a board agrees with plain sets, as its scopes become crowded" (seed: u64) {
  rank_count = 4 * roomy_limit
  var rng = random.new(seed), board = Board(4), model = List.filled(4, Set<Size>())
  for _ in 0..3 * rank_count {
    // The later scopes fill up more slowly, so that searches mix both kinds.
    scope = min(rng.below(4), rng.below(4))
    added = if rng.below(4) == 0 { board.first_free([scope]) } else { rng.below(rank_count) }
    board.add(scope, added)
    model[scope].add(added)

    scopes: List<Size> = List.filled_by(rng.below(5), _ => rng.below(4))
    from = if rng.below(2) == 0 { 0 } else { rng.below(rank_count) }
    var expected = from
    while scopes.any(each => model[each].has(expected)) { expected += 1 }
    expect board.first_free(scopes, from) == expected
    expect board.has(scope, from) == model[scope].has(from)
  }

  expect board.scopes[..2].all(taken => taken.floor > 0 and taken.index is not none)
}

test "a search through scopes that take turns ends at the gap, from wherever it starts" (
  seed: u64,
) {
  // The third scope is small enough to be read partway through a search.
  rank_count = 40 * roomy_limit
  var rng = random.new(seed), board = Board(3)
  gap = rng.below(rank_count)
  for rank in 0..rank_count {
    if rank != gap {
      board.add(if rng.below(20) == 0 { 2 } else { rng.below(2) }, rank)
    }
  }

  for _ in 0..20 {
    from = rng.below(rank_count)
    expect board.first_free([0, 1, 2], from) == if from <= gap { gap } else { rank_count }
  }
}

test "a search passes over full pages, and stops in one that has a gap" {
  gap = each(page_size - 1, page_size, 3 * page_size + 5)
  var board = Board(2)
  board.add(1, 0)
  for rank in reverse 1..5 * page_size {
    if rank != gap { board.add(0, rank) }
  }

  expect board.first_free([0, 1]) == gap
  expect board.first_free([0, 1], from: gap + 1) == 5 * page_size
}

// That nothing free is skipped is proved, but not that all that's known is.
test "stretches are skipped to the very end, from any rank in them" (added: List<(u8, u8)>) {
  var stretches = Stretches {}, model = Set<Int>()
  for (from, length) in added {
    to = Int(from) + length % 20 + 1
    stretches.add(from, to)
    for rank in Int(from)..to { model.add(rank) }
  }

  for from in 0..300 {
    var expected = from
    while model.has(expected) { expected += 1 }
    expect stretches.skip(from) == expected
  }
}
