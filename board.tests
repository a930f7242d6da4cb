import random

test "a rank is free if none of the given scopes has taken it" {
  var board = Board(3)
  board.add(0, 0)
  board.add(1, 1)
  board.add(1, 3)
  expect board.first_free([0]) == 1 and board.first_free([1, 2]) == 0
  expect board.first_free([0, 1]) == 2 and board.first_free([0, 1], from: 3) == 4
  expect board.first_free([]) == 0
}

test "a board agrees with plain sets, as its scopes become crowded" (seed: u64) {
  rank_count = 4 * roomy_limit
  var rng = random.new(seed), board = Board(4), model = List.filled(4, Set<Size>())
  for _ in 0..3 * rank_count {
    // The later scopes fill up more slowly, so that searches mix both kinds.
    scope = min(rng.below(4), rng.below(4))
    added = if rng.below(4) == 0 { board.first_free([scope]) } else { rng.below(rank_count) }
    board.add(scope, added)
    model[scope].add(added)

    scopes: List<Size> = List.filled_by(rng.below(5), _ => rng.below(4))
    from = if rng.below(2) == 0 { 0 } else { rng.below(rank_count) }
    var expected = from
    while scopes.any(each => model[each].has(expected)) { expected += 1 }
    expect board.first_free(scopes, from) == expected
    expect board.has(scope, from) == model[scope].has(from)
  }

  expect board.scopes[..2].all(taken => taken.floor > 0 and taken.others is :crowded(_))
}
