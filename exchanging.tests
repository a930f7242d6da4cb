// Three variables, each in a scope of its own, of which the busiest has the longest name.
fn promoted(kept: [(Size, Size)]) -> List<Size>? {
  names: List<Text> = ["a", "b", "aa"]
  var board = Board(3), keepers = Map<Text, List<Size>>()
  for (scope, rank) in kept {
    board.add(scope, rank)
    keepers.get_or_insert(names[rank], []).push(scope)
  }

  extents = List.filled_by(3, at => Extent { count: [1, 2, 9][at], scopes: [at] })
  promote_busier([0, 1, 2], extents, names, keepers, board)
}

test "a busier group takes the first shorter name, unless a kept name is in either's way" {
  expect promoted([]) == [2, 1, 0]
  expect promoted([(0, 2)]) == [0, 2, 1]
  expect promoted([(2, 0)]) == [2, 0, 1]  // The group that lost b then takes a.
  expect promoted([(2, 0), (1, 2)]) is none
}
