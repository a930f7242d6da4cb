// Three scopes, each with a group of its own that has the scope's position as its rank.
const extents: List<Extent> = List.filled_by(3, at => Extent { count: 1, scopes: [at] })
const groups: List<Group> = List.filled_by(3, at => Group { rank: at, ids: [at] })

// The first scope keeps rank 1, and the last keeps rank 3.
fn new_obstacles() -> Obstacles {
  var kept = Board(3)
  kept.add(0, 1)
  kept.add(2, 3)
  Obstacles.new(kept, groups, extents)
}

// The ranks up to 4 that a group's search would try.
fn Obstacles.open_ranks(edit self, group: Size, keepers: [Size] = []) -> List<Size> {
  search = @search_for(groups[group], extents, keepers)
  var ranks = List<Size>()
  for rank in 0..=4 {
    if @first_open(search, from: rank) == rank { ranks.push(rank) }
  }

  ranks
}

test "a kept rank is only in the way of the groups in its scope" {
  var obstacles = new_obstacles()
  expect obstacles.open_ranks(0) == [0, 2, 3, 4]
  expect obstacles.open_ranks(1) == [0, 1, 2, 3, 4]
  expect not obstacles.has_room(groups[0], 1, extents) and obstacles.has_room(groups[1], 1, extents)
}

test "every search skips a settled rank, though there's room for it" {
  var obstacles = new_obstacles()
  obstacles.settle(2)
  expect obstacles.open_ranks(1) == [0, 1, 3, 4] and obstacles.open_ranks(2) == [0, 1, 4]
  expect obstacles.has_room(groups[each(0..3)], 2, extents)
}

test "a search skips the shadows of its keepers, which still have the ranks that groups left" {
  var obstacles = new_obstacles()
  expect obstacles.open_ranks(1, keepers: [0]) == [1, 2, 3, 4]
  expect obstacles.open_ranks(1, keepers: [2]) == [0, 1, 3, 4]

  obstacles.cast_shadow(Group { ..groups[2], rank: 4 }, extents)
  expect obstacles.open_ranks(1, keepers: [2]) == [0, 1, 3]
}
