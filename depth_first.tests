fn order_of(parents: [Size?]) -> List<Size> {
  depth_first(parents.map(parent => Declared { parent, originals: Map() }))
}

expect order_of([]).is_empty()
expect order_of([none, 0, 1, 2]) == [0, 1, 2, 3]

test "the scopes inside one are gathered after it, however they were scattered" {
  expect order_of([none, none, 0, 1, 2, 3, 0]) == [1, 3, 5, 0, 6, 2, 4]
}
