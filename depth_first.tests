fn order_of(parents: [Size?], unwanted: [Size] = []) -> List<Size> {
  declared = parents.map(parent => Declared { parent, originals: Map() })
  depth_first(declared, List.filled_by(parents.size, at => not unwanted.has(at)))
}

expect order_of([]).is_empty()
expect order_of([none, 0, 1, 2]) == [0, 1, 2, 3]

test "the declared inside one are gathered after it, however they were scattered" {
  expect order_of([none, none, 0, 1, 2, 3, 0]) == [1, 3, 5, 0, 6, 2, 4]
}

test "declared that aren't wanted are left out" {
  expect order_of([none, none, 0, 1, 2, 3, 0], unwanted: [1, 3, 4, 5]) == [0, 6, 2]
}
