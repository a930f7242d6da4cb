test "a list may be empty, or have several outermost scopes" {
  expect check_tree([]) succeeds
  expect check_tree([Scope {}, Scope {}, Scope { parent: 0 }]) succeeds
}

test "a parent can't be the scope itself, a later one or a missing one" {
  scopes = [Scope {}, Scope { parent: each(1, 2, 99) }, Scope { parent: 0 }]
  expect check_tree(scopes) fails :parent_not_earlier(1)
}
