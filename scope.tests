test "a list may be empty, or have several outermost scopes" {
  expect check_tree([]) succeeds
  expect check_tree([Scope {}, Scope {}, Scope { parent: 0 }]) succeeds
}

test "a parent can't be the scope itself, a later one or a missing one" {
  scopes = [Scope {}, Scope { parent: each(1, 2, 99) }, Scope { parent: 0 }]
  expect check_tree(scopes) fails :parent_not_earlier(1)
}

test "a scope can export only what it declares itself" {
  scopes = [Scope { declares: ["x"] }, Scope { parent: 0, declares: ["y"], exports: ["y", "x"] }]
  expect check_tree(scopes) fails :export_not_declared(1, "x")
}

test "an error says which scope is at fault" {
  expect "{ScopeError.parent_not_earlier(3)}" == "the parent of scope 3 has to come before it"
  expect "{ScopeError.export_not_declared(1, "x")}" == "scope 1 exports x, but doesn't declare it"
}
