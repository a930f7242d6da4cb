import ./needs { find_needs }

pub fn layouts_of(scopes: [Scope]) -> List<Layout> { lay_out(scopes, find_needs(scopes)) }

test "an undeclared name is kept in every scope that it passes through" {
  layouts = layouts_of([Scope {}, Scope { parent: 0, uses: ["print"] }])
  expect layouts[each(0, 1)] == Layout { kept: Set.of(["print"]) }
}

test "a variable extends from its declaration to each of its uses, and no further" {
  scopes = [
    Scope { declares: ["rate"] },
    Scope { parent: 0, declares: ["rate"] },
    Scope { parent: 0 },
    Scope { parent: 2, uses: ["rate", "rate"] },
  ]

  expect find_extents(layouts_of(scopes), find_needs(scopes))
    == [Extent { count: 3, scopes: [0, 2, 3] }, Extent { count: 1, scopes: [1] }]
}
