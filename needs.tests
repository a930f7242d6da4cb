test "a name is needed all the way from its use to its declaration" {
  needs = find_needs([
    Scope { declares: ["rate", "unused"] },
    Scope { parent: 0 },
    Scope { parent: 1, uses: ["rate", "rate", "print"] },
    Scope { parent: 0 },
  ])

  expect needs[0].own == Map.of_pairs([("rate", 3), ("unused", 1)])
  expect needs[0].outer == Map.of_pairs([("print", 1)])
  expect needs[each(1, 2)].outer == Map.of_pairs([("rate", 2), ("print", 1)])
  expect needs[3].outer.is_empty()
}

test "a use counts toward the nearest declaration only" {
  needs = find_needs([
    Scope { declares: ["x"] },
    Scope { parent: 0, declares: ["x", "x"] },
    Scope { parent: 1, uses: ["x"] },
  ])

  expect needs[0].own["x"] == 1 and needs[1].own["x"] == 3
  expect needs[1].outer.is_empty()
}
