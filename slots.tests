import ./needs { find_needs }

fn layouts_of(scopes: [Scope]) -> List<Layout> { lay_out(scopes, find_needs(scopes)) }

test "a scope reuses the slots of the outer variables that it doesn't see" {
  layouts = layouts_of([
    Scope { declares: ["x", "y", "z"], uses: ["x", "x"] },
    Scope { parent: 0, declares: ["p", "q", "r"], uses: ["y"] },
  ])

  expect layouts[1].slots == Map.of_pairs([("p", Size(0)), ("y", 1), ("q", 2), ("r", 3)])
}

test "a scope's busiest variable gets its lowest slot" {
  layouts = layouts_of([Scope { declares: ["idle", "busy"], uses: ["busy"] }])
  expect layouts[0].slots["busy"] == 0 and layouts[0].slots["idle"] == 1
}

test "an undeclared name is kept in every scope that it passes through" {
  layouts = layouts_of([Scope {}, Scope { parent: 0, uses: ["print"] }])
  expect layouts[each(0, 1)] == Layout { kept: Set.of(["print"]) }
}

test "slots are ranked by the total of all their variables" {
  // Slot 0 has the busiest variable, which is written 4 times, but slot 1's add up to 6.
  inner = Scope { parent: 0, declares: ["item"], uses: ["rate", "item"] }
  scopes = [Scope { declares: ["rate"] }, inner, inner, inner]
  expect rank_slots(layouts_of(scopes), find_needs(scopes)) == [1, 0]
}
