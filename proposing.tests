import ./layout { find_extents, layouts_of }
import ./needs { find_needs }
import ./scope { Scope }

// The slot of each variable that one scope needs.
fn slots_in(scopes: [Scope], at: Size) -> Map<Text, Size> {
  layouts = layouts_of(scopes)
  slots = find_slots(layouts)
  Map.of_pairs(layouts[at].ids.map((name, id) => (name, slots[id])))
}

test "a scope reuses the slots of the outer variables that it doesn't see" {
  scopes = [
    Scope { declares: ["x", "y", "z"], uses: ["x", "x"] },
    Scope { parent: 0, declares: ["p", "q", "r"], uses: ["y"] },
  ]

  expect slots_in(scopes, 1) == Map.of_pairs([("p", Size(0)), ("y", 1), ("q", 2), ("r", 3)])
}

test "a scope's busiest variable gets its lowest slot" {
  slots = slots_in([Scope { declares: ["idle", "busy"], uses: ["busy"] }], 0)
  expect slots["busy"] == 0 and slots["idle"] == 1
}

test "slots are ranked by the total of all their variables" {
  // Slot 0 has the busiest variable, which is written 4 times, but slot 1's add up to 6.
  inner = Scope { parent: 0, declares: ["item"], uses: ["rate", "item"] }
  scopes = [Scope { declares: ["rate"] }, inner, inner, inner]
  layouts = layouts_of(scopes)
  expect rank_slots(layouts, find_extents(layouts, find_needs(scopes))) == [1, 0, 0, 0]
}
