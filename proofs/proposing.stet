// Says which variables may share a slot, and how many slots there may be.

part of proposing

// Each variable has a slot that no other in its scopes has, and there are no more slots than the
// most crowded scope needs.
pub spec fn are_slots_of(slots: [Size], layouts: [Layout]) -> Bool {
  slots.size == id_count(layouts)
    and are_below(slots, most_variables(layouts))
    and every layout in layouts { separates(slots, layout) }
}

// Those of a scope's variables that have slots so far have different ones.
pub spec fn separates(slots: [Size], layout: Layout) -> Bool {
  every one in 0..slots.size {
    every other in 0..slots.size {
      if layout.has_id(one) and layout.has_id(other) and slots[one] == slots[other] { one == other }
    }
  }
}
