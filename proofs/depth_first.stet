// Says what a walk is, and proves that a scope can join one just after its parent.

part of depth_first

// No scope comes twice, and each is reached by leaving none or more scopes and then entering it.
pub spec fn is_walk(order: [Size], declared: [Declared]) -> Bool {
  are_distinct(order) and every turn, at in order {
    at < declared.size and is_inside(declared, reached(order, turn), parent_of(declared, at))
  }
}

// Where a walk is after so many turns. It starts outside every scope.
pub spec fn reached(order: [Size], turns: Int) -> Int {
  if 0 < turns <= order.size { order[turns - 1] } else { -1 }
}

// Whether one scope is another, or is somewhere inside it. All are inside -1.
pub spec fn is_inside(declared: [Declared], inner: Int, outer: Int) -> Bool {
  claim if result { outer <= inner }
  decreases max(inner + 1, 0)

  inner == outer or (inner >= 0 and is_inside(declared, parent_of(declared, inner), outer))
}

spec fn are_distinct(order: [Size]) -> Bool {
  every one in 0..order.size {
    every other in 0..one { order[one] != order[other] }
  }
}

spec fn is_ring(next: [Size], walk: [Size]) -> Bool {
  outside = next.size - 1
  outside >= 0 and next[outside] == (walk.get(0) else outside) and every turn, at in walk {
    at < outside and next[at] == (walk.get(turn + 1) else outside)
  }
}

spec fn turn_after(walk: [Size], parent: Size?) -> Int {
  if parent is some(at) and walk.find(at) is some(turn) { turn + 1 } else { 0 }
}

proof fn child_joins_walk(walk: [Size], declared: [Declared], at: Size, turn: Int) {
  require is_walk(walk, declared), at < declared.size, not walk.has(at), 0 <= turn <= walk.size
  require reached(walk, turn) == parent_of(declared, at)
  claim is_walk(walk[..turn] + [at] + walk[turn..], declared)
}

proof fn child_joins_ring(before: [Size], after: [Size], walk: [Size], at: Size, turn: Int) {
  require is_ring(before, walk), are_distinct(walk), after.size == before.size
  require at < before.size - 1, not walk.has(at), 0 <= turn <= walk.size

  spec parent = if turn > 0 { walk[turn - 1] } else { before.size - 1 }

  require after[parent] == at, after[at] == before[parent]
  require every other in 0..before.size {
    other == at or other == parent or after[other] == before[other]
  }

  claim is_ring(after, walk[..turn] + [at] + walk[turn..])
}
