// Puts a table's scopes in depth-first order. A table only promises that parents come first, so the
// scopes inside one may be scattered among the others.

import ./name_table { Declared, are_in_order, parent_of }

// Returns the position of each wanted scope, followed at once by those of the wanted ones inside
// it. A wanted scope's parent has to be wanted too.
pub fn depth_first(scopes: [Declared], is_wanted: [Bool]) -> List<Size> {
  proved require are_in_order(scopes) and is_wanted.size == scopes.size
  proved require every at, scope in scopes {
    if is_wanted[at] and scope.parent is some(parent) { is_wanted[parent] }
  }

  claim is_walk(result, scopes)
  claim every at in 0..scopes.size { result.has(at) == is_wanted[at] }

  // The order is kept as a ring, which starts and ends at one extra position. Each scope joins it
  // just after its parent, so later siblings come first.
  outside = scopes.size
  var next = List<Size>.filled(outside + 1, outside)
  spec var walk = List<Size>()
  for at, scope in scopes {
    // The ring spells out a walk of the wanted scopes so far.
    invariant next.size == outside + 1 and is_walk(walk, scopes) and is_ring(next, walk)
    invariant every other: Size { walk.has(other) == (other < at and is_wanted[other]) }

    if is_wanted[at] {
      spec turn = turn_after(walk, scope.parent)
      proof child_joins_walk(walk, scopes, at, turn)
      spec before = next
      next[at] = replace(edit next[scope.parent else outside], at)
      proof child_joins_ring(before, next, walk, at, turn)
      spec walk = walk[..turn] + [at] + walk[turn..]
    }
  }

  var order = List<Size>(), current = next[outside]
  while current != outside {
    invariant order.size <= walk.size and order == walk[..order.size]
    invariant current == (walk.get(order.size) else outside)
    decreases walk.size - order.size

    order.push(current)
    current = next[current]
  }

  order
}

// No scope comes twice, and each is reached by leaving none or more scopes and then entering it.
pub spec fn is_walk(order: [Size], scopes: [Declared]) -> Bool {
  are_distinct(order) and every turn, at in order {
    at < scopes.size and is_inside(scopes, reached(order, turn), parent_of(scopes, at))
  }
}

// Where a walk is after so many turns. It starts outside every scope.
pub spec fn reached(order: [Size], turns: Int) -> Int {
  if 0 < turns <= order.size { order[turns - 1] } else { -1 }
}

// Whether one scope is another, or is somewhere inside it. All are inside -1.
pub spec fn is_inside(scopes: [Declared], inner: Int, outer: Int) -> Bool {
  claim if result { outer <= inner }
  decreases max(inner + 1, 0)

  inner == outer or (inner >= 0 and is_inside(scopes, parent_of(scopes, inner), outer))
}

spec fn are_distinct(order: [Size]) -> Bool {
  every one in 0..order.size {
    every other in 0..one { order[one] != order[other] }
  }
}

spec fn is_ring(next: [Size], walk: [Size]) -> Bool {
  outside = next.size - 1
  outside >= 0 and next[outside] == (walk.get(0) else outside) and every turn, at in walk {
    at < outside and next[at] == (walk.get(turn + 1) else outside)
  }
}

spec fn turn_after(walk: [Size], parent: Size?) -> Int {
  if parent is some(at) and walk.find(at) is some(turn) { turn + 1 } else { 0 }
}

proof fn child_joins_walk(walk: [Size], scopes: [Declared], at: Size, turn: Int) {
  require is_walk(walk, scopes), at < scopes.size, not walk.has(at), 0 <= turn <= walk.size
  require reached(walk, turn) == parent_of(scopes, at)
  claim is_walk(walk[..turn] + [at] + walk[turn..], scopes)
}

proof fn child_joins_ring(before: [Size], after: [Size], walk: [Size], at: Size, turn: Int) {
  require is_ring(before, walk), are_distinct(walk), after.size == before.size
  require at < before.size - 1, not walk.has(at), 0 <= turn <= walk.size

  spec parent = if turn > 0 { walk[turn - 1] } else { before.size - 1 }

  require after[parent] == at, after[at] == before[parent]
  require every other in 0..before.size {
    other == at or other == parent or after[other] == before[other]
  }

  claim is_ring(after, walk[..turn] + [at] + walk[turn..])
}
