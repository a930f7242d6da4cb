// Puts a table's scopes in depth-first order. A table only promises that parents come first, so the
// scopes inside one may be scattered among the others.

part proofs/depth_first

import ./name_table { Declared, parent_of, parents_come_first }

// Returns the position of each wanted scope, followed at once by those of the wanted ones inside
// it. A wanted scope's parent has to be wanted too.
pub fn depth_first(declared: [Declared], is_wanted: [Bool]) -> List<Size> {
  proved require parents_come_first(declared) and is_wanted.size == declared.size
  proved require every at, scope in declared {
    if is_wanted[at] and scope.parent is some(parent) { is_wanted[parent] }
  }

  claim is_walk(result, declared)
  claim every at in 0..declared.size { result.has(at) == is_wanted[at] }

  // The order is kept as a ring, which starts and ends at one extra position. Each scope joins it
  // just after its parent, so later siblings come first.
  outside = declared.size
  var next = List<Size>.filled(outside + 1, outside)
  spec var walk = List<Size>()
  for at, scope in declared {
    // The ring spells out a walk of the wanted scopes so far.
    invariant next.size == outside + 1 and is_walk(walk, declared) and is_ring(next, walk)
    invariant every other: Size { walk.has(other) == (other < at and is_wanted[other]) }

    if is_wanted[at] {
      spec turn = turn_after(walk, scope.parent)
      proof child_joins_walk(walk, declared, at, turn)
      spec before = next
      next[at] = replace(edit next[scope.parent else outside], at)
      proof child_joins_ring(before, next, walk, at, turn)
      spec walk = walk[..turn] + [at] + walk[turn..]
    }
  }

  var order = List<Size>(), current = next[outside]
  while current != outside {
    invariant order.size <= walk.size and order == walk[..order.size]
    invariant current == (walk.get(order.size) else outside)
    decreases walk.size - order.size

    order.push(current)
    current = next[current]
  }

  order
}
