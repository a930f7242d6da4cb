// Puts a table's scopes in depth-first order. A table only promises that parents come first, so the
// scopes inside one may be scattered among the others.

import ./name_table { Declared }

// Returns the position of each scope, followed at once by those of all the scopes inside it.
pub fn depth_first(scopes: [Declared]) -> List<Size> {
  // The order is kept as a ring, which starts and ends at one extra position. Each scope joins it
  // just after its parent, so later siblings come first.
  outside = scopes.size
  var next = List<Size>.filled(outside + 1, outside)
  for at, scope in scopes { next[at] = replace(edit next[scope.parent else outside], at) }

  var order = List<Size>(), current = next[outside]
  while current != outside {
    order.push(current)
    current = next[current]
  }

  order
}
