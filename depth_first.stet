// Puts a table's scopes in depth-first order. A table only promises that parents come first, so the
// scopes inside one may be scattered among the others.

import ./name_table { Declared }

// Returns the position of each wanted scope, followed at once by those of the wanted ones inside
// it. A wanted scope's parent has to be wanted too.
pub fn depth_first(scopes: [Declared], is_wanted: [Bool]) -> List<Size> {
  // The order is kept as a ring, which starts and ends at one extra position. Each scope joins it
  // just after its parent, so later siblings come first.
  outside = scopes.size
  var next = List<Size>.filled(outside + 1, outside)
  for at, scope in scopes {
    if is_wanted[at] { next[at] = replace(edit next[scope.parent else outside], at) }
  }

  var order = List<Size>(), current = next[outside]
  while current != outside {
    order.push(current)
    current = next[current]
  }

  order
}
