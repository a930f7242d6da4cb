// Finds the names that each scope has to tell apart, and how often each is written.

import ./scope { Scope }

// Each count covers the scope and the scopes inside it.
pub data Needs {
  // The names that the scope declares.
  own: Map<Text, Int>,
  // The names that it must still see from outside, whether or not anything declares them.
  outer: Map<Text, Int>,
}

// Returns the needs of each scope, in the same order.
pub fn find_needs(scopes: [Scope]) -> List<Needs> {
  var needs = scopes.map(scope => direct_needs(scope))

  // Children come after their parents, so a scope is complete by the time that it's reached.
  for at in reverse 0..scopes.size {
    if scopes[at].parent is some(parent) {
      needs.edit_two(parent, at, (enclosing, inner) => enclosing.add_inner(inner))
    }
  }

  needs
}

fn direct_needs(scope: Scope) -> Needs {
  var needs = Needs { own: Map(), outer: Map() }
  for name in scope.declares { needs.own.increment(name) }
  for name in scope.uses { needs.add_uses(name, 1) }
  needs
}

fn Needs.add_inner(edit self, inner: Needs) {
  for name, count in inner.outer { @add_uses(name, count) }
}

fn Needs.add_uses(edit self, name: Str, count: Int) {
  if edit @own.get(name) is some(total) {
    total += count
  } else {
    @outer.get_or_insert(name, 0) += count
  }
}
