// Finds the names that each scope has to tell apart, and how often each is written.

import ./scope { Scope, is_tree }

// Each count covers the scope and the scopes inside it.
pub data Needs {
  // The names that the scope declares.
  own: Map<Text, Int>,
  // The names that it must still see from outside, whether or not anything declares them.
  outer: Map<Text, Int>,
}

// Returns the needs of each scope, in the same order.
pub fn find_needs(scopes: [Scope]) -> List<Needs> {
  proved require is_tree(scopes)
  claim are_needs_of(result, scopes)

  var needs = scopes.map(scope => direct_needs(scope))

  // Children come after their parents, so a scope is complete by the time that it's reached.
  for at in reverse 0..scopes.size {
    invariant every i, scope in scopes { needs[i].covers(scope) }
    invariant every i in at..scopes.size {
      if scopes[i].parent is some(parent) { needs[parent].serves(needs[i]) }
    }

    if scopes[at].parent is some(parent) {
      needs.edit_two(parent, at, (enclosing, inner) => enclosing.add_inner(inner))
    }
  }

  needs
}

fn direct_needs(scope: Scope) -> Needs {
  claim result.covers(scope)

  var needs = Needs { own: Map(), outer: Map() }
  for name in scope.declares { needs.own.increment(name) }
  for name in scope.uses { needs.add_uses(name, 1) }
  needs
}

fn Needs.add_inner(edit self, inner: Needs) {
  claim @serves(inner) and @grew_from(old self)

  for name, count in inner.outer { @add_uses(name, count) }
}

fn Needs.add_uses(edit self, name: Str, count: Int) {
  claim @has(name) and @grew_from(old self)

  if edit @own.get(name) is some(total) {
    total += count
  } else {
    @outer.get_or_insert(name, 0) += count
  }
}

// Each scope needs what's written in it, and what its children need from outside.
pub spec fn are_needs_of(needs: [Needs], scopes: [Scope]) -> Bool {
  needs.size == scopes.size and every at, scope in scopes {
    needs[at].covers(scope)
      and if scope.parent is some(parent) { parent < at and needs[parent].serves(needs[at]) }
  }
}

pub spec fn Needs.has(self, name: Str) -> Bool { @own.has(name) or @outer.has(name) }

pub spec fn Needs.covers(self, scope: Scope) -> Bool {
  (every name: Text { @own.has(name) == scope.declares.has(name) })
    and (every name: Text { not (@own.has(name) and @outer.has(name)) })
    and every name in scope.uses { @has(name) }
}

pub spec fn Needs.serves(self, inner: Needs) -> Bool {
  every name: Text {
    if inner.outer.has(name) { @has(name) }
  }
}

// Only outer names have been added, and none that the scope declares.
spec fn Needs.grew_from(self, before: Needs) -> Bool {
  every name: Text {
    @own.has(name) == before.own.has(name)
      and (if before.outer.has(name) { @outer.has(name) })
      and if @own.has(name) and @outer.has(name) { before.outer.has(name) }
  }
}
