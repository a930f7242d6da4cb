// Finds the names that each scope has to tell apart, and how often each is written.

part proofs/needs

import ./scope { Scope, is_tree, times_in, times_inside, times_written }
import ./totals { Total, add_to }

// How often something is written.
pub type Count = Total

// Each count covers the scope and the scopes inside it.
pub data Needs {
  // The names that the scope declares.
  own: Map<Text, Count>,
  // The names that it must still see from outside, whether or not anything declares them.
  outer: Map<Text, Count>,
}

// Returns the needs of each scope, in the same order.
pub fn find_needs(scopes: [Scope]) -> List<Needs> {
  proved require is_tree(scopes)
  claim are_needs_of(result, scopes) and are_counts_of(result, scopes)

  var needs = scopes.map(scope => direct_needs(scope))

  // Children come after their parents, so a scope is complete by the time that it's reached.
  for at in reverse 0..scopes.size {
    invariant every i, scope in scopes { needs[i].covers(scope) }
    invariant every i in at..scopes.size {
      if scopes[i].parent is some(parent) { needs[parent].serves(needs[i]) }
    }

    invariant every i, scope in scopes {
      needs[i].has_no_zeros() and every name: Text {
        needs[i].count(name)
          == times_in(scope, name) + times_inside(scopes, i, name, from: max(at, i + 1))
      }
    }

    if scopes[at].parent is some(parent) {
      needs.edit_two(parent, at, (enclosing, inner) => enclosing.add_inner(inner))
    }
  }

  needs
}

fn direct_needs(scope: Scope) -> Needs {
  claim result.covers(scope) and result.has_no_zeros()
  claim every name: Text { result.count(name) == times_in(scope, name) }

  var needs = Needs { own: Map(), outer: Map() }
  for at, name in scope.declares {
    invariant needs.has_no_zeros() and needs.outer.is_empty()
    invariant every other: Text { needs.count(other) == scope.declares[..at].count_of(other) }

    add_to(edit needs.own.get_or_insert(name, 0), 1)
  }

  for at, name in scope.uses {
    invariant every other: Text {
      needs.count(other) == scope.declares.count_of(other) + scope.uses[..at].count_of(other)
    }

    needs.add_uses(name, 1)
  }

  needs
}

fn Needs.add_inner(edit self, inner: Needs) {
  proved require @has_no_zeros() and inner.has_no_zeros()
  claim @serves(inner) and @grew_from(old self) and @has_no_zeros()
  claim every name: Text {
    @count(name) == (old self).count(name) + (inner.outer.get(name) else 0)
  }

  for name, count in inner.outer {
    invariant every other: Text {
      @count(other)
        == (old self).count(other)
          + if _rest.has(other) { 0 } else { inner.outer.get(other) else 0 }
    }

    @add_uses(name, count)
  }
}

fn Needs.add_uses(edit self, name: Str, count: Count) {
  proved require @has_no_zeros() and count > 0
  claim @has(name) and @grew_from(old self) and @has_no_zeros()
  claim every other: Text {
    @count(other) == (old self).count(other) + if other == name { count } else { 0 }
  }

  if edit @own.get(name) is some(total) {
    add_to(edit total, count)
  } else {
    add_to(edit @outer.get_or_insert(name, 0), count)
  }
}
