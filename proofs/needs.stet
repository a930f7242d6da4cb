// Says what a scope's needs have to cover and count.

part of needs

// Each scope needs what's written in it, and what its children need from outside.
pub spec fn are_needs_of(needs: [Needs], scopes: [Scope]) -> Bool {
  needs.size == scopes.size and every at, scope in scopes {
    needs[at].covers(scope)
      and if scope.parent is some(parent) { parent < at and needs[parent].serves(needs[at]) }
  }
}

// Each scope needs just the names that are written for it, and knows how often.
pub spec fn are_counts_of(needs: [Needs], scopes: [Scope]) -> Bool {
  every at, each in needs {
    each.has_no_zeros() and every name: Text { each.count(name) == times_written(scopes, at, name) }
  }
}

pub spec fn Needs.count(self, name: Str) -> Int { @own.get(name) else @outer.get(name) else 0 }

pub spec fn Needs.has_no_zeros(self) -> Bool {
  every name: Text {
    (if @own.get(name) is some(count) { count > 0 })
      and if @outer.get(name) is some(count) { count > 0 }
  }
}

pub spec fn Needs.has(self, name: Str) -> Bool { @own.has(name) or @outer.has(name) }

pub spec fn Needs.covers(self, scope: Scope) -> Bool {
  (every name: Text { @own.has(name) == scope.declares.has(name) })
    and (every name: Text { not (@own.has(name) and @outer.has(name)) })
    and every name in scope.uses { @has(name) }
}

pub spec fn Needs.serves(self, inner: Needs) -> Bool {
  every name: Text {
    if inner.outer.has(name) { @has(name) }
  }
}

// Only outer names have been added, and none that the scope declares.
spec fn Needs.grew_from(self, before: Needs) -> Bool {
  every name: Text {
    @own.has(name) == before.own.has(name)
      and (if before.outer.has(name) { @outer.has(name) })
      and if @own.has(name) and @outer.has(name) { before.outer.has(name) }
  }
}
