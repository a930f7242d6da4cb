// The tree of scopes that the user supplies. It's a flat list, so that no depth of nesting can
// overflow a stack.

part proofs/scope

// A use refers to the nearest scope that declares its name, starting with its own. A declaration
// covers its whole scope, and two of the same name in one scope are one variable.
pub data Scope {
  // The position of the enclosing scope, which has to be earlier in the list.
  parent: Size? = none,
  // List a name each time that it's written, since that's how the busiest are found.
  declares: List<Text> = [],
  uses: List<Text> = [],
  // Those of its declarations that other code refers to by name. They're left alone.
  exports: List<Text> = [],
  // Whether it can look names up as it runs, as `eval` does. If so, every variable of this scope
  // and of those around it is left alone.
  is_dynamic: Bool = false,
  // Any text that tells it from its siblings in the next release, such as its function's name.
  label: Text = "",
}

pub type ScopeError = parent_not_earlier(scope: Size) | export_not_declared(scope: Size, name: Text)

ScopeError is Shown {
  fn text(self) -> Text {
    match self {
      :parent_not_earlier(scope) => "the parent of scope {scope} has to come before it"
      :export_not_declared(scope, name) => "scope {scope} exports {name}, but doesn't declare it"
    }
  }
}

pub fn check_tree(scopes: [Scope]) fails ScopeError {
  claim succeeds == is_tree(scopes)

  for at, scope in scopes {
    if scope.parent is some(parent) and parent >= at { fail :parent_not_earlier(at) }

    // Ignoring such an export would rename the variable that the caller meant to protect.
    if scope.stray_export() is some(name) { fail :export_not_declared(at, name) }
  }
}

fn Scope.stray_export(self) -> Text? {
  if @exports.is_empty() { return none }
  declared = Set.of(@declares)
  @exports.first_where(name => not declared.has(name))
}

// Says of each scope whether it's dynamic or has a dynamic one somewhere inside it.
pub fn find_exposed(scopes: [Scope]) -> List<Bool> {
  proved require is_tree(scopes)
  claim result.size == scopes.size
  claim every at in 0..scopes.size { result[at] == is_around_dynamic(scopes, at) }

  var is_exposed = scopes.map(scope => scope.is_dynamic)
  for at in reverse 0..scopes.size {
    invariant every i, scope in scopes {
      if scope.is_dynamic { is_exposed[i] }
    }

    // Each scope that has been reached has passed its mark on.
    invariant every i in at..scopes.size {
      if is_exposed[i] and scopes[i].parent is some(parent) { is_exposed[parent] }
    }

    invariant is_exposed.size == scopes.size and every i in 0..scopes.size {
      if is_exposed[i] { is_around_dynamic(scopes, i) }
    }

    if is_exposed[at] and scopes[at].parent is some(parent) {
      prove every inner in 0..scopes.size {
        if is_within(scopes, inner, at) { is_within(scopes, inner, parent) }
      } by {
        is_within_parent(scopes, inner, at, parent)
      }

      is_exposed[parent] = true
    }
  }

  prove every outer in 0..scopes.size {
    every inner in 0..scopes.size {
      if scopes[inner].is_dynamic and is_within(scopes, inner, outer) { is_exposed[outer] }
    }
  } by {
    exposure_spreads(is_exposed, scopes, inner, outer)
  }

  is_exposed
}
