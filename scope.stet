// The tree of scopes that the user supplies. It's a flat list, so that no depth of nesting can
// overflow a stack.

// A use refers to the nearest scope that declares its name, starting with its own. A declaration
// covers its whole scope, and two of the same name in one scope are one variable.
pub data Scope {
  // The position of the enclosing scope, which has to be earlier in the list.
  parent: Size? = none,
  // List a name each time that it's written, since that's how the busiest are found.
  declares: List<Text> = [],
  uses: List<Text> = [],
}

pub type ScopeError = parent_not_earlier(scope: Size)

ScopeError is Shown {
  fn text(self) -> Text {
    match self {
      :parent_not_earlier(scope) => "the parent of scope {scope} has to come before it"
    }
  }
}

pub fn check_tree(scopes: [Scope]) fails ScopeError {
  for at, scope in scopes {
    if scope.parent is some(parent) and parent >= at { fail :parent_not_earlier(at) }
  }
}
