// The large trees that more than one script builds.

import shortnames { Scope }

pub fn numbered(prefix: Str, count: Size) -> List<Text> {
  List.filled_by(count, n => "{prefix}{n}")
}

// Each scope is inside the one before, and uses its variable and these undeclared names.
pub fn chain(depth: Size, undeclared: [Text] = []) -> List<Scope> {
  var scopes: List<Scope> = [Scope { declares: ["step_0"] }]
  for n in 1..depth {
    scopes.push(Scope {
      parent: n - 1,
      declares: ["step_{n}"],
      uses: ["step_{n - 1}"] + undeclared,
    })
  }

  scopes
}

// The same, but the innermost scope uses all of the variables.
pub fn funnel(depth: Size, undeclared: [Text] = []) -> List<Scope> {
  var scopes = chain(depth, undeclared)
  scopes[depth - 1].uses.extend(numbered("step_", depth))
  scopes
}
