// Lists the variables that are written differently than in an earlier release.

import ./scope { Scope }

// The scope is the one that declares the variable in this release.
pub data Change { scope: Size, original: Text, former_name: Text, new_name: Text }

// The changes are in order of scope, and then of first declaration.
pub fn list_changes(
  scopes: [Scope],
  former_names: [Map<Text, Text>],
  new_names: [Map<Text, Text>],
) -> List<Change> {
  var changes = List<Change>()
  for at, scope in scopes {
    var listed = Set<Text>()
    for original in scope.declares {
      former_name = former_names[at].get(original) else continue
      new_name = new_names[at][original]
      if new_name == former_name or listed.has(original) { continue }
      listed.add(original)
      changes.push(Change { scope: at, original, former_name, new_name })
    }
  }

  changes
}
