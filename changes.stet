// Lists the variables that are written differently than in an earlier release.

part proofs/changes

import ./matching { former_name }
import ./name_table { Declared }
import ./scope { Scope }

// The scope is the one that declares the variable in this release.
pub data Change { scope: Size, original: Text, former_name: Text, new_name: Text }

// The changes are in order of scope, and then of first declaration.
pub fn list_changes(
  scopes: [Scope],
  former_names: [Map<Text, Text>],
  new_names: [Map<Text, Text>],
) -> List<Change> {
  proved require former_names.size == scopes.size and new_names.size == scopes.size
  proved require every at, scope in scopes {
    every name in scope.declares { new_names[at].has(name) }
  }

  claim are_listed(result, scopes, former_names, new_names, scopes.size, 0)

  var changes = List<Change>()
  for at, scope in scopes {
    invariant are_listed(changes, scopes, former_names, new_names, at, 0)

    var listed = Set<Text>()
    for position, original in scope.declares {
      invariant are_listed(changes, scopes, former_names, new_names, at, position)
      invariant every name: Text { listed.has(name) == has_change(changes, at, name) }

      former = former_names[at].get(original) else continue
      new_name = new_names[at][original]
      if new_name == former or listed.has(original) { continue }
      prove first_declaration(scopes, at, original) == position
      listed.add(original)
      changes.push(Change { scope: at, original, former_name: former, new_name })
    }
  }

  changes
}
