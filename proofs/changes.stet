// Says which changes are listed, and in what order.

part of changes

// They're just the variables that have a former name and are now written differently, in order.
pub spec fn are_changes(
  changes: [Change],
  scopes: [Scope],
  earlier: [Declared],
  new_names: [Map<Text, Text>],
) -> Bool {
  new_names.size == scopes.size
    and are_in_declaration_order(changes, scopes)
    and (every change in changes {
      change.scope < scopes.size
        and scopes[change.scope].declares.has(change.original)
        and former_name(scopes, earlier, change.scope, change.original) == change.former_name
        and new_names[change.scope].get(change.original) == change.new_name
        and change.new_name != change.former_name
    })
    and every at, scope in scopes {
      every name in scope.declares {
        if former_name(scopes, earlier, at, name) is some(former) {
          new_names[at].get(name) == former or has_change(changes, at, name)
        }
      }
    }
}

pub spec fn has_change(changes: [Change], at: Int, name: Text) -> Bool {
  any change in changes { change.scope == at and change.original == name }
}

// In order of scope and then of first declaration, with no variable twice.
pub spec fn are_in_declaration_order(changes: [Change], scopes: [Scope]) -> Bool {
  every j in 0..changes.size {
    every i in 0..j {
      changes[i].comes_before(
        scopes,
        changes[j].scope,
        first_declaration(scopes, changes[j].scope, changes[j].original),
      )
    }
  }
}

pub spec fn Change.comes_before(self, scopes: [Scope], at: Int, position: Int) -> Bool {
  @scope < at or (@scope == at and first_declaration(scopes, at, @original) < position)
}

pub spec fn first_declaration(scopes: [Scope], at: Int, name: Text) -> Int {
  scope = scopes.get(at) else return 0
  scope.declares.find_where(each => each == name) else 0
}

// The changes are complete up to a position among one scope's declarations, and go no further.
pub spec fn are_listed(
  changes: [Change],
  scopes: [Scope],
  former_names: [Map<Text, Text>],
  new_names: [Map<Text, Text>],
  end: Int,
  position: Int,
) -> Bool {
  require former_names.size == scopes.size, new_names.size == scopes.size

  are_in_declaration_order(changes, scopes)
    and (every change in changes {
      change.scope < scopes.size
        and change.comes_before(scopes, end, position)
        and scopes[change.scope].declares.has(change.original)
        and former_names[change.scope].get(change.original) == change.former_name
        and new_names[change.scope].get(change.original) == change.new_name
        and change.new_name != change.former_name
    })
    and every at, scope in scopes {
      every i, name in scope.declares {
        if (at < end or (at == end and i < position))
            and former_names[at].get(name) is some(former) {
          new_names[at].get(name) == former or has_change(changes, at, name)
        }
      }
    }
}
