// The two promises that take more than one call, so that they can't be among `shorten`'s claims.

part of shortnames

// An unchanged script, with the same alphabet and reserved words, gets exactly the same names.
pub proof fn unchanged_script_keeps_its_names(
  scopes: [Scope],
  alphabet: Alphabet,
  reserved: [Text],
  earlier: read NameTable?,
) {
  claim if shorten(scopes, alphabet, reserved, earlier) returns first {
    if shorten(scopes, alphabet, reserved, first.originals) returns second {
      second.changes.is_empty() and every at: Size {
        every name: Text { second.new_name(at, name) == first.new_name(at, name) }
      }
    }
  }

  if shorten(scopes, alphabet, reserved, earlier) returns first {
    if shorten(scopes, alphabet, reserved, first.originals) returns second {
      own_table_changes_nothing(
        scopes,
        first.originals.declared(),
        first.new_names,
        second.new_names,
        alphabet,
        reserved,
      )
      prove if second.changes.first() is some(change) { change.new_name == change.former_name }
    }
  }
}

// Every variable that's written differently from its original is in the slim copy.
pub proof fn renamed_variables_are_in_the_slim_copy(
  scopes: [Scope],
  alphabet: Alphabet,
  reserved: [Text],
  earlier: read NameTable?,
) {
  claim if shorten(scopes, alphabet, reserved, earlier) returns renaming {
    if renaming.originals.slim_copy() returns slim {
      every at, scope in scopes {
        every name in scope.declares {
          if renaming.new_name(at, name) is some(written) and written != name {
            slim.declared()[at].originals.get(written) == name
          }
        }
      }
    }
  }

  if shorten(scopes, alphabet, reserved, earlier) returns renaming {
    prove every at, scope in scopes {
      every name in scope.declares {
        renaming.new_names[at].get(name) is some(written)
          and renaming.originals.declared()[at].originals.get(written) == name
      }
    }
  }
}

// No table is like one with no scopes.
spec fn declared_by(earlier: read NameTable?) -> [Declared] {
  if earlier is some(table) { table.declared() } else { [] }
}
