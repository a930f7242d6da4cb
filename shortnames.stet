// Renames the variables in a tree of scopes to very short names. A name is reused wherever nothing
// can be confused, and the busiest get the shortest.

pub module

must only panic explicitly
must terminate

part proofs/shortnames

import ./alphabet as spelling
import ./changes as history { are_changes }
import ./matching { former_name }
import ./name_table { Declared, make_table }
import ./renaming { rename_afresh, rename_again }
import ./scope as tree
import ./proofs/promises/brevity {
  are_brand_new, crowding, is_fresh, is_in_the_way, is_in_use_beside, total_use,
}
import ./proofs/promises/former_names_stay { is_stable, is_taken_first }
import ./proofs/promises/meaning {
  inverts, is_faithful, is_renamable, meaning, meaning_after, renaming_is_safe,
}
import ./proofs/promises/unchanged_script { own_table_changes_nothing }

pub type Alphabet = spelling.Alphabet
pub type Change = history.Change
pub type NameTable = name_table.NameTable
pub type NoLetters = spelling.NoLetters
pub type Scope = tree.Scope
pub type ScopeError = tree.ScopeError

pub type Renaming {
  new_names: List<Map<Text, Text>>,
  pub readonly originals: NameTable,
  // Each variable that had a name in the earlier table, and is now written differently.
  pub readonly changes: List<Change>,
}

// Chooses new names from the alphabet, leaving out the reserved words. Given an earlier release's
// table, it lets variables keep the names that they had there, wherever that's safe. It can't read
// a clock or a random number, so the same input always gives the same names.
//
// Its claims are numbered as in "What's proved" in README.md. The two that take a second call are
// in proofs/shortnames.stet.
pub fn shorten(
  scopes: [Scope],
  alphabet: Alphabet,
  reserved: [Text],
  earlier: read NameTable? = none,
) -> Renaming fails ScopeError uses nothing {
  spec declared_earlier = declared_by(earlier)

  // 1. What it refuses.
  //
  // It fails just if a parent isn't earlier, or an export isn't declared in its scope.
  claim succeeds == tree.is_tree(scopes)

  // 2. The new names are safe.
  //
  // There's a new name for just those names that a scope needs.
  claim if succeeds {
    every at in 0..scopes.size {
      every name: Text {
        (result.new_name(at, name) is not none) == (tree.times_written(scopes, at, name) > 0)
      }
    }
  }

  // Every declaration and use has a new name, which refers to the variable that the old one did.
  claim if succeeds {
    every at, scope in scopes {
      every name in scope.declares + scope.uses {
        result.new_name(at, name) is some(written)
          and meaning_after(scopes, result.new_names, at, written) == meaning(scopes, at, name)
      }
    }
  }

  // Exported and undeclared names are left alone.
  claim if succeeds {
    every at, scope in scopes {
      (every name in scope.exports { result.new_name(at, name) == name })
        and every name in scope.uses {
          if meaning(scopes, at, name) is none { result.new_name(at, name) == name }
        }
    }
  }

  // Whatever name a dynamic scope looks up, it finds what it would have found before.
  claim if succeeds {
    every at, scope in scopes {
      every name: Text {
        if scope.is_dynamic {
          meaning_after(scopes, result.new_names, at, name) == meaning(scopes, at, name)
        }
      }
    }
  }

  // Each variable that may be renamed gets a name from the alphabet that isn't reserved, even if it
  // had a reserved one. Nothing else is renamed, so no name is changed to a reserved word.
  claim if succeeds {
    every at in 0..scopes.size {
      every name: Text {
        if result.new_name(at, name) is some(written) {
          if is_renamable(scopes, at, name) {
            alphabet.can_spell(written) and not reserved.has(written)
          } else {
            written == name
          }
        }
      }
    }
  }

  // 3. The table gives the originals back.
  //
  // The table has each scope's parent, label and variables, and nothing else.
  claim if succeeds {
    result.originals.declared().size == scopes.size and every at, scope in scopes {
      inverts(result.originals.declared()[at], scope, result.new_names[at])
    }
  }

  // In any scope, the table gives the original name of whatever a name now refers to.
  claim if succeeds {
    every at in 0..scopes.size {
      every written: Text {
        result.originals.original_name(at, written)
          == (meaning_after(scopes, result.new_names, at, written)?.name else written)
      }
    }
  }

  // 4. Former names stay.
  //
  // A variable that may be renamed keeps a former name that's allowed, unless some scope needs it
  // beside something else of that name, which is left alone or claimed the name first.
  claim if succeeds {
    every at, scope in scopes {
      every name in scope.declares {
        if is_renamable(scopes, at, name)
            and former_name(scopes, declared_earlier, at, name) is some(former)
            and alphabet.can_spell(former)
            and not reserved.has(former) {
          result.new_name(at, name) == former
            or is_taken_first(scopes, declared_earlier, result.new_names, at, name, former)
        }
      }
    }
  }

  // The list of changes is exact.
  claim if succeeds {
    are_changes(result.changes, scopes, declared_earlier, result.new_names)
  }

  // 5. Fresh names are short. These three treat a former name that stayed as a kept one.
  //
  // No variable with a fresh name could take a shorter one, since each that's allowed already
  // stands for something else in a scope that needs the variable.
  claim if succeeds {
    every at, scope in scopes {
      every name in scope.declares {
        every shorter: Text {
          if is_fresh(scopes, declared_earlier, result.new_names, at, name)
              and result.new_name(at, name) is some(written)
              and alphabet.has_shorter(shorter, written, reserved) {
            is_in_use_beside(scopes, result.new_names, at, name, shorter)
          }
        }
      }
    }
  }

  // A name is longer than a less busy one only if, in some scope, exchanging the two would give a
  // variable a name that's kept there.
  claim if succeeds {
    every long: Text {
      every short: Text {
        if alphabet.has_shorter(short, long, reserved)
            and total_use(scopes, declared_earlier, result.new_names, short)
              < total_use(scopes, declared_earlier, result.new_names, long) {
          is_in_the_way(scopes, declared_earlier, result.new_names, short, long)
            or is_in_the_way(scopes, declared_earlier, result.new_names, long, short)
        }
      }
    }
  }

  // Leaving out those that are also kept somewhere, there are no more new names than the most
  // crowded scope needs.
  claim if succeeds {
    every some_names: List<Text> {
      if some_names.size > 0
          and are_brand_new(scopes, declared_earlier, result.new_names, some_names) {
        any at in 0..scopes.size {
          some_names.size <= crowding(scopes, declared_earlier, result.new_names, at)
        }
      }
    }
  }

  // 6. What `unchanged_script_keeps_its_names` needs, in the terms of its proof.
  //
  // `is_faithful` repeats the first and last claims of 2. It adds the reason for the second: a
  // scope's names stay distinct, and each that it doesn't declare is written as it is just outside.
  // `is_stable` repeats the first claim of 4.
  claim if succeeds {
    is_faithful(result.new_names, scopes, alphabet, reserved)
      and (earlier is none
        or is_stable(result.new_names, scopes, declared_earlier, alphabet, reserved))
  }

  tree.check_tree(scopes)
  (new_names, changes) = if earlier is some(table) {
    rename_again(scopes, table, alphabet, reserved)
  } else {
    (rename_afresh(scopes, alphabet, reserved), List<Change>())
  }

  declared = List.filled_by(scopes.size, at => declared_in(scopes[at], new_names[at]))
  proof renaming_is_safe(scopes, new_names, declared, alphabet, reserved)
  Renaming { new_names, originals: make_table(declared), changes }
}

fn declared_in(scope: Scope, new_names: Map<Text, Text>) -> Declared {
  proved require every name in scope.declares { new_names.has(name) }
  claim inverts(result, scope, new_names)

  var originals = Map<Text, Text>()
  for name in scope.declares { originals[new_names[name]] = name }
  Declared { parent: scope.parent, label: scope.label, originals }
}

// Returns what to write in place of a name that's declared or used in a scope, which is the same
// name if it's left alone. Returns none for a name that the scope was never said to need, since no
// spelling is sure to be safe there.
pub fn Renaming.new_name(self, scope: Size, name: Str) -> Str? {
  try (try @new_names.get(scope)).get(name)
}
