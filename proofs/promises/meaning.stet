// Says what a name refers to before and after renaming, and proves that a renaming which is
// consistent scope by scope keeps every meaning.

import ../../alphabet { Alphabet }
import ../../layout { Extent, Layout, are_extents_of, are_nested, are_numbered, is_laid_out }
import ../../name_table { Declared, original_in }
import ../../naming { is_unambiguous }
import ../../scope { Scope, is_around_dynamic, is_within, times_written }

pub spec data Variable { scope: Int, name: Text }

// The variable that a name refers to in a scope, or none if it's undeclared.
pub spec fn meaning(scopes: [Scope], at: Int, name: Text) -> Variable? {
  decreases max(at, 0)

  if not 0 <= at < scopes.size { return none }
  if scopes[at].declares.has(name) { return Variable { scope: at, name } }
  if scopes[at].parent is some(parent) and parent < at {
    meaning(scopes, parent, name)
  } else {
    none
  }
}

// The same, once every declaration has been given its new name.
pub spec fn meaning_after(
  scopes: [Scope],
  new_names: [Map<Text, Text>],
  at: Int,
  written: Text,
) -> Variable? {
  decreases max(at, 0)

  if not (0 <= at < scopes.size and at < new_names.size) { return none }
  if scopes[at].declares.find_where(name => new_names[at].get(name) == written) is some(i) {
    return Variable { scope: at, name: scopes[at].declares[i] }
  }

  if scopes[at].parent is some(parent) and parent < at {
    meaning_after(scopes, new_names, parent, written)
  } else {
    none
  }
}

// Whether a name refers to a variable that's neither exported nor in or around a dynamic scope.
pub spec fn is_renamable(scopes: [Scope], at: Int, name: Text) -> Bool {
  meaning(scopes, at, name) is some(variable)
    and scopes.get(variable.scope) is some(home)
    and not home.exports.has(name)
    and not is_around_dynamic(scopes, variable.scope)
}

pub proof fn ids_are_renamable(scopes: [Scope], layouts: [Layout], at: Int, name: Text) {
  require 0 <= at < scopes.size and layouts.size == scopes.size
  require every i in 0..scopes.size { is_laid_out(scopes, layouts, i) }
  claim if layouts[at].has(name) { layouts[at].ids.has(name) == is_renamable(scopes, at, name) }
  decreases at

  if scopes[at].parent is some(parent) and parent < at {
    ids_are_renamable(scopes, layouts, parent, name)
  }
}

// Wherever an id turns up, it's the same variable.
pub proof fn id_is_one_variable(
  scopes: [Scope],
  layouts: [Layout],
  variable: Variable,
  at: Int,
  name: Text,
) {
  require share_ids(layouts, scopes), 0 <= at < scopes.size, 0 <= variable.scope < scopes.size
  require scopes[variable.scope].declares.has(variable.name), layouts[at].ids.has(name)
  require layouts[at].ids.get(name) == layouts[variable.scope].ids.get(variable.name)
  claim name == variable.name and meaning(scopes, at, name) == variable
  decreases at

  if not scopes[at].declares.has(name) and scopes[at].parent is some(parent) {
    id_is_one_variable(scopes, layouts, variable, parent, name)
  }
}

// Each of a scope's variables has a different id, which is its own if it declares the variable, and
// is otherwise its parent's.
pub spec fn share_ids(layouts: [Layout], scopes: [Scope]) -> Bool {
  layouts.size == scopes.size and are_numbered(layouts) and every at, layout in layouts {
    every name: Text {
      if layout.ids.get(name) is some(id) {
        (every other: Text {
          if layout.ids.get(other) == id { other == name }
        })
          and (id >= layout.first_id) == scopes[at].declares.has(name)
          and (id >= layout.first_id
            or (scopes[at].parent is some(parent)
              and parent < at
              and layouts[parent].ids.get(name) == id))
      }
    }
  }
}

// Each variable's extent has the number of times that it's written.
pub spec fn are_counted(extents: [Extent], layouts: [Layout], scopes: [Scope]) -> Bool {
  layouts.size == scopes.size and every at, scope in scopes {
    every name in scope.declares {
      if layouts[at].ids.get(name) is some(id) {
        id < extents.size and extents[id].count == times_written(scopes, at, name)
      }
    }
  }
}

// All that's known of a tree's layouts and extents, before any name is chosen.
pub spec fn are_variables_of(layouts: [Layout], extents: [Extent], scopes: [Scope]) -> Bool {
  share_ids(layouts, scopes)
    and are_nested(layouts)
    and are_extents_of(extents, layouts)
    and are_counted(extents, layouts, scopes)
    and every at, layout in layouts {
      is_laid_out(scopes, layouts, at)
        and every name: Text { layout.has(name) == (times_written(scopes, at, name) > 0) }
    }
}

spec fn is_one_to_one(new_names: Map<Text, Text>) -> Bool {
  every one: Text {
    every other: Text {
      if new_names.has(one) and new_names.get(one) == new_names.get(other) { one == other }
    }
  }
}

// A scope's names stay distinct, and each that it doesn't declare is spelled as it is just outside.
spec fn is_consistent(scopes: [Scope], new_names: [Map<Text, Text>], at: Int) -> Bool {
  require 0 <= at < scopes.size and new_names.size == scopes.size

  is_one_to_one(new_names[at])
    and (every name in scopes[at].declares { new_names[at].has(name) })
    and every name: Text {
      if new_names[at].has(name) and not scopes[at].declares.has(name) {
        if scopes[at].parent is some(parent) {
          parent < at and new_names[at].get(name) == new_names[parent].get(name)
        } else {
          new_names[at].get(name) == name
        }
      }
    }
}

proof fn meanings_are_kept(scopes: [Scope], new_names: [Map<Text, Text>], at: Int, name: Text) {
  require 0 <= at < scopes.size and new_names.size == scopes.size
  require every i in 0..scopes.size { is_consistent(scopes, new_names, i) }
  claim if new_names[at].get(name) is some(written) {
    meaning_after(scopes, new_names, at, written) == meaning(scopes, at, name)
      and if meaning(scopes, at, name) is none { written == name }
  }

  decreases at

  if scopes[at].parent is some(parent) and parent < at {
    meanings_are_kept(scopes, new_names, parent, name)
  }
}

// If nothing in a scope or around it is renamed, any name at all means what it did.
proof fn lookups_are_kept(scopes: [Scope], new_names: [Map<Text, Text>], at: Int, name: Text) {
  require 0 <= at < scopes.size and new_names.size == scopes.size
  require every outer in 0..scopes.size {
    if is_within(scopes, at, outer) {
      every declared in scopes[outer].declares { new_names[outer].get(declared) == declared }
    }
  }

  claim meaning_after(scopes, new_names, at, name) == meaning(scopes, at, name)
  decreases at

  if scopes[at].parent is some(parent) and parent < at {
    lookups_are_kept(scopes, new_names, parent, name)
  }
}

// A table's scope has the new name of each of the script's declarations there, and nothing else.
pub spec fn inverts(in_table: Declared, scope: Scope, new_names: Map<Text, Text>) -> Bool {
  in_table.parent == scope.parent
    and in_table.label == scope.label
    and (every name in scope.declares {
      new_names.get(name) is some(written) and in_table.originals.has(written)
    })
    and every written: Text {
      if in_table.originals.get(written) is some(name) {
        scope.declares.has(name) and new_names.get(name) == written
      }
    }
}

proof fn originals_are_found(
  scopes: [Scope],
  new_names: [Map<Text, Text>],
  declared: [Declared],
  at: Int,
  written: Text,
) {
  require 0 <= at < scopes.size and new_names.size == scopes.size and declared.size == scopes.size
  require every i in 0..scopes.size {
    is_one_to_one(new_names[i]) and inverts(declared[i], scopes[i], new_names[i])
  }

  claim original_in(declared, at, written)
    == (meaning_after(scopes, new_names, at, written)?.name else written)
  decreases at

  if scopes[at].parent is some(parent) and parent < at {
    originals_are_found(scopes, new_names, declared, parent, written)
  }
}

// Each name with an id has the name that was chosen for it, and each kept one has its own.
pub spec fn spells(new_names: Map<Text, Text>, layout: Layout, chosen: [Text]) -> Bool {
  every name: Text {
    new_names.has(name) == layout.has(name)
      and if layout.ids.get(name) is some(id) {
        new_names.get(name) == chosen.get(id)
      } else {
        not layout.kept.has(name) or new_names.get(name) == name
      }
  }
}

pub spec fn is_spelled_out(
  new_names: [Map<Text, Text>],
  layouts: [Layout],
  chosen: [Text],
) -> Bool {
  new_names.size == layouts.size
    and every at, layout in layouts { spells(new_names[at], layout, chosen) }
}

// Each scope has consistent new names for just those that it needs. They're allowed names for the
// variables that may be renamed, and the rest are left alone.
pub spec fn is_faithful(
  new_names: [Map<Text, Text>],
  scopes: [Scope],
  alphabet: Alphabet,
  reserved: [Text],
) -> Bool {
  new_names.size == scopes.size and every at, scope in scopes {
    is_consistent(scopes, new_names, at)
      and (every name in scope.uses { new_names[at].has(name) })
      and every name: Text {
        new_names[at].has(name) == (times_written(scopes, at, name) > 0)
          and if new_names[at].get(name) is some(written) {
            if is_renamable(scopes, at, name) {
              alphabet.can_spell(written) and not reserved.has(written)
            } else {
              written == name
            }
          }
      }
  }
}

pub proof fn renaming_is_faithful(
  scopes: [Scope],
  layouts: [Layout],
  extents: [Extent],
  chosen: [Text],
  new_names: [Map<Text, Text>],
  alphabet: Alphabet,
  reserved: [Text],
) {
  require are_variables_of(layouts, extents, scopes), is_spelled_out(new_names, layouts, chosen)
  require every layout in layouts { is_unambiguous(chosen, layout) }
  require every name in chosen { alphabet.can_spell(name) and not reserved.has(name) }
  claim is_faithful(new_names, scopes, alphabet, reserved)

  prove every at in 0..scopes.size { is_consistent(scopes, new_names, at) }

  // A name has an id just if it may be renamed, which follows from the same in the parent.
  prove every at in 0..scopes.size {
    every name: Text {
      if layouts[at].has(name) { layouts[at].ids.has(name) == is_renamable(scopes, at, name) }
    }
  } by {
    // This lemma makes that step, from the outermost scope in.
    ids_are_renamable(scopes, layouts, at, name)
  }
}

// Joins what each stage claims into the facts that `shorten` needs.
pub proof fn renaming_is_safe(
  scopes: [Scope],
  new_names: [Map<Text, Text>],
  declared: [Declared],
  alphabet: Alphabet,
  reserved: [Text],
) {
  require is_faithful(new_names, scopes, alphabet, reserved), declared.size == scopes.size
  require every at in 0..scopes.size { inverts(declared[at], scopes[at], new_names[at]) }

  claim every at in 0..scopes.size {
    every name: Text {
      if new_names[at].get(name) is some(written) {
        meaning_after(scopes, new_names, at, written) == meaning(scopes, at, name)
          and if meaning(scopes, at, name) is none { written == name }
      }
    }
  } by {
    meanings_are_kept(scopes, new_names, at, name)
  }

  claim every at in 0..scopes.size {
    every name: Text {
      if scopes[at].is_dynamic {
        meaning_after(scopes, new_names, at, name) == meaning(scopes, at, name)
      }
    }
  } by {
    lookups_are_kept(scopes, new_names, at, name)
  }

  claim every at in 0..scopes.size {
    every written: Text {
      original_in(declared, at, written)
        == (meaning_after(scopes, new_names, at, written)?.name else written)
    }
  } by {
    originals_are_found(scopes, new_names, declared, at, written)
  }
}
