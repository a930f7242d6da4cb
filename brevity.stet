// Says what it is for names to be short, in terms of the user's scopes, and proves it from what's
// known of ids. None of this is compiled.

import ./alphabet { Alphabet }
import ./layout { Layout, are_numbered, id_count, is_laid_out }
import ./meaning { Variable, is_renamable, meaning, spells }
import ./naming { are_shortest, gives, is_blocked }
import ./scope { Scope }

// Whether a scope that needs one of home's variables also needs something that's now written this
// way.
pub spec fn is_in_use_beside(
  scopes: [Scope],
  new_names: [Map<Text, Text>],
  home: Int,
  name: Text,
  written: Text,
) -> Bool {
  opaque
  any at in 0..new_names.size {
    new_names[at].has(name)
      and meaning(scopes, at, name) == Variable { scope: home, name }
      and any other: Text { new_names[at].get(other) == written }
  }
}

// The layouts are those of the scopes, and the new names are the ones that were chosen for them.
pub spec fn is_renaming_of(
  new_names: [Map<Text, Text>],
  scopes: [Scope],
  layouts: [Layout],
  chosen: [Text],
) -> Bool {
  layouts.size == scopes.size
    and new_names.size == scopes.size
    and chosen.size == id_count(layouts)
    and are_numbered(layouts)
    and every at, layout in layouts {
      is_laid_out(scopes, layouts, at)
        and spells(new_names[at], layout, chosen)
        and every name: Text {
          (if layout.ids.get(name) is some(id) {
            (id >= layout.first_id) == scopes[at].declares.has(name)
          }) and if layout.has(name) { layout.ids.has(name) == is_renamable(scopes, at, name) }
        }
    }
}

// Wherever an id turns up, it's the same variable.
proof fn id_is_one_variable(
  new_names: [Map<Text, Text>],
  scopes: [Scope],
  layouts: [Layout],
  chosen: [Text],
  variable: Variable,
  at: Int,
  name: Text,
) {
  require is_renaming_of(new_names, scopes, layouts, chosen)
  require 0 <= at < scopes.size, 0 <= variable.scope < scopes.size
  require scopes[variable.scope].declares.has(variable.name), layouts[at].ids.has(name)
  require layouts[at].ids.get(name) == layouts[variable.scope].ids.get(variable.name)
  claim name == variable.name and meaning(scopes, at, name) == variable
  decreases at

  if not scopes[at].declares.has(name) and scopes[at].parent is some(parent) {
    id_is_one_variable(new_names, scopes, layouts, chosen, variable, parent, name)
  }
}

proof fn variable_is_shortest(
  new_names: [Map<Text, Text>],
  scopes: [Scope],
  layouts: [Layout],
  chosen: [Text],
  home: Int,
  name: Text,
  shorter: Text,
) {
  require is_renaming_of(new_names, scopes, layouts, chosen)
  require 0 <= home < scopes.size, scopes[home].declares.has(name), layouts[home].ids.has(name)

  spec id = layouts[home].ids[name]
  claim if is_blocked(chosen, layouts, id, shorter) {
    is_in_use_beside(scopes, new_names, home, name, shorter)
  }

  spec variable = Variable { scope: home, name }
  prove every at, layout in layouts {
    every other: Text {
      if layout.ids.get(other) == id { other == name and meaning(scopes, at, name) == variable }
    }
  } by {
    id_is_one_variable(new_names, scopes, layouts, chosen, variable, at, other)
  }

  prove every at, layout in layouts {
    if layout.kept.has(shorter) or gives(chosen, layout, shorter) {
      any other: Text { new_names[at].get(other) == shorter }
    }
  }
}

pub proof fn renaming_is_shortest(
  scopes: [Scope],
  layouts: [Layout],
  chosen: [Text],
  new_names: [Map<Text, Text>],
  alphabet: Alphabet,
  reserved: [Text],
) {
  require is_renaming_of(new_names, scopes, layouts, chosen),
    are_shortest(chosen, layouts, alphabet, reserved)
  claim every at in 0..scopes.size {
    every name: Text {
      every shorter: Text {
        if scopes[at].declares.has(name)
            and is_renamable(scopes, at, name)
            and alphabet.has_shorter(shorter, new_names[at][name], reserved) {
          is_in_use_beside(scopes, new_names, at, name, shorter)
        }
      }
    }
  } by {
    prove layouts[at].ids.has(name) and new_names[at][name] == chosen[layouts[at].ids[name]]
    variable_is_shortest(new_names, scopes, layouts, chosen, at, name, shorter)
  }
}
