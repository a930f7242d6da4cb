// Says what it is for names to be short, in terms of the user's scopes, and proves it from what's
// known of ids. None of this is compiled.

import ./alphabet { Alphabet }
import ./layout { Extent, Layout, are_numbered, id_count, is_laid_out }
import ./meaning { Variable, is_renamable, meaning, spells }
import ./naming {
  are_few, are_ranked, are_shortest, gives, is_blocked, is_kept, is_kept_beside, is_unambiguous,
  total_named,
}
import ./scope { Scope, times_written }

// Whether a scope that needs one of home's variables also needs something that's now written this
// way.
pub spec fn is_in_use_beside(
  scopes: [Scope],
  new_names: [Map<Text, Text>],
  home: Int,
  name: Text,
  written: Text,
) -> Bool {
  opaque
  any at in 0..new_names.size {
    new_names[at].has(name)
      and meaning(scopes, at, name) == Variable { scope: home, name }
      and any other: Text { new_names[at].get(other) == written }
  }
}

// How often renamed variables are now written this way, in the whole tree.
pub spec fn total_use(scopes: [Scope], new_names: [Map<Text, Text>], written: Text) -> Int {
  range_list(0, scopes.size).sum(at => use_from(scopes, new_names, at, written))
}

// The same, for the one variable of a scope that has this new name, if there is one.
spec fn use_from(scopes: [Scope], new_names: [Map<Text, Text>], at: Int, written: Text) -> Int {
  if not (0 <= at < scopes.size and at < new_names.size) { return 0 }
  declares = scopes[at].declares
  i = declares.find_where(name => is_renamed_to(scopes, new_names, at, name, written)) else return 0
  times_written(scopes, at, declares[i])
}

spec fn is_renamed_to(
  scopes: [Scope],
  new_names: [Map<Text, Text>],
  at: Int,
  name: Text,
  written: Text,
) -> Bool {
  require 0 <= at < new_names.size

  is_renamable(scopes, at, name) and new_names[at].get(name) == written
}

// Whether some scope needs both a name that has to be kept, and a variable that was given another.
pub spec fn is_in_the_way(
  scopes: [Scope],
  new_names: [Map<Text, Text>],
  kept: Text,
  given: Text,
) -> Bool {
  opaque
  any at in 0..new_names.size {
    new_names[at].has(kept)
      and not is_renamable(scopes, at, kept)
      and any name: Text { is_renamed_to(scopes, new_names, at, name, given) }
  }
}

// These are different names, which were each given to some variable and aren't kept anywhere.
pub spec fn are_brand_new(
  scopes: [Scope],
  new_names: [Map<Text, Text>],
  some_names: [Text],
) -> Bool {
  some_names.all_distinct(written => written) and every written in some_names {
    (any at in 0..new_names.size {
      any name: Text { is_renamed_to(scopes, new_names, at, name, written) }
    })
      and every at in 0..new_names.size {
        not new_names[at].has(written) or is_renamable(scopes, at, written)
      }
  }
}

// How many renamed variables a scope needs.
pub spec fn crowding(scopes: [Scope], new_names: [Map<Text, Text>], at: Int) -> Int {
  require 0 <= at < new_names.size

  new_names[at].entry_list().count(entry => is_renamable(scopes, at, entry.key))
}

// The layouts are those of the scopes, and the new names are the ones that were chosen for them.
pub spec fn is_renaming_of(
  new_names: [Map<Text, Text>],
  scopes: [Scope],
  layouts: [Layout],
  chosen: [Text],
) -> Bool {
  layouts.size == scopes.size
    and new_names.size == scopes.size
    and chosen.size == id_count(layouts)
    and are_numbered(layouts)
    and every at, layout in layouts {
      is_laid_out(scopes, layouts, at)
        and spells(new_names[at], layout, chosen)
        and every name: Text {
          (if layout.ids.get(name) is some(id) {
            (id >= layout.first_id) == scopes[at].declares.has(name)
          }) and if layout.has(name) { layout.ids.has(name) == is_renamable(scopes, at, name) }
        }
    }
}

// Wherever an id turns up, it's the same variable.
proof fn id_is_one_variable(
  new_names: [Map<Text, Text>],
  scopes: [Scope],
  layouts: [Layout],
  chosen: [Text],
  variable: Variable,
  at: Int,
  name: Text,
) {
  require is_renaming_of(new_names, scopes, layouts, chosen)
  require 0 <= at < scopes.size, 0 <= variable.scope < scopes.size
  require scopes[variable.scope].declares.has(variable.name), layouts[at].ids.has(name)
  require layouts[at].ids.get(name) == layouts[variable.scope].ids.get(variable.name)
  claim name == variable.name and meaning(scopes, at, name) == variable
  decreases at

  if not scopes[at].declares.has(name) and scopes[at].parent is some(parent) {
    id_is_one_variable(new_names, scopes, layouts, chosen, variable, parent, name)
  }
}

proof fn variable_is_shortest(
  new_names: [Map<Text, Text>],
  scopes: [Scope],
  layouts: [Layout],
  chosen: [Text],
  home: Int,
  name: Text,
  shorter: Text,
) {
  require is_renaming_of(new_names, scopes, layouts, chosen)
  require 0 <= home < scopes.size, scopes[home].declares.has(name), layouts[home].ids.has(name)

  spec id = layouts[home].ids[name]
  claim if is_blocked(chosen, layouts, id, shorter) {
    is_in_use_beside(scopes, new_names, home, name, shorter)
  }

  spec variable = Variable { scope: home, name }
  prove every at, layout in layouts {
    every other: Text {
      if layout.ids.get(other) == id { other == name and meaning(scopes, at, name) == variable }
    }
  } by {
    id_is_one_variable(new_names, scopes, layouts, chosen, variable, at, other)
  }

  prove every at, layout in layouts {
    if layout.kept.has(shorter) or gives(chosen, layout, shorter) {
      any other: Text { new_names[at].get(other) == shorter }
    }
  }
}

pub proof fn renaming_is_shortest(
  scopes: [Scope],
  layouts: [Layout],
  chosen: [Text],
  new_names: [Map<Text, Text>],
  alphabet: Alphabet,
  reserved: [Text],
) {
  require is_renaming_of(new_names, scopes, layouts, chosen),
    are_shortest(chosen, layouts, alphabet, reserved)
  claim every at in 0..scopes.size {
    every name: Text {
      every shorter: Text {
        if scopes[at].declares.has(name)
            and is_renamable(scopes, at, name)
            and alphabet.has_shorter(shorter, new_names[at][name], reserved) {
          is_in_use_beside(scopes, new_names, at, name, shorter)
        }
      }
    }
  } by {
    variable_is_shortest(new_names, scopes, layouts, chosen, at, name, shorter)
  }
}

// No two of a scope's variables were given the same name, and the count of each is right.
pub spec fn is_counted_in(
  extents: [Extent],
  scopes: [Scope],
  layouts: [Layout],
  chosen: [Text],
  at: Int,
) -> Bool {
  require 0 <= at < scopes.size, at < layouts.size

  is_unambiguous(chosen, layouts[at]) and every name in scopes[at].declares {
    if layouts[at].ids.get(name) is some(id) {
      id < extents.size and extents[id].count == times_written(scopes, at, name)
    }
  }
}

proof fn scope_adds_its_use(
  scopes: [Scope],
  layouts: [Layout],
  extents: [Extent],
  chosen: [Text],
  new_names: [Map<Text, Text>],
  written: Text,
  at: Int,
) {
  require is_renaming_of(new_names, scopes, layouts, chosen), extents.size == chosen.size
  require 0 <= at < scopes.size, is_counted_in(extents, scopes, layouts, chosen, at)

  spec layout = layouts[at]
  claim total_named(chosen, extents, written, layout.end_id)
    == total_named(chosen, extents, written, layout.first_id)
      + use_from(scopes, new_names, at, written)

  prove layout.first_id <= layout.end_id <= chosen.size
  spec declares = scopes[at].declares
  if declares.find_where(name => is_renamed_to(scopes, new_names, at, name, written)) is some(i) {
    spec id = layout.ids[declares[i]]
    prove every other in layout.first_id..layout.end_id {
      layout.has_id(other) and (chosen[other] == written) == (other == id)
    }

    others_add_nothing(chosen, extents, written, layout.first_id, id)
    others_add_nothing(chosen, extents, written, id + 1, layout.end_id)
  } else {
    prove every id in layout.first_id..layout.end_id { layout.has_id(id) and chosen[id] != written }
  }
}

proof fn others_add_nothing(chosen: [Text], extents: [Extent], written: Text, from: Int, to: Int) {
  require 0 <= from <= to <= chosen.size, extents.size == chosen.size
  require every id in from..to { chosen[id] != written }
  claim total_named(chosen, extents, written, to) == total_named(chosen, extents, written, from)
  decreases to - from

  if from < to { others_add_nothing(chosen, extents, written, from, to - 1) }
}

proof fn uses_add_up(
  scopes: [Scope],
  layouts: [Layout],
  extents: [Extent],
  chosen: [Text],
  new_names: [Map<Text, Text>],
  written: Text,
  end: Int,
) {
  require is_renaming_of(new_names, scopes, layouts, chosen), extents.size == chosen.size
  require 0 <= end <= scopes.size,
    every at in 0..scopes.size { is_counted_in(extents, scopes, layouts, chosen, at) }
  claim range_list(0, end).sum(at => use_from(scopes, new_names, at, written))
    == total_named(chosen, extents, written, id_count(layouts[..end]))
  decreases end

  if end > 0 {
    uses_add_up(scopes, layouts, extents, chosen, new_names, written, end - 1)
    scope_adds_its_use(scopes, layouts, extents, chosen, new_names, written, end - 1)
  }
}

pub proof fn renaming_is_ranked(
  scopes: [Scope],
  layouts: [Layout],
  extents: [Extent],
  chosen: [Text],
  new_names: [Map<Text, Text>],
  alphabet: Alphabet,
  reserved: [Text],
) {
  require is_renaming_of(new_names, scopes, layouts, chosen), extents.size == chosen.size
  require every at in 0..scopes.size { is_counted_in(extents, scopes, layouts, chosen, at) }
  require are_ranked(chosen, layouts, extents, alphabet, reserved)
  claim every long: Text {
    every short: Text {
      if alphabet.has_shorter(short, long, reserved)
          and total_use(scopes, new_names, short) < total_use(scopes, new_names, long) {
        is_in_the_way(scopes, new_names, short, long)
          or is_in_the_way(scopes, new_names, long, short)
      }
    }
  }

  prove every written: Text {
    total_use(scopes, new_names, written) == total_named(chosen, extents, written, chosen.size)
  } by {
    uses_add_up(scopes, layouts, extents, chosen, new_names, written, scopes.size)
  }

  prove every kept: Text {
    every given: Text {
      if is_kept_beside(chosen, layouts, kept, given) {
        is_in_the_way(scopes, new_names, kept, given)
      }
    }
  }
}

proof fn ids_are_crowding(
  scopes: [Scope],
  layouts: [Layout],
  chosen: [Text],
  new_names: [Map<Text, Text>],
  at: Int,
) {
  require is_renaming_of(new_names, scopes, layouts, chosen), 0 <= at < scopes.size
  claim layouts[at].ids.size <= crowding(scopes, new_names, at)

  spec renamed = new_names[at].entry_list().filter(entry => is_renamable(scopes, at, entry.key))
  pigeonhole(layouts[at].ids.entry_list(), entry => entry.key, renamed.map(entry => entry.key))
}

pub proof fn renaming_is_frugal(
  scopes: [Scope],
  layouts: [Layout],
  chosen: [Text],
  new_names: [Map<Text, Text>],
) {
  require is_renaming_of(new_names, scopes, layouts, chosen), are_few(chosen, layouts)
  claim every some_names: List<Text> {
    if some_names.size > 0 and are_brand_new(scopes, new_names, some_names) {
      any at in 0..scopes.size { some_names.size <= crowding(scopes, new_names, at) }
    }
  } by {
    prove every at, layout in layouts { layout.ids.size <= crowding(scopes, new_names, at) } by {
      ids_are_crowding(scopes, layouts, chosen, new_names, at)
    }
  }
}
