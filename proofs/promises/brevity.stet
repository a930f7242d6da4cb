// Says what it is for names to be short, in terms of the user's scopes, and proves it from what's
// known of ids.

import ../../alphabet { Alphabet }
import ../../layout { Extent, Layout, are_numbered, id_count }
import ../../name_table { Declared }
import ../../naming {
  are_few, are_ranked, are_shortest, gives, is_blocked, is_kept, is_kept_beside, is_unambiguous,
  total_named,
}
import ../../scope { Scope, times_written }
import ../../setting_aside { Rest, stays_as }
import ./former_names_stay { has_stayed, marks_stayed }
import ./meaning {
  Variable, are_counted, are_variables_of, id_is_one_variable, ids_are_renamable, is_renamable,
  is_spelled_out, meaning, share_ids,
}

// Whether a scope that needs one of home's variables also needs something that's now written this
// way.
pub spec fn is_in_use_beside(
  scopes: [Scope],
  new_names: [Map<Text, Text>],
  home: Int,
  name: Text,
  written: Text,
) -> Bool {
  opaque
  any at in 0..new_names.size {
    new_names[at].has(name)
      and meaning(scopes, at, name) == Variable { scope: home, name }
      and any other: Text { new_names[at].get(other) == written }
  }
}

// Whether a name refers to a variable that's given a fresh name: it may be renamed, and has no
// former name that stayed.
pub spec fn is_fresh(
  scopes: [Scope],
  earlier: [Declared],
  new_names: [Map<Text, Text>],
  at: Int,
  name: Text,
) -> Bool {
  require 0 <= at < new_names.size

  is_renamable(scopes, at, name) and not has_stayed(scopes, earlier, new_names, at, name)
}

// How often the variables with fresh names are now written this way, in the whole tree.
pub spec fn total_use(
  scopes: [Scope],
  earlier: [Declared],
  new_names: [Map<Text, Text>],
  written: Text,
) -> Int {
  range_list(0, scopes.size).sum(at => use_from(scopes, earlier, new_names, at, written))
}

// The same, for the one variable of a scope that has this new name, if there is one.
spec fn use_from(
  scopes: [Scope],
  earlier: [Declared],
  new_names: [Map<Text, Text>],
  at: Int,
  written: Text,
) -> Int {
  if not (0 <= at < scopes.size and at < new_names.size) { return 0 }
  declares = scopes[at].declares
  i = declares.find_where(name => is_renamed_to(scopes, earlier, new_names, at, name, written))
    else return 0
  times_written(scopes, at, declares[i])
}

spec fn is_renamed_to(
  scopes: [Scope],
  earlier: [Declared],
  new_names: [Map<Text, Text>],
  at: Int,
  name: Text,
  written: Text,
) -> Bool {
  require 0 <= at < new_names.size

  is_fresh(scopes, earlier, new_names, at, name) and new_names[at].get(name) == written
}

// Whether a scope needs something that's written this way because it's left alone or has stayed.
pub spec fn is_kept_in(
  scopes: [Scope],
  earlier: [Declared],
  new_names: [Map<Text, Text>],
  at: Int,
  written: Text,
) -> Bool {
  require 0 <= at < new_names.size

  any name: Text {
    new_names[at].get(name) == written and not is_fresh(scopes, earlier, new_names, at, name)
  }
}

// Whether some scope needs both a name that has to be kept, and a variable that was given another.
pub spec fn is_in_the_way(
  scopes: [Scope],
  earlier: [Declared],
  new_names: [Map<Text, Text>],
  kept: Text,
  given: Text,
) -> Bool {
  opaque
  any at in 0..new_names.size {
    is_kept_in(scopes, earlier, new_names, at, kept)
      and any name: Text { is_renamed_to(scopes, earlier, new_names, at, name, given) }
  }
}

// These are different names, which were each given to some variable and aren't kept anywhere.
pub spec fn are_brand_new(
  scopes: [Scope],
  earlier: [Declared],
  new_names: [Map<Text, Text>],
  some_names: [Text],
) -> Bool {
  some_names.all_distinct(written => written) and every written in some_names {
    (any at in 0..new_names.size {
      any name: Text { is_renamed_to(scopes, earlier, new_names, at, name, written) }
    }) and every at in 0..new_names.size { not is_kept_in(scopes, earlier, new_names, at, written) }
  }
}

// How many variables with fresh names a scope needs.
pub spec fn crowding(
  scopes: [Scope],
  earlier: [Declared],
  new_names: [Map<Text, Text>],
  at: Int,
) -> Int {
  require 0 <= at < new_names.size

  new_names[at].entry_list().count(entry => is_fresh(scopes, earlier, new_names, at, entry.key))
}

// The fresh names keep the three rules on length, ranking and the number of names.
pub spec fn is_brief(
  new_names: [Map<Text, Text>],
  scopes: [Scope],
  earlier: [Declared],
  alphabet: Alphabet,
  reserved: [Text],
) -> Bool {
  new_names.size == scopes.size
    and is_shortest(new_names, scopes, earlier, alphabet, reserved)
    and is_busiest_first(new_names, scopes, earlier, alphabet, reserved)
    and is_frugal(new_names, scopes, earlier)
}

spec fn is_shortest(
  new_names: [Map<Text, Text>],
  scopes: [Scope],
  earlier: [Declared],
  alphabet: Alphabet,
  reserved: [Text],
) -> Bool {
  require new_names.size == scopes.size

  every at in 0..scopes.size {
    every name: Text {
      every shorter: Text {
        if scopes[at].declares.has(name)
            and is_fresh(scopes, earlier, new_names, at, name)
            and new_names[at].get(name) is some(written)
            and alphabet.has_shorter(shorter, written, reserved) {
          is_in_use_beside(scopes, new_names, at, name, shorter)
        }
      }
    }
  }
}

spec fn is_busiest_first(
  new_names: [Map<Text, Text>],
  scopes: [Scope],
  earlier: [Declared],
  alphabet: Alphabet,
  reserved: [Text],
) -> Bool {
  require new_names.size == scopes.size

  every long: Text {
    every short: Text {
      if alphabet.has_shorter(short, long, reserved)
          and total_use(scopes, earlier, new_names, short)
            < total_use(scopes, earlier, new_names, long) {
        is_in_the_way(scopes, earlier, new_names, short, long)
          or is_in_the_way(scopes, earlier, new_names, long, short)
      }
    }
  }
}

spec fn is_frugal(new_names: [Map<Text, Text>], scopes: [Scope], earlier: [Declared]) -> Bool {
  require new_names.size == scopes.size

  every some_names: List<Text> {
    if some_names.size > 0 and are_brand_new(scopes, earlier, new_names, some_names) {
      any at in 0..scopes.size { some_names.size <= crowding(scopes, earlier, new_names, at) }
    }
  }
}

// The layouts have ids for just the variables with fresh names, which are the ones that were
// chosen.
pub spec fn is_renaming_of(
  new_names: [Map<Text, Text>],
  scopes: [Scope],
  earlier: [Declared],
  layouts: [Layout],
  chosen: [Text],
) -> Bool {
  share_ids(layouts, scopes)
    and new_names.size == scopes.size
    and chosen.size == id_count(layouts)
    and every at, layout in layouts {
      is_unambiguous(chosen, layout)
        and (every name in scopes[at].declares { new_names[at].has(name) })
        and every name: Text {
          layout.ids.has(name)
              == (new_names[at].has(name) and is_fresh(scopes, earlier, new_names, at, name))
            and (if layout.ids.get(name) is some(id) { new_names[at].get(name) == chosen.get(id) })
            and if layout.kept.has(name) { is_kept_in(scopes, earlier, new_names, at, name) }
        }
    }
}

pub proof fn afresh_is_renaming(
  scopes: [Scope],
  layouts: [Layout],
  extents: [Extent],
  chosen: [Text],
  new_names: [Map<Text, Text>],
) {
  require are_variables_of(layouts, extents, scopes), is_spelled_out(new_names, layouts, chosen)
  require chosen.size == extents.size, every layout in layouts { is_unambiguous(chosen, layout) }
  claim is_renaming_of(new_names, scopes, [], layouts, chosen)

  prove every at, layout in layouts {
    every name: Text {
      if layout.has(name) {
        layout.ids.has(name) == is_fresh(scopes, [], new_names, at, name)
      }
    }
  } by {
    ids_are_renamable(scopes, layouts, at, name)
  }
}

pub proof fn rest_is_renaming(
  scopes: [Scope],
  earlier: [Declared],
  layouts: [Layout],
  extents: [Extent],
  staying: [Text?],
  rest: Rest,
  rest_names: [Text],
  chosen: [Text],
  new_names: [Map<Text, Text>],
) {
  require are_variables_of(layouts, extents, scopes), is_spelled_out(new_names, layouts, chosen)
  require marks_stayed(staying, scopes, earlier, layouts, new_names)
  require rest.is_of(staying, layouts, extents), rest.has_joined(chosen, staying, rest_names)
  require are_numbered(rest.layouts), rest_names.size == id_count(rest.layouts)
  require every layout in rest.layouts { is_unambiguous(rest_names, layout) }
  claim is_renaming_of(new_names, scopes, earlier, rest.layouts, rest_names)
  claim are_counted(rest.extents, rest.layouts, scopes)

  prove share_ids(rest.layouts, scopes)
  prove every at, layout in layouts {
    every name: Text {
      if layout.has(name) {
        rest.layouts[at].ids.has(name) == is_fresh(scopes, earlier, new_names, at, name)
      }
    }
  } by {
    ids_are_renamable(scopes, layouts, at, name)
  }

  prove every at, layout in layouts {
    every name: Text {
      every written: Text {
        if stays_as(layout, staying, name, written) or (layout.kept.has(name) and written == name) {
          new_names[at].get(name) == written and is_kept_in(scopes, earlier, new_names, at, written)
        }
      }
    }
  }
}

proof fn variable_is_shortest(
  new_names: [Map<Text, Text>],
  scopes: [Scope],
  earlier: [Declared],
  layouts: [Layout],
  chosen: [Text],
  home: Int,
  name: Text,
  shorter: Text,
) {
  require is_renaming_of(new_names, scopes, earlier, layouts, chosen)
  require 0 <= home < scopes.size, scopes[home].declares.has(name), layouts[home].ids.has(name)

  spec id = layouts[home].ids[name]
  claim if is_blocked(chosen, layouts, id, shorter) {
    is_in_use_beside(scopes, new_names, home, name, shorter)
  }

  spec variable = Variable { scope: home, name }
  prove every at, layout in layouts {
    every other: Text {
      if layout.ids.get(other) == id { other == name and meaning(scopes, at, name) == variable }
    }
  } by {
    id_is_one_variable(scopes, layouts, variable, at, other)
  }
}

proof fn renaming_is_shortest(
  scopes: [Scope],
  earlier: [Declared],
  layouts: [Layout],
  chosen: [Text],
  new_names: [Map<Text, Text>],
  alphabet: Alphabet,
  reserved: [Text],
) {
  require is_renaming_of(new_names, scopes, earlier, layouts, chosen),
    are_shortest(chosen, layouts, alphabet, reserved)
  claim is_shortest(new_names, scopes, earlier, alphabet, reserved)

  prove every at in 0..scopes.size {
    every name: Text {
      every shorter: Text {
        if scopes[at].declares.has(name)
            and is_fresh(scopes, earlier, new_names, at, name)
            and alphabet.has_shorter(shorter, new_names[at][name], reserved) {
          is_in_use_beside(scopes, new_names, at, name, shorter)
        }
      }
    }
  } by {
    variable_is_shortest(new_names, scopes, earlier, layouts, chosen, at, name, shorter)
  }
}

proof fn scope_adds_its_use(
  scopes: [Scope],
  earlier: [Declared],
  layouts: [Layout],
  extents: [Extent],
  chosen: [Text],
  new_names: [Map<Text, Text>],
  written: Text,
  at: Int,
) {
  require is_renaming_of(new_names, scopes, earlier, layouts, chosen), extents.size == chosen.size
  require 0 <= at < scopes.size, are_counted(extents, layouts, scopes)

  spec layout = layouts[at]
  claim total_named(chosen, extents, written, layout.end_id)
    == total_named(chosen, extents, written, layout.first_id)
      + use_from(scopes, earlier, new_names, at, written)

  prove layout.first_id <= layout.end_id <= chosen.size
  spec declares = scopes[at].declares
  if declares.find_where(name => is_renamed_to(scopes, earlier, new_names, at, name, written))
      is some(i) {
    spec id = layout.ids[declares[i]]
    prove every other in layout.first_id..layout.end_id {
      layout.has_id(other) and (chosen[other] == written) == (other == id)
    }

    others_add_nothing(chosen, extents, written, layout.first_id, id)
    others_add_nothing(chosen, extents, written, id + 1, layout.end_id)
  } else {
    prove every id in layout.first_id..layout.end_id { layout.has_id(id) and chosen[id] != written }
  }
}

proof fn others_add_nothing(chosen: [Text], extents: [Extent], written: Text, from: Int, to: Int) {
  require 0 <= from <= to <= chosen.size, extents.size == chosen.size
  require every id in from..to { chosen[id] != written }
  claim total_named(chosen, extents, written, to) == total_named(chosen, extents, written, from)
  decreases to - from

  if from < to { others_add_nothing(chosen, extents, written, from, to - 1) }
}

proof fn uses_add_up(
  scopes: [Scope],
  earlier: [Declared],
  layouts: [Layout],
  extents: [Extent],
  chosen: [Text],
  new_names: [Map<Text, Text>],
  written: Text,
  end: Int,
) {
  require is_renaming_of(new_names, scopes, earlier, layouts, chosen), extents.size == chosen.size
  require 0 <= end <= scopes.size, are_counted(extents, layouts, scopes)
  claim range_list(0, end).sum(at => use_from(scopes, earlier, new_names, at, written))
    == total_named(chosen, extents, written, id_count(layouts[..end]))
  decreases end

  if end > 0 {
    uses_add_up(scopes, earlier, layouts, extents, chosen, new_names, written, end - 1)
    scope_adds_its_use(scopes, earlier, layouts, extents, chosen, new_names, written, end - 1)
  }
}

proof fn renaming_is_ranked(
  scopes: [Scope],
  earlier: [Declared],
  layouts: [Layout],
  extents: [Extent],
  chosen: [Text],
  new_names: [Map<Text, Text>],
  alphabet: Alphabet,
  reserved: [Text],
) {
  require is_renaming_of(new_names, scopes, earlier, layouts, chosen), extents.size == chosen.size
  require are_counted(extents, layouts, scopes)
  require are_ranked(chosen, layouts, extents, alphabet, reserved)
  claim is_busiest_first(new_names, scopes, earlier, alphabet, reserved)

  prove every written: Text {
    total_use(scopes, earlier, new_names, written)
      == total_named(chosen, extents, written, chosen.size)
  } by {
    uses_add_up(scopes, earlier, layouts, extents, chosen, new_names, written, scopes.size)
  }

  prove every kept: Text {
    every given: Text {
      if is_kept_beside(chosen, layouts, kept, given) {
        is_in_the_way(scopes, earlier, new_names, kept, given)
      }
    }
  }
}

proof fn ids_are_crowding(
  scopes: [Scope],
  earlier: [Declared],
  layouts: [Layout],
  chosen: [Text],
  new_names: [Map<Text, Text>],
  at: Int,
) {
  require is_renaming_of(new_names, scopes, earlier, layouts, chosen), 0 <= at < scopes.size
  claim layouts[at].ids.size <= crowding(scopes, earlier, new_names, at)

  spec renamed =
    new_names[at].entry_list().filter(entry => is_fresh(scopes, earlier, new_names, at, entry.key))
  pigeonhole(layouts[at].ids.entry_list(), entry => entry.key, renamed.map(entry => entry.key))
}

proof fn renaming_is_frugal(
  scopes: [Scope],
  earlier: [Declared],
  layouts: [Layout],
  chosen: [Text],
  new_names: [Map<Text, Text>],
) {
  require is_renaming_of(new_names, scopes, earlier, layouts, chosen), are_few(chosen, layouts)
  claim is_frugal(new_names, scopes, earlier)

  prove every some_names: List<Text> {
    if some_names.size > 0 and are_brand_new(scopes, earlier, new_names, some_names) {
      any at in 0..scopes.size { some_names.size <= crowding(scopes, earlier, new_names, at) }
    }
  } by {
    prove every at, layout in layouts {
      layout.ids.size <= crowding(scopes, earlier, new_names, at)
    } by {
      ids_are_crowding(scopes, earlier, layouts, chosen, new_names, at)
    }
  }
}

pub proof fn renaming_is_brief(
  scopes: [Scope],
  earlier: [Declared],
  layouts: [Layout],
  extents: [Extent],
  chosen: [Text],
  new_names: [Map<Text, Text>],
  alphabet: Alphabet,
  reserved: [Text],
) {
  require is_renaming_of(new_names, scopes, earlier, layouts, chosen)
  require extents.size == chosen.size, are_counted(extents, layouts, scopes)
  require are_shortest(chosen, layouts, alphabet, reserved), are_few(chosen, layouts)
  require are_ranked(chosen, layouts, extents, alphabet, reserved)
  claim is_brief(new_names, scopes, earlier, alphabet, reserved)

  renaming_is_shortest(scopes, earlier, layouts, chosen, new_names, alphabet, reserved)
  renaming_is_ranked(scopes, earlier, layouts, extents, chosen, new_names, alphabet, reserved)
  renaming_is_frugal(scopes, earlier, layouts, chosen, new_names)
}
