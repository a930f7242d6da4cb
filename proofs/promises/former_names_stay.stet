// Says what it is for former names to stay, in terms of the user's scopes and table, and proves it
// from what's known of ids.

import ../../alphabet { Alphabet }
import ../../layout { Extent, Layout }
import ../../matching { are_former_names, former_name, former_names_differ }
import ../../name_table { Declared }
import ../../naming { is_unambiguous }
import ../../reclaiming { goes_before, is_decided, is_forestalled, lists_names, stays_in }
import ../../scope { Scope, times_written }
import ./meaning {
  Variable, are_variables_of, id_is_one_variable, ids_are_renamable, is_renamable, is_spelled_out,
  meaning,
}

// Whether a name refers to a variable that may be renamed, and is still written as it was in the
// earlier release.
pub spec fn has_stayed(
  scopes: [Scope],
  earlier: [Declared],
  new_names: [Map<Text, Text>],
  at: Int,
  name: Text,
) -> Bool {
  require 0 <= at < new_names.size

  is_renamable(scopes, at, name)
    and meaning(scopes, at, name) is some(variable)
    and former_name(scopes, earlier, variable.scope, name) is some(former)
    and new_names[at].get(name) == former
}

// Whether a scope that needs one of home's variables also needs something that's now written this
// way, and is either left alone or claimed that name first.
pub spec fn is_taken_first(
  scopes: [Scope],
  earlier: [Declared],
  new_names: [Map<Text, Text>],
  home: Int,
  name: Text,
  written: Text,
) -> Bool {
  opaque
  variable = Variable { scope: home, name }
  any at in 0..new_names.size {
    new_names[at].has(name) and meaning(scopes, at, name) == variable and any other: Text {
      new_names[at].get(other) == written
        and if is_renamable(scopes, at, other) {
          has_stayed(scopes, earlier, new_names, at, other)
            and meaning(scopes, at, other) is some(rival)
            and claims_before(scopes, rival, variable)
        } else {
          other == written
        }
    }
  }
}

// The most written variable claims first, and on a tie the one in the earlier scope.
pub spec fn claims_before(scopes: [Scope], one: Variable, other: Variable) -> Bool {
  if not (0 <= one.scope < scopes.size and 0 <= other.scope < scopes.size) { return false }
  lead = times_written(scopes, one.scope, one.name) - times_written(scopes, other.scope, other.name)
  lead > 0 or (lead == 0 and one.scope < other.scope)
}

// Each variable that may be renamed has its former name, unless there's a reason why not.
pub spec fn is_stable(
  new_names: [Map<Text, Text>],
  scopes: [Scope],
  earlier: [Declared],
  alphabet: Alphabet,
  reserved: [Text],
) -> Bool {
  new_names.size == scopes.size and every at, scope in scopes {
    every name in scope.declares {
      if is_renamable(scopes, at, name)
          and former_name(scopes, earlier, at, name) is some(former)
          and alphabet.can_spell(former)
          and not reserved.has(former) {
        new_names[at].get(name) == former
          or is_taken_first(scopes, earlier, new_names, at, name, former)
      }
    }
  }
}

// The ids whose claims succeeded are those of just the variables that have stayed.
pub spec fn marks_stayed(
  staying: [Text?],
  scopes: [Scope],
  earlier: [Declared],
  layouts: [Layout],
  new_names: [Map<Text, Text>],
) -> Bool {
  new_names.size == layouts.size and every at, layout in layouts {
    every name: Text {
      if layout.ids.get(name) is some(id) {
        id < staying.size
          and (staying[id] is not none) == has_stayed(scopes, earlier, new_names, at, name)
      }
    }
  }
}

// Wherever an id turns up, it has the count and the former name of the variable that's meant there.
spec fn is_traced(
  scopes: [Scope],
  earlier: [Declared],
  layouts: [Layout],
  extents: [Extent],
  former: [Text?],
  at: Int,
  name: Text,
) -> Bool {
  require 0 <= at < layouts.size, layouts.size == scopes.size, former.size == extents.size

  if layouts[at].ids.get(name) is some(id) {
    meaning(scopes, at, name) is some(variable)
      and variable.name == name
      and 0 <= variable.scope < scopes.size
      and layouts[variable.scope].first_id <= id < layouts[variable.scope].end_id
      and id < former.size
      and former[id] == former_name(scopes, earlier, variable.scope, name)
      and extents[id].count == times_written(scopes, variable.scope, name)
  }
}

proof fn id_is_traced(
  scopes: [Scope],
  earlier: [Declared],
  layouts: [Layout],
  extents: [Extent],
  former_names: [Map<Text, Text>],
  former: [Text?],
  at: Int,
  name: Text,
) {
  require are_variables_of(layouts, extents, scopes),
    are_former_names(former_names, scopes, earlier)
  require former.size == extents.size, 0 <= at < scopes.size
  require every i, layout in layouts { lists_names(former, layout, former_names[i]) }
  claim is_traced(scopes, earlier, layouts, extents, former, at, name)
  decreases at

  if not scopes[at].declares.has(name) and scopes[at].parent is some(parent) and parent < at {
    id_is_traced(scopes, earlier, layouts, extents, former_names, former, parent, name)
  }
}

// Each variable has the name that stayed for it, if one did, and otherwise an allowed one.
pub spec fn has_staying_names(
  chosen: [Text],
  staying: [Text?],
  alphabet: Alphabet,
  reserved: [Text],
) -> Bool {
  chosen.size == staying.size and every id, name in chosen {
    (staying[id] is none or staying[id] == name)
      and alphabet.can_spell(name)
      and not reserved.has(name)
  }
}

// A variable can't be given a name that it failed to claim, since what stopped it is still there.
proof fn lost_name_is_not_chosen(
  scopes: [Scope],
  layouts: [Layout],
  extents: [Extent],
  staying: [Text?],
  chosen: [Text],
  id: Int,
) {
  require are_variables_of(layouts, extents, scopes),
    every layout in layouts { is_unambiguous(chosen, layout) }
  require chosen.size == staying.size, staying.size == extents.size, 0 <= id < staying.size
  require every other, name in chosen { staying[other] is none or staying[other] == name }
  claim not is_forestalled(staying, layouts, extents, id, chosen[id])
}

// Of two variables with the same former name, the order of their ids is that of their scopes.
proof fn rival_claims_before(
  scopes: [Scope],
  earlier: [Declared],
  layouts: [Layout],
  extents: [Extent],
  former: [Text?],
  at: Int,
  name: Text,
  other: Text,
) {
  require are_variables_of(layouts, extents, scopes),
    former.size == extents.size,
    0 <= at < scopes.size
  require is_traced(scopes, earlier, layouts, extents, former, at, name),
    is_traced(scopes, earlier, layouts, extents, former, at, other)
  claim if layouts[at].ids.get(name) is some(id)
      and layouts[at].ids.get(other) is some(other_id)
      and former[id] is not none
      and former[id] == former[other_id]
      and goes_before(extents, other_id, id) {
    meaning(scopes, at, name) is some(variable)
      and meaning(scopes, at, other) is some(rival)
      and claims_before(scopes, rival, variable)
  }

  if meaning(scopes, at, name) is some(variable) {
    former_names_differ(scopes, earlier, variable.scope, name, other)
  }
}

proof fn loss_has_reason(
  scopes: [Scope],
  earlier: [Declared],
  layouts: [Layout],
  extents: [Extent],
  former: [Text?],
  staying: [Text?],
  chosen: [Text],
  new_names: [Map<Text, Text>],
  home: Int,
  name: Text,
  at: Size,
) {
  require are_variables_of(layouts, extents, scopes), is_spelled_out(new_names, layouts, chosen)
  require chosen.size == extents.size, former.size == extents.size, staying.size == extents.size
  require marks_stayed(staying, scopes, earlier, layouts, new_names)
  require every id, stayed in staying {
    stayed is none or (stayed == chosen[id] and stayed == former[id])
  }

  require at < scopes.size,
    every other: Text {
      is_traced(scopes, earlier, layouts, extents, former, at, other)
    }

  require 0 <= home < scopes.size, scopes[home].declares.has(name), layouts[home].ids.has(name)

  spec id = layouts[home].ids[name]

  require id < extents.size, extents[id].scopes.has(at)

  claim if former[id] is some(written)
      and (layouts[at].kept.has(written) or any other in 0..staying.size {
        stays_in(staying, extents, other, at, written) and goes_before(extents, other, id)
      }) {
    is_taken_first(scopes, earlier, new_names, home, name, written)
  }

  spec variable = Variable { scope: home, name }
  prove every other: Text {
    if layouts[at].ids.get(other) == id { other == name and meaning(scopes, at, name) == variable }
  } by {
    id_is_one_variable(scopes, layouts, variable, at, other)
  }

  prove layouts[at].ids.get(name) == id
    and new_names[at].has(name)
    and meaning(scopes, at, name) == variable
  if former[id] is some(written) {
    ids_are_renamable(scopes, layouts, at, written)

    prove every other: Text {
      if layouts[at].ids.get(other) is some(other_id)
          and staying[other_id] == written
          and goes_before(extents, other_id, id) {
        is_taken_first(scopes, earlier, new_names, home, name, written)
      }
    } by {
      rival_claims_before(scopes, earlier, layouts, extents, former, at, name, other)
    }
  }
}

pub proof fn renaming_is_stable(
  scopes: [Scope],
  earlier: [Declared],
  layouts: [Layout],
  extents: [Extent],
  former_names: [Map<Text, Text>],
  former: [Text?],
  staying: [Text?],
  chosen: [Text],
  new_names: [Map<Text, Text>],
  alphabet: Alphabet,
  reserved: [Text],
) {
  require are_variables_of(layouts, extents, scopes),
    are_former_names(former_names, scopes, earlier)
  require former.size == extents.size, staying.size == extents.size
  require every at, layout in layouts { lists_names(former, layout, former_names[at]) }
  require every id in 0..former.size {
    is_decided(staying, former, layouts, extents, alphabet, reserved, id)
  }

  require has_staying_names(chosen, staying, alphabet, reserved),
    is_spelled_out(new_names, layouts, chosen)
  require every layout in layouts { is_unambiguous(chosen, layout) }
  claim marks_stayed(staying, scopes, earlier, layouts, new_names)
  claim is_stable(new_names, scopes, earlier, alphabet, reserved)

  prove every id, stayed in staying { (stayed is not none) == (former[id] == chosen[id]) } by {
    lost_name_is_not_chosen(scopes, layouts, extents, staying, chosen, id)
  }

  prove every at, layout in layouts {
    every name: Text {
      is_traced(scopes, earlier, layouts, extents, former, at, name)
        and if layout.has(name) { layout.ids.has(name) == is_renamable(scopes, at, name) }
    }
  } by {
    id_is_traced(scopes, earlier, layouts, extents, former_names, former, at, name)
    ids_are_renamable(scopes, layouts, at, name)
  }

  prove every home, layout in layouts {
    every name: Text {
      if scopes[home].declares.has(name)
          and layout.ids.get(name) is some(id)
          and former[id] is some(written)
          and is_forestalled(staying, layouts, extents, id, written) {
        is_taken_first(scopes, earlier, new_names, home, name, written)
      }
    }
  } by {
    spec id = layout.ids[name]
    spec written = former[id] else name
    prove every at in extents[id].scopes {
      if layouts[at].kept.has(written) or any other in 0..staying.size {
        stays_in(staying, extents, other, at, written) and goes_before(extents, other, id)
      } {
        is_taken_first(scopes, earlier, new_names, home, name, written)
      }
    } by {
      loss_has_reason(
        scopes, earlier, layouts, extents, former, staying, chosen, new_names, home, name, at,
      )
    }
  }
}
