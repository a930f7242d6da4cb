// Decides which variables keep the names that they had in an earlier release.

import ./alphabet { Alphabet }
import ./layout { Extent, Layout }

// Returns each variable's former name if that stays, by its id. They claim their names in turn.
pub fn claim_names(
  layouts: [Layout],
  extents: [Extent],
  former_names: [Map<Text, Text>],
  alphabet: Alphabet,
  reserved: [Text],
) -> List<Text?> {
  // Equally busy variables stay in order of id, which is the order of their scopes.
  var order: List<Size> = List.filled_by(extents.size, id => id)
  order.sort_by_int(id => -extents[id].count)

  words = Set.of(reserved)
  var staying = former_names_by_id(layouts, former_names, extents.size)
  var taken = layouts.map(layout => layout.kept)
  for id in order {
    name = staying[id] else continue
    scopes = extents[id].scopes
    if alphabet.has_name(name)
        and not words.has(name)
        and scopes.all(at => not taken[at].has(name)) {
      for at in scopes { taken[at].add(name) }
    } else {
      staying[id] = none
    }
  }

  staying
}

fn former_names_by_id(
  layouts: [Layout],
  former_names: [Map<Text, Text>],
  variable_count: Size,
) -> List<Text?> {
  var names = List<Text?>.filled(variable_count, none)
  for at, layout in layouts {
    for original, id in layout.ids {
      if id >= layout.first_id { names[id] = former_names[at].get(original) }
    }
  }

  names
}
