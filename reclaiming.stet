// Lets variables claim the names that they had in an earlier release, and decides which stay.

part proofs/reclaiming

import ./alphabet { Alphabet }
import ./layout { Extent, Layout, are_extents_of, are_numbered, id_count }

// Returns each variable's former name, if it has one, by its id.
pub fn former_names_by_id(layouts: [Layout], former_names: [Map<Text, Text>]) -> List<Text?> {
  proved require are_numbered(layouts) and former_names.size == layouts.size
  proved require every layout in layouts { layout.is_sound() }
  claim result.size == id_count(layouts)
  claim every at, layout in layouts { lists_names(result, layout, former_names[at]) }

  var names = List<Text?>()
  for at, layout in layouts {
    names.grow_to(layout.end_id, none)
    for original, id in layout.ids {
      invariant every i in 0..at { lists_names(names, layouts[i], former_names[i]) }
      invariant every other: Text {
        if layout.ids.get(other) is some(done)
            and done >= layout.first_id
            and not _rest.has(other) {
          names[done] == former_names[at].get(other)
        }
      }

      if id >= layout.first_id { names[id] = former_names[at].get(original) }
    }
  }

  names
}

// Lets the variables claim their former names in turn. Returns those that stay, by id.
pub fn claim_names(
  former: [Text?],
  layouts: [Layout],
  extents: [Extent],
  alphabet: Alphabet,
  reserved: [Text],
) -> List<Text?> {
  proved require former.size == extents.size and are_extents_of(extents, layouts)
  claim result.size == former.size and can_all_stay(result, layouts, extents)
  claim every id in 0..former.size {
    is_decided(result, former, layouts, extents, alphabet, reserved, id)
  }

  // Equally busy variables stay in order of id, which is the order of their scopes.
  var order: List<Size> = List.filled_by(extents.size, id => id)
  order.sort_by_int(id => -extents[id].count)
  prove every id in 0..extents.size { order.has(id) }
  prove every j in 0..order.size {
    every i in 0..j { goes_before(extents, order[i], order[j]) }
  }

  words = Set.of(reserved)
  var staying = List<Text?>.filled(former.size, none), taken = layouts.map(layout => layout.kept)
  for turn, id in order {
    invariant staying.size == former.size and can_all_stay(staying, layouts, extents)
    invariant are_taken(taken, staying, layouts, extents)
    invariant every i in turn..order.size { staying[order[i]] is none }
    invariant every i in 0..turn {
      is_decided(staying, former, layouts, extents, alphabet, reserved, order[i])
    }

    prove every other, stayed in staying { stayed is none or goes_before(extents, other, id) }
    name = former[id] else continue
    if not alphabet.has_name(name) or words.has(name) { continue }
    if take_if_free(edit taken, extents[id].scopes, name) { staying[id] = name }
  }

  staying
}

// Takes a name in all of these scopes, unless one of them has it already.
fn take_if_free(edit taken: [Set<Text>], scopes: [Size], name: Str) -> Bool {
  proved require every scope in scopes { scope < taken.size }
  claim result == every scope in scopes { not (old taken)[scope].has(name) }
  claim has_added(taken, old taken, if result { scopes } else { [] }, name)

  if scopes.any(scope => taken[scope].has(name)) { return false }
  for scope in scopes { taken[scope].add(name) }

  true
}
