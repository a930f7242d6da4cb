// Chooses a name for each slot.

import ./alphabet { Alphabet }
import ./slots { Layout }

// Goes through the alphabet's names, shortest first, and gives each to the busiest slot that's
// still waiting and doesn't share a scope with a kept name of that spelling.
pub fn name_slots(
  ranked: [Size],
  layouts: [Layout],
  alphabet: Alphabet,
  reserved: [Text],
) -> Map<Size, Text> {
  claim are_distinct(result)
  claim every slot: Size {
    if result.get(slot) is some(name) { not reserved.has(name) }
  }

  claim every layout in layouts { avoids_kept(result, layout) }

  keepers = scopes_by_kept_name(layouts)
  var names = Map<Size, Text>(), unavailable = Set.of(reserved), position: Size = 0

  // The busiest is last, where it's cheap to remove.
  var waiting = ranked.reversed()

  // Scopes that hold every waiting slot. Without this, a scope with thousands of short exports
  // would be searched again for each of them.
  var crowded = Set<Size>()
  while not waiting.is_empty() {
    invariant are_distinct(names)
    invariant every word in reserved { unavailable.has(word) }
    invariant every slot: Size {
      if names.get(slot) is some(given) { unavailable.has(given) and not reserved.has(given) }
    }

    invariant every layout in layouts { avoids_kept(names, layout) }

    name = alphabet.name_at(position)
    position += 1
    if not unavailable.add(name) { continue }

    scopes = keepers.get(name) else []
    if scopes.any(scope => crowded.has(scope)) { continue }

    blocked = slots_in(layouts, scopes)
    if waiting.find_last_where(slot => not blocked.has(slot)) is some(at) {
      names[waiting.remove(at)] = name
    } else {
      crowded.extend(scopes.filter(scope => holds_all(layouts[scope], waiting)))
    }
  }

  names
}

fn scopes_by_kept_name(layouts: [Layout]) -> Map<Text, List<Size>> {
  claim every at, layout in layouts {
    every name: Text {
      if layout.kept.has(name) { result.get(name) is some(scopes) and scopes.has(at) }
    }
  }

  var keepers = Map<Text, List<Size>>()
  for at, layout in layouts {
    for name in layout.kept { keepers.get_or_insert(name, []).push(at) }
  }

  keepers
}

fn slots_in(layouts: [Layout], scopes: [Size]) -> Set<Size> {
  claim every at in scopes {
    at < layouts.size and every name: Text {
      if layouts[at].slots.get(name) is some(slot) { result.has(slot) }
    }
  }

  var slots = Set<Size>()
  for at in scopes {
    for _, slot in layouts[at].slots { slots.add(slot) }
  }

  slots
}

fn holds_all(layout: Layout, slots: [Size]) -> Bool {
  held = Set.of(layout.slots.values())
  slots.all(slot => held.has(slot))
}

pub spec fn are_distinct(names: Map<Size, Text>) -> Bool {
  every one: Size {
    every other: Size {
      if names.has(one) and names.get(one) == names.get(other) { one == other }
    }
  }
}

// None of a scope's slots is named like something that the scope keeps.
pub spec fn avoids_kept(names: Map<Size, Text>, layout: Layout) -> Bool {
  every original: Text {
    if layout.slots.get(original) is some(slot) and names.get(slot) is some(name) {
      not layout.kept.has(name)
    }
  }
}
