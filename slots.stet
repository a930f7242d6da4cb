// Decides which variables share a name. A slot stands for a name that hasn't been chosen yet.

import ./needs { Needs }
import ./scope { Scope, find_exposed, is_tree }

// What becomes of each name that a scope needs: it has a slot, or else it's kept as it is.
pub data Layout { slots: Map<Text, Size> = Map(), kept: Set<Text> = Set() }

// Returns the layout of each scope, in the same order. Going from the outside in, and always taking
// the lowest free slot, uses no more slots than the most crowded scope needs.
pub fn lay_out(scopes: [Scope], needs: [Needs]) -> List<Layout> {
  proved require is_tree(scopes)

  is_exposed = find_exposed(scopes)
  var layouts = List<Layout>()
  for at, scope in scopes {
    var layout = if scope.parent is some(parent) {
      inherit(layouts[parent], needs[at])
    } else {
      inherit(Layout {}, needs[at])
    }

    layout.kept.extend(if is_exposed[at] { scope.declares } else { scope.exports })
    layout.add_variables(busiest_first(needs[at].own))
    layouts.push(layout)
  }

  layouts
}

// An outer name that has no slot in the enclosing scope is kept. That includes every undeclared
// one.
fn inherit(enclosing: Layout, needs: Needs) -> Layout {
  var layout = Layout {}
  for name, _ in needs.outer {
    if enclosing.slots.get(name) is some(slot) {
      layout.slots[name] = slot
    } else {
      layout.kept.add(name)
    }
  }

  layout
}

// Gives a slot to each of these names that isn't kept.
fn Layout.add_variables(edit self, names: [Text]) {
  taken = Set.of(@slots.values())
  var slot: Size = 0
  for name in names {
    if @kept.has(name) { continue }
    while taken.has(slot) { slot += 1 }
    @slots[name] = slot
    slot += 1
  }
}

// This order gathers the busy variables of different scopes in the same few slots.
fn busiest_first(counts: Map<Text, Int>) -> List<Text> {
  var names = counts.keys()
  names.sort_by_int(name => -counts[name])
  names
}

// Returns every slot that's in use, starting with the one whose variables are written most often.
pub fn rank_slots(layouts: [Layout], needs: [Needs]) -> List<Size> {
  var totals = Map<Size, Int>()
  for at, layout in layouts {
    for name, count in needs[at].own {
      if layout.slots.get(name) is some(slot) { totals.get_or_insert(slot, 0) += count }
    }
  }

  totals.keys().sorted_by(slot => (-totals[slot], slot))
}
