// Decides which variables share a name. A slot stands for a name that hasn't been chosen yet.

import ./needs { Needs, are_needs_of }
import ./scope { Scope, find_exposed, is_around_dynamic, is_tree }

// What becomes of each name that a scope needs: it has a slot, or else it's kept as it is.
pub data Layout { slots: Map<Text, Size> = Map(), kept: Set<Text> = Set() }

// Returns the layout of each scope, in the same order. Going from the outside in, and always taking
// the lowest free slot, uses no more slots than the most crowded scope needs.
pub fn lay_out(scopes: [Scope], needs: [Needs]) -> List<Layout> {
  proved require is_tree(scopes) and are_needs_of(needs, scopes)
  claim result.size == scopes.size
  claim every at in 0..scopes.size { is_laid_out(scopes, result, at) }

  is_exposed = find_exposed(scopes)
  var layouts = List<Layout>()
  for at, scope in scopes {
    invariant layouts.size == at
    invariant every i in 0..at { layouts[i].is_sound() and layouts[i].covers(needs[i]) }
    invariant every i in 0..at { is_laid_out(scopes, layouts, i) }

    var layout = if scope.parent is some(parent) {
      inherit(layouts[parent], needs[at])
    } else {
      inherit(Layout {}, needs[at])
    }

    layout.kept.extend(if is_exposed[at] { scope.declares } else { scope.exports })
    layout.add_variables(busiest_first(needs[at].own))
    layouts.push(layout)
  }

  layouts
}

// An outer name that has no slot in the enclosing scope is kept. That includes every undeclared
// one.
fn inherit(enclosing: Layout, needs: Needs) -> Layout {
  proved require enclosing.is_sound()
  claim result.is_sound()
  claim every name: Text { result.has(name) == needs.outer.has(name) }
  claim every name: Text {
    if result.has(name) { result.slots.get(name) == enclosing.slots.get(name) }
  }

  var layout = Layout {}
  for name, _ in needs.outer {
    if enclosing.slots.get(name) is some(slot) {
      layout.slots[name] = slot
    } else {
      layout.kept.add(name)
    }
  }

  layout
}

// Gives a slot to each of these names that isn't kept.
fn Layout.add_variables(edit self, names: [Text]) {
  proved require @is_sound()
  claim @is_sound() and identical(@kept, old @kept)
  claim every name: Text { @has(name) == ((old self).has(name) or names.has(name)) }
  claim every name: Text {
    names.has(name) or @slots.get(name) == (old @slots).get(name)
  }

  taken = Set.of(@slots.values())
  var slot: Size = 0
  for at, name in names {
    invariant @is_sound() and identical(@kept, old @kept)
    invariant every other: Text {
      if @slots.get(other) is some(held) { held < slot or taken.has(held) }
    }

    invariant every other: Text {
      @has(other) == ((old self).has(other) or names[..at].has(other))
    }

    invariant every other: Text {
      names.has(other) or @slots.get(other) == (old @slots).get(other)
    }

    if @kept.has(name) { continue }
    while taken.has(slot) { slot += 1 }
    @slots[name] = slot
    slot += 1
  }
}

// This order gathers the busy variables of different scopes in the same few slots.
fn busiest_first(counts: Map<Text, Int>) -> List<Text> {
  claim every name: Text { result.has(name) == counts.has(name) }

  var names = counts.keys()
  names.sort_by_int(name => -counts[name])
  names
}

// Returns every slot that's in use, starting with the one whose variables are written most often.
pub fn rank_slots(layouts: [Layout], needs: [Needs]) -> List<Size> {
  var totals = Map<Size, Int>()
  for at, layout in layouts {
    for name, count in needs[at].own {
      if layout.slots.get(name) is some(slot) { totals.get_or_insert(slot, 0) += count }
    }
  }

  totals.keys().sorted_by(slot => (-totals[slot], slot))
}

pub spec fn Layout.has(self, name: Str) -> Bool { @slots.has(name) or @kept.has(name) }

// No name is both kept and in a slot, and no two share a slot.
pub spec fn Layout.is_sound(self) -> Bool {
  (every name: Text { not (@slots.has(name) and @kept.has(name)) }) and every one: Text {
    every other: Text {
      if @slots.has(one) and @slots.get(one) == @slots.get(other) { one == other }
    }
  }
}

spec fn Layout.covers(self, needs: Needs) -> Bool {
  every name: Text { @has(name) == needs.has(name) }
}

// A scope's layout has all that's written in it, keeps what has to be kept, and agrees with the
// enclosing scope's on each name that it doesn't declare.
pub spec fn is_laid_out(scopes: [Scope], layouts: [Layout], at: Int) -> Bool {
  require 0 <= at < layouts.size <= scopes.size

  scope = scopes[at]
  layout = layouts[at]
  layout.is_sound()
    and (every name in scope.declares { layout.has(name) })
    and (every name in scope.uses { layout.has(name) })
    and (every name in scope.exports { layout.kept.has(name) })
    and (if is_around_dynamic(scopes, at) {
      every name in scope.declares { layout.kept.has(name) }
    })
    and every name: Text {
      if layout.has(name) and not scope.declares.has(name) {
        if scope.parent is some(parent) {
          parent < at
            and layouts[parent].has(name)
            and layouts[parent].slots.get(name) == layout.slots.get(name)
        } else {
          layout.kept.has(name)
        }
      }
    }
}
