// Decides which names are kept, and numbers the variables that are to be renamed.

import ./needs { Needs, are_needs_of }
import ./scope { Scope, find_exposed, is_around_dynamic, is_tree }

// What becomes of each name that a scope needs: it's a variable with an id, or else it's kept as it
// is.
pub data Layout { ids: Map<Text, Size> = Map(), kept: Set<Text> = Set() }

// Returns the layout of each scope, in the same order. Ids count up from 0, in the order that the
// layouts list them.
pub fn lay_out(scopes: [Scope], needs: [Needs]) -> List<Layout> {
  proved require is_tree(scopes) and are_needs_of(needs, scopes)
  claim result.size == scopes.size
  claim every at in 0..scopes.size { is_laid_out(scopes, result, at) }

  is_exposed = find_exposed(scopes)
  var layouts = List<Layout>(), next_id: Size = 0
  for at, scope in scopes {
    invariant layouts.size == at
    invariant every i in 0..at { layouts[i].is_sound() and layouts[i].covers(needs[i]) }
    invariant every i in 0..at { layouts[i].is_below(next_id) }
    invariant every i in 0..at { is_laid_out(scopes, layouts, i) }

    var layout = if scope.parent is some(parent) {
      inherit(layouts[parent], needs[at])
    } else {
      inherit(Layout {}, needs[at])
    }

    layout.kept.extend(if is_exposed[at] { scope.declares } else { scope.exports })
    layout.add_variables(busiest_first(needs[at].own), edit next_id)
    layouts.push(layout)
  }

  layouts
}

// An outer name that has no id in the enclosing scope is kept. That includes every undeclared
// one.
fn inherit(enclosing: Layout, needs: Needs) -> Layout {
  proved require enclosing.is_sound()
  claim result.is_sound()
  claim every name: Text { result.has(name) == needs.outer.has(name) }
  claim every name: Text {
    if result.has(name) { result.ids.get(name) == enclosing.ids.get(name) }
  }

  var layout = Layout {}
  for name, _ in needs.outer {
    if enclosing.ids.get(name) is some(id) { layout.ids[name] = id } else { layout.kept.add(name) }
  }

  layout
}

// Gives the next id to each of these names that isn't kept.
fn Layout.add_variables(edit self, names: [Text], edit next_id: Size) {
  proved require @is_sound() and @is_below(next_id)
  claim @is_sound() and identical(@kept, old @kept)
  claim @is_below(next_id) and next_id >= old next_id
  claim every name: Text { @has(name) == ((old self).has(name) or names.has(name)) }
  claim every name: Text { names.has(name) or @ids.get(name) == (old @ids).get(name) }

  for name in names {
    invariant @is_below(next_id) and next_id >= old next_id

    if @kept.has(name) { continue }
    @ids[name] = next_id
    next_id += 1
  }
}

// This order gathers the busy variables of different scopes in the same few slots.
fn busiest_first(counts: Map<Text, Int>) -> List<Text> {
  claim every name: Text { result.has(name) == counts.has(name) }

  var names = counts.keys()
  names.sort_by_int(name => -counts[name])
  names
}

// How often a variable is written, and the scopes that need it.
pub data Extent { count: Int, scopes: List<Size> }

// Returns the extent of each variable, by its id.
pub fn find_extents(layouts: [Layout], needs: [Needs]) -> List<Extent> {
  claim every at, layout in layouts { is_listed(result, at, layout) }

  var extents = List<Extent>()
  for at, layout in layouts {
    for name, id in layout.ids {
      invariant every i in 0..at { is_listed(extents, i, layouts[i]) }
      invariant every other: Text {
        if layout.ids.get(other) is some(done) and not _rest.has(other) {
          done < extents.size and extents[done].scopes.has(at)
        }
      }

      // An id first turns up in the scope that declares it.
      if id == extents.size {
        extents.push(Extent { count: needs[at].own[name], scopes: [] })
      }

      extents[id].scopes.push(at)
    }
  }

  extents
}

// A scope is in the extent of each of its variables.
pub spec fn is_listed(extents: [Extent], at: Size, layout: Layout) -> Bool {
  every name: Text {
    if layout.ids.get(name) is some(id) { id < extents.size and extents[id].scopes.has(at) }
  }
}

pub spec fn Layout.has(self, name: Str) -> Bool { @ids.has(name) or @kept.has(name) }

// No name both is kept and has an id, and no two share an id.
pub spec fn Layout.is_sound(self) -> Bool {
  (every name: Text { not (@ids.has(name) and @kept.has(name)) }) and every one: Text {
    every other: Text {
      if @ids.has(one) and @ids.get(one) == @ids.get(other) { one == other }
    }
  }
}

spec fn Layout.is_below(self, limit: Int) -> Bool {
  every name: Text {
    if @ids.get(name) is some(id) { id < limit }
  }
}

spec fn Layout.covers(self, needs: Needs) -> Bool {
  every name: Text { @has(name) == needs.has(name) }
}

// A scope's layout has all that's written in it, keeps just what has to be kept, and agrees with
// the enclosing scope's on each name that it doesn't declare.
pub spec fn is_laid_out(scopes: [Scope], layouts: [Layout], at: Int) -> Bool {
  require 0 <= at < layouts.size <= scopes.size

  scope = scopes[at]
  layout = layouts[at]
  layout.is_sound()
    and (every name in scope.declares { layout.has(name) })
    and (every name in scope.uses { layout.has(name) })
    and (every name in scope.exports { layout.kept.has(name) })
    and (every name in scope.declares {
      layout.kept.has(name) == (scope.exports.has(name) or is_around_dynamic(scopes, at))
    })
    and every name: Text {
      if layout.has(name) and not scope.declares.has(name) {
        if scope.parent is some(parent) {
          parent < at
            and layouts[parent].has(name)
            and layouts[parent].ids.get(name) == layout.ids.get(name)
        } else {
          layout.kept.has(name)
        }
      }
    }
}
