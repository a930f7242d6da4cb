// Decides which names are kept, and numbers the variables that are to be renamed.

part proofs/layout

import ./needs { Count, Needs, are_needs_of }
import ./scope { Scope, find_exposed, is_around_dynamic, is_tree }

// What becomes of each name that a scope needs: it's a variable with an id, or else it's kept as it
// is.
pub data Layout {
  ids: Map<Text, Size> = Map(),
  kept: Set<Text> = Set(),
  // Its own variables have the ids in first_id..end_id, and those from outside have lower ones.
  first_id: Size = 0,
  end_id: Size = 0,
}

// Returns the layout of each scope, in the same order. Ids count up from 0.
pub fn lay_out(scopes: [Scope], needs: [Needs]) -> List<Layout> {
  proved require is_tree(scopes) and are_needs_of(needs, scopes)
  claim result.size == scopes.size
  claim every at in 0..scopes.size { is_laid_out(scopes, result, at) }
  claim every at, layout in result { layout.covers(needs[at]) and layout.numbers(needs[at]) }
  claim are_numbered(result) and are_nested(result)

  is_exposed = find_exposed(scopes)
  var layouts = List<Layout>(), next_id: Size = 0
  for at, scope in scopes {
    invariant layouts.size == at
    invariant every i in 0..at { layouts[i].is_sound() and layouts[i].covers(needs[i]) }
    invariant every i in 0..at { layouts[i].numbers(needs[i]) }
    invariant are_numbered(layouts) and next_id == id_count(layouts)
    invariant every i in 0..at {
      layouts[i].keeps(scopes[i], is_exposed[i])
        and layouts[i].inherits(needs[i], enclosing_of(scopes[i], layouts))
    }

    layout = if scope.parent is some(parent) {
      lay_out_scope(scope, needs[at], layouts[parent], is_exposed[at], next_id)
    } else {
      lay_out_scope(scope, needs[at], Layout {}, is_exposed[at], next_id)
    }

    next_id = layout.end_id
    layouts.push(layout)
  }

  prove every at in 0..scopes.size { is_laid_out(scopes, layouts, at) } by {
    scope_is_laid_out(scopes, needs, layouts, at)
  }

  proof layouts_are_nested(scopes, needs, layouts)
  layouts
}

fn lay_out_scope(
  scope: Scope,
  needs: Needs,
  enclosing: Layout,
  is_exposed: Bool,
  first_id: Size,
) -> Layout {
  proved require needs.covers(scope) and every name in scope.exports { scope.declares.has(name) }
  proved require enclosing.is_sound() and enclosing.is_below(first_id)
  claim result.is_sound() and result.covers(needs) and result.numbers(needs)
  claim result.first_id == first_id and result.is_numbered()
  claim result.keeps(scope, is_exposed) and result.inherits(needs, enclosing)

  var layout = inherit(enclosing, needs)
  layout.kept.extend(if is_exposed { scope.declares } else { scope.exports })
  layout.add_variables(busiest_first(needs.own), first_id)
  layout
}

// An outer name that has no id in the enclosing scope is kept. That includes every undeclared
// one.
fn inherit(enclosing: Layout, needs: Needs) -> Layout {
  proved require enclosing.is_sound()
  claim result.is_sound()
  claim every name: Text { result.has(name) == needs.outer.has(name) }
  claim every name: Text {
    if result.has(name) { result.ids.get(name) == enclosing.ids.get(name) }
  }

  var layout = Layout {}
  for name, _ in needs.outer {
    if enclosing.ids.get(name) is some(id) { layout.ids[name] = id } else { layout.kept.add(name) }
  }

  layout
}

// Gives the next id to each of these names that isn't kept.
fn Layout.add_variables(edit self, names: [Text], first_id: Size) {
  proved require @is_sound() and @is_below(first_id)
  proved require names.all_distinct(name => name) and every name in names { not @ids.has(name) }
  claim @is_sound() and identical(@kept, old @kept)
  claim @first_id == first_id and @is_numbered()
  claim every name: Text { @has(name) == ((old self).has(name) or names.has(name)) }
  claim every name: Text { names.has(name) or @ids.get(name) == (old @ids).get(name) }
  claim every name in names {
    if @ids.get(name) is some(id) { id >= first_id }
  }

  (@first_id, @end_id) = (first_id, first_id)
  for at, name in names {
    invariant @first_id == first_id and @is_numbered()
    invariant every i in at..names.size { not @ids.has(names[i]) }

    if @kept.has(name) { continue }
    @ids[name] = @end_id
    @end_id += 1
  }
}

// This order gathers the busy variables of different scopes in the same few slots.
fn busiest_first(counts: Map<Text, Count>) -> List<Text> {
  claim every name: Text { result.has(name) == counts.has(name) }
  claim result.all_distinct(name => name)

  var names = counts.keys()
  names.sort_by_int(name => -counts[name])
  names
}

// How often a variable is written, and the scopes that need it.
pub data Extent { count: Count = 0, scopes: List<Size> = [] }

// Returns the extent of each variable, by its id.
pub fn find_extents(layouts: [Layout], needs: [Needs]) -> List<Extent> {
  proved require are_numbered(layouts) and needs.size == layouts.size
  proved require every at, layout in layouts {
    layout.is_sound() and layout.numbers(needs[at]) and needs[at].has_no_zeros()
  }

  claim are_extents_of(result, layouts)
  claim every at, layout in layouts { is_counted(result, layout, needs[at]) }

  var extents = List<Extent>()
  for at, layout in layouts {
    invariant extents.size == id_count(layouts[..at])
    invariant every i in 0..at {
      is_listed(extents, i, layouts[i]) and is_counted(extents, layouts[i], needs[i])
    }

    invariant lists_no_others(extents, layouts)

    extents.grow_to(layout.end_id, Extent {})
    for name, id in layout.ids {
      invariant extents.size == layout.end_id
      invariant every i in 0..at {
        is_listed(extents, i, layouts[i]) and is_counted(extents, layouts[i], needs[i])
      }

      invariant lists_no_others(extents, layouts)
      invariant every other: Text {
        if layout.ids.get(other) is some(done) and not _rest.has(other) {
          extents[done].scopes.has(at)
            and if done >= layout.first_id { extents[done].count == needs[at].count(other) }
        }
      }

      if id >= layout.first_id { extents[id].count = needs[at].own[name] }
      extents[id].scopes.push(at)
    }
  }

  extents
}

// How many renamed variables the most crowded scope needs.
pub fn most_variables(layouts: [Layout]) -> Size {
  claim every layout in layouts { layout.ids.size <= result }
  claim result == 0 or any layout in layouts { layout.ids.size == result }

  var most: Size = 0
  for layout in layouts { most = max(most, layout.ids.size) }
  most
}
