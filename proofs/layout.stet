// Says what layouts and extents stand for, and joins what's known of each scope's layout into
// what's claimed of them all.

part of layout

// Each variable has an extent, which lists just the scopes that need it.
pub spec fn are_extents_of(extents: [Extent], layouts: [Layout]) -> Bool {
  extents.size == id_count(layouts)
    and (every at, layout in layouts { is_listed(extents, at, layout) })
    and lists_no_others(extents, layouts)
}

spec fn lists_no_others(extents: [Extent], layouts: [Layout]) -> Bool {
  every id, extent in extents {
    every scope in extent.scopes { scope < layouts.size and layouts[scope].has_id(id) }
  }
}

// Each of a scope's own variables has the count that it has there.
pub spec fn is_counted(extents: [Extent], layout: Layout, needs: Needs) -> Bool {
  every name: Text {
    if layout.ids.get(name) is some(id) and id >= layout.first_id {
      id < extents.size and extents[id].count == needs.count(name)
    }
  }
}

pub spec fn id_count(layouts: [Layout]) -> Int { layouts.last()?.end_id else 0 }

// Each scope's ids follow on from those of the one before.
pub spec fn are_numbered(layouts: [Layout]) -> Bool {
  every at, layout in layouts {
    layout.is_numbered()
      and layout.first_id == (if at == 0 { 0 } else { layouts[at - 1].end_id })
      and every earlier in 0..at { layouts[earlier].end_id <= layout.first_id }
  }
}

// All the variables that a scope has from outside are together in some earlier scope.
pub spec fn are_nested(layouts: [Layout]) -> Bool {
  every at, layout in layouts {
    layout.is_within(Layout {}) or any parent in 0..at { layout.is_within(layouts[parent]) }
  }
}

pub spec fn Layout.is_within(self, enclosing: Layout) -> Bool {
  every id in 0..@first_id {
    if @has_id(id) { enclosing.has_id(id) }
  }
}

// It has a variable for each id from its first to its end, and none beyond.
pub spec fn Layout.is_numbered(self) -> Bool {
  @is_below(@end_id)
    and @end_id - @first_id == @ids.entry_list().count(entry => entry.value >= @first_id)
    and every id in @first_id..@end_id { @has_id(id) }
}

// Its own ids are those of the names that the scope declares.
pub spec fn Layout.numbers(self, needs: Needs) -> Bool {
  every name: Text {
    if @ids.get(name) is some(id) { (id >= @first_id) == needs.own.has(name) }
  }
}

pub spec fn Layout.has_id(self, id: Int) -> Bool {
  any name: Text { @ids.get(name) is some(found) and found == id }
}

// A scope is in the extent of each of its variables.
pub spec fn is_listed(extents: [Extent], at: Size, layout: Layout) -> Bool {
  every name: Text {
    if layout.ids.get(name) is some(id) { id < extents.size and extents[id].scopes.has(at) }
  }
}

pub spec fn Layout.has(self, name: Str) -> Bool { @ids.has(name) or @kept.has(name) }

// No name both is kept and has an id, and no two share an id.
pub spec fn Layout.is_sound(self) -> Bool {
  (every name: Text { not (@ids.has(name) and @kept.has(name)) }) and every one: Text {
    every other: Text {
      if @ids.has(one) and @ids.get(one) == @ids.get(other) { one == other }
    }
  }
}

spec fn Layout.is_below(self, limit: Int) -> Bool {
  every name: Text {
    if @ids.get(name) is some(id) { id < limit }
  }
}

pub spec fn Layout.covers(self, needs: Needs) -> Bool {
  every name: Text { @has(name) == needs.has(name) }
}

// A scope's layout has all that's written in it, keeps just what has to be kept, and agrees with
// the enclosing scope's on each name that it doesn't declare.
pub spec fn is_laid_out(scopes: [Scope], layouts: [Layout], at: Int) -> Bool {
  require 0 <= at < layouts.size <= scopes.size

  scope = scopes[at]
  layout = layouts[at]
  layout.is_sound()
    and (every name in scope.declares { layout.has(name) })
    and (every name in scope.uses { layout.has(name) })
    and (every name in scope.exports { layout.kept.has(name) })
    and (every name in scope.declares {
      layout.kept.has(name) == (scope.exports.has(name) or is_around_dynamic(scopes, at))
    })
    and every name: Text {
      if layout.has(name) and not scope.declares.has(name) {
        if scope.parent is some(parent) {
          parent < at
            and layouts[parent].has(name)
            and layouts[parent].ids.get(name) == layout.ids.get(name)
        } else {
          layout.kept.has(name)
        }
      }
    }
}

// Of the names that the scope declares, it keeps the exports, or all of them if they're exposed.
spec fn Layout.keeps(self, scope: Scope, is_exposed: Bool) -> Bool {
  opaque
  every name in scope.declares { @kept.has(name) == (is_exposed or scope.exports.has(name)) }
}

spec fn Layout.inherits(self, needs: Needs, enclosing: Layout) -> Bool {
  opaque
  every name: Text {
    if needs.outer.has(name) { @ids.get(name) == enclosing.ids.get(name) }
  }
}

spec fn enclosing_of(scope: Scope, layouts: [Layout]) -> Layout {
  if scope.parent is some(parent) and parent < layouts.size { layouts[parent] } else { Layout {} }
}

proof fn scope_is_laid_out(scopes: [Scope], needs: [Needs], layouts: [Layout], at: Int) {
  require is_tree(scopes),
    are_needs_of(needs, scopes),
    layouts.size == scopes.size,
    0 <= at < scopes.size
  require every i, layout in layouts { layout.is_sound() and layout.covers(needs[i]) }
  require layouts[at].keeps(scopes[at], is_around_dynamic(scopes, at))
  require layouts[at].inherits(needs[at], enclosing_of(scopes[at], layouts))
  claim is_laid_out(scopes, layouts, at)
}

proof fn layouts_are_nested(scopes: [Scope], needs: [Needs], layouts: [Layout]) {
  require are_needs_of(needs, scopes), layouts.size == scopes.size
  require every at, layout in layouts {
    is_laid_out(scopes, layouts, at) and layout.numbers(needs[at])
  }

  claim are_nested(layouts)
}
