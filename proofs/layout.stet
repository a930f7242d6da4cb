// Joins what's known of each scope's layout into what's claimed of them all.

part of layout

// Of the names that the scope declares, it keeps the exports, or all of them if they're exposed.
spec fn Layout.keeps(self, scope: Scope, is_exposed: Bool) -> Bool {
  opaque
  every name in scope.declares { @kept.has(name) == (is_exposed or scope.exports.has(name)) }
}

spec fn Layout.inherits(self, needs: Needs, enclosing: Layout) -> Bool {
  opaque
  every name: Text {
    if needs.outer.has(name) { @ids.get(name) == enclosing.ids.get(name) }
  }
}

spec fn enclosing_of(scope: Scope, layouts: [Layout]) -> Layout {
  if scope.parent is some(parent) and parent < layouts.size { layouts[parent] } else { Layout {} }
}

proof fn scope_is_laid_out(scopes: [Scope], needs: [Needs], layouts: [Layout], at: Int) {
  require is_tree(scopes),
    are_needs_of(needs, scopes),
    layouts.size == scopes.size,
    0 <= at < scopes.size
  require every i, layout in layouts { layout.is_sound() and layout.covers(needs[i]) }
  require layouts[at].keeps(scopes[at], is_around_dynamic(scopes, at))
  require layouts[at].inherits(needs[at], enclosing_of(scopes[at], layouts))
  claim is_laid_out(scopes, layouts, at)
}

proof fn layouts_are_nested(scopes: [Scope], needs: [Needs], layouts: [Layout]) {
  require are_needs_of(needs, scopes), layouts.size == scopes.size
  require every at, layout in layouts {
    is_laid_out(scopes, layouts, at) and layout.numbers(needs[at])
  }

  claim are_nested(layouts)
}
