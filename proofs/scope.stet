// Says what a tree is, how often a name is written in it, and which scopes are around a dynamic
// one.

part of scope

// Parents come before their children, and a scope exports only what it declares.
pub spec fn is_tree(scopes: [Scope]) -> Bool {
  every at, scope in scopes {
    (if scope.parent is some(parent) { parent < at })
      and every name in scope.exports { scope.declares.has(name) }
  }
}

// How often a name is written with the meaning that it has in a scope, there or anywhere inside. A
// scope *needs* a name if that's once or more.
pub spec fn times_written(scopes: [Scope], at: Int, name: Text) -> Int {
  require 0 <= at < scopes.size
  decreases (scopes.size - at, 1)

  times_in(scopes[at], name) + times_inside(scopes, at, name, from: at + 1)
}

pub spec fn times_in(scope: Scope, name: Text) -> Int {
  scope.declares.count_of(name) + scope.uses.count_of(name)
}

// Adds up a scope's children from some position on, apart from those that declare the name again.
pub spec fn times_inside(scopes: [Scope], at: Int, name: Text, from: Int) -> Int {
  require from >= 0
  decreases (max(scopes.size - from + 1, 0), 0)

  child = scopes.get(from) else return 0
  later = times_inside(scopes, at, name, from + 1)
  if child.parent == at and not child.declares.has(name) {
    times_written(scopes, from, name) + later
  } else {
    later
  }
}

// Each dynamic scope is marked, and so is the parent of each marked one.
spec fn marks_exposed(is_exposed: [Bool], scopes: [Scope]) -> Bool {
  is_exposed.size == scopes.size and every at, scope in scopes {
    (if scope.is_dynamic { is_exposed[at] })
      and if is_exposed[at] and scope.parent is some(parent) { parent < at and is_exposed[parent] }
  }
}

// Whether one scope is another, or is somewhere inside it.
pub spec fn is_within(scopes: [Scope], inner: Int, outer: Int) -> Bool {
  decreases max(inner, 0)

  if not 0 <= inner < scopes.size { return false }
  if inner == outer { return true }
  scopes[inner].parent is some(parent) and parent < inner and is_within(scopes, parent, outer)
}

// Whether a scope is dynamic or has a dynamic one somewhere inside it.
pub spec fn is_around_dynamic(scopes: [Scope], outer: Int) -> Bool {
  any inner in 0..scopes.size { scopes[inner].is_dynamic and is_within(scopes, inner, outer) }
}

proof fn exposure_spreads(is_exposed: [Bool], scopes: [Scope], inner: Int, outer: Int) {
  require marks_exposed(is_exposed, scopes), 0 <= inner < scopes.size, 0 <= outer < scopes.size
  require is_exposed[inner], is_within(scopes, inner, outer)
  claim is_exposed[outer]
  decreases inner

  if inner != outer and scopes[inner].parent is some(parent) {
    exposure_spreads(is_exposed, scopes, parent, outer)
  }
}

proof fn is_within_parent(scopes: [Scope], inner: Int, at: Int, parent: Int) {
  require 0 <= parent < at < scopes.size, scopes[at].parent == parent, is_within(scopes, inner, at)
  claim is_within(scopes, inner, parent)
  decreases max(inner, 0)

  if inner != at and scopes[inner].parent is some(next) {
    is_within_parent(scopes, next, at, parent)
  }
}
