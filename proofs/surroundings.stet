// Says what the stack and the index hold, and why the innermost entry that's found is the answer.

part of surroundings

// It has nothing but the scopes that the walk is inside, and every entry of theirs that's needed.
spec fn Surroundings.is_sound(self) -> Bool {
  @at >= -1
    and is_index(@index, @stack)
    and are_entries_around(@stack, @scopes, @at)
    and are_scopes_around(@unindexed, @scopes, @at)
    and every outer in 0..@scopes.size {
      if is_inside(@scopes, @at, outer) and not @unindexed.has(outer) {
        every name: Text {
          if needs_entry(@scopes, outer, name) { has_entry(@stack, outer, name) }
        }
      }
    }
}

spec fn needs_entry(scopes: [Declared], at: Int, name: Text) -> Bool {
  0 <= at < scopes.size
    and scopes[at].originals.get(name) is some(original)
    and is_needed(scopes, at, name, original)
}

spec fn has_entry(stack: [Entry], scope: Int, name: Text) -> Bool {
  any entry in stack { entry.scope == scope and entry.name == name }
}

spec fn is_index(index: Map<Str, Size?>, stack: [Entry]) -> Bool {
  (every name: Text { is_last(index.get(name) else none, stack, stack.size, name) })
    and every i, entry in stack { is_last(entry.hidden, stack, i, entry.name) }
}

// Whether it's the position of a name's last entry before some end, or none if there's none.
spec fn is_last(found: Size?, stack: [Entry], end: Int, name: Text) -> Bool {
  end <= stack.size
    and (found is not some(last) or (last < end and stack[last].name == name))
    and every i in 0..end {
      if stack[i].name == name { found is some(last) and i <= last }
    }
}

spec fn are_entries_around(stack: [Entry], scopes: [Declared], at: Int) -> Bool {
  every i, entry in stack {
    entry.scope < scopes.size
      and is_inside(scopes, at, entry.scope)
      and scopes[entry.scope].originals.get(entry.name) is some(original)
      and entry.is_renamed == (original != entry.name)
      and every before in 0..i { stack[before].scope <= entry.scope }
  }
}

spec fn are_scopes_around(path: [Size], scopes: [Declared], at: Int) -> Bool {
  every i, outer in path {
    outer < scopes.size
      and is_inside(scopes, at, outer)
      and every before in 0..i { path[before] < outer }
  }
}

proof fn outer_scopes_nest(scopes: [Declared], inner: Int, middle: Int, outer: Int) {
  require is_inside(scopes, inner, middle)
  claim is_inside(scopes, middle, outer) == (is_inside(scopes, inner, outer) and outer <= middle)
  decreases max(inner + 1, 0)

  if inner != middle {
    outer_scopes_nest(scopes, parent_of(scopes, inner), middle, outer)
  }
}

// A name's original is the same as in an outer scope, if none in between needs an entry for it.
proof fn innermost_entry_decides(scopes: [Declared], at: Int, outer: Int, name: Text) {
  require -1 <= at and (outer == -1 or is_inside(scopes, at, outer))
  require every between in outer + 1..scopes.size {
    if is_inside(scopes, at, between) { not needs_entry(scopes, between, name) }
  }

  claim original_in(scopes, at, name) == original_in(scopes, outer, name)
  decreases at + 1

  if at != outer {
    innermost_entry_decides(scopes, parent_of(scopes, at), outer, name)
  }
}
