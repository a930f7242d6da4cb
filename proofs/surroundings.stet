// Says what the stack and the index hold, and why the innermost entry that's found is the answer.

part of surroundings

// It has nothing but the scopes that the walk is inside, and every entry of theirs that's needed.
spec fn Surroundings.is_sound(self) -> Bool {
  @at >= -1
    and is_index(@index, @stack)
    and are_entries_around(@stack, @declared, @at)
    and are_scopes_around(@unindexed, @declared, @at)
    and every outer in 0..@declared.size {
      if is_inside(@declared, @at, outer) and not @unindexed.has(outer) {
        every name: Text {
          if needs_entry(@declared, outer, name) { has_entry(@stack, outer, name) }
        }
      }
    }
}

spec fn needs_entry(declared: [Declared], at: Int, name: Text) -> Bool {
  0 <= at < declared.size
    and declared[at].originals.get(name) is some(original)
    and is_needed(declared, at, name, original)
}

spec fn has_entry(stack: [Entry], scope: Int, name: Text) -> Bool {
  any entry in stack { entry.scope == scope and entry.name == name }
}

spec fn is_index(index: Map<Str, Size?>, stack: [Entry]) -> Bool {
  (every name: Text { is_last(index.get(name) else none, stack, stack.size, name) })
    and every i, entry in stack { is_last(entry.hidden, stack, i, entry.name) }
}

// Whether it's the position of a name's last entry before some end, or none if there's none.
spec fn is_last(found: Size?, stack: [Entry], end: Int, name: Text) -> Bool {
  end <= stack.size
    and (found is not some(last) or (last < end and stack[last].name == name))
    and every i in 0..end {
      if stack[i].name == name { found is some(last) and i <= last }
    }
}

spec fn are_entries_around(stack: [Entry], declared: [Declared], at: Int) -> Bool {
  every i, entry in stack {
    entry.scope < declared.size
      and is_inside(declared, at, entry.scope)
      and declared[entry.scope].originals.get(entry.name) is some(original)
      and entry.is_renamed == (original != entry.name)
      and every before in 0..i { stack[before].scope <= entry.scope }
  }
}

spec fn are_scopes_around(path: [Size], declared: [Declared], at: Int) -> Bool {
  every i, outer in path {
    outer < declared.size
      and is_inside(declared, at, outer)
      and every before in 0..i { path[before] < outer }
  }
}

proof fn outer_scopes_nest(declared: [Declared], inner: Int, middle: Int, outer: Int) {
  require is_inside(declared, inner, middle)
  claim is_inside(declared, middle, outer)
    == (is_inside(declared, inner, outer) and outer <= middle)
  decreases max(inner + 1, 0)

  if inner != middle {
    outer_scopes_nest(declared, parent_of(declared, inner), middle, outer)
  }
}

// A name's original is the same as in an outer scope, if none in between needs an entry for it.
proof fn innermost_entry_decides(declared: [Declared], at: Int, outer: Int, name: Text) {
  require -1 <= at and (outer == -1 or is_inside(declared, at, outer))
  require every between in outer + 1..declared.size {
    if is_inside(declared, at, between) { not needs_entry(declared, between, name) }
  }

  claim original_in(declared, at, name) == original_in(declared, outer, name)
  decreases at + 1

  if at != outer {
    innermost_entry_decides(declared, parent_of(declared, at), outer, name)
  }
}
