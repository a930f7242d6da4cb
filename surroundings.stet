// Follows a depth-first walk of a table, and says whether a name stands for some other one in the
// scope that the walk has reached. That doesn't take longer in a deep tree.
//
// The scopes that the walk is inside are told apart by position, since the inner of two is always
// the later.

import ./name_table { Declared }

// An entry of an indexed scope. If it hides another, `hidden` is where that is in the stack.
data Entry { scope: Size, name: Str, is_renamed: Bool, hidden: Size? }

pub type Surroundings {
  // The entries of the indexed scopes that the walk is inside, from the outermost in.
  stack: List<Entry>,
  // Where each name's last entry is in the stack.
  index: Map<Str, Size?>,
  // The other scopes that the walk is inside, in the same order. Each is searched in turn.
  unindexed: List<Size>,
}

pub fn Surroundings.new() -> Surroundings {
  Surroundings { stack: [], index: Map(), unindexed: [] }
}

// Takes no time itself, but adds a lookup to each question that's asked inside the scope.
pub fn Surroundings.enter(edit self, at: Size) { @unindexed.push(at) }

// Indexes those of the scope's entries that are in its slim copy. The others change no answer.
pub fn Surroundings.enter_and_index(edit self, scopes: [Declared], at: Size, slim: Declared) {
  from scopes

  for name, original in scopes[at].originals {
    is_renamed = name != original
    if is_renamed or slim.originals.has(name) {
      hidden = replace(edit @index.get_or_insert(name, none), @stack.size)
      @stack.push(Entry { scope: at, name, is_renamed, hidden })
    }
  }
}

// Leaves the scopes that are inside this one, or all of them if it's none.
pub fn Surroundings.return_to(edit self, scope: Size?) {
  last: Int = scope else -1
  while @unindexed.last() is some(inner) and inner > last { _ = @unindexed.pop() }
  while @stack.last() is some(entry) and entry.scope > last {
    @index[entry.name] = entry.hidden
    _ = @stack.pop()
  }
}

pub fn Surroundings.is_renamed(self, scopes: [Declared], name: Str) -> Bool {
  indexed = @innermost(name)
  for at in reverse @unindexed {
    if indexed is some(entry) and entry.scope > at { break }
    if scopes[at].originals.get(name) is some(original) { return original != name }
  }

  indexed is some(entry) and entry.is_renamed
}

fn Surroundings.innermost(self, name: Str) -> Entry? { @stack[try (try @index.get(name))] }
