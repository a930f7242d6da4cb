// Follows a depth-first walk of a table, and says whether a name stands for some other one in the
// scope that the walk has reached. That doesn't take longer in a deep tree.
//
// The scopes that the walk is inside are told apart by position, since the inner of two is always
// the later.

part proofs/surroundings

import ./depth_first { is_inside }
import ./name_table { Declared, is_needed, original_in, parent_of }

// An entry of an indexed scope. If it hides another, `hidden` is where that is in the stack.
data Entry { scope: Size, name: Str, is_renamed: Bool, hidden: Size? }

pub type Surroundings {
  pub readonly declared: [Declared],
  // The scope that the walk has reached, or -1 if it's outside them all.
  pub readonly at: ProofOnly<Int>,
  // The entries of the indexed scopes that the walk is inside, from the outermost in.
  stack: List<Entry>,
  // Where each name's last entry is in the stack.
  index: Map<Str, Size?>,
  // The other scopes that the walk is inside, in the same order. Each is searched in turn.
  unindexed: List<Size>,
}
  claim @is_sound()

pub fn Surroundings.new(declared: [Declared]) -> Surroundings {
  claim identical(result.declared, declared) and result.at == -1

  Surroundings { declared, at: proof_only(-1), stack: [], index: Map(), unindexed: [] }
}

// Takes no time itself, but adds a lookup to each question that's asked inside the scope.
pub fn Surroundings.enter(edit self, at: Size) {
  proved require at < @declared.size and @at == parent_of(@declared, at)
  claim identical(@declared, old @declared) and @at == at

  @unindexed.push(at)
  @at = proof_only(at)
}

// Indexes those of the scope's entries that are in its slim copy. The others change no answer.
pub fn Surroundings.enter_and_index(edit self, at: Size, slim: Declared) {
  proved require at < @declared.size and @at == parent_of(@declared, at)
  proved require every name: Text {
    if needs_entry(@declared, at, name) { slim.originals.has(name) }
  }

  claim identical(@declared, old @declared) and @at == at

  declared = @declared
  originals = declared[at].originals
  for name, original in originals {
    invariant is_index(@index, @stack) and are_entries_around(@stack, declared, at)
    invariant @stack.size >= old @stack.size and identical(@stack[..old @stack.size], old @stack)
    invariant every done: Text {
      if needs_entry(declared, at, done) and not _rest.has(done) { has_entry(@stack, at, done) }
    }

    is_renamed = name != original
    if is_renamed or slim.originals.has(name) {
      hidden = replace(edit @index.get_or_insert(name, none), @stack.size)
      @stack.push(Entry { scope: at, name, is_renamed, hidden })
    }
  }

  @at = proof_only(at)
}

// Leaves the scopes that are inside this one, or all of them if it's none.
pub fn Surroundings.return_to(edit self, scope: Size?) {
  proved require is_inside(@declared, @at, scope else -1)
  claim identical(@declared, old @declared) and @at == (scope else -1)

  last: Int = scope else -1
  while @unindexed.last() is some(inner) and inner > last {
    invariant @unindexed.size <= old @unindexed.size
      and @unindexed == (old @unindexed)[..@unindexed.size]
    invariant every i, left in old @unindexed { i < @unindexed.size or left > last }
    decreases @unindexed.size

    _ = @unindexed.pop()
  }

  while @stack.last() is some(entry) and entry.scope > last {
    invariant is_index(@index, @stack)
    invariant @stack.size <= old @stack.size and identical(@stack, (old @stack)[..@stack.size])
    invariant every i, left in old @stack { i < @stack.size or left.scope > last }
    decreases @stack.size

    @index[entry.name] = entry.hidden
    _ = @stack.pop()
  }

  @at = proof_only(last)
  prove every outer in 0..@declared.size {
    is_inside(@declared, last, outer) == (is_inside(@declared, old @at, outer) and outer <= last)
  } by {
    outer_scopes_nest(@declared, old @at, last, outer)
  }
}

pub fn Surroundings.is_renamed(self, name: Str) -> Bool {
  claim result == (original_in(@declared, @at, name) != name)

  indexed = @innermost(name)
  for at in reverse @unindexed {
    if indexed is some(entry) and entry.scope > at { break }
    if @declared[at].originals.get(name) is some(original) {
      proof innermost_entry_decides(@declared, @at, at, name)
      return original != name
    }
  }

  proof innermost_entry_decides(@declared, @at, indexed?.scope else -1, name)
  indexed is some(entry) and entry.is_renamed
}

fn Surroundings.innermost(self, name: Str) -> Entry? { @stack[try (try @index.get(name))] }
