// Leaves out of a table what a crash report doesn't need.
//
// An *own name* is an entry such as "a":"a". It's only needed if it hides an outer one such as
// "a":"rate". Looking for that through the parents would take quadratic time in a deep tree, so
// this walks the tree once instead.

import ./depth_first { depth_first }
import ./name_table { Declared }
import ./needs { Count, add_count }
import ./surroundings { Surroundings }

// Indexing an entry costs about as much as this many lookups.
const indexing_cost = 2

pub fn slim(scopes: [Declared]) -> List<Declared> {
  // New names are short, so most own names are too long to hide one. Dropping those first leaves
  // little for the walk, which is slow if the scopes are scattered.
  longest = longest_new_name(scopes)
  var copies = scopes.map(scope => without_long_own_names(scope, longest))
  own = copies.map(count_own_names)
  within = totals_within(scopes, own)

  var around = Surroundings.new()
  for at in depth_first(scopes, within.map(count => count > 0)) {
    around.return_to(scopes[at].parent)
    if own[at] > 0 {
      copies[at].originals.retain(
        (name, original) => name != original or around.is_renamed(scopes, name)
      )
    }

    // Each own name further in asks one question. Taking the cheaper way to answer them means that
    // no scope costs more than a few lookups for each of its entries.
    if within[at] - own[at] > indexing_cost * scopes[at].originals.size {
      around.enter_and_index(scopes, at, copies[at])
    } else {
      around.enter(at)
    }
  }

  copies
}

// The size in bytes of the longest name that stands for some other one.
fn longest_new_name(scopes: [Declared]) -> Size {
  var longest: Size = 0
  for scope in scopes {
    for name, original in scope.originals {
      if name != original { longest = max(longest, name.size) }
    }
  }

  longest
}

// It drops the label too.
fn without_long_own_names(scope: Declared, longest: Size) -> Declared {
  // Copying a whole map and thinning it is about twice as fast as filling a new one.
  var originals = copy scope.originals
  originals.retain((name, original) => name != original or name.size <= longest)
  Declared { parent: scope.parent, originals }
}

fn count_own_names(scope: Declared) -> Count {
  scope.originals.count((name, original) => name == original)
}

// Adds to each scope's count those of all the scopes inside it.
fn totals_within(scopes: [Declared], counts: [Count]) -> List<Count> {
  var totals = copy counts
  for at, scope in reverse scopes {
    if scope.parent is some(parent) { add_count(edit totals[parent], totals[at]) }
  }

  totals
}
