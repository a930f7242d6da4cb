// Leaves out of a table what a crash report doesn't need.
//
// An *own name* is an entry such as "a":"a". It's only needed if it hides an outer one such as
// "a":"rate". Looking for that through the parents would take quadratic time in a deep tree, so
// this walks the tree once instead.

part proofs/slimming

import ./depth_first { depth_first, reached }
import ./name_table { Declared, is_needed, original_in, parent_of, parents_come_first }
import ./surroundings { Surroundings }
import ./totals { Total, add_to }

// How much work something is, in lookups of a short name.
type Cost = Total

// Indexing an entry costs about as much as this many lookups.
const indexing_cost = 2

// A lookup reads the whole name, so this many bytes of it cost about as much as another lookup.
const bytes_per_lookup = 128

pub fn slim(declared: [Declared]) -> List<Declared> {
  proved require parents_come_first(declared)
  claim is_slim_copy(result, declared)

  // New names are short, so most own names are too long to hide one. Dropping those first leaves
  // little for the walk, which is slow if the scopes are scattered.
  longest = longest_new_name(declared)
  var copies = declared.map(scope => without_long_own_names(scope, longest))
  own = copies.map(cost_of_own_names)
  within = costs_within(declared, own)

  var around = Surroundings.new(declared)
  order = depth_first(declared, within.map(cost => cost > 0))
  spec trimmed = copies
  prove every at in 0..declared.size {
    if own[at] == 0 { is_slim_scope(copies[at], declared, at) }
  } by {
    trimmed_is_slim(copies[at], declared, at, longest)
  }

  for turn, at in order {
    invariant around.at == reached(order, turn) and copies.size == declared.size
    invariant every other in 0..declared.size {
      if own[other] == 0 or order[..turn].has(other) {
        is_slim_scope(copies[other], declared, other)
      } else {
        identical(copies[other], trimmed[other])
      }
    }

    around.return_to(declared[at].parent)
    if own[at] > 0 { keep_needed(edit copies[at].originals, around) }
    prove is_slim_scope(copies[at], declared, at) by {
      trimmed_is_slim(trimmed[at], declared, at, longest)
    }

    // Each own name further in asks one question. Taking the cheaper way to answer them means that
    // no scope costs more than looking up its own entries a few times.
    if is_worth_indexing(declared[at], within[at] - own[at]) {
      around.enter_and_index(at, copies[at])
    } else {
      around.enter(at)
    }
  }

  copies
}

// The walk has to be just outside the scope that has these entries.
fn keep_needed(edit originals: Map<Text, Text>, around: Surroundings) {
  claim every at: Int {
    if around.at == parent_of(around.declared, at) {
      identical(originals.entry_list(), needed_entries(old originals, around.declared, at))
    }
  }

  originals.retain((name, original) => name != original or around.is_renamed(name))
}

// The size in bytes of the longest name that stands for some other one.
fn longest_new_name(declared: [Declared]) -> Size {
  claim every scope in declared { has_no_longer(scope, result) }

  var longest: Size = 0
  for scope in declared {
    for name, original in scope.originals {
      if name != original { longest = max(longest, name.size) }
    }
  }

  longest
}

// It drops the label too.
fn without_long_own_names(scope: Declared, longest: Size) -> Declared {
  claim is_trimmed(result, scope, longest)

  // Copying a whole map and thinning it is about twice as fast as filling a new one.
  var originals = copy scope.originals
  originals.retain((name, original) => name != original or name.size <= longest)
  Declared { parent: scope.parent, originals }
}

fn lookup_cost(name: Str) -> Cost { 1 + name.size / bytes_per_lookup }

fn cost_of_own_names(scope: Declared) -> Cost {
  claim if result == 0 {
    every name, original in scope.originals { name != original }
  }

  var cost: Cost = 0
  for name, original in scope.originals {
    if name == original { add_to(edit cost, lookup_cost(name)) }
  }

  cost
}

// Whether indexing a scope costs less than searching it for each name that will be asked about.
fn is_worth_indexing(scope: Declared, searching_cost: Cost) -> Bool {
  // Most scopes can be ruled out without reading their names.
  if searching_cost <= indexing_cost * scope.originals.size { return false }

  var cost: Cost = 0
  for name, _ in scope.originals { add_to(edit cost, indexing_cost * lookup_cost(name)) }
  cost < searching_cost
}

// Adds to each scope's cost those of all the scopes inside it.
fn costs_within(declared: [Declared], costs: [Cost]) -> List<Cost> {
  proved require parents_come_first(declared) and costs.size == declared.size
  claim result.size == declared.size and every at, scope in declared {
    result[at] >= costs[at] and (scope.parent is not some(parent) or result[parent] >= result[at])
  }

  var totals = copy costs
  for at, scope in reverse declared {
    // Children come after their parents, so each total is complete by the time that it's passed on.
    invariant every i in at..declared.size {
      declared[i].parent is not some(parent) or totals[parent] >= totals[i]
    }

    if scope.parent is some(parent) { add_to(edit totals[parent], totals[at]) }
  }

  totals
}
