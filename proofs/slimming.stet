// Says what a slim copy is. Proves what follows from that, and that dropping long own names first
// changes nothing.

part of slimming

// It has the same scopes with no labels, and just the entries that are needed, in the same order.
pub spec fn is_slim_copy(copies: [Declared], declared: [Declared]) -> Bool {
  copies.size == declared.size
    and every at in 0..declared.size { is_slim_scope(copies[at], declared, at) }
}

spec fn is_slim_scope(thin: Declared, declared: [Declared], at: Int) -> Bool {
  require 0 <= at < declared.size

  thin.parent == declared[at].parent
    and thin.label == ""
    and identical(thin.originals.entry_list(), needed_entries(declared[at].originals, declared, at))
}

spec fn needed_entries(
  originals: Map<Text, Text>,
  declared: [Declared],
  at: Int,
) -> [MapEntry<Text, Text>] {
  originals.entry_list().filter(entry => is_needed(declared, at, entry.key, entry.value))
}

spec fn has_no_longer(scope: Declared, longest: Int) -> Bool {
  every name, original in scope.originals { name == original or name.size <= longest }
}

spec fn is_trimmed(thin: Declared, scope: Declared, longest: Int) -> Bool {
  entries = scope.originals.entry_list()
  thin.parent == scope.parent
    and thin.label == ""
    and identical(
      thin.originals.entry_list(),
      entries.filter(entry => entry.key != entry.value or entry.key.size <= longest),
    )
}

proof fn long_names_are_own(declared: [Declared], at: Int, name: Text, longest: Int) {
  require name.size > longest, every scope in declared { has_no_longer(scope, longest) }
  claim original_in(declared, at, name) == name
  decreases max(at + 1, 0)

  if at >= 0 {
    long_names_are_own(declared, parent_of(declared, at), name, longest)
  }
}

proof fn trimmed_is_slim(thin: Declared, declared: [Declared], at: Int, longest: Int) {
  require 0 <= at < declared.size, is_trimmed(thin, declared[at], longest)
  require every scope in declared { has_no_longer(scope, longest) }
  claim identical(
    needed_entries(thin.originals, declared, at),
    needed_entries(declared[at].originals, declared, at),
  )

  claim if (every name, original in thin.originals { name != original }) {
    is_slim_scope(thin, declared, at)
  }

  prove every name: Text {
    if name.size > longest { original_in(declared, parent_of(declared, at), name) == name }
  } by {
    long_names_are_own(declared, parent_of(declared, at), name, longest)
  }

  stricter_filter_decides(
    declared[at].originals.entry_list(),
    entry => entry.key != entry.value or entry.key.size <= longest,
    entry => is_needed(declared, at, entry.key, entry.value),
  )
}

proof fn stricter_filter_decides<T: Exact>(
  items: [T],
  loose: fn(T) -> Bool,
  strict: fn(T) -> Bool,
) {
  require every item in items { loose(item) or not strict(item) }
  claim identical(items.filter(loose).filter(strict), items.filter(strict))
  decreases items.size

  if items.last() is some(last) {
    earlier = items[..items.size - 1]
    stricter_filter_decides(earlier, loose, strict)
  }
}

pub proof fn slim_copy_gives_the_same(
  copies: [Declared],
  declared: [Declared],
  at: Int,
  name: Text,
) {
  require is_slim_copy(copies, declared)
  claim original_in(copies, at, name) == original_in(declared, at, name)
  decreases max(at + 1, 0)

  if 0 <= at < declared.size {
    slim_copy_gives_the_same(copies, declared, parent_of(declared, at), name)
  }
}

pub proof fn slimming_again_changes_nothing(twice: [Declared], once: [Declared], full: [Declared]) {
  require is_slim_copy(once, full), is_slim_copy(twice, once)
  claim identical(twice, once)

  maps_go_by_entries()
  prove every at in 0..once.size { identical(twice[at], once[at]) } by {
    prove every name: Text {
      original_in(once, parent_of(once, at), name) == original_in(full, parent_of(full, at), name)
    } by {
      slim_copy_gives_the_same(once, full, parent_of(full, at), name)
    }

    filter_all(
      once[at].originals.entry_list(),
      entry => is_needed(once, at, entry.key, entry.value),
    )
  }
}
