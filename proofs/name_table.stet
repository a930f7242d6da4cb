// Says what a lookup in a table finds, and which entries a slim copy needs. Proves that slimming a
// slim copy changes nothing.

part of name_table

pub proof fn slim_copy_of_slim_copy_is_the_same(full: NameTable) {
  claim if full.slim_copy() returns once {
    if once.slim_copy() returns twice { identical(twice, once) }
  }

  if full.slim_copy() returns once {
    if once.slim_copy() returns twice {
      slimming_again_changes_nothing(twice.scopes, once.scopes, full.scopes)
    }
  }
}

pub spec fn original_in(declared: [Declared], at: Int, name: Text) -> Text {
  decreases max(at, 0)

  if not 0 <= at < declared.size { return name }
  if declared[at].originals.get(name) is some(original) { return original }
  if declared[at].parent is some(parent) and parent < at {
    original_in(declared, parent, name)
  } else {
    name
  }
}

// Whether a slim copy keeps an entry. Either the variable was renamed, or without the entry its
// name would be taken for an outer variable that was.
pub spec fn is_needed(declared: [Declared], at: Int, name: Text, original: Text) -> Bool {
  name != original or original_in(declared, parent_of(declared, at), name) != name
}

// An outermost scope's is -1, where every name is its own original.
pub spec fn parent_of(declared: [Declared], at: Int) -> Int {
  claim -1 <= result < max(at, 0)

  if 0 <= at < declared.size and declared[at].parent is some(parent) and parent < at {
    parent
  } else {
    -1
  }
}
