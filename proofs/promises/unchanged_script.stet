// Proves that a script which is given its own table keeps all of its names.

import ../../alphabet { Alphabet }
import ../../matching { earlier_turn_of, former_name, is_match, is_only_name, only_name, turn_of }
import ../../name_table { Declared }
import ../../scope { Scope, is_tree }
import ./former_names_stay { has_stayed, is_stable, is_taken_first }
import ./meaning { inverts, is_faithful, is_renamable, meaning }

// The table was made from these scopes and names.
pub spec fn is_table_of(declared: [Declared], scopes: [Scope], names: [Map<Text, Text>]) -> Bool {
  declared.size == scopes.size
    and names.size == scopes.size
    and every at, scope in scopes { inverts(declared[at], scope, names[at]) }
}

spec fn has_same_shape(declared: [Declared], scopes: [Scope]) -> Bool {
  declared.size == scopes.size and every at, scope in scopes {
    declared[at].parent == scope.parent and declared[at].label == scope.label
  }
}

spec fn siblings_before(scopes: [Scope], parent: Size?, label: Text, end: Int) -> Int {
  require 0 <= end <= scopes.size

  scopes[..end].count(each => each.parent == parent and each.label == label)
}

proof fn siblings_add_up(scopes: [Scope], at: Int, end: Int) {
  require 0 <= at < end <= scopes.size
  claim turn_of(scopes, at) < siblings_before(scopes, scopes[at].parent, scopes[at].label, end)
  decreases end

  if at < end - 1 { siblings_add_up(scopes, at, end - 1) }
}

proof fn scope_matches_itself(scopes: [Scope], declared: [Declared], at: Int, was: Int) {
  require is_tree(scopes),
    has_same_shape(declared, scopes),
    0 <= at < scopes.size,
    0 <= was < scopes.size
  claim is_match(scopes, declared, at, was) == (at == was)
  decreases at

  if at != was { siblings_add_up(scopes, min(at, was), max(at, was)) }
  if scopes[at].parent is some(parent) and declared[was].parent is some(before) {
    scope_matches_itself(scopes, declared, parent, before)
  }
}

proof fn former_name_is_own(
  scopes: [Scope],
  declared: [Declared],
  names: [Map<Text, Text>],
  alphabet: Alphabet,
  reserved: [Text],
  at: Int,
  name: Text,
) {
  require is_tree(scopes),
    is_table_of(declared, scopes, names),
    is_faithful(names, scopes, alphabet, reserved)
  require 0 <= at < scopes.size, scopes[at].declares.has(name)
  claim former_name(scopes, declared, at, name) == names[at].get(name)

  prove every was in 0..scopes.size { is_match(scopes, declared, at, was) == (at == was) } by {
    scope_matches_itself(scopes, declared, at, was)
  }

  spec positions = range_list(0, declared.size)
  prove is_match(scopes, declared, at, positions[at])
}

// A variable is written everywhere as it is in the scope that declares it.
proof fn name_is_from_home(
  scopes: [Scope],
  names: [Map<Text, Text>],
  alphabet: Alphabet,
  reserved: [Text],
  at: Int,
  name: Text,
) {
  require is_faithful(names, scopes, alphabet, reserved), 0 <= at < scopes.size
  claim if names[at].has(name) and meaning(scopes, at, name) is some(variable) {
    0 <= variable.scope < scopes.size
      and scopes[variable.scope].declares.has(name)
      and is_renamable(scopes, variable.scope, name) == is_renamable(scopes, at, name)
      and names[variable.scope].get(name) == names[at].get(name)
  }

  decreases at

  if scopes[at].parent is some(parent) and parent < at {
    name_is_from_home(scopes, names, alphabet, reserved, parent, name)
  }
}

// Whatever could stop a variable from claiming its name would have clashed with it the first time.
pub proof fn own_table_changes_nothing(
  scopes: [Scope],
  declared: [Declared],
  first: [Map<Text, Text>],
  second: [Map<Text, Text>],
  alphabet: Alphabet,
  reserved: [Text],
) {
  require is_tree(scopes), is_table_of(declared, scopes, first)
  require is_faithful(first, scopes, alphabet, reserved),
    is_faithful(second, scopes, alphabet, reserved)
  require is_stable(second, scopes, declared, alphabet, reserved)
  claim every at, scope in scopes {
    every name: Text {
      if scope.declares.has(name) {
        former_name(scopes, declared, at, name) == first[at].get(name)
      }
    }
  } by {
    former_name_is_own(scopes, declared, first, alphabet, reserved, at, name)
  }

  claim every at in 0..scopes.size {
    every name: Text { second[at].get(name) == first[at].get(name) }
  } by {
    name_is_from_home(scopes, first, alphabet, reserved, at, name)
    name_is_from_home(scopes, second, alphabet, reserved, at, name)
    if meaning(scopes, at, name) is some(variable) and first[at].has(name) {
      variable_keeps_its_name(
        scopes, declared, first, second, alphabet, reserved, variable.scope, name,
      )
    }
  }
}

proof fn variable_keeps_its_name(
  scopes: [Scope],
  declared: [Declared],
  first: [Map<Text, Text>],
  second: [Map<Text, Text>],
  alphabet: Alphabet,
  reserved: [Text],
  home: Int,
  name: Text,
) {
  require is_tree(scopes), is_table_of(declared, scopes, first)
  require is_faithful(first, scopes, alphabet, reserved),
    is_faithful(second, scopes, alphabet, reserved)
  require is_stable(second, scopes, declared, alphabet, reserved)
  require 0 <= home < scopes.size, scopes[home].declares.has(name)
  claim second[home].get(name) == first[home].get(name)

  former_name_is_own(scopes, declared, first, alphabet, reserved, home, name)
  prove every at in 0..scopes.size {
    every other: Text {
      (if second[at].has(other)
          and (not is_renamable(scopes, at, other)
            or has_stayed(scopes, declared, second, at, other)) {
        second[at].get(other) == first[at].get(other)
      })
        and if first[at].has(other) and meaning(scopes, at, other) is some(variable) {
          0 <= variable.scope < scopes.size
            and first[variable.scope].get(other) == first[at].get(other)
            and second[variable.scope].get(other) == second[at].get(other)
        }
    }
  } by {
    name_is_from_home(scopes, first, alphabet, reserved, at, other)
    name_is_from_home(scopes, second, alphabet, reserved, at, other)
    if meaning(scopes, at, other) is some(variable) and first[at].has(other) {
      former_name_is_own(scopes, declared, first, alphabet, reserved, variable.scope, other)
    }
  }

  prove if is_taken_first(scopes, declared, second, home, name, first[home][name]) {
    second[home].get(name) == first[home].get(name)
  }
}
