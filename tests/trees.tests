// Draws small trees, and says what their names mean. It shares no code with the package.

import random
import shortnames { Renaming, Scope }

// Most of these are also names that get generated, so that clashes are common.
pub const words: List<Text> = ["a", "b", "aa", "ba", "a1", "x", "y", "total"]

// Letters and digits. With one letter every name has its own length, and 名 is longer than "aa" in
// bytes but not in characters.
pub const alphabets: List<(Text, Text)> = [("ab", "1"), ("a", ""), ("a名", "")]

// All that "ab" and "1" can spell in one or two characters.
pub const short_spellings: List<Text> = ["a", "b", "aa", "ab", "a1", "ba", "bb", "b1"]

// A variable is known by the scope that declares it, and its original name.
pub data Variable { scope: Size, name: Text }

pub fn some_words(edit rng: random.Rng, choices: [Text], limit: Size) -> List<Text> {
  List.filled_by(rng.below(limit + 1), _ => choices[rng.below(choices.size)])
}

pub fn random_scope(edit rng: random.Rng, choices: [Text], at: Size) -> Scope {
  declares = some_words(edit rng, choices, 5)
  Scope {
    parent: if at == 0 or rng.below(12) == 0 { none } else { max(rng.below(at), rng.below(at)) },
    declares,
    uses: some_words(edit rng, choices, 5),
    exports: declares.filter(_ => rng.below(8) == 0),
    is_dynamic: rng.below(15) == 0,
  }
}

pub fn rewritten(scope: Scope, at: Size, renaming: Renaming) -> Scope {
  Scope {
    ..scope,
    declares: scope.declares.map(name => renaming.new_name(at, name) else panic("no new name")),
    uses: scope.uses.map(name => renaming.new_name(at, name) else panic("no new name")),
  }
}

// The scope and the position of the first declaration that a name refers to.
pub fn resolve(scopes: [Scope], at: Size, name: Str) -> (Size, Int)? {
  if scopes[at].declares.find(name) is some(position) { return (at, position) }
  resolve(scopes, try scopes[at].parent, name)
}

pub fn is_within(scopes: [Scope], inner: Size, outer: Size) -> Bool {
  inner == outer or (scopes[inner].parent is some(parent) and is_within(scopes, parent, outer))
}

pub fn means_the_same(before: [Scope], after: [Scope]) -> Bool {
  for at, scope in before {
    new_names = after[at].declares + after[at].uses
    for i, name in scope.declares + scope.uses {
      if resolve(before, at, name) != resolve(after, at, new_names[i]) { return false }
    }
  }

  true
}

pub fn may_rename(scopes: [Scope], at: Size, name: Str) -> Bool {
  for inner, scope in scopes {
    if scope.is_dynamic and is_within(scopes, inner, at) { return false }
  }

  not scopes[at].exports.has(name)
}
