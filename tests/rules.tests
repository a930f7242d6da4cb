// Tries the rules in NOTES.md on generated trees, against a slow model that's written from the
// spec's words and shares no code with the package.

import random
import shortnames { Alphabet, Renaming, Scope, shorten }

// Most of these are also names that get generated, so that clashes are common.
const words: List<Text> = ["a", "b", "aa", "ba", "a1", "x", "y", "total"]

// All that "ab" and "1" can spell in one or two characters. These trees never need a longer name
// than three.
const short_spellings: List<Text> = ["a", "b", "aa", "ab", "a1", "ba", "bb", "b1"]

data Variable { scope: Size, name: Text }

data Case { scopes: List<Scope>, reserved: List<Text>, renaming: Renaming, after: List<Scope> }

fn some_words(edit rng: random.Rng, limit: Size) -> List<Text> {
  List.filled_by(rng.below(limit + 1), _ => words[rng.below(words.size)])
}

fn random_scope(edit rng: random.Rng, at: Size) -> Scope {
  declares = some_words(edit rng, 5)
  Scope {
    parent: if at == 0 or rng.below(12) == 0 { none } else { max(rng.below(at), rng.below(at)) },
    declares,
    uses: some_words(edit rng, 5),
    exports: declares.filter(_ => rng.below(8) == 0),
    is_dynamic: rng.below(15) == 0,
  }
}

fn random_cases(seed: u64) -> List<Case> {
  var rng = random.new(seed), cases = List<Case>()
  for size in 1..=10 {
    scopes = List.filled_by(size, at => random_scope(edit rng, at))
    reserved = some_words(edit rng, 2)
    renaming = shorten(scopes, Alphabet("ab", "1"), reserved)
    after = List.filled_by(size, at => rewritten(scopes[at], at, renaming))
    cases.push(Case { scopes, reserved, renaming, after })
  }

  cases
}

fn rewritten(scope: Scope, at: Size, renaming: Renaming) -> Scope {
  Scope {
    ..scope,
    declares: scope.declares.map(name => renaming.new_name(at, name) else panic("no new name")),
    uses: scope.uses.map(name => renaming.new_name(at, name) else panic("no new name")),
  }
}

// The scope and the position of the first declaration that a name refers to.
fn resolve(scopes: [Scope], at: Size, name: Str) -> (Size, Int)? {
  if scopes[at].declares.find(name) is some(position) { return (at, position) }
  resolve(scopes, try scopes[at].parent, name)
}

fn is_within(scopes: [Scope], inner: Size, outer: Size) -> Bool {
  inner == outer or (scopes[inner].parent is some(parent) and is_within(scopes, parent, outer))
}

fn means_the_same(before: [Scope], after: [Scope]) -> Bool {
  for at, scope in before {
    new_names = after[at].declares + after[at].uses
    for i, name in scope.declares + scope.uses {
      if resolve(before, at, name) != resolve(after, at, new_names[i]) { return false }
    }
  }

  true
}

fn may_rename(scopes: [Scope], at: Size, name: Str) -> Bool {
  for inner, scope in scopes {
    if scope.is_dynamic and is_within(scopes, inner, at) { return false }
  }

  not scopes[at].exports.has(name)
}

// Each time that a renamed variable is written: where, which variable, and under what name.
data Mention { scope: Size, variable: Variable, new_name: Text }

fn Case.mentions(self) -> List<Mention> {
  var mentions = List<Mention>()
  for at, scope in @scopes {
    new_names = @after[at].declares + @after[at].uses
    for i, name in scope.declares + scope.uses {
      if resolve(@scopes, at, name) is some((home, _)) and may_rename(@scopes, home, name) {
        variable = Variable { scope: home, name }
        mentions.push(Mention { scope: at, variable, new_name: new_names[i] })
      }
    }
  }

  mentions
}

// The renamed tree, with two generated names exchanged.
fn Case.with_exchanged(self, one: Str, other: Str) -> List<Scope> {
  var scopes = copy @after
  for at, scope in @scopes {
    for i, name in scope.declares + scope.uses {
      (home, _) = resolve(@scopes, at, name) else continue
      if not may_rename(@scopes, home, name) { continue }
      count = scope.declares.size
      edit written = if i < count { scopes[at].declares[i] } else { scopes[at].uses[i - count] }
      if written == one { written = other } else if written == other { written = one }
    }
  }

  scopes
}

test "every name means the same variable after renaming" (seed: u64) {
  for case in random_cases(seed) { expect means_the_same(case.scopes, case.after) }
}

test "exported and undeclared names are left alone" (seed: u64) {
  for case in random_cases(seed) {
    for at, scope in case.scopes {
      for name in scope.exports { expect case.renaming.new_name(at, name) == name }
      for name in scope.uses {
        if resolve(case.scopes, at, name) is none {
          expect case.renaming.new_name(at, name) == name
        }
      }
    }
  }
}

test "a dynamic scope finds the same variable by any name" (seed: u64) {
  for case in random_cases(seed) {
    for at, scope in case.scopes {
      if not scope.is_dynamic { continue }
      for name in words + short_spellings {
        expect resolve(case.after, at, name) == resolve(case.scopes, at, name)
      }
    }
  }
}

test "all other variables get a name from the alphabet that isn't reserved" (seed: u64) {
  for case in random_cases(seed) {
    for mention in case.mentions() {
      name = mention.new_name
      expect name[0] is 'a' | 'b' and name.bytes.all(byte => byte is 'a' | 'b' | '1')
      expect not case.reserved.has(name)
    }
  }
}

test "the table gives the original of any name at any place" (seed: u64) {
  for case in random_cases(seed) {
    for at in 0..case.scopes.size {
      for name in words + short_spellings {
        found = resolve(case.after, at, name)
        original = if found is some((home, i)) { case.scopes[home].declares[i] } else { name }
        expect case.renaming.originals.original_name(at, name) == original
      }
    }
  }
}

test "there are only as many names as the most crowded scope needs" (seed: u64) {
  for case in random_cases(seed) {
    mentions = case.mentions()
    var most = 0
    for at in 0..case.scopes.size {
      needed = mentions.filter(
        mention => is_within(case.scopes, mention.scope, at)
          and is_within(case.scopes, at, mention.variable.scope)
      )
      most = max(most, Set.of(needed.map(mention => mention.variable)).size)
    }

    expect Set.of(mentions.map(mention => mention.new_name)).size == most
  }
}

test "a busier name is longer only if the shorter one would be confused" (seed: u64) {
  for case in random_cases(seed) {
    written = case.mentions().map(mention => mention.new_name)
    for long in Set.of(written) {
      for short in short_spellings {
        is_better = short.size < long.size
          and written.count(name => name == short) < written.count(name => name == long)
        if is_better and not case.reserved.has(short) {
          expect not means_the_same(case.scopes, case.with_exchanged(short, long))
        }
      }
    }
  }
}
