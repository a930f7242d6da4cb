// Tries the rules in NOTES.md on generated trees, against a slow model that's written from the
// spec's words and shares no code with the package.

import json
import random
import shortnames { Alphabet, Renaming, Scope, shorten }
import ./trees {
  Variable, alphabets, is_within, may_rename, means_the_same, random_scope, resolve, rewritten,
  short_spellings, some_words, words,
}

// Names that no alphabet here can spell, so that keeping one is never in anything's way.
const distant_words: List<Text> = ["p", "q", "r", "s", "t", "x", "y", "total"]

data Case {
  scopes: List<Scope>,
  letters: Text,
  digits: Text,
  reserved: List<Text>,
  renaming: Renaming,
  after: List<Scope>,
}

fn random_cases(seed: u64) -> List<Case> {
  var rng = random.new(seed), cases = List<Case>()
  for size in 1..=10 {
    for (letters, digits) in alphabets {
      for choices in [words, distant_words] {
        scopes = List.filled_by(size, at => random_scope(edit rng, choices, at))
        reserved = some_words(edit rng, words, 2)
        renaming = shorten(scopes, Alphabet(letters, digits), reserved)
        after = List.filled_by(size, at => rewritten(scopes[at], at, renaming))
        cases.push(Case { scopes, letters, digits, reserved, renaming, after })
      }
    }
  }

  cases
}

// Each time that a renamed variable is written: where, which variable, and under what name.
data Mention { scope: Size, variable: Variable, new_name: Text }

fn Case.mentions(self) -> List<Mention> {
  var mentions = List<Mention>()
  for at, scope in @scopes {
    new_names = @after[at].declares + @after[at].uses
    for i, name in scope.declares + scope.uses {
      if resolve(@scopes, at, name) is some((home, _)) and may_rename(@scopes, home, name) {
        variable = Variable { scope: home, name }
        mentions.push(Mention { scope: at, variable, new_name: new_names[i] })
      }
    }
  }

  mentions
}

fn Case.kept_names(self) -> Set<Text> {
  var names = Set<Text>()
  for at, scope in @scopes {
    for name in scope.declares + scope.uses {
      if resolve(@scopes, at, name) is some((home, _)) and may_rename(@scopes, home, name) {
        continue
      }

      names.add(name)
    }
  }

  names
}

// The renamed tree, with each renamed variable under the name that `choose` gives it.
fn Case.with_names(self, choose: fn(Variable, Str) -> Text) -> List<Scope> {
  var scopes = copy @after
  for at, scope in @scopes {
    for i, name in scope.declares + scope.uses {
      (home, _) = resolve(@scopes, at, name) else continue
      if not may_rename(@scopes, home, name) { continue }
      count = scope.declares.size
      edit written = if i < count { scopes[at].declares[i] } else { scopes[at].uses[i - count] }
      written = choose(Variable { scope: home, name }, written)
    }
  }

  scopes
}

fn Case.with_exchanged(self, one: Str, other: Str) -> List<Scope> {
  @with_names((_, name) => if name == one { other } else if name == other { one } else { name })
}

fn Case.with_one_renamed(self, chosen: Variable, new_name: Str) -> List<Scope> {
  @with_names((variable, name) => if variable == chosen { new_name } else { name })
}

// Every name that's spelled from the alphabet, isn't reserved and has fewer characters than this.
fn Case.names_shorter_than(self, name: Str) -> List<Text> {
  var names = List<Text>(), longest = @letters.chars.map(letter => "{letter}")
  for _ in 1..name.char_count() {
    names.extend(longest)
    longest = longest.flat_map(start => (@letters + @digits).chars.map(next => "{start}{next}"))
  }

  names.filter(shorter => not @reserved.has(shorter))
}

test "every name means the same variable after renaming" (seed: u64) {
  for case in random_cases(seed) { expect means_the_same(case.scopes, case.after) }
}

test "exported and undeclared names are left alone" (seed: u64) {
  for case in random_cases(seed) {
    for at, scope in case.scopes {
      for name in scope.exports { expect case.renaming.new_name(at, name) == name }
      for name in scope.uses {
        if resolve(case.scopes, at, name) is none {
          expect case.renaming.new_name(at, name) == name
        }
      }
    }
  }
}

test "a dynamic scope finds the same variable by any name" (seed: u64) {
  for case in random_cases(seed) {
    for at, scope in case.scopes {
      if not scope.is_dynamic { continue }
      for name in words + short_spellings {
        expect resolve(case.after, at, name) == resolve(case.scopes, at, name)
      }
    }
  }
}

test "all other variables get a name from the alphabet that isn't reserved" (seed: u64) {
  for case in random_cases(seed) {
    for mention in case.mentions() {
      name = mention.new_name
      expect case.letters.chars.has(name.char_list()[0])
      expect name.chars.all(char => (case.letters + case.digits).chars.has(char))
      expect not case.reserved.has(name)
    }
  }
}

test "the table gives the original of any name at any place" (seed: u64) {
  for case in random_cases(seed) {
    for at in 0..case.scopes.size {
      for name in words + short_spellings {
        found = resolve(case.after, at, name)
        original = if found is some((home, i)) { case.scopes[home].declares[i] } else { name }
        expect case.renaming.originals.original_name(at, name) == original
      }
    }
  }
}

test "there are more names than the most crowded scope needs only where kept ones get in the way" (
  seed: u64,
) {
  for case in random_cases(seed) {
    mentions = case.mentions()
    var most = 0
    for at in 0..case.scopes.size {
      needed = mentions.filter(
        mention => is_within(case.scopes, mention.scope, at)
          and is_within(case.scopes, at, mention.variable.scope)
      )
      most = max(most, Set.of(needed.map(mention => mention.variable)).size)
    }

    // If no new name is also a kept one, this says that there are exactly that many.
    new_names = Set.of(mentions.map(mention => mention.new_name))
    expect new_names.difference(case.kept_names()).size <= most <= new_names.size
  }
}

test "a busier name is longer only if the shorter one would be confused" (seed: u64) {
  for case in random_cases(seed) {
    written = case.mentions().map(mention => mention.new_name)
    for long in Set.of(written) {
      for short in case.names_shorter_than(long) {
        if written.count(name => name == short) < written.count(name => name == long) {
          expect not means_the_same(case.scopes, case.with_exchanged(short, long))
        }
      }
    }
  }
}

test "no variable could, by itself, safely take a shorter name" (seed: u64) {
  for case in random_cases(seed) {
    for variable, name in Map.of(case.mentions(), each => (each.variable, each.new_name)) {
      for shorter in case.names_shorter_than(name) {
        expect not means_the_same(case.scopes, case.with_one_renamed(variable, shorter))
      }
    }
  }
}

test "the same input gives the same names and the same table, whatever was renamed before" (
  seed: u64,
) {
  for _, case in reverse random_cases(seed) {
    again = shorten(case.scopes, Alphabet(case.letters, case.digits), case.reserved)
    for at, scope in case.scopes { expect rewritten(scope, at, again) == case.after[at] }
    expect json.encode(again.originals) == json.encode(case.renaming.originals)
  }
}
