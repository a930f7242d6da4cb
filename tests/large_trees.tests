// Tries the rules about short names on trees with hundreds of names and thousands of uses, which
// are too large for the model in rules.tests. This one shares no code with the package either.

import random
import shortnames { Alphabet, Scope, shorten }
import ./trees { Variable }

// A renamed variable, and the scopes from its declaration to each of its uses.
data Renamed { new_name: Text, scopes: Set<Size> = Set(), count: Int = 0 }

data Survey {
  variables: Map<Variable, Renamed> = Map(),
  // The names that each scope has to tell apart, after renaming.
  renamed_in: List<Set<Text>>,
  kept_in: List<Set<Text>>,
  // The names that a variable may have, up to the length of the longest that one does.
  allowed: List<Text> = [],
}

// Every name of this many characters or fewer.
fn spellings(letters: Str, limit: Int) -> List<Text> {
  var names = List<Text>(), longest: List<Text> = [""]
  for _ in 0..limit {
    longest = longest.flat_map(start => letters.chars.map(next => "{start}{next}"))
    names.extend(longest)
  }

  names
}

// The counts are spread widely, so that the busiest are far from the rest and the idle ones tie.
fn some_uses(edit rng: random.Rng, choices: [Text], limit: Size) -> List<Text> {
  var uses = List<Text>()
  for _ in 0..rng.below(limit + 1) {
    count = if rng.below(20) == 0 { rng.below(400) } else { rng.below(8) }
    uses.grow_by(count, choices[rng.below(choices.size)])
  }

  uses
}

// A few scopes are crowded, and many use or export the short names.
fn random_tree(edit rng: random.Rng, short_names: [Text], crowd: Size) -> List<Scope> {
  words = List.filled_by(crowd, n => "word_{n}")
  var scopes: List<Scope> = [Scope { declares: words }]
  for at in 1..40 {
    limit = if rng.below(8) == 0 { crowd } else { 4 }
    exports = short_names.filter(_ => rng.below(8 * short_names.size) < limit)
    scopes.push(Scope {
      parent: if rng.below(12) == 0 { none } else { min(rng.below(at), rng.below(at)) },
      declares: words.filter(_ => rng.below(crowd) < limit) + exports,
      uses: some_uses(edit rng, words, limit) + some_uses(edit rng, short_names, limit / 2),
      exports,
    })
  }

  scopes
}

fn survey(scopes: [Scope], letters: Str, reserved: [Text]) -> Survey {
  renaming = shorten(scopes, Alphabet(letters), reserved)
  empty = List.filled(scopes.size, Set<Text>())
  var found = Survey { renamed_in: empty, kept_in: empty }
  for at, scope in scopes {
    var counts = Map<Text, Int>()
    for name in scope.declares + scope.uses { counts.increment(name) }
    for name, count in counts {
      found.add(scopes, at, name, count, renaming.new_name(at, name) else panic("no new name"))
    }
  }

  longest = found.variables.map((_, variable) => variable.new_name.size).max() else 0
  found.allowed = spellings(letters, longest).filter(name => not reserved.has(name))
  found
}

fn Survey.add(edit self, scopes: [Scope], at: Size, name: Str, count: Int, new_name: Str) {
  var home = at, path: List<Size> = [at]
  while not scopes[home].declares.has(name) and scopes[home].parent is some(parent) {
    home = parent
    path.push(home)
  }

  if not scopes[home].declares.has(name) or scopes[home].exports.has(name) {
    for scope in path { @kept_in[scope].add(name) }
    return
  }

  for scope in path { @renamed_in[scope].add(new_name) }
  edit variable = @variables.get_or_insert(Variable { scope: home, name }, Renamed { new_name })
  variable.scopes.extend(path)
  variable.count += count
}

fn random_surveys(seed: u64) -> List<Survey> {
  var rng = random.new(seed), surveys = List<Survey>()
  for (letters, longest, crowd) in [("x", 60, 70), ("ab", 6, 120)] {
    short_names = spellings(letters, longest)
    reserved = short_names.filter(_ => rng.below(20) == 0)
    surveys.push(survey(random_tree(edit rng, short_names, crowd), letters, reserved))
  }

  surveys
}

fn Survey.expect_no_shorter_name_is_free(self) {
  for _, variable in @variables {
    expect @allowed.has(variable.new_name)
    for short in @allowed {
      if short.size >= variable.new_name.size { break }
      expect variable.scopes.any(at => @renamed_in[at].has(short) or @kept_in[at].has(short))
    }
  }
}

// Whether a scope that needs a variable with one name also keeps the other.
fn Survey.is_in_the_way(self, kept: Str, given: Str) -> Bool {
  for at, names in @renamed_in {
    if names.has(given) and @kept_in[at].has(kept) { return true }
  }

  false
}

fn Survey.expect_busiest_are_shortest(self) {
  var totals = Map<Text, Int>()
  for _, variable in @variables { totals.get_or_insert(variable.new_name, 0) += variable.count }
  for long, total in totals {
    for short in @allowed {
      if short.size < long.size and (totals.get(short) else 0) < total {
        expect @is_in_the_way(short, long) or @is_in_the_way(long, short)
      }
    }
  }
}

fn Survey.expect_few_names(self) {
  most = @renamed_in.map(names => names.size).max() else 0
  new_names = Set.of(@variables.map((_, variable) => variable.new_name))
  expect new_names.count(name => not @kept_in.any(kept => kept.has(name))) <= most
}

test "names are short, few and ranked by use in a large tree" (seed: u64) {
  set_time_limit(120s)
  for found in random_surveys(seed) {
    found.expect_no_shorter_name_is_free()
    found.expect_busiest_are_shortest()
    found.expect_few_names()
  }
}
