// Gives very large trees the table of an earlier release. Each is timed against shortening it
// afresh, so the machine's speed doesn't matter.

import json
import random
import shortnames { Alphabet, NameTable, Scope, shorten }
import ./helpers/shapes { chain, funnel, numbered }
import ./helpers/timing { is_slow }

// Trying the names that stayed one at a time makes some of these trees far slower than this.
const max_slowdown = 6

// Each function is labelled with its name, and calls the next.
fn bundle(functions: [Text]) -> List<Scope> {
  locals: List<Text> = ["index", "total"]
  var scopes: List<Scope> = [Scope { declares: functions }]
  for n, label in functions {
    uses = locals + functions[n + 1..].first_items(1)
    scopes.push(Scope { parent: 0, declares: locals, uses, label })
  }

  scopes
}

// Modules with no labels and thousands of variables, which each use a different part of the
// globals.
fn modules(count: Size, local_count: Size, global_count: Size, one_in: Size) -> List<Scope> {
  var rng = random.new(1)
  globals = numbered("global_", global_count)
  declares = numbered("local_", local_count)
  [Scope { declares: globals }] + List.filled_by(count, _ => Scope {
    parent: 0,
    declares,
    uses: globals.filter(_ => rng.below(one_in) == 0),
  })
}

// The same tree, with other originals for about one in so many of its names, which makes them new.
fn with_new_names(scopes: [Scope], one_in: Size) -> List<Scope> {
  var rng = random.new(2), originals = Map<Text, Text>()
  for scope in scopes {
    for name in scope.declares {
      originals[name] = if rng.below(one_in) == 0 { "new_{name}" } else { name }
    }
  }

  scopes.map(scope => Scope {
    ..scope,
    declares: scope.declares.map(name => originals[name]),
    uses: scope.uses.map(name => originals[name]),
  })
}

type Problem = names_changed(shape: Text) | too_slow(shape: Text)

// No variables that shared a name are brought together in these trees, so none has to change.
fn check(shape: Str, scopes: [Scope], alphabet: Alphabet, earlier: NameTable) {
  is_too_slow = is_slow(
    shape,
    max_slowdown,
    runs: 3,
    baseline: () => { _ = shorten(scopes, alphabet, []) },
    work: () => {
      if not shorten(scopes, alphabet, [], earlier).changes.is_empty() {
        fail Problem.names_changed(shape)
      }
    },
  )

  if is_too_slow { fail Problem.too_slow(shape) }
}

fn check_new_names(shape: Str, scopes: [Scope], alphabet: Alphabet) {
  earlier = shorten(scopes, alphabet, []).originals
  for one_in in [2, 20] {
    check("{shape}, 1 in {one_in} new", with_new_names(scopes, one_in), alphabet, earlier)
  }
}

fn check_one_more_function(alphabet: Alphabet) {
  functions = numbered("function_", 200_000)
  (before, after) = (bundle(functions), bundle(["added"] + functions))
  one = shorten(before, alphabet, [])
  earlier = NameTable.open(json.encode(one.originals))
  two = shorten(after, alphabet, [], earlier)
  for was, scope in before {
    at = if was == 0 { 0 } else { was + 1 }
    if scope.declares.any(name => two.new_name(at, name) != one.new_name(was, name)) {
      fail Problem.names_changed("bundle")
    }
  }

  check("bundle", after, alphabet, earlier)
}

fn main() {
  alphabet = Alphabet("abcdefghijklmnopqrstuvwxyz")
  check_one_more_function(alphabet)
  check_new_names("chain", chain(200_000), alphabet)
  check_new_names("funnel", funnel(1_500), alphabet)
  check_new_names("few modules", modules(4, 50_000, 100_000, one_in: 2), alphabet)
  check_new_names("dozens of modules", modules(30, 5_000, 20_000, one_in: 2), alphabet)
  check_new_names("hundreds of modules", modules(300, 500, 50_000, one_in: 100), alphabet)

  var letters = ""
  for point in u32(0x4E00)..0x9E00 {
    letters.push_char(Char.of(point) else panic("not a character"))
  }

  check_new_names("a large alphabet", modules(1, 0, 200_000, one_in: 2), Alphabet(letters))
}
