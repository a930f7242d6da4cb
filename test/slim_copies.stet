// Makes slim copies of very wide and very deep tables. Each is timed against saving the table, so
// the machine's speed doesn't matter.

import json
import random
import shortnames { Alphabet, NameTable, Scope, shorten }
import ./helpers/saved_form { Saved, SavedScope }
import ./helpers/timing { is_slow }

// Copying waits for memory far more than saving does, so each limit is about twice what a quiet
// machine needs. Looking names up through the parents would be thousands of times slower.
const usual_limit = 8
const hiding_limit = 15
const worst_limit = 25

const count = 200_000

type Problem = wrong_entries(shape: Text) | too_slow(shape: Text)

fn check_time(shape: Str, full: NameTable, max_slowdown: Int) {
  if is_slow(
    shape,
    max_slowdown,
    runs: 5,
    baseline: () => json.encode(full),
    work: () => full.slim_copy(),
  ) {
    fail Problem.too_slow(shape)
  }

  Console.print("{shape}: {json.encode(full.slim_copy()).size} of {json.encode(full).size} bytes")
}

fn check(
  shape: Str,
  take scopes: List<SavedScope>,
  entries_left: Int,
  max_slowdown: Int = usual_limit,
) {
  full = Saved { scopes }.open()
  if Saved.of(full.slim_copy()).scopes.sum(scope => scope.originals.size) != entries_left {
    fail Problem.wrong_entries(shape)
  }

  check_time(shape, full, max_slowdown)
}

// Each scope is inside the one before, and exports a name of its own.
fn check_hooks() {
  scopes = List.filled_by(count, at => Scope {
    parent: Size.of(at - 1),
    declares: ["item", "hook{at}"],
    exports: ["hook{at}"],
  })

  full = shorten(scopes, Alphabet("abc"), []).originals
  slim = full.slim_copy()
  originals = Map<Text, Text>.of_pairs([("a", "item")])
  if Saved.of(slim).scopes != scopes.map(scope => SavedScope { parent: scope.parent, originals })
      or slim.original_name(count - 1, "hook0") != "hook0" {
    fail Problem.wrong_entries("hooks")
  }

  check_time("hooks", full, usual_limit)
}

fn short_name(number: Size) -> Text { number.to_radix(36, 1) }

// Entries for a run of short names, which stand for longer ones.
fn renamed(from: Size, size: Size) -> Map<Text, Text> {
  Map.of_pairs(List.filled_by(size, n => (short_name(from + n), "variable_{from + n}")))
}

// The same names, but each is its own original.
fn own(from: Size, size: Size) -> Map<Text, Text> {
  Map.of_pairs(List.filled_by(size, n => (short_name(from + n), short_name(from + n))))
}

// At the end of a long chain are two huge names, which are slow to look up. One is its own
// original.
fn check_huge_names(depth: Size, length: Size) {
  originals = Map<Text, Text>.of_pairs(List.filled_by(20, n => ("n{n}", "v{n}")))
  (new_name, own_name) = ("p".repeat(length), "q".repeat(length))
  var scopes = List.filled_by(depth, at => SavedScope { parent: Size.of(at - 1), originals })
  scopes.push(SavedScope {
    parent: depth - 1,
    originals: Map.of_pairs([(new_name, "rate"), (own_name, own_name)]),
  })

  check("huge names, {depth} deep", scopes, depth * 20 + 1)
}

// A chain of any depth and width, with names of any length, and own names of any other length at
// its end. The chain and the own names each take about the same room, whatever is drawn.
fn check_drawn(edit rng: random.Rng) {
  room = 3_000_000
  (width, length, own_length) = (1 << rng.below(9), 1 << rng.below(11), 16 << rng.below(17))
  (depth, own_count) = (room / width / (length + 12), room / 2 / (own_length + 6))

  // Either each scope hides the last one's names, or all are different.
  step = width * rng.below(2)
  var scopes = List.filled_by(depth, at => SavedScope {
    parent: Size.of(at - 1),
    originals: Map.of_pairs(
      List.filled_by(width, n => (short_name(at * step + n).pad_start(length, '_'), "V"))
    ),
  })

  // The first own name hides a variable of the outermost scope, and the rest aren't needed.
  own_names = List.filled_by(own_count, n => "{n}".pad_start(own_length, '#'))
  scopes[0].originals[own_names[0]] = "rate"
  scopes.push(SavedScope { parent: depth - 1, originals: Map.of(own_names, name => (name, name)) })

  shape = "{depth} by {width} names of {length}, and {own_count} of {own_length}"
  check(shape, scopes, depth * width + 2, hiding_limit)
}

fn main() {
  check_hooks()
  check_huge_names(20_000, 1_000_000)
  check_huge_names(40_000, 2_000_000)

  globals: List<SavedScope> = [SavedScope { parent: none, originals: renamed(0, count) }]
  functions = List.filled_by(count, n => SavedScope {
    parent: 0,
    originals: if n % 2 == 0 { renamed(0, 5) } else { own(count + n, 5) },
  })

  check("bundle", globals + functions, count + count / 2 * 5)
  check("crowd", globals + [SavedScope { parent: 0, originals: own(count - 1, 2) }], count + 1)

  // Each scope hides a different global, from ever further away.
  chain = List.filled_by(count, n => SavedScope { parent: n, originals: own(n, 1) })
  check("hiding chain", globals + chain, 2 * count, hiding_limit)

  // Two chains take turns in the list, and only one of them is inside the globals.
  beside = SavedScope { parent: none, originals: Map() }
  check("two chains", globals + [beside] + chain, count * 3 / 2, hiding_limit)

  // Every global is hidden at once, and only the first of two scopes has to say so.
  hiding = List.filled_by(2, n => SavedScope { parent: n, originals: own(0, count) })
  check("all hidden", globals + hiding, 2 * count, hiding_limit)

  // Each scope's parent is anywhere before it, and each exports something.
  var rng = random.new(1)
  var scattered = List.filled_by(count, at => SavedScope {
    parent: if at == 0 { none } else { rng.below(at) },
    originals: Map.of_pairs([("a", "item"), ("hook{at}", "hook{at}")]),
  })

  check("scattered hooks", scattered, count)

  // The same tree, but one scope in ten exports short names, and the rest have more variables.
  for at, edit scope in scattered {
    scope.originals = if at % 10 == 0 { own(100 + at % 100, 3) } else { renamed(rng.below(50), 3) }
  }

  check("scattered", scattered, count / 10 * 9 * 3)

  // The slowest shape that's known. Every scope has to be visited, and each is far from the last.
  for edit scope in scattered { scope.originals = Map.of_pairs([("a", "item"), ("b", "b")]) }
  check("scattered short exports", scattered, count, worst_limit)

  for _ in 0..40 { check_drawn(edit rng) }
}
