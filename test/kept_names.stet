// Checks that keeping short names doesn't make renaming much slower. Each tree is timed against a
// twin whose exports are in nothing's way, so the machine's speed doesn't matter.

import random
import shortnames { Alphabet, Scope, shorten }
import ./helpers/shapes { numbered }
import ./helpers/timing { is_slow }

// Going through the kept names again for each variable makes these trees far slower than this.
const max_slowdown = 10

fn repeated(names: [Text], times: Size) -> List<Text> {
  names.flat_map(name => List<Text>.filled(times, name))
}

fn exporting(parent: Size?, exports: [Text], uses: [Text] = []) -> Scope {
  Scope { parent, declares: exports, exports, uses }
}

// One scope's share of the shortest names, when several take turns.
fn share(alphabet: Alphabet, turn: Size, turns: Size, count: Size) -> List<Text> {
  List.filled_by(count, n => alphabet.name_at(n * turns + turn))
}

// Two modules take turns exporting the shortest names, and their functions each use 100 globals.
fn large_functions(alphabet: Alphabet, count: Size) -> List<Scope> {
  var rng = random.new(1)
  globals = numbered("global_", count)
  var scopes: List<Scope> = [Scope { declares: globals }]
  for turn in 0..2 {
    scopes.push(exporting(0, share(alphabet, turn, 2, count / 2)))
  }

  for n in 0..count / 20 {
    uses = List.filled_by(100, _ => globals[rng.below(count)])
    scopes.push(Scope { parent: 1 + n % 2, uses })
  }

  scopes
}

// The same two modules use every other global. The rest are as busy, and take the short names.
fn half_used(alphabet: Alphabet, count: Size) -> List<Scope> {
  globals = numbered("global_", count)
  used = List.filled_by(count / 2, n => globals[2 * n])
  others = List.filled_by(count / 2, n => globals[2 * n + 1])
  var scopes: List<Scope> = [Scope { declares: globals, uses: others + others }]
  for turn in 0..2 {
    scopes.push(exporting(0, share(alphabet, turn, 2, count / 2), used))
  }

  scopes
}

// One variable is used in many modules, which take turns exporting 100 short names each.
fn many_modules(alphabet: Alphabet, count: Size) -> List<Scope> {
  var scopes: List<Scope> = [Scope { declares: ["config"] }]
  for turn in reverse 0..count {
    scopes.push(exporting(0, share(alphabet, turn, count, 100), ["config"]))
  }

  scopes
}

// The idle variables end up with shorter names than the busy ones. None can be exchanged, since the
// last scope has idle variables too, and exports the busy ones' names.
fn no_exchange(alphabet: Alphabet, count: Size) -> List<Scope> {
  names = List.filled_by(2 * count, n => alphabet.name_at(n))
  idle = numbered("idle_", count)
  busy = numbered("busy_", count)
  often = repeated(busy, 4)
  [
    Scope { declares: idle },
    Scope { parent: 0, declares: busy, uses: idle + often },
    Scope { declares: busy + names, exports: names, uses: often },
    Scope { declares: idle + names[count..], exports: names[count..] },
  ]
}

// A few modules export the shortest names between them. Some or all of the globals are used in
// those, from functions of any size.
fn random_modules(edit rng: random.Rng, alphabet: Alphabet, count: Size) -> List<Scope> {
  modules = 2 + rng.below(3)
  names_per_gap = [100, 10_000][rng.below(2)]
  var exports = List.filled(modules, List<Text>())
  for n in 0..count {
    if rng.below(names_per_gap) > 0 { exports[rng.below(modules)].push(alphabet.name_at(n)) }
  }

  globals = numbered("global_", count)
  top_uses = globals.flat_map(name => List<Text>.filled(rng.below(8), name))
  var scopes: List<Scope> = [Scope { declares: globals, uses: top_uses }]
  for names in exports { scopes.push(exporting(0, names)) }

  quarters = 1 + rng.below(4)
  common = globals.filter(_ => rng.below(4) < quarters)
  function_size = [10, 100, 1_000][rng.below(3)]
  for parent in 1..=modules {
    for _ in 0..2 * common.size / function_size {
      declares = numbered("local_", rng.below(10))
      uses = List.filled_by(function_size, _ => common[rng.below(common.size)])
      scopes.push(Scope { parent, declares, uses })
    }
  }

  scopes
}

// Two layers of variables, beside other scripts that export blocks of short names. One of those has
// variables that are pushed past its exports, and the rest export names that the layers will get.
fn random_blocks(edit rng: random.Rng, alphabet: Alphabet, count: Size) -> List<Scope> {
  names = List.filled_by(3 * count, n => alphabet.name_at(n))
  outer = numbered("outer_", count)
  own = numbered("own_", count)
  first = names[..count * (2 + rng.below(2))]
  var scopes: List<Scope> = [
    Scope { declares: outer },
    Scope { parent: 0, declares: own, uses: outer + repeated(own, 2 + rng.below(4)) },
    Scope { declares: own + first, exports: first, uses: repeated(own, rng.below(8)) },
  ]

  for _ in 0..1 + rng.below(3) {
    one_in = 1 + rng.below(3)
    exports = names[count..2 * count].filter(_ => rng.below(one_in) == 0)
    scopes.push(Scope { declares: own[..count - rng.below(count / 2)] + exports, exports })
  }

  scopes
}

// The same tree, with exports that the alphabet can't spell.
fn twin_of(scopes: [Scope]) -> List<Scope> {
  scopes.map(scope => {
    exported = Set.of(scope.exports)
    Scope {
      ..scope,
      declares: scope.declares.map(name => if exported.has(name) { "#{name}" } else { name }),
      exports: scope.exports.map(name => "#{name}"),
    }
  })
}

fn is_slower_than_twin(shape: Str, scopes: [Scope], alphabet: Alphabet) -> Bool {
  twin = twin_of(scopes)
  is_slow(
    shape,
    max_slowdown,
    runs: 3,
    baseline: () => { _ = shorten(twin, alphabet, []) },
    work: () => { _ = shorten(scopes, alphabet, []) },
  )
}

data TooSlow { shapes: List<Text> }

fn main() {
  alphabet = Alphabet("abcdefghijklmnopqrstuvwxyz")
  var trees = Map<Text, List<Scope>>()
  trees["large functions"] = large_functions(alphabet, 30_000)
  trees["half used"] = half_used(alphabet, 30_000)
  trees["many modules"] = many_modules(alphabet, 2_000)
  trees["no exchange"] = no_exchange(alphabet, 20_000)
  var rng = random.new(1)
  for n in 0..20 {
    trees["random modules {n}"] = random_modules(edit rng, alphabet, 15_000)
  }

  for n in 0..10 {
    trees["random blocks {n}"] = random_blocks(edit rng, alphabet, 20_000)
  }

  var slow = List<Text>()
  for shape, scopes in trees {
    if is_slower_than_twin(shape, scopes, alphabet) { slow.push(shape) }
  }

  if not slow.is_empty() { fail TooSlow { shapes: slow } }
}
