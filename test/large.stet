// Renames very wide, very deep and very crowded trees, and checks how many names each one takes.

import shortnames { Alphabet, Scope, shorten }
import ./helpers/shapes { chain, funnel, numbered }

const letters = "abcdefghijklmnopqrstuvwxyzABCDEFGHIJKLMNOPQRSTUVWXYZ_$"

// Functions with five locals each, which use two of the top scope's variables and an undeclared
// one.
fn bundle(functions: Size) -> List<Scope> {
  globals = numbered("function_", functions)
  locals = numbered("local_", 5)
  var scopes: List<Scope> = [Scope { declares: globals }]
  for n in 0..functions {
    uses = locals + locals + [globals[n / 2], globals[n / 3], "print"]
    scopes.push(Scope { parent: 0, declares: locals, uses })
  }

  scopes
}

// One scope, whose exports have taken all of the shortest names.
fn crowd(alphabet: Alphabet, count: Size) -> List<Scope> {
  exports = List.filled_by(count, n => alphabet.name_at(n))
  [Scope { declares: exports + numbered("private_", count), exports }]
}

// Formulas with one to three locals, which each read three undeclared letters.
fn formulas(count: Size) -> List<Scope> {
  var scopes: List<Scope> = [Scope {}]
  for n in 0..count {
    locals = numbered("local_", 1 + n % 3)
    inputs = List.filled_by(3, i => "{Char(letters[(n + 7 * i) % 26])}")
    scopes.push(Scope { parent: 0, declares: locals, uses: locals + locals + inputs })
  }

  scopes
}

// The outermost scope's variables are all used in each of its children, which take turns exporting
// the shortest names. One more child has variables of its own, and nothing in their way.
fn turns(alphabet: Alphabet, count: Size, children: Size) -> List<Scope> {
  globals = numbered("global_", count)
  var scopes: List<Scope> = [Scope { declares: globals }]
  for child in 0..children {
    exports = List.filled_by(count / children, n => alphabet.name_at(n * children + child))
    scopes.push(Scope { parent: 0, declares: exports, exports, uses: globals })
  }

  scopes + [Scope { parent: 0, declares: numbered("local_", count) }]
}

// One variable is used in many scopes, which each export a different short name, longest first.
fn fan(alphabet: Alphabet, count: Size) -> List<Scope> {
  var scopes: List<Scope> = [Scope { declares: ["config"] }]
  for n in reverse 0..count {
    exports: List<Text> = [alphabet.name_at(n)]
    scopes.push(Scope { parent: 0, declares: exports, exports, uses: ["config"] })
  }

  scopes
}

data WrongNames { shape: Text }

fn check(shape: Str, scopes: [Scope], alphabet: Alphabet, expected_names: Size) {
  start = Clock.monotonic()
  renaming = shorten(scopes, alphabet, ["do", "if", "in", "for"])
  Console.print("{shape}: {Clock.monotonic() - start}")

  var names = Set<Text>()
  for at, scope in scopes {
    for name in scope.declares + scope.uses {
      new_name = renaming.new_name(at, name) else fail WrongNames { shape }
      names.add(new_name)

      // A lookup of an undeclared name visits every scope around it, which is slow on a chain.
      if name == "print" and at % 10_000 != 0 { continue }
      if renaming.originals.original_name(at, new_name) != name { fail WrongNames { shape } }
    }
  }

  if names.size != expected_names { fail WrongNames { shape } }
}

fn main() {
  alphabet = Alphabet(letters, digits: "0123456789")
  check("bundle", bundle(200_000), alphabet, 200_000 + 1)
  check("chain", chain(200_000, ["print"]), alphabet, 2 + 1)
  check("funnel", funnel(2_000, ["print"]), alphabet, 2_000 + 1)
  check("crowd", crowd(alphabet, 200_000), alphabet, 2 * 200_000)
  check("turns", turns(alphabet, 200_000, 2), alphabet, 2 * 200_000)
  check("fan", fan(alphabet, 200_000), alphabet, 200_000 + 1)

  // The inputs are all 26 letters, so any local with a longer name would add to the count.
  check("formulas", formulas(200_000), Alphabet(letters[..26]), 26)
}
