# shortnames
Renames the variables in a tree of scopes to very short names, for scripts and formulas that are sent over a narrow link. Unrelated variables share a name, and the names that are written most are the shortest. It knows no language: your parser lists the scopes, and your printer asks what to write.

Add it with `stet add PATH_TO_THIS_FOLDER local/shortnames`. That and your release prove the package's indexes and lookups safe again, which takes up to about a minute on a machine that hasn't done it before.

```stet
import json
import local/shortnames { Alphabet, NameTable, Scope, shorten }

fn main() {
  scopes = [
    Scope { declares: ["tax_rate", "invoice"], exports: ["invoice"] },
    Scope { parent: 0, declares: ["price"], uses: ["price", "price", "tax_rate", "round"] },
    Scope { parent: 0, declares: ["customer"], uses: ["customer"] },
  ]

  alphabet = Alphabet("abcdefghijklmnopqrstuvwxyz", digits: "0123456789")
  renaming = shorten(scopes, alphabet, ["do", "if", "in"])
  for name in ["price", "tax_rate", "round"] {
    Console.print(renaming.new_name(1, name) else panic("not in scope 1"))  // b, a, round
  }

  // Keep the table, to explain a crash in the short version later.
  saved = json.encode(renaming.originals)
  originals = json.decode<NameTable>(saved)
  Console.print(originals.original_name(2, "a") else panic("no such scope"))  // customer
}
```

demo/main.stet is a whole minifier for a tiny language, which you can start from.

## Describing your scopes
A scope is known by its position in the list.

| Field of `Scope` | What it holds |
|-|-|
| `parent` | The enclosing scope, which has to come earlier. Leave it out for an outermost one. |
| `declares` | The names that it declares. Each covers the whole scope, and a repeat is the same variable. |
| `uses` | The names that it uses, once for each time they're written. Each means the nearest declaration. |
| `exports` | Those of its declarations that have to keep their names. |
| `is_dynamic` | Whether it looks names up as it runs, as `eval` does. Its variables, and those of all the scopes around it, keep their names. |

Three kinds of language need more care:
- **If a declaration only covers the code after it,** list it in the current scope all the same, unless its name has already been written in that block. Only then start a new scope there. Starting one at every declaration is costly (see Speed).
- **If it's hoisted,** like JavaScript's `var`, declare it in the scope that it's hoisted to, and also list it as a use where it's written.
- **If two variables mustn't have the same name,** like those of one block in C or Go, but are in different scopes, list the outer one as a use in the inner one's scope. Otherwise they may be given the same name.

| Call | What it does |
|-|-|
| `Alphabet(letters, digits)` | New names start with a letter, and go on with letters or digits. It fails with `NoLetters` if there are none. |
| `shorten(scopes, alphabet, reserved)` | Returns a `Renaming`. It fails with a `ScopeError` if a parent isn't earlier, or an export isn't declared in its scope. |
| `renaming.new_name(scope, name)` | Returns what to write for a name in that scope, or none if the scope doesn't need that name. |
| `renaming.originals.original_name(scope, name)` | Returns the original of whatever a new name refers to there, or none if there's no such scope. An undeclared name comes back as it is. |

## What's proved
A scope *needs* a name if it declares it, or if the name is used there or further in with the meaning that it has there. A name is *allowed* if the alphabet can spell it and it isn't reserved.

For every call of `shorten` that returns, on a tree of any size:
- It refuses a list only for the two reasons above.
- Every declaration and use has a new name, and that refers to the same variable as before. `new_name` answers for just the names that a scope needs.
- Exported and undeclared names are left alone, and an undeclared name that's used stays undeclared.
- Whatever name a dynamic scope looks up, it finds the variable that it would have found before, or none if it would have found none.
- Every variable that isn't exported, or in or around a dynamic scope, gets an allowed name, even if it had a reserved one. Nothing else is renamed.
- In any scope, the table gives the original name of whatever a name refers to there.
- Each allowed name that's shorter than a renamed variable's already stands for something else, in a scope that needs that variable.
- A new name is longer than a less busy allowed one only if some scope keeps one of the two, and needs a variable that was given the other. The uses are counted from your own lists.
- Leaving out those that are also kept somewhere, there are no more new names than the most crowded scope has renamed variables to tell apart.

`Alphabet` is proved to spell just the names that start with one of your letters and go on with your letters or digits. The compiler checks that `shorten` reads nothing but its arguments, such as a clock or a random number.

Every loop in the package is proved to end, and no index or lookup in it can panic. That doesn't limit its time or memory. The proofs assume that Stet's standard library does what it claims.

## What's checked as it runs
- Five counters, and the totals of uses, panic if they overflow. None can before 2^56.
- A table's parents are checked as it's read, and a damaged order is refused.

`stet add` reports those as five unproved guards and one `panic`. It also lists six loops that may not end, because it counts them without using the claims that prove them.

## What's only tested
- That a name which is in use beside a variable really would be confused with it. The proofs about short names stop at "one scope needs both". tests/rules.tests goes on, on small generated trees, to make each change of name and see that some meaning changes.
- That the same input gives the same names and the same table, and the same names from one run to the next.
- Which of the equally short names a variable gets, and how well busy variables are gathered under one name. The output isn't always the smallest possible, since changing several names at once could still shorten it. Names are ranked by the total of all their variables, so an idle variable that shares a busy name can be shorter than a busy one beside it.
- The advice above on declarations that only cover the code after them, and on names that mustn't repeat (tests/blocks.tests).
- Saving a table as JSON and reading it back, and which scope a `ScopeError` names.

The proved rules are tried too, against plain models: on small trees in tests/rules.tests, and those about short names on trees with hundreds of names in tests/large_trees.tests.

## Speed
Speed is only tested. Time and memory usually grow with the number of names that each scope needs, added up over all scopes. A million variables in 200,000 functions take about 0.6 s, and 200,000 small formulas or nested scopes take less (test/large.stet). A few modules that export tens of thousands of short names add little to that (test/kept_names.stet).

Two shapes are costly, and take four times as long when they're twice as large. `shorten` has no limit of its own, so set one if strangers supply the scripts.
- **Many names that each pass through many scopes.** 2,000 nested variables that are all used at the bottom take 0.4 s. 8,000 that each use two earlier ones take 7 s and 3.8 GB.
- **Dozens of scopes that each keep thousands of short names,** if each variable is used in a different set of them. 40,000 variables in 30 such scopes take 15 s.

Names are chosen in rounds, until none needs exchanging. Large random trees took up to six. With an alphabet of two characters they took up to nine, and with a single one about thirty.

`new_name` is one lookup, and `original_name` is one for each scope that it looks in.
