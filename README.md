# shortnames
Renames the variables in a tree of scopes to very short names, for scripts and formulas that are sent over a narrow link. Unrelated variables share a name, and the names that are written most are the shortest. It knows no language: your parser lists the scopes, and your printer asks what to write.

Add it with `stet add PATH_TO_THIS_FOLDER local/shortnames`.

```stet
import json
import local/shortnames { Alphabet, NameTable, Scope, shorten }

fn main() {
  scopes = [
    Scope { declares: ["tax_rate", "invoice"], exports: ["invoice"] },
    Scope { parent: 0, declares: ["price"], uses: ["price", "price", "tax_rate", "round"] },
    Scope { parent: 0, declares: ["customer"], uses: ["customer"] },
  ]

  alphabet = Alphabet("abcdefghijklmnopqrstuvwxyz", digits: "0123456789")
  renaming = shorten(scopes, alphabet, ["do", "if", "in"])
  for name in ["price", "tax_rate", "round"] {
    Console.print(renaming.new_name(1, name) else panic("not in scope 1"))  // b, a, round
  }

  // Keep the table, to explain a crash in the short version later.
  saved = json.encode(renaming.originals)
  originals = json.decode<NameTable>(saved)
  Console.print(originals.original_name(2, "a") else panic("no such scope"))  // customer
}
```

demo/main.stet is a whole minifier for a tiny language, which you can start from.

## Describing your scopes
A scope is known by its position in the list.

| Field of `Scope` | What it holds |
|-|-|
| `parent` | The enclosing scope, which has to come earlier. Leave it out for an outermost one. |
| `declares` | The names that it declares. Each covers the whole scope, and a repeat is the same variable. |
| `uses` | The names that it uses, once for each time they're written. Each means the nearest declaration. |
| `exports` | Those of its declarations that have to keep their names. |
| `is_dynamic` | Whether it looks names up as it runs, as `eval` does. Its variables, and those of all the scopes around it, keep their names. |

If a declaration in your language only covers the code after it, start a new scope there. If it's hoisted, like JavaScript's `var`, declare it in the scope that it's hoisted to, and also list it as a use where it's written.

| Call | What it does |
|-|-|
| `Alphabet(letters, digits)` | New names start with a letter, and go on with letters or digits. It fails with `NoLetters` if there are none. |
| `shorten(scopes, alphabet, reserved)` | Returns a `Renaming`. It fails with a `ScopeError` if a parent isn't earlier, or an export isn't declared in its scope. |
| `renaming.new_name(scope, name)` | Returns what to write for a name in that scope, or none if the scope doesn't need that name. |
| `renaming.originals.original_name(scope, name)` | Returns the original of whatever a new name refers to there, or none if there's no such scope. An undeclared name comes back as it is. |

## What's proved
For every call of `shorten` that returns:
- It refuses a list only for the two reasons above.
- Every declaration and use has a new name, and that refers to the same variable as before.
- Exported and undeclared names are left alone, and an undeclared name that's used stays undeclared.
- Whatever name a dynamic scope looks up, it finds the variable that it would have found before, or none if it would have found none.
- No name is changed to a reserved word.
- In any scope, the table gives the original name of whatever a name refers to there.

## What's only tested
These are tried on generated trees, against a plain model (tests/rules.tests):
- All other variables get names that are spelled from the alphabet.
- No renamed variable could, by itself, safely take a shorter name.
- A name is longer than a less busy one only if exchanging the two would confuse something.
- There are more new names than the most crowded scope needs only where kept names get in the way. There's at most one more for each new name that's also kept somewhere.

The output isn't always the smallest possible, since changing several names at once could still shorten it.

That `shorten` ends without a panic is tested too, and so is saving a table as JSON. A table's parents are checked as it's read.

## Speed
Time and memory grow with the number of names that each scope needs, added up over all scopes. A million variables in 200,000 functions take about 0.6 s, and 200,000 small formulas or nested scopes take less (test/large.stet). The costly shape is many names that each pass through many scopes: 2,000 nested variables that are all used at the bottom take 0.4 s, and twice as many take four times as long.

Names are chosen in rounds, until none needs exchanging. Large random trees took one or two. With an alphabet of a single character they took up to a dozen, and about twice the time.

`new_name` is one lookup, and `original_name` is one for each scope that it looks in.
