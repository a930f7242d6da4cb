# shortnames
Renames the variables in a tree of scopes to very short names, for scripts and formulas that are sent over a narrow link. Unrelated variables share a name, and the names that are written most are the shortest. It knows no language: your parser lists the scopes, and your printer asks what to write.

Add it with `stet add PATH_TO_THIS_FOLDER local/shortnames`. That and your release prove the package's indexes and lookups safe again, which takes up to about two minutes on a machine that hasn't done it before.

```stet
import json
import local/shortnames { Alphabet, NameTable, Scope, shorten }

fn main() {
  scopes = [
    Scope { declares: ["tax_rate", "invoice"], exports: ["invoice"] },
    Scope { parent: 0, declares: ["price"], uses: ["price", "price", "tax_rate", "round"] },
    Scope { parent: 0, declares: ["customer"], uses: ["customer"] },
  ]

  alphabet = Alphabet("abcdefghijklmnopqrstuvwxyz", digits: "0123456789")
  renaming = shorten(scopes, alphabet, ["do", "if", "in"])
  for name in ["price", "tax_rate", "round"] {
    Console.print(renaming.new_name(1, name) else panic("not in scope 1"))  // b, a, round
  }

  // Keep the table, to explain a crash in the short version later.
  saved = json.encode(renaming.originals)
  originals = NameTable.open(saved)
  Console.print(originals.original_name(2, "a") else panic("no such scope"))  // customer
}
```

demo/main.stet is a whole minifier for a tiny language, which you can start from.

## Describing your scopes
A scope is known by its position in the list. When you print a name, ask for its new name in the scope where you listed it.

| Field of `Scope` | What it holds |
|-|-|
| `parent` | The enclosing scope, which has to come earlier. Leave it out for an outermost one. |
| `declares` | The names that it declares. Each covers the whole scope, and a repeat is the same variable. |
| `uses` | The names that it uses, once for each time they're written. Each means the nearest declaration. |
| `exports` | Those of its declarations that have to keep their names. |
| `is_dynamic` | Whether it looks names up as it runs, as `eval` does. Its variables, and those of all the scopes around it, keep their names. |
| `label` | Any text that identifies it from one release to the next. It's empty by default. |

Three kinds of language need more care:
- **If a declaration only covers the code after it,** take it where it comes into effect, and not where its name is written. So first list all that it doesn't cover, such as its own initializer and type, or for a parameter in Go, the types of all the function's parameters and results. Then see whether its name has already been written in that block, counting what you've just listed and any inner blocks. If so, declare it in a new scope, which is inside the current one and holds the rest of the block. If not, declare it in the current scope, since starting one at every declaration is costly (see Speed). So `rate := rate * 2` and the parameter `hash hash.Hash` each use a name in one scope and declare it in the next, while `rate := 2` needs no new scope.
- **If it's hoisted,** like JavaScript's `var`, declare it in the scope that it's hoisted to, and also list it as a use where it's written. In each scope that it's hoisted out of, list any declaration of the same name as a use instead, so that they're all written alike. So in `catch (err) { var err = 5 }`, only the function declares `err`, and the `catch` just uses it.
- **If two variables mustn't have the same name,** like those of one block in C or Go, but are in different scopes, list the outer one as a use in the inner one's scope. Otherwise they may be given the same name.

| Call | What it does |
|-|-|
| `Alphabet(letters, digits)` | New names start with a letter, and go on with letters or digits. It fails with `NoLetters` if there are none. |
| `shorten(scopes, alphabet, reserved)` | Returns a `Renaming`. It fails with a `ScopeError` if a parent isn't earlier, or an export isn't declared in its scope. |
| `shorten(scopes, alphabet, reserved, earlier)` | The same, but variables keep the names that they have in an earlier release's `NameTable`. No table is refused. |
| `renaming.changes` | Lists each variable that had a name in that table and is now written differently. A `Change` has its `scope` in this release, its `original`, its `former_name` and its `new_name`. They're in order of scope, and then of first declaration. |
| `renaming.new_name(scope, name)` | Returns what to write for a name in that scope, or none if the scope doesn't need that name. |
| `renaming.originals.original_name(scope, name)` | Returns the original of whatever a new name refers to there, or none if there's no such scope. A name that isn't listed, such as an undeclared one, comes back as it is. |
| `NameTable.open(saved)` | Opens a table that `json.encode` saved, even if it's since been indented or sorted. It fails with a `json.Error` if the table is damaged, or if a scope has any field but `parent`, `label` and `originals`, which the message then names. Don't use `json.decode`, which skips a misspelled field without a word. |
| `table.slim_copy()` | Returns a smaller `NameTable` for crash reports, which gives the same originals. Any table has one, including one that was read back. |

## Keeping names from one release to the next
If you send updates as patches, save each release's full table and pass it to the next.

```stet
import json
import local/shortnames { Alphabet, NameTable, Scope, shorten }

fn main() {
  alphabet = Alphabet("abcdefghijklmnopqrstuvwxyz")
  first = shorten(
    [
      Scope { declares: ["rate", "pay"], uses: ["rate"] },
      Scope { parent: 0, label: "pay", declares: ["price"], uses: ["price"] },
    ],
    alphabet,
    [],
  )
  saved = json.encode(first.originals)  // rate is a, pay is b and price is a.

  // The second release adds a function before pay, and pay starts to use rate.
  scopes = [
    Scope { declares: ["log", "rate", "pay"], uses: ["log", "log", "log", "rate"] },
    Scope { parent: 0, label: "log", declares: ["line"] },
    Scope { parent: 0, label: "pay", declares: ["price"], uses: ["price", "rate"] },
  ]

  second = shorten(scopes, alphabet, [], earlier: NameTable.open(saved))
  for name in ["rate", "pay", "log"] {
    Console.print(second.new_name(0, name) else panic("not in scope 0"))  // a, b, c
  }

  for change in second.changes {
    Console.print("{change.original}: {change.former_name} to {change.new_name}")  // price: a to b
  }

  // Now save second.originals, which is all that the third release needs.
}
```

A scope *matches* an earlier one if their parents match, or both are outermost, and they have the same label, and as many siblings with that label come before each. A variable's *former name* is the one that the earlier table gives for the same original in the matching scope. If it gives several there, the variable has none.

Exported, undeclared and dynamically visible names are left alone, whatever the table says. The other variables claim their former names in turn: the most written first, and on a tie the one in the earlier scope. A claim fails only if the name can't be spelled or is reserved, or if a scope that needs the variable also needs something else of that name, which is left alone or has already claimed it. The rest get *fresh* names, as though those that stayed were kept names.

**Choosing labels.** Use something that's the same in each release and differs among siblings, such as a function's name, a module's path, or the property that a callback is assigned to.
- Don't use a line number or a hash of the code. A scope whose label or parent changes has no former names, and nor has anything inside it.
- Siblings with the same label, or none, match by their order, so adding one shifts those after it. That's safe, but can change their names. Giving blocks their kind, such as `for`, limits the shift to that kind.
- Tables that were saved before there were labels still serve, with every label empty. So scopes that you label for the first time lose their former names in that one release, and so does all that's inside them.

**When to start afresh.** A name stays even if a shorter one is free or a busier variable wants it. That includes a long name that was once exported or in reach of a dynamic scope, if the alphabet can spell it. So the script slowly grows. Leave out the table when you're sending the whole script anyway, or when the patch would be large regardless, as after a new alphabet or a reorganization. Otherwise shorten both ways now and then, and start afresh once the saving is worth one large patch.

## Which table is for what
| Table | What it's for | Where it goes |
|-|-|-|
| The full one, `renaming.originals` | The next release's `earlier` table. It serves for crash reports too. | Keep it. |
| Its `slim_copy()` | Crash reports. It's saved, opened and looked up in the same way. | Send it with the script. |

```stet
import json
import local/shortnames { Alphabet, NameTable, Scope, shorten }

fn main() {
  scopes = [Scope { label: "billing", declares: ["tax_rate", "invoice"], exports: ["invoice"] }]
  full = shorten(scopes, Alphabet("abc"), []).originals  // Save this one for the next release.

  sent = json.encode(full.slim_copy())
  Console.print(sent)  // {"scopes":[{"originals":{"a":"tax_rate"}}]}

  slim = NameTable.open(sent)
  for name in ["a", "invoice"] {
    Console.print(slim.original_name(0, name) else panic("no such scope"))  // tax_rate, invoice
  }
}
```

A slim copy has every scope, but no labels. It leaves out entries like `"invoice":"invoice"`, unless the name would then be taken for an outer variable that was renamed. So `"a":"a"` stays if the scope around it gives `rate` for `a`.

If you pass a slim copy as `earlier`, it isn't refused and the new names are safe. But labelled scopes won't match, unlabelled ones can match the wrong sibling, and a variable that it doesn't list has no former name. So `changes` can miss a name that changed, or list one that didn't.

## What's proved
A scope *needs* a name if it declares it, or if the name is used there or further in with the meaning that it has there. A name is *allowed* if the alphabet can spell it and it isn't reserved. A variable *may be renamed* unless it's exported, or declared in or around a dynamic scope.

For every call of `shorten` that returns, on a tree of any size, with any earlier table or none:
- It refuses a list of scopes just if a parent isn't earlier, or an export isn't declared in its scope.
- Every declaration and use has a new name, and that refers to the same variable as before. `new_name` answers for just the names that a scope needs.
- Exported and undeclared names are left alone, and an undeclared name that's used stays undeclared.
- Whatever name a dynamic scope looks up, it finds the variable that it would have found before, or none if it would have found none.
- Every variable that may be renamed gets an allowed name, even if it had a reserved one. Nothing else is renamed.
- In any scope, the table gives the original name of whatever a name refers to there.
- The full table has each scope's parent, label and variables, and nothing else.
- A variable that may be renamed loses its former name only if that name isn't allowed, or a scope that needs the variable also needs something else of that name, which is left alone or claimed it first.
- An unchanged script that's given its own full table, with the same alphabet and reserved words, gets exactly the same names and lists no changes.
- The list of changes has just the variables that have a former name and are now written differently, once each and in order. One with no former name is never listed, even if it was written differently in the last release, as it can be when its scope's label changes.

Three more rules are proved of the variables with fresh names. With no earlier table, those are all the variables that may be renamed. A name is *kept* if it's left alone, or is a former name that stays. These rules don't promise the smallest output, and a script whose names are already very short can come out longer.
- A variable's fresh name is longer than another allowed name only if that one already stands for something else, in a scope that needs the variable.
- A fresh name is longer than a less busy allowed one only if some scope keeps one of the two, and needs a variable that was given the other. A name's busyness is how often your lists declare or use all the variables that have it as a fresh name.
- There are no more different fresh names than the most crowded scope needs, which is one for each of its variables with a fresh name, including the outer ones that it needs. Names that are also kept somewhere aren't counted.

For the slim copy of any table, including an edited one:
- It gives the same answer as that table, for every name in every scope.
- It has the same scopes with the same parents, and no labels.
- It leaves out every entry like `"a":"a"`, unless that hides an outer variable that was renamed to `a`. The other entries are as they were, and in the same order.
- Every variable that `shorten` writes differently from its original is in the slim copy of its table.
- A slim copy of it is the same again.

The compiler checks that making a slim copy changes neither the table nor the renaming.

`Alphabet` is proved to spell just the names that start with one of your letters and go on with your letters or digits. The compiler checks that `shorten` reads only its arguments, and never a clock or a random number.

Every loop in the package, apart from the demo, is proved to end, and no index or lookup in it can panic. That doesn't limit its time or memory. The proofs assume that Stet's standard library does what it claims.

## What's checked as it runs
- Six counters, and the totals of uses and of the sizes of a table's entries, panic if they overflow. None can before 2^56.
- A table's parents are checked as it's read, and a damaged order is refused.

`stet add` reports those as six unproved guards and one `panic`. It also lists five loops that may not end, because it counts them without using the claims that prove them.

## What's only tested
- That a name which is in use beside a variable really would be confused with it. The proofs about short names stop at "one scope needs both". tests/rules.tests goes on, on small generated trees, to make each change of name and see that some meaning changes.
- That the same input gives the same names and the same table, and the same names from one run to the next.
- Which of the equally short names a variable gets, and how well busy variables are gathered under one name. The output isn't always the smallest possible, since changing several names at once could still shorten it. Names are ranked by the total of all their variables, so an idle variable that shares a busy name can be shorter than a busy one beside it.
- That fresh names are exactly those that you'd get by exporting the names that stayed. So if none stays, they're those of shortening afresh. And that labels change no name when there's no table.
- The advice above on declarations that only cover the code after them and on names that mustn't repeat (tests/blocks.tests), and on hoisting (tests/hoisting.tests). It's tried on generated scripts in two toy languages.
- That the demo keeps two words, or two operators, apart (demo/main.tests).
- Saving a table as JSON and reading it back, opening one that has no labels, refusing one that has a stray field (tests/saved_tables.tests), and which scope a `ScopeError` names.

The proved rules are tried too, against plain models: on small trees in tests/rules.tests, those about short names on trees with hundreds of names in tests/large_trees.tests, and those about former names on runs of releases and edited tables in tests/former_names.tests. Those about slim copies are tried in tests/slim_rules.tests.

## Speed
Speed is only tested. Time and memory usually grow with the number of names that each scope needs, added up over all scopes. A million variables in 200,000 functions take about 0.6 s, and 200,000 small formulas or nested scopes take less (test/large.stet). A few modules that export tens of thousands of short names add little to that (test/kept_names.stet).

With an earlier table, a large tree usually takes up to twice as long, however wide or deep (test/next_release.stet). But names that stay count as kept, so they can make the second shape below. With 30 modules of thousands of variables each, where half of all variables are new, 340,000 variables take under four times as long as afresh, and 1.7 million five times.

Two shapes are costly, and take up to four times as long when they're twice as large. `shorten` has no limit of its own, so set one if strangers supply the scripts.
- **Many names that each pass through many scopes.** 2,000 nested variables that are all used at the bottom take 0.4 s. 8,000 that each use two earlier ones take 7 s and 3.8 GB.
- **Dozens of scopes that each keep thousands of short names,** if each variable is used in a different set of them. 40,000 variables in 30 such scopes take 1 s, and 200,000 take 10 s.

Names are chosen in rounds, until none needs exchanging. Large random trees took up to six. With an alphabet of two characters they took up to nine, and with a single one about thirty.

A slim copy takes time in proportion to the table's size, however wide or deep the tree is, and however long its names are. That's usually two to six times as long as saving the table (test/slim_copies.stet). It's slower if a large share of the variables keep names that are as short as the new ones. A chain of 200,000 scopes that each hide a different renamed variable takes about 7 times as long as saving (0.06 s). 200,000 scopes that each keep a short name, and have random parents so that the list doesn't follow the script's order, take about 12 times (0.1 s).

`new_name` is one lookup, and `original_name` is one for each scope that it looks in.
