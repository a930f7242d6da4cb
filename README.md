# shortnames
This package makes scripts and formulas smaller by giving their variables very short names, which helps when they're sent over a narrow link. Unrelated variables share a name, and the names that are written most are the shortest. You also get a table that gives the original names back.

It knows no language. Your parser lists the script's scopes, and your printer asks what to write for each name.

## Shortening a script
Add the package with `stet add PATH_TO_THIS_FOLDER local/shortnames`. That and your release prove its indexes and lookups safe again, which takes up to about two minutes on a machine that hasn't done it before.

This program describes a script with two functions, and prints `b`, `a`, `round` and `customer`.

```stet
import json
import local/shortnames { Alphabet, NameTable, Scope, shorten }

fn main() {
  scopes = [
    Scope { declares: ["tax_rate", "invoice"], exports: ["invoice"] },
    Scope { parent: 0, declares: ["price"], uses: ["price", "price", "tax_rate", "round"] },
    Scope { parent: 0, declares: ["customer"], uses: ["customer"] },
  ]

  alphabet = Alphabet("abcdefghijklmnopqrstuvwxyz", digits: "0123456789")
  renaming = shorten(scopes, alphabet, ["do", "if", "in"])
  for name in ["price", "tax_rate", "round"] {
    Console.print(renaming.new_name(1, name) else panic("not in scope 1"))  // b, a, round
  }

  // Keep the table, to explain a crash in the short version later.
  saved = json.encode(renaming.originals)
  originals = NameTable.open(saved)
  Console.print(originals.original_name(2, "a") else panic("no such scope"))  // customer
}
```

`price` becomes `b` and `tax_rate` becomes `a`. `round` stays as it is, because nothing declares it. demo/main.stet is a whole minifier for a tiny language, which you can start from.

A scope is known by its position in the list. When you print a name, ask for its new name in the scope where you listed it. If your language is like C, Go or JavaScript, read [Languages that need more care](#languages-that-need-more-care) before you write the parser.

| Field of `Scope` | What it means |
|-|-|
| `parent` | This is the enclosing scope, which has to come earlier. Leave it out for an outermost one. |
| `declares` | It declares these names. Each covers the whole scope, and a repeat is the same variable. |
| `uses` | It uses these names. List one each time that it's written. It means the nearest declaration. |
| `exports` | These of its declarations have to keep their names. |
| `is_dynamic` | It looks names up as it runs, as `eval` does. Its variables, and those of all the scopes around it, keep their names. |
| `label` | This text identifies it from one release to the next. It's empty by default. |

| Call | What it does |
|-|-|
| `Alphabet(letters, digits)` | New names start with a letter, and go on with letters or digits. It fails with `NoLetters` if there are none. |
| `shorten(scopes, alphabet, reserved)` | It returns a `Renaming`, or fails with a `ScopeError` if a parent isn't earlier or an export isn't declared in its scope. |
| `renaming.new_name(scope, name)` | It returns what to write for a name in that scope, or none if the scope doesn't need that name. |
| `renaming.originals` | This is the `NameTable`, which you save with `json.encode`. |
| `table.original_name(scope, name)` | It returns the original of whatever a new name refers to there, or none if there's no such scope. A name that isn't listed, such as an undeclared one, comes back as it is. |
| `NameTable.open(saved)` | It opens a saved table, even one that has since been indented or sorted. It fails with a `json.Error` if the table is damaged, or if a scope has any field but `parent`, `label` and `originals`, which the message then names. |
| `shorten(scopes, alphabet, reserved, earlier)` | Variables [keep the names](#keeping-names-from-one-release-to-the-next) that they have in an earlier release's table. No table is refused. |
| `renaming.changes` | This lists the variables that had a name in that table, and are now written differently. |
| `table.slim_copy()` | It returns [a smaller table](#sending-a-smaller-table) that gives the same originals. |

**Don't open a table with `json.decode`.** It works, but it skips a scope's misspelled field without a word.

**`shorten` has no limit of its own,** and a few shapes of script are [costly](#speed). Set a limit if strangers supply the scripts.

## What's proved
These hold for every call of `shorten` that returns, on a tree of any size, with any earlier table or none.

1. **It refuses only bad lists.** It fails just if a parent isn't earlier, or an export isn't declared in its scope.
2. **The new names are safe.** Every declaration and use has a new name, which refers to the same variable as before. Exported and undeclared names are left alone, and an undeclared name that's used stays undeclared. Whatever name a dynamic scope looks up, it finds just what it would have found before. Its variables, and those of the scopes around it, are left alone too. Every other variable gets a name from your alphabet that isn't reserved, even if it had a reserved one.
3. **The table gives the originals back.** It has each scope's parent, label and variables, and nothing else. In any scope, it gives the original of whatever a name refers to there. Its slim copy gives the same answers.
4. **Names stay from one release to the next.** A variable loses its name only for the reasons in [Which names stay](#which-names-stay), and the list of changes is exact. An unchanged script that's given its own full table, with the same alphabet and reserved words, gets exactly the same names and lists no changes.
5. **Newly chosen names are short,** in [three exact senses](#how-short-the-names-are). That doesn't promise the smallest output, and a script whose names are already very short can come out longer.

`Alphabet` is proved to spell just the names that start with one of your letters and go on with your letters or digits. Every loop in the package, apart from the demo, is proved to end, and no index or lookup in it can panic. That doesn't limit its time or memory. The proofs assume that Stet's standard library does what it claims.

## What's only tested
- The advice on languages that need more care is tried on generated scripts in two toy languages.
- Saving a table and opening it again are only tested. That includes tables with no labels, and refusing a stray field.
- The same input gives the same names and the same table, from one run to the next. That's tested, and the compiler checks that `shorten` reads no clock or random number.
- The proofs about short names stop at "one scope needs both". Tests on small trees go on to make each change of name, and see that some meaning really changes.
- Only tests say which of the equally short names a variable gets, and how well busy variables are gathered under one name.
- With an earlier table, the newly chosen names are tested to be those that you'd get by exporting the names that stayed. So if none stays, they're those of shortening afresh. Labels are tested to change no name when there's no table.
- Speed is only tested. So is which scope a `ScopeError` names, and that the demo keeps two words, or two operators, apart.

The proved rules are tried too, against plain models. [ARCHITECTURE.md](ARCHITECTURE.md) maps the code, the proofs and the tests. The rest of this page has the finer points.

## Languages that need more care
### A declaration only covers the code after it
Take such a declaration where it comes into effect, and not where its name is written.
1. First list all that it doesn't cover, such as its own initializer and type. For a parameter in Go, that's the types of all the function's parameters and results.
2. See whether its name has already been written in that block, counting what you've just listed and any inner blocks.
3. If it has, declare it in a new scope, which is inside the current one and holds the rest of the block. If not, declare it in the current scope, since starting one at every declaration is [costly](#speed).

So `rate := rate * 2` and the parameter `hash hash.Hash` each use a name in one scope and declare it in the next, while `rate := 2` needs no new scope.

### A declaration is hoisted
For one like JavaScript's `var`, declare it in the scope that it's hoisted to, and also list it as a use where it's written. In each scope that it's hoisted out of, list any declaration of the same name as a use instead, so that they're all written alike. So in `catch (err) { var err = 5 }`, only the function declares `err`, and the `catch` just uses it.

### Two variables mustn't have the same name
If they're in different scopes, as those of one block in C or Go can be, list the outer one as a use in the inner one's scope. Otherwise they may be given the same name.

## Keeping names from one release to the next
If you send updates as patches, save each release's full table and pass it to the next.

```stet
import json
import local/shortnames { Alphabet, NameTable, Scope, shorten }

fn main() {
  alphabet = Alphabet("abcdefghijklmnopqrstuvwxyz")
  first = shorten(
    [
      Scope { declares: ["rate", "pay"], uses: ["rate"] },
      Scope { parent: 0, label: "pay", declares: ["price"], uses: ["price"] },
    ],
    alphabet,
    [],
  )
  saved = json.encode(first.originals)  // rate is a, pay is b and price is a.

  // The second release adds a function before pay, and pay starts to use rate.
  scopes = [
    Scope { declares: ["log", "rate", "pay"], uses: ["log", "log", "log", "rate"] },
    Scope { parent: 0, label: "log", declares: ["line"] },
    Scope { parent: 0, label: "pay", declares: ["price"], uses: ["price", "rate"] },
  ]

  second = shorten(scopes, alphabet, [], earlier: NameTable.open(saved))
  for name in ["rate", "pay", "log"] {
    Console.print(second.new_name(0, name) else panic("not in scope 0"))  // a, b, c
  }

  for change in second.changes {
    Console.print("{change.original}: {change.former_name} to {change.new_name}")  // price: a to b
  }

  // Now save second.originals, which is all that the third release needs.
}
```

A `Change` has its `scope` in this release, its `original`, its `former_name` and its `new_name`. Each is listed once, in order of scope and then of first declaration.

### Which names stay
A scope *matches* an earlier one if their parents match, or both are outermost, and they have the same label, and as many siblings with that label come before each. A variable's *former name* is the one that the earlier table gives for the same original in the matching scope. If it gives several there, the variable has none. One that has none is never listed as a change, even if it was written differently in the last release.

A scope *needs* a name if it declares it, or if the name is used there or further in with the meaning that it has there. It's proved that `new_name` answers for just those names.

Exported, undeclared and dynamically visible names are left alone, whatever the table says. The other variables claim their former names in turn. The most written goes first, and on a tie the one in the earlier scope. A claim fails only if the name can't be spelled or is reserved, or if a scope that needs the variable also needs something else of that name, which is left alone or has already claimed it. The rest get *fresh* names, as though those that stayed were left alone.

### Choosing labels
Use something that's the same in each release and differs among siblings, such as a function's name, a module's path, or the property that a callback is assigned to.
- Don't use a line number or a hash of the code. A scope whose label or parent changes has no former names, and nor has anything inside it.
- Siblings with the same label, or none, match by their order, so adding one shifts those after it. That's safe, but can change their names. Giving blocks their kind, such as `for`, limits the shift to that kind.
- Tables that were saved before there were labels still serve, with every label empty. So scopes that you label for the first time lose their former names in that one release, and so does all that's inside them.

### When to start afresh
A name stays even if a shorter one is free or a busier variable wants it. That includes a long name that was once exported or in reach of a dynamic scope, if the alphabet can spell it. So the script slowly grows.

Leave out the table when you're sending the whole script anyway, or when the patch would be large regardless, as after a new alphabet or a reorganization. Otherwise shorten both ways now and then, and start afresh once the saving is worth one large patch.

## Sending a smaller table
Keep the full table for the next release, and send its slim copy with the script. Either serves for crash reports, and they're saved, opened and looked up in the same way. Any table has a slim copy, including one that was read back or edited.

```stet
import json
import local/shortnames { Alphabet, NameTable, Scope, shorten }

fn main() {
  scopes = [Scope { label: "billing", declares: ["tax_rate", "invoice"], exports: ["invoice"] }]
  full = shorten(scopes, Alphabet("abc"), []).originals  // Save this one for the next release.

  sent = json.encode(full.slim_copy())
  Console.print(sent)  // {"scopes":[{"originals":{"a":"tax_rate"}}]}

  slim = NameTable.open(sent)
  for name in ["a", "invoice"] {
    Console.print(slim.original_name(0, name) else panic("no such scope"))  // tax_rate, invoice
  }
}
```

If you pass a slim copy as `earlier`, it isn't refused and the new names are safe. But labelled scopes won't match, unlabelled ones can match the wrong sibling, and a variable that it doesn't list has no former name. So `changes` can miss a name that changed, or list one that didn't.

### What a slim copy leaves out
All of this is proved.
- It has the same scopes with the same parents, and no labels.
- It leaves out every entry like `"a":"a"`, unless that hides an outer variable that was renamed to `a`. The other entries are as they were, and in the same order.
- It has every variable that `shorten` writes differently from its original.
- A slim copy of it is the same again.

The compiler checks that making one changes neither the table nor the renaming.

## How short the names are
These three rules are proved of the variables with fresh names. With no earlier table, those are all that aren't left alone. A name is *allowed* if the alphabet can spell it and it isn't reserved. It's *kept* if it's left alone, or is a former name that stays.
- A variable's fresh name is longer than another allowed name only if that one already stands for something else, in a scope that needs the variable.
- A fresh name is longer than a less busy allowed one only if some scope keeps one of the two, and needs a variable that was given the other. A name's busyness is how often your lists declare or use all the variables that have it as a fresh name.
- There are no more different fresh names than the most crowded scope needs, which is one for each of its variables with a fresh name, including the outer ones that it needs. Names that are also kept somewhere aren't counted.

Changing several names at once could still shorten the output. And an idle variable that shares a busy name can be shorter than a busy one beside it.

## Speed
Time and memory usually grow with the number of names that each scope needs, added up over all scopes. A million variables in 200,000 functions take about 0.6 s, and 200,000 small formulas or nested scopes take less. A few modules that export tens of thousands of short names add little to that.

Two shapes are costly, and take up to four times as long when they're twice as large.
- **Many names each pass through many scopes.** 2,000 nested variables that are all used at the bottom take 0.4 s. 8,000 that each use two earlier ones take 7 s and 3.8 GB.
- **Dozens of scopes each keep thousands of short names,** and each variable is used in a different set of them. 40,000 variables in 30 such scopes take 1 s, and 200,000 take 10 s.

With an earlier table, a large tree usually takes up to twice as long, however wide or deep. But names that stay count as kept, so they can make the second shape. With 30 modules and 1.7 million variables, half of them new, it takes five times as long as afresh.

A slim copy takes time in proportion to the table's size, whatever the tree's shape and however long its names are. That's usually two to six times as long as saving the table. It's slower if a large share of the variables keep names that are as short as the new ones. Among 200,000 scopes that each keep one, a chain in which each hides a different renamed variable takes about 7 times as long as saving, and random parents about 12 times (0.1 s).

`new_name` is one lookup, and `original_name` is one for each scope that it looks in.

## What's checked as it runs
Six counters, and the totals of uses and of the sizes of a table's entries, panic if they overflow. None can before 2^56. `stet add` reports those as six unproved guards and one `panic`. It also lists five loops that may not end, because it counts them without using the claims that prove them.

A table's parents are checked as it's read, and a damaged order is refused.
