# Reviews

## 2027-01-09, at 95567cb: no bug found
What I tried, through a caller that isn't committed:
- 48,000 small trees, in runs of four releases, against a model written from NOTES.md. It checked
  meanings, kept and allowed names, that no variable could be shorter, which former names stay, the
  list of changes, slim copies, and lookups after saving and reading back. The earlier table was the
  full one, a slim one or another script's. Names and labels included the empty one, NUL, quotes,
  backslashes, emoji, combining marks and `__proto__`, and alphabets had one to four characters.
- Tables that were cut short or doubled, or had a repeated name, a bad parent or a missing list.
  Each was refused with a reason.
- Bundles with up to 4.5 million declarations and uses, afresh and with five kinds of next release,
  thousands of modules that export short names, and 80,000 formulas. None took more than 5 s.
- Slim copies of wide, deep and empty tables of up to a million scopes. Most took two to six times
  as long as saving, and those with many short exports up to twelve, as README.md says.
- slow/import.sh, which passes.

### For the owner to decide
None of these breaks a rule about names on a real script, but each could hurt someone.

1. **A slim copy passed as `earlier` can change an unlabelled scope's names, and make `changes`
   wrong.** The letters are a to z. An empty outermost scope has two children. The first is labelled
   `f`, declares `x` and `y`, and uses `y`. The second has no label and declares `x`, which becomes
   `a`. Shorten the same script with the slim copy, and that `x` is `b`, with no change listed,
   since its scope now matches `f`'s. If the second child also uses an undeclared `b`, its `x` is
   `a` both times, but `changes` says that it went from `b` to `a`. The names are safe, and this
   follows from the ticket. README.md only warned of labelled scopes and unlisted variables.
2. **A script that's already short can come out longer.** The letters are `ab`. The outermost scope
   declares `a` and uses an undeclared `b`. Its child declares `b`, and uses `b` twice and `a` once.
   The child's `b` becomes `a`, and the outer `a` becomes `aa`, though leaving both alone was
   shorter. README.md says that the output isn't always the smallest. A name grew like this in 18 of
   60,000 tiny scripts that had only one-letter names, from two or three letters.
3. **A small script can be costly.** 8,000 nested scopes that each declare one variable and use two
   earlier ones, 24,000 names in all, took 9 s, and about five times as long with each doubling.
   README.md says so, and NOTES.md says that no tree is refused for its cost.
4. **A slim copy takes quadratic time on a deep table with huge names.** Take a chain of 20,000
   scopes with 20 renamed variables each. Add an innermost one with two entries whose names are 1 MB
   long, one renamed and the other its own original. Saving those 7 MB takes 0.01 s, and the slim
   copy 2.3 s. At twice the depth and length it takes 9.5 s, or nearly 400 times as long as saving.
   NOTES.md promises a few times, whatever the shape. With names of 1,000 bytes it's four times, so
   this only matters if strangers supply the tables.

## 2027-01-09, at f550c30: no bug found
I looked where the review above didn't, through a caller that isn't committed:
- Real code. I described 336 packages of Go's standard library, 636,000 names in all, as README.md
  advises, renamed them, and had Go's type checker read the result. Every use meant what it did
  before, as long as initializers were handled as in 1 below. No package took more than 0.05 s.
- How short the output is. Over those packages, it's within 0.01% of giving each variable, busiest
  first, the first name that's free. The worst package was 1.6% longer.
- 300 releases in a row of four of those packages, with 20 random edits each. The names were safe
  at every tenth, where I checked, and took at most 0.5% more room than starting afresh at the end.
- Rules that are only tested, on 500 trees with hundreds to thousands of variables, and up to 250
  reserved words. Fresh names were those of exporting the names that stayed. Nothing depended on
  the process, on labels without a table, or on the order of uses, reserved words or a table's keys.
- 400 random shapes, afresh and with an earlier table, varying the depth, the skew, the kept names
  and the alphabet (up to 3,000 letters). I then made nine of the slowest eight times as large. The
  worst is README.md's second costly shape: 330,000 variables in 489 scopes took 14 s with letters
  and digits, and 25 to 39 s with `ab`. The others took 6 s or less.
- Tables as other tools write them: sorted, indented, escaped, with CR LF or a byte order mark, or
  inside a record of the caller's. Also each error's message, 200 tasks sharing one table, and the
  demo's functions on other scripts.

### For the owner to decide
In each of these, the package's answer is right for the scopes or the table that it was given.

1. **README.md's advice on declarations doesn't mention initializers, and following it to the letter
   can change what a script does.** It says to start a new scope only if the name "has already been
   written in that block". The letters are a to z. The outermost scope declares `total` and `rate`,
   and uses `total` twice. A function in it begins with Go's `rate := rate * 2`. Nothing comes before
   that, so its one scope both declares and uses `rate`. The line becomes `a := a * 2`, where the
   outer `a` is `total`. It compiles, and with `total` at 100 and `rate` at 3 it gives 200 for 6.
   Counting the initializer as written first, in the scope before the new one, gives `a := b * 2`,
   which is right. Parameters such as `hash func() hash.Hash` need the same. When I took names in
   the order of the text, 60 of the 336 packages no longer compiled. tests/blocks.tests has no
   initializers.
2. **The advice on hoisting misses a `var` that has the name of a `catch` parameter.** Take the
   JavaScript `var total; total = 1; try {} catch (err) { var err } return err`. Listed as advised,
   the use inside the `catch` means its parameter. So `var err` is written `var a`, and `return err`
   is `return b`, which nothing declares. I saw those names, but didn't run them as JavaScript.
3. **A misspelled field in an edited table is ignored.** With `"parnet":0` for `"parent":0`, or
   `"lable"` for `"label"`, the table opens. That scope's variables then lose their former names,
   and `changes` lists nothing.
4. **The demo joins tokens that it shouldn't.** It writes `let _tmp` as `let_tmp`, `let été` as
   `letété`, and `x - - x` as `a--a`. Its own script has none of those, but README.md offers it as a
   minifier to start from.
