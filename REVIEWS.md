# Reviews

## 2027-01-09, at 95567cb: no bug found
What I tried, through a caller that isn't committed:
- 48,000 small trees, in runs of four releases, against a model written from NOTES.md. It checked
  meanings, kept and allowed names, that no variable could be shorter, which former names stay, the
  list of changes, slim copies, and lookups after saving and reading back. The earlier table was the
  full one, a slim one or another script's. Names and labels included the empty one, NUL, quotes,
  backslashes, emoji, combining marks and `__proto__`, and alphabets had one to four characters.
- Tables that were cut short or doubled, or had a repeated name, a bad parent or a missing list.
  Each was refused with a reason.
- Bundles with up to 4.5 million declarations and uses, afresh and with five kinds of next release,
  thousands of modules that export short names, and 80,000 formulas. None took more than 5 s.
- Slim copies of wide, deep and empty tables of up to a million scopes. Most took two to six times
  as long as saving, and those with many short exports up to twelve, as README.md says.
- slow/import.sh, which passes.

### For the owner to decide
None of these breaks a rule about names on a real script, but each could hurt someone.

1. **A slim copy passed as `earlier` can change an unlabelled scope's names, and make `changes`
   wrong.** The letters are a to z. An empty outermost scope has two children. The first is labelled
   `f`, declares `x` and `y`, and uses `y`. The second has no label and declares `x`, which becomes
   `a`. Shorten the same script with the slim copy, and that `x` is `b`, with no change listed,
   since its scope now matches `f`'s. If the second child also uses an undeclared `b`, its `x` is
   `a` both times, but `changes` says that it went from `b` to `a`. The names are safe, and this
   follows from the ticket. README.md only warned of labelled scopes and unlisted variables.
2. **A script that's already short can come out longer.** The letters are `ab`. The outermost scope
   declares `a` and uses an undeclared `b`. Its child declares `b`, and uses `b` twice and `a` once.
   The child's `b` becomes `a`, and the outer `a` becomes `aa`, though leaving both alone was
   shorter. README.md says that the output isn't always the smallest. A name grew like this in 18 of
   60,000 tiny scripts that had only one-letter names, from two or three letters.
3. **A small script can be costly.** 8,000 nested scopes that each declare one variable and use two
   earlier ones, 24,000 names in all, took 9 s, and about five times as long with each doubling.
   README.md says so, and NOTES.md says that no tree is refused for its cost.
4. **A slim copy takes quadratic time on a deep table with huge names.** Take a chain of 20,000
   scopes with 20 renamed variables each. Add an innermost one with two entries whose names are 1 MB
   long, one renamed and the other its own original. Saving those 7 MB takes 0.01 s, and the slim
   copy 2.3 s. At twice the depth and length it takes 9.5 s, or nearly 400 times as long as saving.
   NOTES.md promises a few times, whatever the shape. With names of 1,000 bytes it's four times, so
   this only matters if strangers supply the tables.
