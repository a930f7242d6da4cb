# Notes

## Open questions
- **May `json.decode<NameTable>` go on skipping a scope's unknown fields?** Here it does, and
  README.md shows `NameTable.open`, which refuses them. `json.decode` could be made to refuse one,
  but its message couldn't name the field, and it would be slower. So a program that still calls it
  has to change that call.

## Rules that must always hold
These hold whatever earlier table I give. In 6 to 8, a former name that stays counts as a kept name,
so those three speak only of the other variables.

1. Every use means the same variable after renaming as before, and no two variables are merged.
2. Exported names and undeclared names stay as they are, and nothing captures an undeclared name.
3. Code that a dynamic scope runs finds the same variable by any name that it tries.
4. A generated name is spelled from my alphabet, and is never a reserved word.
5. The table gives me back the original of any name, at any place, and so does its slim copy.
6. No renamed variable could, by itself, safely take a shorter name.
7. A name is longer than a less busy one only if exchanging the two would confuse something. A name
   is as busy as the total of all its variables.
8. There are more new names than the most crowded scope needs only where kept names get in the way.
   One does that whenever it makes a variable pass over a name.
9. A variable that may be renamed loses its former name only if the alphabet can't spell it, it's
   reserved, or a scope that needs the variable also needs something else of that name, which is
   left alone or claimed it first. The most written claim first, and on a tie the earlier scope's.
10. An unchanged script, with its full table and the same alphabet and reserved words, gets exactly
    the same names.
11. The list of changes has just the variables that have a former name and are now written
    differently, in order of scope and then of first declaration.
12. Asking for a slim copy changes nothing in the names, the list of changes or the full table.
13. Every variable that's written differently from its original is in the slim copy.
14. A slim copy of a slim copy is the same again.
15. A script that's described as README.md advises means the same after renaming.
16. The demo never runs two words, or two operators, together.

## Other rules
- The same input always gives the same names.
- A scope matches an earlier release's if their parents match, or both are outermost, and they have
  the same label, and as many siblings with that label come before each. The outermost scopes are
  siblings of each other, and labels are compared exactly.
- A variable's former name is the one that the earlier table gives for the same original in the
  matching scope. If the table gives several there, it has none.
- A former name stays even if a shorter one is free, or a busier variable wants it.
- If no former name stays, the names are exactly those of shortening afresh.
- A table holds nothing about variables that are gone. It's saved without its empty labels, so a
  script that has no labels gets the same file as it did before there were any.
- The reason for refusing a scope's field has the first 100 bytes of its name, with any control
  characters escaped or replaced.
- Opening a table ignores any field beside `scopes`, and saving it again leaves that out.
- Any table has a slim copy, which is saved in the same form. It has every scope, at the same
  position and with the same parent, and no labels.
- A slim copy leaves out an entry just if it gives a name as its own original, and the name would
  come back as it is without it. So `"a":"a"` stays where it hides an outer `"a":"rate"`. The other
  entries are as they were, in the same order.
- A slim copy serves as an earlier table as any edited one does. Its labels are empty, and a
  variable that it doesn't list has no former name.
- Making a slim copy takes no more than a few times as long as saving the table, whatever its shape
  and however long its names. Among 200,000 scopes that each keep a short name, 7 times is fine for
  a chain in which each hides a different renamed variable, and 12 times for random parents.
- The search for a free name is never capped. Five times as long as afresh is fine for dozens of
  large modules in which half the variables are new.
- No tree is refused for its cost, and no table that opens is refused.
- Importers prove the package's guards again.
- Reserved words only limit generated names. An exported, undeclared or dynamically visible name is
  kept even if it's one.
- A variable can get a longer name than it had, if busier ones have taken the short names.
- A variable that an inner one of the same name hides from a dynamic scope keeps its name too.
  Renaming it would bring it out of hiding.
- A declaration counts toward a name's total use.
- A name's length is in characters, and not in bytes.
- A character that's repeated in an alphabet counts once, and earlier characters are used first.
- Names are compared exactly. For a language that ignores case, fold the names and the reserved
  words first, and give an alphabet of one case.
- In the demo, a name begins with an underscore or a letter of any language, and a number with a
  digit of any. Names, keywords and numbers are words. Every other token is an operator, apart from
  a single bracket, comma or semicolon, so `-1` and `.5` are operators. One space is written between
  two words or two operators, and no others.
