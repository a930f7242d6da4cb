# Notes

## Open questions
There are none.

## Rules that must always hold
These hold whatever earlier table I give. In 5 to 7, a former name that stays counts as a kept name,
so those three speak only of the other variables.

1. Every use means the same variable after renaming as before, and no two variables are merged. So a
   script that's described as README.md advises still means the same.
2. Exported names and undeclared names stay as they are, and nothing captures an undeclared name.
3. Code that a dynamic scope runs finds the same variable by any name that it tries.
4. A generated name is spelled from my alphabet, and is never a reserved word.
5. No renamed variable could, by itself, safely take a shorter name.
6. A name is longer than a less busy one only if exchanging the two would confuse something. A name
   is as busy as the total of all its variables.
7. There are more new names than the most crowded scope needs only where kept names get in the way.
   One does that whenever it makes a variable pass over a name.
8. A variable that may be renamed loses its former name only if the alphabet can't spell it, it's
   reserved, or a scope that needs the variable also needs something else of that name, which is
   left alone or claimed it first. The most written claim first, and on a tie the earlier scope's.
9. An unchanged script, with its full table and the same alphabet and reserved words, gets exactly
   the same names.
10. The list of changes has just the variables that have a former name and are now written
    differently, in order of scope and then of first declaration.
11. The table gives me back the original of any name, at any place. So does its slim copy, which
    lists every variable that's written differently from its original.
12. Making a slim copy changes nothing in the names, the list of changes or the full table, and a
    slim copy of a slim copy is the same again.
13. The demo never runs two words, or two operators, together.

## Other rules
- Names and labels are compared exactly. For a language that ignores case, fold the names and the
  reserved words first, and give an alphabet of one case.
- A name's length is in characters, and not in bytes.
- A character that's repeated in an alphabet counts once, and earlier characters are used first.
- Reserved words only limit generated names. An exported, undeclared or dynamically visible name is
  kept even if it's one.
- A variable can get a longer name than it had, if busier ones have taken the short names.
- A variable that an inner one of the same name hides from a dynamic scope keeps its name too.
  Renaming it would bring it out of hiding.
- When scopes are matched with an earlier release's, the outermost ones are siblings of each other.
- A table is saved without its empty labels.
- Opening a table ignores any field beside `scopes`, and saving it again leaves that out.
- The reason for refusing a scope's field has the first 100 bytes of its name, with any control
  characters escaped or replaced.
- Making a slim copy takes no more than a few times as long as saving the table, whatever its shape
  and however long its names. The two slower shapes that README.md gives are fine.
- The search for a free name is never capped. Five times as long as afresh is fine for dozens of
  large modules in which half the variables are new.
- In the demo, a name begins with an underscore or a letter of any language, and a number with a
  digit of any. Names, keywords and numbers are words. Every other token is an operator, apart from
  a single bracket, comma or semicolon, so `-1` and `.5` are operators. One space is written between
  two words or two operators, and no others.
