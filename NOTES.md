# Notes

## Open questions
- **Do the shortest names go to the busiest names, or to the busiest variables?** Here it's names,
  each with the total of all its variables. Take 26 idle globals and two functions with 26 busy
  locals each, of which one function uses the globals. With `a` to `z`, the globals get one letter
  and that function's locals get two, so the names take 48% more room than if the busiest variables
  chose first. On random trees neither way always wins, and they're mostly within 3%. Trying both
  and keeping the shorter would up to double the time.
- **Should a very costly tree be refused?** Here nothing is, so a script with 8,000 nested
  declarations can take 3.8 GB, and twice as many four times that. README.md has the costly shapes.
  The alternative is a limit that the caller sets, with a new `ScopeError`.
- **When does a kept name "get in the way"?** Here it's whenever it makes a variable pass over a
  name. With the letters `ab`, a local beside an undeclared `a` gets `b`, and an unrelated one gets
  `a`, though both could have been `b`. The output is no longer for it.

## Rules that must always hold
1. Every use means the same variable after renaming as before, and no two variables are merged.
2. Exported names and undeclared names stay as they are, and nothing captures an undeclared name.
3. Code that a dynamic scope runs finds the same variable by any name that it tries.
4. A generated name is spelled from my alphabet, and is never a reserved word.
5. The table gives me back the original of any name, at any place.
6. No renamed variable could, by itself, safely take a shorter name.
7. A name is longer than a less busy one only if exchanging the two would confuse something.
8. There are more new names than the most crowded scope needs only where kept names get in the way.

## Other rules
- The same input always gives the same names.
- Reserved words only limit generated names. An exported, undeclared or dynamically visible name is
  kept even if it's one.
- A variable can get a longer name than it had, if busier ones have taken the short names.
- A variable that an inner one of the same name hides from a dynamic scope keeps its name too.
  Renaming it would bring it out of hiding.
- A declaration counts toward a name's total use.
- A name's length is in characters, and not in bytes.
- A character that's repeated in an alphabet counts once, and earlier characters are used first.
- Names are compared exactly. For a language that ignores case, fold the names and the reserved
  words first, and give an alphabet of one case.
