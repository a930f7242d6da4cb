# Notes

## Open questions
- **Is a variable "visible from a dynamic scope" if an inner one of the same name hides it?** It's
  treated as if it were, and keeps its name. Renaming it would bring it out of hiding, and
  `eval("a")` would then find it in place of the host's `a`.
- **Does a declaration count toward "total use"?** It does here, since it has to be sent too.
- **Is "shortest" in characters or in bytes?** Here it's characters. That only matters for an
  alphabet whose characters differ in size.

## Rules that must always hold
1. Every use means the same variable after renaming as before, and no two variables are merged.
2. Exported names and undeclared names stay as they are, and nothing captures an undeclared name.
3. Code that a dynamic scope runs finds the same variable by any name that it tries.
4. A generated name is spelled from my alphabet, and is never a reserved word.
5. The table gives me back the original of any name, at any place.
6. Names are shared wherever that's safe, and the busiest names are the shortest.

## Other rules
- The same input always gives the same names.
- Reserved words only limit generated names. An exported, undeclared or dynamically visible name is
  kept even if it's one.
- A variable can get a longer name than it had, if busier ones have taken the short names.
- Variables that share a name avoid together any kept name that one of them would clash with.
- A character that's repeated in an alphabet counts once, and earlier characters are used first.
- Names are compared exactly. For a language that ignores case, fold the names and the reserved
  words first, and give an alphabet of one case.
