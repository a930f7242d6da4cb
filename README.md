# shortnames

Renames the variables in a tree of scopes to very short names. SPEC.md says what it's to do.
