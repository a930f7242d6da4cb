// Renames the variables in a tree of scopes to very short names.

pub module
