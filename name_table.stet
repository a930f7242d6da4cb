// Recovers original names, as a debugger or a crash report has to. It needs neither the scopes nor
// the renaming, so it can be saved by itself as JSON.
//
// A table is a list of `Declared`, one for each scope. Everywhere but in the saved form, such a
// list is called `declared`, or `earlier` or `declared_earlier` if it's an earlier release's.
// An *entry* is always one name and its original.

part proofs/name_table

import json { Json }
import ./slimming { is_slim_copy, slim, slim_copy_gives_the_same, slimming_again_changes_nothing }

// The variables that one scope declares, from their new names to their original ones. Those that
// were left alone are here too, since they can hide an outer variable that was renamed. A slim copy
// has only those of them that do.
pub data Declared { parent: Size?, label: Text = "", originals: Map<Text, Text> }

// An empty label isn't written, so a table with no labels is saved as it was before there were any.
Declared is Json { omits_defaults = true }

// With its parents out of order, a damaged table could send a lookup round in circles.
pub fn parents_come_first(declared: [Declared]) -> Bool {
  every at, scope in declared { scope.parent is not some(parent) or parent < at }
}

// A program that saves a table in a type of its own has a record of this declaration and of
// `Declared`, and can't release until it accepts any change to their words. So this is the one
// place that doesn't call `parents_come_first`. The compiler proves that the two agree.
pub type NameTable { scopes: List<Declared> }
  where every at, scope in scopes { scope.parent is not some(parent) or parent < at }

pub NameTable is Json

// A table as it's read. Fields beside the scopes change no answer, so they're let through.
data Saved { scopes: List<Declared>, others: json.Unknown } where parents_come_first(scopes)

Saved is Json

// Opens a table that `json.encode` saved. Unlike `json.decode`, it refuses a scope that has an
// unknown field, since skipping a misspelled parent or label would give wrong names.
pub fn NameTable.open(text: [u8]) -> NameTable fails json.Error {
  // By default the message hides an unknown name, in case it's a secret.
  saved = json.decode_strict<Saved>(text) catch e { fail e.with_logged_path("{e.path}") }
  make_table(take saved.scopes)
}

pub fn make_table(take declared: List<Declared>) -> NameTable {
  proved require parents_come_first(declared)
  claim identical(result.declared(), old declared)

  // allow(slow-guard): it's one pass, and reading a saved table needs the same check.
  NameTable { scopes: declared }
}

// Returns the original name of whatever a name refers to in a scope of the renamed program, whether
// or not that scope uses it. A name that nothing there declares is its own original. Returns none
// if there's no such scope.
pub fn NameTable.original_name(self, scope: Size, name: Str) -> Text? {
  claim if scope < @declared().size {
    result == original_in(@declared(), scope, name)
  } else {
    result is none
  }

  if scope >= @scopes.size { return none }
  var at = scope
  loop {
    // No scope that it has left had the name, so the answer from here is the same.
    invariant at < @scopes.size
      and original_in(@scopes, at, name) == original_in(@scopes, scope, name)
    decreases at

    if @scopes[at].originals.get(name) is some(original) { return original }
    at = @scopes[at].parent else return name
  }
}

// Returns a smaller table that gives the same original for every name in every scope, for crash
// reports. It has no labels, and lists a name as its own original only where that hides an outer
// variable that was renamed. The next release needs the full table.
pub fn NameTable.slim_copy(self) -> NameTable {
  claim is_slim_copy(result.declared(), @declared())

  // No crash report reads differently, whatever scope and name it asks about.
  claim every at: Size {
    every name: Text { result.original_name(at, name) == @original_name(at, name) }
  } by {
    slim_copy_gives_the_same(result.declared(), @scopes, at, name)
  }

  // No renamed variable is lost, even if an outer entry would give the same answer.
  claim every at, scope in @declared() {
    every name: Text {
      if scope.originals.get(name) is some(original) and original != name {
        result.declared()[at].originals.get(name) == original
      }
    }
  }

  make_table(slim(@scopes))
}

internal fn NameTable.declared(self) -> [Declared] { @scopes }
