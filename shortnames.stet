// Renames the variables in a tree of scopes to very short names. A name is reused wherever nothing
// can be confused, and the busiest get the shortest.

pub module

import ./alphabet as spelling
import ./name_table { Declared, make_table }
import ./naming { name_slots }
import ./needs { find_needs }
import ./scope as tree
import ./slots { Layout, lay_out, rank_slots }

pub type Alphabet = spelling.Alphabet
pub type NameTable = name_table.NameTable
pub type NoLetters = spelling.NoLetters
pub type Scope = tree.Scope
pub type ScopeError = tree.ScopeError

pub type Renaming { new_names: List<Map<Text, Text>>, pub readonly originals: NameTable }

// Chooses new names from the alphabet, leaving out the reserved words.
pub fn shorten(scopes: [Scope], alphabet: Alphabet, reserved: [Text]) -> Renaming fails ScopeError {
  tree.check_tree(scopes)
  needs = find_needs(scopes)
  layouts = lay_out(scopes, needs)
  slot_names = name_slots(rank_slots(layouts, needs), layouts, alphabet, reserved)
  new_names = layouts.map(layout => new_names_in(layout, slot_names))
  declared = List.filled_by(scopes.size, at => declared_in(scopes[at], new_names[at]))
  Renaming { new_names, originals: make_table(declared) }
}

fn new_names_in(layout: Layout, slot_names: Map<Size, Text>) -> Map<Text, Text> {
  var new_names = Map<Text, Text>()
  for name in layout.kept { new_names[name] = name }
  for name, slot in layout.slots { new_names[name] = slot_names[slot] }
  new_names
}

fn declared_in(scope: Scope, new_names: Map<Text, Text>) -> Declared {
  var originals = Map<Text, Text>()
  for name in scope.declares { originals[new_names[name]] = name }
  Declared { parent: scope.parent, originals }
}

// Returns what to write in place of a name that's declared or used in a scope, which is the same
// name if it's left alone. Returns none for a name that the scope was never said to need, since no
// spelling is sure to be safe there.
pub fn Renaming.new_name(self, scope: Size, name: Str) -> Str? {
  try (try @new_names.get(scope)).get(name)
}
