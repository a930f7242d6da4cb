// A table as it's saved, which anyone could edit. It shares no type with the package.
//
// The tests in tests/ use this too. It's here because a script can't import a .tests file.

import json { Json }
import shortnames { NameTable }

pub data SavedScope { parent: Size?, label: Text = "", originals: Map<Text, Text> }
pub data Saved is Json { scopes: List<SavedScope> }

pub fn Saved.of(table: NameTable) -> Saved { json.decode<Saved>(json.encode(table)) }

pub fn Saved.open(self) -> NameTable { NameTable.open(json.encode(self)) }
