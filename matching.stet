// Matches this release's scopes with an earlier release's, and finds the names that their variables
// had there.

import ./name_table { Declared, NameTable }
import ./scope { Scope, is_tree }

// Where a scope is in its tree. Its turn is how many siblings with its label come before it.
data Place { parent: Size?, label: Text, turn: Size }

// Counts the scopes that have been placed so far, by their parent and label.
type Siblings { counts: Map<(Size?, Text), Size> = Map() }

fn Siblings.next_place(edit self, parent: Size?, label: Str) -> Place {
  edit count = @counts.get_or_insert((parent, label), 0)
  count += 1
  Place { parent, label, turn: count - 1 }
}

// Returns the former names in each scope, by their originals. Some of those may be gone by now.
pub fn find_former_names(scopes: [Scope], earlier: NameTable) -> List<Map<Text, Text>> {
  proved require is_tree(scopes)

  entries = earlier.declared()
  match_scopes(scopes, entries).map(found => {
    if found is some(was) { names_by_original(entries[was].originals) } else { Map() }
  })
}

// Returns the position of the earlier scope that each one matches, if any does.
fn match_scopes(scopes: [Scope], earlier: [Declared]) -> List<Size?> {
  proved require is_tree(scopes)

  positions = positions_by_place(earlier)
  var siblings = Siblings {}, matches = List<Size?>()
  for scope in scopes {
    var place = siblings.next_place(scope.parent, scope.label)
    if scope.parent is some(parent) { place.parent = matches[parent] }

    // The children of a new scope mustn't be taken for outermost ones.
    is_in_new_scope = scope.parent is not none and place.parent is none
    matches.push(if is_in_new_scope { none } else { positions.get(place) })
  }

  matches
}

fn positions_by_place(earlier: [Declared]) -> Map<Place, Size> {
  var siblings = Siblings {}, positions = Map<Place, Size>()
  for was, entry in earlier {
    positions[siblings.next_place(entry.parent, entry.label)] = was
  }

  positions
}

// Leaves out any original that has several names, as it can in a table that was edited.
fn names_by_original(originals: Map<Text, Text>) -> Map<Text, Text> {
  var names = Map<Text, Text>(), repeated = List<Text>()
  for name, original in originals {
    if names.put(original, name) is not none { repeated.push(original) }
  }

  for original in repeated { names.swap_remove(original) }
  names
}
