// Matches this release's scopes with an earlier release's, and finds the names that their variables
// had there.

part proofs/matching

import ./name_table { Declared, NameTable }
import ./scope { Scope, is_tree }

// Where a scope is in its tree. Its turn is how many siblings with its label come before it.
data Place { parent: Size?, label: Text, turn: Size }

// Counts the scopes that have been placed so far, by their parent and label.
type Siblings { counts: Map<(Size?, Text), Size> = Map() }

fn Siblings.next_place(edit self, parent: Size?, label: Str) -> Place {
  proved require @count(parent, label) < Size.largest()
  claim result == Place { parent, label, turn: (old self).count(parent, label) }
  claim every other_parent: Size? {
    every other_label: Text {
      @count(other_parent, other_label)
        == (old self).count(other_parent, other_label)
          + Int(other_parent == parent and other_label == label)
    }
  }

  edit count = @counts.get_or_insert((parent, label), 0)
  count += 1
  Place { parent, label, turn: count - 1 }
}

// Returns the former names in each scope, by their originals. Some of those may be gone by now.
pub fn find_former_names(scopes: [Scope], earlier: NameTable) -> List<Map<Text, Text>> {
  proved require is_tree(scopes)
  claim are_former_names(result, scopes, earlier.declared())

  declared_earlier = earlier.declared()
  matches = match_scopes(scopes, declared_earlier)
  prove every at, found in matches {
    every original: Text {
      former_name(scopes, declared_earlier, at, original)
        == if found is some(was) {
          only_name(declared_earlier[was].originals, original)
        } else {
          none
        }
    }
  } by {
    former_name_is_in_match(matches, scopes, declared_earlier, at, original)
  }

  matches.map(found => if found is some(was) {
    names_by_original(declared_earlier[was].originals)
  } else {
    Map()
  })
}

// Returns the position of the earlier scope that each one matches, if any does.
fn match_scopes(scopes: [Scope], earlier: [Declared]) -> List<Size?> {
  proved require is_tree(scopes)
  claim result.size == scopes.size and are_matches(result, scopes, earlier)

  positions = positions_by_place(earlier)
  var siblings = Siblings {}, matches = List<Size?>()
  for at, scope in scopes {
    invariant matches.size == at and are_matches(matches, scopes, earlier)
    invariant every parent: Size? {
      every label: Text {
        siblings.count(parent, label)
          == scopes[..at].count(each => each.parent == parent and each.label == label)
      }
    }

    var place = siblings.next_place(scope.parent, scope.label)
    if scope.parent is some(parent) { place.parent = matches[parent] }

    // The children of a new scope mustn't be taken for outermost ones.
    is_in_new_scope = scope.parent is not none and place.parent is none
    matches.push(if is_in_new_scope { none } else { positions.get(place) })
  }

  matches
}

fn positions_by_place(earlier: [Declared]) -> Map<Place, Size> {
  claim are_positions(result, earlier, earlier.size)

  var siblings = Siblings {}, positions = Map<Place, Size>()
  for was, scope in earlier {
    invariant are_positions(positions, earlier, was)
    invariant every parent: Size? {
      every label: Text {
        siblings.count(parent, label)
          == earlier[..was].count(each => each.parent == parent and each.label == label)
      }
    }

    invariant every place: Place {
      if positions.has(place) { place.turn < siblings.count(place.parent, place.label) }
    }

    positions[siblings.next_place(scope.parent, scope.label)] = was
  }

  positions
}

// Leaves out any original that has several names, as it can in a table that was edited.
fn names_by_original(originals: Map<Text, Text>) -> Map<Text, Text> {
  claim every original: Text { result.get(original) == only_name(originals, original) }

  var names = Map<Text, Text>(), repeated = List<Text>()
  for name, original in originals {
    invariant every each: Text {
      if names.get(each) is some(done) { originals.get(done) == each and not _rest.has(done) }
    }

    invariant every done: Text {
      if originals.get(done) is some(each) and not _rest.has(done) {
        names.has(each) and (names.get(each) == done or repeated.has(each))
      }
    }

    invariant every each in repeated { only_name(originals, each) is none }

    if names.put(original, name) is not none { repeated.push(original) }
  }

  for at, original in repeated {
    invariant every each: Text {
      repeated[at..].has(each) or names.get(each) == only_name(originals, each)
    }

    names.swap_remove(original)
  }

  names
}
