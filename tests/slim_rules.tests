// Tries the rules about slim copies on generated tables, against a slow model that shares no
// code with the package. The model follows rules 11 and 12 of NOTES.md, and "What a slim copy
// leaves out" in README.md.

import json
import random
import shortnames { Alphabet, NameTable, shorten }
import ../test/helpers/saved_form { Saved, SavedScope }
import ./trees { alphabets, random_scope, some_words, words }

// There are few names, so they often hide each other. The scopes are in no special order.
fn random_tables(seed: u64) -> List<Saved> {
  var rng = random.new(seed)
  names: List<Text> = ["a", "b", "名", ""]
  List.filled_by(16, size => Saved {
    scopes: List.filled_by(size, at => SavedScope {
      parent: if at == 0 or rng.below(8) == 0 { none } else { max(rng.below(at), rng.below(at)) },
      label: names[rng.below(names.size)],
      originals: Map.of(
        some_words(edit rng, names, 4),
        name => (name, if rng.below(2) == 0 { name } else { names[rng.below(names.size)] }),
      ),
    }),
  })
}

fn Saved.look_up(self, at: Size, name: Text) -> Text {
  if @scopes[at].originals.get(name) is some(original) { return original }
  if @scopes[at].parent is some(parent) { @look_up(parent, name) } else { name }
}

// Whether every crash report would read the same without an entry.
fn Saved.can_spare(self, at: Size, name: Text) -> Bool {
  var without = copy self
  without.scopes[at].originals.swap_remove(name)
  for scope in 0..@scopes.size {
    if without.look_up(scope, name) != @look_up(scope, name) { return false }
  }

  true
}

test "a slim copy lacks just the labels, and the own names that no report would miss" (seed: u64) {
  for saved in random_tables(seed) {
    scopes = List.filled_by(saved.scopes.size, at => SavedScope {
      parent: saved.scopes[at].parent,
      originals: saved.scopes[at].originals.filter(
        (name, original) => name != original or not saved.can_spare(at, name)
      ),
    })

    expect json.encode(saved.open().slim_copy()) == json.encode(Saved { scopes }.open())
  }
}

test "a slim copy of a slim copy is the same again" (seed: u64) {
  for saved in random_tables(seed) {
    slim = saved.open().slim_copy()
    expect json.encode(slim.slim_copy()) == json.encode(slim)
  }
}

test "a script's slim copy lists each renamed variable, and gives every original" (seed: u64) {
  var rng = random.new(seed)
  for (letters, digits) in alphabets {
    scopes = List.filled_by(12, at => random_scope(edit rng, words, at))
    renaming = shorten(scopes, Alphabet(letters, digits), [])
    text = json.encode(renaming.originals.slim_copy())
    (saved, slim) = (json.decode<Saved>(text), NameTable.open(text))
    for at, scope in scopes {
      for name in scope.declares + scope.uses {
        written = try renaming.new_name(at, name)
        expect slim.original_name(at, written) == name
        if written != name and scope.declares.has(name) {
          expect saved.scopes[at].originals.get(written) == name
        }
      }

      for name in words {
        expect slim.original_name(at, name) == renaming.originals.original_name(at, name)
      }
    }
  }
}
