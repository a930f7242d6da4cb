// Follows the README's advice for a language like C or Go, where a declaration only covers the code
// after it, and a block can't declare a name twice.

import shortnames { Alphabet, Scope, shorten }

data Statement { name: Text, is_declaration: Bool = false }

fn declare(name: Str) -> Statement { Statement { name, is_declaration: true } }

// Adds the scopes of a block inside the last one, and returns the scope of each statement.
fn describe(block: [Statement], edit scopes: List<Scope>) -> List<Size> {
  scopes.push(Scope { parent: scopes.size - 1 })
  var places = List<Size>()
  for statement in block {
    if statement.is_declaration {
      scopes.push(Scope { parent: scopes.size - 1, declares: [statement.name] })
    } else {
      scopes[scopes.size - 1].uses.push(statement.name)
    }

    places.push(scopes.size - 1)
  }

  places
}

// Returns the globals and the block, under their new names.
fn renamed(globals: [Text], block: [Statement]) -> (List<Text>, List<Statement>) {
  var scopes: List<Scope> = [Scope { declares: globals }]
  places = describe(block, edit scopes)
  renaming = shorten(scopes, Alphabet("ab"), [])
  (
    globals.map(name => renaming.new_name(0, name) else panic("no new name")),
    List.filled_by(block.size, at => Statement {
      ..block[at],
      name: renaming.new_name(places[at], block[at].name) else panic("no new name"),
    }),
  )
}

fn declares_each_once(block: [Statement]) -> Bool {
  names = block.filter(statement => statement.is_declaration).map(statement => statement.name)
  Set.of(names).size == names.size
}

test "a block doesn't declare a name again when its first variable is finished with" {
  block = [declare("width"), Statement { name: "width" }, declare("height")]
  expect declares_each_once(renamed([], block).1)
}
