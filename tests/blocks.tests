// Follows the README's advice for a language like C or Go, where a declaration only covers the code
// after it, and a block can't declare a name twice.

import shortnames { Alphabet, Scope, shorten }

data Statement { name: Text, is_declaration: Bool = false }

fn declare(name: Str) -> Statement { Statement { name, is_declaration: true } }

// Adds the scopes of a block inside the last one, and returns the scope of each statement.
fn describe(block: [Statement], edit scopes: List<Scope>) -> List<Size> {
  scopes.push(Scope { parent: scopes.size - 1 })
  var places = List<Size>(), declared = List<Text>(), written = Set<Text>()
  for statement in block {
    name = statement.name
    if statement.is_declaration {
      if written.has(name) {
        scopes.push(Scope { parent: scopes.size - 1, uses: declared })
      }

      scopes[scopes.size - 1].declares.push(name)
      declared.push(name)
    } else {
      scopes[scopes.size - 1].uses.push(name)
    }

    written.add(name)
    places.push(scopes.size - 1)
  }

  places
}

// Returns the globals and the block, under their new names.
fn renamed(globals: [Text], block: [Statement]) -> (List<Text>, List<Statement>) {
  var scopes: List<Scope> = [Scope { declares: globals }]
  places = describe(block, edit scopes)
  renaming = shorten(scopes, Alphabet("ab"), [])
  (
    globals.map(name => renaming.new_name(0, name) else panic("no new name")),
    List.filled_by(block.size, at => Statement {
      ..block[at],
      name: renaming.new_name(places[at], block[at].name) else panic("no new name"),
    }),
  )
}

fn declares_each_once(block: [Statement]) -> Bool {
  names = block.filter(statement => statement.is_declaration).map(statement => statement.name)
  Set.of(names).size == names.size
}

// The statement that declares what the one at a position names, or else the global.
fn resolve(globals: [Text], block: [Statement], at: Size) -> (Int?, Int?) {
  name = block[at].name
  local = block[..=at].find_where(statement => statement == declare(name))
  (local, if local is none { globals.find(name) } else { none })
}

test "a block doesn't declare a name again when its first variable is finished with" {
  block = [declare("width"), Statement { name: "width" }, declare("height")]
  expect declares_each_once(renamed([], block).1)
}

test "any block still declares each name once, and means what it did" (steps: List<(u8, Bool)>) {
  // Some of these are undeclared, and some are used as globals before they're declared again.
  words: List<Text> = ["rate", "total", "width", "height", "a", "b"]
  globals = words[..3]
  var block = List<Statement>()
  for (choice, is_declaration) in steps {
    name = words[choice % words.size]
    block.push(Statement { name, is_declaration: is_declaration and not block.has(declare(name)) })
  }

  (new_globals, new_block) = renamed(globals, block)
  expect declares_each_once(new_block)
  for at in 0..block.size {
    expect resolve(new_globals, new_block, at) == resolve(globals, block, at)
  }
}
