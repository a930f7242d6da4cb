// Follows the README's advice for a language like C or Go, where a declaration only covers the code
// after it, and a block can't declare a name twice.
//
// A script is a list of words. Braces make a block, and `let x` declares x from the next `;` in
// that block. What comes before the `;` is its initializer or type.

import random
import shortnames { Alphabet, Scope, shorten }

fn is_name(word: Str) -> Bool { word[0].is_letter() and word != "let" }

fn is_declaration(script: [Text], at: Size) -> Bool { at > 0 and script[at - 1] == "let" }

data Block {
  scope: Size,
  declared: List<Text> = [],
  written: Set<Text> = Set(),
  // The positions of the declarations that haven't taken effect yet.
  waiting: List<Size> = [],
}

// Lists a declaration, and returns the scope that it's in.
fn Block.declare(edit self, name: Str, edit scopes: List<Scope>) -> Size {
  if @written.has(name) {
    scopes.push(Scope { parent: @scope, uses: @declared })
    @scope = scopes.size - 1
  }

  scopes[@scope].declares.push(name)
  @declared.push(name)
  @written.add(name)
  @scope
}

// Returns the scopes, and which of them each name is listed in.
fn describe(script: [Text]) -> (List<Scope>, Map<Size, Size>) {
  var scopes: List<Scope> = [Scope {}], places = Map<Size, Size>()
  var block = Block { scope: 0 }, around = List<Block>()
  for at, word in script {
    if word == "\{" {
      scopes.push(Scope { parent: block.scope })
      around.push(replace(edit block, Block { scope: scopes.size - 1 }))
    } else if word == "}" {
      inner = replace(edit block, around.pop() else panic("unmatched brace"))
      block.written.add_all(inner.written)
    } else if word == ";" {
      for position in replace(edit block.waiting, []) {
        places[position] = block.declare(script[position], edit scopes)
      }
    } else if is_declaration(script, at) {
      block.waiting.push(at)
    } else if is_name(word) {
      scopes[block.scope].uses.push(word)
      block.written.add(word)
      places[at] = block.scope
    }
  }

  (scopes, places)
}

fn words_of(source: Str) -> List<Text> { source.words().map(word => Text(word)) }

fn renamed(script: [Text], letters: Str) -> List<Text> {
  (scopes, places) = describe(script)
  renaming = shorten(scopes, Alphabet(letters), [])
  var written = copy script
  for at, scope in places {
    written[at] = renaming.new_name(scope, script[at]) else panic("no new name")
  }

  written
}

fn declares_each_once(script: [Text]) -> Bool {
  var blocks: List<Set<Text>> = [Set()]
  for at, word in script {
    if word == "\{" { blocks.push(Set()) }
    if word == "}" { _ = blocks.pop() }
    if is_declaration(script, at) and not blocks[blocks.size - 1].add(word) { return false }
  }

  true
}

// The position of the declaration that the name at a position means, or none if it's undeclared.
fn resolve(script: [Text], at: Size) -> Size? {
  if is_declaration(script, at) { return at }

  // This reads backward, past the blocks that have closed and the statements that haven't ended.
  var closed = 0, has_ended = false
  for before, word in reverse script[..at] {
    if word == "}" {
      closed += 1
    } else if closed > 0 {
      if word == "\{" { closed -= 1 }
    } else if word is "\{" | ";" {
      has_ended = word == ";"
    } else if has_ended and word == script[at] and is_declaration(script, before) {
      return before
    }
  }

  none
}

fn meanings(script: [Text]) -> List<Size?> {
  List.filled_by(script.size, at => if is_name(script[at]) { resolve(script, at) } else { none })
}

// Some of these are undeclared, and some are used as globals before they're declared again.
const names: List<Text> = ["rate", "total", "width", "height", "a", "b"]
const globals = "let rate ; let total ; let width ;"

test "a block doesn't declare a name again when its first variable is finished with" {
  expect declares_each_once(renamed(words_of("let width ; width let height ;"), "ab"))
}

test "any block still declares each name once, and means what it did" (steps: List<(u8, Bool)>) {
  var script = words_of(globals + " \{"), declared = Set<Text>()
  for (choice, declares) in steps {
    name = names[choice % names.size]
    script.append(if declares and declared.add(name) { ["let", name, ";"] } else { [name] })
  }

  written = renamed(script, "ab")
  expect declares_each_once(written)
  expect meanings(written) == meanings(script)
}

const a_to_z = "abcdefghijklmnopqrstuvwxyz"

fn minified(source: Str) -> Text { renamed(words_of(source), a_to_z).join(" ") }

test "an initializer reads the outer variable that its declaration hides" {
  expect minified(`let total ; let rate ; total total { let rate = rate * 2 ; rate }`)
    == `let a ; let b ; a a { let a = b * 2 ; a }`
}

test "a parameter's type means the outer variable of the same name" {
  expect minified(`let total ; let hash ; total total { let hash hash .Hash ; hash }`)
    == `let a ; let b ; a a { let a b .Hash ; a }`
}

test "a declaration starts no scope if its name hasn't been written" {
  (scopes, _) = describe(words_of(`let total ; let rate ; total total { let rate = 2 ; rate }`))
  expect scopes.size == 2
}

// A statement may declare several names, as a list of parameters does, and have uses and functions
// before, between and after them.
fn add_block(edit script: List<Text>, edit rng: random.Rng, depth: Size, may_redeclare: Bool) {
  var declared = Set<Text>()
  script.push("\{")
  for _ in 0..rng.below(5) {
    for _ in 0..=rng.below(4) {
      name = names[rng.below(names.size)]
      if depth > 0 and rng.below(5) == 0 {
        add_block(edit script, edit rng, depth - 1, may_redeclare)
      } else if rng.below(2) == 0 and (declared.add(name) or may_redeclare) {
        script.append(["let", name])
      } else {
        script.push(name)
      }
    }

    script.push(";")
  }

  script.push("}")
}

test "any script means what it did, whatever its declarations have in them" (seed: u64) {
  var rng = random.new(seed), script = words_of(globals)
  may_redeclare = each(false, true)
  add_block(edit script, edit rng, 3, may_redeclare)
  written = renamed(script, "ab")
  expect meanings(written) == meanings(script)
  expect may_redeclare or declares_each_once(written)
}
