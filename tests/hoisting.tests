// Follows the README's advice for a language like JavaScript, where `var` is hoisted.
//
// A script is a list of words. Square brackets make a function, and braces a block. `let x`
// declares x for its whole block, as `catch (x)` does. `var x` declares x for its whole function,
// and also stands for an initializer, which assigns to whatever x means where it's written.

import random
import shortnames { Alphabet, Scope, shorten }

fn is_name(word: Str) -> Bool { word[0].is_letter() and word is not "let" | "var" }

fn follows(script: [Text], at: Size, keyword: Str) -> Bool { at > 0 and script[at - 1] == keyword }

// Returns the scopes, and which of them each word is written in.
fn describe(script: [Text]) -> (List<Scope>, List<Size>) {
  var scopes: List<Scope> = [Scope {}], is_function: List<Bool> = [true]
  var places = List<Size>(), current: Size = 0
  for at, word in script {
    places.push(current)
    if word is "[" | "\{" {
      scopes.push(Scope { parent: current })
      is_function.push(word == "[")
      current = scopes.size - 1
    } else if word is "]" | "}" {
      current = scopes[current].parent else panic("unmatched bracket")
    } else if follows(script, at, "let") {
      scopes[current].declares.push(word)
    } else if is_name(word) {
      scopes[current].uses.push(word)
    }
  }

  for at, name in script {
    if not follows(script, at, "var") { continue }
    var scope = places[at]
    while not is_function[scope] {
      edit passed = scopes[scope]
      passed.uses.append(passed.declares.filter(declared => declared == name))
      passed.declares.retain(declared => declared != name)
      scope = passed.parent else panic("the outermost scope is a function")
    }

    scopes[scope].declares.push(name)
  }

  (scopes, places)
}

fn renamed(script: [Text], letters: Str) -> List<Text> {
  (scopes, places) = describe(script)
  renaming = shorten(scopes, Alphabet(letters), [])
  var written = copy script
  for at, edit word in written {
    if is_name(word) {
      word = renaming.new_name(places[at], word) else panic("no new name")
    }
  }

  written
}

test "a var is written like the catch parameter around it, and like the function's variable" {
  body = each(`var err = 5`, `{ var err = 5 }`, `{ let err var err = 5 }`)
  source = "var total ; total = 1 ; total = 2 ; \{ } \{ let err {body} } err"
  script = source.words().map(word => Text(word))
  written = renamed(script, "abcdefghijklmnopqrstuvwxyz")
  (total, err) = (written[1], written[written.size - 1])
  expect err != total
  for at, word in script {
    if word == "err" { expect written[at] == err }
  }
}

// The position of the bracket that opens the innermost block or function around a word.
fn enclosing(script: [Text], at: Size) -> Size? {
  var closed = 0
  for before, word in reverse script[..at] {
    if word is "]" | "}" { closed += 1 }
    if word is "[" | "\{" {
      if closed == 0 { return before }
      closed -= 1
    }
  }

  none
}

fn enclosing_function(script: [Text], at: Size) -> Size? {
  bracket = try enclosing(script, at)
  if script[bracket] == "[" { bracket } else { enclosing_function(script, bracket) }
}

// What a name means just inside a bracket. A variable is known by its first declaration's position.
fn resolve(script: [Text], bracket: Size?, name: Str) -> Size? {
  for at, word in script {
    if word != name { continue }
    if follows(script, at, "let") and enclosing(script, at) == bracket { return at }
    if follows(script, at, "var") and enclosing_function(script, at) == bracket { return at }
  }

  resolve(script, enclosing(script, try bracket), name)
}

// What each name means where it's written, and then what it declares if it's hoisted.
fn meanings(script: [Text]) -> List<Size?> {
  var found = List<Size?>()
  for at, word in script {
    if is_name(word) { found.push(resolve(script, enclosing(script, at), word)) }
    if follows(script, at, "var") {
      found.push(resolve(script, enclosing_function(script, at), word))
    }
  }

  found
}

fn add_statements(edit script: List<Text>, edit rng: random.Rng, depth: Size) {
  names: List<Text> = ["err", "total", "a", "b"]
  for _ in 0..rng.below(7) {
    if depth > 0 and rng.below(3) == 0 {
      (open, close) = if rng.below(4) == 0 { ("[", "]") } else { ("\{", "}") }
      script.push(open)
      add_statements(edit script, edit rng, depth - 1)
      script.push(close)
    } else {
      if rng.below(2) == 0 {
        script.push(if rng.below(2) == 0 { "let" } else { "var" })
      }

      script.push(names[rng.below(names.size)])
    }
  }
}

test "any script means what it did, whatever its vars are hoisted out of" (seed: u64) {
  var rng = random.new(seed), script = List<Text>()
  add_statements(edit script, edit rng, 4)
  expect meanings(renamed(script, "ab")) == meanings(script)
}
