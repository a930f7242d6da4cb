// Shrinks a script in a tiny language, and then explains a crash in the short version.
//
// Braces make a scope. `let x` declares x, `export x` declares it for other scripts to use, and
// `eval` makes its scope dynamic. Tokens are separated by spaces, to keep the parser small.

import json
import shortnames { Alphabet, NameTable, Renaming, Scope, shorten }

const keywords: List<Text> = ["let", "export", "eval", "for", "in", "if"]

const script = """
  let tax_rate = 20 ;
  export invoice = \{
    let subtotal = 0 ;
    for \{ let price in prices ; subtotal = subtotal + price } ;
    subtotal + subtotal * tax_rate / 100
  } ;
  export greeting = \{ let customer = ask ( ) ; print ( customer ) } ;
  """

data Token { text: Text, scope: Size, is_name: Bool }

data Parsed { tokens: List<Token>, scopes: List<Scope> }

data UnmatchedBrace {}

fn parse(source: Str) -> Parsed {
  var tokens = List<Token>(), scopes: List<Scope> = [Scope {}], current: Size = 0, previous = ""
  for text in source.words() {
    is_name = text[0].is_letter() and not keywords.has(text)
    tokens.push(Token { text, scope: current, is_name })
    if is_name {
      edit scope = scopes[current]
      if previous is "let" | "export" { scope.declares.push(text) } else { scope.uses.push(text) }
      if previous == "export" { scope.exports.push(text) }
    } else if text == "eval" {
      scopes[current].is_dynamic = true
    } else if text == "\{" {
      scopes.push(Scope { parent: current })
      current = scopes.size - 1
    } else if text == "}" {
      current = scopes[current].parent else fail UnmatchedBrace {}
    }

    previous = text
  }

  if current != 0 { fail UnmatchedBrace {} }
  Parsed { tokens, scopes }
}

fn write(tokens: [Token], renaming: Renaming) -> Text {
  var out = "", is_after_word = false
  for token in tokens {
    is_word = token.text[0].is_letter() or token.text[0].is_digit()
    if is_word and is_after_word { out.push(' ') }
    is_after_word = is_word
    if token.is_name {
      out.add(renaming.new_name(token.scope, token.text) else panic("parse listed every name"))
    } else {
      out.add(token.text)
    }
  }

  out
}

fn main() {
  parsed = parse(script)
  alphabet = Alphabet("abcdefghijklmnopqrstuvwxyz", digits: "0123456789")
  renaming = shorten(parsed.scopes, alphabet, keywords)
  Console.print(write(parsed.tokens, renaming))

  // The table stays at home, and is read when a crash report names a scope and a variable.
  saved = json.encode(renaming.originals)
  originals = NameTable.open(saved)
  for scope in 0..parsed.scopes.size {
    original = originals.original_name(scope, "a") else panic("the table has every scope")
    Console.print("in scope {scope}, a was {original}")
  }
}
