// Shrinks a script in a tiny language, and then explains a crash in the short version.
//
// Braces make a scope. `let x` declares x, `export x` declares it for other scripts to use, and
// `eval` makes its scope dynamic. Tokens are separated by spaces, to keep the parser small.

import json
import shortnames { Alphabet, NameTable, Renaming, Scope, shorten }
import unicode

const keywords: List<Text> = ["let", "export", "eval", "for", "in", "if"]

const script = """
  let tax_rate = 20 ;
  export invoice = \{
    let subtotal = 0 ;
    for \{ let price in prices ; subtotal = subtotal + price } ;
    subtotal + subtotal * tax_rate / 100
  } ;
  export greeting = \{ let customer = ask ( ) ; print ( customer ) } ;
  """

// A word is a name, a keyword or a number. Only punctuation can't run into another of its kind.
type Kind = word | operator | punctuation

data Token { text: Text, scope: Size, is_name: Bool }

data Parsed { tokens: List<Token>, scopes: List<Scope> }

data UnmatchedBrace {}

fn starts_like_name(text: Str) -> Bool {
  text.chars.first() is some(first) and (first == '_' or unicode.is_letter(first))
}

fn kind_of(text: Str) -> Kind {
  if text is "(" | ")" | "[" | "]" | "\{" | "}" | "," | ";" { return :punctuation }
  is_number = text.chars.first() is some(first) and unicode.is_digit(first)
  if is_number or starts_like_name(text) { :word } else { :operator }
}

fn parse(source: Str) -> Parsed {
  var tokens = List<Token>(), scopes: List<Scope> = [Scope {}], current: Size = 0, previous = ""
  for text in source.words() {
    is_name = starts_like_name(text) and not keywords.has(text)
    tokens.push(Token { text, scope: current, is_name })
    if is_name {
      edit scope = scopes[current]
      if previous is "let" | "export" { scope.declares.push(text) } else { scope.uses.push(text) }
      if previous == "export" { scope.exports.push(text) }
    } else if text == "eval" {
      scopes[current].is_dynamic = true
    } else if text == "\{" {
      scopes.push(Scope { parent: current })
      current = scopes.size - 1
    } else if text == "}" {
      current = scopes[current].parent else fail UnmatchedBrace {}
    }

    previous = text
  }

  if current != 0 { fail UnmatchedBrace {} }
  Parsed { tokens, scopes }
}

fn write(tokens: [Token], renaming: Renaming) -> Text {
  var out = "", previous = Kind.punctuation
  for token in tokens {
    kind = kind_of(token.text)
    if kind == previous and kind != :punctuation { out.push(' ') }
    previous = kind
    if token.is_name {
      out.add(renaming.new_name(token.scope, token.text) else panic("parse listed every name"))
    } else {
      out.add(token.text)
    }
  }

  out
}

fn main() {
  parsed = parse(script)
  alphabet = Alphabet("abcdefghijklmnopqrstuvwxyz", digits: "0123456789")
  renaming = shorten(parsed.scopes, alphabet, keywords)
  Console.print(write(parsed.tokens, renaming))

  // The table stays at home, and is read when a crash report names a scope and a variable.
  saved = json.encode(renaming.originals)
  originals = NameTable.open(saved)
  for scope in 0..parsed.scopes.size {
    original = originals.original_name(scope, "a") else panic("the table has every scope")
    Console.print("in scope {scope}, a was {original}")
  }
}
