import system { FakeLog, FakeStdout }

test "the script shrinks, and its names can be recovered" {
  var stdout = FakeStdout.new()
  code = with Console = edit stdout, Log = FakeLog.new() { main() }
  expect code == 0
  expect stdout.out.utf8_lossy().lines() == [
    `let a=20;export invoice={let b=0;for{let a in prices;b=b+a};b+b*a/100};`
      + `export greeting={let a=ask();print(a)};`,
    "in scope 0, a was tax_rate",
    "in scope 1, a was tax_rate",
    "in scope 2, a was price",
    "in scope 3, a was customer",
  ]
}

test "eval keeps the names that it can see" {
  parsed = parse("let seen ; \{ eval } \{ let unseen }")
  renaming = shorten(parsed.scopes, Alphabet("ab"), keywords)
  expect write(parsed.tokens, renaming) == `let seen;{eval}{let a}`
}

test "braces have to match" { expect parse(each("\{", "}")) fails UnmatchedBrace {} }

fn minified(source: Str) -> Text {
  parsed = parse(source)
  write(parsed.tokens, shorten(parsed.scopes, Alphabet("abcdefghijklmnopqrstuvwxyz"), keywords))
}

test "a name may begin with an underscore or a letter of any language" {
  name = each("_tmp", "été", "名")
  expect minified("let {name} = 1 ; print ( {name} )") == "let a=1;print(a)"
}

test "names that are left alone stay apart from keywords" {
  expect minified("export _tmp ; _tmp in été") == "export _tmp;_tmp in été"
}

test "two operators stay apart" {
  expect minified("let x = - 1 ; x - - x") == "let a= -1;a- -a"
}

// Each of these lists holds one kind of token.
const names: List<Text> = ["x", "Total2", "_", "_tmp", "été", "Ωμέγα", "имя", "名", "𐐷", "letter"]
const numbers: List<Text> = ["0", "42", "1.5", "٣"]
const operators: List<Text> = ["-", "+", "=", "==", "<", "/", "*", ".", ":", "!", "×", "→", "()"]
const separators: List<Text> = ["(", ")", "[", "]", "\{", "}", ",", ";"]

test "there's one space between two words or two operators, and no others" (choices: List<u16>) {
  words = names + keywords + numbers
  all = words + operators + separators
  var tokens = List<Text>(), depth = 0
  for choice in choices {
    token = all[choice % all.size]
    if token == "\{" { depth += 1 }
    if token == "}" {
      if depth == 0 { continue }
      depth -= 1
    }

    tokens.push(token)
  }

  tokens.grow_by(depth, "}")
  parsed = parse(tokens.join("  "))
  renaming = shorten(parsed.scopes, Alphabet("ab"), keywords)
  var expected = ""
  for at, token in tokens {
    if at > 0 and [words, operators].any(kind => kind.has(tokens[at - 1]) and kind.has(token)) {
      expected.push(' ')
    }

    new_name = renaming.new_name(parsed.tokens[at].scope, token)
    expect (new_name is not none) == names.has(token)
    expected.add(new_name else token)
  }

  expect write(parsed.tokens, renaming) == expected
}
