import system { FakeLog, FakeStdout }

test "the script shrinks, and its names can be recovered" {
  var stdout = FakeStdout.new()
  code = with Console = edit stdout, Log = FakeLog.new() { main() }
  expect code == 0
  expect stdout.out.utf8_lossy().lines() == [
    `let a=20;export invoice={let b=0;for{let a in prices;b=b+a};b+b*a/100};`
      + `export greeting={let a=ask();print(a)};`,
    "in scope 0, a was tax_rate",
    "in scope 1, a was tax_rate",
    "in scope 2, a was price",
    "in scope 3, a was customer",
  ]
}

test "eval keeps the names that it can see" {
  parsed = parse("let seen ; \{ eval } \{ let unseen }")
  renaming = shorten(parsed.scopes, Alphabet("ab"), keywords)
  expect write(parsed.tokens, renaming) == `let seen;{eval}{let a}`
}

test "braces have to match" { expect parse(each("\{", "}")) fails UnmatchedBrace {} }
