// Shows each scope's declarations and uses under their new names, as in "a b: a print".
fn renamed(scopes: [Scope], letters: Str = "abc", reserved: [Text] = []) -> List<Text> {
  renaming = shorten(scopes, Alphabet(letters), reserved)
  var lines = List<Text>()
  for at, scope in scopes {
    declares = scope.declares.map(name => renaming.new_name(at, name) else "?")
    uses = scope.uses.map(name => renaming.new_name(at, name) else "?")
    lines.push("{declares.join(" ")}: {uses.join(" ")}".trim())
  }

  lines
}

test "no scopes need no names" { expect renamed([]).is_empty() }

test "the busiest variables get the shortest names" {
  scope = Scope { declares: ["idle", "some", "busy"], uses: ["busy", "some", "busy"] }
  expect renamed([scope], "ab") == ["aa b a: a b a"]
}

test "an outer variable's name is reused only where that variable isn't needed" {
  scopes = [
    Scope { declares: ["rate"] },
    Scope { parent: 0, declares: ["left"] },
    Scope { parent: 0, declares: ["between"] },
    Scope { parent: 2, uses: ["rate"] },
  ]

  expect renamed(scopes) == ["a:", "a:", "b:", ": a"]
}

test "many small variables that share a name outrank one that's busier than each" {
  inner = Scope { parent: 0, declares: ["item"], uses: ["rate", "item"] }
  expect renamed([Scope { declares: ["rate"] }, inner, inner, inner], "x")
    == ["xx:", "x: xx x", "x: xx x", "x: xx x"]
}

test "a name that's declared twice in a scope is one variable" {
  expect renamed([Scope { declares: ["x", "y", "x"] }]) == ["a b a:"]
}

test "an undeclared name is kept, and isn't captured from any scope around it" {
  scopes = [Scope { declares: ["outer"] }, Scope { parent: 0, declares: ["inner"], uses: ["a"] }]
  expect renamed(scopes) == ["b:", "b: a"]
}

test "an undeclared name can be given to a variable that's out of its way" {
  scopes = [
    Scope { declares: ["x"], uses: ["a"] },
    Scope { parent: 0, declares: ["y"], uses: ["x"] },
  ]
  expect renamed(scopes) == ["b: a", "a: b"]
}

test "reserved words are skipped, though an undeclared one is kept" {
  scope = Scope { declares: ["x", "y", "z"], uses: ["b"] }
  expect renamed([scope], "ab", ["b", "aa", "while"]) == ["a ba ab: b"]
}

test "a name that a scope doesn't need has no new name there" {
  scopes = [Scope { declares: ["x"] }, Scope { parent: 0, declares: ["y"] }]
  renaming = shorten(scopes, Alphabet("ab"), [])
  expect renaming.new_name(1, "x") is none and renaming.new_name(2, "x") is none
}

test "a list that isn't a tree is refused" {
  expect shorten([Scope { parent: 0 }], Alphabet("ab"), []) fails :parent_not_earlier(0)
}

test "an exported name is kept, but not another variable of that name" {
  scopes = [
    Scope { declares: ["total", "helper"], exports: ["total"] },
    Scope { parent: 0, uses: ["total"] },
    Scope { parent: 0, declares: ["total"] },
  ]

  expect renamed(scopes) == ["total a:", ": total", "a:"]
}

test "an inner export doesn't capture an outer variable that's used past it" {
  scopes = [
    Scope { declares: ["outer"] },
    Scope { parent: 0, declares: ["a"], exports: ["a"] },
    Scope { parent: 1, uses: ["outer"] },
  ]

  expect renamed(scopes) == ["b:", "a:", ": b"]
}

test "a dynamic scope keeps what's in it and around it, but not what's inside or beside it" {
  scopes = [
    Scope { declares: ["top"] },
    Scope { parent: 0, declares: ["middle"] },
    Scope { parent: 1, declares: ["here"], is_dynamic: true },
    Scope { parent: 2, declares: ["inside"], uses: ["top"] },
    Scope { parent: 1, declares: ["beside"] },
  ]

  expect renamed(scopes) == ["top:", "middle:", "here:", "a: top", "a:"]
}

test "a variable that's hidden from a dynamic scope stays hidden" {
  scopes = [Scope { declares: ["x"] }, Scope { parent: 0, declares: ["x"], is_dynamic: true }]
  expect renamed(scopes) == ["x:", "x:"]
}

test "the table tells apart the variables that share a name" {
  scopes = [
    Scope { declares: ["rate"] },
    Scope { parent: 0, declares: ["item"] },
    Scope { parent: 0 },
    Scope { parent: 0, declares: ["a"], exports: ["a"] },
  ]

  originals = shorten(scopes, Alphabet("ab"), []).originals
  expect List.filled_by(4, at => originals.original_name(at, "a") else "?")
    == ["rate", "item", "rate", "a"]
}
