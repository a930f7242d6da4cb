import json

// Shows each scope's declarations and uses under their new names, as in "a b: a print".
fn renamed(scopes: [Scope], letters: Str = "abc", reserved: [Text] = []) -> List<Text> {
  renaming = shorten(scopes, Alphabet(letters), reserved)
  var lines = List<Text>()
  for at, scope in scopes {
    declares = scope.declares.map(name => renaming.new_name(at, name) else "?")
    uses = scope.uses.map(name => renaming.new_name(at, name) else "?")
    lines.push("{declares.join(" ")}: {uses.join(" ")}".trim())
  }

  lines
}

test "no scopes need no names" { expect renamed([]).is_empty() }

test "the busiest variables get the shortest names" {
  scope = Scope { declares: ["idle", "some", "busy"], uses: ["busy", "some", "busy"] }
  expect renamed([scope], "ab") == ["aa b a: a b a"]
}

test "an outer variable's name is reused only where that variable isn't needed" {
  scopes = [
    Scope { declares: ["rate"] },
    Scope { parent: 0, declares: ["left"] },
    Scope { parent: 0, declares: ["between"] },
    Scope { parent: 2, uses: ["rate"] },
  ]

  expect renamed(scopes) == ["a:", "a:", "b:", ": a"]
}

test "many small variables that share a name outrank one that's busier than each" {
  inner = Scope { parent: 0, declares: ["item"], uses: ["rate", "item"] }
  expect renamed([Scope { declares: ["rate"] }, inner, inner, inner], "x")
    == ["xx:", "x: xx x", "x: xx x", "x: xx x"]
}

test "a name that's declared twice in a scope is one variable" {
  expect renamed([Scope { declares: ["x", "y", "x"] }]) == ["a b a:"]
}

test "an undeclared name is kept, and isn't captured from any scope around it" {
  scopes = [Scope { declares: ["outer"] }, Scope { parent: 0, declares: ["inner"], uses: ["a"] }]
  expect renamed(scopes) == ["b:", "b: a"]
}

test "an undeclared name can be given to a variable that's out of its way" {
  scopes = [
    Scope { declares: ["x"], uses: ["a"] },
    Scope { parent: 0, declares: ["y"], uses: ["x"] },
  ]
  expect renamed(scopes) == ["b: a", "a: b"]
}

test "a name that's already short can come out longer" {
  scopes = [
    Scope { declares: ["a"], uses: ["b"] },
    Scope { parent: 0, declares: ["b"], uses: ["b", "b", "a"] },
  ]

  expect renamed(scopes, "ab") == ["aa: b", "a: a a aa"]
}

test "reserved words are skipped, though an undeclared one is kept" {
  scope = Scope { declares: ["x", "y", "z"], uses: ["b"] }
  expect renamed([scope], "ab", ["b", "aa", "while"]) == ["a ba ab: b"]
}

test "a name that a scope doesn't need has no new name there" {
  scopes = [Scope { declares: ["x"] }, Scope { parent: 0, declares: ["y"] }]
  renaming = shorten(scopes, Alphabet("ab"), [])
  expect renaming.new_name(1, "x") is none and renaming.new_name(2, "x") is none
}

test "a list that isn't a tree is refused" {
  expect shorten([Scope { parent: 0 }], Alphabet("ab"), []) fails :parent_not_earlier(0)
}

test "a list with several faults is refused for the first" {
  expect renamed([Scope { exports: ["x", "y"] }, Scope { parent: 1 }]) fails :export_not_declared(
    0,
    "x",
  )
  expect renamed([Scope {}, Scope { parent: 1, exports: ["x"] }]) fails :parent_not_earlier(1)
}

test "an exported name is kept, but not another variable of that name" {
  scopes = [
    Scope { declares: ["total", "helper"], exports: ["total"] },
    Scope { parent: 0, uses: ["total"] },
    Scope { parent: 0, declares: ["total"] },
  ]

  expect renamed(scopes) == ["total a:", ": total", "a:"]
}

test "an inner export doesn't capture an outer variable that's used past it" {
  scopes = [
    Scope { declares: ["outer"] },
    Scope { parent: 0, declares: ["a"], exports: ["a"] },
    Scope { parent: 1, uses: ["outer"] },
  ]

  expect renamed(scopes) == ["b:", "a:", ": b"]
}

test "a dynamic scope keeps what's in it and around it, but not what's inside or beside it" {
  scopes = [
    Scope { declares: ["top"] },
    Scope { parent: 0, declares: ["middle"] },
    Scope { parent: 1, declares: ["here"], is_dynamic: true },
    Scope { parent: 2, declares: ["inside"], uses: ["top"] },
    Scope { parent: 1, declares: ["beside"] },
  ]

  expect renamed(scopes) == ["top:", "middle:", "here:", "a: top", "a:"]
}

test "a variable that's hidden from a dynamic scope stays hidden" {
  scopes = [Scope { declares: ["x"] }, Scope { parent: 0, declares: ["x"], is_dynamic: true }]
  expect renamed(scopes) == ["x:", "x:"]
}

test "the table tells apart the variables that share a name" {
  scopes = [
    Scope { declares: ["rate"] },
    Scope { parent: 0, declares: ["item"] },
    Scope { parent: 0 },
    Scope { parent: 0, declares: ["a"], exports: ["a"] },
  ]

  originals = shorten(scopes, Alphabet("ab"), []).originals
  expect List.filled_by(4, at => originals.original_name(at, "a") else "?")
    == ["rate", "item", "rate", "a"]
}

const a_to_z = "abcdefghijklmnopqrstuvwxyz"

// Puts scopes side by side in an empty outermost one, so the first of them is scope 1.
fn side_by_side(scopes: [Scope]) -> List<Scope> {
  [Scope {}] + scopes.map(scope => Scope { ..scope, parent: 0 })
}

// How many characters there are in the new name of each of a scope's declarations.
fn lengths(renaming: Renaming, scopes: [Scope], at: Size) -> List<Int> {
  scopes[at].declares.map(name => (renaming.new_name(at, name) else panic("no name")).char_count())
}

test "each variable avoids only the kept names that are in its own way" {
  scopes = side_by_side([
    Scope { declares: ["left"], uses: ["left", "a"] },
    Scope { declares: ["right"], uses: ["right", "b"] },
  ])

  expect renamed(scopes, "ab") == [":", "b: b a", "a: a b"]
  originals = shorten(scopes, Alphabet("ab"), []).originals
  expect originals.original_name(1, "b") == "left" and originals.original_name(1, "a") == "a"
}

test "a busy variable doesn't pay for the undeclared names of other scopes" {
  scopes = side_by_side([
    Scope { declares: ["busy", "idle"], uses: List.filled(9, "busy") },
    Scope { declares: ["p"], uses: ["a"] },
    Scope { declares: ["q"], uses: ["b"] },
  ])

  expect lengths(shorten(scopes, Alphabet("ab"), []), scopes, 1) == [1, 1]
  expect renamed(scopes, "ab")[2..] == ["b: a", "a: b"]
}

test "locals get one letter though every letter is some formula's input" {
  inputs = a_to_z.chars.map(letter => "{letter}")
  scopes = side_by_side(inputs.map(input => Scope {
    declares: ["subtotal"],
    uses: ["subtotal", "subtotal", input],
  }))

  renaming = shorten(scopes, Alphabet(a_to_z), [])
  for i, input in inputs {
    expect lengths(renaming, scopes, i + 1) == [1]
    expect renaming.new_name(i + 1, "subtotal") != input
  }
}

test "a scope that exports every letter lengthens only its own variables" {
  exports = a_to_z.chars.map(letter => "{letter}")
  scopes = side_by_side(
    List.filled(500, Scope { declares: ["index", "total"] })
      + [Scope { declares: exports + ["first", "second"], exports }]
  )

  renaming = shorten(scopes, Alphabet(a_to_z), [])
  for at in 1..=500 { expect lengths(renaming, scopes, at) == [1, 1] }
  expect lengths(renaming, scopes, 501)[26..] == [2, 2]
}

test "a reserved word isn't used even when it's the only short name left" {
  scopes = side_by_side([
    Scope { declares: ["left"], uses: ["a", "b"] },
    Scope { declares: ["right"], uses: ["a"] },
  ])

  renaming = shorten(scopes, Alphabet("abc"), ["c"])
  expect lengths(renaming, scopes, 1) == [2] and renaming.new_name(2, "right") == "b"
}

test "a variable avoids the kept names of every scope that it passes through" {
  scopes = [
    Scope { declares: ["rate"] },
    Scope { parent: 0, declares: ["a"], exports: ["a"] },
    Scope { parent: 1, uses: ["rate"] },
    Scope { parent: 0, declares: ["other"], uses: ["b"] },
  ]

  renaming = shorten(scopes, Alphabet("ab"), [])
  expect lengths(renaming, scopes, 0) == [2] and renaming.new_name(3, "other") == "a"
}

test "a variable doesn't share a long name when a short one is free, even with nothing kept" {
  inner = Scope { parent: 0, declares: ["item"], uses: ["rate", "item"] }
  scopes = [Scope { declares: ["rate"] }, inner, inner, inner, Scope { declares: ["alone"] }]
  expect renamed(scopes, "x") == ["xx:", "x: xx x", "x: xx x", "x: xx x", "x:"]
}

test "a scope's busiest variables get its short names, though another scope can't use any" {
  scopes = side_by_side([
    Scope { declares: ["idle", "some", "busy"], uses: ["busy", "some", "busy"] },
    Scope { declares: ["p"], uses: ["a", "b"] },
  ])

  expect renamed(scopes, "ab")[1..] == ["aa b a: a b a", "aa: a b"]
}

// The new names of `rate` and `item`, if each child declares `item` and uses the two this often.
fn rate_and_item(children: Size, rate_uses: Size, item_uses: Size) -> (Text?, Text?) {
  uses = List<Text>.filled(rate_uses, "rate") + List<Text>.filled(item_uses, "item")
  child = Scope { parent: 0, declares: ["item"], uses }
  scopes = [Scope { declares: ["rate"] }] + List.filled(children, child)
  renaming = shorten(scopes, Alphabet("x"), [])
  (renaming.new_name(0, "rate"), renaming.new_name(1, "item"))
}

test "every use counts, however many there are" {
  expect rate_and_item(1, 150, 300) == ("xx", "x")
  expect rate_and_item(1, 70_000, 70_001) == ("xx", "x")
}

test "every use from an inner scope counts" {
  expect rate_and_item(1, 60, 30) == ("x", "xx")
  expect rate_and_item(1, 70_001, 70_000) == ("x", "xx")
}

test "every variable that shares a name counts" {
  expect rate_and_item(each(30, 40, 3_000), 1, 1) == ("xx", "x")
}

test "names are exchanged however many busier ones come first" {
  // At first, `alone` shares rate's slot and makes it the busier. But it can't have rate's name.
  busier: Size = each(0, 60, 300)
  globals = List.filled_by(busier, n => "global_{n}")
  common = globals.flat_map(name => List<Text>.filled(9, name))
  (short, long) = ("x".repeat(busier + 1), "x".repeat(busier + 2))
  inner = Scope { parent: 0, declares: ["item"], uses: common + ["rate", "item"] }
  beside = Scope {
    parent: 0,
    declares: ["alone", short, long],
    uses: common + List<Text>.filled(9, "alone"),
    exports: [short, long],
  }

  scopes = [Scope { declares: globals + ["rate"] }, inner, inner, inner, beside]
  renaming = shorten(scopes, Alphabet("x"), [])
  expect renaming.new_name(1, "item") == short and renaming.new_name(1, "rate") == long
}

// These names are written out so that every run, on any machine, has to agree on them.
test "equally busy variables get the same names on every run" {
  locals: List<Text> = ["one", "two", "three", "four", "five", "six", "seven", "eight"]
  scopes = [
    Scope { declares: locals },
    Scope { parent: 0, declares: locals.reversed(), uses: ["b", "e"] },
    Scope { parent: 0, declares: ["left", "right"], uses: ["six", "two"] },
  ]

  expect renamed(scopes, "abcde")
    == ["d a aa ba ca c da ea:", "a c d aa ba ca da ea: b e", "b d: c a"]
}

test "a variable that's named like a reserved word is renamed too" {
  expect renamed([Scope { declares: ["a", "if"], uses: ["a"] }], "abc", ["a", "if"]) == ["b c: b"]
}

test "a label goes into the table, and changes no name" {
  scopes = [Scope { declares: ["rate"], label: "main" }, Scope { parent: 0, declares: ["item"] }]
  expect renamed(scopes) == ["a:", "a:"]
  expect json.encode(shorten(scopes, Alphabet("abc"), []).originals)
    == `{"scopes":[{"label":"main","originals":{"a":"rate"}},{"parent":0,"originals":{"a":"item"}}]}`
}
