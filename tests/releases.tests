// Examples of one release after another. Each is given the table of the one before.

import json
import shortnames { Alphabet, Change, NameTable, Renaming, Scope, shorten }

const a_to_z = "abcdefghijklmnopqrstuvwxyz"

fn first(scopes: [Scope], letters: Str = "abc") -> Renaming {
  shorten(scopes, Alphabet(letters), [])
}

fn next(last: Renaming, scopes: [Scope], letters: Str = "abc", reserved: [Text] = []) -> Renaming {
  shorten(scopes, Alphabet(letters), reserved, earlier: last.originals)
}

// The new names of some of a scope's variables, as in "a b".
fn names(renaming: Renaming, scope: Size, originals: Str) -> Text {
  originals.words().map(name => renaming.new_name(scope, name) else "?").join(" ")
}

// The changes, as in "0 rate: a to b".
fn changes(renaming: Renaming) -> List<Text> {
  renaming.changes.map(
    each => "{each.scope} {each.original}: {each.former_name} to {each.new_name}"
  )
}

fn times(count: Size, name: Text) -> List<Text> { List.filled(count, name) }

test "names stay, though a new variable is busier" {
  one = first([Scope { declares: ["rate", "total"], uses: times(2, "rate") }], "ab")
  expect names(one, 0, "rate total") == "a b"

  uses = times(2, "rate") + times(9, "count")
  two = next(one, [Scope { declares: ["rate", "total", "count"], uses }], "ab")
  expect names(two, 0, "rate total count") == "a b aa"
  expect one.changes.is_empty() and two.changes.is_empty()
}

// Two releases of a script whose functions move.
fn moved(has_labels: Bool) -> (Renaming, Renaming) {
  pay = Scope { parent: 0, declares: ["price", "tax"], uses: times(2, "price"), label: "pay" }
  ship = Scope { ..pay, uses: times(2, "tax"), label: "ship" }
  log = Scope { parent: 0, declares: ["tax"], label: "log" }
  scopes = [Scope {}, pay, ship, Scope {}, log, ship, pay].map(scope => if has_labels {
    scope
  } else {
    Scope { ..scope, label: "" }
  })

  one = first(scopes[..3])
  (one, next(one, scopes[3..]))
}

test "functions with labels keep their names when they move" {
  (one, two) = moved(has_labels: true)
  expect names(one, 1, "price tax") == "a b" and names(one, 2, "price tax") == "b a"
  expect names(two, 3, "price tax") == "a b" and names(two, 2, "price tax") == "b a"
  expect names(two, 1, "tax") == "a" and two.changes.is_empty()
}

test "functions with no labels match by their order" {
  (_, two) = moved(has_labels: false)
  expect names(two, 1, "tax") == "b" and two.changes.is_empty()
}

fn rate_and_item(inner_uses: [Text]) -> List<Scope> {
  [Scope { declares: ["rate"] }, Scope { parent: 0, declares: ["item"], uses: inner_uses }]
}

test "when two variables meet, the busier keeps the name, or on a tie the outer" {
  one = first(rate_and_item([]))
  expect names(one, 0, "rate") == "a" and names(one, 1, "item") == "a"

  busier = next(one, rate_and_item(["rate", "item", "item"]))
  expect names(busier, 1, "rate item") == "b a"
  expect busier.changes == [Change { scope: 0, original: "rate", former_name: "a", new_name: "b" }]

  tied = next(one, rate_and_item(["rate", "item"]))
  expect names(tied, 1, "rate item") == "a b"
  expect changes(tied) == ["1 item: a to b"]
}

test "a claim that failed is in nobody's way" {
  step = Scope { parent: 1, declares: ["step"] }
  one = first(rate_and_item([]) + [step])
  expect names(one, 0, "rate") == "a" and names(one, 1, "item") == "a"
  expect names(one, 2, "step") == "a"

  two = next(one, rate_and_item(times(3, "rate")) + [Scope { ..step, uses: times(2, "item") }])
  expect names(two, 1, "rate item") == "a b" and names(two, 2, "step") == "a"
  expect changes(two) == ["1 item: a to b"]
}

fn three_variables() -> Scope {
  Scope { declares: ["rate", "total", "count"], uses: ["rate", "rate", "total"] }
}

test "a name is lost to an undeclared name or a reserved word" {
  scope = three_variables()
  one = first([scope])
  expect names(one, 0, "rate total count") == "a b c"

  two = next(one, [Scope { ..scope, uses: scope.uses + ["a"] }], reserved: ["b"])
  expect names(two, 0, "rate total count a") == "aa ba c a"
  expect changes(two) == ["0 rate: a to aa", "0 total: b to ba"]
}

test "a dynamic scope gets its originals back, and they stay once it's ordinary again" {
  scope = three_variables()
  two = next(first([scope]), [Scope { ..scope, is_dynamic: true }])
  expect names(two, 0, "rate total count") == "rate total count"
  expect changes(two) == ["0 rate: a to rate", "0 total: b to total", "0 count: c to count"]

  three = next(two, [scope], a_to_z)
  expect names(three, 0, "rate total count") == "rate total count" and three.changes.is_empty()
}

test "a variable that's gone is forgotten, and its name is free for a new one" {
  one = first([three_variables()], "ab")
  expect names(one, 0, "rate total count") == "a b aa"

  scope = Scope { declares: ["total", "count"], uses: ["total"] }
  two = next(one, [scope], "ab")
  expect names(two, 0, "total count") == "b aa" and two.originals.original_name(0, "a") == "a"

  saved = json.encode(two.originals)
  expect saved == `{"scopes":[{"originals":{"b":"total","aa":"count"}}]}`

  scopes = [Scope { ..scope, declares: scope.declares + ["fee"] }]
  three = shorten(scopes, Alphabet("ab"), [], earlier: NameTable.open(saved))
  expect names(three, 0, "total count fee") == "b aa a"
  expect two.changes.is_empty() and three.changes.is_empty()
}

test "an edited table serves as far as it can" {
  earlier = NameTable.open(
    `{"scopes":[{"originals":{"c":"rate","b":"total","aa":"total"}},`
      + `{"parent":0,"originals":{"c":"item"}}]}`
  )

  scopes = [Scope { declares: ["rate", "total"] }, rate_and_item(["rate"])[1]]
  renaming = shorten(scopes, Alphabet("abc"), [], earlier)
  expect names(renaming, 0, "rate total") == "c a" and names(renaming, 1, "item") == "a"
  expect changes(renaming) == ["1 item: c to a"]
}

test "a former name may have a digit, but only one of the alphabet's, and not at its start" {
  earlier = NameTable.open(`{"scopes":[{"originals":{"a1":"rate","1a":"total"}}]}`)
  scopes = [Scope { declares: ["rate", "total"] }]

  with_digit = shorten(scopes, Alphabet("ab", digits: "1"), [], earlier)
  expect names(with_digit, 0, "rate total") == "a1 a"
  expect changes(with_digit) == ["0 total: 1a to a"]
  expect changes(shorten(scopes, Alphabet("ab"), [], earlier))
    == ["0 rate: a1 to a", "0 total: 1a to b"]
}

test "originals and labels only match in the same case" {
  earlier = NameTable.open(`{"scopes":[{"label":"pay","originals":{"c":"rate"}}]}`)
  (label, expected) = each(("pay", "a c"), ("Pay", "a b"))
  renaming = shorten([Scope { label, declares: ["Rate", "rate"] }], Alphabet(a_to_z), [], earlier)
  expect names(renaming, 0, "Rate rate") == expected and renaming.changes.is_empty()
}

test "a name that stays isn't confused with a new variable's original" {
  one = first([Scope { declares: ["rate"] }])
  two = next(one, [Scope { declares: ["a", "rate"], uses: ["a"] }])
  expect names(two, 0, "a rate") == "b a"
}

test "a variable is listed once, by its first declaration and not by how busy it is" {
  scope = Scope { declares: ["idle", "busy", "idle"], uses: times(5, "busy") }
  two = next(first([scope]), [scope], "xy")
  expect changes(two) == ["0 idle: b to y", "0 busy: a to x"]
}

test "a variable that's now exported is listed, unless it was already written that way" {
  scope = Scope { declares: ["a", "rate"] }
  two = next(first([scope]), [Scope { ..scope, exports: scope.declares }], reserved: ["a"])
  expect changes(two) == ["0 rate: b to rate"]
}

test "a bad list of scopes is refused, with a table too" {
  expect next(first([Scope {}]), [Scope { parent: 0 }]) fails :parent_not_earlier(0)
  expect next(first([Scope {}]), [Scope { exports: ["x"] }]) fails :export_not_declared(0, "x")
}

test "a caller may have a table or not" {
  scopes = [Scope { declares: ["rate"] }]
  earlier: NameTable? = if each(true, false) { NameTable.open(`{"scopes":[]}`) } else { none }
  expect names(shorten(scopes, Alphabet("ab"), [], earlier), 0, "rate") == "a"
}
