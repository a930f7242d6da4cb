// Examples of slim copies, which are for crash reports.

import json
import shortnames { Alphabet, NameTable, Scope, shorten }

fn table_of(scopes: [Scope]) -> NameTable { shorten(scopes, Alphabet("abc"), []).originals }

// The slim copy of a saved table, as it's saved.
fn slimmed(saved: Str) -> Text { json.encode(NameTable.open(saved).slim_copy()) }

test "a slim copy has no labels or exports, and still gives every original" {
  full = table_of([
    Scope { declares: ["tax_rate", "invoice"], exports: ["invoice"] },
    Scope {
      parent: 0,
      label: "invoice",
      declares: ["price"],
      uses: ["price", "price", "tax_rate", "round"],
    },
  ])

  saved = json.encode(full.slim_copy())
  expect saved
    == `{"scopes":[{"originals":{"b":"tax_rate"}},{"parent":0,"originals":{"a":"price"}}]}`

  slim = NameTable.open(saved)
  expect slim.original_name(1, "a") == "price" and slim.original_name(1, "b") == "tax_rate"
  expect slim.original_name(1, "invoice") == "invoice" and slim.original_name(1, "round") == "round"
  expect slim.original_name(2, "a") is none
  expect json.encode(full)
    == `{"scopes":[{"originals":{"b":"tax_rate","invoice":"invoice"}},`
      + `{"parent":0,"label":"invoice","originals":{"a":"price"}}]}`
}

test "what a dynamic scope can see is left out, but no scope is" {
  full = table_of([
    Scope { declares: ["rate"] },
    Scope { parent: 0, declares: ["total"], is_dynamic: true },
    Scope { parent: 0, declares: ["item"], uses: ["rate"] },
  ])

  expect json.encode(full.slim_copy())
    == `{"scopes":[{"originals":{}},{"parent":0,"originals":{}},`
      + `{"parent":0,"originals":{"a":"item"}}]}`
}

test "a variable that happened to be given its own name is left out" {
  full = table_of([Scope { declares: ["a", "total"], uses: ["a", "a"] }])
  expect json.encode(full) == `{"scopes":[{"originals":{"a":"a","b":"total"}}]}`
  expect json.encode(full.slim_copy()) == `{"scopes":[{"originals":{"b":"total"}}]}`
}

test "a table that was read back keeps its order, and slimming it again changes nothing" {
  once = slimmed(
    `{"scopes":[{"label":"main","originals":{"b":"a","c":"c","a":"b"}},`
      + `{"label":"lib","originals":{"c":"c"}}]}`
  )

  expect once == `{"scopes":[{"originals":{"b":"a","a":"b"}},{"originals":{}}]}`
  expect slimmed(once) == once
  expect slimmed(`{"scopes":[]}`) == `{"scopes":[]}`
}

test "a slim copy serves as an earlier table, with fewer former names" {
  full = NameTable.open(
    `{"scopes":[{"originals":{"c":"rate","total":"total"}},`
      + `{"parent":0,"label":"pay","originals":{"b":"item"}}]}`
  )

  scopes = [
    Scope { declares: ["rate", "total"] },
    Scope { parent: 0, label: "pay", declares: ["item"] },
  ]

  (earlier, rate, total, item) = each((full, "c", "total", "b"), (full.slim_copy(), "c", "a", "a"))
  renaming = shorten(scopes, Alphabet("abcdefghijklmnopqrstuvwxyz"), [], earlier)
  expect renaming.new_name(0, "rate") == rate and renaming.new_name(0, "total") == total
  expect renaming.new_name(1, "item") == item and renaming.changes.is_empty()
}

test "with a slim copy as the earlier table, an unlabelled scope can match the wrong sibling" {
  scopes = [
    Scope {},
    Scope { parent: 0, label: "f", declares: ["x", "y"], uses: ["y"] },
    Scope { parent: 0, declares: ["x"] },
  ]

  alphabet = Alphabet("abcdefghijklmnopqrstuvwxyz")
  first = shorten(scopes, alphabet, [])
  expect first.new_name(2, "x") == "a"

  (earlier, x) = each((first.originals, "a"), (first.originals.slim_copy(), "b"))
  again = shorten(scopes, alphabet, [], earlier)
  expect again.new_name(2, "x") == x and again.changes.is_empty()
}

test "a variable with its own name is kept if it hides one that was renamed" {
  inner = Scope { parent: 1, declares: ["a"], exports: if each(true, false) { ["a"] } else { [] } }
  slim = table_of([Scope { declares: ["rate"] }, Scope { parent: 0 }, inner]).slim_copy()
  expect slim.original_name(1, "a") == "rate" and slim.original_name(2, "a") == "a"
  expect json.encode(slim)
    == `{"scopes":[{"originals":{"a":"rate"}},{"parent":0,"originals":{}},`
      + `{"parent":1,"originals":{"a":"a"}}]}`
}

test "it's left out if the renamed one is already hidden, or isn't around it" {
  (renamed, own, empty) = (`"originals":{"a":"rate"}`, `"originals":{"a":"a"}`, `"originals":{}`)

  // Each is the parent, the entries, and those that are left.
  scopes: List<(Text, Text, Text)> = [
    ("", renamed, renamed),
    (`"parent":0,`, own, own),
    ("", own, empty),
    (`"parent":1,`, own, empty),
    (`"parent":2,`, renamed, renamed),
    (`"parent":0,`, own, own),
    (`"parent":2,`, own, empty),
    (`"parent":3,`, renamed, renamed),
    (`"parent":7,`, own, own),
  ]

  full = scopes.map(scope => "\{{scope.0}{scope.1}}").join(",")
  slim = scopes.map(scope => "\{{scope.0}{scope.2}}").join(",")
  expect slimmed("\{\"scopes\":[{full}]}") == "\{\"scopes\":[{slim}]}"
}

test "a long own name is kept too, if it hides a renamed variable" {
  saved = `{"scopes":[{"originals":{"total":"a"}},{"parent":0,"originals":{"total":"total"}}]}`
  expect slimmed(saved) == saved
}
