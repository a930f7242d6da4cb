// Saves tables and opens them again, perhaps after an edit.

import json
import random
import shortnames { Alphabet, NameTable, Scope, shorten }
import ../test/helpers/saved_form { Saved }
import ./trees { random_scope, some_words, words }

fn refusal(saved: Str) -> json.Error? {
  _ = NameTable.open(saved) catch e { return e }
  none
}

// README.md warns against `json.decode`, but programs that use it have to go on working.
fn open_either_way(saved: Str) -> NameTable {
  if each(true, false) { NameTable.open(saved) } else { json.decode<NameTable>(saved) }
}

const unlabelled =
  `{"scopes":[{"originals":{"a":"rate","b":"total"}},{"parent":0,"originals":{"a":"item"}}]}`

test "a table is written as it was read" {
  expect json.encode(open_either_way(unlabelled)) == unlabelled
}

test "a table with no labels opens with every label empty" {
  expect Saved.of(open_either_way(unlabelled)).scopes.all(scope => scope.label == "")
}

test "a label is saved, and so is a scope that declares nothing" {
  labelled = `{"scopes":[{"originals":{}},{"parent":0,"label":"pay","originals":{"a":"tax"}}]}`
  expect json.encode(open_either_way(labelled)) == labelled
}

test "a table that's saved and read back recovers any names at all" (
  outer: List<Text>,
  inner: List<Text>,
) {
  awkward: List<Text> = ["", "\"", "\\", "\n", "名", "parent"]
  scopes = [
    Scope { declares: outer + awkward, exports: awkward },
    Scope { parent: 0, declares: inner + awkward[..3], uses: outer + awkward + ["print"] },
  ]

  renaming = shorten(scopes, Alphabet("\"名", digits: "\\"), [])
  originals = open_either_way(json.encode(renaming.originals))
  for at, scope in scopes {
    for name in scope.declares + scope.uses {
      written = renaming.new_name(at, name) else panic("no new name")
      expect originals.original_name(at, written) == name
    }
  }
}

test "a table whose parents are out of order is refused" {
  damaged = unlabelled.replace(`"parent":0`, each(`"parent":1`, `"parent":7`, `"parent":-1`))
  expect open_either_way(damaged) fails json.Error { .. }
}

test "json.decode opens a saved table, and skips a scope's unknown field" {
  names = json.decode<NameTable>(unlabelled.replace(`"parent":0`, `"parent":0,"lable":"pay"`))
  expect names.original_name(1, "a") == "item" and names.original_name(1, "b") == "total"
  expect json.encode(names) == unlabelled
}

test "a table that's cut short, doubled, missing a field or repeats a name is refused" {
  saved = `{"scopes":[{"originals":{"a":"rate"}}]}`
  expect NameTable.open(saved).original_name(0, "a") == "rate"

  damaged = each(
    saved.trim_suffix("}"),
    saved + saved,
    `{}`,
    `{"scopes":[{}]}`,
    `{"scopes":[{"originals":{"a":"rate","a":"tax"}}]}`,
  )

  expect NameTable.open(damaged) fails json.Error { .. }
}

test "a misspelled field is refused by name" {
  saved =
    `{"scopes":[{"originals":{"c":"rate"}},{"parent":0,"label":"pay","originals":{"a":"tax"}}]}`
  expect NameTable.open(saved).original_name(1, "c") == "rate"

  (right, wrong) = each(("parent", "parnet"), ("label", "lable"), ("originals", "orignals"))
  expect refusal(saved.replace(right, wrong)) is some(e) and "{e}".contains(wrong)
}

test "a variable may be named like a misspelled field" {
  names = NameTable.open(`{"scopes":[{"originals":{"parnet":"lable"},"label":""}]}`)
  expect names.original_name(0, "parnet") == "lable"
  expect json.encode(names) == `{"scopes":[{"originals":{"parnet":"lable"}}]}`
}

test "a null parent, a byte order mark and a field beside the scopes do no harm" {
  saved = each(
    `{"scopes":[{"parent":null,"originals":{"a":"rate"}}]}`,
    "\u{feff}" + `{"scopes":[{"originals":{"a":"rate"}}]}`,
    `{"release":{"number":3},"scopes":[{"originals":{"a":"rate"}}]}`,
  )

  expect json.encode(NameTable.open(saved)) == `{"scopes":[{"originals":{"a":"rate"}}]}`
}

fn random_table(edit rng: random.Rng) -> Text {
  names = words + ["parent", "label", "originals", "scopes", "parnet"]
  scopes = List.filled_by(4, at => Scope {
    ..random_scope(edit rng, names, at),
    label: if rng.below(2) == 0 { "" } else { names[rng.below(names.size)] },
  })

  json.encode(shorten(scopes, Alphabet("ab"), []).originals)
}

test "a table opens as it was saved, even if it's been indented or sorted" (seed: u64) {
  var rng = random.new(seed)
  saved = random_table(edit rng)
  sorted = try json.sort_keys(saved)
  expect json.encode(open_either_way(each(saved, json.pretty(saved, "\t")))) == saved
  expect json.equals(json.encode(open_either_way(each(sorted, json.pretty(sorted)))), saved)
}

test "any other field in any scope is refused by name" (seed: u64, odd_name: Text) {
  var rng = random.new(seed), edited = try json.Tree.read_json(random_table(edit rng))
  plain_name = some_words(edit rng, ["parent", "l", "abel", "s", "note", "_", "-", "2"], 4).join("")
  (scope, field) = (rng.below(4), each(plain_name, odd_name))
  if field is "parent" | "label" | "originals" { return }

  values: List<Text> = ["0", "null", `""`, "[]", `{"a":"rate"}`]
  value = try json.Tree.read_json(values[rng.below(values.size)])
  expect edited.put_at(["scopes", "{scope}", field], value)
  if rng.below(2) == 0 { edited.sort() }

  e = try refusal(edited.json())
  expect "{e}".contains(field) or field != plain_name

  // An odd name is given as it's saved, but std shortens it and replaces control characters.
  name = json.quote(field).trim_prefix(`"`).trim_suffix(`"`)
  shown = try e.path.strip_prefix("scopes[{scope}].")
  if not name.chars.any(c => c.is_unsafe_to_print()) {
    expect shown == if name.size <= 100 { name } else { "{name.first_bytes(100)}..." }
  }
}
