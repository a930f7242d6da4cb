// Opens tables that were saved, and perhaps edited since.

import json
import shortnames { NameTable }

// This is how the README opens one.
fn open(saved: Str) -> NameTable { json.decode<NameTable>(saved) }

fn refusal(saved: Str) -> json.Error? {
  _ = open(saved) catch e { return e }
  none
}

test "a misspelled field is refused by name" {
  saved =
    `{"scopes":[{"originals":{"c":"rate"}},{"parent":0,"label":"pay","originals":{"a":"tax"}}]}`
  expect open(saved).original_name(1, "c") == "rate"

  (right, wrong) = each(("parent", "parnet"), ("label", "lable"), ("originals", "orignals"))
  expect refusal(saved.replace(right, wrong)) is some(e) and "{e}".contains(wrong)
}

test "a variable may be named like a misspelled field" {
  names = open(`{"scopes":[{"originals":{"parnet":"lable"},"label":""}]}`)
  expect names.original_name(0, "parnet") == "lable"
  expect json.encode(names) == `{"scopes":[{"originals":{"parnet":"lable"}}]}`
}

test "a null parent, a byte order mark and a field beside the scopes do no harm" {
  saved = each(
    `{"scopes":[{"parent":null,"originals":{"a":"rate"}}]}`,
    "\u{feff}" + `{"scopes":[{"originals":{"a":"rate"}}]}`,
    `{"release":{"number":3},"scopes":[{"originals":{"a":"rate"}}]}`,
  )

  expect json.encode(open(saved)) == `{"scopes":[{"originals":{"a":"rate"}}]}`
}
