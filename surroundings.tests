import json

test "the innermost entry decides, whichever declared are indexed" {
  declared = json.decode<List<Declared>>(
    `[{"originals":{"a":"rate","b":"total"}},{"parent":0,"originals":{"a":"a","c":"item"}},`
      + `{"parent":1,"originals":{"a":"step","b":"b"}}]`
  )

  renamed: List<Text> = ["a b", "b c", "a c"]
  var around = Surroundings.new(declared)
  for at, scope in declared {
    if each(true, false) { around.enter_and_index(at, scope) } else { around.enter(at) }
    expect around.renamed_names() == renamed[at]
  }

  for at in reverse each(0..3)..3 {
    around.return_to(at)
    expect around.renamed_names() == renamed[at]
  }

  around.return_to(none)
  expect around.renamed_names() == ""
}

fn Surroundings.renamed_names(self) -> Text {
  "a b c d".words().filter(name => @is_renamed(name)).join(" ")
}
