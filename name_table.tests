const saved =
  `{"scopes":[{"originals":{"a":"rate","b":"total"}},{"parent":0,"originals":{"a":"item"}}]}`

test "a name is looked up from the inside out" {
  names = json.decode<NameTable>(saved)
  expect names.original_name(0, "a") == "rate" and names.original_name(1, "a") == "item"
  expect names.original_name(1, "b") == "total"
  expect names.original_name(1, "print") == "print"
  expect names.original_name(2, "a") is none
}

test "a table is written as it was read" {
  expect json.encode(json.decode<NameTable>(saved)) == saved
}

test "a table whose parents are out of order is refused" {
  damaged = saved.replace(`"parent":0`, each(`"parent":1`, `"parent":7`, `"parent":-1`))
  expect json.decode<NameTable>(damaged) fails json.Error { .. }
  expect NameTable.open(damaged) fails json.Error { .. }
}

test "a table with no labels opens with every label empty" {
  expect NameTable.open(saved).scopes.all(scope => scope.label == "")
}

test "a label is saved, and so is a scope that declares nothing" {
  labelled = `{"scopes":[{"originals":{}},{"parent":0,"label":"pay","originals":{"a":"tax"}}]}`
  expect json.encode(json.decode<NameTable>(labelled)) == labelled
}
