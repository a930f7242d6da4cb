const saved =
  `{"scopes":[{"originals":{"a":"rate","b":"total"}},{"parent":0,"originals":{"a":"item"}}]}`

test "a name is looked up from the inside out" {
  names = NameTable.open(saved)
  expect names.original_name(0, "a") == "rate" and names.original_name(1, "a") == "item"
  expect names.original_name(1, "b") == "total"
  expect names.original_name(1, "print") == "print"
  expect names.original_name(2, "a") is none
}
