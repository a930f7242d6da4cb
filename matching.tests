// Matches two trees, which are given as the parent and the label of each scope.
fn matches(earlier: [(Size?, Text)], now: [(Size?, Text)]) -> List<Size?> {
  match_scopes(
    now.map(((parent, label)) => Scope { parent, label }),
    earlier.map(((parent, label)) => Declared { parent, label, originals: Map() }),
  )
}

test "a scope is found by its label, wherever it has moved among its siblings" {
  expect matches(
    [(none, ""), (0, "pay"), (0, "ship")],
    [(none, ""), (0, "log"), (0, "ship"), (0, "pay")],
  ) == [0, none, 2, 1]
}

test "siblings with the same label match in order, and so do outermost scopes" {
  expect matches(
    [(none, "f"), (none, ""), (none, "f")],
    [(none, ""), (none, "f"), (none, "f"), (none, "f")],
  ) == [1, 0, 2, none]
}

test "a scope's cousins don't count as its siblings" {
  earlier: List<(Size?, Text)> = [(none, "pay"), (none, "ship"), (0, ""), (1, "")]
  expect matches(earlier, [(none, "ship"), (0, ""), (none, "pay"), (2, "")]) == [1, 3, 0, 2]
}

test "nothing inside a new scope matches" {
  expect matches([(none, "pay"), (0, "")], [(none, "new"), (0, "pay"), (1, "")])
    == [none, none, none]
}

test "an original with several names has no former name" {
  var originals = Map<Text, Text>()
  originals["c"] = "rate"
  for n in 0..each(2, 3, 4) { originals["name_{n}"] = "total" }
  expect names_by_original(originals) == Map.of_pairs([("rate", "c")])
}
