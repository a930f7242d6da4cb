import ./layout { find_extents, lay_out }
import ./needs { find_needs }
import ./scope { Scope }

// The names that stay, by id, if the first scope's `rate` and the second's `item` were both this.
fn claimed(scopes: [Scope], former: Str = "a", reserved: [Text] = []) -> List<Text?> {
  needs = find_needs(scopes)
  layouts = lay_out(scopes, needs)
  var former_names = List.filled(scopes.size, Map<Text, Text>())
  former_names[0]["rate"] = former
  former_names[1]["item"] = former
  by_id = former_names_by_id(layouts, former_names)
  claim_names(by_id, layouts, find_extents(layouts, needs), Alphabet("ab"), reserved)
}

fn nested(inner_uses: [Text]) -> List<Scope> {
  [Scope { declares: ["rate"] }, Scope { parent: 0, declares: ["item"], uses: inner_uses }]
}

test "variables that no scope needs together both keep their name" {
  expect claimed(nested([]), "abba") == ["abba", "abba"]
}

test "the most written variable claims first, and on a tie the earlier scope's" {
  expect claimed(nested(["rate", "item", "item"])) == [none, "a"]
  expect claimed(nested(["rate", "item"])) == ["a", none]
}

test "a name can't be claimed if it can't be spelled, or is reserved" {
  expect claimed(nested([]), each("", "c", "bb"), ["bb"]) == [none, none]
}

test "a kept name stops just the variables that are needed beside it" {
  expect claimed([Scope { declares: ["rate"], uses: ["a"] }, nested([])[1]]) == [none, "a"]
}
