fn first_names(alphabet: Alphabet, count: Size) -> List<Text> {
  List.filled_by(count, position => alphabet.name_at(position))
}

test "shorter names come first, and a digit never starts one" {
  expect first_names(Alphabet("ab", "1"), 9)
    == ["a", "b", "aa", "ba", "ab", "bb", "a1", "b1", "aaa"]
}

test "one letter is enough" { expect first_names(Alphabet("x"), 3) == ["x", "xx", "xxx"] }

test "a repeated character counts once" {
  expect first_names(Alphabet("aba", "b1"), 50) == first_names(Alphabet("ab", "1"), 50)
}

test "letters needn't be ASCII" {
  expect first_names(Alphabet("λ名"), 4) == ["λ", "名", "λλ", "名λ"]
}

test "an alphabet needs a letter" { expect Alphabet("", each("", "123")) fails NoLetters {} }

test "every name is listed once, before any longer one" {
  names = first_names(Alphabet("abc", "01"), 3 + 3 * 5 + 3 * 5 * 5)
  expect Set.of(names).size == names.size
  expect names.map(name => name.size).is_sorted() and names.all(name => name.size <= 3)
}

test "an alphabet has just the names that it can spell, however long" {
  alphabet = Alphabet("a名", "1")
  expect alphabet.has_name(each("a", "名", "名a1", "a".repeat(1_000)))
  expect not alphabet.has_name(each("", "1a", "b", "ab", "aaA"))
}
