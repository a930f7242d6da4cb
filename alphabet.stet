// The characters that new names are made of, and the order in which those names are tried.

part proofs/alphabet

pub type Alphabet {
  first: List<Char>,
  later: List<Char>,
  // The same characters, so that checking a name doesn't search an alphabet of thousands.
  first_set: Set<Char>,
  later_set: Set<Char>,
} where first.size > 0 and later.size > 0
  claim @first.all_distinct(char => char) and @later.all_distinct(char => char)
  claim every char: Char {
    @first_set.has(char) == @first.has(char) and @later_set.has(char) == @later.has(char)
  }

pub data NoLetters {}

NoLetters is Shown {
  fn text(self) -> Text { "an alphabet needs a character that can start a name" }
}

// A name starts with one of the letters, and goes on with letters or digits. Earlier characters are
// used first, and one that's repeated counts once.
pub fn Alphabet.new(letters: Str, digits: Str = "") -> Alphabet fails NoLetters {
  claim succeeds == (letters != "")
  claim if succeeds {
    every char: Char {
      result.first.has(char) == letters.char_list().has(char)
        and result.later.has(char) == (letters.char_list() + digits.char_list()).has(char)
    }
  }

  first = distinct(letters.char_list())
  if first.is_empty() { fail NoLetters {} }
  later = distinct(first + digits.char_list())
  Alphabet { first, later, first_set: Set.of(first), later_set: Set.of(later) }
}

fn distinct(chars: [Char]) -> List<Char> {
  claim result.all_distinct(char => char)
  claim every char: Char { result.has(char) == chars.has(char) }
  claim result.is_empty() == chars.is_empty()

  Set.of(chars).keys()
}

// Numbers all the names that the alphabet can spell, from 0, with the shorter ones first.
pub fn Alphabet.name_at(self, position: Size) -> Text {
  claim @can_spell(result) and @position_of(result) == position

  var name = "", rest = position / @first.size
  name.push_char(@first[position % @first.size])
  proof utf8_one(code(@first[position % @first.size]))
  while rest > 0 {
    invariant utf8_chars(name) + ending_at(@later, rest) == @spelling_at(position)
    decreases rest

    name.push_char(@later[(rest - 1) % @later.size])
    rest = (rest - 1) / @later.size
  }

  proof spelling_is_found(self, position)
  name
}

// Whether a name is one of those that the alphabet can spell.
internal fn Alphabet.has_name(self, name: Str) -> Bool {
  claim result == @can_spell(name)

  chars = name.char_list()
  chars.size > 0 and @first_set.has(chars[0]) and chars[1..].all(char => @later_set.has(char))
}
