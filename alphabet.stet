// The characters that new names are made of, and the order in which those names are tried.

pub type Alphabet { first: List<Char>, later: List<Char> } where first.size > 0 and later.size > 0

pub data NoLetters {}

NoLetters is Shown {
  fn text(self) -> Text { "an alphabet needs a character that can start a name" }
}

// A name starts with one of the letters, and goes on with letters or digits. Earlier characters are
// used first, and one that's repeated counts once.
pub fn Alphabet.new(letters: Str, digits: Str = "") -> Alphabet fails NoLetters {
  first = distinct_chars(letters)
  if first.is_empty() { fail NoLetters {} }
  Alphabet { first, later: distinct_chars(letters + digits) }
}

fn distinct_chars(text: Str) -> List<Char> { Set.of(text.char_list()).keys() }

// Numbers all the names that the alphabet can spell, from 0, with the shorter ones first.
pub fn Alphabet.name_at(self, position: Size) -> Text {
  var name = "", rest = position / @first.size
  name.push_char(@first[position % @first.size])
  while rest > 0 {
    decreases rest

    name.push_char(@later[(rest - 1) % @later.size])
    rest = (rest - 1) / @later.size
  }

  name
}
