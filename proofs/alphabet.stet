// Says which names an alphabet can spell. Proves that those and their positions match one to one,
// and that a shorter name has an earlier position.

part of alphabet

// Whether a name starts with one of the letters, and goes on with letters or digits.
pub spec fn Alphabet.can_spell(self, name: Text) -> Bool {
  opaque
  chars = utf8_chars(name)
  chars.size > 0
    and is_among(chars[0], @first)
    and every char in chars[1..] { is_among(char, @later) }
}

// Whether a name can be spelled, isn't reserved, and has fewer characters than another.
pub spec fn Alphabet.has_shorter(self, name: Text, than: Text, reserved: [Text]) -> Bool {
  @can_spell(name) and not reserved.has(name) and name.char_count() < than.char_count()
}

spec fn is_among(point: Int, chars: [Char]) -> Bool {
  chars.find_where(char => code(char) == point) is not none
}

spec fn code(char: Char) -> Int { Int(u32(char)) }

// The code points of the name at a position.
spec fn Alphabet.spelling_at(self, position: Int) -> [Int] {
  require position >= 0

  [code(@first[position % @first.size])] + ending_at(@later, position / @first.size)
}

// Numbers all that can follow a name's first character, starting with nothing at all.
spec fn ending_at(later: [Char], number: Int) -> [Int] {
  require later.size > 0
  decreases max(number, 0)

  if number <= 0 { return [] }
  [code(later[(number - 1) % later.size])] + ending_at(later, (number - 1) / later.size)
}

pub spec fn Alphabet.position_of(self, name: Text) -> Int {
  opaque

  claim result >= 0

  @position_of_spelling(utf8_chars(name))
}

spec fn Alphabet.position_of_spelling(self, chars: [Int]) -> Int {
  if chars.size == 0 { return 0 }
  index_of(chars[0], @first) + @first.size * number_of(@later, chars[1..])
}

spec fn number_of(later: [Char], ending: [Int]) -> Int {
  claim result >= 0
  decreases ending.size

  if ending.size == 0 { return 0 }
  1 + index_of(ending[0], later) + later.size * number_of(later, ending[1..])
}

spec fn index_of(point: Int, chars: [Char]) -> Int {
  chars.find_where(char => code(char) == point) else 0
}

proof fn ending_is_found(later: [Char], number: Int) {
  require later.size > 0, later.all_distinct(char => char), number >= 0
  claim number_of(later, ending_at(later, number)) == number
  claim every char in ending_at(later, number) { is_among(char, later) }
  decreases number

  if number > 0 { ending_is_found(later, (number - 1) / later.size) }
}

proof fn spelling_is_found(alphabet: Alphabet, position: Int) {
  require position >= 0

  spec chars = alphabet.spelling_at(position)
  claim alphabet.position_of_spelling(chars) == position
  claim is_among(chars[0], alphabet.first)
  claim every char in chars[1..] { is_among(char, alphabet.later) }

  ending_is_found(alphabet.later, position / alphabet.first.size)
}

proof fn endings_are_ordered(later: [Char], one: [Int], other: [Int]) {
  require later.size > 0
  claim if one.size < other.size { number_of(later, one) < number_of(later, other) }
  claim if (every char in one { is_among(char, later) })
      and (every char in other { is_among(char, later) })
      and number_of(later, one) == number_of(later, other) {
    one == other
  }

  decreases one.size

  if one.size > 0 and other.size > 0 { endings_are_ordered(later, one[1..], other[1..]) }
}

pub proof fn names_are_ordered(alphabet: Alphabet, one: Text, other: Text) {
  require alphabet.can_spell(one), alphabet.can_spell(other)
  claim if one.char_count() < other.char_count() {
    alphabet.position_of(one) < alphabet.position_of(other)
  }

  claim if alphabet.position_of(one) == alphabet.position_of(other) { one == other }

  spec left = utf8_chars(one)
  spec right = utf8_chars(other)
  utf8_back(one, other)
  endings_are_ordered(alphabet.later, left[1..], right[1..])
}
