// A page has one bit for each of some consecutive ranks, so that a search can try them all at once.

// Larger pages make long searches faster, but waste memory in scopes whose ranks are far apart.
const word_count = 8
pub const page_size = 64 * word_count

pub type Offset = Int where 0 <= it < page_size

pub type Page { words: [u64; word_count] }

pub fn Page.new() -> Page {
  claim every offset: Offset { not result.has(offset) }

  Page { words: [0; word_count] }
}

pub fn Page.has(self, offset: Offset) -> Bool { (@words[offset / 64] >> (offset % 64)) & 1 == 1 }

pub fn Page.add(edit self, offset: Offset) {
  claim every other: Offset { @has(other) == (other == offset or (old self).has(other)) }

  @words[offset / 64] |= u64(1) <<% (offset % 64)
}

pub fn Page.add_all(edit self, other: Page) {
  claim every offset: Offset {
    @has(offset) == (other.has(offset) or (old self).has(offset))
  }

  for at in 0..word_count { @words[at] |= other.words[at] }
}

// Returns the first offset, from this one on, that it doesn't have, or else the page's size.
pub fn Page.first_free(self, from: Offset) -> Size {
  claim from <= result <= page_size and (result == page_size or not @has(result))
  claim every offset in from..result { @has(offset) }

  var offset: Size = from
  while offset < page_size {
    decreases page_size - offset

    bit = first_clear_bit(@words[offset / 64], offset % 64)
    offset = offset / 64 * 64 + bit
    if bit < 64 { break }
  }

  offset
}

// Returns 64 if every bit from this one on is set.
fn first_clear_bit(word: u64, from: Int) -> Int {
  proved require 0 <= from < 64
  claim from <= result <= 64 and (result == 64 or not has_bit(word, result))
  claim every bit in 0..64 {
    if from <= bit < result { has_bit(word, bit) }
  }

  (~word & (u64.max_value() <<% from)).trailing_zeros()
}
