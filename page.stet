// A page has one bit for each of some consecutive ranks, so that a search can try them all at once.

// Larger pages make long searches faster, but waste memory in scopes whose ranks are far apart.
const word_count = 8
pub const page_size = 64 * word_count

pub type Offset = Int where 0 <= it < page_size

pub type Page { words: [u64; word_count] }

pub fn Page.new() -> Page { Page { words: [0; word_count] } }

pub fn Page.has(self, offset: Offset) -> Bool { (@words[offset / 64] >> (offset % 64)) & 1 == 1 }

pub fn Page.add(edit self, offset: Offset) { @words[offset / 64] |= u64(1) <<% (offset % 64) }

pub fn Page.add_all(edit self, other: Page) {
  for at in 0..word_count { @words[at] |= other.words[at] }
}

// Returns the first offset, from this one on, that it doesn't have, or else the page's size.
pub fn Page.first_free(self, from: Offset) -> Size {
  var offset: Size = from
  while offset < page_size {
    free = ~@words[offset / 64] >> (offset % 64)
    if free != 0 { return offset + free.trailing_zeros() }
    offset = (offset / 64 + 1) * 64
  }

  page_size
}
