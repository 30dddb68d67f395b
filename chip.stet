// What the file system needs from a card: pages that can be read and written one at a time.

pub module

// Powers of two let files be aligned with no padding between them.
pub type PageSize = Int where 16 <= it <= 256 and it.is_power_of_two()

// The card's format has one byte for a page's number.
pub type PageCount = Int where 4 <= it <= 256

pub data Geometry { page_size: PageSize, page_count: PageCount }

// The card has left the reader.
pub data Pulled {}

Pulled is Shown {
  fn text(self) -> Text { "the card has left the reader" }
}

// One card, for as long as it's at the reader. Once a provider has failed with Pulled, it mustn't
// answer for another card within the same tap.
pub port Chip {
  describe() -> Geometry

  // Fills `into`, which is the size of a page.
  read(page: Size, edit into: [u8]) fails Pulled

  // Replaces a whole page, and returns only once it's stored. If it fails, that page may hold
  // anything, but no other page may have changed.
  write(page: Size, bytes: [u8]) keeps fails Pulled
}
