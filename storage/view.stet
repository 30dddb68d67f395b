// What a volume holds in the middle of a tap, given the card that it was opened on. Only claims use
// this.

part of volume

// A byte of a data page or a map page, as it will be if this tap is committed.
pub spec fn Volume.byte(self, card: Image, page: Int, offset: Int) -> u8 {
  if @drafts.get(page) is some(draft) { return draft.wanted.get(offset) else 0 }
  patched(@root.patches, page, offset, card.byte(@homes.get(page) else 0, offset))
}

// The volume's bytes, as they will be if this tap is committed.
pub spec fn Volume.contents(self, card: Image) -> [u8] {
  size = @geometry.page_size
  range_list(0, @root.data_pages * size).map(at => @byte(card, at / size, at % size))
}

// The volume was opened on this card, and what it has in memory came from there.
pub spec fn Volume.is_open_on(self, card: Image) -> Bool {
  @is_stored_in(card) and card.root() == @root and card.homes(@root) == @homes
}

// It was opened on this card, and still has just the bytes that the card shows.
spec fn Volume.is_unedited_on(self, card: Image) -> Bool {
  @is_open_on(card) and card.shown() == @contents(card)
}

// The pages in memory came from their homes on this card, and the map names those homes.
spec fn Volume.is_stored_in(self, card: Image) -> Bool {
  card.geometry == @geometry and @has_read_from(card) and every page in 0..@root.data_pages {
    @byte(card, @root.data_pages + page / @geometry.page_size, page % @geometry.page_size)
      == @homes[page]
  }
}

// These bytes are in memory, so reading or writing them can't fail.
pub spec fn Volume.has_fetched(self, start: Int, size: Int) -> Bool {
  size == 0
    or every page in start / @geometry.page_size..(start + size).ceil_div(@geometry.page_size) {
      @drafts.has(page)
    }
}

// More pages may be in memory than were earlier, and nothing else has changed.
pub spec fn Volume.only_fetched_since(self, earlier: Volume) -> Bool {
  @geometry == earlier.geometry
    and @root == earlier.root
    and @homes == earlier.homes
    and (every page, draft in earlier.drafts { @drafts.get(page) == draft })
    and every page, draft in @drafts {
      earlier.drafts.has(page) or every offset in 0..@geometry.page_size {
        draft.wanted[offset] == patched(@root.patches, page, offset, draft.stored[offset])
      }
    }
}

// The same, and those pages came from the card at the reader.
pub spec fn Volume.only_fetched_from_chip(self, earlier: Volume) -> Bool {
  @only_fetched_since(earlier) and every card: Image {
    if chip_holds(card) and earlier.has_read_from(card) { @has_read_from(card) }
  }
}

pub spec fn overwritten(contents: [u8], start: Int, bytes: [u8]) -> [u8] {
  range_list(0, contents.size).map(at => bytes.get(at - start) else contents[at])
}

// Each page in memory came from its home on this card.
spec fn Volume.has_read_from(self, card: Image) -> Bool {
  every page, draft in @drafts { card.pages.get(@homes[page]) == draft.stored }
}
