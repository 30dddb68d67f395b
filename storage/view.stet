// What a volume holds in the middle of a tap, given the card that it was opened on. Only claims use
// this.

part of volume

// A byte of a data page or a map page, as it will be if this tap is committed.
pub spec fn Volume.byte(self, card: Image, page: Int, offset: Int) -> u8 {
  if @drafts.get(page) is some(draft) { return draft.wanted.get(offset) else 0 }
  patched(@root.patches, page, offset, card.byte(@homes.get(page) else 0, offset))
}

// The volume's bytes, as they will be if this tap is committed.
pub spec fn Volume.contents(self, card: Image) -> [u8] {
  size = @geometry.page_size
  range_list(0, @root.data_pages * size).map(at => @byte(card, at / size, at % size))
}

// What the volume has in memory came from this card.
pub spec fn Volume.is_open_on(self, card: Image) -> Bool {
  card.geometry == @geometry
    and card.root() == @root
    and card.homes(@root) == @homes
    and @has_read_from(card)
    and every page in 0..@root.data_pages {
      @byte(card, @root.data_pages + page / @geometry.page_size, page % @geometry.page_size)
        == @homes[page]
    }
}

// These bytes are in memory, so reading or writing them can't fail.
pub spec fn Volume.has_loaded(self, start: Int, size: Int) -> Bool {
  size == 0
    or every page in start / @geometry.page_size..(start + size).ceil_div(@geometry.page_size) {
      @drafts.has(page)
    }
}

// More pages may be in memory than were earlier, and nothing else has changed.
pub spec fn Volume.only_loaded_since(self, earlier: Volume) -> Bool {
  @geometry == earlier.geometry
    and @root == earlier.root
    and @homes == earlier.homes
    and (every page, draft in earlier.drafts { @drafts.get(page) == draft })
    and every page, draft in @drafts {
      earlier.drafts.has(page) or every offset in 0..@geometry.page_size {
        draft.wanted[offset] == patched(@root.patches, page, offset, draft.stored[offset])
      }
    }
}

// The drafts are as they were earlier, except that they want these bytes.
spec fn Volume.has_written(self, earlier: Volume, start: Int, bytes: [u8]) -> Bool {
  @geometry == earlier.geometry
    and @root == earlier.root
    and @homes == earlier.homes
    and (every page, _ in earlier.drafts { @drafts.has(page) })
    and every page, draft in @drafts {
      earlier.drafts.get(page) is some(was)
        and draft.stored == was.stored
        and every offset in 0..@geometry.page_size {
          draft.wanted[offset]
            == (bytes.get(page * @geometry.page_size + offset - start) else was.wanted[offset])
        }
    }
}

pub spec fn overwritten(contents: [u8], start: Int, bytes: [u8]) -> [u8] {
  range_list(0, contents.size).map(at => bytes.get(at - start) else contents[at])
}

// Loading a page changes none of the volume's bytes.
proof fn loading_keeps_bytes(now: Volume, earlier: Volume, card: Image) {
  require now.only_loaded_since(earlier), now.has_read_from(card)

  about now.only_loaded_since(earlier), now.has_read_from(card)
  claim every page in 0..now.homes.size {
    every offset in 0..now.geometry.page_size {
      now.byte(card, page, offset) == earlier.byte(card, page, offset)
    }
  }

  claim now.contents(card) == earlier.contents(card)
  claim if earlier.is_open_on(card) { now.is_open_on(card) }
}

// Each page in memory came from its home on this card.
spec fn Volume.has_read_from(self, card: Image) -> Bool {
  every page, draft in @drafts { card.pages.get(@homes[page]) == draft.stored }
}

// These patches are for the first `pages` pages, and give those pages' bytes when they're laid over
// their homes.
spec fn Volume.is_described_by(self, patches: [Patch], pages: Int) -> Bool {
  (every patch in patches { patch.page < pages and patch.offset < @geometry.page_size })
    and every page in 0..pages {
      every offset in 0..@geometry.page_size {
        if @drafts.get(page) is some(draft) {
          patched(patches, page, offset, draft.stored[offset]) == draft.wanted[offset]
        } else {
          every stored: u8 {
            patched(patches, page, offset, stored) == patched(@root.patches, page, offset, stored)
          }
        }
      }
    }
}

// The only new patches are for the first `size` bytes of this page.
spec fn adds_patches_for(page: Int, size: Int, before: [Patch], after: [Patch]) -> Bool {
  (every patch in after {
    if patch.page == page { patch.offset < size } else { before.has(patch) }
  })
    and every other in 0..page {
      every offset in 0..256 {
        every stored: u8 {
          patched(after, other, offset, stored) == patched(before, other, offset, stored)
        }
      }
    }
}
