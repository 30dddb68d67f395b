// What a volume holds in the middle of a tap, given the card that it was opened on. Only claims use
// this.

part of volume

// A byte of a data page or a map page, as it will be if this tap is committed.
pub spec fn Volume.byte(self, card: Image, page: Int, offset: Int) -> u8 {
  if @drafts.get(page) is some(draft) { return draft.wanted.get(offset) else 0 }
  patched(@root.patches, page, offset, card.byte(@homes.get(page) else 0, offset))
}

// The volume's bytes, as they will be if this tap is committed.
pub spec fn Volume.contents(self, card: Image) -> [u8] {
  size = @geometry.page_size
  range_list(0, @root.data_pages * size).map(at => @byte(card, at / size, at % size))
}

// What the volume has in memory came from this card.
pub spec fn Volume.is_open_on(self, card: Image) -> Bool {
  card.geometry == @geometry
    and card.root() == @root
    and card.homes(@root) == @homes
    and (every page, draft in @drafts { draft.stored == card.pages[@homes[page]] })
    and every page in 0..@root.data_pages {
      @byte(card, @root.data_pages + page / @geometry.page_size, page % @geometry.page_size)
        == @homes[page]
    }
}
