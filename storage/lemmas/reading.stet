// The steps that prove how a volume is opened, read and edited in memory (volume.stet). Nothing
// here is built.
//
//   `open`    begins_as_shown         A new volume has just the bytes that the card shows.
//   `read`    page_is_in_contents     A page's bytes are a run of the volume's.
//   `fetch`   fetching_keeps_bytes    Bringing a page into memory changes none of them.
//   `write`   drafts_hold_the_write   Changing the pages in memory changes just those bytes.

part of volume

// Each draft is one of the first `count` map pages, with the root's patches laid over it.
spec fn are_map_drafts(
  drafts: Map<Size, Draft>,
  root: Root,
  count: Int,
  geometry: Geometry,
) -> Bool {
  every page, draft in drafts {
    root.data_pages <= page < root.data_pages + count
      and draft.stored.size == geometry.page_size
      and draft.wanted.size == geometry.page_size
      and every offset in 0..geometry.page_size {
        draft.wanted[offset] == patched(root.patches, page, offset, draft.stored[offset])
      }
  }
}

// Each draft came from the home that this root gives its map page.
spec fn were_read_from(drafts: Map<Size, Draft>, root: Root, card: Image) -> Bool {
  every page, draft in drafts {
    root.map_homes.get(page - root.data_pages) is some(home)
      and card.pages.get(home) == draft.stored
  }
}

// A volume that has read only the card's root and map has the bytes that the card shows.
proof fn begins_as_shown(volume: Volume) {
  spec root = volume.root

  require are_map_drafts(volume.drafts, root, root.map_homes.size, volume.geometry)

  claim every card: Image {
    if card.geometry == volume.geometry
        and card.root() == root
        and card.homes(root) == volume.homes
        and were_read_from(volume.drafts, root, card) {
      volume.is_open_on(card) and card.shown() == volume.contents(card)
    }
  } by {
    prove volume.has_read_from(card)
    prove every page in 0..volume.homes.size {
      every offset in 0..volume.geometry.page_size {
        volume.byte(card, page, offset)
          == patched(root.patches, page, offset, card.byte(volume.homes[page], offset))
      }
    }

    prove every page in 0..root.data_pages { volume.homes[page] == card.home(root, page) }
    prove every page in 0..root.data_pages {
      page / volume.geometry.page_size < root.map_homes.size
    }

    prove volume.is_stored_in(card)
    prove card.contents(root) == volume.contents(card)
  }
}

// A data page's bytes are the volume's, from where that page begins.
proof fn page_is_in_contents(volume: Volume, page: Int) {
  require 0 <= page < volume.root.data_pages

  spec size = volume.geometry.page_size
  claim page * size + size <= volume.size()
  claim every card: Image {
    every at in page * size..page * size + size {
      volume.contents(card)[at] == volume.byte(card, page, at - page * size)
    }
  }
}

// Fetching a page changes none of the volume's bytes.
proof fn fetching_keeps_bytes(now: Volume, earlier: Volume, card: Image) {
  require now.only_fetched_since(earlier), now.has_read_from(card)

  about now.only_fetched_since(earlier), now.has_read_from(card)
  claim every page in 0..now.homes.size {
    every offset in 0..now.geometry.page_size {
      now.byte(card, page, offset) == earlier.byte(card, page, offset)
    }
  }

  claim now.contents(card) == earlier.contents(card)
  claim if earlier.is_open_on(card) { now.is_open_on(card) }
}

// The drafts are as they were earlier, except that they want these bytes.
spec fn Volume.has_written(self, earlier: Volume, start: Int, bytes: [u8]) -> Bool {
  @geometry == earlier.geometry
    and @root == earlier.root
    and @homes == earlier.homes
    and (every page, _ in earlier.drafts { @drafts.has(page) })
    and every page, draft in @drafts {
      earlier.drafts.get(page) is some(was)
        and draft.stored == was.stored
        and every offset in 0..@geometry.page_size {
          draft.wanted[offset]
            == (bytes.get(page * @geometry.page_size + offset - start) else was.wanted[offset])
        }
    }
}

// If the bytes' pages were all fetched, then writing to the drafts has written to the volume.
proof fn drafts_hold_the_write(
  now: Volume,
  fetched: Volume,
  start: Size,
  bytes: [u8],
  card: Image,
) {
  require now.has_written(fetched, start, bytes), fetched.has_fetched(start, bytes.size)
  claim now.contents(card) == overwritten(fetched.contents(card), start, bytes)
}
