// Clears the bytes that a card holds and no longer shows.
//
// A wipe keeps no record of its own. Each tap reads the card to see what's left to do.

part of volume

// What a tap of a wipe did.
pub data Sweep { writes: Size, is_done: Bool }

// Makes one tap of a wipe on a card that has no volume.
pub fn wipe_blank(allowance: Size) -> Sweep {
  geometry = Chip.describe()
  if not read_slots(geometry).is_unformatted() { fail Problem.card_changed }

  // The roots come first, since a torn one may name any of the other pages.
  sweep(List.filled_by(geometry.page_count, page => u8(page)), allowance, geometry)
}

// Makes one tap of a wipe.
pub fn Volume.wipe(take self, allowance: Size) -> Sweep {
  kept = if @read_load() is some(load) { load.pages() } else { [] }
  sweep(@unused_pages(kept), allowance, @geometry)
}

// Returns the pages that a wipe leaves as zeros. The other root comes first, since it may be a torn
// one that names some of the spares.
fn Volume.unused_pages(self, kept: [u8]) -> List<u8> {
  [u8(@root.next_page())] + spare_pages(@homes + kept, @geometry)
}

// Makes these pages zeros, in order, as far as the allowance goes.
fn sweep(pages: [u8], allowance: Size, geometry: Geometry) -> Sweep {
  (dirty, is_all) = find_dirty(pages, allowance, geometry)
  if dirty.is_empty() and not is_all {
    fail Problem.over_allowance(Shortage { needed: 1, available: allowance })
  }

  for page in dirty { write_page(page, blank_page(geometry)) }
  Sweep { writes: dirty.size, is_done: is_all }
}

// Returns up to `limit` of these pages that aren't zeros, and whether that's all of them.
fn find_dirty(pages: [u8], limit: Size, geometry: Geometry) -> (List<u8>, Bool) {
  var dirty = List<u8>()
  for page in pages {
    if read_page(page, geometry) == blank_page(geometry) { continue }
    if dirty.size == limit { return (dirty, false) }
    dirty.push(page)
  }

  (dirty, true)
}
