// Clears the bytes that a card holds and no longer shows.
//
// Old bytes are in three places: in spare pages, in the other root's patches, and in a page's home
// beneath the current root's patches. The first two are written over with zeros. A home can't be,
// since that write could tear, so its page is first moved to a spare by an ordinary commit.
//
// A wipe keeps no record of its own. Each tap reads the card to see what's left to do.

part of volume

// What a tap of a wipe did.
pub data Sweep { writes: Size, is_done: Bool }

// Makes one tap of a wipe on a card that has no volume.
pub fn wipe_blank(allowance: Size) -> Sweep {
  geometry = Chip.describe()
  if not read_slots(geometry).is_unformatted() { fail Problem.card_changed }

  // The roots come first, since a torn one may name any of the other pages.
  sweep(List.filled_by(geometry.page_count, page => u8(page)), allowance, geometry)
}

// Makes one tap of a wipe. Earlier values of the volume's bytes before `start` may stay.
// `file_pages` are those of the load that's under way, if there is one.
pub fn Volume.wipe(take self, start: Size, file_pages: [FilePage], allowance: Size) -> Sweep {
  is_torn = @reread_slots().is_torn_after(@root)
  load = @read_load()
  kept = load?.pages_to_keep(file_pages) else []
  stale = stale_pages(@root, start, @geometry)
  if stale.is_empty() {
    return sweep(@unused_pages(@root, kept), allowance, @geometry)
  }

  spares = spare_pages(@homes + (load?.pages() else []), @geometry)
  if spares.is_empty() {
    fail Problem.too_few_spare_pages(Shortage { needed: 1, available: 0 })
  }

  count = min(min(stale.size, spares.size), allowance - 1 - Int(is_torn))
  if count > 0 {
    return @move_and_sweep(stale[..count], spares, kept, is_torn, start, allowance)
  }

  // It has too few writes to move a page, but may still have some to clear.
  writes = sweep(@unused_pages(@root, kept), allowance, @geometry).writes
  if writes == 0 {
    fail Problem.over_allowance(Shortage { needed: writes_for(1, is_torn), available: allowance })
  }

  Sweep { writes, is_done: false }
}

// Returns the plan's pages, and the borrowed ones that can only hold the load's own records. Those
// that it hasn't filled hold whatever they did as spares. One for a shared page has a copy of a
// neighbor's records, or anything at all if a last tap found it out of date, reused it and was
// pulled. So comparing it with the neighbor wouldn't do.
fn Load.pages_to_keep(self, file_pages: [FilePage]) -> List<u8> {
  if file_pages.size < @plan.borrowed.size { fail Problem.damaged }
  var kept = copy @plan_homes
  for index, home in @plan.borrowed[..@pages_done()] {
    if not @may_be_shared(index, file_pages) { kept.push(home) }
  }

  kept
}

// Returns the data pages whose homes hold an old byte beneath a patch, at `start` or later.
fn stale_pages(root: Root, start: Size, geometry: Geometry) -> List<Size> {
  var pages = List<Size>()
  for patch in root.patches {
    at = Int(patch.page) * geometry.page_size + patch.offset
    if patch.page < root.data_pages and at >= start { _ = pages.push_unique(patch.page) }
  }

  pages
}

// Moves these patched pages to spares, and sweeps with the allowance that's left. Each gives up at
// least one patch and takes at most one in the map, so the root has room with no map page copied.
fn Volume.move_and_sweep(
  take self,
  pages: [Size],
  spares: [u8],
  kept: [u8],
  is_torn: Bool,
  start: Size,
  allowance: Size,
) -> Sweep {
  @load_pages(pages)

  // A page of zeros that moves to a wiped spare is already there.
  staged = @move_pages(pages, spares).filter(page => read_page(page.home, @geometry) != page.bytes)
  root = @next_root()
  writes = Int(is_torn) + staged.size + 1
  (dirty, is_all) = find_dirty(@unused_pages(root, kept), allowance - writes, @geometry)
  store(staged, root, is_torn, @geometry)
  for page in dirty { write_page(page, blank_page(@geometry)) }
  Sweep {
    writes: writes + dirty.size,
    is_done: is_all and stale_pages(root, start, @geometry).is_empty(),
  }
}

// Returns the pages that a wipe leaves as zeros under this root. The other root comes first, since
// it may be a torn one that names some of the spares.
fn Volume.unused_pages(self, root: Root, kept: [u8]) -> List<u8> {
  [u8(root.next_page())] + spare_pages(@homes + kept, @geometry)
}

// Makes these pages zeros, in order, as far as the allowance goes.
fn sweep(pages: [u8], allowance: Size, geometry: Geometry) -> Sweep {
  (dirty, is_all) = find_dirty(pages, allowance, geometry)
  if dirty.is_empty() and not is_all {
    fail Problem.over_allowance(Shortage { needed: 1, available: allowance })
  }

  for page in dirty { write_page(page, blank_page(geometry)) }
  Sweep { writes: dirty.size, is_done: is_all }
}

// Returns up to `limit` of these pages that aren't zeros, and whether that's all of them.
fn find_dirty(pages: [u8], limit: Size, geometry: Geometry) -> (List<u8>, Bool) {
  var dirty = List<u8>()
  for page in pages {
    if read_page(page, geometry) == blank_page(geometry) { continue }
    if dirty.size == limit { return (dirty, false) }
    dirty.push(page)
  }

  (dirty, true)
}
